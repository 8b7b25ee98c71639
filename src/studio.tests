import random
import server/scenarios { Reply, move_clock }
import ./scenes { add_piece, admit, bowl, log_in, moment_at, now, with_server, with_studio, Studio }

with scenarios

test "a helper enters the weather, and members can read it" {
  with_server(() => {
    meg = log_in("meg")
    (ann, hal) = (admit(meg, "ann", "member"), admit(meg, "hal", "helper"))
    expect ann.get("/weather").text_at("weather") == "normal"
    expect ann.put("/weather", `{"weather":"dry"}`).status() == 403
    expect hal.put("/weather", `{"weather":"foggy"}`).status() == 400
    expect hal.put("/weather", `{"weather":"dry"}`).status() == 200
    expect ann.get("/weather").text_at("weather") == "dry"
  })
}

test "a manager revises the calendar, and members can read it" {
  with_studio((Studio { meg, ann, hal }) => {
    expect hal.patch("/calendar", `{"closed_weekdays":["sunday"]}`).status() == 403
    expect meg.patch("/calendar", `{"closed_weekdays":["sunday"]}`).status() == 200
    expect meg.patch("/calendar", `{"time_zone":"Asia/Tokyo"}`).status() == 200
    for bad in [
      `{"time_zone":"Mars/Olympus"}`,
      `{"holidays":[{"first":"2027-03-02","last":"2027-03-01"}]}`,
      `{"holidays":[{"first":"2027-03-02","last":"2207-03-02"}]}`,
      `{"closed_weekdays":["monday","tuesday","wednesday","thursday","friday","saturday","sunday"]}`,
    ] {
      expect meg.patch("/calendar", bad).status() == 400
    }

    expect ann.get("/calendar").body
      == `{"time_zone":"Asia/Tokyo","closed_weekdays":["sunday"],"holidays":[]}`
  })
}

// Each request takes a few milliseconds, which wrapping stretches.
fn is_same_time(field: Str, first: Reply, second: Reply) -> Bool {
  (moment_at(first, field) - moment_at(second, field)).abs() < 2s
}

test "a bowl that's registered after a dry night has dried as much as one that was registered before" {
  with_studio((Studio { ann, hal, .. }) => {
    _ = hal.put("/weather", `{"weather":"dry"}`)
    path = add_piece(ann, bowl())
    move_clock(16h)
    _ = hal.put("/weather", `{"weather":"humid"}`)
    late = ann.post("/pieces", bowl(hours_old: 16))
    expect is_same_time("forecast.too_dry.earliest", late, ann.get(path))
    expect is_same_time("jobs.0.due", late, ann.get(path))
  })
}

// These pots are thick enough that their forecasts stay in the future.
test "whatever the weather did, registering a piece late doesn't change its forecast" (seed: u32) {
  var rng = random.new(seed)
  wrapping = ["open", "loose", "tight"][rng.below(3)]
  with_studio((Studio { ann, hal, .. }) => {
    var made = List<(Text, Int)>(), hour = 0
    began = now()
    for _ in 0..12 {
      match rng.below(6) {
        0..=2 =>
          _ = hal.put("/weather", json.object().put("weather", Weather.all[rng.below(3)]).finish())
        3 => {
          path = add_piece(ann, bowl(thickness_mm: 100, wrapping: wrapping, hours_old: 0))
          made.push((path, hour))
        }
        else => {}
      }

      hour += rng.below(3) * rng.below(10)
      move_clock(max(began + hour * 1h - now(), 0s))
    }

    for (path, made_at) in made {
      late =
        ann.post("/pieces", bowl(thickness_mm: 100, wrapping: wrapping, hours_old: hour - made_at))
      expect is_same_time("forecast.too_dry.earliest", late, ann.get(path))
    }
  })
}
