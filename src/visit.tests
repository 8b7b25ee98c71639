// Visits, on the running server. Dates are in March 2027, in a studio that's closed on Sundays and
// Mondays, and each scene starts on Tuesday the 2nd at 12:00.
import server/scenarios { checkpoint, kill, move_clock, start }
import ./scenes { add_piece, admit, bowl, set_visit, with_studio, Studio }

with scenarios

fn march(day: Int) -> Text { "2027-03-{day.zero_pad(2)}" }

fn wait_until(day: Int, hour: Int) {
  then = time.parse("{march(day)}T{hour.zero_pad(2)}:00:00Z") else panic("that's a time")
  move_clock(then - Moment.from_ms(checkpoint().at))
}

fn on_tuesday(scene: fn(Studio)) {
  with_studio(studio => {
    expect studio.meg.patch("/calendar", `{"closed_weekdays":["sunday","monday"]}`).status() == 200
    wait_until(2, 12)
    scene(studio)
  })
}

const wrapping_help = `{"wrapping":true}`

fn bowl_for(day: Int, help: Str = wrapping_help, more: Str = "") -> Text {
  bowl(help, ",\"visit\":\"{march(day)}\"{more}")
}

test "a visit is on an open day within four weeks, and a refusal changes nothing" {
  on_tuesday((Studio { ann, .. }) => {
    path = add_piece(ann, bowl(wrapping_help))
    expect ann.get(path).json_at("visit") == "null"
    expect ann.delete("{path}/visit").status() == 204
    for day in [2, 30] {
      set = set_visit(ann, path, march(day))
      expect set.status() == 200 and set.text_at("visit") == march(day)
    }

    before = ann.get(path).body
    for day in [march(1), march(31), "soon", "2027-02-30", "0000-01-01", "9999-12-31"] {
      expect set_visit(ann, path, day).status() == 400
    }

    closed = set_visit(ann, path, march(7))
    expect closed.status() == 409 and closed.text_at("error") == "studio_closed"
    kill()
    start([])
    expect ann.get(path).body == before

    expect ann.delete("{path}/visit").status() == 204
    expect ann.get(path).json_at("visit") == "null"
  })
}

test "only its owner sets or cancels a visit, and trimming ends it" {
  on_tuesday((Studio { meg, ann, hal }) => {
    path = add_piece(ann, bowl_for(9))
    for (person, status) in [(hal, 403), (meg, 403), (admit(meg, "bo", "member"), 404)] {
      expect set_visit(person, path, march(10)).status() == status
      expect person.delete("{path}/visit").status() == status
    }

    expect ann.get(path).text_at("visit") == march(9)
    expect ann.post("{path}/trimmed", "").json_at("visit") == "null"
    late = set_visit(ann, path, march(9))
    expect late.status() == 409 and late.text_at("error") == "wrong_stage"
    expect ann.delete("{path}/visit").status() == 204
  })
}

test "a piece isn't registered if its visit is refused" {
  on_tuesday((Studio { ann, .. }) => {
    closed = ann.post("/pieces", bowl_for(7))
    expect closed.status() == 409 and closed.text_at("error") == "studio_closed"
    expect [1, 31].all(day => ann.post("/pieces", bowl_for(day)).status() == 400)
    expect ann.get("/pieces").int_at("items.size") == 0
  })
}

test "today is the studio's, where it may already be Wednesday" {
  on_tuesday((Studio { meg, ann, .. }) => {
    expect meg.patch("/calendar", `{"time_zone":"Pacific/Auckland"}`).status() == 200
    path = add_piece(ann, bowl())
    expect [2, 3, 31].map(day => set_visit(ann, path, march(day)).status()) == [400, 200, 200]
  })
}
