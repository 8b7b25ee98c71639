// Visits, on the running server. Dates are in March 2027, in a studio that's closed on Sundays and
// Mondays, and each scene starts on Tuesday the 2nd at 12:00.
import tasks
import server/scenarios { Reply, checkpoint, kill, move_clock, start }
import ./scenes {
  add_piece, admit, all_help, bowl, claim_a1, send_report, set_visit, with_studio, Studio,
}

with scenarios

fn march(day: Int) -> Text { "2027-03-{day.zero_pad(2)}" }

fn wait_until(day: Int, hour: Int) {
  then = time.parse("{march(day)}T{hour.zero_pad(2)}:00:00Z") else panic("that's a time")
  move_clock(then - Moment.from_ms(checkpoint().at))
}

fn on_tuesday(scene: fn(Studio)) {
  with_studio(studio => {
    expect studio.meg.patch("/calendar", `{"closed_weekdays":["sunday","monday"]}`).status() == 200
    wait_until(2, 12)
    scene(studio)
  })
}

const wrapping_help = `{"wrapping":true}`

fn bowl_for(day: Int, help: Str = wrapping_help, more: Str = "") -> Text {
  bowl(help, ",\"visit\":\"{march(day)}\"{more}")
}

// Returns a date as its day, and a time as its day and minute, as in "09 17:20".
fn when(piece: Reply, field: Str) -> Text {
  if piece.json_at(field) == "null" { return "null" }
  piece.text_at(field).trim_prefix("2027-03-").first_bytes(8).replace("T", " ")
}

fn visit_of(piece: Reply) -> Text { "{when(piece, "visit")} until {when(piece, "kept_until")}" }

// Returns when each of the piece's jobs with this task is due.
fn due(piece: Reply, task: Str) -> Text {
  var times = List<Text>()
  for i in 0..piece.int_at("jobs.size") {
    if piece.text_at("jobs.{i}.task") == task { times.push(when(piece, "jobs.{i}.due")) }
  }

  times.join(", ")
}

fn reasons(piece: Reply) -> Text {
  List.filled_by(piece.int_at("warnings.size"), i => piece.text_at("warnings.{i}.reason")).join(" ")
}

// Has Hal claim the shelf, and then record a finding.
fn Studio.finds(self, path: Str, finding: Str) -> Reply {
  claim_a1(@hal)
  send_report(@hal, path, finding)
}

// Has Hal claim the shelf, and then record that he trimmed, wrapped or unwrapped the piece.
fn Studio.has(self, work: Str, path: Str) -> Reply {
  claim_a1(@hal)
  @hal.post("{path}/{work}", "")
}

test "a visit is on an open day within four weeks, and a refusal changes nothing" {
  on_tuesday((Studio { ann, .. }) => {
    path = add_piece(ann, bowl(wrapping_help))
    expect visit_of(ann.get(path)) == "null until null"
    expect ann.delete("{path}/visit").status() == 204
    for day in [2, 30] {
      set = set_visit(ann, path, march(day))
      expect set.status() == 200 and set.text_at("visit") == march(day)
    }

    before = ann.get(path).body
    for day in [march(1), march(31), "soon", "2027-02-30", "0000-01-01", "9999-12-31"] {
      expect set_visit(ann, path, day).status() == 400
    }

    closed = set_visit(ann, path, march(7))
    expect closed.status() == 409 and closed.text_at("error") == "studio_closed"
    kill()
    start([])
    expect ann.get(path).body == before

    expect ann.delete("{path}/visit").status() == 204
    expect ann.get(path).json_at("visit") == "null"
  })
}

test "only its owner sets or cancels a visit, and trimming ends it" {
  on_tuesday((Studio { meg, ann, hal }) => {
    path = add_piece(ann, bowl_for(9))
    for (person, status) in [(hal, 403), (meg, 403), (admit(meg, "bo", "member"), 404)] {
      expect set_visit(person, path, march(10)).status() == status
      expect person.delete("{path}/visit").status() == status
    }

    expect ann.get(path).text_at("visit") == march(9)
    expect ann.post("{path}/trimmed", "").json_at("visit") == "null"
    late = set_visit(ann, path, march(9))
    expect late.status() == 409 and late.text_at("error") == "wrong_stage"
    expect ann.delete("{path}/visit").status() == 204
  })
}

test "a piece isn't registered if its visit is refused" {
  on_tuesday((Studio { ann, .. }) => {
    closed = ann.post("/pieces", bowl_for(7))
    expect closed.status() == 409 and closed.text_at("error") == "studio_closed"
    expect [1, 31].all(day => ann.post("/pieces", bowl_for(day)).status() == 400)
    expect ann.get("/pieces").int_at("items.size") == 0
  })
}

test "today is the studio's, where it may already be Wednesday" {
  on_tuesday((Studio { meg, ann, .. }) => {
    expect meg.patch("/calendar", `{"time_zone":"Pacific/Auckland"}`).status() == 200
    path = add_piece(ann, bowl())
    expect [2, 3, 31].map(day => set_visit(ann, path, march(day)).status()) == [400, 200, 200]
  })
}

const day_old = `,"hours_old":24`

test "a kept piece is its owner's to trim, and helpers take over if she doesn't come" {
  on_tuesday(studio => {
    path = add_piece(studio.ann, bowl_for(3, all_help, day_old))
    ready = studio.finds(path, "just_right")
    expect visit_of(ready) == "03 until 04 00:00" and ready.json_at("help") == all_help
    expect reasons(ready) == "yours_to_trim" and due(ready, "trim") == ""
    refused = studio.has("trimmed", path)
    expect refused.status() == 403 and refused.text_at("error") == "help_not_wanted"
    expect studio.has("wrapped", path).status() == 200
    wait_until(3, 23)
    expect studio.has("trimmed", path).status() == 403

    wait_until(4, 10)
    missed = studio.ann.get(path)
    expect visit_of(missed) == "03 until null"
    expect missed.json_at("warnings") == `[{"reason":"visit_missed"}]`
    expect (due(missed, "trim"), due(missed, "unwrap")) == ("04 10:00", "04 10:00")
    trimmed = studio.has("trimmed", path)
    expect visit_of(trimmed) == "null until null" and reasons(trimmed) == ""
  })
}

test "a piece that's too dry isn't kept, so a helper can't get at it by reporting that" {
  on_tuesday(studio => {
    path = add_piece(studio.ann, bowl_for(3, all_help, day_old))
    expect visit_of(studio.finds(path, "too_dry")) == "03 until null"
    expect studio.has("trimmed", path).text_at("error") == "waits_for_owner"
    expect visit_of(studio.finds(path, "just_right")) == "03 until 04 00:00"
    expect studio.has("trimmed", path).text_at("error") == "help_not_wanted"

    wait_until(4, 0)
    expect reasons(studio.finds(path, "too_dry")) == "too_dry_to_trim visit_missed"
    expect reasons(set_visit(studio.ann, path, march(5))) == "too_dry_to_trim"
  })
}

test "the next open day counts for a closed one, and a second chance is a week after that" {
  on_tuesday((Studio { meg, ann, .. }) => {
    path = add_piece(ann, bowl_for(6))
    holidays =
      `[{"first":"2027-03-16","last":"2027-03-16"},{"first":"2027-03-06","last":"2027-03-06"}]`
    expect meg.patch("/calendar", "\{\"holidays\":{holidays}}").status() == 200
    for (day, until) in [(2, "10 00:00"), (9, "10 00:00"), (10, "18 00:00"), (18, "null")] {
      wait_until(day, 13)
      expect visit_of(ann.get(path)) == "06 until {until}"
      expect ann.get(path).contains("visit_missed") == (day > 9)
    }
  })
}

test "a piece is kept until the studio's midnight, even after the clocks change" {
  on_tuesday((Studio { meg, ann, .. }) => {
    expect meg.patch("/calendar", `{"time_zone":"America/New_York"}`).status() == 200
    expect visit_of(ann.post("/pieces", bowl_for(13))) == "13 until 14 05:00"
    expect visit_of(ann.post("/pieces", bowl_for(16))) == "16 until 17 04:00"
  })
}

test "if a visit and a helper's trimming race, just one of them happens" {
  on_tuesday((Studio { ann, hal, .. }) => {
    path = add_piece(ann, bowl())
    claim_a1(hal)
    statuses = simulate(only: [], () => tasks.map_index(2, i => {
      if i == 0 {
        set_visit(ann, path, march(9)).status()
      } else {
        hal.post("{path}/trimmed", "").status()
      }
    }))

    piece = ann.get(path)
    expect "{statuses} {piece.text_at("stage")} {visit_of(piece)}" is "[200, 403] wet 09 until 10 00:00"
      | "[409, 200] trimmed null until null"
  })
}
