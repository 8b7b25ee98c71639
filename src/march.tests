// Helpers for scenes in March 2027, in a studio that's closed on Sundays and Mondays. Each starts
// on Tuesday the 2nd at 12:00.
import time
import server/scenarios { Reply, move_clock }
import ./moments { moment, monday }
import ./scenes { now, with_studio, Studio }

pub fn march(day: Int) -> Text { "2027-03-{day.zero_pad(2)}" }

pub fn wait_until(day: Int, hour: Int, minute: Int = 0) {
  move_clock(monday + (day - 1) * 24h + hour * 1h + minute * 1m - now())
}

pub fn on_tuesday(scene: fn(Studio)) {
  with_studio(studio => {
    expect studio.meg.patch("/calendar", `{"closed_weekdays":["sunday","monday"]}`).status() == 200
    wait_until(2, 12)
    scene(studio)
  })
}

// Returns a date as its day, and a time as its day and minute, as in "09 17:20". Requests take a
// few milliseconds, which may leave a forecast just short of its minute.
pub fn when(piece: Reply, field: Str) -> Text {
  if piece.json_at(field) == "null" { return "null" }
  shown = piece.text_at(field)
  exact = if shown.has('T') { time.format(moment(shown) + 1s) } else { shown }
  exact.trim_prefix("2027-03-").first_bytes(8).replace("T", " ")
}

// Returns when each of the piece's jobs with this task is due.
pub fn due(piece: Reply, task: Str) -> Text {
  var times = List<Text>()
  for i in 0..piece.int_at("jobs.size") {
    if piece.text_at("jobs.{i}.task") == task { times.push(when(piece, "jobs.{i}.due")) }
  }

  times.join(", ")
}

pub fn reasons(piece: Reply) -> Text {
  List.filled_by(piece.int_at("warnings.size"), i => piece.text_at("warnings.{i}.reason")).join(" ")
}
