// The day on which an owner will come to trim their own piece, and how long it's kept for them.
import error
import time { Date }
import ./calendar { Days }
import ./piece { Piece }

const most_days_ahead = 28

// Fails unless an owner may say now that they'll come on this day.
pub fn check_day(day: Date, days: Days, now: Moment) {
  ahead = time.days_between(days.date_at(now), day)
  error.check(0 <= ahead <= most_days_ahead, "a visit must be from today to 28 days ahead")
  if days.first_open(day.day_number()) != day.day_number() {
    fail error.conflict("the studio is closed on that day", code: "studio_closed")
  }
}

// If nobody else may trim a piece, a missed visit is expected once more, this many days later.
const days_to_second_chance = 7

// Where a piece's visit stands. It's never stored, so it follows the calendar and the owner's
// wishes.
pub data Status { kept_until: Moment? = none, is_missed: Bool = false }

pub fn status_of(piece: Piece, days: Days, now: Moment) -> Status {
  spec day_ends = piece.visit.map(given => days.end_of(days.first_open(given.day_number())))

  // Until the day that counts has ended, a piece that may yet be trimmed is kept. From then on the
  // visit is missed, and it doesn't stand in the way of trimming help that was asked for.
  claim result.is_missed == (day_ends is some(end) and end <= now)
  claim if piece.stage is :wet | :ready_to_trim and not result.is_missed {
    result.kept_until == day_ends
  }

  claim if result.kept_until is some(until) {
    now < until
      and piece.stage is :wet | :ready_to_trim
      and not (result.is_missed and piece.details.help.trimming)
  }

  given = piece.visit else return Status {}
  day = days.first_open(given.day_number())
  var until = days.end_of(day)
  is_missed = until <= now
  if is_missed and not piece.details.help.trimming {
    until = days.end_of(days.first_open(day + days_to_second_chance))
  }

  is_kept = piece.stage is :wet | :ready_to_trim and now < until
  Status { kept_until: if is_kept { until } else { none }, is_missed }
}
