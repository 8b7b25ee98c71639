// The day on which an owner will come to trim their own piece.
import error
import time { Date }
import ./calendar { Days }

const most_days_ahead = 28

// Fails unless an owner may say now that they'll come on this day.
pub fn check_day(day: Date, days: Days, now: Moment) {
  ahead = time.days_between(days.date_at(now), day)
  error.check(0 <= ahead <= most_days_ahead, "a visit must be from today to 28 days ahead")
  if days.first_open(day.day_number()) != day.day_number() {
    fail error.conflict("the studio is closed on that day", code: "studio_closed")
  }
}
