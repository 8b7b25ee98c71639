// The days on which the studio is closed.
import json { Json }
import time { Date }
import tzdata
import zone { Zone }

pub type Weekday = monday | tuesday | wednesday | thursday | friday | saturday | sunday

pub type ClosedWeekdays = List<Weekday> where it.size <= 6, "may list at most 6 days"
pub type ZoneName = Text where tzdata.tzif(it) is not none, "must be a name such as Europe/London"

// Both days are closed, and so is every day between them.
pub data Holiday { first: Date, last: Date }
  where 0 <= time.days_between(first, last) < 366, "must last from 1 to 366 days"

pub type Holidays = List<Holiday> where it.size <= 100, "may list at most 100 holidays"

pub data Calendar is Json {
  time_zone: ZoneName = "UTC",
  closed_weekdays: ClosedWeekdays = [],
  holidays: Holidays = [],
}

// A run of closed days, from local midnight to local midnight. `eve` is the start of the last open
// day before it.
pub data Closure { first_day: Date, reopens_on: Date, eve: Moment, starts: Moment, ends: Moment }
  where eve < starts < ends

// They're in order, and the studio is open on each one's eve. The proofs about plans rest on this.
pub type Closures = List<Closure> where every i in 1..it.size { it[i - 1].ends <= it[i].eve }

// Each closure is over by the eve of every later one, and not just of the next.
pub proof fn closures_are_apart(closures: [Closure]) {
  require every i in 1..closures.size { closures[i - 1].ends <= closures[i].eve }
  claim every later in 0..closures.size {
    every earlier in 0..later { closures[earlier].ends <= closures[later].eve }
  }

  if closures.size > 0 { closures_are_apart(closures[..closures.size - 1]) }
}

// A closure that's further off than this comes into view in good time.
const days_ahead = 366

// Days are numbered from 1970-01-01, which was a Thursday.
fn weekday_of(day: Int) -> Weekday { Weekday.all[(day + 3).floor_mod(7)] }

fn Calendar.is_closed(self, day: Int) -> Bool {
  @closed_weekdays.has(weekday_of(day))
    or @holidays.any(holiday => holiday.first.day_number() <= day <= holiday.last.day_number())
}

data ClosedDays { first: Int, reopens: Int }

fn Calendar.closed_days(self, today: Int) -> List<ClosedDays> {
  claim every day in today..today + days_ahead {
    if @is_closed(day) {
      any run in result { run.first <= day < run.reopens }
    }
  }

  // Each is a whole closure, so there's an open day before it on which to wrap.
  claim every run in result {
    not @is_closed(run.first - 1) and not @is_closed(run.reopens)
  }

  // None takes in an open day, and they're in order.
  claim every run in result {
    run.first < run.reopens and every day in run.first..run.reopens { @is_closed(day) }
  }

  claim every i in 1..result.size { result[i - 1].reopens < result[i].first }

  var runs = List<ClosedDays>(), open_day = today
  while @is_closed(open_day) { open_day -= 1 }
  while open_day < today + days_ahead {
    first = open_day + 1
    open_day = first
    while @is_closed(open_day) { open_day += 1 }
    if open_day > first { runs.push(ClosedDays { first, reopens: open_day }) }
  }

  runs
}

fn Calendar.zone(self) -> Zone {
  tzdata.load(@time_zone) else panic("a ZoneName is in the database")
}

// Returns the closures of the coming year in order, starting with any that's under way.
pub fn Calendar.closures(self, now: Moment) -> Closures {
  zone = @zone()
  @closed_days(zone.to_local(now).date.day_number()).map(run => {
    (first_day, reopens_on) = (Date.from_day_number(run.first), Date.from_day_number(run.reopens))
    starts = zone.start_of_day(first_day)

    // This isn't always the date before, since a zone may skip one.
    last_open_day = zone.to_local(starts - 1us).date
    Closure {
      first_day,
      reopens_on,
      eve: zone.start_of_day(last_open_day),
      starts,
      ends: zone.start_of_day(reopens_on),
    }
  })
}

// A calendar in a form that's quick to ask about any day, past or future, for each of many pieces.
pub type Days { zone: Zone, closed_weekdays: ClosedWeekdays, holidays: List<ClosedDays> }

pub fn Calendar.days(self) -> Days {
  holidays = @holidays.map(holiday => {
    ClosedDays { first: holiday.first.day_number(), reopens: holiday.last.day_number() + 1 }
  })

  Days {
    zone: @zone(),
    closed_weekdays: @closed_weekdays,
    holidays: holidays.sorted_by(holiday => holiday.first),
  }
}

pub fn Days.date_at(self, when: Moment) -> Date { @zone.to_local(when).date }

fn Days.past_closed_weekdays(self, from: Int) -> Int {
  var day = from
  while @closed_weekdays.has(weekday_of(day)) { day += 1 }
  day
}

// Returns the first open day from this one on. One pass is enough, as the holidays are in order.
pub fn Days.first_open(self, from: Int) -> Int {
  var day = @past_closed_weekdays(from)
  for holiday in @holidays {
    if holiday.first <= day < holiday.reopens { day = @past_closed_weekdays(holiday.reopens) }
  }

  day
}

pub fn Days.end_of(self, day: Int) -> Moment { @zone.start_of_day(Date.from_day_number(day + 1)) }

pub fn Days.end_of_day_at(self, when: Moment) -> Moment { @end_of(@date_at(when).day_number()) }
