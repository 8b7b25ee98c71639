import ./moments { moment }

fn calendar(text: Str) -> Calendar { json.decode<Calendar>(text) }

test "holidays and closed weekdays that touch are one closure, in any order" {
  easter = calendar(
    `{"closed_weekdays":["sunday"],"holidays":[{"first":"2027-03-29","last":"2027-03-29"},{"first":"2027-03-26","last":"2027-03-27"}]}`
  )
  now = moment(each("2027-03-22T00:00:00Z", "2027-03-29T23:59:59Z"))
  days = easter.closures(now).first_items(2).map(it => "{it.first_day} {it.reopens_on}")
  expect days == ["2027-03-26 2027-03-30", "2027-04-04 2027-04-05"]
}

test "a closure follows local midnight, even as the clocks change" {
  sundays = calendar(`{"time_zone":"America/New_York","closed_weekdays":["sunday"]}`)
  closure = sundays.closures(moment("2027-03-15T03:00:00Z"))[0]
  expect closure.eve == moment("2027-03-13T05:00:00Z")
  expect closure.starts == moment("2027-03-14T05:00:00Z")
  expect closure.ends == moment("2027-03-15T04:00:00Z")
}

test "holidays long past or far ahead close nothing" {
  odd = calendar(
    `{"holidays":[{"first":"0000-01-01","last":"0000-01-02"},{"first":"9999-12-31","last":"9999-12-31"}]}`
  )
  expect odd.closures(moment("2027-03-01T09:00:00Z")).is_empty()
}

test "a time is in a closure just if its date is closed" (
  closed_weekdays: ClosedWeekdays,
  breaks: [(u8, u8); 3],
  hours_on: u8,
) {
  now = moment("2027-03-01T09:00:00Z")
  holidays = breaks.map(((start, length)) => Holiday {
    first: time.date(now + (Int(start) % 20 - 5) * 24h),
    last: time.date(now + (Int(start) % 20 - 5 + Int(length) % 4) * 24h),
  })

  then = now + Int(hours_on) * 1h
  date = time.date(then)
  is_closed = closed_weekdays.any(weekday => Int(weekday) + 1 == date.weekday())
    or holidays.any(holiday => holiday.first <= date <= holiday.last)
  closures = Calendar { closed_weekdays, holidays }.closures(now)
  expect closures.any(closure => closure.starts <= then < closure.ends) == is_closed
  expect closures.map(closure => closure.starts).is_sorted()
}

test "the first open day is the one that walking from day to day finds" (
  closed_weekdays: ClosedWeekdays,
  breaks: [(u8, u8); 6],
) {
  holidays = breaks.map(((start, length)) => Holiday {
    first: Date.from_day_number(Int(start) % 40),
    last: Date.from_day_number(Int(start) % 40 + Int(length) % 10),
  })

  given = Calendar { closed_weekdays, holidays }
  days = given.days()
  for from in -2..52 {
    var day = from
    while given.is_closed(day) { day += 1 }
    expect days.first_open(from) == day
  }
}

// Between them, these two calendars have a closure start or end at every midnight.
test "in every time zone, closures follow the local date for a year of clock changes" {
  now = moment("2027-03-01T09:00:00Z")
  parity = each(0, 1)
  closed_weekdays: ClosedWeekdays = if parity == 0 {
    [:monday, :wednesday, :friday]
  } else {
    [:tuesday, :thursday, :sunday]
  }

  for time_zone in tzdata.names() {
    zone = tzdata.load(time_zone) else panic("it's listed")
    closures = Calendar { time_zone, closed_weekdays }.closures(now)
    expect closures.size >= 3 * 52
    for closure in closures {
      last_open_day = closure.first_day.day_number() - 1
      days = [closure.eve, closure.starts, closure.ends].map(midnight => {
        [midnight - 1us, midnight].map(moment => zone.to_local(moment).date.day_number())
      })

      expect days.map(pair => pair[1])
        == [last_open_day, last_open_day + 1, closure.reopens_on.day_number()]
      expect days.all(pair => pair[0] == pair[1] - 1) and now < closure.ends
    }
  }
}

test "a closure is seen from a year before it begins" {
  next_year = calendar(`{"holidays":[{"first":"2028-03-01","last":"2028-03-09"}]}`)
  closures = next_year.closures(moment("2027-03-02T00:00:00Z"))
  expect closures.map(it => "{it.first_day} {it.reopens_on}") == ["2028-03-01 2028-03-10"]
}

// Returns a calendar that's closed from this day until some time after 2027.
fn closed_since(first_day: Int, time_zone: ZoneName) -> Calendar {
  days = time.date(moment("2028-01-01T00:00:00Z")).day_number() - first_day
  holidays = List.filled_by(days.ceil_div(366), year => Holiday {
    first: Date.from_day_number(first_day + year * 366),
    last: Date.from_day_number(first_day + year * 366 + 365),
  })

  Calendar { time_zone, holidays }
}

test "a closure may begin after a date that its zone skipped, as Samoa did 2011-12-30" {
  samoa = closed_since(time.date(moment("2011-12-31T00:00:00Z")).day_number(), "Pacific/Apia")
  closure = samoa.closures(moment("2027-03-01T09:00:00Z"))[0]
  expect closure.eve == moment("2011-12-29T00:00:00-10:00")
  expect closure.starts == moment("2011-12-31T00:00:00+14:00")
}

// A hundred holidays can reach back to 1930.
test "a closure has an eve, whichever big jump of the clocks it began beside" {
  now = moment("2027-03-01T09:00:00Z")
  var jumps = 0
  for time_zone in tzdata.names() {
    zone = tzdata.load(time_zone) else panic("it's listed")
    var change = moment("1930-01-01T00:00:00Z")
    while zone.next_change(change) is some(next) and next < now {
      change = next
      jump = zone.offset_at(change).seconds - zone.offset_at(change - 1us).seconds
      if jump.abs() < 3 * 3_600 { continue }
      jumps += 1
      day = zone.to_local(change).date.day_number()
      for first_day in day - 1..=day + 1 {
        closure = closed_since(first_day, time_zone).closures(now)[0]
        expect zone.to_local(closure.eve).date == zone.to_local(closure.starts - 1us).date
        expect zone.to_local(closure.eve - 1us).date < zone.to_local(closure.eve).date
      }
    }
  }

  expect jumps > 0
}
