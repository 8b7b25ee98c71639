fn at(text: Str) -> Moment { time.parse(text) else panic("that's a time") }

fn calendar(text: Str) -> Calendar { json.decode<Calendar>(text) }

test "holidays and closed weekdays that touch are one closure, in any order" {
  easter = calendar(
    `{"closed_weekdays":["sunday"],"holidays":[{"first":"2027-03-29","last":"2027-03-29"},{"first":"2027-03-26","last":"2027-03-27"}]}`
  )
  now = at(each("2027-03-22T00:00:00Z", "2027-03-29T23:59:59Z"))
  days = easter.closures(now).first_items(2).map(it => "{it.first_day} {it.reopens_on}")
  expect days == ["2027-03-26 2027-03-30", "2027-04-04 2027-04-05"]
}

test "a closure follows local midnight, even as the clocks change" {
  sundays = calendar(`{"time_zone":"America/New_York","closed_weekdays":["sunday"]}`)
  closure = sundays.closures(at("2027-03-15T03:00:00Z"))[0]
  expect closure.eve == at("2027-03-13T05:00:00Z")
  expect closure.starts == at("2027-03-14T05:00:00Z")
  expect closure.ends == at("2027-03-15T04:00:00Z")
}

test "holidays long past or far ahead close nothing" {
  odd = calendar(
    `{"holidays":[{"first":"0000-01-01","last":"0000-01-02"},{"first":"9999-12-31","last":"9999-12-31"}]}`
  )
  expect odd.closures(at("2027-03-01T09:00:00Z")).is_empty()
}

test "a time is in a closure just if its date is closed" (
  closed_weekdays: ClosedWeekdays,
  breaks: [(u8, u8); 3],
  hours_on: u8,
) {
  now = at("2027-03-01T09:00:00Z")
  holidays = breaks.map(((start, length)) => Holiday {
    first: time.date(now + (Int(start) % 20 - 5) * 24h),
    last: time.date(now + (Int(start) % 20 - 5 + Int(length) % 4) * 24h),
  })

  then = now + Int(hours_on) * 1h
  date = time.date(then)
  is_closed = closed_weekdays.any(weekday => Int(weekday) + 1 == date.weekday())
    or holidays.any(holiday => holiday.first <= date <= holiday.last)
  closures = Calendar { closed_weekdays, holidays }.closures(now)
  expect closures.any(closure => closure.starts <= then < closure.ends) == is_closed
  expect closures.map(closure => closure.starts).is_sorted()
}
