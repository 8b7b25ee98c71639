import time
import ./calendar { Calendar, Holiday }
import ./drying { Air, Drying, Wrapping }
import ./estimate { Finding }
import ./job { Task }
import ./moments { monday }
import ./piece { Details, Help, Report }

const all_help = Help { trimming: true, wrapping: true }

// A 6 mm bowl, which is first expected to be ready to trim after 15 to 48 hours in the open.
fn bowl(made: Moment, help: Help = all_help, wrapping: Wrapping = :open) -> Piece {
  details = Details { name: "bowl", shelf: "a1", wrapping, help }
  Piece("ann", details, :stoneware, 6, Drying.start(wrapping, 0s, Air {}, made))
}

fn Piece.find(edit self, finding: Finding, at: Moment) {
  _ = @record(Report { finding, by: "hal", at }, Air {}, @stage.step.first_low)
}

fn plan_at(now: Moment, piece: Piece, calendar: Calendar = Calendar {}) -> Plan {
  outlook = Outlook { now, air: Air {}, closures: calendar.closures(now), days: calendar.days() }
  plan_for(piece, piece.stage.step.first_guess(), outlook)
}

test "the first look is in time for the fastest pot, and too wet postpones it" {
  var piece = bowl(monday)
  first = plan_at(monday, piece)
  expect first.forecast?.ready == Span { earliest: monday + 15h, latest: monday + 48h }
  expect first.jobs == [Job { task: :look, due: monday + 18h + 45m, deadline: monday + 30h }]

  piece.find(:too_wet, monday + 24h)
  second = plan_at(monday + 24h, piece)
  expect second.forecast?.ready == Span { earliest: monday + 24h + 6s, latest: monday + 48h }
  expect second.jobs == [Job { task: :look, due: monday + 32h + 12s, deadline: monday + 48h + 12s }]
}

test "a piece that's just right is for a helper to trim, or else for its owner" {
  var helped = bowl(monday), unhelped = bowl(monday, Help {})
  now = monday + 24h
  helped.find(:just_right, now)
  unhelped.find(:just_right, now)
  expect plan_at(now, helped).jobs == [Job { task: :trim, due: now, deadline: monday + 30h }]
  expect plan_at(now, helped).warnings.is_empty()
  expect plan_at(now, unhelped).jobs == [Job { task: :look, due: monday + 48h, deadline: none }]
  expect plan_at(now, unhelped).warnings.map(it => it.reason) == [:yours_to_trim]
}

test "a piece that's too dry waits for its owner, and is looked at again once it's trimmed" {
  var piece = bowl(monday)
  now = monday + 60h
  piece.find(:too_dry, now)
  expect plan_at(now, piece) == Plan { warnings: [Warning { reason: :too_dry_to_trim }] }
  piece.mark_trimmed()
  expect plan_at(now, piece).jobs == [Job { task: :look, due: monday + 108h, deadline: none }]
}

test "a look that falls on a closed day waits until the studio reopens" {
  var piece = bowl(monday)
  piece.mark_trimmed()
  calendar = Calendar { closed_weekdays: [:friday, :saturday] }
  expect time.date(monday + 108h).weekday() == 5
  expect plan_at(monday, piece, calendar).jobs.map(job => job.due) == [monday + 6 * 24h]
}

type Hours = Int where 12 <= it <= 400

// This follows the plan for a pot whose real needs it doesn't know.
test "a helper who looks on time catches the window, even far outside the first guess" (
  hours: Hours,
) {
  var piece = bowl(monday), now = monday
  while piece.stage is :wet {
    now = plan_at(now, piece).jobs[0].due
    age = now - monday
    piece.find(
      if age < hours * 1h { :too_wet } else if age < hours * 2h { :just_right } else { :too_dry },
      now,
    )
  }

  expect piece.stage is :ready_to_trim and piece.postponements <= 9
}

const saturday = monday + 5 * 24h
const sundays_and_mondays = Calendar { closed_weekdays: [:sunday, :monday] }

fn tasks_and_reasons(plan: Plan) -> (List<Task>, List<Reason>) {
  (plan.jobs.map(job => job.task), plan.warnings.map(warning => warning.reason))
}

test "a piece at risk in a closure gets a wrapping job for the last open day" {
  made = saturday - 6h
  plan = plan_at(made, bowl(made), sundays_and_mondays)
  expect plan.jobs.last() == Job { task: :wrap, due: saturday, deadline: saturday + 24h }
  expect plan.warnings.is_empty()
}

test "a piece that will be done before a closure, or still wet after it, is left alone" {
  tuesday = monday + 24h
  expect tasks_and_reasons(plan_at(tuesday, bowl(tuesday), sundays_and_mondays)) == ([:look], [])

  late = saturday + 20h
  one_sunday = Calendar {
    holidays: [Holiday { first: time.date(late + 4h), last: time.date(late + 4h) }],
  }

  expect tasks_and_reasons(plan_at(late, bowl(late, wrapping: :loose), one_sunday)) == ([:look], [])

  // In the open, this one may pass its window at 02:00 on Monday, before anyone is in.
  expect tasks_and_reasons(plan_at(late, bowl(late), one_sunday)) == ([:look, :wrap], [])
}

test "a warning says why a wrapping job won't do" {
  now = saturday + 10h
  unhelped = plan_at(now, bowl(now, Help {}), sundays_and_mondays)
  expect tasks_and_reasons(unhelped) == ([:look], [:wrap_it_yourself])
  expect "{unhelped.warnings[0].closure?.reopens_on else panic("it has one")}" == "2027-03-09"

  too_late = plan_at(now + 24h, bowl(now), sundays_and_mondays)
  expect tasks_and_reasons(too_late) == ([:look], [:studio_already_closed])

  long_break = Calendar {
    holidays: [Holiday { first: time.date(now + 24h), last: time.date(now + 21 * 24h) }],
  }

  expect tasks_and_reasons(plan_at(now, bowl(now), long_break))
    == ([:look, :wrap], [:wrapping_may_not_hold])
  expect tasks_and_reasons(plan_at(now, bowl(now, wrapping: :tight), long_break))
    == ([:look], [:wrapping_may_not_hold])
}

test "an overdue piece is still wrapped on the eve of a closure, and a trimmed one isn't" {
  var piece = bowl(monday)
  expect tasks_and_reasons(plan_at(saturday, piece, sundays_and_mondays))
    == ([:look, :wrap], [:wrapping_may_not_hold])
  piece.mark_trimmed()
  expect tasks_and_reasons(plan_at(saturday, piece, sundays_and_mondays)) == ([:look], [])
}

test "a wrapped piece stays wrapped for the closure, and is then unwrapped" {
  var piece = bowl(saturday + 10h)
  piece.cover(Air {}, saturday + 12h)
  tuesday = saturday + 3 * 24h
  now = each(saturday + 12h, saturday + 23h, saturday + 40h, tuesday + 9h)
  plan = plan_at(now, piece, sundays_and_mondays)
  expect plan.jobs[1] == Job { task: :unwrap, due: max(now, tuesday), deadline: none }

  // The forecast expects the unwrapping, so next week's closure is no threat.
  expect tasks_and_reasons(plan) == ([:look, :unwrap], [])
  expect tuesday < plan.jobs[0].due < tuesday + 30h
}

test "a cover stays on between two closures if the second threatens the piece too" {
  var piece = bowl(saturday + 10h)
  piece.cover(Air {}, saturday + 12h)
  open_on_monday = Calendar { closed_weekdays: [:sunday, :tuesday] }
  plan = plan_at(saturday + 57h, piece, open_on_monday)
  expect plan.jobs[1] == Job { task: :unwrap, due: saturday + 4 * 24h, deadline: none }

  piece.mark_trimmed()
  expect plan_at(saturday + 57h, piece, open_on_monday).jobs[1].due == saturday + 57h
}

test "a kept piece needs its cover from exactly two hours before its wrapping time" {
  (tuesday, now) = (saturday + 3 * 24h, saturday + 3 * 24h + 17h)
  (sooner, unwrapping) = each((0ms, tuesday + 7 * 24h), (1ms, now))
  var piece = bowl(saturday + 12h)
  piece.set_visit(time.date(saturday + 7 * 24h))
  piece.cover(Air {}, saturday + 15h + 20m - sooner)
  expect plan_at(now, piece, sundays_and_mondays).jobs[1]
    == Job { task: :unwrap, due: unwrapping, deadline: none }

  piece.unwrap(Air {}, now)
  expect plan_at(now, piece, sundays_and_mondays).jobs[1].due == now + 2h + sooner
}

test "a piece that's too dry keeps its cover for a closure, so that its owner can still save it" {
  var piece = bowl(monday)
  piece.cover(Air {}, saturday - 24h)
  piece.find(:too_dry, saturday + 9h)
  plan = plan_at(saturday + 9h, piece, sundays_and_mondays)
  expect plan.jobs == [Job { task: :unwrap, due: saturday + 3 * 24h, deadline: none }]
  expect plan.warnings == [Warning { reason: :too_dry_to_trim }]
}
