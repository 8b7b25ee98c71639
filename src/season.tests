// Half a year in a studio that's closed on Sundays and Mondays. Each pot has a real pace that the
// plan doesn't know, and a helper does whatever is due at 09:00 and 17:00 on each open day.
import random
import time
import ./calendar { Calendar }
import ./drying { Air, Drying }
import ./estimate { Finding }
import ./job { Job }
import ./moments { monday }
import ./piece { Details, Help, Piece, Report }
import ./state { State }

const weekends_off = Calendar { closed_weekdays: [:sunday, :monday] }

// `needs` is its drying until it can be trimmed, and `dried` is kept apart from the server's sum.
type Pot { id: Text, piece: Piece, needs: Duration, dried: Duration = 0s }

fn Pot.finding(self) -> Finding {
  if @dried < @needs { :too_wet } else if @dried < @needs * 2 { :just_right } else { :too_dry }
}

fn throw_pot(needs: Duration, help: Help, now: Moment) -> Pot {
  details = Details { name: "pot", shelf: "a1", wrapping: :open, help }
  piece = Piece("ann", details, :stoneware, 6, Drying.start(:open, 0s, Air {}, now))
  Pot { id: "{now}", piece, needs }
}

// As in a round, a look may be done early, but not wrapping or unwrapping. No time passes here, so
// a second look would show nothing new.
fn Pot.needs_doing(self, job: Job, now: Moment) -> Bool {
  match job.task {
    :look => job.due < now + 2h and (@piece.last_report?.at != now or job.due <= now)
    :trim | :wrap | :unwrap => job.due <= now
  }
}

// Has the helper do all that's due for one pot.
fn do_round(edit pot: Pot, edit state: State, now: Moment) {
  outlook = state.outlook(now)
  while pot.piece.stage is :wet | :ready_to_trim {
    job = state.plan(pot.piece, outlook).jobs.first_where(job => pot.needs_doing(job, now))
      else return
    match job.task {
      :look => {
        report = Report { finding: pot.finding(), by: "hal", at: now }
        state.add_report(pot.id, edit pot.piece, report, is_helper: true)
      }
      :trim => pot.piece.mark_trimmed()
      :wrap => pot.piece.cover(Air {}, now)
      :unwrap => pot.piece.unwrap(Air {}, now)
    }
  }
}

// Returns the pots in the order they were thrown, one on each open day. They need up to a quarter
// more than `hours`.
fn season(hours: Int, wrapping: Bool) -> List<Piece> {
  var state = State(), pots = List<Pot>(), rng = random.new(7)
  state.calendar = weekends_off
  for hour in 0..200 * 24 {
    (now, day) = (monday + hour * 1h, hour / 24)
    is_open = 1 <= day % 7 <= 5
    if is_open and hour % 24 == 12 and day < 26 * 7 {
      needs = hours * 1h * (100 + rng.below(26)) / 100
      pots.push(throw_pot(needs, Help { trimming: true, wrapping }, now))
    }

    for edit pot in pots {
      if pot.piece.stage is :trimmed { continue }
      if is_open and hour % 24 is 9 | 17 { do_round(edit pot, edit state, now) }
      pot.dried += if pot.piece.is_covered() { 6m } else { 1h }
    }
  }

  pots.map(pot => pot.piece)
}

test "no pot is lost to a weekend if it may be wrapped, though many would be otherwise" {
  hours = each(18, 30, 60)
  wrapped = season(hours, wrapping: true)
  expect wrapped.size == 130 and wrapped.all(piece => piece.stage is :trimmed)
  if hours < 60 {
    expect season(hours, wrapping: false).sum(piece => piece.failures) >= 10
  }
}

test "once a slow clay has been learned, helpers make fewer wasted trips" {
  wasted = season(60, wrapping: true).map(piece => piece.postponements)
  expect wasted[0] >= 2
  expect wasted.last_items(50).sum() <= 10
}

// Of 200 pots, how many were too dry at their owner's next class, and how many of those had no
// warning that said so.
data Losses { all: Int = 0, unwarned: Int = 0 }

// There's a class at 14:00 on each open day, and each member comes once a week to trim her own pot.
// Helpers come at the hours in `rounds`.
fn term(hours: Int, has_visit: Bool, rounds: [Int]) -> Losses {
  var state = State(), pots = Deque<Pot>(), rng = random.new(7), losses = Losses {}
  state.calendar = weekends_off
  for hour in 0..11 * 7 * 24 {
    (now, day) = (monday + hour * 1h, hour / 24)
    if 1 <= day % 7 <= 5 and hour % 24 == 14 {
      for seat in 0..4 {
        if day >= 7 and pots.pop_front() is some(pot) and pot.finding() is :too_dry {
          warnings = state.plan(pot.piece, state.outlook(now)).warnings
          losses.all += 1
          if not warnings.any(it => it.reason is :may_not_keep | :too_dry_to_trim) {
            losses.unwarned += 1
          }
        }

        var next = throw_pot(hours * 1h * (100 + rng.below(26)) / 100, Help { wrapping: true }, now)
        next.id += "/{seat}"
        if has_visit { next.piece.set_visit(time.date(now + 7 * 24h)) }
        pots.push_back(next)
      }
    }

    for i in 0..pots.size {
      edit pot = pots[i]
      if 1 <= day % 7 <= 5 and rounds.has(hour % 24) { do_round(edit pot, edit state, now) }
      pot.dried += if pot.piece.is_covered() { 6m } else { 1h }
    }
  }

  losses
}

test "with a round every eight hours, weekly members' pots keep if they say that they're coming" {
  (has_visit, lost) = each((true, [0, 0, 0, 0]), (false, [200, 200, 200, 40]))
  expect [18, 24, 30, 60].map(hours => term(hours, has_visit, rounds: [1, 9, 17]).all) == lost
}

// A wrapping job that falls due after the last round may wait 16 hours, and has only 8 to spare.
test "with no round at night, some are wrapped too late, and their owners are warned" {
  losses = [18, 24, 30, 60].map(hours => term(hours, has_visit: true, rounds: [9, 17]))
  expect losses.map(it => it.unwarned) == [0, 0, 0, 0]
  expect losses.map(it => it.all) == [0, 14, 0, 0]
}
