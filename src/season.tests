// Half a year in a studio that's closed on Sundays and Mondays. Each pot has a real pace that the
// plan doesn't know, and a helper does whatever is due at 09:00 and 17:00 on each open day.
import random
import ./calendar { Calendar }
import ./drying { Air, Drying }
import ./estimate { Finding }
import ./piece { Details, Help, Piece, Report }
import ./state { State }

const first_monday = Moment.from_seconds(1_803_859_200)
const weekends_off = Calendar { closed_weekdays: [:sunday, :monday] }

// `needs` is its drying until it can be trimmed, and `dried` is kept apart from the server's sum.
type Pot { id: Text, piece: Piece, needs: Duration, dried: Duration = 0s }

fn Pot.finding(self) -> Finding {
  if @dried < @needs { :too_wet } else if @dried < @needs * 2 { :just_right } else { :too_dry }
}

fn throw_pot(needs: Duration, help: Help, now: Moment) -> Pot {
  details = Details { name: "pot", shelf: "a1", wrapping: :open, help }
  piece = Piece("ann", details, :stoneware, 6, Drying.start(:open, 0s, Air {}, now))
  Pot { id: "{now}", piece, needs }
}

fn visit(edit pot: Pot, edit state: State, now: Moment) {
  outlook = state.outlook(now)
  while pot.piece.stage is :wet | :ready_to_trim {
    job = state.plan(pot.piece, outlook).jobs.first_where(job => job.due < now + 2h) else return
    match job.task {
      :look => {
        report = Report { finding: pot.finding(), by: "hal", at: now }
        state.add_report(pot.id, edit pot.piece, report, is_helper: true)
      }
      :trim => pot.piece.mark_trimmed()
      :wrap => pot.piece.cover(Air {}, now)
      :unwrap => pot.piece.uncover(Air {}, now)
    }
  }
}

// Returns the pots in the order they were thrown, one on each open day. They need up to a quarter
// more than `hours`.
fn season(hours: Int, wrapping: Bool) -> List<Piece> {
  var state = State(), pots = List<Pot>(), rng = random.new(7)
  state.calendar = weekends_off
  for hour in 0..200 * 24 {
    (now, day) = (first_monday + hour * 1h, hour / 24)
    is_open = 1 <= day % 7 <= 5
    if is_open and hour % 24 == 12 and day < 26 * 7 {
      needs = hours * 1h * (100 + rng.below(26)) / 100
      pots.push(throw_pot(needs, Help { trimming: true, wrapping }, now))
    }

    for edit pot in pots {
      if pot.piece.stage is :trimmed { continue }
      if is_open and hour % 24 is 9 | 17 { visit(edit pot, edit state, now) }
      pot.dried += if pot.piece.is_covered() { 6m } else { 1h }
    }
  }

  pots.map(pot => pot.piece)
}

test "no pot is lost to a weekend if it may be wrapped, though many would be otherwise" {
  hours = each(18, 30, 60)
  wrapped = season(hours, wrapping: true)
  expect wrapped.size == 130 and wrapped.all(piece => piece.stage is :trimmed)
  if hours < 60 {
    expect season(hours, wrapping: false).sum(piece => piece.failures) >= 10
  }
}

test "once a slow clay has been learned, helpers make fewer wasted trips" {
  wasted = season(60, wrapping: true).map(piece => piece.postponements)
  expect wasted[0] >= 2
  expect wasted.last_items(50).sum() <= 10
}
