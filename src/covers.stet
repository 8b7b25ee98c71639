// When a piece's temporary cover goes on and when it comes off, both for closures and for visits.
import ./calendar { Closure }
import ./course { Course, Span }
import ./estimate { Range }
import ./job { ClosureDates, Job, Warning }
import ./keeping { Keeping }
import ./outlook { Outlook }
import ./piece { Piece }

// A closure ends at midnight, but nobody can be counted on to reach a piece before noon.
const reopening_morning = 12h

// A cover doesn't come off for this long or less, since whoever took it off may have left by then.
const too_brief_to_unwrap = 2h

// A piece that's overdue may still be fit to trim, so on a closure's eve it's at risk too.
fn threatens(closure: Closure, too_dry: Span, now: Moment) -> Bool {
  now < closure.ends
    and too_dry.earliest < closure.ends + reopening_morning
    and (closure.starts <= too_dry.latest or closure.eve <= now)
}

// The piece may pass its window in the closure, or before noon on the day that it reopens. From the
// eve on, that includes a piece that's overdue. The claims judge `threatens` by this, so keep the
// two apart.
spec fn is_at_risk(too_dry: Span, closure: Closure, now: Moment) -> Bool {
  now < closure.ends
    and too_dry.earliest < closure.ends + 12h
    and (too_dry.latest >= closure.starts or now >= closure.eve)
}

pub spec fn first_risk_of(too_dry: Span, outlook: Outlook) -> Closure? {
  outlook.closures.first_where(closure => is_at_risk(too_dry, closure, outlook.now))
}

pub data Precautions { wrap: Job? = none, warning: Warning? = none }

// Returns a wrapping job, a warning or both, for the first closure that threatens the piece.
pub fn precautions(piece: Piece, course: Course, paces: Range, outlook: Outlook) -> Precautions {
  spec risk = first_risk_of(course.too_dry(paces), outlook)
  claim (risk is none) == (result.wrap is none and result.warning is none)
  claim if result.wrap is some(job) {
    piece.details.help.wrapping and risk is some(closure) and job.wraps_for(closure, outlook.now)
  }

  claim if result.warning is some(warning) { risk is some(closure) and warning.is_about(closure) }
  claim if risk is some(closure) and outlook.now < closure.starts and piece.details.help.wrapping {
    result.wrap is not none or course.drying_at(closure.starts).wrapping is :tight
  }

  too_dry = course.too_dry(paces)
  closure = outlook.closures.first_where(it => threatens(it, too_dry, outlook.now))
    else return Precautions {}
  dates = ClosureDates { first_day: closure.first_day, reopens_on: closure.reopens_on }
  if course.drying_at(max(closure.starts, outlook.now)).wrapping is :tight {
    return Precautions { warning: Warning { reason: :wrapping_may_not_hold, closure: dates } }
  }

  if closure.starts <= outlook.now {
    return Precautions { warning: Warning { reason: :studio_already_closed, closure: dates } }
  }

  if not piece.details.help.wrapping {
    return Precautions { warning: Warning { reason: :wrap_it_yourself, closure: dates } }
  }

  due = max(closure.eve, outlook.now)
  wrap = Job { task: :wrap, due, deadline: closure.starts }

  // If the window may end before the eve, the looks until then will tell more than a warning could.
  if outlook.now < closure.eve and too_dry.earliest < closure.eve { return Precautions { wrap } }
  if course.wrapped_at(due).too_dry(paces).earliest < closure.ends + reopening_morning {
    return Precautions { wrap, warning: Warning { reason: :wrapping_may_not_hold, closure: dates } }
  }

  Precautions { wrap }
}

fn wrap_for_visit(piece: Piece, keeping: Keeping?, outlook: Outlook) -> Job? {
  kept = try keeping
  if piece.is_covered() or not piece.details.help.wrapping { return none }
  Job { task: :wrap, due: outlook.next_open(try kept.wrapping_time), deadline: kept.too_dry_at }
}

// Returns the closure's wrapping job, unless the visit calls for one sooner.
pub fn wrapping_job(for_closure: Job?, piece: Piece, keeping: Keeping?, outlook: Outlook) -> Job? {
  for_visit = wrap_for_visit(piece, keeping, outlook) else return for_closure
  if for_closure is some(job) and job.due <= for_visit.due { job } else { for_visit }
}

// Returns the closure that a piece's cover has to stay on for, or none if it can come off now. One
// that was put on for a closure stays, so that no job undoes it on the same day.
pub fn closure_needing_cover(piece: Piece, paces: Range, outlook: Outlook) -> Closure? {
  if not piece.is_covered() { return none }
  closure = try outlook.closures.first_where(closure => outlook.now < closure.ends)
  if closure.starts <= outlook.now { return closure }
  if outlook.now < closure.eve or piece.stage.step is not :trimming { return none }

  too_dry = Course(piece, outlook.air, unwrapped_at: outlook.now).too_dry(paces)
  is_needed = closure.eve <= piece.drying.since or threatens(closure, too_dry, outlook.now)
  if is_needed { closure } else { none }
}

// Whether a kept piece's cover has to stay on until the visit is over. It does in three cases:
// - The piece is ready to trim, so it has no drying to spare.
// - It would soon have to be wrapped again.
// - The cover went on during the last day. The piece may last without it only minutes later, and
//   no job should undo what a helper was just asked to do.
fn visit_needs_cover(piece: Piece, kept: Keeping, outlook: Outlook) -> Bool {
  piece.stage is :ready_to_trim
    or kept.wrapping_time is some(when) and when <= outlook.now + too_brief_to_unwrap
    or piece.is_covered() and outlook.days.end_of_day_at(piece.drying.since) == kept.until
}

// Returns when a cover that a closure or a visit needs can come off, or none if neither needs one.
pub fn needed_until(piece: Piece, keeping: Keeping?, paces: Range, outlook: Outlook) -> Moment? {
  reopening = closure_needing_cover(piece, paces, outlook)?.ends
  if keeping is some(kept) and visit_needs_cover(piece, kept, outlook) {
    return outlook.next_open(max(kept.until, reopening else kept.until))
  }

  reopening
}

// Returns the job to take off a cover, or a still-wrapped piece's own wrapping.
pub fn unwrapping_job(piece: Piece, covered_until: Moment?, outlook: Outlook) -> Job? {
  claim if result is some(job) { job.task is :unwrap }

  due = if piece.is_still_wrapped() and piece.details.help.wrapping {
    outlook.next_open(outlook.now)
  } else if piece.is_covered() {
    covered_until else outlook.now
  } else {
    return none
  }

  Job { task: :unwrap, due, deadline: none }
}

// Returns how the piece will dry if any cover comes off now, or at noon once it's no longer needed.
pub fn expected_course(piece: Piece, covered_until: Moment?, outlook: Outlook) -> Course {
  unwrapped_at = if covered_until is some(day) { day + reopening_morning } else { outlook.now }
  Course(piece, outlook.air, unwrapped_at)
}
