// What should happen to a piece, and when. A plan is never stored. It's worked out when it's read,
// so it always reflects the latest reports, weather and calendar.
part plan_claims

import json { Json }
import ./calendar { closures_are_apart, Closure }
import ./course { Course, Span }
import ./covers { first_risk_of, Precautions }
import ./estimate { window_factor, Range }
import ./job { Job, Reason, Warning }
import ./keeping { can_wait, leaves_time_to_wrap, wrapping_time, Keeping }
import ./kind { Step }
import ./outlook { Outlook }
import ./piece { Piece }
import ./visit

// When the piece will be ready for its next step, and when it will be too dry to trim.
pub data Forecast { step: Step, ready: Span, too_dry: Span? }

pub data Plan {
  kept_until: Moment? = none,
  forecast: Forecast? = none,
  jobs: List<Job> = [],
  warnings: List<Warning> = [],
}

pub Forecast is Json { writes_null = true }

// However fast a piece dries, nobody is sent back to it sooner than this.
const rest_after_report = 1h

// After a too-wet report it's as long as a hold lasts, so that the look leaves the round.
const rest_after_too_wet = 2h

// How long the shelves may go unvisited between two open days.
const night = 16h

// Returns the drying for each millimeter after which to look. Later is likelier to find the piece
// ready, but it has to be in time for the fastest pace that's thought possible. That should hold
// even if the look falls due as everyone goes home, and the piece dries by `overnight` first.
fn drying_before_look(own: Range, similar: Range, overnight: Size) -> Int {
  claim estimate.for_piece(own, similar).low <= result < 2 * estimate.for_piece(own, similar).low

  paces = estimate.for_piece(own, similar)
  likeliest = max(min(paces.high, paces.low * 3 / 2), own.low * 3 / 2)
  in_time = max(window_factor * paces.low - overnight, paces.low * 5 / 4)
  min(likeliest, in_time)
}

// A too-wet report never lowers how much the piece has to dry before its look, whether or not
// similar pieces learn from it. The look's time can still come sooner, as when the report means
// that a cover comes off.
pub proof fn too_wet_never_lowers_drying_before_look(
  own: Range,
  similar: Range,
  dried: Int,
  overnight: Size,
  limit: Int,
) {
  spec report = estimate.evidence(:too_wet, dried)
  spec before = drying_before_look(own, similar, overnight)
  spec taught = similar.taught_by(report, limit)
  claim drying_before_look(own.with_report(report), similar, overnight) >= before
  claim drying_before_look(own.with_report(report), taught, overnight) >= before
}

fn look_job(wanted: Moment, deadline: Moment?, piece: Piece, outlook: Outlook) -> Job {
  rested = match piece.last_report {
    some(report) if report.finding is :too_wet => report.at + rest_after_too_wet
    some(report) => report.at + rest_after_report
    none => wanted
  }

  Job { task: :look, due: outlook.next_open(max(wanted, rested)), deadline }
}

// Returns the job that takes the piece toward its next stage, or none if it isn't drying.
fn stage_job(
  piece: Piece,
  similar: Range,
  helpers_trim: Bool,
  course: Course,
  too_dry: Span?,
  outlook: Outlook,
) -> Job? {
  claim if result is some(job) { job.task is :look | :trim }

  match piece.stage {
    :wet | :trimmed => {
      overnight = outlook.air.dries(piece.details.wrapping, night).seconds() / piece.thickness_mm
      wanted = course.time_of(drying_before_look(piece.own_range, similar, overnight))
      look_job(wanted, too_dry?.earliest, piece, outlook)
    }
    :ready_to_trim if helpers_trim => Job {
      task: :trim,
      due: outlook.next_open(outlook.now),
      deadline: too_dry?.earliest,
    }
    // If the owner doesn't come, a helper finds out once the window has surely passed.
    :ready_to_trim => look_job(try too_dry?.latest, none, piece, outlook)
    :too_dry_to_trim | :ready_to_fire | :fired => none
  }
}

// Returns why the piece is held up at its stage, if it is.
fn stage_warning(piece: Piece, helpers_trim: Bool) -> Reason? {
  claim if result is some(reason) { reason is :yours_to_trim | :too_dry_to_trim | :still_wrapped }

  match piece.stage {
    :ready_to_trim if not helpers_trim => :yours_to_trim
    :too_dry_to_trim => :too_dry_to_trim
    :trimmed if piece.is_still_wrapped() => :still_wrapped
    else => none
  }
}

fn forecast_for(piece: Piece, course: Course, paces: Range) -> Forecast? {
  too_dry = match piece.stage {
    :wet | :ready_to_trim => some(course.too_dry(paces))
    :trimmed => none
    :too_dry_to_trim | :ready_to_fire | :fired => return none
  }

  Forecast { step: piece.stage.step, ready: course.ready(paces), too_dry }
}

fn keeping_for(piece: Piece, kept_until: Moment?, paces: Range, outlook: Outlook) -> Keeping? {
  Keeping(piece, try kept_until, paces, outlook)
}

fn Plan.add_job(edit self, job: Job?) {
  if job is some(wanted) { @jobs.push(wanted) }
}

fn Plan.warn(edit self, reason: Reason) { @warnings.push(Warning { reason }) }

// plan_claims.stet says what's proved of the result.
pub fn plan_for(piece: Piece, similar: Range, outlook: Outlook) -> Plan {
  paces = estimate.for_piece(piece.own_range, similar)
  status = visit.status_of(piece, outlook.days, outlook.now)
  keeping = keeping_for(piece, status.kept_until, paces, outlook)
  covered_until = covers.needed_until(piece, keeping, paces, outlook)
  course = covers.expected_course(piece, covered_until, outlook)
  forecast = forecast_for(piece, course, paces)
  for_closure = if piece.stage is :wet | :ready_to_trim {
    covers.precautions(piece, course, paces, outlook)
  } else {
    Precautions {}
  }

  wrap = covers.wrapping_job(for_closure.wrap, piece, keeping, outlook)
  helpers_trim = piece.details.help.trimming and keeping is none

  // Clients see the jobs and the warnings in this order.
  var plan = Plan { kept_until: status.kept_until, forecast }
  plan.add_job(stage_job(piece, similar, helpers_trim, course, forecast?.too_dry, outlook))
  plan.add_job(covers.unwrapping_job(piece, covered_until, outlook))
  plan.add_job(wrap)
  if stage_warning(piece, helpers_trim) is some(reason) { plan.warn(reason) }
  if for_closure.warning is some(warning) { plan.warnings.push(warning) }
  if status.is_missed { plan.warn(:visit_missed) }
  if keeping is some(kept) and not kept.will_keep(piece, wrap?.due, outlook.air) {
    plan.warn(:may_not_keep)
  }

  plan
}
