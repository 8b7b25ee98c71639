// What should happen to a piece, and when. A plan is never stored. It's worked out when it's read,
// so it always reflects the latest reports, weather and calendar.
import json { Json }
import ./calendar { closures_are_apart, Closure }
import ./course { Course, Span }
import ./covers { first_risk_of, Precautions }
import ./estimate { window_factor, Range }
import ./job { Job, Reason, Warning }
import ./keeping { Keeping, can_wait, wrapping_time }
import ./kind { Step }
import ./outlook { Outlook }
import ./piece { Piece }
import ./visit

// When the piece will be ready for its next step, and when it will be too dry to trim.
pub data Forecast { step: Step, ready: Span, too_dry: Span? }

pub data Plan {
  kept_until: Moment? = none,
  forecast: Forecast? = none,
  jobs: List<Job> = [],
  warnings: List<Warning> = [],
}

pub Forecast is Json { writes_null = true }

// However fast a piece dries, nobody is sent back to it sooner than this.
const rest_after_report = 1h

// After a too-wet report it's as long as a hold lasts, so that the look leaves the round.
const rest_after_too_wet = 2h

// How long the shelves may go unvisited between two open days.
const night = 16h

// Returns the drying for each millimeter after which to look. Later is likelier to find the piece
// ready, but it has to be in time for the fastest pace that's thought possible. That should hold
// even if the look falls due as everyone goes home, and the piece dries by `overnight` first.
fn drying_before_look(own: Range, similar: Range, overnight: Size) -> Int {
  claim estimate.for_piece(own, similar).low <= result < 2 * estimate.for_piece(own, similar).low

  paces = estimate.for_piece(own, similar)
  likeliest = max(min(paces.high, paces.low * 3 / 2), own.low * 3 / 2)
  in_time = max(window_factor * paces.low - overnight, paces.low * 5 / 4)
  min(likeliest, in_time)
}

// A too-wet report never brings the look forward, whether or not similar pieces learn from it.
pub proof fn too_wet_postpones(
  own: Range,
  similar: Range,
  dried: Int,
  overnight: Size,
  limit: Int,
) {
  spec report = estimate.evidence(:too_wet, dried)
  spec before = drying_before_look(own, similar, overnight)
  spec taught = similar.taught_by(report, limit)
  claim drying_before_look(own.with_report(report), similar, overnight) >= before
  claim drying_before_look(own.with_report(report), taught, overnight) >= before
}

fn look_job(wanted: Moment, deadline: Moment?, piece: Piece, outlook: Outlook) -> Job {
  rested = match piece.last_report {
    some(report) if report.finding is :too_wet => report.at + rest_after_too_wet
    some(report) => report.at + rest_after_report
    none => wanted
  }

  Job { task: :look, due: outlook.next_open(max(wanted, rested)), deadline }
}

// Returns the job that takes the piece toward its next stage, or none if it isn't drying.
fn stage_job(
  piece: Piece,
  similar: Range,
  helpers_trim: Bool,
  course: Course,
  too_dry: Span?,
  outlook: Outlook,
) -> Job? {
  match piece.stage {
    :wet | :trimmed => {
      overnight = outlook.air.dries(piece.details.wrapping, night).seconds() / piece.thickness_mm
      wanted = course.time_of(drying_before_look(piece.own_range, similar, overnight))
      look_job(wanted, too_dry?.earliest, piece, outlook)
    }
    :ready_to_trim if helpers_trim => Job {
      task: :trim,
      due: outlook.next_open(outlook.now),
      deadline: too_dry?.earliest,
    }
    // If the owner doesn't come, a helper finds out once the window has surely passed.
    :ready_to_trim => look_job(try too_dry?.latest, none, piece, outlook)
    :too_dry_to_trim | :ready_to_fire | :fired => none
  }
}

// Returns why the piece is held up at its stage, if it is.
fn stage_warning(piece: Piece, helpers_trim: Bool) -> Reason? {
  match piece.stage {
    :ready_to_trim if not helpers_trim => :yours_to_trim
    :too_dry_to_trim => :too_dry_to_trim
    :trimmed if piece.is_still_wrapped() => :still_wrapped
    else => none
  }
}

fn forecast_for(piece: Piece, course: Course, paces: Range) -> Forecast? {
  too_dry = match piece.stage {
    :wet | :ready_to_trim => some(course.too_dry(paces))
    :trimmed => none
    :too_dry_to_trim | :ready_to_fire | :fired => return none
  }

  Forecast { step: piece.stage.step, ready: course.ready(paces), too_dry }
}

fn Plan.add_job(edit self, job: Job?) {
  if job is some(wanted) { @jobs.push(wanted) }
}

fn Plan.warn(edit self, reason: Reason) { @warnings.push(Warning { reason }) }

// A kept piece may have its visit's job in place of the closure's, if that's due sooner.
spec fn Plan.wraps_in_time(self, closure: Closure, now: Moment) -> Bool {
  any job in @jobs {
    job.wraps_for(closure, now)
      or @kept_until is not none and job.task is :wrap and job.due < closure.eve
  }
}

spec fn Plan.has_precaution(self, closure: Closure, now: Moment) -> Bool {
  @wraps_in_time(closure, now) or any warning in @warnings { warning.is_about(closure) }
}

// Returns the first closure that puts the piece at risk, going by the plan's forecast.
spec fn Plan.first_risk(self, outlook: Outlook) -> Closure? {
  first_risk_of(try @forecast?.too_dry, outlook)
}

// The least drying after which the piece may be too dry to trim.
spec fn least_to_spoil(piece: Piece, similar: Range) -> Duration {
  Duration.from_seconds(2 * estimate.for_piece(piece.own_range, similar).low * piece.thickness_mm)
}

// The closure is under way, or it starts tonight and the piece isn't trimmed yet. In that case the
// cover went on today, or without it the piece may pass its window by noon on the day of reopening.
spec fn needs_cover(closure: Closure, piece: Piece, similar: Range, outlook: Outlook) -> Bool {
  uncovered = piece.drying.rewrapped(piece.details.wrapping, outlook.air, outlook.now)
  too_dry = uncovered.reaches(least_to_spoil(piece, similar), outlook.air)
  closure.starts <= outlook.now < closure.ends
    or (closure.eve <= outlook.now < closure.starts
      and piece.stage is :wet | :ready_to_trim | :too_dry_to_trim
      and (piece.drying.since >= closure.eve or too_dry < closure.ends + 12h))
}

// The earliest that the piece may be too dry, if any cover came off now.
spec fn spoils_uncovered(piece: Piece, similar: Range, outlook: Outlook) -> Moment {
  uncovered = piece.drying.rewrapped(piece.details.wrapping, outlook.air, outlook.now)
  drying = if piece.is_covered() { uncovered } else { piece.drying }
  drying.reaches(least_to_spoil(piece, similar), outlook.air)
}

spec fn Plan.outlasts_visit(self, job: Job) -> Bool {
  @kept_until is some(until) and until <= job.due
}

spec fn Plan.warns(self, reason: Reason) -> Bool {
  any warning in @warnings { warning.reason == reason }
}

pub fn plan_for(piece: Piece, similar: Range, outlook: Outlook) -> Plan {
  spec now = outlook.now
  spec spoils_bare = spoils_uncovered(piece, similar, outlook)
  spec is_left_tight = piece.stage is :trimmed and piece.details.wrapping is :tight

  // Every piece that may yet be trimmed has a forecast of when it will be too dry. If any part of
  // that is in a closure, then that closure or an earlier one is the piece's first risk.
  claim if piece.stage is :wet | :ready_to_trim { result.forecast?.too_dry is not none }
  claim if result.forecast?.too_dry is some(too_dry) {
    every closure in outlook.closures {
      if now < closure.ends
          and too_dry.earliest < closure.ends
          and closure.starts <= too_dry.latest {
        result.first_risk(outlook) is some(first) and first.starts <= closure.starts
      }
    }
  }

  // Without a cover, that forecast starts when the piece reaches the least that may spoil it.
  claim if result.forecast?.too_dry is some(too_dry) {
    piece.stage is :wet | :ready_to_trim
      and (piece.is_covered()
        or too_dry.earliest == piece.drying.reaches(least_to_spoil(piece, similar), outlook.air))
  }

  // The piece gets a wrapping job or a warning for its first risk.
  claim if result.first_risk(outlook) is some(closure) { result.has_precaution(closure, now) }

  // A warning doesn't stand in for a job that a helper could do.
  claim if result.first_risk(outlook) is some(closure)
      and now < closure.starts
      and piece.details.help.wrapping
      and piece.drying.wrapping is not :tight
      and not piece.is_covered() {
    result.wraps_in_time(closure, now)
  }

  // It gets no other wrapping job but a visit's, and no warning about another closure.
  claim every job in result.jobs {
    if job.task is :wrap {
      result.first_risk(outlook) is some(closure) and job.wraps_for(closure, now)
        or result.kept_until is some(until)
          and not piece.is_covered()
          and spoils_bare < until
          and job.deadline == spoils_bare
    }
  }

  claim every warning in result.warnings {
    if warning.closure is not none {
      result.first_risk(outlook) is some(closure) and warning.is_about(closure)
    }
  }

  // Nobody is sent to the shelves in the past, or while the studio is closed.
  claim every job in result.jobs { now <= job.due and outlook.is_open_at(job.due) }

  // A piece has a job to unwrap it just if it's under a temporary cover, whatever its stage, or is
  // trimmed and wrapped tight and its owner wants wrapping help. That job is due when the studio is
  // next open, and the piece has a warning whatever help is wanted.
  claim (piece.is_covered() or is_left_tight and piece.details.help.wrapping)
    == any job in result.jobs { job.task is :unwrap }
  claim result.warns(:still_wrapped) == is_left_tight
  claim every job in result.jobs {
    if job.task is :unwrap and is_left_tight {
      job.due == outlook.next_open(now) and job.deadline is none
    }
  }

  // A trimmed piece is never left drying under tight plastic without a job to take it off by the
  // next open moment, unless that's its own wrapping, and its owner wants no help and is warned.
  claim if piece.stage is :trimmed and piece.drying.wrapping is :tight {
    (any job in result.jobs { job.task is :unwrap and job.due <= outlook.next_open(now) })
      or is_left_tight and not piece.details.help.wrapping and result.warns(:still_wrapped)
  }

  // Unwrapping waits for the end of a closure that needs the cover. It's due at once unless one is
  // under way or starts tonight. If the piece is kept, it may wait until that's over instead.
  claim every job in result.jobs {
    if job.task is :unwrap {
      every closure in outlook.closures {
        if needs_cover(closure, piece, similar, outlook) {
          job.due == closure.ends or job.due > closure.ends and result.outlasts_visit(job)
        }
      }
    }
  }

  claim every job in result.jobs {
    if job.task is :unwrap and job.due != now and not result.outlasts_visit(job) {
      any closure in outlook.closures { closure.eve <= now and job.due == closure.ends }
    }
  }

  // No piece that's drying is forgotten.
  claim if piece.stage is :wet | :ready_to_trim | :trimmed {
    any job in result.jobs { job.task is :look | :trim }
  }

  // After a report, the look is still there, and is at least an hour off, or two if it was too wet.
  claim if piece.stage is :wet | :trimmed and piece.last_report is some(report) {
    (any job in result.jobs { job.task is :look }) and every job in result.jobs {
      if job.task is :look { job.due >= report.at + 1h }
    }
  }

  claim if piece.last_report is some(report) and report.finding is :too_wet {
    every job in result.jobs {
      if job.task is :look { job.due >= report.at + 2h }
    }
  }

  // Nobody is asked to trim a piece that wasn't found just right, or to give unwanted help.
  claim every job in result.jobs {
    if job.task is :trim {
      piece.stage is :ready_to_trim and piece.details.help.trimming and result.kept_until is none
    }
  }

  claim every job in result.jobs {
    if job.task is :wrap { piece.details.help.wrapping }
  }

  // It shows where the piece's visit stands.
  claim result.kept_until == visit.status_of(piece, outlook.days, now).kept_until
  claim if result.kept_until is some(until) { now < until }
  claim result.warns(:visit_missed) == visit.status_of(piece, outlook.days, now).is_missed

  // A kept piece is warned about just if nothing makes it last: not its own wrapping, nor the cover
  // that it has, nor one that's put on when its job is due.
  claim if result.kept_until is some(until) {
    least = least_to_spoil(piece, similar)
    lasts = until <= spoils_bare
      or piece.is_covered() and until <= piece.drying.reaches(least, outlook.air)
      or not piece.is_covered() and any job in result.jobs {
        job.task is :wrap
          and until
            <= piece.drying.rewrapped(:tight, outlook.air, job.due).reaches(least, outlook.air)
      }

    lasts != result.warns(:may_not_keep)
  }

  claim if result.warns(:may_not_keep) { result.kept_until is not none }

  // That warning doesn't stand in for a job that a helper could do. The job is due as soon as can
  // be, unless the piece is wet and a cover eight hours later would still be in time.
  claim if result.kept_until is some(until)
      and spoils_bare < until
      and piece.details.help.wrapping
      and piece.details.wrapping is not :tight
      and not piece.is_covered() {
    any job in result.jobs {
      job.task is :wrap
        and (job.due == outlook.next_open(now)
          or piece.stage is :wet
            and can_wait(job.due + 8h - 1us, piece.details.wrapping, spoils_bare, until))
    }
  }

  // A visit's job to wrap the piece is never due before its wrapping time.
  claim if result.kept_until is some(until) {
    every job in result.jobs {
      if job.task is :wrap {
        wrapping_time(piece, spoils_bare, until, outlook) is some(when) and when <= job.due
          or result.first_risk(outlook) is some(closure) and job.wraps_for(closure, now)
      }
    }
  }

  // From two hours before that time, no job takes a cover off until the visit is over.
  claim if result.kept_until is some(until)
      and wrapping_time(piece, spoils_bare, until, outlook) is some(when)
      and when <= now + 2h {
    every job in result.jobs {
      if job.task is :unwrap { until <= job.due }
    }
  }

  // A kept piece's cover stays on until its visit is over, unless it's wet, and would either last
  // without one or could still be saved by another in ten hours.
  claim if result.kept_until is some(until) and piece.details.wrapping is not :tight {
    every job in result.jobs {
      if job.task is :unwrap and job.due < until {
        piece.stage is :wet
          and (until <= spoils_bare
            or can_wait(now + 10h, piece.details.wrapping, spoils_bare, until))
      }
    }
  }

  // Nor does one come off sooner if it went on during the day that ends then.
  claim if result.kept_until == outlook.days.end_of_day_at(piece.drying.since) {
    every job in result.jobs {
      if job.task is :unwrap { result.outlasts_visit(job) }
    }
  }

  proof closures_are_apart(outlook.closures)
  paces = estimate.for_piece(piece.own_range, similar)
  status = visit.status_of(piece, outlook.days, outlook.now)
  keeping = status.kept_until.map(until => Keeping(piece, until, paces, outlook))
  covered_until = covers.needed_until(piece, keeping, paces, outlook)
  course = covers.expected_course(piece, covered_until, outlook)
  forecast = forecast_for(piece, course, paces)
  for_closure = if piece.stage is :wet | :ready_to_trim {
    covers.precautions(piece, course, paces, outlook)
  } else {
    Precautions {}
  }

  wrap = covers.wrapping_job(for_closure.wrap, piece, keeping, outlook)
  helpers_trim = piece.details.help.trimming and keeping is none

  // Clients see the jobs and the warnings in this order.
  var plan = Plan { kept_until: status.kept_until, forecast }
  plan.add_job(stage_job(piece, similar, helpers_trim, course, forecast?.too_dry, outlook))
  plan.add_job(covers.unwrapping_job(piece, covered_until, outlook))
  plan.add_job(wrap)
  if stage_warning(piece, helpers_trim) is some(reason) { plan.warn(reason) }
  if for_closure.warning is some(warning) { plan.warnings.push(warning) }
  if status.is_missed { plan.warn(:visit_missed) }
  if keeping is some(kept) and not kept.will_keep(piece, wrap?.due, outlook.air) {
    plan.warn(:may_not_keep)
  }

  plan
}

// This is the harm that a wrong unwrapping job would do, so it doesn't ask what needs a cover. A
// helper who unwraps a piece when asked isn't at once asked to wrap it again, nor within two hours
// for a visit, and hasn't put it at risk in a closure that starts tonight.
pub fn unwrapping_is_safe(take piece: Piece, similar: Range, outlook: Outlook) -> ProofOnly<Bool> {
  claim succeeds and result

  asked = plan_for(piece, similar, outlook).jobs
  if not asked.any(job => job.task is :unwrap and job.due <= outlook.now) {
    return proof_only(true)
  }

  spec covered = piece
  piece.uncover(outlook.air, outlook.now)
  after = plan_for(piece, similar, outlook)
  prove if not covered.is_still_wrapped() {
    spoils_uncovered(piece, similar, outlook) == spoils_uncovered(covered, similar, outlook)
  }

  prove if after.kept_until is some(until) {
    wrapping_time(piece, spoils_uncovered(piece, similar, outlook), until, outlook)
        is not some(when)
      or when > outlook.now + 2h
  }

  prove after.first_risk(outlook) is not some(closure) or closure.eve > outlook.now
  proof_only(
    (every job in after.jobs {
      if job.task is :wrap {
        job.due > outlook.now + 2h
          or after.first_risk(outlook) is some(closure) and job.due == closure.eve
      }
    }) and (after.first_risk(outlook) is not some(closure) or closure.eve > outlook.now)
  )
}

// Likewise, a helper who wraps a piece when asked isn't at once asked to unwrap it. This leaves out
// a kept piece if recording its cover rounds its forecast. That can't happen with times in whole
// milliseconds, which is how they're saved.
pub fn wrapping_is_safe(take piece: Piece, similar: Range, outlook: Outlook) -> ProofOnly<Bool> {
  claim succeeds and result

  spec bare = piece
  asked = plan_for(piece, similar, outlook)
  if not asked.jobs.any(job => job.task is :wrap and job.due <= outlook.now) {
    return proof_only(true)
  }

  piece.cover(outlook.air, outlook.now) catch _ { return proof_only(true) }
  after = plan_for(piece, similar, outlook)
  spec was = spoils_uncovered(bare, similar, outlook)
  spec spoils = spoils_uncovered(piece, similar, outlook)
  if after.kept_until is some(until) {
    proof keeping.cover_leaves_wrapping_time(bare, piece, was, until, outlook)
  }

  prove if asked.first_risk(outlook) is some(closure)
      and closure.eve <= outlook.now < closure.starts {
    needs_cover(closure, piece, similar, outlook)
  }

  spec is_rounded = after.kept_until is not none and spoils != max(was, outlook.now)

  proof_only(
    is_rounded or every job in after.jobs {
      if job.task is :unwrap { job.due > outlook.now }
    }
  )
}
