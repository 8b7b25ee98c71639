// What's proved of every plan, by subject. The spec functions here judge plan.stet, covers.stet and
// keeping.stet, so they spell out their own figures and tests. Don't merge them with that code.
// Each lemma requires only that its plan is the one that `plan_for` returns.
part of plan

// The least drying after which the piece may be too dry to trim.
spec fn least_to_spoil(piece: Piece, similar: Range) -> Duration {
  Duration.from_seconds(2 * estimate.for_piece(piece.own_range, similar).low * piece.thickness_mm)
}

// The earliest that the piece may be too dry, if any cover came off now.
spec fn spoils_uncovered(piece: Piece, similar: Range, outlook: Outlook) -> Moment {
  uncovered = piece.drying.rewrapped(piece.details.wrapping, outlook.air, outlook.now)
  drying = if piece.is_covered() { uncovered } else { piece.drying }
  drying.reaches(least_to_spoil(piece, similar), outlook.air)
}

// Returns the first closure that puts the piece at risk, going by the plan's forecast.
spec fn Plan.first_risk(self, outlook: Outlook) -> Closure? {
  first_risk_of(try @forecast?.too_dry, outlook)
}

spec fn Plan.warns(self, reason: Reason) -> Bool {
  any warning in @warnings { warning.reason == reason }
}

pub proof fn forecast_shows_risk(plan: Plan, piece: Piece, similar: Range, outlook: Outlook) {
  require plan == plan_for(piece, similar, outlook)

  spec now = outlook.now

  // Every piece that may yet be trimmed has a forecast of when it will be too dry. If any part of
  // that is in a closure, then that closure or an earlier one is the piece's first risk.
  claim if piece.stage is :wet | :ready_to_trim { plan.forecast?.too_dry is not none }
  claim if plan.forecast?.too_dry is some(too_dry) {
    every closure in outlook.closures {
      if now < closure.ends
          and too_dry.earliest < closure.ends
          and closure.starts <= too_dry.latest {
        plan.first_risk(outlook) is some(first) and first.starts <= closure.starts
      }
    }
  }

  // Without a cover, that forecast starts when the piece reaches the least that may spoil it.
  claim if plan.forecast?.too_dry is some(too_dry) {
    piece.stage is :wet | :ready_to_trim
      and (piece.is_covered()
        or too_dry.earliest == piece.drying.reaches(least_to_spoil(piece, similar), outlook.air))
  }

  closures_are_apart(outlook.closures)
}

pub proof fn jobs_fit_the_piece(plan: Plan, piece: Piece, similar: Range, outlook: Outlook) {
  require plan == plan_for(piece, similar, outlook)

  spec now = outlook.now

  // Nobody is sent to the shelves in the past, or while the studio is closed.
  claim every job in plan.jobs { now <= job.due and outlook.is_open_at(job.due) }

  // No piece that's drying is forgotten.
  claim if piece.stage is :wet | :ready_to_trim | :trimmed {
    any job in plan.jobs { job.task is :look | :trim }
  }

  // After a report, the look is still there, and is at least an hour off, or two if it was too wet.
  claim if piece.stage is :wet | :trimmed and piece.last_report is some(report) {
    (any job in plan.jobs { job.task is :look }) and every job in plan.jobs {
      if job.task is :look { job.due >= report.at + 1h }
    }
  }

  claim if piece.last_report is some(report) and report.finding is :too_wet {
    every job in plan.jobs {
      if job.task is :look { job.due >= report.at + 2h }
    }
  }

  // Nobody is asked to trim a piece that wasn't found just right, or to give unwanted help.
  claim every job in plan.jobs {
    if job.task is :trim {
      piece.stage is :ready_to_trim and piece.details.help.trimming and plan.kept_until is none
    }
  }

  claim every job in plan.jobs {
    if job.task is :wrap { piece.details.help.wrapping }
  }

  closures_are_apart(outlook.closures)
}

// A kept piece may have its visit's job in place of the closure's, if that's due sooner.
spec fn Plan.wraps_in_time(self, closure: Closure, now: Moment) -> Bool {
  any job in @jobs {
    job.wraps_for(closure, now)
      or @kept_until is not none and job.task is :wrap and job.due < closure.eve
  }
}

spec fn Plan.has_precaution(self, closure: Closure, now: Moment) -> Bool {
  @wraps_in_time(closure, now) or any warning in @warnings { warning.is_about(closure) }
}

pub proof fn closures_get_precautions(plan: Plan, piece: Piece, similar: Range, outlook: Outlook) {
  require plan == plan_for(piece, similar, outlook)

  spec now = outlook.now
  spec spoils_bare = spoils_uncovered(piece, similar, outlook)

  // The piece gets a wrapping job or a warning for its first risk.
  claim if plan.first_risk(outlook) is some(closure) { plan.has_precaution(closure, now) }

  // A warning doesn't stand in for a job that a helper could do.
  claim if plan.first_risk(outlook) is some(closure)
      and now < closure.starts
      and piece.details.help.wrapping
      and piece.drying.wrapping is not :tight
      and not piece.is_covered() {
    plan.wraps_in_time(closure, now)
  }

  // It gets no other wrapping job but a visit's, and no warning about another closure.
  claim every job in plan.jobs {
    if job.task is :wrap {
      plan.first_risk(outlook) is some(closure) and job.wraps_for(closure, now)
        or plan.kept_until is some(until)
          and not piece.is_covered()
          and spoils_bare < until
          and job.deadline == spoils_bare
    }
  }

  claim every warning in plan.warnings {
    if warning.closure is not none {
      plan.first_risk(outlook) is some(closure) and warning.is_about(closure)
    }
  }

  closures_are_apart(outlook.closures)
}

pub proof fn visits_get_precautions(plan: Plan, piece: Piece, similar: Range, outlook: Outlook) {
  require plan == plan_for(piece, similar, outlook)

  spec now = outlook.now
  spec spoils_bare = spoils_uncovered(piece, similar, outlook)

  // It shows where the piece's visit stands.
  claim plan.kept_until == visit.status_of(piece, outlook.days, now).kept_until
  claim if plan.kept_until is some(until) { now < until }
  claim plan.warns(:visit_missed) == visit.status_of(piece, outlook.days, now).is_missed

  // A kept piece is warned about just if nothing makes it last: not its own wrapping, nor the cover
  // that it has, nor one that's put on when its job is due.
  claim if plan.kept_until is some(until) {
    least = least_to_spoil(piece, similar)
    lasts = until <= spoils_bare
      or piece.is_covered() and until <= piece.drying.reaches(least, outlook.air)
      or not piece.is_covered() and any job in plan.jobs {
        job.task is :wrap
          and until
            <= piece.drying.rewrapped(:tight, outlook.air, job.due).reaches(least, outlook.air)
      }

    lasts != plan.warns(:may_not_keep)
  }

  claim if plan.warns(:may_not_keep) { plan.kept_until is not none }

  // That warning doesn't stand in for a job that a helper could do. The job is due as soon as can
  // be, unless the piece is wet and a cover eight hours later would still be in time.
  claim if plan.kept_until is some(until)
      and spoils_bare < until
      and piece.details.help.wrapping
      and piece.details.wrapping is not :tight
      and not piece.is_covered() {
    any job in plan.jobs {
      job.task is :wrap
        and (job.due == outlook.next_open(now)
          or piece.stage is :wet
            and leaves_time_to_wrap(job.due, piece.details.wrapping, spoils_bare, until))
    }
  }

  // A visit's job to wrap the piece is never due before its wrapping time.
  claim if plan.kept_until is some(until) {
    every job in plan.jobs {
      if job.task is :wrap {
        wrapping_time(piece, spoils_bare, until, outlook) is some(when) and when <= job.due
          or plan.first_risk(outlook) is some(closure) and job.wraps_for(closure, now)
      }
    }
  }

  closures_are_apart(outlook.closures)
  if plan.kept_until is some(until) {
    spec paces = estimate.for_piece(piece.own_range, similar)
    spec kept = Keeping(piece, until, paces, outlook)
    spec covered_until = covers.needed_until(piece, kept, paces, outlook)
    spec course = covers.expected_course(piece, covered_until, outlook)
    spec for_closure = covers.precautions(piece, course, paces, outlook)
    spec wrap = covers.wrapping_job(for_closure.wrap, piece, kept, outlook)
    prove kept.too_dry_at == spoils_bare and kept.drying_to_spoil == least_to_spoil(piece, similar)
    prove every job in plan.jobs {
      if job.task is :wrap { wrap == job }
    }

    prove if wrap is some(job) { job.task is :wrap and plan.jobs.has(job) }
    prove plan.warns(:may_not_keep) != kept.will_keep(piece, wrap?.due, outlook.air)
    prove if kept.wrapping_time is not none
        and not piece.is_covered()
        and piece.details.help.wrapping {
      wrap is some(job)
        and (job.due == outlook.next_open(now)
          or piece.stage is :wet
            and leaves_time_to_wrap(job.due, piece.details.wrapping, spoils_bare, until))
    }
  }
}

pub proof fn plastic_comes_off(plan: Plan, piece: Piece, similar: Range, outlook: Outlook) {
  require plan == plan_for(piece, similar, outlook)

  spec now = outlook.now
  spec is_left_tight = piece.stage is :trimmed and piece.details.wrapping is :tight

  // A piece has a job to unwrap it just if it's under a temporary cover, whatever its stage, or is
  // trimmed and wrapped tight and its owner wants wrapping help. That job is due when the studio is
  // next open, and the piece has a warning whatever help is wanted.
  claim (piece.is_covered() or is_left_tight and piece.details.help.wrapping)
    == any job in plan.jobs { job.task is :unwrap }
  claim plan.warns(:still_wrapped) == is_left_tight
  claim every job in plan.jobs {
    if job.task is :unwrap and is_left_tight {
      job.due == outlook.next_open(now) and job.deadline is none
    }
  }

  // A trimmed piece is never left drying under tight plastic without a job to take it off by the
  // next open moment, unless that's its own wrapping, and its owner wants no help and is warned.
  claim if piece.stage is :trimmed and piece.drying.wrapping is :tight {
    (any job in plan.jobs { job.task is :unwrap and job.due <= outlook.next_open(now) })
      or is_left_tight and not piece.details.help.wrapping and plan.warns(:still_wrapped)
  }

  closures_are_apart(outlook.closures)
}

// The closure is under way, or it starts tonight and the piece isn't trimmed yet. In that case the
// cover went on today, or without it the piece may pass its window by noon on the day of reopening.
spec fn must_stay_covered_for(
  closure: Closure,
  piece: Piece,
  similar: Range,
  outlook: Outlook,
) -> Bool {
  uncovered = piece.drying.rewrapped(piece.details.wrapping, outlook.air, outlook.now)
  too_dry = uncovered.reaches(least_to_spoil(piece, similar), outlook.air)
  closure.starts <= outlook.now < closure.ends
    or (closure.eve <= outlook.now < closure.starts
      and piece.stage is :wet | :ready_to_trim | :too_dry_to_trim
      and (piece.drying.since >= closure.eve or too_dry < closure.ends + 12h))
}

spec fn Plan.outlasts_visit(self, job: Job) -> Bool {
  @kept_until is some(until) and until <= job.due
}

pub proof fn needed_covers_stay_on(plan: Plan, piece: Piece, similar: Range, outlook: Outlook) {
  require plan == plan_for(piece, similar, outlook)

  spec now = outlook.now
  spec spoils_bare = spoils_uncovered(piece, similar, outlook)

  // Unwrapping waits for the end of a closure that needs the cover. It's due at once unless one is
  // under way or starts tonight. If the piece is kept, it may wait until that's over instead.
  claim every job in plan.jobs {
    if job.task is :unwrap {
      every closure in outlook.closures {
        if must_stay_covered_for(closure, piece, similar, outlook) {
          job.due == closure.ends or job.due > closure.ends and plan.outlasts_visit(job)
        }
      }
    }
  }

  claim every job in plan.jobs {
    if job.task is :unwrap and job.due != now and not plan.outlasts_visit(job) {
      any closure in outlook.closures { closure.eve <= now and job.due == closure.ends }
    }
  }

  // From two hours before a kept piece's wrapping time, no job takes its cover off until the visit
  // is over.
  claim if plan.kept_until is some(until)
      and wrapping_time(piece, spoils_bare, until, outlook) is some(when)
      and when <= now + 2h {
    every job in plan.jobs {
      if job.task is :unwrap { until <= job.due }
    }
  }

  // A kept piece's cover stays on until its visit is over, unless it's wet, and would either last
  // without one or could still be saved by another in ten hours, which is two until its wrapping
  // time and eight for a helper to come.
  claim if plan.kept_until is some(until) and piece.details.wrapping is not :tight {
    every job in plan.jobs {
      if job.task is :unwrap and job.due < until {
        piece.stage is :wet
          and (until <= spoils_bare
            or can_wait(now + 10h, piece.details.wrapping, spoils_bare, until))
      }
    }
  }

  // Nor does one come off sooner if it went on during the day that ends then.
  claim if plan.kept_until == outlook.days.end_of_day_at(piece.drying.since) {
    every job in plan.jobs {
      if job.task is :unwrap { plan.outlasts_visit(job) }
    }
  }

  closures_are_apart(outlook.closures)
  spec paces = estimate.for_piece(piece.own_range, similar)
  spec kept = keeping_for(piece, plan.kept_until, paces, outlook)
  spec covered_until = covers.needed_until(piece, kept, paces, outlook)
  spec unwrap = covers.unwrapping_job(piece, covered_until, outlook)
  prove kept?.until == plan.kept_until and (kept is none or kept?.too_dry_at == spoils_bare)
  prove every job in plan.jobs {
    if job.task is :unwrap { unwrap == job }
  }

  prove every closure in outlook.closures {
    if piece.is_covered() and must_stay_covered_for(closure, piece, similar, outlook) {
      covers.closure_needing_cover(piece, paces, outlook) == closure
    }
  }
}

// This is the harm that a wrong unwrapping job would do, so it doesn't ask what needs a cover. A
// helper who unwraps a piece when asked isn't at once asked to wrap it again, nor within two hours
// for a visit, and hasn't put it at risk in a closure that starts tonight.
pub fn unwrapping_is_safe(take piece: Piece, similar: Range, outlook: Outlook) -> ProofOnly<Bool> {
  claim succeeds and result

  asked = plan_for(piece, similar, outlook)
  proof needed_covers_stay_on(asked, piece, similar, outlook)
  if not asked.jobs.any(job => job.task is :unwrap and job.due <= outlook.now) {
    return proof_only(true)
  }

  spec covered = piece
  piece.unwrap(outlook.air, outlook.now)
  after = plan_for(piece, similar, outlook)
  proof forecast_shows_risk(after, piece, similar, outlook)
  proof closures_get_precautions(after, piece, similar, outlook)
  proof visits_get_precautions(after, piece, similar, outlook)
  prove if not covered.is_still_wrapped() {
    spoils_uncovered(piece, similar, outlook) == spoils_uncovered(covered, similar, outlook)
  }

  prove after.first_risk(outlook) is not some(closure) or closure.eve > outlook.now
  proof_only(
    (every job in after.jobs {
      if job.task is :wrap {
        job.due > outlook.now + 2h
          or after.first_risk(outlook) is some(closure) and job.due == closure.eve
      }
    }) and (after.first_risk(outlook) is not some(closure) or closure.eve > outlook.now)
  )
}

// Likewise, a helper who wraps a piece when asked isn't at once asked to unwrap it. This leaves out
// a kept piece if recording its cover rounds its forecast. That can't happen with times in whole
// milliseconds, which is how they're saved.
pub fn wrapping_is_safe(take piece: Piece, similar: Range, outlook: Outlook) -> ProofOnly<Bool> {
  claim succeeds and result

  spec bare = piece
  asked = plan_for(piece, similar, outlook)
  proof forecast_shows_risk(asked, piece, similar, outlook)
  proof closures_get_precautions(asked, piece, similar, outlook)
  proof visits_get_precautions(asked, piece, similar, outlook)
  if not asked.jobs.any(job => job.task is :wrap and job.due <= outlook.now) {
    return proof_only(true)
  }

  piece.cover(outlook.air, outlook.now) catch _ { return proof_only(true) }
  after = plan_for(piece, similar, outlook)
  proof needed_covers_stay_on(after, piece, similar, outlook)
  proof visits_get_precautions(after, piece, similar, outlook)
  spec was = spoils_uncovered(bare, similar, outlook)
  spec spoils = spoils_uncovered(piece, similar, outlook)
  if after.kept_until is some(until) {
    proof keeping.cover_leaves_wrapping_time(bare, piece, was, until, outlook)
  }

  prove if asked.first_risk(outlook) is some(closure)
      and closure.eve <= outlook.now < closure.starts {
    must_stay_covered_for(closure, piece, similar, outlook)
  }

  spec is_rounded = after.kept_until is not none and spoils != max(was, outlook.now)

  proof_only(
    is_rounded or every job in after.jobs {
      if job.task is :unwrap { job.due > outlook.now }
    }
  )
}
