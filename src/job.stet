// What a plan asks of helpers, and what it tells an owner.
import json { Json }
import time { Date }
import ./calendar { Closure }

pub type Task = look | trim | wrap | unwrap

// A job is worth doing from `due`, and may be too late after `deadline`.
pub data Job { task: Task, due: Moment, deadline: Moment? }

pub type Reason =
  | yours_to_trim
  | too_dry_to_trim
  | wrap_it_yourself
  | wrapping_may_not_hold
  | studio_already_closed
  | may_not_keep
  | visit_missed
  | still_wrapped

// A warning has a closure if the piece may pass its trimming window during that.
pub data ClosureDates { first_day: Date, reopens_on: Date }
pub data Warning { reason: Reason, closure: ClosureDates? = none }

pub Task is Json
pub Job is Json { writes_null = true }
pub Warning is Json

// It falls due on the last open day before this closure, and can still be done by its deadline.
pub spec fn Job.wraps_for(self, closure: Closure, now: Moment) -> Bool {
  @task is :wrap
    and @due == max(closure.eve, now)
    and @due < closure.starts
    and @deadline == closure.starts
}

pub spec fn Warning.is_about(self, closure: Closure) -> Bool {
  @reason is :wrap_it_yourself | :wrapping_may_not_hold | :studio_already_closed
    and @closure is some(dates)
    and dates.first_day == closure.first_day
    and dates.reopens_on == closure.reopens_on
}
