// What lies ahead for the whole studio. It's worked out once, and then serves every piece's plan.
import ./calendar { Closures, Days, closures_are_apart }
import ./drying { Air }

pub data Outlook { now: Moment, air: Air, closures: Closures, days: Days }

pub spec fn Outlook.is_open_at(self, when: Moment) -> Bool {
  every closure in @closures { when < closure.starts or closure.ends <= when }
}

// Returns the first time from `wanted` on that isn't in the past, and at which the studio is open.
pub fn Outlook.next_open(self, wanted: Moment) -> Moment {
  claim result >= wanted and result >= @now and @is_open_at(result)
  claim every sooner: Moment {
    if max(wanted, @now) <= sooner < result { not @is_open_at(sooner) }
  }

  proof closures_are_apart(@closures)
  from = max(wanted, @now)
  @closures.first_where(closure => closure.starts <= from < closure.ends)?.ends else from
}
