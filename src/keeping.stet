// What it takes for a kept piece to last until its owner's visit is over.
import ./calendar { closures_are_apart }
import ./drying { Air, Drying, Wrapping }
import ./estimate { Range, window_factor }
import ./outlook { Outlook }
import ./piece { Piece }

// Helpers get this long to wrap a piece before a cover would be too late.
const time_to_wrap = 8h

pub data Keeping {
  until: Moment,
  drying_to_spoil: Duration,  // the least drying after which the piece may be too dry
  too_dry_at: Moment,         // when it would have that, if any cover came off now
  wrapping_time: Moment?,
}

pub fn Keeping.new(piece: Piece, until: Moment, paces: Range, outlook: Outlook) -> Keeping {
  drying_to_spoil = Duration.from_seconds(window_factor * paces.low * piece.thickness_mm)
  bare = if piece.is_covered() {
    piece.drying.rewrapped(piece.details.wrapping, outlook.air, outlook.now)
  } else {
    piece.drying
  }

  too_dry_at = bare.reaches(drying_to_spoil, outlook.air)
  Keeping {
    until,
    drying_to_spoil,
    too_dry_at,
    wrapping_time: wrapping_time(piece, too_dry_at, until, outlook),
  }
}

// A piece that would be too dry at `too_dry_at` lasts `until` if it's left `bare` up to `when`, and
// then dries at a tenth of the open air's speed.
pub spec fn can_wait(when: Moment, bare: Wrapping, too_dry_at: Moment, until: Moment) -> Bool {
  (too_dry_at.micros() - when.micros()) * bare.speed >= (until.micros() - when.micros()) * 10
}

// A helper who's asked at `due` has eight hours in which to cover the piece. `last_chance` rounds
// to a whole microsecond, which may make it a fraction of one late, so this allows for that.
pub spec fn leaves_time_to_wrap(
  due: Moment,
  bare: Wrapping,
  too_dry_at: Moment,
  until: Moment,
) -> Bool {
  can_wait(due + 8h - 1us, bare, too_dry_at, until)
}

// Returns the last moment at which a cover makes a piece last `until`, which is the same in any
// weather. Each hour sooner that it goes on gains a whole number of hours.
fn last_chance(bare: Wrapping, too_dry_at: Moment, until: Moment) -> Moment {
  require bare is not :tight

  gain = bare.speed / Wrapping.tight.speed - 1
  too_dry_at - (until - too_dry_at) / gain
}

// Returns none if the piece will last anyway, or if a cover wouldn't slow it.
pub fn wrapping_time(piece: Piece, too_dry_at: Moment, until: Moment, outlook: Outlook) -> Moment? {
  claim (result is none) == (until <= too_dry_at or piece.details.wrapping is :tight)
  claim if result is some(when) and when != outlook.now {
    outlook.now < when
      and piece.stage is not :ready_to_trim
      and outlook.is_open_at(when)
      and leaves_time_to_wrap(when, piece.details.wrapping, too_dry_at, until)
  }

  // Ten hours is the two until that time, and the eight that a helper has.
  claim if result is some(when) and when > outlook.now + 2h {
    can_wait(outlook.now + 10h, piece.details.wrapping, too_dry_at, until)
  }

  proof closures_are_apart(outlook.closures)
  if until <= too_dry_at or piece.details.wrapping is :tight { return none }
  if piece.stage is :ready_to_trim { return outlook.now }

  wanted = last_chance(piece.details.wrapping, too_dry_at, until) - time_to_wrap
  closure = outlook.closures.first_where(closure => closure.starts <= wanted < closure.ends)
  max(closure?.eve else wanted, outlook.now)
}

// A piece's wrapping time doesn't go by its cover, nor by how long it has been overdue.
pub proof fn cover_leaves_wrapping_time(
  bare: Piece,
  covered: Piece,
  too_dry_at: Moment,
  until: Moment,
  outlook: Outlook,
) {
  require covered.stage == bare.stage,
    covered.details.wrapping == bare.details.wrapping,
    outlook.now < until
  claim wrapping_time(covered, max(too_dry_at, outlook.now), until, outlook)
    == wrapping_time(bare, too_dry_at, until, outlook)
}

// Whether the piece will last as it is, or once it's wrapped at the time that's given.
pub fn Keeping.will_keep(self, piece: Piece, wrapped_at: Moment?, air: Air) -> Bool {
  if @until <= @too_dry_at { return true }
  if piece.is_covered() { return @until <= piece.drying.reaches(@drying_to_spoil, air) }
  wrapped_at is some(when)
    and @until <= piece.drying.rewrapped(:tight, air, when).reaches(@drying_to_spoil, air)
}
