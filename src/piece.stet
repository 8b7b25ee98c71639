// One piece of pottery. Only this module can change one.
import error
import json { Json }
import time { Date }
import server/store
import ./drying { Air, Drying, Wrapping }
import ./estimate { Finding, Pace, Range }
import ./kind { Clay, Kind, Millimeters, Step }

const shelf_letters = ascii_set("abcdefghijklmnopqrstuvwxyz0123456789-")

// A name has one spelling, and can go in a path as it is.
pub type ShelfName = Text
  where 1 <= it.size <= 40 and it.bytes.all(letter => shelf_letters.has(letter)),
    "must be 1 to 40 lower-case letters, digits or hyphens"

pub type PieceName = Text where 1 <= it.size <= 200

// What the owner wants helpers to do, besides looking at the piece.
pub data Help is Json { trimming: Bool = false, wrapping: Bool = false }

// What the owner may change later.
pub data Details is Json { name: PieceName, shelf: ShelfName, wrapping: Wrapping, help: Help }

pub table Stage   | step: Step {
  wet             | :trimming
  ready_to_trim   | :trimming
  too_dry_to_trim | :trimming
  trimmed         | :firing
  ready_to_fire   | :firing
  fired           | :firing
}

pub Stage is Json

// Returns none if the finding makes no sense at this stage. A piece that was too dry may have been
// dampened since, so a new report can move it back.
table stage_after(stage: Stage, finding: Finding) -> Stage? {
  :wet or :ready_to_trim or :too_dry_to_trim | :too_wet    => :wet
  :wet or :ready_to_trim or :too_dry_to_trim | :just_right => :ready_to_trim
  :wet or :ready_to_trim or :too_dry_to_trim | :too_dry    => :too_dry_to_trim
  :trimmed or :ready_to_fire | :too_wet                    => :trimmed
  :trimmed                   | :fully_dry                  => :ready_to_fire
  _                          | _                           => none
}

pub data Report { finding: Finding, by: Text, at: Moment }

pub type Piece {
  pub readonly owner: Text,
  pub readonly details: Details,
  pub readonly clay: Clay,
  pub readonly thickness_mm: Millimeters,
  pub readonly drying: Drying,
  pub readonly stage: Stage = :wet,
  pub readonly own_range: Range = estimate.unknown,  // from its reports for the current step
  // The earliest for similar pieces before the first of those reports. If they were saved without
  // it, it's taken to have been as soon as can be.
  pub readonly earliest_before: Pace = 1,
  pub readonly last_report: Report? = none,
  pub readonly postponements: Int = 0,
  pub readonly failures: Int = 0,    // how often it has passed its trimming window
  pub readonly visit: Date? = none,  // when its owner said that they'd come to trim it
}
  claim if @stage is :ready_to_fire | :fired { @last_report?.finding == :fully_dry }
  claim @failures >= if @stage is :too_dry_to_trim { 1 } else { 0 }
  claim @visit is none or @stage is :wet | :ready_to_trim | :too_dry_to_trim

pub Piece is store.Row

pub fn Piece.new(
  owner: Str,
  details: Details,
  clay: Clay,
  thickness_mm: Millimeters,
  drying: Drying,
) -> Piece {
  Piece { owner, details, clay, thickness_mm, drying }
}

pub fn Piece.revise(edit self, details: Details, air: Air, now: Moment) {
  if details.wrapping != @details.wrapping {
    @drying = @drying.rewrapped(details.wrapping, air, now)
  }

  @details = details
}

pub fn Piece.set_visit(edit self, day: Date) {
  if @stage.step is not :trimming {
    fail error.conflict("it's already trimmed", code: "wrong_stage")
  }

  @visit = day
}

pub fn Piece.cancel_visit(edit self) { @visit = none }

// Whether it's under a temporary wrapping, in place of the one that its owner chose. None goes into
// the kiln, even if nobody recorded taking it off.
pub fn Piece.is_covered(self) -> Bool {
  @stage is not :fired and @drying.wrapping != @details.wrapping
}

// Whether its own wrapping is tight, though it's trimmed and now only has to dry.
pub fn Piece.is_still_wrapped(self) -> Bool { @stage is :trimmed and @details.wrapping is :tight }

// Helpers take a cover off whenever no closure or visit needs it. So an owner who hasn't asked them
// to put it back can't add one, and changes the piece's own wrapping instead.
pub fn Piece.cover(edit self, air: Air, now: Moment) {
  claim if succeeds { @is_covered() and @drying.wrapping is :tight }

  if not @details.help.wrapping {
    fail error.conflict("change the piece's wrapping instead", code: "help_not_wanted")
  }

  if @stage.step is not :trimming {
    fail error.conflict("it's already trimmed", code: "wrong_stage")
  }

  if @is_covered() or @details.wrapping is :tight {
    fail error.conflict("it's already wrapped", code: "wrapped")
  }

  @drying = @drying.rewrapped(:tight, air, now)
}

// Takes off a temporary cover, or the piece's own wrapping if it's still wrapped.
pub fn Piece.unwrap(edit self, air: Air, now: Moment) {
  spec was_left_tight = (old @stage) is :trimmed and (old @details.wrapping) is :tight

  // An unwrapping job can always be done, and that ends it.
  claim succeeds == ((old self).is_covered() or was_left_tight)
  claim not @is_covered() and not @is_still_wrapped()

  // It then dries in the open if it was still wrapped, and otherwise as its owner chose.
  claim @details.wrapping == if was_left_tight { :open } else { old @details.wrapping }
  claim if succeeds {
    @drying.wrapping == @details.wrapping and @drying.since == now
  }

  if @is_still_wrapped() {
    @details.wrapping = :open
  } else if not @is_covered() {
    fail error.conflict("it has no temporary wrapping", code: "not_wrapped")
  }

  @drying = @drying.rewrapped(@details.wrapping, air, now)
}

pub fn Piece.kind(self) -> Kind {
  Kind { step: @stage.step, clay: @clay, band: kind.band_of(@thickness_mm) }
}

// Whether it has had a report since it began its current step.
pub fn Piece.has_reports(self) -> Bool { @own_range != estimate.unknown }

// Whether it has ever left the stage of being too dry to trim, even if it's there again. It has
// probably been dampened, so its time on the shelf no longer says how fast its clay dries.
pub fn Piece.has_come_back(self) -> Bool {
  @failures > if @stage is :too_dry_to_trim { 1 } else { 0 }
}

// Records what someone found, and returns the paces that would explain it. `earliest` is that of
// similar pieces, before this report.
pub fn Piece.record(edit self, report: Report, air: Air, earliest: Pace) -> Range {
  claim if fails { self == old self }
  claim if succeeds {
    @has_reports()
      and @earliest_before == if (old self).has_reports() { old @earliest_before } else { earliest }
  }

  claim if succeeds { @last_report == report and @own_range.is_within(result) }
  claim if succeeds and (old @own_range).overlaps(result) { @own_range.is_within(old @own_range) }
  claim (succeeds and @stage is :ready_to_fire)
    == (report.finding is :fully_dry and (old @stage) is :trimmed)
  claim if report.finding is :too_wet and (old @stage) is not :fired {
    succeeds
      and @stage is :wet | :trimmed
      and @stage.step == (old @stage).step
      and @postponements == old @postponements + 1
  }

  claim if report.finding is not :too_dry { @failures == old @failures }

  stage = stage_after(@stage, report.finding)
    else fail error.conflict("that finding doesn't apply at this stage", code: "wrong_stage")
  dried = @drying.amount_at(air, report.at).seconds() / @thickness_mm
  evidence = estimate.evidence(report.finding, dried)

  if report.finding is :too_wet { @postponements += 1 }
  if stage is :too_dry_to_trim and @stage != stage { @failures += 1 }
  if not @has_reports() { @earliest_before = earliest }
  @stage = stage
  @own_range = @own_range.with_report(evidence)
  @last_report = report
  evidence
}

// This is also how an owner lets a piece go on without trimming.
pub fn Piece.mark_trimmed(edit self) {
  if @stage.step is not :trimming {
    fail error.conflict("it's already trimmed", code: "wrong_stage")
  }

  @stage = :trimmed
  @own_range = estimate.unknown
  @visit = none
}

// Returns the report that put the piece on the firing list, or none if it isn't on it.
pub fn Piece.confirmation(self) -> Report? {
  if @stage is :ready_to_fire { @last_report } else { none }
}

pub fn Piece.mark_fired(edit self) {
  claim succeeds == (old @stage == :ready_to_fire)

  if @stage is not :ready_to_fire {
    fail error.conflict("it isn't on the firing list", code: "wrong_stage")
  }

  @stage = :fired
}
