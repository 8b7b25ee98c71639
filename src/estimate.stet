// What is believed about how fast a piece dries, and how a report changes that.
import json { Json }

pub const slowest_pace = 30 * 24 * 3_600

// The drying that a piece needs before its next step, in seconds for each millimeter of its
// thickness, if it stands unwrapped in normal weather.
pub type Pace = Int where 1 <= it <= slowest_pace

// The paces that are thought possible, including both ends.
pub data Range { low: Pace, high: Pace } where low <= high

pub const unknown = Range { low: 1, high: slowest_pace }

// A piece stays fit to trim until it has dried this many times as much as it first needed.
pub const window_factor = 2

// What a person found. The first three are relative to trimming, but a piece that isn't ready to
// fire is too wet as well.
pub type Finding = too_wet | just_right | too_dry | fully_dry
pub Finding is Json

pub fn Range.has(self, pace: Int) -> Bool { @low <= pace <= @high }

pub fn Range.overlaps(self, other: Range) -> Bool { @low <= other.high and other.low <= @high }

pub fn Range.is_within(self, other: Range) -> Bool { other.low <= @low and @high <= other.high }

// What someone would find after this much drying, if the piece's pace were known.
spec fn would_find(finding: Finding, dried: Int, pace: Int) -> Bool {
  match finding {
    :too_wet => dried < pace
    :just_right => pace <= dried < 2 * pace
    :too_dry => 2 * pace <= dried
    :fully_dry => pace <= dried
  }
}

// Returns the paces that explain a finding, made after `dried` seconds for each millimeter.
pub fn evidence(finding: Finding, dried: Int) -> Range {
  claim if 2 <= dried < slowest_pace {
    every pace: Pace { result.has(pace) == would_find(finding, dried, pace) }
  }

  // No pace explains a pot that's dry as it leaves the wheel, or wet for years. A person still saw
  // it, so take the nearest one that can be explained.
  seen = dried.clamp(2, slowest_pace - 1)
  match finding {
    :too_wet => Range { low: seen + 1, high: slowest_pace }
    :just_right => Range { low: seen / window_factor + 1, high: seen }
    :too_dry => Range { low: 1, high: seen / window_factor }
    :fully_dry => Range { low: 1, high: seen }
  }
}

fn Range.intersection(self, other: Range) -> Range {
  require @overlaps(other)

  Range { low: max(@low, other.low), high: min(@high, other.high) }
}

// Adds a report to what a piece's earlier reports showed. If they disagree, the newest wins.
pub fn Range.with_report(self, report: Range) -> Range {
  claim result.is_within(report)
  claim if @overlaps(report) {
    every pace: Pace { result.has(pace) == (@has(pace) and report.has(pace)) }
  }

  if @overlaps(report) { @intersection(report) } else { report }
}

// Returns the estimate for one piece. Where its own reports contradict those on similar pieces,
// this is the part of its own range that's nearest to theirs.
pub fn for_piece(own: Range, similar: Range) -> Range {
  claim result.is_within(own)
  claim if own.overlaps(similar) {
    every pace: Pace { result.has(pace) == (own.has(pace) and similar.has(pace)) }
  }

  if own.overlaps(similar) {
    own.intersection(similar)
  } else if own.low > similar.high {
    Range { low: own.low, high: min(own.high, own.low + own.low / 2) }
  } else {
    Range { low: max(own.low, own.high - own.high / 3), high: own.high }
  }
}

// Returns how late one piece's reports may make the earliest, given what it was before the first of
// them. One and a half times a pace of 1 would round down to 1, where it would stay for good.
pub fn limit_for_piece(earliest_before: Pace) -> Int { max(earliest_before * 3 / 2, 2) }

// Similar pieces still differ, so their range always spans a quarter of its low end.
fn Range.allows_for_variety(self) -> Bool { 4 * @high >= 5 * @low }

// Returns the range for a kind of piece, after a report on one of them. One pot says little about
// the rest, so an end moves only halfway to what the report shows. A report that contradicts the
// whole range stretches it a step toward the report. The low end, which is the earliest that such
// pieces are expected to be ready, doesn't move past `limit`.
pub fn Range.taught_by(self, report: Range, limit: Int) -> Range {
  claim result.low <= max(@low, limit)
  claim if @overlaps(report) {
    result.is_within(self) and @intersection(report).is_within(result)
  }

  // It narrows whenever the report rules something out, until only the allowance is left. So slow
  // pieces do make the earliest later, as far as the limit lets them.
  claim if @overlaps(report) and @halfway_to(report).allows_for_variety() {
    (report.high >= @high or result.high < @high)
      and 2 * result.low >= min(@low + report.low, 2 * limit)
  }

  claim if report.low > @high { result.low == @low and result.high > @high }
  claim if report.high < @low { result.high == @high and result.low < @low }

  // No single report, however wrong, ruins the estimate for everyone else's pieces.
  claim 5 * (result.low + 1) >= 4 * @low and 4 * (result.high - 1) <= 5 * @high
  claim if @allows_for_variety() { result.allows_for_variety() }

  if report.low > @high {
    return Range { low: @low, high: min(@high + @high.ceil_div(4), slowest_pace) }
  }

  if report.high < @low { return Range { low: @low - @low.ceil_div(5), high: @high } }

  narrower = @halfway_to(report)
  if not narrower.allows_for_variety() { return self }
  Range { low: min(narrower.low, max(@low, limit)), high: narrower.high }
}

fn Range.halfway_to(self, report: Range) -> Range {
  require @overlaps(report)

  both = @intersection(report)
  Range { low: (@low + both.low).ceil_div(2), high: (@high + both.high) / 2 }
}

// A report that agrees with a piece's estimate leaves just the paces that both allow.
pub proof fn report_narrows_estimate(own: Range, similar: Range, report: Range, limit: Int) {
  require own.overlaps(similar), for_piece(own, similar).overlaps(report)
  claim for_piece(own.with_report(report), similar.taught_by(report, limit))
    == for_piece(own, similar).intersection(report)
}

// Nor does it widen the estimate of a similar piece that has no reports of its own.
pub proof fn report_narrows_similar(similar: Range, report: Range, limit: Int) {
  require similar.overlaps(report)
  claim for_piece(unknown, similar.taught_by(report, limit)).is_within(for_piece(unknown, similar))
}
