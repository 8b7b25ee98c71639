// Compares the earliest for similar pieces with a model, over long runs of varied pots. The model
// logs each report until its pot comes back from being too dry, and works out the two limits from
// that log each time.
import random
import ./drying { Air, Drying }
import ./estimate { Finding, Range }
import ./kind { Clay, Step }
import ./piece { Details, Help, Piece, Report }
import ./state { State }

// A report, with the soonest that its pot's own reports then allowed, and the earliest before it.
data Entry { pot: Int, kind: (Step, Clay), is_found_ready: Bool, soonest: Int, earliest: Int }

// Returns how late the log's last report may make the earliest.
fn model_limit(log: [Entry]) -> Int {
  newest = log[log.size - 1]
  similar = log.filter(entry => entry.kind == newest.kind)
  var found = List<Int>()
  for entry in reverse similar {
    if entry.is_found_ready { found.push_unique(entry.pot) }
  }

  before = similar.filter(entry => entry.pot == newest.pot)[0].earliest
  var limit = if before == 1 { 2 } else { before * 3 / 2 }
  for pot in found.first_items(20) {
    latest = similar.last_where(entry => entry.pot == pot) else panic("it was found")
    limit = min(limit, latest.soonest)
  }

  limit
}

// Returns the ends of the range after a helper's report, if there were no limits.
fn model_unlimited(similar: Range, report: Range) -> (Int, Int) {
  if report.low > similar.high {
    return (similar.low, min((similar.high * 5).ceil_div(4), estimate.slowest_pace))
  }

  if report.high < similar.low { return (similar.low * 4 / 5, similar.high) }
  low = (similar.low + max(similar.low, report.low)).ceil_div(2)
  high = (similar.high + min(similar.high, report.high)) / 2
  if high * 100 < low * 125 { (similar.low, similar.high) } else { (low, high) }
}

// `needs` is its drying until it can be trimmed. It needs four times that until it can be fired.
type Pot { piece: Piece, needs: Duration, age: Duration = 0s }

fn Pot.new(clay: Clay, needs: Duration) -> Pot {
  details = Details { name: "pot", shelf: "a1", wrapping: :open, help: Help {} }
  drying = Drying.start(:open, 0s, Air {}, Moment.epoch())
  Pot { piece: Piece("ann", details, clay, 6, drying), needs, age: needs / 2 }
}

// What someone finds who judges the pot to have dried this much.
fn Pot.finding(self, dried: Duration) -> Finding {
  if @piece.stage.step is :firing {
    return if dried < @needs * 4 or @piece.stage is :ready_to_fire { :too_wet } else { :fully_dry }
  }

  if dried < @needs { :too_wet } else if dried < @needs * 2 { :just_right } else { :too_dry }
}

type Hours = Int where 5 <= it <= 100

test "reports teach as much as the two limits allow, and no more" (usual: Hours, seed: u32) {
  var state = State(), pots = List<Pot>(), log = List<Entry>(), rng = random.new(seed)
  var come_back = Set<Int>()
  for turn in 0..600 {
    // The clay gets slower as time goes on, and one pot in ten is far slower than the rest.
    if turn % 8 == 0 {
      needs = usual * 1h * (100 + turn / 2 + rng.below(50)) / 100
      clay: Clay = if rng.below(5) == 0 { :porcelain } else { :stoneware }
      pots.push(Pot(clay, if rng.below(10) == 0 { needs * 5 } else { needs }))
    }

    number = pots.size - 1 - rng.below(min(pots.size, 3))
    edit pot = pots[number]
    was_too_dry = pot.piece.stage is :too_dry_to_trim
    if pot.piece.stage is :ready_to_trim | :too_dry_to_trim and rng.below(3) > 0 {
      pot.piece.mark_trimmed()
      pot.age = max(pot.age, pot.needs * 3)
    }

    pot.age += pot.age * rng.below(50) / 100
    is_mistaken = rng.below(40) == 0
    finding = pot.finding(if is_mistaken { pot.age * rng.below(300) / 100 } else { pot.age })
    is_helper = rng.below(6) > 0
    before = state.similar_to(pot.piece)
    report = Report { finding, by: "hal", at: Moment.epoch() + pot.age }
    state.add_report("{number}", edit pot.piece, report, is_helper)
    if rng.below(4) == 0 { state.pieces.remove("{number}") }

    after = state.similar_to(pot.piece)
    if was_too_dry and pot.piece.stage is not :too_dry_to_trim { come_back.add(number) }
    if come_back.has(number) {
      expect after == before
      continue
    }

    log.push(Entry {
      pot: number,
      kind: (pot.piece.stage.step, pot.piece.clay),
      is_found_ready: is_helper and finding is not :too_wet,
      soonest: pot.piece.own_range.low,
      earliest: before.low,
    })

    if not is_helper {
      expect after == before
      continue
    }

    (low, high) = model_unlimited(before, estimate.evidence(finding, pot.age.seconds() / 6))
    expect (after.low, after.high) == (min(low, max(before.low, model_limit(log))), high)
  }
}

type OrdinaryHours = Int where 15 <= it <= 48
type Gap = Int where 1 <= it <= 20

// This is the harm that the limits are for, so it follows the plan and doesn't look at them.
test "no pot is lost to slower ones, while an ordinary one comes at least once in 20" (
  ordinary: OrdinaryHours,
  gap: Gap,
  seed: u32,
) {
  var state = State(), rng = random.new(seed)
  for number in 0..200 {
    hours = if number % gap == 0 { ordinary } else { ordinary + rng.below(400) }
    var pot = Pot(:stoneware, hours * 1h), now = Moment.epoch()
    while pot.piece.stage is :wet {
      now = state.plan(pot.piece, state.outlook(now)).jobs[0].due + 1s
      report = Report { finding: pot.finding(now - Moment.epoch()), by: "hal", at: now }
      state.add_report("{number}", edit pot.piece, report, is_helper: true)
    }

    expect pot.piece.stage is :ready_to_trim
  }
}

// Has a helper make each of these reports, at its age, on a new pot. Returns the earliest then.
fn State.teach(edit self, step: Step, reports: [(Finding, Duration)]) -> Duration {
  var pot = Pot(:stoneware, 0s)
  if step is :firing { pot.piece.mark_trimmed() }
  id = "{@pieces.size()}"
  for (finding, age) in reports {
    report = Report { finding, by: "hal", at: Moment.epoch() + age }
    @add_report(id, edit pot.piece, report, is_helper: true)
  }

  @similar_to(pot.piece).low * 6s
}

type SlowHours = Int where 20 <= it <= 400

// This is the harm that the limits could do, so it doesn't look at them either.
test "after any run of reports, slow pots teach the studio to look later" (
  hours: SlowHours,
  seed: u32,
) {
  (step, ready, past) =
    each((Step.trimming, Finding.just_right, Finding.too_dry), (:firing, :fully_dry, :fully_dry))
  var state = State(), rng = random.new(seed)
  for _ in 0..rng.below(5) {
    finding = [Finding.too_wet, ready, past, past][rng.below(4)]
    age = rng.below([1, 60, 3_600, 3_600_000][rng.below(4)]) * 1s
    repeats = if finding is :fully_dry { 1 } else { 1 + rng.below(3) }
    for _ in 0..rng.below(80) { _ = state.teach(step, List.filled(repeats, (finding, age))) }
  }

  needs = hours * 1h
  taught = List.filled_by(100, _ => state.teach(step, [(:too_wet, needs * 3 / 4), (ready, needs)]))

  // The range has to allow for variety, which may hold its low end at 60% of the too-wet reports.
  expect taught[99] >= needs * 3 / 4 * 60 / 100
}
