// These tests break each rule in `State.rules` on purpose. The routes never do, so nothing else
// would notice if a rule were weakened or removed.
import time
import ./access { Role }
import ./piece { Details, Help }

const now = Moment.from_seconds(1_800_000_000)

fn new_piece(owner: Str, shelf: piece.ShelfName, age: Duration = 0s) -> Piece {
  details = Details { name: "bowl", shelf, wrapping: :open, help: Help {} }
  Piece(owner, details, :stoneware, 6, Drying.start(:open, age, Air {}, now))
}

// A studio that has Ann's bowl. Hal holds the shelf a1, and his hold on b2 has just run out.
fn small_studio() -> State {
  var state = State {}
  state.pieces.put("bowl", new_piece("ann", "a1"))
  state.shelves.put("a1", Shelf { hold: Hold { helper: "hal", until: now + 1s } })
  state.shelves.put("b2", Shelf { hold: Hold { helper: "hal", until: now } })
  state
}

table role_of(user_id: Str) -> Role {
  "meg"          => :manager
  "hal" or "ida" => :helper
  else           => :member
}

// Returns the first rule that `user_id` breaks by this edit.
fn broken_rule(before: State, user_id: Str, make_edit: fn(edit State)) -> Text? {
  var after = copy before, tx = saved_state.fake_tx(user_id, now, role_of(user_id).rank)
  make_edit(edit after)
  saved_state.run_rules(before, after, edit tx)
  (tx.broken_rule?.text()).map(line => copy Str(line))
}

fn is_allowed(user_id: Str, make_edit: fn(edit State)) -> Bool {
  broken_rule(small_studio(), user_id, make_edit) is none
}

// Returns the rule that `user_id` breaks by saving this confirmation of Ann's trimmed bowl.
fn confirming(user_id: Str, by: Str, at: Moment) -> Text? {
  var before = small_studio(), bowl = new_piece("ann", "a1")
  bowl.mark_trimmed()
  before.pieces.put("bowl", bowl)
  broken_rule(before, user_id, state => {
    var confirmed = copy bowl
    report = Report { finding: :fully_dry, by, at }
    state.add_report("bowl", edit confirmed, report, role_of(user_id) is :helper)
  })
}

test "a piece joins the firing list only in the change in which a person confirms it" {
  unconfirmed = "a person confirms each piece on the firing list"
  expect confirming("hal", by: "hal", at: now) is none
  expect confirming("hal", by: "ida", at: now) == unconfirmed
  expect confirming("hal", by: "hal", at: now - 1h) == unconfirmed
  expect confirming("", by: "", at: now) == "only someone who is signed in adds to the firing list"
}

test "a held shelf is only changed by its helper, or freed by a manager" {
  taken = Shelf { hold: Hold { helper: "ida", until: now + 1h } }
  for other in ["ida", "meg"] {
    expect not is_allowed(other, state => state.shelves.put("a1", taken))
    expect not is_allowed(other, state => state.shelves.remove("a1"))
    expect is_allowed(other, state => state.shelves.put("a1", Shelf {})) == (other == "meg")
  }

  expect is_allowed("ida", state => state.shelves.put("b2", taken))
  expect is_allowed("hal", state => state.shelves.put("a1", Shelf {}))
}

test "a piece belongs to the member who registered it" {
  expect is_allowed("bo", state => state.pieces.put("mug", new_piece("bo", "a1")))
  expect not is_allowed("bo", state => state.pieces.put("mug", new_piece("ann", "a1")))
}

test "the quotas allow just what they say" {
  extra = each(0, 1)
  expect (extra == 0) == is_allowed("meg", state => {
    for i in 0..198 + extra { state.shelves.put("{i}", Shelf {}) }
  })

  expect (extra == 0) == is_allowed("bo", state => {
    for i in 0..199 + extra { state.pieces.put("{i}", new_piece("bo", "a1")) }
  })

  expect (extra == 0) == is_allowed("bo", state => {
    for i in 0..1_000 + extra { state.pieces.put("{i}", new_piece("bo", "{i}")) }
  })
}

const bowls = Kind { step: :trimming, clay: :stoneware, band: :medium }.key()

fn recent_of(pieces: [ReadyPiece]) -> Recent {
  var found = Recent()
  for ready in pieces { found.add(ready) }
  found
}

// Returns a studio with this many recent bowls. The oldest may have been ready from `soonest`, and
// the rest from 20,000. Ann's bowl has dried by 24,000, and the earliest is its first guess, 9,000.
fn studio_with_recent(count: Int, soonest: estimate.Pace) -> State {
  var state = small_studio()
  state.recent.put(bowls, recent_of(List.filled_by(count, i => {
    ReadyPiece { id: "{i}", soonest: if i == 0 { soonest } else { 20_000 } }
  })))

  state.pieces.put("bowl", new_piece("ann", "a1", age: 40h))
  state
}

fn State.report_bowl(edit self, by: Str, finding: estimate.Finding) {
  var bowl = @pieces.get("bowl") else panic("Ann has one")
  @add_report("bowl", edit bowl, Report { finding, by, at: now }, role_of(by) is not :member)
}

fn State.set_earliest(edit self, low: estimate.Pace) {
  @kinds.put(bowls, Range { low, high: 28_800 })
}

fn State.recent_bowls(self) -> List<ReadyPiece> { (@recent.get(bowls) else Recent()).pieces }

// Returns the rule that's broken if a helper's too-wet report moves the earliest to `low`.
fn moving_earliest(low: estimate.Pace, soonest: estimate.Pace) -> Text? {
  broken_rule(studio_with_recent(2, soonest), "hal", state => {
    state.report_bowl("hal", :too_wet)
    state.set_earliest(low)
  })
}

test "the earliest never moves past when a recent piece may have been ready" {
  too_late = "the earliest never moves past when a recent piece may have been ready"
  expect moving_earliest(10_000, soonest: 10_000) is none
  expect moving_earliest(10_001, soonest: 10_000) == too_late
  expect moving_earliest(9_000, soonest: 6_000) is none
  expect moving_earliest(9_001, soonest: 6_000) == too_late
}

type Forgetting = remove_row | empty_row | drop_oldest | raise_oldest | reorder

test "a change can't forget recent pieces, whether or not it also makes the earliest later" {
  (how, is_later) = (each(Forgetting.all), each(false, true))
  finding = each(none, some(estimate.Finding.too_wet), some(estimate.Finding.just_right))
  broken = broken_rule(studio_with_recent(19, soonest: 9_000), "hal", state => {
    if finding is some(found) { state.report_bowl("hal", found) }
    pieces = state.recent_bowls()
    match how {
      :remove_row => state.recent.remove(bowls)
      :empty_row => state.recent.put(bowls, Recent())
      :drop_oldest => state.recent.put(bowls, recent_of(pieces[1..]))
      :raise_oldest =>
        state.recent.put(bowls, recent_of([ReadyPiece { id: "0", soonest: 20_000 }] + pieces[1..]))
      :reorder => state.recent.put(bowls, recent_of(pieces + [pieces[0]]))
    }

    if is_later and how is not :reorder { state.set_earliest(10_000) }
  })

  expect broken == "the recent pieces change only as a report says"
}

test "a helper's finding pushes out the oldest of 20, and the earliest may then move at once" {
  (count, earliest) = each((19, 9_000), (20, 10_501))
  expect none == broken_rule(studio_with_recent(count, soonest: 9_000), "hal", state => {
    state.report_bowl("hal", :just_right)
    expect state.kinds.get(bowls)?.low == earliest
  })
}

test "a helper's finding has to be remembered, and an owner's can't be" {
  before = studio_with_recent(2, soonest: 9_000)
  left_out = broken_rule(before, "hal", state => {
    state.report_bowl("hal", :just_right)
    state.recent.put(bowls, recent_of(before.recent_bowls()))
  })

  expect left_out == "each report is the caller's, and counts for the recent pieces"
  put_in = broken_rule(before, "ann", state => {
    state.report_bowl("ann", :just_right)
    state.recent.put(
      bowls,
      recent_of(state.recent_bowls() + [ReadyPiece { id: "bowl", soonest: 12_001 }]),
    )
  })

  expect put_in == "the recent pieces change only as a report says"
}

const piece_limit =
  "one piece's reports make the earliest at most half as late again, or move it from 1 to 2"

test "a piece's reports are limited by the earliest before the first of them" {
  var before = studio_with_recent(0, soonest: 1)
  before.report_bowl("ann", :too_wet)
  before.set_earliest(13_000)
  var bowl = before.pieces.get("bowl") else panic("Ann has one")
  _ = bowl.record(Report { finding: :too_wet, by: "ann", at: now - 1h }, Air {}, 13_000)
  before.pieces.put("bowl", bowl)

  (low, expected) = each((13_500, none), (13_501, some(piece_limit)))
  expect expected == broken_rule(before, "hal", state => {
    state.report_bowl("hal", :too_wet)
    state.set_earliest(low)
  })

  // Nor can a change forget the bowl's reports, and so start again from the later figure.
  expect piece_limit == broken_rule(before, "ann", state => {
    var fresh = new_piece("ann", "a1", age: 40h)
    state.add_report("bowl", edit fresh, Report { finding: :too_wet, by: "ann", at: now }, false)
  })
}

test "that limit gives way only for an earliest of 1, which may become 2" {
  (was, most) = each((1, 2), (2, 3), (3, 4), (9, 13), (11, 16))
  var before = studio_with_recent(0, soonest: 1)
  before.set_earliest(was)
  expect none == broken_rule(before, "hal", state => {
    for _ in 0..3 { state.report_bowl("hal", :too_wet) }
    expect state.kinds.get(bowls)?.low == most
  })

  expect piece_limit == broken_rule(before, "hal", state => {
    state.report_bowl("hal", :too_wet)
    state.set_earliest(most + 1)
  })
}

test "a piece's first report records the true earliest" {
  (earliest, expected) = each((9_000, none), (9_001, some(piece_limit)))
  expect expected == broken_rule(small_studio(), "ann", state => {
    var bowl = new_piece("ann", "a1")
    _ = bowl.record(Report { finding: :too_wet, by: "ann", at: now }, Air {}, earliest)
    state.pieces.put("bowl", bowl)
  })
}

test "only a helper changes the estimates for similar pieces" {
  expect is_allowed("hal", state => state.set_earliest(8_000))
  expect not is_allowed("ann", state => state.set_earliest(8_000))
}

test "only a too-dry report counts as a failure" {
  expect is_allowed("hal", state => state.report_bowl("hal", :too_dry))
  expect "only a too-dry report counts as a failure"
    == broken_rule(small_studio(), "hal", state => {
      state.report_bowl("hal", :too_dry)
      state.report_bowl("hal", :too_wet)
    })
}

test "a piece that has come back can change neither the range nor the recent pieces" {
  var before = studio_with_recent(2, soonest: 9_000)
  before.report_bowl("hal", :too_dry)
  expect none == broken_rule(before, "hal", state => state.report_bowl("hal", :just_right))

  is_range = each(false, true)
  broken = broken_rule(before, "hal", state => {
    state.report_bowl("hal", :just_right)
    if is_range { return state.set_earliest(8_000) }
    revised = ReadyPiece { id: "bowl", soonest: 12_001 }
    state.recent.put(bowls, recent_of(before.recent_bowls() + [revised]))
  })

  expect broken == "a piece that has come back from being too dry teaches nothing"
}

test "a change can't forget that a piece has come back" {
  var before = small_studio(), fresh = new_piece("ann", "a1")
  for finding in [estimate.Finding.too_dry, :too_wet] { before.report_bowl("ann", finding) }
  _ = fresh.record(Report { finding: :too_wet, by: "ann", at: now }, Air {}, 9_000)
  expect "a piece has come back once it stops being too dry, and for good"
    == broken_rule(before, "ann", state => state.pieces.put("bowl", fresh))
}

type Touch = report | trim | cover | rename | change_clay | thicken | take_over | remove

// Returns the people who may do this to Ann's bowl. Bo is a member, who may have been a helper.
fn who_may(touch: Touch, help: Help, holder: Str = "hal") -> Text {
  var before = small_studio(), bowl = new_piece("ann", "a1")
  bowl.revise(Details { ..bowl.details, help }, Air {}, now)
  before.pieces.put("bowl", bowl)
  before.shelves.put("a1", Shelf { hold: Hold { helper: holder, until: now + 1s } })
  people = ["ann", "bo", "hal", "ida", "meg"].filter(person => {
    none == broken_rule(before, person, state => {
      var changed = copy bowl
      match touch {
        :report => return state.report_bowl(person, :too_wet)
        :remove => return state.pieces.remove("bowl")
        :trim => changed.mark_trimmed()
        :cover => {
          changed.revise(Details { ..bowl.details, help: Help { wrapping: true } }, Air {}, now)
          changed.cover(Air {}, now)
          changed.revise(bowl.details, Air {}, now)
        }
        :rename => changed.revise(Details { ..bowl.details, name: "mine" }, Air {}, now)
        :change_clay => changed = Piece("ann", bowl.details, :porcelain, 6, bowl.drying)
        :thicken => changed = Piece("ann", bowl.details, :stoneware, 7, bowl.drying)
        :take_over => changed = Piece(person, bowl.details, :stoneware, 6, bowl.drying)
      }

      state.pieces.put("bowl", changed)
    })
  })

  people.join(" ")
}

test who_may {
  :report, Help {}                => "ann hal"
  :report, Help {}, "bo"          => "ann"
  :trim, Help { trimming: true }  => "ann hal"
  :trim, Help { wrapping: true }  => "ann"
  :cover, Help { wrapping: true } => "ann hal"
  :cover, Help { trimming: true } => "ann"
  :rename, Help {}                => "ann"
  :change_clay, Help {}           => "ann"
  :thicken, Help {}               => "ann"
  :take_over, Help {}             => "ann"
  :remove, Help {}                => "ann meg"
}

test "only its owner can send a too-dry piece on, until it's found fit to trim again" {
  var before = small_studio(), bowl = new_piece("ann", "a1")
  bowl.revise(Details { ..bowl.details, help: Help { trimming: true } }, Air {}, now)
  before.pieces.put("bowl", bowl)
  before.report_bowl("hal", :too_dry)
  is_dampened = each(false, true)
  if is_dampened { before.report_bowl("ann", :just_right) }

  person = each("ann", "hal")
  broken = broken_rule(before, person, state => {
    _ = state.pieces.update("bowl", piece => piece.mark_trimmed())
  })

  expect (broken is none) == (person == "ann" or is_dampened)
}

// Ann's bowl is 200 hours old and wrapped tight.
fn studio_with_tight_bowl(is_trimmed: Bool, help: Help = Help {}) -> State {
  details = Details { name: "bowl", shelf: "a1", wrapping: :tight, help }
  var bowl = Piece("ann", details, :stoneware, 6, Drying.start(:tight, 200h, Air {}, now))
  if is_trimmed { bowl.mark_trimmed() }
  var state = small_studio()
  state.pieces.put("bowl", bowl)
  state
}

// Returns the people who may change that bowl's own wrapping, and give it this name.
fn who_may_rewrap(
  wrapping: Wrapping,
  is_trimmed: Bool,
  help: Help,
  name: piece.PieceName = "bowl",
) -> Text {
  people = ["ann", "bo", "hal", "ida", "meg"].filter(person => {
    none == broken_rule(studio_with_tight_bowl(is_trimmed, help), person, state => {
      _ = state.pieces.update("bowl", bowl => {
        bowl.revise(Details { ..bowl.details, wrapping, name }, Air {}, now)
      })
    })
  })

  people.join(" ")
}

test who_may_rewrap {
  :open, true, Help { wrapping: true }         => "ann hal"
  :open, true, Help { trimming: true }         => "ann"
  :open, true, Help {}                         => "ann"
  :open, true, Help { wrapping: true }, "mine" => "ann"
  :loose, true, Help { wrapping: true }        => "ann"
  :open, false, Help { wrapping: true }        => "ann"
}

type Slip = later_time | stage_too

test "unwrapping can change neither how much a piece has dried nor its stage" {
  slip = each(Slip.all)
  broken = broken_rule(studio_with_tight_bowl(is_trimmed: true), "ann", state => {
    _ = state.pieces.update("bowl", bowl => {
      bowl.unwrap(Air {}, if slip is :later_time { now + 1h } else { now })
    })

    if slip is :stage_too { state.report_bowl("ann", :fully_dry) }
  })

  expect broken == "a change of wrapping leaves a piece's stage, and how much it has dried"
}

fn State.visit_bowl(edit self, in_days: Int?) {
  var bowl = @pieces.get("bowl") else panic("Ann has one")
  if in_days is some(days) {
    bowl.set_visit(time.date(now + days * 24h))
  } else {
    bowl.cancel_visit()
  }

  @pieces.put("bowl", bowl)
}

test "only its owner can set, move or cancel a piece's visit" {
  (was, becomes) = each((none, some(1)), (some(1), some(2)), (some(1), none))
  var before = small_studio()
  before.visit_bowl(in_days: was)
  person = each("ann", "bo", "hal", "meg")
  broken = broken_rule(before, person, state => state.visit_bowl(in_days: becomes))
  expect (broken is none) == (person == "ann")
}

test "a helper can trim a piece with a visit only once that day has ended" {
  var before = small_studio()
  _ = before.pieces.update("bowl", bowl => {
    bowl.revise(Details { ..bowl.details, help: Help { trimming: true } }, Air {}, now)
  })

  (in_days, person) = (each(-1, 0, 1), each("ann", "hal"))
  before.visit_bowl(in_days)
  broken = broken_rule(before, person, state => {
    _ = state.pieces.update("bowl", bowl => bowl.mark_trimmed())
  })

  expect (broken is none) == (person == "ann" or in_days < 0)
}

test "changes of weather at one moment, or entries of the same weather, lose no drying" {
  var state = State()
  for weather in [Weather.humid, :dry] { state.set_weather(weather, now) }
  state.set_weather(:dry, now + 2h)
  state.set_weather(:humid, now + 4h)
  expect state.drying_for(:open, 19h, now + 9h).amount == 10h + 6h + 3h
  expect state.drying_for(:tight, 8h, now + 9h).amount == (270m + 3h) / 10
  expect state.past_air.size() == 2
}

test "the last 10,000 changes of weather are kept, and the oldest stands for those before it" {
  var state = State()
  for i in 0..=10_000 {
    state.set_weather(if i % 2 == 0 { :dry } else { :humid }, now + i * 1m)
  }

  expect state.past_air.size() == 10_000
  expect state.drying_for(:open, 10_010m, now + 10_000m).amount == 15m + 7_500m + 3_000m
}
