// These tests break each rule in `State.rules` on purpose. The routes never do, so nothing else
// would notice if a rule were weakened or removed.
import ./drying { Drying }
import ./piece { Details, Help }

const now = Moment.from_seconds(1_800_000_000)

fn new_piece(owner: Str, shelf: piece.ShelfName) -> Piece {
  details = Details { name: "bowl", shelf, wrapping: :open, help: Help {} }
  Piece(owner, details, :stoneware, 6, Drying.start(:open, 0s, Air {}, now))
}

// Returns whether the rules let `user_id` make this edit, in a studio that has Ann's bowl.
// Hal holds the shelf a1, and his hold on b2 has just run out.
fn is_allowed(user_id: Str, make_edit: fn(edit State)) -> Bool {
  var before = State {}
  before.pieces.put("bowl", new_piece("ann", "a1"))
  before.shelves.put("a1", Shelf { hold: Hold { helper: "hal", until: now + 1s } })
  before.shelves.put("b2", Shelf { hold: Hold { helper: "hal", until: now } })
  var after = copy before, tx = saved_state.fake_tx(user_id, now)
  make_edit(edit after)
  saved_state.run_rules(before, after, edit tx)
  tx.broken_rule is none
}

fn put_confirmed(edit state: State, by: Str, at: Moment) {
  var bowl = new_piece("ann", "a1")
  bowl.mark_trimmed()
  _ = bowl.record(Report { finding: :fully_dry, by, at }, Air {}, bowl.stage.step.first_low)
  state.pieces.put("bowl", bowl)
}

test "a piece joins the firing list only in the change in which a person confirms it" {
  expect is_allowed("hal", state => put_confirmed(edit state, "hal", now))
  expect not is_allowed("hal", state => put_confirmed(edit state, "ida", now))
  expect not is_allowed("hal", state => put_confirmed(edit state, "hal", now - 1h))
  expect not is_allowed("", state => put_confirmed(edit state, "", now))
}

test "only its helper can change a shelf that's held" {
  taken = Shelf { hold: Hold { helper: "ida", until: now + 1h } }
  expect not is_allowed("ida", state => state.shelves.put("a1", taken))
  expect not is_allowed("ida", state => state.shelves.remove("a1"))
  expect is_allowed("ida", state => state.shelves.put("b2", taken))
  expect is_allowed("hal", state => state.shelves.put("a1", Shelf {}))
}

test "a piece belongs to the member who registered it" {
  expect is_allowed("bo", state => state.pieces.put("mug", new_piece("bo", "a1")))
  expect not is_allowed("bo", state => state.pieces.put("mug", new_piece("ann", "a1")))
}

test "the quotas allow just what they say" {
  extra = each(0, 1)
  expect (extra == 0) == is_allowed("meg", state => {
    for i in 0..198 + extra { state.shelves.put("{i}", Shelf {}) }
  })

  expect (extra == 0) == is_allowed("bo", state => {
    for i in 0..199 + extra { state.pieces.put("{i}", new_piece("bo", "a1")) }
  })

  expect (extra == 0) == is_allowed("bo", state => {
    for i in 0..1_000 + extra { state.pieces.put("{i}", new_piece("bo", "{i}")) }
  })
}

// Returns whether the rules let a report move the earliest for bowls from its first guess of 9,000
// to `low`, when the two that were found ready may have been so from `soonest` and from 20,000.
fn may_move_earliest(low: estimate.Pace, soonest: estimate.Pace) -> Bool {
  is_allowed("hal", state => {
    var found = Recent()
    found.add(ReadyPiece { id: "fast", soonest })
    found.add(ReadyPiece { id: "slow", soonest: 20_000 })
    key = new_piece("ann", "a1").kind()
    state.recent.put(key, found)
    state.kinds.put(key, Range { low, high: 30_000 })
  })
}

test "the earliest never moves past when a recent piece may have been ready" {
  expect may_move_earliest(10_000, soonest: 10_000)
  expect not may_move_earliest(10_001, soonest: 10_000)
  expect may_move_earliest(9_000, soonest: 6_000)
  expect not may_move_earliest(9_001, soonest: 6_000)
}
