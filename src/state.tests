// These tests break each rule in `State.rules` on purpose. The routes never do, so nothing else
// would notice if a rule were weakened or removed.
import ./drying { Drying }
import ./piece { Details, Help }

const now = Moment.from_seconds(1_800_000_000)

fn new_piece(owner: Str, shelf: piece.ShelfName) -> Piece {
  details = Details { name: "bowl", shelf, wrapping: :open, help: Help {} }
  Piece(owner, details, :stoneware, 6, Drying.start(:open, 0s, Air {}, now))
}

// Returns whether the rules let `user_id` make this edit, in a studio that has Ann's bowl.
fn is_allowed(user_id: Str, make_edit: fn(edit State)) -> Bool {
  var before = State {}
  before.pieces.put("bowl", new_piece("ann", "a1"))
  var after = copy before, tx = saved_state.fake_tx(user_id, now)
  make_edit(edit after)
  saved_state.run_rules(before, after, edit tx)
  tx.broken_rule is none
}

test "a piece belongs to the member who registered it" {
  expect is_allowed("bo", state => state.pieces.put("mug", new_piece("bo", "a1")))
  expect not is_allowed("bo", state => state.pieces.put("mug", new_piece("ann", "a1")))
}

test "the quotas allow just what they say" {
  extra = each(0, 1)
  expect (extra == 0) == is_allowed("meg", state => {
    for i in 0..200 + extra { state.shelves.put("{i}", Shelf {}) }
  })

  expect (extra == 0) == is_allowed("bo", state => {
    for i in 0..199 + extra { state.pieces.put("{i}", new_piece("bo", "a1")) }
  })

  expect (extra == 0) == is_allowed("bo", state => {
    for i in 0..1_000 + extra { state.pieces.put("{i}", new_piece("bo", "{i}")) }
  })
}
