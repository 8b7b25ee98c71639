// The rules on who may change a piece, a shelf or an estimate.
part of state

inline fn check_access_rules(before: State, after: State, edit tx: Tx) {
  kept_wishes = tx.keeps_rule(
    "only helpers change another's piece, and only as its owner asked",
    respects_owners(before, after, tx),
  )
  proved require kept_wishes

  kept_holds = tx.keeps_rule(
    "a held shelf is only changed by its helper, or freed by a manager",
    respects_holds(before, after, tx),
  )
  proved require kept_holds

  kept_estimates = tx.keeps_rule(
    "only a helper changes the estimates for similar pieces",
    is_taught_only_by_helper(before, after, tx),
  )
  proved require kept_estimates

  tx.guard_rule(
    "a piece belongs to the member who registered it",
    registers_only_own_pieces(before, after, tx),
  )
}

inline fn respects_owners(before: State, after: State, tx: Tx) -> Bool {
  after.pieces.all_changes(before.pieces, (_, old_piece, new_piece) => {
    piece = old_piece else return true
    piece.owner == tx.user_id or access.respects_owner(piece, new_piece, before, tx)
  })
}

inline fn respects_holds(before: State, after: State, tx: Tx) -> Bool {
  after.shelves.all_changes(before.shelves, (_, old_shelf, new_shelf) => {
    hold = old_shelf?.hold else return true
    hold.until <= tx.now
      or hold.helper == tx.user_id
      or tx.role >= access.Role.manager.rank and new_shelf == Shelf { hold: none }
  })
}

inline fn is_taught_only_by_helper(before: State, after: State, tx: Tx) -> Bool {
  access.writer_for(tx).is_helper() or has_same_ranges(before, after)
}

inline fn registers_only_own_pieces(before: State, after: State, tx: Tx) -> Bool {
  after.pieces.all_new_values(before.pieces, piece => piece.owner, owner => owner == tx.user_id)
}
