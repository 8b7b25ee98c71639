// The rules on how a piece may change, on its way to the kiln.
part of state

inline fn check_piece_rules(before: State, after: State, edit tx: Tx) {
  tx.guard_rule(
    "only someone who is signed in adds to the firing list",
    is_listed_by_person(before, after, tx),
  )

  kept_failures = tx.keeps_rule(
    "only a too-dry report counts as a failure",
    fails_only_when_too_dry(before, after, tx),
  )
  proved require kept_failures

  kept_drying = tx.keeps_rule(
    "a change of wrapping leaves a piece's stage, and how much it has dried",
    rewrapping_keeps_progress(before, after, tx),
  )
  proved require kept_drying
}

// So neither time nor an estimate can put a piece on the firing list.
inline fn is_confirmed_when_listed(before: State, after: State, tx: Tx) -> Bool {
  after.pieces.all_changes(before.pieces, (_, old_piece, new_piece) => {
    piece = new_piece else return true
    if piece.stage is not :ready_to_fire or old_piece?.stage == :ready_to_fire { return true }
    piece.last_report == Report { finding: :fully_dry, by: tx.user_id, at: tx.now }
  })
}

// A background job has no user, and so can't stand in for the person who confirms a piece.
inline fn is_listed_by_person(before: State, after: State, tx: Tx) -> Bool {
  tx.user_id != ""
    or after.pieces.all_new_values(
      before.pieces,
      piece => piece.stage,
      stage => stage != :ready_to_fire,
    )
}

// Whether the piece's last report is the caller's, from this change.
inline fn is_just_reported(piece: Piece, tx: Tx) -> Bool {
  piece.last_report is some(report) and report.by == tx.user_id and report.at == tx.now
}

inline fn fails_only_when_too_dry(before: State, after: State, tx: Tx) -> Bool {
  after.pieces.all_changes(before.pieces, (_, old_piece, new_piece) => {
    piece = new_piece else return true
    piece.failures <= (old_piece?.failures else 0)
      or is_just_reported(piece, tx) and piece.last_report?.finding == :too_dry
  })
}

inline fn rewrapping_keeps_progress(before: State, after: State, tx: Tx) -> Bool {
  after.pieces.all_changes(before.pieces, (_, old_piece, new_piece) => {
    piece = new_piece else return true
    earlier = old_piece else return true
    piece.drying == earlier.drying and piece.details.wrapping == earlier.details.wrapping
      or piece.stage == earlier.stage
        and piece.drying.amount_at(after.air, tx.now)
          == earlier.drying.amount_at(before.air, tx.now)
  })
}
