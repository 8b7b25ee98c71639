// The rules on what reports may teach about similar pieces.
part of state

inline fn check_learning_rules(before: State, after: State, edit tx: Tx) {
  kept_earliest = tx.keeps_rule(
    "the earliest never moves past when a recent piece may have been ready",
    earliest_respects_recent(before, after),
  )
  proved require kept_earliest

  kept_recent = tx.keeps_rule(
    "the recent pieces change only as a report says",
    recent_changes_only_by_report(before, after, tx),
  )
  proved require kept_recent

  kept_reports = tx.keeps_rule(
    "each report is the caller's, and counts for the recent pieces",
    reports_count_for_recent(before, after, tx),
  )
  proved require kept_reports

  kept_limit = tx.keeps_rule(
    "one piece's reports make the earliest at most half as late again, or move it from 1 to 2",
    limits_each_piece(before, after),
  )
  proved require kept_limit

  kept_untaught = tx.keeps_rule(
    "a piece that has come back from being too dry teaches nothing",
    ignores_pieces_that_came_back(before, after),
  )
  proved require kept_untaught

  kept_come_back = tx.keeps_rule(
    "a piece has come back once it stops being too dry, and for good",
    coming_back_follows_stages(before, after),
  )
  proved require kept_come_back
}

inline fn earliest_respects_recent(before: State, after: State) -> Bool {
  after.kinds.all_changes(before.kinds, (key, _, _) => {
    all_kinds.all(kind => {
      if not kind.has_key(key) { return true }
      earliest = after.range_of(kind).low
      earliest <= before.range_of(kind).low
        or after.recent_of(kind).pieces.all(ready => earliest <= ready.soonest)
    })
  })
}

// Whether the recent pieces are as they should be after the caller's report on this one. This
// judges what recent.stet does, so it calls none of that.
inline fn follows_report(before: Recent, after: Recent, id: Str, piece: Piece, tx: Tx) -> Bool {
  ready = ReadyPiece { id, soonest: piece.own_range.low }
  if access.writer_for(tx).is_helper() and piece.last_report?.finding != :too_wet {
    after.pieces == before.pieces.filter(other => other.id != id).last_items(19) + [ready]
  } else {
    after.pieces == before.pieces.map(other => if other.id == id { ready } else { other })
  }
}

// `earliest_respects_recent` trusts the recent pieces. So a change can't forget them, whether it
// makes the earliest later itself or leaves that to the next one.
inline fn recent_changes_only_by_report(before: State, after: State, tx: Tx) -> Bool {
  after.recent.all_changes(before.recent, (key, old_recent, new_recent) => {
    (was, found) = (old_recent else Recent(), new_recent else Recent())
    found.pieces == was.pieces or found.pieces.any(ready => {
      after.pieces.get(ready.id) is some(piece)
        and piece.kind().key() == key
        and is_just_reported(piece, tx)
        and follows_report(was, found, ready.id, piece, tx)
    })
  })
}

// Nor can it leave a report out of them, unless the piece has come back from being too dry.
inline fn reports_count_for_recent(before: State, after: State, tx: Tx) -> Bool {
  after.pieces.all_changes(before.pieces, (id, old_piece, new_piece) => {
    piece = new_piece else return true
    piece.last_report == old_piece?.last_report
      or is_just_reported(piece, tx)
        and (piece.has_come_back()
          or follows_report(before.recent_like(piece), after.recent_like(piece), id, piece, tx))
  })
}

// Whether a report on this piece may move the earliest from `was` to `earliest`. It can't go past
// one and a half times what it was before the piece's first report, except from 1 to 2. This judges
// `estimate.limit_for_piece`, so it doesn't call that.
inline fn is_within_piece_limit(was: Int, earliest: Int, piece: Piece) -> Bool {
  earliest <= was or 2 * earliest <= 3 * piece.earliest_before or (was, earliest) == (1, 2)
}

// A piece's reports are measured from the earliest before the first of them, for each step.
inline fn limits_each_piece(before: State, after: State) -> Bool {
  after.pieces.all_changes(before.pieces, (_, old_piece, new_piece) => {
    piece = new_piece else return true
    (was, earliest) = (before.similar_to(piece).low, after.similar_to(piece).low)
    keeps_start = if old_piece is some(earlier)
        and earlier.has_reports()
        and earlier.stage.step == piece.stage.step {
      piece.has_reports() and piece.earliest_before == earlier.earliest_before
    } else {
      not piece.has_reports() or piece.earliest_before == was
    }

    keeps_start
      and (piece.last_report == old_piece?.last_report
        or is_within_piece_limit(was, earliest, piece))
  })
}

inline fn has_same_ranges(before: State, after: State) -> Bool {
  after.kinds.all_changes(before.kinds, (_, _, _) => false)
}

inline fn ignores_pieces_that_came_back(before: State, after: State) -> Bool {
  has_same_recent = after.recent.all_changes(before.recent, (_, _, _) => false)
  learns_nothing = has_same_recent and has_same_ranges(before, after)
  after.pieces.all_changes(before.pieces, (_, _, new_piece) => {
    piece = new_piece else return true
    not piece.has_come_back() or learns_nothing
  })
}

// The rule above trusts `has_come_back`, so this ties that to the stages.
inline fn coming_back_follows_stages(before: State, after: State) -> Bool {
  after.pieces.all_changes(before.pieces, (_, old_piece, new_piece) => {
    piece = new_piece else return true
    earlier = old_piece else return not piece.has_come_back()
    is_leaving = earlier.stage is :too_dry_to_trim and piece.stage is not :too_dry_to_trim
    piece.has_come_back() == (earlier.has_come_back() or is_leaving)
  })
}
