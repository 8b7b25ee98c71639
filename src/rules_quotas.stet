// The limits on how much may be stored.
part of state

// A request may run into these. Each has a message, so it gets 409 and not 500.
inline fn check_quotas(before: State, after: State, edit tx: Tx) {
  tx.guard_rule(
    "a studio has at most 200 shelves",
    after.shelves.size() <= max(200, before.shelves.size()),
    message: "The studio has too many shelves.",
  )

  tx.guard_rule(
    "a shelf holds at most 200 pieces",
    after.pieces.all_new_values(
      before.pieces,
      piece => piece.details.shelf,
      shelf => after.pieces.count_by(it => it.shelf, shelf) <= 200,
    ),
    message: "That shelf is full.",
  )

  tx.guard_rule(
    "a member has at most 1,000 pieces",
    after.pieces.all_new_values(
      before.pieces,
      piece => piece.owner,
      owner => after.pieces.count_by(it => it.owner, owner) <= 1_000,
    ),
    message: "You have too many pieces. Remove some that are finished.",
  )
}
