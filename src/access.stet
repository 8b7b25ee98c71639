// Who may do what. A handler's first parameter gives the role that it takes, and these functions
// make every other refusal that depends on who is calling, but for a wrong password.
import error
import json { Json }
import server/http
import server/members
import server/saved_state { Tx }
import server/verbs
import ./piece { Details, Piece }
import ./state { Shelf, State }
import ./visit

// Each role may do all that the ones before it may. Someone who has only signed up is an applicant.
pub table Role | rank: Int {
  applicant    | 0
  member       | 1
  helper       | 2
  manager      | 3
}

pub Role is Json

pub fn Role.of_rank(rank: Int) -> Role {
  Role.all.first_where(role => role.rank == rank) else panic("accounts only get a Role's rank")
}

pub type Member = verbs.HasRole<Text, 1>
pub type Helper = verbs.HasRole<Text, 2>
pub type Manager = verbs.HasRole<Text, 3>

// Who is asking, and when.
pub check Viewer { pub id: Text, rank: Int, now: Moment }

pub fn viewer_for(caller: http.SignedIn<Text>, now: Moment) -> Viewer {
  Viewer { id: caller.id, rank: caller.role, now }
}

// Who a change is for, which a handler can't set.
pub fn writer_for(tx: Tx) -> Viewer { Viewer { id: tx.user_id, rank: tx.role, now: tx.now } }

pub fn Viewer.is_helper(self) -> Bool { @rank >= Role.helper.rank }

// A `Manager` route has tested its caller already, but a proof only sees what the change tests.
pub fn check_manager(tx: Tx) {
  if tx.role < Role.manager.rank { fail error.forbidden() }
}

// Another manager has to demote a manager first, so the studio is never left without one.
pub fn check_may_leave(viewer: Viewer) {
  if viewer.rank >= Role.manager.rank {
    fail error.conflict("ask another manager to change your role first", code: "own_role")
  }
}

// This keeps the last manager from stepping down by mistake.
pub fn check_may_set_role(viewer: Viewer, id: Str) {
  if id == viewer.id { fail error.conflict("ask another manager", code: "own_role") }
}

// A manager changes their own password, which takes the old one.
pub fn check_may_set_password(person: members.Member) {
  if person.role >= Role.manager.rank {
    fail error.conflict("a manager changes their own password", code: "is_manager")
  }
}

// A manager has to demote someone before removing them.
pub fn check_may_remove(person: members.Member) {
  if person.role != Role.applicant.rank {
    fail error.conflict("make them an applicant first", code: "not_applicant")
  }
}

// Even a manager has to free a shelf before claiming it.
pub fn check_may_claim(viewer: Viewer, shelf: Shelf) {
  if shelf.hold_at(viewer.now) is some(hold) and hold.helper != viewer.id {
    fail error.conflict("another helper holds one of those shelves", code: "shelf_held")
  }
}

fn Viewer.holds_shelf_of(self, piece: Piece, state: State) -> Bool {
  state.shelves.get(piece.details.shelf) is some(shelf) and shelf.is_held_by(@id, @now)
}

pub type Action = see | revise | remove | report | trim | wrap | unwrap | fire

fn help_not_wanted() -> error.Error {
  error.forbidden("its owner didn't ask for that help", code: "help_not_wanted")
}

// Returns why a helper may not do this to someone else's piece, or none if they may.
fn Viewer.refusal(self, action: Action, piece: Piece, state: State) -> error.Error? {
  match action {
    :see | :fire => none
    :remove if @rank >= Role.manager.rank => none
    :revise | :remove => error.forbidden("only its owner may do that", code: "not_owner")
    :trim if not piece.details.help.trimming => help_not_wanted()
    :trim if visit.status_of(piece, state.calendar.days(), @now).kept_until is not none =>
      error.forbidden("it's kept for its owner's visit", code: "help_not_wanted")
    :trim if piece.stage is :too_dry_to_trim =>
      error.forbidden("it's too dry to trim, so its owner decides", code: "waits_for_owner")
    :wrap if not piece.details.help.wrapping => help_not_wanted()
    :unwrap if piece.is_still_wrapped() and not piece.details.help.wrapping => help_not_wanted()
    :report | :trim | :wrap | :unwrap => {
      if @holds_shelf_of(piece, state) { return none }
      error.forbidden("claim its shelf first", code: "shelf_not_held")
    }
  }
}

// Another member's piece gets 404, as if it didn't exist.
pub fn piece_for(action: Action, state: State, viewer: Viewer, id: Str) -> Piece {
  claim if succeeds { state.pieces.row(id) == result }
  claim if state.pieces.row(id)?.owner == viewer.id { succeeds }
  claim if state.pieces.row(id)?.owner != viewer.id and viewer.rank < Role.helper.rank {
    fails error.Error(refusal) and refusal == error.not_found()
  }

  claim if succeeds and result.owner != viewer.id {
    viewer.rank >= Role.helper.rank
      and action is not :revise
      and (action is not :trim or result.details.help.trimming)
      and (action is not :trim or result.stage is not :too_dry_to_trim)
      and (action is not :wrap or result.details.help.wrapping)
  }

  piece = error.found(state.pieces.get(id))
  if piece.owner == viewer.id { return piece }
  if not viewer.is_helper() { fail error.not_found() }
  if viewer.refusal(action, piece, state) is some(refusal) { fail refusal }
  piece
}

// Whether the piece has a visit, and the first open day from then on hasn't ended.
fn awaits_owner(piece: Piece, state: State, now: Moment) -> Bool {
  day = piece.visit else return false
  days = state.calendar.days()
  now < days.end_of(days.first_open(day.day_number()))
}

// Whether the caller may make this change to someone else's piece. `State.rules` asks this of every
// change, to catch a route that skips `piece_for` or names the wrong action, so it doesn't call
// that.
pub fn respects_owner(piece: Piece, changed: Piece?, before: State, tx: Tx) -> Bool {
  after = changed else return tx.role >= Role.manager.rank
  is_trimmed = after.stage.step != piece.stage.step
  is_rewrapped = after.drying != piece.drying
  is_unwrapped = piece.stage is :trimmed
    and piece.details.wrapping is :tight
    and piece.details.help.wrapping
    and after.details == Details { ..piece.details, wrapping: :open }
    and not after.is_covered()
  is_reported = after.last_report != piece.last_report
  holds_shelf = before.shelves.get(piece.details.shelf)?.hold is some(hold)
    and hold.helper == tx.user_id
    and tx.now < hold.until

  tx.role >= Role.helper.rank
    and after.owner == piece.owner
    and (after.details == piece.details or is_unwrapped)
    and after.clay == piece.clay
    and after.thickness_mm == piece.thickness_mm
    and (after.visit == piece.visit or is_trimmed and after.visit is none)
    and (not is_trimmed or piece.details.help.trimming and piece.stage is not :too_dry_to_trim)
    and not (is_trimmed and awaits_owner(piece, before, tx.now))
    and (not (is_rewrapped and after.is_covered()) or piece.details.help.wrapping)
    and (not (is_trimmed or is_rewrapped or is_unwrapped or is_reported) or holds_shelf)
}
