// Who may do what. Handlers get a piece through these functions, and don't test the caller
// themselves.
import error
import json { Json }
import server/http
import server/saved_state { Tx }
import server/verbs
import ./piece { Piece }
import ./state { State }

// Each role may do all that the ones before it may. Someone who has only signed up is an applicant.
pub table Role | rank: Int {
  applicant    | 0
  member       | 1
  helper       | 2
  manager      | 3
}

pub Role is Json

pub fn Role.of_rank(rank: Int) -> Role {
  Role.all.first_where(role => role.rank == rank) else panic("accounts only get a Role's rank")
}

pub type Member = verbs.HasRole<Text, 1>
pub type Helper = verbs.HasRole<Text, 2>
pub type Manager = verbs.HasRole<Text, 3>

// Who is asking.
pub check Viewer { pub id: Text, rank: Int }

pub fn viewer_for(caller: http.SignedIn<Text>) -> Viewer {
  Viewer { id: caller.id, rank: caller.role }
}

// Who a change is for, which a handler can't set.
pub fn writer_for(tx: Tx) -> Viewer { Viewer { id: tx.user_id, rank: tx.role } }

pub fn Viewer.sees_every_piece(self) -> Bool { @rank >= Role.helper.rank }

pub type Action = see | revise | remove

// Says whether someone may act on a piece that they can see.
fn Viewer.may(self, action: Action, piece: Piece) -> Bool {
  is_owner = piece.owner == @id
  match action {
    :see => true
    :revise => is_owner
    :remove => is_owner or @rank >= Role.manager.rank
  }
}

// Another member's piece gets 404, as if it didn't exist.
pub fn piece_for(action: Action, state: State, viewer: Viewer, id: Str) -> Piece {
  claim if succeeds { result.owner == viewer.id or viewer.rank >= Role.helper.rank }

  piece = error.found(state.pieces.get(id))
  if piece.owner != viewer.id and not viewer.sees_every_piece() { fail error.not_found() }
  if not viewer.may(action, piece) { fail error.forbidden(code: "not_allowed") }
  piece
}
