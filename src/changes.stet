// How a route changes one piece. Each route calls these inside its own `database.write`, since the
// proofs of the store's rules only know its action if that's named there.
import error
import server/http { Response }
import server/saved_state { Tx }
import ./access { Action }
import ./piece { Piece }
import ./state { State }
import ./views { saved_view }

// Changes a piece and saves it, if the caller may take this action on it. Returns it as saved.
// `change` may read the rest of the studio, and fails to refuse the request.
pub inline fn change_piece(
  edit state: State,
  tx: Tx,
  action: Action,
  id: Str,
  change: fn(edit Piece, State) fails error.Error,
) -> Piece {
  var piece = access.piece_for(action, state, access.writer_for(tx), id)
  change(edit piece, state)
  state.pieces.put(id, piece)
  piece
}

// Does the same, and responds with the piece.
pub inline fn change_and_show(
  edit state: State,
  tx: Tx,
  action: Action,
  id: Str,
  change: fn(edit Piece, State) fails error.Error,
) -> Response {
  piece = change_piece(edit state, tx, action, id, change)
  http.json_of(200, saved_view(id, piece, state, tx))
}
