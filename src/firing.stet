// The routes for whoever loads the kiln.
import server/http { Request, Response }
import server/verbs { Verbs }
import ./access { Helper }
import ./changes { change_and_show }
import ./paging { Page, Paging }
import ./state { database }
import ./views { page_of_pieces, PieceView }

pub fn add_routes(edit router: http.Router<Text>) {
  router.read("GET /firing-list", list)
  router.write("POST /pieces/:id/fired", mark_fired)
}

// The piece that was confirmed first comes first.
fn list(_: Helper, request: Request, paging: Paging) -> Page<PieceView> {
  (people, now) = (database.members(), Clock.now())
  database.read(request, state => {
    rows = state.pieces.all_by(it => it.confirmed)
    page_of_pieces(rows, paging, state, now, people, _ => true)
  })
}

fn mark_fired(helper: Helper, request: Request, id: Str) -> Response {
  database.write(request, helper.caller, (state, tx) => {
    change_and_show(edit state, tx, :fire, id, (piece, _) => piece.mark_fired())
  })
}
