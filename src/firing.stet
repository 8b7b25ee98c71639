// The routes for whoever loads the kiln.
import server/http { Request, Response }
import server/verbs { Verbs }
import ./access { Helper }
import ./changes { change_and_show }
import ./paging { Page, Paging }
import ./state { database }
import ./views { piece_view, PieceView }

pub fn add_routes(edit router: http.Router<Text>) {
  router.read("GET /firing-list", list)
  router.write("POST /pieces/:id/fired", mark_fired)
}

// The piece that was confirmed first comes first.
fn list(_: Helper, request: Request, paging: Paging) -> Page<PieceView> {
  (people, now) = (database.members(), Clock.now())
  database.read(request, state => {
    outlook = state.outlook(now)
    rows = state.pieces.all_by(it => it.confirmed)
    page = rows.page(paging.from, paging.limit, (id, piece) => {
      piece_view(id, piece, state, outlook, people)
    })

    Page { items: page.items, next: page.next }
  })
}

fn mark_fired(helper: Helper, request: Request, id: Str) -> Response {
  database.write(request, helper.caller, (state, tx) => {
    change_and_show(edit state, tx, :fire, id, (piece, _) => piece.mark_fired())
  })
}
