// The routes that record what someone found on a shelf, or did there.
import json { Json }
import server/http { Request, Response }
import server/verbs { Verbs }
import ./access { Member }
import ./changes { change_and_show }
import ./estimate { Finding }
import ./piece { Piece, Report }
import ./state { database, State }
import ./views { saved_view }

pub fn add_routes(edit router: http.Router<Text>) {
  router.write("POST /pieces/:id/reports", report)
  router.write("POST /pieces/:id/trimmed", mark_trimmed)
  router.write("POST /pieces/:id/wrapped", mark_wrapped)
  router.write("POST /pieces/:id/unwrapped", mark_unwrapped)
}

data NewReport is Json { finding: Finding }

fn report(member: Member, request: Request, id: Str, new: NewReport) -> Response {
  // The rules on stored data can't see the request, so this ties the finding to what was sent.
  claim before Piece.record(_, found, _, _) { found.finding == new.finding }
  claim before State.add_report(_, reported, _, _, _) { reported == id }

  database.write(request, member.caller, (state, tx) => {
    viewer = access.writer_for(tx)
    var piece = access.piece_for(:report, state, viewer, id)
    found = Report { finding: new.finding, by: tx.user_id, at: tx.now }
    state.add_report(id, edit piece, found, viewer.is_helper())
    http.json_of(200, saved_view(id, piece, state, tx))
  })
}

fn mark_trimmed(member: Member, request: Request, id: Str) -> Response {
  database.write(request, member.caller, (state, tx) => {
    change_and_show(edit state, tx, :trim, id, (piece, _) => piece.mark_trimmed())
  })
}

fn mark_wrapped(member: Member, request: Request, id: Str) -> Response {
  database.write(request, member.caller, (state, tx) => {
    change_and_show(edit state, tx, :wrap, id, (piece, studio) => piece.cover(studio.air, tx.now))
  })
}

fn mark_unwrapped(member: Member, request: Request, id: Str) -> Response {
  database.write(request, member.caller, (state, tx) => {
    change_and_show(edit state, tx, :unwrap, id, (piece, studio) => {
      piece.unwrap(studio.air, tx.now)
    })
  })
}
