// The routes by which members register their pieces and follow them.
import error
import json { Json }
import time { Date }
import server/http { Created, Reply, Request, Response }
import server/verbs { Verbs }
import ./access { Member }
import ./changes { change_and_show, change_piece }
import ./drying { Wrapping }
import ./kind { Clay, Millimeters }
import ./paging { Page, Paging }
import ./piece { Details, Help, Piece, PieceName, ShelfName }
import ./state { database, State }
import ./views { page_of_pieces, piece_view, saved_view, PieceView }
import ./visit

pub fn add_routes(edit router: http.Router<Text>) {
  router.write("POST /pieces", register)
  router.read("GET /pieces", list_own)
  router.read("GET /pieces/:id", show)
  router.write("PATCH /pieces/:id", revise)
  router.write("DELETE /pieces/:id", remove)
  router.write("PUT /pieces/:id/visit", set_visit)
  router.write("DELETE /pieces/:id/visit", cancel_visit)
}

type Hours = Int where 0 <= it <= 366 * 24

data NewPiece is Json {
  name: PieceName,
  shelf: ShelfName,
  thickness_mm: Millimeters,
  help: Help,
  clay: Clay = :stoneware,
  wrapping: Wrapping = :open,
  hours_old: Hours = 0,
  visit: Date? = none,
}

fn check_shelf(state: State, name: Str) {
  error.check(state.shelves.has(name), "there's no such shelf", code: "no_such_shelf")
}

fn register(member: Member, request: Request, new: NewPiece) -> Response {
  database.write(request, member.caller, (state, tx) => {
    check_shelf(state, new.shelf)
    details = Details { name: new.name, shelf: new.shelf, wrapping: new.wrapping, help: new.help }
    drying = state.drying_for(new.wrapping, new.hours_old * 1h, tx.now)
    var piece = Piece(tx.user_id, details, new.clay, new.thickness_mm, drying)
    if new.visit is some(day) {
      visit.check_day(day, state.calendar.days(), tx.now)
      piece.set_visit(day)
    }

    id = tx.new_id()
    state.pieces.insert(id, piece)
    Created(saved_view(id, piece, state, tx)).respond()
  })
}

fn list_own(member: Member, request: Request, paging: Paging) -> Page<PieceView> {
  (people, now) = (database.members(), Clock.now())
  database.read(request, state => {
    rows = state.pieces.all_with_key(it => it.owner, member.caller.id).reversed()
    page_of_pieces(rows, paging, state, now, people, _ => true)
  })
}

fn show(member: Member, id: Str) -> PieceView {
  (state, now) = (database.state(), Clock.now())
  piece = access.piece_for(:see, state, access.viewer_for(member.caller, now), id)
  piece_view(id, piece, state, state.outlook(now), database.members())
}

fn revise(member: Member, request: Request, id: Str, patch: http.Patch<Details>) -> Response {
  database.write(request, member.caller, (state, tx) => {
    change_and_show(edit state, tx, :revise, id, (piece, studio) => {
      details = patch.applied_to(piece.details)
      if details.shelf != piece.details.shelf { check_shelf(studio, details.shelf) }
      piece.revise(details, studio.air, tx.now)
    })
  })
}

fn remove(member: Member, request: Request, id: Str) -> Response {
  database.write(request, member.caller, (state, tx) => {
    _ = access.piece_for(:remove, state, access.writer_for(tx), id)
    state.pieces.remove(id)
    http.empty(204)
  })
}

data NewVisit is Json { day: Date }

fn set_visit(member: Member, request: Request, id: Str, new: NewVisit) -> Response {
  database.write(request, member.caller, (state, tx) => {
    change_and_show(edit state, tx, :revise, id, (piece, studio) => {
      visit.check_day(new.day, studio.calendar.days(), tx.now)
      piece.set_visit(new.day)
    })
  })
}

fn cancel_visit(member: Member, request: Request, id: Str) -> Response {
  database.write(request, member.caller, (state, tx) => {
    _ = change_piece(edit state, tx, :revise, id, (piece, _) => piece.cancel_visit())
    http.empty(204)
  })
}
