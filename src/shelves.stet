// The routes for the studio's shelves.
import error
import json { Json }
import server/http { Created, Reply, Request, Response }
import server/verbs { Verbs }
import ./access { Manager, Member }
import ./piece { ShelfName }
import ./state { database, Shelf }
import ./views { name_of }

pub fn add_routes(edit router: http.Router<Text>) {
  router.write("POST /shelves", add)
  router.read("GET /shelves", list)
  router.write("DELETE /shelves/:name", remove)
  router.write("DELETE /shelves/:name/hold", free)
}

data NewShelf is Json { name: ShelfName }

fn add(manager: Manager, request: Request, new: NewShelf) -> Response {
  database.write(request, manager.caller, (state, _) => {
    if state.shelves.has(new.name) { fail error.conflict("that shelf exists", code: "taken") }
    state.shelves.insert(new.name, Shelf {})
    Created(new).respond()
  })
}

data ShelfView { name: Text, held_by: Text?, held_until: Moment? }
ShelfView is Json { writes_null = true }

data ShelvesView is Json { items: List<ShelfView> }

fn list(_: Member, request: Request) -> ShelvesView {
  (people, now) = (database.members(), Clock.now())
  database.read(request, state => {
    var items = List<ShelfView>()
    for (name, shelf) in state.shelves.all().to_list() {
      hold = shelf.hold_at(now)
      held_by = if hold is some(held) { name_of(held.helper, people) } else { none }
      items.push(ShelfView { name, held_by, held_until: hold?.until })
    }

    ShelvesView { items }
  })
}

fn remove(manager: Manager, request: Request, name: Str) -> Response {
  database.write(request, manager.caller, (state, tx) => {
    shelf = error.found(state.shelves.get(name))
    if shelf.hold_at(tx.now) is not none or state.pieces.count_by(it => it.shelf, name) > 0 {
      fail error.conflict("that shelf has pieces on it, or is in a round", code: "in_use")
    }

    state.shelves.remove(name)
    http.empty(204)
  })
}

fn free(manager: Manager, request: Request, name: Str) -> Response {
  database.write(request, manager.caller, (state, tx) => {
    access.check_manager(tx)
    if not state.shelves.has(name) { fail error.not_found() }
    state.shelves.put(name, Shelf {})
    http.empty(204)
  })
}
