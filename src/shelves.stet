// The routes for the studio's shelves.
import error
import json { Json }
import server/http { Created, Reply, Request, Response }
import server/verbs { Verbs }
import ./access { Manager }
import ./piece { ShelfName }
import ./state { database, Shelf }

pub fn add_routes(edit router: http.Router<Text>) { router.write("POST /shelves", add) }

data NewShelf is Json { name: ShelfName }

fn add(manager: Manager, request: Request, new: NewShelf) -> Response {
  database.write(request, manager.caller, (state, _) => {
    if state.shelves.has(new.name) { fail error.conflict("that shelf exists", code: "taken") }
    state.shelves.insert(new.name, Shelf {})
    Created(new).respond()
  })
}
