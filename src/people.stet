// The routes that say who belongs to the studio, and in which role, and that let a manager
// look after their accounts.
import error
import json { Json }
import server/http { Request, Response, SignedIn }
import server/members
import server/verbs { Verbs }
import ./access { Manager, Role }
import ./accounts
import ./paging { Page, Paging }
import ./state { database }

pub fn add_routes(edit router: http.Router<Text>) {
  router.read("GET /me", show_self)
  router.read("GET /people", list)
  router.write("PUT /people/:id/role", set_role)
  router.write("DELETE /people/:id", remove)
  router.with(members.slow, group => group.write("PUT /people/:id/password", set_password))
}

data PersonView is Json { id: Text, name: Text, role: Role }

fn view(person: members.Member) -> PersonView {
  PersonView { id: person.id, name: person.name, role: Role.of_rank(person.role) }
}

fn show_self(caller: SignedIn<Text>) -> PersonView {
  view(error.found(database.members().get(caller.id)))
}

fn list(_: Manager, paging: Paging) -> Page<PersonView> {
  page = database.members().list(paging.from, paging.limit)
  Page { items: page.items.map(view), next: page.next }
}

data NewRole is Json { role: Role }

fn set_role(manager: Manager, request: Request, id: Str, new: NewRole) -> Response {
  database.write(request, manager.caller, (state, tx) => {
    access.check_manager(tx)
    access.check_may_set_role(access.writer_for(tx), id)
    members.set_role(edit tx, id, new.role.rank, members.allowed_by_app(), database)
    if new.role.rank < Role.helper.rank { state.end_holds(id) }
    tx.withhold_stored_responses(id)
    http.json_of(200, view(error.found(tx.members.get(id))))
  })
}

data NewPassword is Json { password: Text }

fn set_password(manager: Manager, request: Request, id: Str, new: NewPassword) -> Response {
  person = error.found(database.members().get(id))
  access.check_may_set_password(person)
  accounts.check_not_name(new.password, person)
  hash = members.hash_password(new.password, database)
  database.write(request, manager.caller, (_, tx) => {
    access.check_manager(tx)

    // They may have been made a manager while the password was hashed.
    access.check_may_set_password(error.found(tx.members.get(id)))
    accounts.set_password(edit tx, id, hash)
    http.empty(204)
  })
}

fn remove(manager: Manager, request: Request, id: Str) -> Response {
  // This takes no password, so it's only for a manager who removes an applicant.
  claim before accounts.remove(_, tx, removed, _) {
    tx.role >= Role.manager.rank and tx.members.get(removed)?.role == Role.applicant.rank
  }

  database.write(request, manager.caller, (state, tx) => {
    access.check_manager(tx)
    access.check_may_remove(error.found(tx.members.get(id)))
    accounts.remove(edit state, edit tx, id, members.allowed_by_app())
    http.empty(204)
  })
}
