// Signing up, logging in, changing a password and leaving.
import error
import json { Json }
import unicode
import server/account
import server/http { Anyone, NoLimit, Request, Response, SignedIn }
import server/members
import server/saved_state { Tx }
import server/verbs { Verbs }
import ./access { Role }
import ./state { database, State }

pub fn add_routes(edit router: http.Router<Text>) {
  router.write("POST /logout", log_out)

  // These hash a password, so they get a longer time limit.
  router.with(members.slow, group => {
    group.write("POST /join", join)
    group.write("POST /login", log_in)
    group.write("DELETE /me", leave)
    group.write("PUT /me/password", change_password)
  })

  members.on_removed(edit router, database, State.remove_member)
}

// server/members limits the rate of these two itself.
fn join(_: Anyone<NoLimit>, request: Request) -> Response {
  members.sign_up_by_name(request, database)
}

fn log_in(_: Anyone<NoLimit>, request: Request) -> Response {
  members.log_in_by_name(request, database)
}

fn log_out(caller: SignedIn<Text>, request: Request) -> Response {
  members.log_out(request, caller, database)
}

// server/members applies its other rules to every new password, but this one only at sign-up.
pub fn check_not_name(password: Str, person: members.Member) {
  if unicode.name_key(password) == unicode.name_key(person.name) {
    fail error.bad_request("the password can't be the account's name", code: "bad_password")
  }
}

// The new one is a Text, since a Password can't be compared with a name.
data PasswordChange is Json { password: account.Password, new_password: Text }

fn change_password(caller: SignedIn<Text>, request: Request, change: PasswordChange) -> Response {
  wanted = account.Password(change.new_password)
  members.new_password(request, caller, change.password, wanted, database, (_, person) => {
    check_not_name(change.new_password, person)
    person.to_response()
  })
}

fn leave(caller: SignedIn<Text>, request: Request) -> Response {
  claim before remove(_, _, _, _) {
    any account.password_if_sent(_, _) returned some(sent) {
      members.confirm_password(by: caller, password: sent) returned _
    }
  }

  password = account.password_if_sent(request)
    else fail error.forbidden("deleting your account takes your password", code: "bad_password")
  members.confirm_password(request, caller, password, database)
  database.write(request, caller, (state, tx) => {
    access.check_may_leave(access.writer_for(tx))
    remove(edit state, edit tx, copy tx.user_id, members.as_self())
    http.empty(204)
  })
}

// Removes an account and ends its holds. `State.remove_member` deletes its pieces soon afterward.
pub fn remove(edit state: State, edit tx: Tx, id: Str, permission: members.Permission) {
  proved require id == tx.user_id
    or tx.role >= Role.manager.rank and tx.members.get(id)?.role == Role.applicant.rank

  state.end_holds(id)
  members.remove_account(edit tx, id, permission, database)
}

// Replaces a password without the old one, and ends that person's sessions.
pub fn set_password(edit tx: Tx, id: Str, hash: members.PasswordHash) {
  proved require tx.role >= Role.manager.rank
  proved require tx.members.get(id) is some(person) and person.role < Role.manager.rank

  members.set_password(edit tx, id, hash, members.allowed_by_app(), database)
}
