import json
import server/scenarios { Reply, anonymous, as_user }
import ./scenes { change_password, log_in, sign_up, with_server }

with scenarios

fn send_login(path: Str, name: Str, password: Str) -> Reply {
  anonymous().post(path, json.object().put("name", name).put("password", password).finish())
}

test "anyone changes their own password, and only the new token works then" {
  name = each("eve", "meg")
  with_server(() => {
    _ = sign_up("eve")
    (first, second, password) = (log_in(name), log_in(name), "{name} password")
    expect change_password(anonymous(), password, "a better one").status() == 401
    expect change_password(first, "not the password", "a better one").status() == 403
    expect change_password(first, password, "short").status() == 400
    expect first.put("/me/password", `{"new_password":"a better one"}`).status() == 400
    expect second.get("/me").status() == 200

    changed = change_password(first, password, "a better one")
    expect changed.status() == 200
    expect as_user(name).with_login(changed).get("/me").text_at("name") == name
    for earlier in [first, second] { expect earlier.get("/me").status() == 401 }
    expect send_login("/login", name, password).status() == 401
    expect send_login("/login", name, "a better one").status() == 200
  })
}

// A name, a password, and whether that name may join with it.
const tried_passwords: List<(Text, Text, Bool)> = [
  ("ann", "", false),
  ("ann", "ééééééé", false),
  ("ann", "éééééééé", true),
  ("ann", "iloveyou", false),
  ("ann", "with\u{0}a nul", true),
  ("ann", "ab".repeat(2_048), true),
  ("ann", "ab".repeat(2_048) + "c", false),
  ("ann the potter", "ann the potter", false),
  ("ann the potter", " Ann The Potter ", false),
  ("ann the potter", "ann the potter!", true),
  ("élisabeth", "E\u{301}LISABETH", false),
  ("élisabeth k", "elisabeth k", true),
  ("straßenbau", "STRASSENBAU", false),
]

test "a new password follows the rules for joining, and one that's refused changes nothing" {
  (name, password, is_allowed) = each(tried_passwords)
  with_server(() => {
    expect send_login("/join", name, password).status() == if is_allowed { 200 } else { 400 }
    if is_allowed {
      expect as_user("ann").with_login(send_login("/login", name, password)).delete("/me").status()
        == 204
    }

    ann = as_user("ann").with_login(send_login("/join", name, "the first one"))
    reply = change_password(ann, "the first one", password)
    if is_allowed {
      expect reply.status() == 200
    } else {
      expect reply.status() == 400 and reply.text_at("error") == "bad_password"
    }

    expect ann.get("/me").status() == if is_allowed { 401 } else { 200 }
    expect send_login("/login", name, if is_allowed { password } else { "the first one" }).status()
      == 200
  })
}
