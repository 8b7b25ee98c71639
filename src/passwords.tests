import json
import tasks
import server/scenarios { Reply, TestClient, anonymous, as_user, becomes_true, kill, start, wait }
import ./march { on_tuesday }
import ./scenes {
  add_piece, admit, bowl, change_password, claim_a1, log_in, path_of, refusal, sign_up, with_server,
  with_studio, Studio,
}

with scenarios

fn send_login(path: Str, name: Str, password: Str) -> Reply {
  anonymous().post(path, json.object().put("name", name).put("password", password).finish())
}

fn set_password(by: TestClient, path: Str, password: Str) -> Reply {
  by.put("{path}/password", json.object().put("password", password).finish())
}

test "anyone changes their own password, and only the new token works then" {
  name = each("eve", "meg")
  with_server(() => {
    _ = sign_up("eve")
    (first, second, password) = (log_in(name), log_in(name), "{name} password")
    expect change_password(anonymous(), password, "a better one").status() == 401
    expect change_password(first, "not the password", "a better one").status() == 403
    expect change_password(first, password, "short").status() == 400
    expect first.put("/me/password", `{"new_password":"a better one"}`).status() == 400
    expect second.get("/me").status() == 200

    changed = change_password(first, password, "a better one")
    expect changed.status() == 200
    expect as_user(name).with_login(changed).get("/me").text_at("name") == name
    for earlier in [first, second] { expect earlier.get("/me").status() == 401 }
    expect send_login("/login", name, password).status() == 401
    expect send_login("/login", name, "a better one").status() == 200
  })
}

// A name, a password, and whether that name may join with it.
const tried_passwords: List<(Text, Text, Bool)> = [
  ("ann", "", false),
  ("ann", "ééééééé", false),
  ("ann", "éééééééé", true),
  ("ann", "iloveyou", false),
  ("ann", "with\u{0}a nul", true),
  ("ann", "ab".repeat(2_048), true),
  ("ann", "ab".repeat(2_048) + "c", false),
  ("ann the potter", "ann the potter", false),
  ("ann the potter", " Ann The Potter ", false),
  ("ann the potter", "ann the potter!", true),
  ("élisabeth", "E\u{301}LISABETH", false),
  ("élisabeth k", "elisabeth k", true),
  ("straßenbau", "STRASSENBAU", false),
]

test "a new password follows the rules for joining, and one that's refused changes nothing" {
  (name, password, is_allowed) = each(tried_passwords)
  is_by_manager = each(false, true)
  with_server(() => {
    joined = send_login("/join", name, password)
    expect joined.status() == if is_allowed { 200 } else { 400 }
    if is_allowed {
      body = json.object().put("password", password).finish()
      expect as_user("ann").with_login(joined).call("DELETE", "/me", body).status() == 204
    }

    ann = as_user("ann").with_login(send_login("/join", name, "the first one"))
    reply = if is_by_manager {
      set_password(log_in("meg"), path_of(ann), password)
    } else {
      change_password(ann, "the first one", password)
    }

    if is_allowed {
      expect reply.status() == if is_by_manager { 204 } else { 200 }
    } else {
      expect reply.status() == 400 and reply.text_at("error") == "bad_password"
    }

    expect ann.get("/me").status() == if is_allowed { 401 } else { 200 }
    current = if is_allowed { password } else { "the first one" }
    expect send_login("/login", name, current).status() == 200
  })
}

test "a manager sets a forgotten password, and its owner gets her bowl back and changes it" {
  with_studio((Studio { meg, ann, .. }) => {
    (path, other_session) = (add_piece(ann, bowl()), log_in("ann"))
    expect set_password(meg, path_of(ann), "one from meg").status() == 204
    for earlier in [ann, other_session] { expect earlier.get(path).status() == 401 }
    kill()
    start([])
    expect ann.get(path).status() == 401
    expect send_login("/login", "ann", "ann password").status() == 401

    back = as_user("ann").with_login(send_login("/login", "ann", "one from meg"))
    expect back.get("/me").text_at("role") == "member"
    expect back.get(path).text_at("name") == "bowl"

    changed = change_password(back, "one from meg", "her very own")
    expect as_user("ann").with_login(changed).get(path).status() == 200
    expect back.get(path).status() == 401
    expect send_login("/login", "ann", "one from meg").status() == 401
  })
}

test "only a manager sets a password, and never a manager's" {
  with_studio((Studio { meg, ann, hal }) => {
    (max, eve) = (admit(meg, "max", "manager"), sign_up("eve"))
    for other in [hal, ann, eve] {
      expect set_password(other, path_of(ann), "a better one").status() == 403
    }

    for manager in [meg, max] {
      refused = set_password(meg, path_of(manager), "a better one")
      expect refused.status() == 409 and refused.text_at("error") == "is_manager"
    }

    expect set_password(meg, "/people/nobody", "a better one").status() == 404
    for person in [ann, meg, max] {
      expect person.get("/me").status() == 200 and log_in(person.name).get("/me").status() == 200
    }
  })
}

test "a password isn't set again under the same idempotency key" {
  on_tuesday((Studio { meg, ann, .. }) => {
    (manager, path) = (meg.with_header("idempotency-key", "third"), path_of(ann))
    expect set_password(manager, path, "one from meg").status() == 204
    expect refusal(set_password(manager, path, "one from meg")) == "409 already_done"
  })
}

test "a helper who's given a new password keeps his shelf" {
  with_studio((Studio { meg, hal, .. }) => {
    claim_a1(hal)
    expect set_password(meg, path_of(hal), "one from meg").status() == 204
    expect meg.get("/shelves").text_at("items.0.held_by") == "hal"
  })
}

test "whoever has the old password can't outrun a manager who sets a new one" {
  is_changing = each(false, true)
  with_server(() => {
    (meg, thief) = (log_in("meg"), sign_up("ann"))
    path = path_of(thief)
    replies = simulate(only: [], () => {
      tasks.map_index(2, i => {
        if i == 0 { return set_password(meg, path, "one from meg") }
        if is_changing {
          return change_password(thief, "ann password", "stolen for good")
        }

        send_login("/login", "ann", "ann password")
      })
    })

    expect replies[0].status() == 204
    if replies[1].status() == 200 {
      expect as_user("ann").with_login(replies[1]).get("/me").status() == 401
    }

    expect send_login("/login", "ann", "one from meg").status() == 200
  })
}

test "someone who's made a manager as their password is set is never signed out as one" {
  with_server(() => {
    (meg, ann) = (log_in("meg"), sign_up("ann"))
    path = path_of(ann)
    outcomes = simulate(only: [], () => {
      tasks.map_index(2, i => {
        if i == 0 { return set_password(meg, path, "one from meg").status() }
        expect meg.put("{path}/role", `{"role":"manager"}`).status() == 200
        ann.get("/me").status()
      })
    })

    expect outcomes == [204, 401] or outcomes == [409, 200]
  })
}

test "deleting an account takes its password, even just after logging in" {
  with_studio(studio => {
    (path, ann) = (add_piece(studio.ann, bowl()), log_in("ann"))
    for pause in [0m, 9m] {
      wait(pause)
      for body in [`{"password":"not my password"}`, `{"password":""}`, ""] {
        refused = ann.call("DELETE", "/me", body)
        expect refused.status() == 403 and refused.text_at("error") == "bad_password"
        expect ann.get(path).status() == 200
      }
    }

    expect ann.call("DELETE", "/me", `{"password":"ann password"}`).status() == 204
    expect becomes_true(10s, () => studio.meg.get(path).status() == 404)
  })
}
