// Tests of the whole server: crashes, and access to every route.
import tasks
import server/access_test { Customer }
import server/request_search
import server/scenarios { Reply, TestClient, anonymous, as_user, day, kill, start, wait }
import server/two_worlds
import ./scenes {
  add_piece, admit, bowl, change_password, claim_a1, leave, log_in, no_help, send_report, set_visit,
  sign_up, with_server, with_studio, wrapping_help, Studio,
}

test "a manager adds a shelf, which survives a crash" with scenarios {
  with_server(() => {
    meg = log_in("meg")
    expect sign_up("ann").post("/shelves", `{"name":"a1"}`).status() == 403
    expect meg.post("/shelves", `{"name":"A 1"}`).status() == 400
    expect meg.post("/shelves", `{"name":"a1"}`).status() == 201

    kill()
    start([])
    expect meg.post("/shelves", `{"name":"a1"}`).status() == 409
  })
}

test "deleting an account takes its password, a day after logging in too" with scenarios {
  with_server(() => {
    ann = sign_up("ann")
    wait(day)
    expect ann.delete("/me").status() == 403
    expect ann.call("DELETE", "/me", `{"password":"not her password"}`).status() == 403
    expect ann.call("DELETE", "/me", `{"password":"ann password"}`).status() == 204
  })
}

fn report_with_key(helper: TestClient, path: Str, number: Int) -> Reply {
  send_report(helper.with_header("idempotency-key", "key-{number}"), path, "too_wet")
}

// Each run has another fault: a crash, a power loss, a full disk or a failed sync.
test "whatever fails, an acknowledged report is kept and a retry doesn't count twice"
    with scenarios {
  with_studio((Studio { ann, hal, .. }) => {
    path = add_piece(ann, bowl(hours_old: 24))
    claim_a1(hal)
    replies = simulate(() => tasks.map_index(3, i => report_with_key(hal, path, i)))
    expect ann.get(path).int_at("postponements") >= replies.count(it => it.end is :status(200))

    expect tasks.map_index(3, i => report_with_key(hal, path, i).status()) == [200, 200, 200]
    expect ann.get(path).int_at("postponements") == 3
  })
}

// The shelves and the calendar belong to the whole studio, so they're set up just once.
fn with_busy_studio(scene: fn()) {
  with_studio((Studio { meg, hal, .. }) => {
    expect meg.patch("/calendar", `{"closed_weekdays":["tuesday"]}`).status() == 200
    claim_a1(hal)
    scene()
  })
}

// The searches below can't guess a password, so this shows them a request that works.
fn with_password_changed(person: TestClient) -> TestClient {
  password = "{person.name} password"
  as_user(person.name).with_login(change_password(person, password, password))
}

// Likewise, someone joins with this person's password and leaves, which a search can repeat as
// them.
fn leave_with_password_of(person: TestClient) {
  joined = anonymous().post("/join", "name=passer-by&password={person.name}+password", :form)
  expect leave(as_user(person.name).with_login(joined)).status() == 204
}

// A customer here is one member. Their pieces pass through each stage, so that the searches below
// can reach them all.
fn set_up_member(name: Str) -> Customer {
  (meg, helper) = (log_in("meg"), log_in("hal"))
  owner = with_password_changed(admit(meg, name, "member"))
  body = bowl(name: "bowl of {name}")
  (covered, spoiled, finished) =
    (add_piece(owner, body), add_piece(owner, body), add_piece(owner, body))
  _ = owner.post("{covered}/wrapped", "")
  _ = set_visit(owner, spoiled, "2027-03-03")
  _ = owner.delete("{spoiled}/visit")
  _ = set_visit(owner, covered, "2027-03-03")
  _ = send_report(owner, spoiled, "too_dry")
  _ = send_report(owner, finished, "just_right")
  _ = owner.post("{finished}/trimmed", "")
  _ = send_report(owner, finished, "fully_dry")
  still_wrapped = add_piece(owner, bowl(name: "bowl of {name}", wrapping: "tight"))
  _ = owner.post("{still_wrapped}/trimmed", "")
  _ = meg.post("/round", `{"shelves":["b2"]}`)
  _ = meg.post("/shelves", `{"name":"c3"}`)
  _ = meg.delete("/shelves/c3")
  leave_with_password_of(owner)

  spare = log_in(name)
  Customer {
    people: [owner],
    staff: [meg, helper],
    staff_only: [
      "/people/*",
      "/round",
      "/jobs",
      "/firing-list",
      "/pieces/:id/fired",
      "POST DELETE /shelves/*",
      "PUT /weather",
      "PATCH /calendar",
    ],
    leavers: [(spare, spare.new_request("POST", "/logout", ""))],
  }
}

test "each route keeps members' pieces apart" with scenarios {
  set_time_limit(5m)
  access_test.run(with_busy_studio, set_up_member)
}

// This fails if a generated request breaks a rule in state.stet, causes a panic or gets a 500.
test "no sequence of requests breaks a rule" (seed: request_search.Seed) with scenarios {
  set_time_limit(120s)
  request_search.run(with_busy_studio, seed, set_up_member)
}

test "no other member or stranger can tell that Ann has a piece" with scenarios {
  two_worlds.run(with_server, worlds => {
    meg = log_in("meg")
    _ = meg.post("/shelves", `{"name":"a1"}`)
    (ann, bo) = (admit(meg, "ann", "member"), with_password_changed(admit(meg, "bo", "member")))
    _ = worlds.secretly(
      owner: ann,
      outsiders: [bo, with_password_changed(sign_up("eve")), anonymous()],
      () => ann.post("/pieces", bowl()),
    )
  })
}

test "nor can they tell from her warnings, her covers or what she has reported" with scenarios {
  two_worlds.run(with_server, worlds => {
    meg = log_in("meg")
    _ = meg.post("/shelves", `{"name":"a1"}`)
    _ = meg.patch("/calendar", `{"closed_weekdays":["tuesday"]}`)
    (ann, bo) = (admit(meg, "ann", "member"), with_password_changed(admit(meg, "bo", "member")))
    _ = add_piece(bo, bowl(no_help))
    secret = worlds.secretly(owner: ann, outsiders: [bo, anonymous()], () => {
      path = add_piece(ann, bowl(wrapping_help, hours_old: 40))
      expect ann.post("{path}/wrapped", "").status() == 200
      reported = send_report(ann, path, "just_right")
      expect reported.text_at("warnings.0.reason") == "yours_to_trim"
      reported
    })

    expect bo.post("/pieces/{secret.text_at("id")}/unwrapped", "").status() == 404
  })
}
