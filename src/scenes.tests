// Helpers for tests that run the real server on a simulated network, disk and clock. A scene
// starts on Monday 2027-03-01, just after 09:00 UTC.
import json
import server/scenarios { Reply, TestClient, anonymous, as_user, checkpoint, move_clock }
import ./main
import ./moments { moment }

// Runs a scene on a new server, whose manager is Meg.
pub fn with_server(scene: fn()) {
  scenarios.run(main.main, settings: ["MANAGER_NAME=meg", "MANAGER_PASSWORD=meg password"], scene)
}

pub fn sign_up(name: Str) -> TestClient {
  as_user(name).with_login(anonymous().post("/join", "name={name}&password={name}+password", :form))
}

pub fn log_in(name: Str) -> TestClient {
  as_user(name)
    .with_login(anonymous().post("/login", "name={name}&password={name}+password", :form))
}

pub fn change_password(by: TestClient, password: Str, new_password: Str) -> Reply {
  body = json.object().put("password", password).put("new_password", new_password).finish()
  by.put("/me/password", body)
}

pub fn leave(person: TestClient) -> Reply {
  person.call("DELETE", "/me", json.object().put("password", "{person.name} password").finish())
}

pub fn path_of(person: TestClient) -> Text { "/people/{person.get("/me").text_at("id")}" }

pub fn give_role(by: TestClient, person: TestClient, role: Str) -> Reply {
  by.put("{path_of(person)}/role", "\{\"role\":\"{role}\"}")
}

// Signs someone up, and has the manager give them a role.
pub fn admit(manager: TestClient, name: Str, role: Str) -> TestClient {
  person = sign_up(name)
  expect give_role(manager, person, role).status() == 200
  person
}

// Meg manages it, Ann is a member and Hal is a helper. Its shelves are a1 and b2.
pub data Studio { meg: TestClient, ann: TestClient, hal: TestClient }

pub fn with_studio(scene: fn(Studio)) {
  with_server(() => {
    meg = log_in("meg")
    for shelf in [`{"name":"a1"}`, `{"name":"b2"}`] {
      expect meg.post("/shelves", shelf).status() == 201
    }

    scene(Studio { meg, ann: admit(meg, "ann", "member"), hal: admit(meg, "hal", "helper") })
  })
}

pub const all_help = `{"trimming":true,"wrapping":true}`
pub const trimming_help = `{"trimming":true}`
pub const wrapping_help = `{"wrapping":true}`
pub const no_help = `{}`

// Returns the body that registers a bowl. A field that's none is left to the server's default.
pub fn bowl(
  help: Str = all_help,
  name: Str = "bowl",
  shelf: Str = "a1",
  thickness_mm: Int = 6,
  clay: Text? = none,
  wrapping: Text? = none,
  hours_old: Int? = none,
  visit: Text? = none,
) -> Text {
  var body = json.object().text("name", name).text("shelf", shelf)
  body = body.put("thickness_mm", thickness_mm).raw("help", help)
  if clay is some(given) { body = body.put("clay", given) }
  if wrapping is some(given) { body = body.put("wrapping", given) }
  if hours_old is some(given) { body = body.put("hours_old", given) }
  if visit is some(given) { body = body.put("visit", given) }
  body.finish()
}

// Returns the new piece's path.
pub fn add_piece(member: TestClient, body: Str) -> Text {
  "/pieces/{member.post("/pieces", body).text_at("id")}"
}

pub fn claim_a1(helper: TestClient) {
  expect helper.post("/round", `{"shelves":["a1"]}`).status() == 200
}

pub fn set_visit(by: TestClient, path: Str, day: Str) -> Reply {
  by.put("{path}/visit", json.object().put("day", day).finish())
}

pub fn send_report(by: TestClient, path: Str, finding: Str) -> Reply {
  by.post("{path}/reports", "\{\"finding\":\"{finding}\"}")
}

// Returns the status and the error's code, as in "409 wrong_stage".
pub fn refusal(reply: Reply) -> Text { "{reply.status()} {reply.text_at("error")}" }

// Lets some time pass, and then has Hal claim a1 and report on the piece, which has to succeed.
pub fn Studio.finds(self, path: Str, finding: Str, after: Duration = 0s) -> Reply {
  move_clock(after)
  claim_a1(@hal)
  reply = send_report(@hal, path, finding)
  expect reply.status() == 200
  reply
}

// The time on the server's clock.
pub fn now() -> Moment { Moment.from_ms(checkpoint().at) }

// Returns the time in a field of the reply.
pub fn moment_at(reply: Reply, field: Str) -> Moment { moment(reply.text_at(field)) }
