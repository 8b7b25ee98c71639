import tasks
import server/scenarios { TestClient }
import ./scenes { admit, log_in, give_role, sign_up, with_server }

with scenarios

test "someone who signs up is an applicant until a manager admits them" {
  with_server(() => {
    (meg, ann) = (log_in("meg"), sign_up("ann"))
    expect ann.get("/me").text_at("role") == "applicant"
    expect give_role(ann, ann, "member").status() == 403
    expect give_role(meg, ann, "member").text_at("role") == "member"
    expect ann.get("/me").text_at("role") == "member"
    expect meg.put("/people/nobody/role", `{"role":"member"}`).status() == 404
  })
}

test "only a manager lists people, a page at a time" {
  with_server(() => {
    meg = log_in("meg")
    expect admit(meg, "hal", "helper").get("/people").status() == 403

    first = meg.get("/people?limit=1")
    second = meg.get("/people?limit=1&from={first.text_at("next")}")
    expect (first.text_at("items.0.name"), second.text_at("items.0.name")) == ("meg", "hal")
    expect second.json_at("next") == "null"
  })
}

test "two managers who demote each other at once leave one manager" {
  with_server(() => {
    meg = log_in("meg")
    managers = [meg, admit(meg, "max", "manager")]
    expect give_role(meg, meg, "member").status() == 409

    _ = simulate(only: [], () => {
      tasks.map_index(2, i => give_role(managers[i], managers[1 - i], "member").status())
    })

    expect managers.count(person => person.get("/me").text_at("role") == "manager") == 1
  })
}

test "the only manager can't delete her account, until another has taken over" {
  with_server(() => {
    meg = log_in("meg")
    refused = meg.delete("/me")
    expect refused.status() == 409 and refused.text_at("error") == "own_role"

    expect give_role(admit(meg, "max", "manager"), meg, "member").status() == 200
    expect meg.delete("/me").status() == 204
    expect meg.get("/me").status() == 401
  })
}

type Departure = leave | step_down | demote_other

test "however two managers give up the role, in turn or at once, the studio keeps one" {
  (departures, is_at_once) = ([each(Departure.all), each(Departure.all)], each(false, true))
  with_server(() => {
    meg = log_in("meg")
    managers = [meg, admit(meg, "max", "manager")]
    roles = managers.map(person => "/people/{person.get("/me").text_at("id")}/role")
    if is_at_once {
      _ = simulate(
        only: [],
        () => tasks.map_index(2, i => depart(departures[i], i, managers, roles)),
      )
    } else {
      for i in 0..2 { _ = depart(departures[i], i, managers, roles) }
    }

    expect managers.any(person => person.get("/people").status() == 200)
  })
}

// Returns the status. `roles` has the path of each manager's role.
fn depart(how: Departure, who: Int, managers: [TestClient], roles: [Text]) -> Int {
  match how {
    :leave => managers[who].delete("/me").status()
    :step_down => managers[who].put(roles[who], `{"role":"member"}`).status()
    :demote_other => managers[who].put(roles[1 - who], `{"role":"member"}`).status()
  }
}
