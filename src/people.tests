import tasks
import server/scenarios { TestClient, becomes_true }
import ./scenes {
  add_piece, admit, bowl, leave, log_in, give_role, path_of, sign_up, with_server, with_studio,
  Studio,
}

with scenarios

test "someone who signs up is an applicant until a manager admits them" {
  with_server(() => {
    (meg, ann) = (log_in("meg"), sign_up("ann"))
    expect ann.get("/me").text_at("role") == "applicant"
    expect give_role(ann, ann, "member").status() == 403
    expect give_role(meg, ann, "member").text_at("role") == "member"
    expect ann.get("/me").text_at("role") == "member"
    expect meg.put("/people/nobody/role", `{"role":"member"}`).status() == 404
  })
}

test "only a manager lists people, a page at a time" {
  with_server(() => {
    meg = log_in("meg")
    expect admit(meg, "hal", "helper").get("/people").status() == 403

    first = meg.get("/people?limit=1")
    second = meg.get("/people?limit=1&from={first.text_at("next")}")
    expect (first.text_at("items.0.name"), second.text_at("items.0.name")) == ("meg", "hal")
    expect second.json_at("next") == "null"
  })
}

test "two managers who demote each other at once leave one manager" {
  with_server(() => {
    meg = log_in("meg")
    managers = [meg, admit(meg, "max", "manager")]
    expect give_role(meg, meg, "member").status() == 409

    _ = simulate(only: [], () => {
      tasks.map_index(2, i => give_role(managers[i], managers[1 - i], "member").status())
    })

    expect managers.count(person => person.get("/me").text_at("role") == "manager") == 1
  })
}

test "the only manager can't delete her account, until another has taken over" {
  with_server(() => {
    meg = log_in("meg")
    refused = leave(meg)
    expect refused.status() == 409 and refused.text_at("error") == "own_role"

    expect give_role(admit(meg, "max", "manager"), meg, "member").status() == 200
    expect leave(meg).status() == 204
    expect meg.get("/me").status() == 401
  })
}

type Departure = leave | step_down | demote_other

test "however two managers give up the role, in turn or at once, the studio keeps one" {
  (departures, is_at_once) = ([each(Departure.all), each(Departure.all)], each(false, true))
  with_server(() => {
    meg = log_in("meg")
    managers = [meg, admit(meg, "max", "manager")]
    roles = managers.map(person => "/people/{person.get("/me").text_at("id")}/role")
    if is_at_once {
      _ = simulate(
        only: [],
        () => tasks.map_index(2, i => depart(departures[i], i, managers, roles)),
      )
    } else {
      for i in 0..2 { _ = depart(departures[i], i, managers, roles) }
    }

    expect managers.any(person => person.get("/people").status() == 200)
  })
}

// Returns the status. `roles` has the path of each manager's role.
fn depart(how: Departure, who: Int, managers: [TestClient], roles: [Text]) -> Int {
  match how {
    :leave => leave(managers[who]).status()
    :step_down => managers[who].put(roles[who], `{"role":"member"}`).status()
    :demote_other => managers[who].put(roles[1 - who], `{"role":"member"}`).status()
  }
}

test "a manager removes an applicant, and nobody else can" {
  with_studio((Studio { meg, ann, hal }) => {
    (eve, bo) = (sign_up("eve"), sign_up("bo"))
    path = path_of(eve)
    expect meg.delete(path).status() == 204
    expect not meg.get("/people").contains(`"eve"`)
    expect eve.get("/me").status() == 401
    expect meg.delete(path).status() == 404

    for other in [hal, ann, bo] { expect other.delete(path_of(bo)).status() == 403 }
    expect hal.delete(path).status() == 403
    for person in [ann, hal, meg] {
      refused = meg.delete(path_of(person))
      expect refused.status() == 409 and refused.text_at("error") == "not_applicant"
    }

    expect meg.get("/people").int_at("items.size") == 4
  })
}

test "a member who's demoted and removed loses her bowl, as if she had left" {
  is_removed = each(false, true)
  with_studio((Studio { meg, ann, hal }) => {
    (hers, his) = (add_piece(ann, bowl()), add_piece(hal, bowl()))
    expect give_role(meg, ann, "applicant").status() == 200
    reply = if is_removed { meg.delete(path_of(ann)) } else { leave(ann) }
    expect reply.status() == 204
    expect becomes_true(10s, () => meg.get(hers).status() == 404)
    expect meg.get(his).status() == 200
    expect sign_up("ann").get("/me").text_at("role") == "applicant"
  })
}

test "an applicant who's admitted and removed at once gets just one of those" {
  with_server(() => {
    (meg, eve) = (log_in("meg"), sign_up("eve"))
    path = path_of(eve)
    statuses = simulate(only: [], () => {
      tasks.map_index(2, i => {
        if i == 0 { return meg.delete(path).status() }
        meg.put("{path}/role", `{"role":"member"}`).status()
      })
    })

    outcome = (statuses[0], statuses[1], eve.get("/me").status())
    expect outcome is (204, 404, 401) | (409, 200, 200)
  })
}
