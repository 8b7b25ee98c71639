import tasks
import server/scenarios
import ./scenes { admit, log_in, give_role, sign_up, with_server }

with scenarios

test "someone who signs up is an applicant until a manager admits them" {
  with_server(() => {
    (meg, ann) = (log_in("meg"), sign_up("ann"))
    expect ann.get("/me").text_at("role") == "applicant"
    expect give_role(ann, ann, "member").status() == 403
    expect give_role(meg, ann, "member").text_at("role") == "member"
    expect ann.get("/me").text_at("role") == "member"
    expect meg.put("/people/nobody/role", `{"role":"member"}`).status() == 404
  })
}

test "only a manager lists people, a page at a time" {
  with_server(() => {
    meg = log_in("meg")
    expect admit(meg, "hal", "helper").get("/people").status() == 403

    first = meg.get("/people?limit=1")
    second = meg.get("/people?limit=1&from={first.text_at("next")}")
    expect (first.text_at("items.0.name"), second.text_at("items.0.name")) == ("meg", "hal")
    expect second.json_at("next") == "null"
  })
}

test "two managers who demote each other at once leave one manager" {
  with_server(() => {
    meg = log_in("meg")
    managers = [meg, admit(meg, "max", "manager")]
    expect give_role(meg, meg, "member").status() == 409

    _ = simulate(only: [], () => {
      tasks.map_index(2, i => give_role(managers[i], managers[1 - i], "member").status())
    })

    expect managers.count(person => person.get("/me").text_at("role") == "manager") == 1
  })
}

test "the only manager can't delete her account, until another has taken over" {
  with_server(() => {
    meg = log_in("meg")
    refused = meg.delete("/me")
    expect refused.status() == 409 and refused.text_at("error") == "own_role"

    expect give_role(admit(meg, "max", "manager"), meg, "member").status() == 200
    expect meg.delete("/me").status() == 204
    expect meg.get("/me").status() == 401
  })
}
