import tasks
import server/scenarios { TestClient, move_clock }
import ./scenes {
  add_piece, admit, bowl, claim_a1, give_role, leave, path_of, send_report, with_studio, Studio,
}

with scenarios

test "a round takes all of its shelves or none, and frees them when it's finished" {
  with_studio((Studio { meg, ann, hal }) => {
    both = `{"shelves":["b2","a1"]}`
    expect ann.post("/round", both).status() == 403
    expect hal.post("/round", `{"shelves":[]}`).status() == 400
    expect hal.post("/round", `{"shelves":["b2","c3"]}`).text_at("error") == "no_such_shelf"

    claim_a1(hal)
    expect meg.post("/round", both).text_at("error") == "shelf_held"
    expect meg.get("/round").int_at("shelves.size") == 0
    expect meg.delete("/round").status() == 204
    expect ann.get("/shelves").text_at("items.0.held_by") == "hal"

    expect hal.delete("/round").status() == 204
    expect meg.post("/round", both).int_at("shelves.size") == 2
  })
}

test "a hold runs out two hours after it was last claimed" {
  with_studio((Studio { meg, hal, .. }) => {
    claim_a1(hal)
    move_clock(1h)
    claim_a1(hal)
    move_clock(119m)
    expect meg.post("/round", `{"shelves":["a1"]}`).status() == 409

    move_clock(1m)
    expect hal.get("/round").int_at("shelves.size") == 0
    claim_a1(meg)
  })
}

test "of three helpers who claim the same shelves at once, one gets them" {
  with_studio((Studio { meg, hal, .. }) => {
    helpers = [meg, hal, admit(meg, "ida", "helper")]
    orders = [`{"shelves":["a1","b2"]}`, `{"shelves":["b2","a1"]}`]
    statuses = simulate(only: [], () => {
      tasks.map_index(3, i => helpers[i].post("/round", orders[i % 2]).status())
    })

    expect statuses.sorted() == [200, 409, 409]
    for i, helper in helpers {
      expect helper.get("/round").int_at("shelves.size") == if statuses[i] == 200 { 2 } else { 0 }
    }
  })
}

test "a shelf can be removed once it's empty and in no round" {
  with_studio((Studio { meg, ann, hal }) => {
    path = add_piece(ann, bowl())
    expect meg.delete("/shelves/a1").status() == 409
    expect ann.delete(path).status() == 204

    claim_a1(hal)
    expect meg.delete("/shelves/a1").status() == 409
    expect hal.delete("/round").status() == 204
    expect meg.delete("/shelves/a1").status() == 204
    expect meg.delete("/shelves/a1").status() == 404
  })
}

test "a manager frees one shelf, and its helper keeps the other" {
  with_studio((Studio { meg, ann, hal }) => {
    (ida, path) = (admit(meg, "ida", "helper"), add_piece(ann, bowl()))
    expect hal.post("/round", `{"shelves":["a1","b2"]}`).status() == 200
    for other in [ida, hal, ann] { expect other.delete("/shelves/a1/hold").status() == 403 }
    refused = meg.post("/round", `{"shelves":["a1"]}`)
    expect refused.status() == 409 and refused.text_at("error") == "shelf_held"

    for _ in 0..2 { expect meg.delete("/shelves/a1/hold").status() == 204 }
    expect meg.delete("/shelves/c3/hold").status() == 404
    round = hal.get("/round")
    expect round.int_at("shelves.size") == 1 and round.text_at("shelves.0.name") == "b2"
    late = send_report(hal, path, "too_wet")
    expect late.status() == 403 and late.text_at("error") == "shelf_not_held"

    claim_a1(ida)
    expect ida.post("{path}/wrapped", "").json_at("is_covered") == "true"
    expect meg.delete("/shelves/a1/hold").status() == 204
    claim_a1(hal)
  })
}

test "of two helpers who claim a shelf as it's freed, at most one gets it" {
  with_studio((Studio { meg, hal, .. }) => {
    helpers = [admit(meg, "ida", "helper"), admit(meg, "jo", "helper")]
    claim_a1(hal)
    statuses = simulate(only: [], () => {
      tasks.map_index(3, i => {
        if i == 2 { return meg.delete("/shelves/a1/hold").status() }
        helpers[i].post("/round", `{"shelves":["a1"]}`).status()
      })
    })

    expect statuses.sorted() == [200, 204, 409] or statuses == [409, 409, 204]
    expect hal.get("/round").int_at("shelves.size") == 0
    for i, helper in helpers {
      expect helper.get("/round").int_at("shelves.size") == if statuses[i] == 200 { 1 } else { 0 }
    }
  })
}

test "a helper who's demoted or leaves loses their holds at once, and nobody else's" {
  with_studio((Studio { meg, hal, .. }) => {
    ida = admit(meg, "ida", "helper")
    for name in ["c3", "d4"] { _ = meg.post("/shelves", "\{\"name\":\"{name}\"}") }
    expect hal.post("/round", `{"shelves":["a1","c3"]}`).status() == 200
    expect ida.post("/round", `{"shelves":["b2","d4"]}`).status() == 200
    for role in ["manager", "helper"] { expect give_role(meg, hal, role).status() == 200 }
    expect holders(meg) == "hal ida hal ida"

    expect give_role(meg, hal, each("member", "applicant")).status() == 200
    expect holders(meg) == "- ida - ida"
    expect leave(ida).status() == 204
    expect holders(meg) == "- - - -"
    expect meg.post("/round", `{"shelves":["a1","b2"]}`).int_at("shelves.size") == 2
  })
}

// Returns the name of each shelf's holder, or "-" if it's free.
fn holders(member: TestClient) -> Text {
  shelves = member.get("/shelves")
  names = List.filled_by(shelves.int_at("items.size"), i => {
    if shelves.json_at("items.{i}.held_until") != "null" {
      return shelves.text_at("items.{i}.held_by")
    }

    expect shelves.json_at("items.{i}.held_by") == "null"
    "-"
  })

  names.join(" ")
}

test "a helper who claims a shelf as they're demoted or leave doesn't keep it" {
  is_leaving = each(false, true)
  with_studio((Studio { meg, hal, .. }) => {
    role = "{path_of(hal)}/role"
    statuses = simulate(only: [], () => {
      tasks.map_index(2, i => {
        if i == 0 { return hal.post("/round", `{"shelves":["a1"]}`).status() }
        if is_leaving { leave(hal).status() } else { meg.put(role, `{"role":"member"}`).status() }
      })
    })

    expect statuses[1] == if is_leaving { 204 } else { 200 }
    expect holders(meg) == "- -"
  })
}
