import tasks
import server/scenarios { move_clock }
import ./scenes { add_piece, admit, bowl, claim_a1, with_studio, Studio }

with scenarios

test "a round takes all of its shelves or none, and frees them when it's finished" {
  with_studio((Studio { meg, ann, hal }) => {
    both = `{"shelves":["b2","a1"]}`
    expect ann.post("/round", both).status() == 403
    expect hal.post("/round", `{"shelves":[]}`).status() == 400
    expect hal.post("/round", `{"shelves":["b2","c3"]}`).text_at("error") == "no_such_shelf"

    claim_a1(hal)
    expect meg.post("/round", both).text_at("error") == "shelf_held"
    expect meg.get("/round").int_at("shelves.size") == 0
    expect meg.delete("/round").status() == 204
    expect ann.get("/shelves").text_at("items.0.held_by") == "hal"

    expect hal.delete("/round").status() == 204
    expect meg.post("/round", both).int_at("shelves.size") == 2
  })
}

test "a hold runs out two hours after it was last claimed" {
  with_studio((Studio { meg, hal, .. }) => {
    claim_a1(hal)
    move_clock(1h)
    claim_a1(hal)
    move_clock(119m)
    expect meg.post("/round", `{"shelves":["a1"]}`).status() == 409

    move_clock(1m)
    expect hal.get("/round").int_at("shelves.size") == 0
    claim_a1(meg)
  })
}

test "of three helpers who claim the same shelves at once, one gets them" {
  with_studio((Studio { meg, hal, .. }) => {
    helpers = [meg, hal, admit(meg, "ida", "helper")]
    orders = [`{"shelves":["a1","b2"]}`, `{"shelves":["b2","a1"]}`]
    statuses = simulate(only: [], () => {
      tasks.map_index(3, i => helpers[i].post("/round", orders[i % 2]).status())
    })

    expect statuses.sorted() == [200, 409, 409]
    for i, helper in helpers {
      expect helper.get("/round").int_at("shelves.size") == if statuses[i] == 200 { 2 } else { 0 }
    }
  })
}

test "a shelf can be removed once it's empty and in no round" {
  with_studio((Studio { meg, ann, hal }) => {
    path = add_piece(ann, bowl())
    expect meg.delete("/shelves/a1").status() == 409
    expect ann.delete(path).status() == 204

    claim_a1(hal)
    expect meg.delete("/shelves/a1").status() == 409
    expect hal.delete("/round").status() == 204
    expect meg.delete("/shelves/a1").status() == 204
    expect meg.delete("/shelves/a1").status() == 404
  })
}
