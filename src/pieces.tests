import server/scenarios { becomes_true }
import ./scenes { admit, bowl, leave, add_piece, sign_up, with_studio, Studio }

with scenarios

test "a member registers a piece, revises it and removes it" {
  with_studio((Studio { ann, .. }) => {
    path = add_piece(ann, bowl())
    expect ann.get("/pieces").text_at("items.0.owner") == "ann"

    revised = ann.patch(path, `{"shelf":"b2","help":{"trimming":false}}`)
    expect revised.text_at("shelf") == "b2"
    expect revised.json_at("help") == `{"trimming":false,"wrapping":true}`
    expect ann.patch(path, `{"shelf":"c3"}`).text_at("error") == "no_such_shelf"

    expect ann.delete(path).status() == 204
    expect ann.get(path).status() == 404
  })
}

test "a piece that makes no sense is refused, and so is an applicant's" {
  with_studio((Studio { ann, .. }) => {
    expect ann.post("/pieces", bowl().replace("a1", "c3")).text_at("error") == "no_such_shelf"
    expect ann.post("/pieces", bowl().replace(":6", ":0")).text_at("field") == "thickness_mm"
    expect ann.post("/pieces", bowl(more: `,"hours_old":-1`)).text_at("field") == "hours_old"
    expect sign_up("eve").post("/pieces", bowl()).status() == 403
  })
}

test "other members can't see a piece, helpers can't revise it, and a manager can remove it" {
  with_studio((Studio { meg, ann, hal }) => {
    (path, bo) = (add_piece(ann, bowl()), admit(meg, "bo", "member"))
    expect bo.get("/pieces").int_at("items.size") == 0
    expect [bo.get(path), bo.patch(path, "\{}"), bo.delete(path)].all(it => it.status() == 404)
    expect hal.get(path).status() == 200
    expect [hal.patch(path, "\{}"), hal.delete(path)].all(it => it.status() == 403)
    expect meg.delete(path).status() == 204
  })
}

test "a member's pieces leave with them, and nobody else's do" {
  with_studio((Studio { ann, hal, .. }) => {
    (hers, his) = (add_piece(ann, bowl()), add_piece(hal, bowl()))
    expect leave(ann).status() == 204
    expect becomes_true(1m, () => hal.get(hers).status() == 404)
    expect hal.get(his).status() == 200
  })
}
