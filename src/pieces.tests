import server/scenarios { TestClient, becomes_true }
import ./march { on_tuesday }
import ./scenes {
  add_piece, admit, bowl, leave, refusal, send_report, sign_up, wrapping_help, with_studio, Studio,
}

with scenarios

test "a member registers a piece, revises it and removes it" {
  with_studio((Studio { ann, .. }) => {
    path = add_piece(ann, bowl())
    expect ann.get("/pieces").text_at("items.0.owner") == "ann"

    revised = ann.patch(path, `{"shelf":"b2","help":{"trimming":false}}`)
    expect revised.text_at("shelf") == "b2"
    expect revised.json_at("help") == `{"trimming":false,"wrapping":true}`
    expect ann.patch(path, `{"shelf":"c3"}`).text_at("error") == "no_such_shelf"

    expect ann.delete(path).status() == 204
    expect ann.get(path).status() == 404
  })
}

test "a piece that makes no sense is refused, and so is an applicant's" {
  with_studio((Studio { ann, .. }) => {
    expect ann.post("/pieces", bowl(shelf: "c3")).text_at("error") == "no_such_shelf"
    expect ann.post("/pieces", bowl(thickness_mm: 0)).text_at("field") == "thickness_mm"
    expect ann.post("/pieces", bowl(hours_old: -1)).text_at("field") == "hours_old"
    expect sign_up("eve").post("/pieces", bowl()).status() == 403
  })
}

test "other members can't see a piece, helpers can't revise it, and a manager can remove it" {
  with_studio((Studio { meg, ann, hal }) => {
    (path, bo) = (add_piece(ann, bowl()), admit(meg, "bo", "member"))
    expect bo.get("/pieces").int_at("items.size") == 0
    expect [bo.get(path), bo.patch(path, "\{}"), bo.delete(path)].all(it => it.status() == 404)
    expect hal.get(path).status() == 200
    expect [hal.patch(path, "\{}"), hal.delete(path)].all(it => it.status() == 403)
    expect meg.delete(path).status() == 204
  })
}

test "a member's pieces leave with them, and nobody else's do" {
  with_studio((Studio { ann, hal, .. }) => {
    (hers, his) = (add_piece(ann, bowl()), add_piece(hal, bowl()))
    expect leave(ann).status() == 204
    expect becomes_true(1m, () => hal.get(hers).status() == 404)
    expect hal.get(his).status() == 200
  })
}

// Has the owner trim and confirm a piece, and the helper fire it.
fn finish(path: Str, owner: TestClient, helper: TestClient) {
  expect owner.post("{path}/trimmed", "").status() == 200
  expect send_report(owner, path, "fully_dry").status() == 200
  expect helper.post("{path}/fired", "").status() == 200
}

test "a move to a full shelf changes nothing, and works once a piece there is fired" {
  on_tuesday((Studio { ann, hal, .. }) => {
    on_a1 = List.filled_by(200, _ => add_piece(ann, bowl(wrapping_help)))
    path = add_piece(ann, bowl(wrapping_help, shelf: "b2"))
    change = `{"shelf":"a1","name":"mug"}`
    refused = ann.patch(path, change)
    expect (refused.status(), refused.text_at("message")) == (409, "That shelf is full.")
    piece = ann.get(path)
    expect (piece.text_at("shelf"), piece.text_at("name")) == ("b2", "bowl")

    finish(on_a1[0], ann, hal)
    moved = ann.patch(path, change)
    expect (moved.status(), moved.text_at("shelf"), moved.text_at("name")) == (200, "a1", "mug")
  })
}

test "a fired piece doesn't stop its shelf's removal, and can still be renamed" {
  on_tuesday((Studio { meg, ann, hal }) => {
    path = add_piece(ann, bowl(wrapping_help))
    finish(path, ann, hal)
    expect meg.delete("/shelves/a1").status() == 204

    renamed = ann.patch(path, `{"name":"mug"}`)
    expect ["name", "shelf", "stage"].map(field => renamed.text_at(field)) == ["mug", "a1", "fired"]
    expect refusal(ann.post("/pieces", bowl(wrapping_help))) == "400 no_such_shelf"
  })
}

test "a piece is registered and trimmed just once for each idempotency key" {
  on_tuesday((Studio { ann, .. }) => {
    registering = ann.with_header("idempotency-key", "first")
    added = List.filled_by(2, _ => registering.post("/pieces", bowl(wrapping_help)))
    expect added.all(reply => reply.status() == 201)
    expect added[0].text_at("id") == added[1].text_at("id")
    expect ann.get("/pieces").int_at("items.size") == 1

    trimmed = "/pieces/{added[0].text_at("id")}/trimmed"
    trimming = ann.with_header("idempotency-key", "second")
    for _ in 0..2 { expect trimming.post(trimmed, "").status() == 200 }
    expect refusal(ann.post(trimmed, "")) == "409 wrong_stage"
  })
}
