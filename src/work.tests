import tasks
import server/scenarios { move_clock, Reply }
import ./scenes {
  add_piece, admit, bowl, claim_a1, moment_at, send_report, with_studio, wrapping_help, Studio,
}

with scenarios

fn progress(piece: Reply) -> (Text, Int, Int) {
  (piece.text_at("stage"), piece.int_at("postponements"), piece.int_at("failures"))
}

test "too wet is a postponement, and only passing the window is a failure" {
  with_studio((Studio { ann, hal, .. }) => {
    path = add_piece(ann, bowl())
    claim_a1(hal)
    expect progress(send_report(hal, path, "too_wet")) == ("wet", 1, 0)
    expect progress(send_report(hal, path, "just_right")) == ("ready_to_trim", 1, 0)
    expect progress(send_report(hal, path, "too_dry")) == ("too_dry_to_trim", 1, 1)
    expect progress(send_report(hal, path, "too_dry")) == ("too_dry_to_trim", 1, 1)
    expect ann.get(path).text_at("last_report.by") == "hal"

    // Ann dampens it.
    expect progress(send_report(ann, path, "just_right")) == ("ready_to_trim", 1, 1)
    expect progress(hal.post("{path}/trimmed", "")) == ("trimmed", 1, 1)
    expect progress(send_report(hal, path, "too_wet")) == ("trimmed", 2, 1)
    expect hal.post("{path}/trimmed", "").text_at("error") == "wrong_stage"
  })
}

test "a helper needs the shelf to report, and the owner's wish to trim" {
  with_studio((Studio { meg, ann, hal }) => {
    path = add_piece(ann, bowl(wrapping_help))
    expect send_report(hal, path, "too_wet").text_at("error") == "shelf_not_held"
    claim_a1(hal)
    expect send_report(meg, path, "too_wet").text_at("error") == "shelf_not_held"
    expect send_report(admit(meg, "bo", "member"), path, "too_wet").status() == 404
    expect hal.post("{path}/trimmed", "").text_at("error") == "help_not_wanted"

    move_clock(2h)
    expect send_report(hal, path, "too_wet").text_at("error") == "shelf_not_held"
    expect ann.post("{path}/trimmed", "").text_at("stage") == "trimmed"
  })
}

test "a piece that's too dry waits for its owner, even if she asked for it to be trimmed" {
  with_studio((Studio { ann, hal, .. }) => {
    path = add_piece(ann, bowl())
    claim_a1(hal)
    expect send_report(hal, path, "too_dry").status() == 200
    refused = hal.post("{path}/trimmed", "")
    expect refused.status() == 403 and refused.text_at("error") == "waits_for_owner"
    expect ann.get("/warnings").text_at("items.0.warnings.0.reason") == "too_dry_to_trim"
    expect ann.post("{path}/trimmed", "").text_at("stage") == "trimmed"
  })
}

test "reports that arrive at once are all counted" {
  with_studio((Studio { ann, hal, .. }) => {
    path = add_piece(ann, bowl())
    claim_a1(hal)
    _ = simulate(only: [], () => {
      tasks.map_index(4, i => send_report([ann, hal][i % 2], path, "too_wet").status())
    })

    expect progress(ann.get(path)) == ("wet", 4, 0)
  })
}

// The hours between the earliest and the latest time at which the piece may be ready.
fn uncertainty(piece: Reply) -> Int {
  earliest = moment_at(piece, "forecast.ready.earliest")
  latest = moment_at(piece, "forecast.ready.latest")
  (latest - earliest + 1m) / 1h
}

test "a helper's report narrows the forecast for similar pieces, and an owner's only for theirs" {
  with_studio((Studio { ann, hal, .. }) => {
    paths = [bowl(), bowl(), bowl(clay: "porcelain"), bowl(thickness_mm: 12)].map(
      body => add_piece(ann, body)
    )
    expect paths.map(path => uncertainty(ann.get(path))) == [33, 33, 33, 66]

    move_clock(25h)
    _ = send_report(ann, paths[0], "too_wet")
    expect paths.map(path => uncertainty(ann.get(path))) == [23, 33, 33, 66]

    claim_a1(hal)
    _ = send_report(hal, paths[0], "too_wet")
    expect paths.map(path => uncertainty(ann.get(path))) == [23, 28, 33, 66]
  })
}

test "wrapping and weather stretch the forecast" {
  with_studio((Studio { ann, hal, .. }) => {
    path = add_piece(ann, bowl())
    expect uncertainty(ann.patch(path, `{"wrapping":"tight"}`)) == 330
    expect hal.put("/weather", `{"weather":"dry"}`).status() == 200
    expect uncertainty(ann.get(path)) == 220
    expect uncertainty(ann.post("/pieces", bowl(hours_old: 20))) == 18
    move_clock(20h)
    expect uncertainty(ann.post("/pieces", bowl(hours_old: 20))) == 12
  })
}
