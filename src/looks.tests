// What a too-wet report does to a look, and to the round that listed it. Dates are in March 2027,
// as march.tests sets them up.
import server/scenarios
import ./march { due, on_tuesday, wait_until, when }
import ./scenes { add_piece, bowl, claim_a1, no_help, send_report, wrapping_help, Studio }

with scenarios

test "a look that's reported too wet moves to at least two hours later, and leaves the round" {
  (mm, hour, minute, before, after) =
    each((3, 16, 30, "03 18:22", "03 18:30"), (4, 20, 0, "03 21:30", "03 22:45"))
  on_tuesday((Studio { ann, hal, .. }) => {
    wait_until(3, 9)
    path = add_piece(ann, bowl(wrapping_help, thickness_mm: mm))
    wait_until(3, hour, minute)
    claim_a1(hal)
    round = hal.get("/round")
    expect (round.text_at("jobs.items.0.task"), when(round, "jobs.items.0.due")) == ("look", before)

    wet = send_report(hal, path, "too_wet")
    expect due(wet, "look") == after and hal.get("/round").int_at("jobs.total") == 0
    expect (wet.int_at("postponements"), wet.int_at("failures")) == (1, 0)

    wait_until(3, hour + 1, minute)
    claim_a1(hal)
    expect when(hal.get("/round"), "jobs.items.0.due") == after
  })
}

test "its owner's report puts a look off too, and one that falls on a closed day waits" {
  on_tuesday((Studio { ann, .. }) => {
    wait_until(6, 20)
    path = add_piece(ann, bowl(no_help, thickness_mm: 1))
    wait_until(6, 22, 30)
    expect due(send_report(ann, path, "too_wet"), "look") == "09 00:00"
  })
}

test "a look after any other finding may still be just an hour later" {
  on_tuesday((Studio { ann, .. }) => {
    path = add_piece(ann, bowl(wrapping_help, thickness_mm: 1))
    expect due(send_report(ann, path, "just_right"), "look") == "02 13:00"
  })
}
