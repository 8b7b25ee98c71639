// Pots that are still wrapped tight after trimming, on the running server. Dates are in March 2027,
// as march.tests sets them up.
import tasks
import server/scenarios { Reply }
import ./march { on_tuesday, wait_until, when }
import ./scenes { add_piece, admit, all_help, bowl, claim_a1, send_report, Studio }

with scenarios

fn tight_bowl(help: Str = all_help) -> Text { bowl(help, `,"wrapping":"tight","hours_old":200`) }

fn ready(piece: Reply) -> Text {
  "{when(piece, "forecast.ready.earliest")} to {when(piece, "forecast.ready.latest")}"
}

fn refusal(reply: Reply) -> Text { "{reply.status()} {reply.text_at("error")}" }

test "a helper needs the shelf to unwrap a trimmed bowl, which keeps the drying that it has" {
  on_tuesday((Studio { meg, ann, hal }) => {
    (path, bo) = (add_piece(ann, tight_bowl()), admit(meg, "bo", "member"))
    expect ann.post("{path}/trimmed", "").status() == 200

    wait_until(3, 18)
    claim_a1(hal)
    expect bo.post("{path}/unwrapped", "").status() == 404
    expect refusal(meg.post("{path}/unwrapped", "")) == "403 shelf_not_held"
    open = hal.post("{path}/unwrapped", "")
    expect open.status() == 200 and open.text_at("stage") == "trimmed"
    expect open.text_at("wrapping") == "open" and ready(open) == "05 19:00 to 11 19:00"
  })
}

test "if its owner and a helper unwrap a bowl at once, just one of them does" {
  on_tuesday((Studio { ann, hal, .. }) => {
    path = add_piece(ann, tight_bowl())
    claim_a1(hal)
    expect hal.post("{path}/trimmed", "").status() == 200
    statuses = simulate(only: [], () => {
      tasks.map_index(2, i => [ann, hal][i].post("{path}/unwrapped", "").status())
    })

    expect statuses.sorted() == [200, 409]
    expect ready(ann.get(path)) == "04 16:00 to 10 16:00"
  })
}

test "a tight bowl can't be unwrapped at any other stage" {
  on_tuesday((Studio { ann, hal, .. }) => {
    path = add_piece(ann, tight_bowl())
    claim_a1(hal)
    for finding in ["too_wet", "just_right", "too_dry", "fully_dry"] {
      if finding == "fully_dry" { expect ann.post("{path}/trimmed", "").status() == 200 }
      expect send_report(hal, path, finding).status() == 200
      expect refusal(hal.post("{path}/unwrapped", "")) == "409 not_wrapped"
    }

    expect hal.post("{path}/fired", "").status() == 200
    expect refusal(ann.post("{path}/unwrapped", "")) == "409 not_wrapped"
    expect ann.get(path).text_at("wrapping") == "tight"
  })
}
