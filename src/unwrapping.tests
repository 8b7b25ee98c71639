// Pots that are still wrapped tight after trimming, on the running server. Dates are in March 2027,
// as march.tests sets them up.
import tasks
import server/scenarios { Reply, TestClient, kill, start }
import ./march { due, on_tuesday, reasons, wait_until, when }
import ./scenes {
  add_piece, admit, bowl, claim_a1, refusal, send_report, trimming_help, wrapping_help, Studio,
}

with scenarios

fn ready(piece: Reply) -> Text {
  "{when(piece, "forecast.ready.earliest")} to {when(piece, "forecast.ready.latest")}"
}

// Returns the piece's own wrapping, its warnings, and when its unwrapping is due.
fn plastic(piece: Reply) -> (Text, Text, Text) {
  (piece.text_at("wrapping"), reasons(piece), due(piece, "unwrap"))
}

test "once a tight bowl is trimmed, its owner and the helpers are told until it's unwrapped" {
  on_tuesday((Studio { ann, hal, .. }) => {
    path = add_piece(ann, bowl(wrapping: "tight", hours_old: 200))
    claim_a1(hal)
    expect not ann.get(path).contains("still_wrapped") and due(ann.get(path), "unwrap") == ""
    expect refusal(hal.post("{path}/unwrapped", "")) == "409 not_wrapped"

    trimmed = hal.post("{path}/trimmed", "")
    expect when(trimmed, "forecast.ready.earliest") == "24 04:00"
    expect trimmed.json_at("is_covered") == "false"
    (warned, round) = (ann.get("/warnings"), hal.get("/round"))
    expect "/pieces/{warned.text_at("items.0.id")}" == path
    expect warned.json_at("items.0.warnings") == `[{"reason":"still_wrapped"}]`
    expect round.int_at("jobs.total") == 1 and round.text_at("jobs.items.0.task") == "unwrap"
    expect round.json_at("jobs.items.0.deadline") == "null"

    open = hal.post("{path}/unwrapped", "")
    expect open.status() == 200
    kill()
    start([])
    for piece in [open, ann.get(path)] {
      expect plastic(piece) == ("open", "", "") and ready(piece) == "04 16:00 to 10 16:00"
    }

    expect ann.get("/warnings").int_at("items.size") == 0
    expect hal.get("/round").int_at("jobs.total") == 0
    expect refusal(hal.post("{path}/unwrapped", "")) == "409 not_wrapped"
  })
}

test "a helper needs the shelf to unwrap a trimmed bowl, which keeps the drying that it has" {
  on_tuesday((Studio { meg, ann, hal }) => {
    (path, bo) =
      (add_piece(ann, bowl(wrapping: "tight", hours_old: 200)), admit(meg, "bo", "member"))
    expect ann.post("{path}/trimmed", "").status() == 200

    wait_until(3, 18)
    claim_a1(hal)
    expect bo.post("{path}/unwrapped", "").status() == 404
    expect refusal(meg.post("{path}/unwrapped", "")) == "403 shelf_not_held"
    open = hal.post("{path}/unwrapped", "")
    expect open.status() == 200 and open.text_at("stage") == "trimmed"
    expect open.text_at("wrapping") == "open" and ready(open) == "05 19:00 to 11 19:00"
  })
}

test "if its owner and a helper unwrap a bowl at once, just one of them does" {
  on_tuesday((Studio { ann, hal, .. }) => {
    path = add_piece(ann, bowl(wrapping: "tight", hours_old: 200))
    claim_a1(hal)
    expect hal.post("{path}/trimmed", "").status() == 200
    statuses = simulate(only: [], () => {
      tasks.map_index(2, i => [ann, hal][i].post("{path}/unwrapped", "").status())
    })

    expect statuses.sorted() == [200, 409]
    expect ready(ann.get(path)) == "04 16:00 to 10 16:00"
  })
}

test "a tight bowl can't be unwrapped at any other stage" {
  on_tuesday((Studio { ann, hal, .. }) => {
    path = add_piece(ann, bowl(wrapping: "tight", hours_old: 200))
    claim_a1(hal)
    for finding in ["too_wet", "just_right", "too_dry", "fully_dry"] {
      if finding == "fully_dry" { expect ann.post("{path}/trimmed", "").status() == 200 }
      expect send_report(hal, path, finding).status() == 200
      expect refusal(hal.post("{path}/unwrapped", "")) == "409 not_wrapped"
    }

    expect hal.post("{path}/fired", "").status() == 200
    expect refusal(ann.post("{path}/unwrapped", "")) == "409 not_wrapped"
    expect ann.get(path).text_at("wrapping") == "tight"
  })
}

test "unwrapping waits for an open day, and follows the wrapping that its owner chooses" {
  on_tuesday((Studio { ann, hal, .. }) => {
    path = add_piece(ann, bowl(wrapping: "tight", hours_old: 200))
    claim_a1(hal)
    expect hal.post("{path}/trimmed", "").status() == 200

    wait_until(7, 10)
    expect plastic(ann.get(path)) == ("tight", "still_wrapped", "09 00:00")
    expect plastic(ann.patch(path, `{"wrapping":"loose"}`)) == ("loose", "", "")
    expect refusal(ann.post("{path}/unwrapped", "")) == "409 not_wrapped"
    tight = ann.patch(path, `{"wrapping":"tight"}`)
    expect plastic(tight) == ("tight", "still_wrapped", "09 00:00")
    expect plastic(ann.post("{path}/unwrapped", "")) == ("open", "", "")
  })
}

test "a tight bowl on the firing list is left alone, until it's found too wet" {
  on_tuesday((Studio { ann, hal, .. }) => {
    path = add_piece(ann, bowl(wrapping: "tight", hours_old: 200))
    claim_a1(hal)
    expect hal.post("{path}/trimmed", "").status() == 200
    dry = send_report(hal, path, "fully_dry")
    expect plastic(dry) == ("tight", "", "") and dry.int_at("jobs.size") == 0
    expect hal.get("/firing-list").int_at("items.size") == 1
    expect refusal(hal.post("{path}/unwrapped", "")) == "409 not_wrapped"
    expect plastic(send_report(hal, path, "too_wet")) == ("tight", "still_wrapped", "02 12:00")
  })
}

test "a trimmed bowl's temporary cover comes off to leave its own loose wrapping" {
  on_tuesday((Studio { ann, hal, .. }) => {
    path = add_piece(ann, bowl(wrapping: "loose", hours_old: 50))
    claim_a1(hal)
    for work in ["wrapped", "trimmed", "unwrapped"] {
      piece = hal.post("{path}/{work}", "")
      expect piece.text_at("wrapping") == "loose" and not piece.contains("still_wrapped")
    }

    expect plastic(ann.get(path)) == ("loose", "", "")
  })
}

// Returns how many unwrapping jobs a helper has in his round, and how many the whole studio has.
fn unwrapping_jobs(helper: TestClient) -> List<Int> {
  ["/round", "/jobs"].map(list => helper.get(list).body.count(`"task":"unwrap"`))
}

test "helpers leave a still-wrapped bowl to its owner, unless she wants wrapping help now" {
  on_tuesday((Studio { meg, ann, hal }) => {
    path = add_piece(ann, bowl(trimming_help, wrapping: "tight", hours_old: 200))
    claim_a1(hal)
    expect refusal(hal.post("{path}/unwrapped", "")) == "409 not_wrapped"
    expect plastic(hal.post("{path}/trimmed", "")) == ("tight", "still_wrapped", "")
    expect unwrapping_jobs(hal) == [0, 0]
    for helper in [hal, meg] {
      expect refusal(helper.post("{path}/unwrapped", "")) == "403 help_not_wanted"
    }

    helped = ann.patch(path, `{"help":{"wrapping":true}}`)
    expect plastic(helped) == ("tight", "still_wrapped", "02 12:00")
    expect unwrapping_jobs(hal) == [1, 1]
    unhelped = ann.patch(path, `{"help":{"wrapping":false}}`)
    expect plastic(unhelped) == ("tight", "still_wrapped", "")
    expect plastic(ann.post("{path}/unwrapped", "")) == ("open", "", "")
  })
}

test "a temporary cover gets its job and comes off, though wrapping help is no longer wanted" {
  on_tuesday((Studio { ann, hal, .. }) => {
    path = add_piece(ann, bowl(wrapping_help, wrapping: "loose", hours_old: 50))
    claim_a1(hal)
    expect hal.post("{path}/wrapped", "").status() == 200
    expect ann.patch(path, `{"help":{"wrapping":false}}`).status() == 200
    expect plastic(ann.post("{path}/trimmed", "")) == ("loose", "", "02 12:00")
    uncovered = hal.post("{path}/unwrapped", "")
    expect uncovered.status() == 200 and plastic(uncovered) == ("loose", "", "")
  })
}

test "if a helper unwraps a bowl as its owner turns that help off, he's either first or refused" {
  on_tuesday((Studio { ann, hal, .. }) => {
    path = add_piece(ann, bowl(wrapping: "tight", hours_old: 200))
    claim_a1(hal)
    expect hal.post("{path}/trimmed", "").status() == 200
    replies = simulate(only: [], () => tasks.map_index(2, i => {
      if i == 0 { return hal.post("{path}/unwrapped", "") }
      ann.patch(path, `{"help":{"wrapping":false}}`)
    }))

    outcome = "{replies[0].status()} {replies[1].text_at("wrapping")}"
    expect outcome is "200 open" | "403 tight"
  })
}
