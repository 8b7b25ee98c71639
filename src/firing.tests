import tasks
import server/scenarios { day, move_clock, wait, TestClient }
import ./march { on_tuesday }
import ./scenes {
  add_piece, bowl, claim_a1, leave, send_report, wrapping_help, with_studio, Studio,
}

with scenarios

fn add_trimmed(member: TestClient) -> Text {
  path = add_piece(member, bowl())
  expect member.post("{path}/trimmed", "").status() == 200
  path
}

fn listed(helper: TestClient) -> List<Text> {
  reply = helper.get("/firing-list")
  List.filled_by(reply.int_at("items.size"), i => "/pieces/{reply.text_at("items.{i}.id")}")
}

test "neither time nor any other finding puts a piece on the firing list" {
  with_studio((Studio { ann, hal, .. }) => {
    (untrimmed, trimmed) = (add_piece(ann, bowl()), add_trimmed(ann))
    move_clock(day * 25)
    claim_a1(hal)
    expect send_report(hal, untrimmed, "fully_dry").text_at("error") == "wrong_stage"
    for finding in ["just_right", "too_dry"] {
      expect send_report(hal, untrimmed, finding).status() == 200
      expect send_report(hal, trimmed, finding).text_at("error") == "wrong_stage"
    }

    expect listed(hal).is_empty()
    expect hal.post("{trimmed}/fired", "").text_at("error") == "wrong_stage"
  })
}

test "pieces are listed as they're confirmed, until they're fired or found too wet" {
  with_studio((Studio { meg, ann, hal }) => {
    (first, second) = (add_trimmed(ann), add_trimmed(ann))
    claim_a1(hal)
    expect send_report(hal, second, "fully_dry").text_at("stage") == "ready_to_fire"
    move_clock(1m)
    expect send_report(ann, first, "fully_dry").text_at("last_report.by") == "ann"
    expect listed(meg) == [second, first]
    expect ann.get("/firing-list").status() == 403

    expect send_report(hal, first, "too_wet").text_at("stage") == "trimmed"
    expect ann.post("{second}/fired", "").status() == 403
    expect meg.post("{second}/fired", "").text_at("stage") == "fired"
    expect send_report(hal, second, "too_wet").text_at("error") == "wrong_stage"
    expect listed(meg).is_empty()
  })
}

test "a piece stays on the firing list once the helper who confirmed it has left" {
  on_tuesday((Studio { meg, ann, hal }) => {
    path = add_piece(ann, bowl(wrapping_help))
    expect ann.post("{path}/trimmed", "").status() == 200
    claim_a1(hal)
    expect send_report(hal, path, "fully_dry").status() == 200
    expect leave(hal).status() == 204
    wait(1m)  // What he leaves behind is deleted in the background.

    expect listed(meg) == [path]
    list = meg.get("/firing-list")
    expect list.text_at("items.0.owner") == "ann"
    expect list.text_at("items.0.last_report.finding") == "fully_dry"
    expect list.json_at("items.0.last_report.by") == "null"
    expect meg.post("{path}/fired", "").status() == 200
  })
}

test "if a piece is found too wet as it's loaded, only one of the two is accepted" {
  with_studio((Studio { ann, hal, .. }) => {
    path = add_trimmed(ann)
    expect send_report(ann, path, "fully_dry").status() == 200
    statuses = simulate(only: [], () => tasks.map_index(2, i => {
      if i == 0 {
        send_report(ann, path, "too_wet").status()
      } else {
        hal.post("{path}/fired", "").status()
      }
    }))

    expect statuses.sorted() == [200, 409]
  })
}
