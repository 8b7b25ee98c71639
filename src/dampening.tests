// What the running server expects of a new bowl, once others have come back from being too dry.
import server/scenarios { Reply, kill, move_clock, start }
import ./scenes { add_piece, bowl, moment_at, now, send_report, with_studio, Studio }

with scenarios

// The hours until the piece may be ready, and until it surely is. A reply takes under a second.
fn ready_after(piece: Reply) -> Text {
  hours = ["earliest", "latest"].map(end => {
    when = moment_at(piece, "forecast.ready.{end}")
    (F64((when - now() + 500ms) / 1s) / 3_600.0).to_fixed(2)
  })

  hours.join(" to ")
}

fn Studio.new_bowl(self) -> Text { ready_after(@ann.post("/pieces", bowl())) }

test "a dampened bowl gets its trimming job, and teaches a new one nothing" {
  with_studio(studio => {
    path = add_piece(studio.ann, bowl())
    _ = studio.finds(path, "too_dry", after: 45h)
    expect studio.new_bowl() == "15.00 to 35.25"

    _ = studio.finds(path, "too_wet", after: 1h)
    rescued = studio.finds(path, "just_right", after: 4h)
    expect (rescued.text_at("stage"), rescued.text_at("jobs.0.task")) == ("ready_to_trim", "trim")
    expect (rescued.int_at("postponements"), rescued.int_at("failures")) == (1, 1)
    expect studio.new_bowl() == "15.00 to 35.25"

    kill()
    start([])
    expect studio.new_bowl() == "15.00 to 35.25"
  })
}

test "twelve fast bowls teach the same, whether or not they're dampened" {
  is_dampened = each(false, true)
  with_studio(studio => {
    for _ in 0..12 {
      path = add_piece(studio.ann, bowl())
      _ = studio.finds(path, "too_dry", after: 20h)
      if is_dampened {
        _ = studio.finds(path, "too_wet", after: 2h)
        _ = studio.finds(path, "just_right", after: 6h)
      }
    }

    expect studio.new_bowl() == "9.60 to 12.38"
  })
}

test "a bowl that its owner dampened still may have been ready at once" {
  with_studio(studio => {
    path = add_piece(studio.ann, bowl())
    _ = studio.finds(path, "too_dry", after: 45h)
    move_clock(24h)
    expect send_report(studio.ann, path, "just_right").status() == 200

    _ = studio.finds(add_piece(studio.ann, bowl()), "too_wet", after: 25h)
    expect studio.new_bowl() == "15.00 to 35.25"
  })
}

test "a bowl teaches while it stays too dry, and nothing about firing once it's sent on" {
  with_studio(studio => {
    (ann, path) = (studio.ann, add_piece(studio.ann, bowl()))
    move_clock(45h)
    expect send_report(ann, path, "too_dry").status() == 200
    _ = studio.finds(path, "too_dry")
    expect studio.new_bowl() == "15.00 to 35.25"

    expect ann.post("{path}/trimmed", "").status() == 200
    confirmed = studio.finds(path, "fully_dry", after: 63h)
    expect studio.hal.get("/firing-list").text_at("items.0.id") == confirmed.text_at("id")
    expect ready_after(ann.post("{add_piece(ann, bowl())}/trimmed", "")) == "72.00 to 216.00"
  })
}
