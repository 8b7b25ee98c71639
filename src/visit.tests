// Visits, on the running server. Dates are in March 2027, as march.tests sets them up.
import tasks
import server/scenarios { Reply, kill, move_clock, start }
import ./march { due, march, on_tuesday, reasons, wait_until, when }
import ./scenes {
  add_piece, admit, all_help, bowl, claim_a1, moment_at, no_help, refusal, set_visit, wrapping_help,
  Studio,
}

with scenarios

fn visit_of(piece: Reply) -> Text { "{when(piece, "visit")} until {when(piece, "kept_until")}" }

// Returns when the piece's only wrapping job is due, and its deadline.
fn wrapping(piece: Reply) -> Text {
  last = "jobs.{piece.int_at("jobs.size") - 1}"
  "{due(piece, "wrap")} by {when(piece, "{last}.deadline")}"
}

// Has Hal claim the shelf, and then record that he trimmed, wrapped or unwrapped the piece.
fn Studio.has(self, work: Str, path: Str) -> Reply {
  claim_a1(@hal)
  @hal.post("{path}/{work}", "")
}

test "a visit is on an open day within four weeks, and a refusal changes nothing" {
  on_tuesday((Studio { ann, .. }) => {
    path = add_piece(ann, bowl(wrapping_help))
    expect visit_of(ann.get(path)) == "null until null"
    expect ann.delete("{path}/visit").status() == 204
    for day in [2, 30] {
      set = set_visit(ann, path, march(day))
      expect set.status() == 200 and set.text_at("visit") == march(day)
    }

    for day in [march(1), march(31), "soon", "2027-02-30", "0000-01-01", "9999-12-31"] {
      expect set_visit(ann, path, day).status() == 400
    }

    closed = set_visit(ann, path, march(7))
    expect closed.status() == 409 and closed.text_at("error") == "studio_closed"
    kill()
    start([])
    expect visit_of(ann.get(path)) == "30 until 31 00:00"

    expect ann.delete("{path}/visit").status() == 204
    expect ann.get(path).json_at("visit") == "null"
  })
}

test "only its owner sets or cancels a visit, and trimming ends it" {
  on_tuesday((Studio { meg, ann, hal }) => {
    path = add_piece(ann, bowl(wrapping_help, visit: march(9)))
    for (person, status) in [(hal, 403), (meg, 403), (admit(meg, "bo", "member"), 404)] {
      expect set_visit(person, path, march(10)).status() == status
      expect person.delete("{path}/visit").status() == status
    }

    expect ann.get(path).text_at("visit") == march(9)
    expect ann.post("{path}/trimmed", "").json_at("visit") == "null"
    late = set_visit(ann, path, march(9))
    expect late.status() == 409 and late.text_at("error") == "wrong_stage"
    expect ann.delete("{path}/visit").status() == 204
  })
}

test "a visit is refused for who asks, then for its day, and then for the piece's stage" {
  on_tuesday((Studio { meg, ann, hal }) => {
    path = add_piece(ann, bowl(wrapping_help))
    expect ann.post("{path}/trimmed", "").status() == 200
    expect set_visit(admit(meg, "bo", "member"), path, march(1)).status() == 404
    expect refusal(set_visit(hal, path, march(1))) == "403 not_owner"
    expect set_visit(ann, path, march(1)).status() == 400
    expect refusal(set_visit(ann, path, march(7))) == "409 studio_closed"
    expect refusal(set_visit(ann, path, march(9))) == "409 wrong_stage"
  })
}

test "a piece isn't registered if its visit is refused" {
  on_tuesday((Studio { ann, .. }) => {
    closed = ann.post("/pieces", bowl(wrapping_help, visit: march(7)))
    expect closed.status() == 409 and closed.text_at("error") == "studio_closed"
    expect [1, 31].all(
      day => ann.post("/pieces", bowl(wrapping_help, visit: march(day))).status() == 400
    )
    expect ann.get("/pieces").int_at("items.size") == 0
  })
}

test "today is the studio's, where it may already be Wednesday" {
  on_tuesday((Studio { meg, ann, .. }) => {
    expect meg.patch("/calendar", `{"time_zone":"Pacific/Auckland"}`).status() == 200
    path = add_piece(ann, bowl())
    expect [2, 3, 31].map(day => set_visit(ann, path, march(day)).status()) == [400, 200, 200]
  })
}

test "a kept piece is its owner's to trim, and helpers take over if she doesn't come" {
  on_tuesday(studio => {
    path = add_piece(studio.ann, bowl(hours_old: 24, visit: march(3)))
    ready = studio.finds(path, "just_right")
    expect visit_of(ready) == "03 until 04 00:00" and ready.json_at("help") == all_help
    expect reasons(ready) == "yours_to_trim" and due(ready, "trim") == ""
    refused = studio.has("trimmed", path)
    expect refused.status() == 403 and refused.text_at("error") == "help_not_wanted"
    expect studio.has("wrapped", path).status() == 200
    wait_until(3, 23)
    expect studio.has("trimmed", path).status() == 403

    wait_until(4, 10)
    missed = studio.ann.get(path)
    expect visit_of(missed) == "03 until null"
    expect missed.json_at("warnings") == `[{"reason":"visit_missed"}]`
    expect (due(missed, "trim"), due(missed, "unwrap")) == ("04 10:00", "04 10:00")
    trimmed = studio.has("trimmed", path)
    expect visit_of(trimmed) == "null until null" and reasons(trimmed) == ""
  })
}

test "a piece that's too dry isn't kept, so a helper can't get at it by reporting that" {
  on_tuesday(studio => {
    path = add_piece(studio.ann, bowl(hours_old: 24, visit: march(3)))
    expect visit_of(studio.finds(path, "too_dry")) == "03 until null"
    expect studio.has("trimmed", path).text_at("error") == "waits_for_owner"
    expect visit_of(studio.finds(path, "just_right")) == "03 until 04 00:00"
    expect studio.has("trimmed", path).text_at("error") == "help_not_wanted"

    wait_until(4, 0)
    expect reasons(studio.finds(path, "too_dry")) == "too_dry_to_trim visit_missed"
    expect reasons(set_visit(studio.ann, path, march(5))) == "too_dry_to_trim"
  })
}

test "the next open day counts for a closed one, and a second chance is a week after that" {
  on_tuesday((Studio { meg, ann, .. }) => {
    path = add_piece(ann, bowl(wrapping_help, visit: march(6)))
    holidays =
      `[{"first":"2027-03-16","last":"2027-03-16"},{"first":"2027-03-06","last":"2027-03-06"}]`
    expect meg.patch("/calendar", "\{\"holidays\":{holidays}}").status() == 200
    for (day, until) in [(2, "10 00:00"), (9, "10 00:00"), (10, "18 00:00"), (18, "null")] {
      wait_until(day, 13)
      expect visit_of(ann.get(path)) == "06 until {until}"
      expect ann.get(path).contains("visit_missed") == (day > 9)
    }
  })
}

test "a piece is kept until the studio's midnight, even after the clocks change" {
  on_tuesday((Studio { meg, ann, .. }) => {
    expect meg.patch("/calendar", `{"time_zone":"America/New_York"}`).status() == 200
    shown =
      [13, 16].map(day => visit_of(ann.post("/pieces", bowl(wrapping_help, visit: march(day)))))
    expect shown == ["13 until 14 05:00", "16 until 17 04:00"]
  })
}

test "if a visit and a helper's trimming race, just one of them happens" {
  on_tuesday((Studio { ann, hal, .. }) => {
    path = add_piece(ann, bowl())
    claim_a1(hal)
    statuses = simulate(only: [], () => tasks.map_index(2, i => {
      if i == 0 {
        set_visit(ann, path, march(9)).status()
      } else {
        hal.post("{path}/trimmed", "").status()
      }
    }))

    piece = ann.get(path)
    expect "{statuses} {piece.text_at("stage")} {visit_of(piece)}" is "[200, 403] wet 09 until 10 00:00"
      | "[409, 200] trimmed null until null"
  })
}

test "a bowl is wrapped in time to keep for a week, and stays so through a closure" {
  on_tuesday(studio => {
    (ann, path) = (studio.ann, add_piece(studio.ann, bowl(wrapping_help, visit: march(9))))
    fresh = ann.get(path)
    expect visit_of(fresh) == "09 until 10 00:00"
    expect wrapping(fresh) == "02 17:20 by 03 18:00" and reasons(fresh) == ""
    claim_a1(studio.hal)
    expect studio.hal.get("/round").int_at("jobs.total") == 0

    wait_until(2, 18)
    claim_a1(studio.hal)
    expect studio.hal.get("/round").text_at("jobs.items.0.task") == "wrap"
    wrapped = studio.has("wrapped", path)
    expect studio.hal.get("/round").int_at("jobs.total") == 0
    kill()
    start([])
    restarted = ann.get(path)
    wait_until(9, 10)
    for piece in [wrapped, restarted, ann.get(path)] {
      expect (due(piece, "wrap"), due(piece, "unwrap")) == ("", "10 00:00")
      expect when(piece, "forecast.too_dry.earliest") == "10 17:24" and reasons(piece) == ""
    }

    trimmed = ann.post("{path}/trimmed", "")
    expect visit_of(trimmed) == "null until null" and due(trimmed, "unwrap") == "09 10:00"
  })
}

test "a bowl that wasn't wrapped in time may not keep, unless it turns out to be slow" {
  on_tuesday(studio => {
    path = add_piece(studio.ann, bowl(wrapping_help, visit: march(9)))
    wait_until(3, 10)
    expect due(studio.ann.get(path), "wrap") == "03 10:00"
    warned = studio.ann.get("/warnings")
    expect "/pieces/{warned.text_at("items.0.id")}" == path
    expect warned.json_at("items.0.warnings") == `[{"reason":"may_not_keep"}]`

    slow = studio.finds(path, "too_wet")
    expect reasons(slow) == "" and due(slow, "wrap") == "03 10:00"
    expect studio.ann.get("/warnings").int_at("items.size") == 0
  })
}

test "wrapping follows the reports, and a bowl that's too dry no longer needs its cover" {
  on_tuesday(studio => {
    path = add_piece(studio.ann, bowl(wrapping_help, visit: march(5)))
    expect due(studio.ann.get(path), "wrap") == "03 04:00"
    wait_until(3, 10)
    expect due(studio.finds(path, "too_wet"), "wrap") == "03 19:33"
    wait_until(3, 18)
    expect due(studio.finds(path, "just_right"), "wrap") == "03 18:00"
    expect due(studio.has("wrapped", path), "unwrap") == "06 00:00"

    spoiled = studio.finds(path, "too_dry")
    expect visit_of(spoiled) == "05 until null" and due(spoiled, "unwrap") == "03 18:00"
  })
}

test "a cover that went on during the day of the visit stays, though the bowl would last without" {
  is_on_the_day = each(true, false)
  on_tuesday(studio => {
    wait_until(2, 17)
    move_clock(55m)
    path = add_piece(studio.ann, bowl(visit: march(3)))
    wait_until(2, 18)
    if not is_on_the_day { expect studio.ann.post("{path}/wrapped", "").status() == 200 }
    wait_until(3, 16)
    if is_on_the_day {
      expect due(studio.ann.get(path), "wrap") == "03 16:00"
      expect studio.has("wrapped", path).status() == 200
    }

    move_clock(6m)
    expect due(studio.ann.get(path), "unwrap")
      == if is_on_the_day { "04 00:00" } else { "03 16:06" }
  })
}

test "that day is the studio's, and has 23 hours when the clocks go forward" {
  on_tuesday((Studio { meg, ann, .. }) => {
    calendar = `{"time_zone":"America/New_York","closed_weekdays":[]}`
    expect meg.patch("/calendar", calendar).status() == 200
    wait_until(14, 4)
    move_clock(59m)
    (before, during) = (
      add_piece(ann, bowl(wrapping_help, visit: march(14))),
      add_piece(ann, bowl(wrapping_help, visit: march(14))),
    )
    expect ann.post("{before}/wrapped", "").status() == 200
    wait_until(14, 5)
    expect due(ann.post("{during}/wrapped", ""), "unwrap") == "15 04:00"
    expect due(ann.get(before), "unwrap") == "14 05:00"
  })
}

test "a wrapping time in a closure moves to its eve, and that cover comes off again after it" {
  on_tuesday(studio => {
    wait_until(6, 12)
    path = add_piece(studio.ann, bowl(wrapping_help, wrapping: "loose", visit: march(13)))
    expect due(studio.ann.get(path), "wrap") == "06 12:00"
    expect due(studio.has("wrapped", path), "unwrap") == "16 00:00"

    wait_until(9, 10)
    expect due(studio.ann.get(path), "unwrap") == "09 10:00"
    expect due(studio.has("unwrapped", path), "wrap") == "10 18:00"
    expect studio.ann.delete("{path}/visit").status() == 204
    expect due(studio.ann.get(path), "wrap") == "13 00:00"
  })
}

// Returns the path of a bowl for the 13th, which is made on Saturday at noon and wrapped as asked.
fn Studio.wraps_on_saturday(self, hour: Int, minute: Int) -> Text {
  wait_until(6, 12)
  path = add_piece(@ann, bowl(wrapping_help, visit: march(13)))
  expect due(@ann.get(path), "wrap") == "06 12:00"
  wait_until(6, hour, minute)
  expect @has("wrapped", path).status() == 200
  path
}

test "a cover stays on if the bowl would need wrapping again minutes later, and so it keeps" {
  on_tuesday(studio => {
    path = studio.wraps_on_saturday(17, 18)
    wait_until(9, 17)
    claim_a1(studio.hal)
    expect not studio.hal.get("/round").contains(`"unwrap"`)
    expect due(studio.ann.get(path), "unwrap") == "16 00:00"

    wait_until(10, 9)
    piece = studio.ann.get(path)
    expect piece.json_at("is_covered") == "true" and due(piece, "unwrap") == "16 00:00"
    expect not piece.contains("may_not_keep")
  })
}

test "a cover stays on if the wrapping time is two hours away, and not if it's a minute more" {
  (minute, unwrapping) = each((20, "16 00:00"), (19, "09 17:00"))
  on_tuesday(studio => {
    path = studio.wraps_on_saturday(15, minute)
    wait_until(9, 17)
    expect due(studio.ann.get(path), "unwrap") == unwrapping
    expect due(studio.has("unwrapped", path), "wrap") == "09 19:{(20 - minute).zero_pad(2)}"
  })
}

test "a closure's wrapping job is the one that's shown, if it's due sooner or as soon" {
  on_tuesday((Studio { ann, .. }) => {
    for (made_on, visit_on, expected) in [
      (5, 9, "06 00:00 by 07 00:00"),  // not 06 01:20
      (5, 10, "05 22:40 by 06 18:00"),
      (6, 9, "06 12:00 by 07 00:00"),  // a tie
    ] {
      wait_until(made_on, 12)
      expect wrapping(ann.post("/pieces", bowl(wrapping_help, visit: march(visit_on)))) == expected
    }
  })
}

test "a bowl that only its owner may trim is kept for one more week, and no longer" {
  on_tuesday(studio => {
    (ann, path) =
      (studio.ann, add_piece(studio.ann, bowl(wrapping_help, hours_old: 24, visit: march(3))))
    expect reasons(studio.finds(path, "just_right")) == "yours_to_trim"
    expect studio.has("wrapped", path).status() == 200

    wait_until(4, 10)
    again = ann.get(path)
    expect visit_of(again) == "03 until 11 00:00" and due(again, "unwrap") == "11 00:00"
    expect reasons(again) == "yours_to_trim wrapping_may_not_hold visit_missed may_not_keep"

    wait_until(11, 10)
    left = ann.get(path)
    expect visit_of(left) == "03 until null" and due(left, "unwrap") == "11 10:00"
    expect reasons(left) == "yours_to_trim visit_missed"
    expect ann.delete("{path}/visit").status() == 204
    expect reasons(ann.get(path)) == "yours_to_trim"
  })
}

test "an owner who wants no help is warned, unless her own wrapping will keep the bowl" {
  on_tuesday((Studio { meg, ann, .. }) => {
    path = add_piece(ann, bowl(no_help, visit: march(9)))
    expect reasons(ann.get(path)) == "may_not_keep" and due(ann.get(path), "wrap") == ""
    expect reasons(ann.patch(path, `{"wrapping":"tight"}`)) == "wrapping_may_not_hold"
    expect reasons(set_visit(ann, path, march(16))) == "wrapping_may_not_hold may_not_keep"

    expect visit_of(set_visit(ann, path, march(6))) == "06 until 07 00:00"
    _ = meg.patch("/calendar", `{"holidays":[{"first":"2027-03-06","last":"2027-03-06"}]}`)
    expect visit_of(ann.get(path)) == "06 until 10 00:00"
  })
}

test "the server saves times in whole milliseconds, as the proof about wrapping takes as given" {
  on_tuesday(studio => {
    path = add_piece(studio.ann, bowl(wrapping_help, visit: march(9)))
    move_clock(250us)
    saved = moment_at(studio.finds(path, "too_wet"), "last_report.at")
    expect saved.micros() % 1_000 == 0
  })
}
