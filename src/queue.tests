import server/scenarios { move_clock, Reply, TestClient }
import ./march { on_tuesday }
import ./scenes {
  add_piece, admit, bowl, claim_a1, no_help, refusal, send_report, with_studio, wrapping_help,
  Studio,
}

with scenarios

// Returns the task and the piece's path for each job in the list at `field`.
fn jobs(reply: Reply, field: Str) -> List<(Text, Text)> {
  List.filled_by(reply.int_at("{field}.size"), i => {
    (reply.text_at("{field}.{i}.task"), "/pieces/{reply.text_at("{field}.{i}.piece")}")
  })
}

test "jobs are listed by when they're due, and overdue ones by deadline" {
  with_studio((Studio { ann, hal, .. }) => {
    fresh = add_piece(ann, bowl())
    due = add_piece(ann, bowl(hours_old: 24))
    urgent = add_piece(ann, bowl(shelf: "b2", hours_old: 28))
    expect jobs(hal.get("/jobs"), "items") == [("look", urgent), ("look", due), ("look", fresh)]

    first_on_a1 = hal.get("/jobs?shelf=a1&limit=1")
    expect jobs(first_on_a1, "items") == [("look", due)] and first_on_a1.int_at("total") == 2
    expect ann.get("/jobs").status() == 403
  })
}

test "a too-wet report takes a job out of this round, and it comes back in a later one" {
  with_studio((Studio { ann, hal, .. }) => {
    path = add_piece(ann, bowl(hours_old: 24))
    _ = add_piece(ann, bowl(shelf: "b2", hours_old: 24))
    claim_a1(hal)
    expect jobs(hal.get("/round"), "jobs.items") == [("look", path)]
    expect send_report(hal, path, "too_wet").int_at("failures") == 0
    expect hal.get("/round").int_at("jobs.total") == 0

    move_clock(12h)
    claim_a1(hal)
    expect jobs(hal.get("/round"), "jobs.items") == [("look", path)]
    _ = send_report(hal, path, "just_right")
    expect jobs(hal.get("/round"), "jobs.items") == [("trim", path)]
    _ = hal.post("{path}/trimmed", "")
    expect hal.get("/round").int_at("jobs.total") == 0
  })
}

test "a piece that's moved keeps its forecast, and its look goes to the new shelf's round" {
  on_tuesday((Studio { meg, ann, hal }) => {
    (ida, path) = (admit(meg, "ida", "helper"), add_piece(ann, bowl(wrapping_help, hours_old: 24)))
    claim_a1(hal)
    expect ida.post("/round", `{"shelves":["b2"]}`).status() == 200
    expect jobs(hal.get("/round"), "jobs.items") == [("look", path)]
    expect jobs(ida.get("/round"), "jobs.items") == []

    forecast = ann.get(path).json_at("forecast")
    expect ann.patch(path, `{"shelf":"b2"}`).json_at("forecast") == forecast
    expect jobs(hal.get("/round"), "jobs.items") == []
    expect jobs(ida.get("/round"), "jobs.items") == [("look", path)]
    expect refusal(send_report(hal, path, "too_wet")) == "403 shelf_not_held"
    expect send_report(ida, path, "too_wet").status() == 200
  })
}

test "a warning is shown to the piece's owner and to helpers" {
  with_studio((Studio { meg, ann, hal }) => {
    (path, _) = (add_piece(ann, bowl(no_help)), add_piece(ann, bowl()))
    claim_a1(hal)
    _ = send_report(hal, path, "just_right")
    for person in [ann, hal] {
      warned = person.get("/warnings")
      expect warned.int_at("items.size") == 1
      expect warned.text_at("items.0.warnings.0.reason") == "yours_to_trim"
    }

    expect admit(meg, "bo", "member").get("/warnings").int_at("items.size") == 0
  })
}

test "a piece is wrapped before a new closure, and unwrapped after it" {
  with_studio((Studio { meg, ann, hal }) => {
    (helped, unhelped) = (add_piece(ann, bowl()), add_piece(ann, bowl(no_help)))
    claim_a1(hal)
    expect hal.get("/round").int_at("jobs.total") == 0

    _ = meg.patch("/calendar", `{"holidays":[{"first":"2027-03-02","last":"2027-03-04"}]}`)
    expect jobs(hal.get("/round"), "jobs.items") == [("wrap", helped)]
    expect ann.get("/warnings").json_at("items.0.warnings")
      == `[{"reason":"wrap_it_yourself","closure":{"first_day":"2027-03-02","reopens_on":"2027-03-05"}}]`

    expect hal.post("{unhelped}/wrapped", "").text_at("error") == "help_not_wanted"
    expect hal.post("{helped}/unwrapped", "").text_at("error") == "not_wrapped"
    expect hal.post("{helped}/wrapped", "").json_at("is_covered") == "true"
    expect hal.post("{helped}/wrapped", "").text_at("error") == "wrapped"
    expect ann.post("{unhelped}/wrapped", "").text_at("error") == "help_not_wanted"
    expect ann.patch(unhelped, `{"wrapping":"tight"}`).status() == 200
    expect hal.get("/round").int_at("jobs.total") == 0
    expect ann.get("/warnings").int_at("items.size") == 0

    move_clock(4 * 24h)
    expect hal.post("{helped}/unwrapped", "").text_at("error") == "shelf_not_held"
    claim_a1(hal)
    expect jobs(hal.get("/round"), "jobs.items") == [("unwrap", helped)]
    expect hal.post("{helped}/unwrapped", "").json_at("is_covered") == "false"
  })
}

test "a covered piece keeps its unwrapping job once it's too dry or on the firing list" {
  with_studio((Studio { ann, hal, .. }) => {
    (spoiled, finished) = (add_piece(ann, bowl()), add_piece(ann, bowl()))
    claim_a1(hal)
    for path in [spoiled, finished] { expect hal.post("{path}/wrapped", "").status() == 200 }
    expect send_report(hal, spoiled, "too_dry").text_at("warnings.0.reason") == "too_dry_to_trim"
    _ = hal.post("{finished}/trimmed", "")
    expect send_report(hal, finished, "fully_dry").text_at("stage") == "ready_to_fire"
    expect jobs(hal.get("/round"), "jobs.items") == [("unwrap", spoiled), ("unwrap", finished)]

    expect hal.post("{spoiled}/unwrapped", "").int_at("jobs.size") == 0
    fired = hal.post("{finished}/fired", "")
    expect fired.json_at("is_covered") == "false" and fired.int_at("jobs.size") == 0
  })
}

test "a late round on Monday doesn't ask for Tuesday's wrapping, which it would then undo" {
  with_studio((Studio { meg, ann, hal }) => {
    _ = meg.patch("/calendar", `{"closed_weekdays":["wednesday"]}`)
    move_clock(13h + 30m)
    path = add_piece(ann, bowl())
    claim_a1(hal)
    expect jobs(hal.get("/round"), "jobs.items") == []
    expect jobs(hal.get("/jobs"), "items") == [("wrap", path), ("look", path)]

    move_clock(100m)
    expect jobs(hal.get("/round"), "jobs.items") == [("wrap", path)]
  })
}

// Returns the round's jobs to wrap and to unwrap.
fn cover_jobs(helper: TestClient) -> List<(Text, Text)> {
  jobs(helper.get("/round"), "jobs.items").filter(((task, _)) => task is "wrap" | "unwrap")
}

// Wednesday is closed in each calendar, and the second has just one open day between two closures.
test "at any hour, a round's wrapping and unwrapping can be finished, and put no piece at risk" {
  closed = each(`["wednesday"]`, `["wednesday","friday"]`, `["wednesday","thursday","friday"]`)
  with_studio((Studio { meg, ann, hal }) => {
    _ = meg.patch("/calendar", `{"closed_weekdays":` + closed + "}")
    var done = Set<Text>()
    move_clock(30m)
    for hour in 0..6 * 24 {
      if hour % 12 == 0 and hour < 36 { _ = add_piece(ann, bowl()) }
      claim_a1(hal)
      for (task, path) in cover_jobs(hal) {
        changed = hal.post(if task == "wrap" { "{path}/wrapped" } else { "{path}/unwrapped" }, "")
        expect changed.status() == 200 and not changed.contains("studio_already_closed")
        done.add(task)
      }

      expect cover_jobs(hal) == []
      move_clock(1h)
    }

    expect done == Set.of(["wrap", "unwrap"])
  })
}
