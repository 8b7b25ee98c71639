// What the running server learns from one bowl for the next, when some bowls are slow.
import tasks
import server/scenarios { Reply, kill, move_clock, start }
import ./march { on_tuesday }
import ./moments { moment }
import ./scenes {
  add_piece, bowl, claim_a1, log_in, moment_at, now, send_report, with_studio, wrapping_help,
  Studio,
}

with scenarios

// How far off a time in the reply is, to the nearest minute.
fn time_until(reply: Reply, field: Str) -> Duration {
  (moment_at(reply, field) - now() + 30s) / 1m * 1m
}

fn earliest(piece: Reply) -> Duration { time_until(piece, "forecast.ready.earliest") }

data Followed { path: Text, looks: Int, stage: Text }

// Registers a bowl that needs this many hours, and makes each look a second after it falls due,
// until the bowl isn't too wet.
fn follow(hours: Int) -> Followed {
  hal = log_in("hal")  // A session wouldn't last for a whole term.
  var piece = hal.post("/pieces", bowl()), looks = 0
  (path, made) = ("/pieces/{piece.text_at("id")}", now())
  while piece.text_at("stage") == "wet" {
    move_clock(moment_at(piece, "jobs.0.due") + 1s - now())
    age = now() - made
    piece = send_report(
      hal,
      path,
      if age < hours * 1h {
        "too_wet"
      } else if age < hours * 2h {
        "just_right"
      } else {
        "too_dry"
      },
    )
    looks += 1
  }

  Followed { path, looks, stage: piece.text_at("stage") }
}

fn follow_all(needs: [Int]) -> List<Followed> { needs.map(hours => follow(hours)) }

fn count_lost(bowls: [Followed]) -> Int { bowls.count(it => it.stage != "ready_to_trim") }

test "a 6 mm bowl teaches those of 5 to 10 mm, and no others" {
  on_tuesday((Studio { ann, hal, .. }) => {
    path = add_piece(ann, bowl(wrapping_help, hours_old: 24))
    claim_a1(hal)
    expect send_report(hal, path, "too_wet").status() == 200
    for (mm, expected) in [(4, 10h), (5, 16h + 15m), (10, 32h + 30m), (11, 27h + 30m)] {
      expect earliest(ann.post("/pieces", bowl(wrapping_help, thickness_mm: mm))) == expected
    }
  })
}

test "one slow bowl doesn't delay the look at the next, even once the others are deleted" {
  is_deleted = each(false, true)
  with_studio(_ => {
    ordinary = follow_all([18; 20])
    if is_deleted {
      hal = log_in("hal")
      for followed in ordinary { expect hal.delete(followed.path).status() == 204 }
      kill()
      start([])
    }

    _ = follow(100)
    next = log_in("ann").post("/pieces", bowl())
    expect earliest(next) == 15h
    expect time_until(next, "jobs.0.due") == 18h + 45m
  })
}

test "one slow bowl doesn't cost the next its wrapping job" {
  with_studio(_ => {
    _ = follow_all([18; 20])
    _ = follow(100)
    expect log_in("meg").patch("/calendar", `{"closed_weekdays":["sunday"]}`).status() == 200
    saturday_morning = moment("2027-03-27T09:00:00Z")
    expect now() < saturday_morning
    move_clock(saturday_morning - now())

    next = log_in("ann").post("/pieces", bowl())
    expect next.text_at("jobs.1.task") == "wrap" and time_until(next, "jobs.1.due") == 0s
  })
}

test "a studio's first bowl may be the slow one" {
  with_studio(_ => { expect count_lost(follow_all([100, 18, 18])) == 0 })
}

test "reports on one bowl, however many, make the earliest at most half as late again" {
  with_studio((Studio { ann, hal, .. }) => {
    path = add_piece(ann, bowl(hours_old: 200))
    claim_a1(hal)
    for _ in 0..10 { expect send_report(hal, path, "too_wet").status() == 200 }
    expect earliest(ann.post("/pieces", bowl())) == 22h + 30m
  })
}

test "the limit on one bowl outlasts a restart, and reports that arrive at once" {
  with_studio((Studio { hal, .. }) => {
    path = add_piece(hal, bowl(hours_old: 200))
    for _ in 0..8 { expect send_report(hal, path, "too_wet").status() == 200 }
    kill()
    start([])
    statuses = simulate(only: [], () => {
      tasks.map_index(3, _ => send_report(hal, path, "too_wet").status())
    })

    expect statuses == [200, 200, 200]
    expect earliest(hal.post("/pieces", bowl())) == 22h + 30m
  })
}

test "a bowl that a helper found ready holds the earliest back, and one that its owner did doesn't" {
  (is_by_helper, expected) = each((true, 16h), (false, 22h + 30m))
  with_studio((Studio { ann, hal, .. }) => {
    claim_a1(hal)
    ready = add_piece(ann, bowl(hours_old: 32))
    _ = send_report(if is_by_helper { hal } else { ann }, ready, "just_right")
    slow = add_piece(ann, bowl(hours_old: 200))
    for _ in 0..10 { _ = send_report(hal, slow, "too_wet") }
    expect earliest(ann.post("/pieces", bowl())) == expected
  })
}

test "no bowl is lost in a term of varied ones" {
  with_studio(_ => {
    bowls = follow_all(List.filled_by(100, i => [20, 30, 45, 25, 60][i % 5]))
    expect count_lost(bowls) == 0
    expect bowls.sum(it => it.looks) < 300
  })
}

test "a studio whose clay is slow learns to look later" {
  with_studio(_ => {
    bowls = follow_all([60; 10])
    expect count_lost(bowls) == 0 and bowls[9].looks <= 2
  })
}

test "a studio whose clay becomes slow learns to look later" {
  with_studio(_ => {
    expect count_lost(follow_all([18; 20])) == 0
    bowls = follow_all([60; 30])
    expect count_lost(bowls) == 0 and bowls[29].looks <= 2
  })
}

test "a studio that expects bowls to be ready in seconds still learns from slow ones" {
  with_studio((Studio { ann, hal, .. }) => {
    claim_a1(hal)
    for _ in 0..40 {
      expect send_report(hal, add_piece(ann, bowl()), "too_dry").status() == 200
    }

    kill()
    start([])
    expect moment_at(ann.post("/pieces", bowl()), "forecast.ready.earliest") <= now() + 6s
    for _ in 0..100 {
      path = add_piece(ann, bowl(hours_old: 59))
      for finding in ["too_wet", "just_right"] {
        expect send_report(hal, path, finding).status() == 200
      }
    }

    expect 29h <= earliest(ann.post("/pieces", bowl())) <= 30h
  })
}

test "one slow bowl doesn't delay the firing of the next" {
  with_studio((Studio { ann, hal, .. }) => {
    claim_a1(hal)
    for _ in 0..20 {
      path = add_piece(ann, bowl(hours_old: 108))
      _ = hal.post("{path}/trimmed", "")
      expect send_report(hal, path, "fully_dry").status() == 200
    }

    slow = add_piece(ann, bowl(hours_old: 400))
    _ = hal.post("{slow}/trimmed", "")
    for _ in 0..10 {
      expect send_report(hal, slow, "too_wet").text_at("stage") == "trimmed"
    }

    expect earliest(hal.post("{add_piece(ann, bowl())}/trimmed", "")) == 72h
  })
}
