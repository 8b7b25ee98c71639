// Compares a piece's whole plan with a model, as the weather, its wrapping, its visit and the
// calendar change. The model has no meter, and finds each time by walking hour by hour. It follows
// NOTES.md, except for how much drying to allow before a look, which it takes from plan.stet.
import json
import random
import time
import server/scenarios { Reply, move_clock }
import ./calendar { Calendar, Holiday, Weekday }
import ./course { Span }
import ./drying { Air, Drying, Weather, Wrapping }
import ./estimate { Finding, Range }
import ./job { ClosureDates, Job, Reason, Warning }
import ./moments { monday }
import ./outlook { Outlook }
import ./piece { Details, Help, Piece, Report, Stage }
import ./plan { Forecast, Plan }
import ./scenes { add_piece, bowl, moment_at, send_report, set_visit, with_studio, Studio }

// The model counts hours and days from `monday`.
fn at(hour: Int) -> Moment { monday + hour * 1h }

fn date_at(hour: Int) -> time.Date { time.date(at(hour)) }

// The seconds of drying in an hour.
table hourly(weather: Weather, wrapping: Wrapping) -> Int {
  :humid  | :open  => 2_160
  :humid  | :loose => 864
  :humid  | :tight => 216
  :normal | :open  => 3_600
  :normal | :loose => 1_440
  :normal | :tight => 360
  :dry    | :open  => 5_400
  :dry    | :loose => 2_160
  :dry    | :tight => 540
}

data Closed { starts: Int, ends: Int }

// The piece is covered before the hour `until`, and again from the hour `again`.
data Cover { until: Int, again: Int? = none }

type Model {
  thickness: Int,
  wrapping: Wrapping,
  help: Help,
  hour: Int,
  weather: Weather = :normal,
  closed_weekdays: List<Weekday> = [],
  holiday: List<Int> = [],
  covered_at: Int? = none,
  stage: Stage = :wet,
  low: Int = 1,  // the paces that its own reports allow
  high: Int = estimate.slowest_pace,
  rests_until: Int = 0,  // the hour before which its last report rules out a look
  visit: Int? = none,    // a day
  dried: Int = 0,
  changed_at: Int,  // when its wrapping or the weather last changed
  dried_at_change: Int = 0,
}

fn Model.is_trimmed(self) -> Bool { @stage is :trimmed | :ready_to_fire }

fn Model.is_still_wrapped(self) -> Bool { @stage is :trimmed and @wrapping is :tight }

fn Model.wait(edit self, hours: Int) {
  @dried += hours * hourly(@weather, if @covered_at is none { @wrapping } else { :tight })
  @hour += hours
}

fn Model.note_change(edit self) {
  @changed_at = @hour
  @dried_at_change = @dried
}

fn Model.report(edit self, finding: Finding) {
  seen = max(@dried / @thickness, 2)
  (low, high, stage) = match finding {
    :too_wet => (seen + 1, estimate.slowest_pace, if @is_trimmed() { Stage.trimmed } else { :wet })
    :just_right => (seen / 2 + 1, seen, Stage.ready_to_trim)
    :too_dry => (1, seen / 2, Stage.too_dry_to_trim)
    :fully_dry => (1, seen, Stage.ready_to_fire)
  }

  agrees = max(low, @low) <= min(high, @high)
  @low = if agrees { max(low, @low) } else { low }
  @high = if agrees { min(high, @high) } else { high }
  @stage = stage
  @rests_until = @hour + if finding is :too_wet { 2 } else { 1 }
}

fn Model.paces(self, similar: Range) -> (Int, Int) {
  if @low > similar.high { return (@low, min(@high, @low * 3 / 2)) }
  if @high < similar.low { return (max(@low, (@high * 2).ceil_div(3)), @high) }
  (max(@low, similar.low), min(@high, similar.high))
}

fn Model.time_of(self, pace: Int, cover: Cover) -> Moment {
  var hour = @changed_at, left = max(pace * @thickness - @dried_at_change, 0)
  loop {
    is_covered = hour < cover.until or cover.again is some(again) and hour >= again
    rate = hourly(@weather, if is_covered { :tight } else { @wrapping })
    if left < rate { return at(hour) + 1h * left / rate }
    left -= rate
    hour += 1
  }
}

fn Model.is_closed(self, day: Int) -> Bool {
  @closed_weekdays.has(Weekday.all[day.floor_mod(7)]) or @holiday.has(day)
}

fn Model.closures(self) -> List<Closed> {
  var closures = List<Closed>()
  for first in -30..=@hour / 24 + 366 {
    if not @is_closed(first) or @is_closed(first - 1) { continue }
    var reopens = first
    while @is_closed(reopens) { reopens += 1 }
    if @hour < reopens * 24 {
      closures.push(Closed { starts: first * 24, ends: reopens * 24 })
    }
  }

  closures
}

fn Model.next_open(self, wanted: Moment) -> Moment {
  var due = max(wanted, at(@hour))
  for closed in @closures() {
    if at(closed.starts) <= due < at(closed.ends) { due = at(closed.ends) }
  }

  due
}

// Returns the closure that the piece's cover stays on for.
fn Model.covered_for(self, low: Int) -> Closed? {
  covered_at = try @covered_at
  next = try @closures().first()
  eve = next.starts - 24
  is_at_risk = @time_of(2 * low, Cover { until: @hour }) < at(next.ends + 12)
  is_needed = @hour >= eve and not @is_trimmed() and (covered_at >= eve or is_at_risk)
  if @hour >= next.starts or is_needed { next } else { none }
}

fn Model.first_open(self, day: Int) -> Int {
  if @is_closed(day) { @first_open(day + 1) } else { day }
}

fn Model.is_missed(self) -> Bool { @visit is some(day) and @first_open(day) < @hour / 24 }

// Returns the hour until which the piece is kept.
fn Model.kept_until(self) -> Int? {
  var day = @first_open(try @visit)
  if @is_missed() and not @help.trimming { day = @first_open(day + 7) }
  if @hour / 24 <= day and @stage is :wet | :ready_to_trim { (day + 1) * 24 } else { none }
}

fn Model.is_at_risk(self, low: Int) -> Bool {
  @kept_until() is some(until)
    and @dried + (until - @hour) * hourly(@weather, @wrapping) > 2 * low * @thickness
}

// Returns the last moment at which a cover would still keep a piece that's at risk.
fn Model.last_chance(self, low: Int) -> Moment? {
  (bare, tight) = (hourly(@weather, @wrapping), hourly(@weather, :tight))
  var hour = @hour, spare = 2 * low * @thickness - @dried - (try @kept_until() - @hour) * tight
  if spare < 0 or bare == tight { return none }
  while spare >= bare - tight {
    spare -= bare - tight
    hour += 1
  }

  at(hour) + 1h * spare / (bare - tight)
}

fn Model.wrapping_time(self, low: Int) -> Moment? {
  if not @is_at_risk(low) or @wrapping is :tight { return none }
  if @stage is :ready_to_trim { return at(@hour) }
  wanted = (@last_chance(low) else return at(@hour)) - 8h
  var day = (wanted - monday).micros().floor_div(24h.micros())
  if not @is_closed(day) { return max(wanted, at(@hour)) }
  while @is_closed(day) { day -= 1 }
  at(max(day * 24, @hour))
}

// Returns the hour at which a cover that's needed comes off.
fn Model.needed_until(self, low: Int) -> Int? {
  is_wrapped_soon = @wrapping_time(low) is some(wanted) and wanted <= at(@hour + 2)
  if @covered_at is some(covered)
      and @kept_until() is some(until)
      and (@stage is :ready_to_trim or is_wrapped_soon or covered >= until - 24) {
    return @first_open(until / 24) * 24
  }

  @covered_for(low)?.ends
}

fn Model.keep(self, edit plan: Plan, deadline: Moment, low: Int) {
  if not @is_at_risk(low) { return }
  var covered_from = @covered_at.map(_ => at(@hour))
  if @covered_at is none and @help.wrapping and @wrapping_time(low) is some(wanted) {
    job = Job { task: :wrap, due: @next_open(wanted), deadline }
    if plan.jobs.size == 1 { plan.jobs.push(job) }
    if job.due < plan.jobs[1].due { plan.jobs[1] = job }
    covered_from = plan.jobs[1].due
  }

  if covered_from is some(from) and @last_chance(low) is some(last) and from <= last { return }
  plan.warnings.push(Warning { reason: :may_not_keep })
}

fn Model.plan(self, similar: Range) -> Plan {
  (low, high) = @paces(similar)
  held = @needed_until(low)
  cover = Cover {
    until: if held is some(hour) { hour + 12 } else if @covered_at is none { 0 } else { @hour },
  }

  too_dry = Span { earliest: @time_of(2 * low, cover), latest: @time_of(2 * high, cover) }
  deadline = if @is_trimmed() { none } else { some(too_dry.earliest) }
  rested = at(@rests_until)

  var plan = Plan { kept_until: @kept_until().map(hour => at(hour)) }
  match @stage {
    :wet | :trimmed => {
      likeliest = max(min(high, low * 3 / 2), @low * 3 / 2)
      in_time = max(2 * low - 16 * hourly(@weather, @wrapping) / @thickness, low * 5 / 4)
      due = @next_open(max(@time_of(min(likeliest, in_time), cover), rested))
      plan.jobs.push(Job { task: :look, due, deadline })
    }
    :ready_to_trim if @help.trimming and @kept_until() is none => {
      plan.jobs.push(Job { task: :trim, due: @next_open(at(@hour)), deadline })
    }
    :ready_to_trim => {
      plan.jobs.push(Job {
        task: :look,
        due: @next_open(max(too_dry.latest, rested)),
        deadline: none,
      })

      plan.warnings.push(Warning { reason: :yours_to_trim })
    }
    :too_dry_to_trim => plan.warnings.push(Warning { reason: :too_dry_to_trim })
    :ready_to_fire | :fired => {}
  }

  if @covered_at is not none {
    plan.jobs.push(Job { task: :unwrap, due: at(held else @hour), deadline: none })
  }

  if @is_still_wrapped() {
    if @help.wrapping {
      plan.jobs.push(Job { task: :unwrap, due: @next_open(at(@hour)), deadline: none })
    }

    plan.warnings.push(Warning { reason: :still_wrapped })
  }

  if @stage is :wet | :ready_to_trim { @protect(edit plan, too_dry, low, cover) }
  if @is_missed() { plan.warnings.push(Warning { reason: :visit_missed }) }
  @keep(edit plan, too_dry.earliest, low)
  if @stage is :too_dry_to_trim | :ready_to_fire { return plan }
  plan.forecast = Forecast {
    step: if @is_trimmed() { :firing } else { :trimming },
    ready: Span { earliest: @time_of(low, cover), latest: @time_of(high, cover) },
    too_dry: if @is_trimmed() { none } else { too_dry },
  }

  plan
}

fn Model.protect(self, edit plan: Plan, too_dry: Span, low: Int, cover: Cover) {
  for closed in @closures() {
    (eve, noon) = (closed.starts - 24, at(closed.ends + 12))
    if too_dry.earliest >= noon or too_dry.latest < at(closed.starts) and @hour < eve { continue }

    var reason: Reason? = none
    if @wrapping is :tight or cover.until > max(closed.starts, @hour) {
      reason = :wrapping_may_not_hold
    } else if @hour >= closed.starts {
      reason = :studio_already_closed
    } else if not @help.wrapping {
      reason = :wrap_it_yourself
    } else {
      due = max(eve, @hour)
      plan.jobs.push(Job { task: :wrap, due: at(due), deadline: at(closed.starts) })
      is_too_soon_to_tell = @hour < eve and too_dry.earliest < at(eve)
      if not is_too_soon_to_tell and @time_of(2 * low, Cover { ..cover, again: due }) < noon {
        reason = :wrapping_may_not_hold
      }
    }

    dates = ClosureDates { first_day: date_at(closed.starts), reopens_on: date_at(closed.ends) }
    if reason is some(why) { plan.warnings.push(Warning { reason: why, closure: dates }) }
    return
  }
}

type Event =
  | wait(Int)
  | weather(Weather)
  | rewrap(Wrapping)
  | ask_for(Help)
  | cover
  | unwrap
  | report(Finding)
  | trim
  | visit(Int)
  | cancel_visit
  | close(weekdays: List<Weekday>, holiday: List<Int>)

fn Model.allows(self, event: Event) -> Bool {
  match event {
    :cover =>
      @help.wrapping and not @is_trimmed() and @covered_at is none and @wrapping is not :tight
    :unwrap => @covered_at is not none or @is_still_wrapped()
    :report(:fully_dry) => @stage is :trimmed
    :report(:just_right | :too_dry) | :trim | :visit(_) => not @is_trimmed()
    else => true
  }
}

fn Model.apply(edit self, event: Event) {
  match event {
    :wait(hours) => @wait(hours)
    :weather(weather) => {
      @weather = weather
      @note_change()
    }
    :rewrap(wrapping) => if wrapping != @wrapping {
      @wrapping = wrapping
      @covered_at = none
      @note_change()
    }
    :ask_for(help) => @help = help
    :cover | :unwrap => {
      if event is :unwrap and @is_still_wrapped() { @wrapping = :open }
      @covered_at = if event is :cover { @hour } else { none }
      @note_change()
    }
    :report(finding) => @report(finding)
    :trim => {
      @stage = :trimmed
      @low = 1
      @high = estimate.slowest_pace
      @visit = none
    }
    :visit(day) => @visit = day
    :cancel_visit => @visit = none
    :close(weekdays, holiday) => {
      @closed_weekdays = weekdays
      @holiday = holiday
    }
  }
}

fn calendar_of(closed_weekdays: [Weekday], holiday: [Int]) -> Calendar {
  holidays = holiday.map(day => Holiday { first: date_at(day * 24), last: date_at(day * 24) })
  Calendar { closed_weekdays, holidays }
}

type Real { piece: Piece, air: Air, calendar: Calendar = Calendar {} }

fn Real.apply(edit self, event: Event, now: Moment) {
  match event {
    :wait(_) => {}
    :weather(weather) => @air = @air.with_weather(weather, now)
    :rewrap(wrapping) => @piece.revise(Details { ..@piece.details, wrapping }, @air, now)
    :ask_for(help) => @piece.revise(Details { ..@piece.details, help }, @air, now)
    :cover => @piece.cover(@air, now)
    :unwrap => @piece.unwrap(@air, now)
    :report(finding) => _ = @piece.record(Report { finding, by: "hal", at: now }, @air, 1)
    :trim => @piece.mark_trimmed()
    :visit(day) => @piece.set_visit(date_at(day * 24))
    :cancel_visit => @piece.cancel_visit()
    :close(weekdays, holiday) => @calendar = calendar_of(weekdays, holiday)
  }
}

fn draw_calendar(edit rng: random.Rng, today: Int) -> Event {
  always_open = rng.below(7)
  var weekdays = List<Weekday>()
  for day, weekday in Weekday.all {
    if day != always_open and rng.below(3) == 0 { weekdays.push(weekday) }
  }

  first = today - 2 + rng.below(8)
  :close(weekdays, List.filled_by([0, 0, 1, 14][rng.below(4)], day => first + day))
}

fn draw_event(edit rng: random.Rng, today: Int) -> Event {
  match rng.below(40) {
    0..=13 => :wait(1 + rng.below(12))
    14 => :wait(rng.below(100))
    15..=19 => :weather(Weather.all[rng.below(3)])
    20..=22 => :rewrap([Wrapping.open, :open, :loose, :tight][rng.below(4)])
    23..=24 => :ask_for(Help { trimming: rng.below(2) == 0, wrapping: rng.below(4) > 0 })
    25..=29 => :cover
    30..=31 => :unwrap
    32..=36 => :report([Finding.too_wet, :too_wet, :just_right, :too_dry, :fully_dry][rng.below(5)])
    37 => :trim
    else => draw_calendar(edit rng, today)
  }
}

fn draw_visit(edit rng: random.Rng, today: Int) -> Event {
  if rng.below(8) == 0 { return :cancel_visit }
  :visit(today + rng.below([2, 5, 9, 29][rng.below(4)]))
}

// A visit's wrapping time is worked out from a forecast that's already rounded, so it may be a
// microsecond from the model's.
fn with_rounding_of(actual: Plan, take expected: Plan) -> Plan {
  for edit job in expected.jobs {
    if job.task is not :wrap or expected.kept_until is none { continue }
    if actual.jobs.last()?.due is some(due) and (due - job.due).abs() <= 1us { job.due = due }
  }

  expected
}

test "a piece's forecast, jobs and warnings are the model's, to the microsecond" (seed: u32) {
  var rng = random.new(seed)
  for life in 0..8 {
    has_visits = life >= 4
    (hour, age, percent) = (rng.below(7 * 24), rng.below(30), 50 + rng.below(150))
    (weather, wrapping) = (Weather.all[rng.below(3)], Wrapping.all[rng.below(3)])
    thickness = [1, 3, 6, 6, 7, 12, 25, 100][rng.below(8)]
    help = Help { trimming: true, wrapping: true }
    dried = age * hourly(weather, wrapping)
    var model = Model {
      thickness,
      wrapping,
      help,
      hour,
      weather,
      dried,
      changed_at: hour,
      dried_at_change: dried,
    }

    air = Air {}.with_weather(weather, monday)
    details = Details { name: "pot", shelf: "a1", wrapping, help }
    drying = Drying.start(wrapping, age * 1h, air, at(hour))
    var real = Real { piece: Piece("ann", details, :stoneware, thickness, drying), air }
    for turn in 0..40 {
      today = model.hour / 24
      event = if turn == 0 {
        draw_calendar(edit rng, today)
      } else if has_visits and (turn == 1 or rng.below(12) == 0) {
        draw_visit(edit rng, today)
      } else {
        draw_event(edit rng, today)
      }

      if not model.allows(event) { continue }
      model.apply(event)
      now = at(model.hour)
      real.apply(event, now)

      guess = real.piece.stage.step.first_guess()
      similar = Range { low: guess.low * percent / 100, high: guess.high * percent / 100 }
      (closures, days) = (real.calendar.closures(now), real.calendar.days())
      outlook = Outlook { now, air: real.air, closures, days }
      actual = plan.plan_for(real.piece, similar, outlook)
      expect actual == with_rounding_of(actual, model.plan(similar))
    }
  }
}

fn send(event: Event, path: Str, studio: Studio) -> Reply {
  Studio { meg, ann, hal } = studio
  match event {
    :wait(_) => ann.get(path)
    :weather(weather) => hal.put("/weather", json.object().put("weather", weather).finish())
    :rewrap(wrapping) => ann.patch(path, json.object().put("wrapping", wrapping).finish())
    :ask_for(help) => ann.patch(path, json.object().put("help", help).finish())
    :cover => ann.post("{path}/wrapped", "")
    :unwrap => ann.post("{path}/unwrapped", "")
    :report(finding) => send_report(ann, path, finding.name)
    :trim => ann.post("{path}/trimmed", "")
    :visit(day) => set_visit(ann, path, "{date_at(day * 24)}")
    :cancel_visit => ann.delete("{path}/visit")
    :close(weekdays, holiday) => meg.patch("/calendar", json.encode(calendar_of(weekdays, holiday)))
  }
}

// Each request takes a few milliseconds, which the model leaves out.
fn expect_time(reply: Reply, field: Str, expected: Moment?) {
  wanted = expected else {
    expect reply.json_at(field) == "null"
    return
  }

  expect (moment_at(reply, field) - wanted).abs() < 2s
}

fn expect_plan(reply: Reply, expected: Plan) {
  expect reply.json_at("warnings") == json.encode(expected.warnings)
  expect reply.int_at("jobs.size") == expected.jobs.size
  for i, job in expected.jobs {
    expect reply.text_at("jobs.{i}.task") == job.task.name
    expect_time(reply, "jobs.{i}.due", job.due)
    expect_time(reply, "jobs.{i}.deadline", job.deadline)
  }

  forecast = expected.forecast else return expect_time(reply, "forecast", none)
  expect_time(reply, "forecast.ready.earliest", forecast.ready.earliest)
  expect_time(reply, "forecast.ready.latest", forecast.ready.latest)
  too_dry = forecast.too_dry else return expect_time(reply, "forecast.too_dry", none)
  expect_time(reply, "forecast.too_dry.earliest", too_dry.earliest)
  expect_time(reply, "forecast.too_dry.latest", too_dry.latest)
}

// Each change comes after some drying in other weather, so a route that forgot that would show.
const fortnight: List<Event> = [
  :wait(5),
  :weather(:dry),
  :wait(3),
  :rewrap(:open),
  :wait(4),
  :report(:too_wet),
  :close([:sunday], [1, 2]),
  :wait(1),
  :cover,
  :wait(30),
  :weather(:humid),
  :wait(28),
  :unwrap,
  :wait(7),
  :rewrap(:loose),
  :wait(2),
  :report(:just_right),
  :wait(40),
  :ask_for(Help {}),
  :wait(1),
  :ask_for(Help { wrapping: true }),
  :cover,
  :wait(20),
  :weather(:normal),
  :wait(25),
  :trim,
  :wait(3),
  :rewrap(:open),
  :wait(50),
  :report(:too_wet),
  :wait(60),
  :report(:fully_dry),
]

test "the server shows the model's plan throughout a piece's life" with scenarios {
  with_studio(studio => {
    _ = studio.hal.put("/weather", `{"weather":"humid"}`)
    body = bowl(thickness_mm: 7, wrapping: "loose", hours_old: 10)
    move_clock(at(10) - scenes.now())
    path = add_piece(studio.ann, body)
    dried = 9 * hourly(:normal, :loose) + hourly(:humid, :loose)  // It turned humid at 09:00.
    var model = Model {
      thickness: 7,
      wrapping: :loose,
      help: Help { trimming: true, wrapping: true },
      hour: 10,
      weather: :humid,
      changed_at: 10,
      dried,
      dried_at_change: dried,
    }

    for event in fortnight {
      model.apply(event)
      move_clock(max(at(model.hour) - scenes.now(), 0s))
      expect send(event, path, studio).status() == 200
      expect_plan(studio.ann.get(path), model.plan(model.stage.step.first_guess()))
    }
  })
}
