// The stored data, and the rules that every change to it follows.
import server/saved_state { Tx }
import server/store
import ./access
import ./calendar { Calendar }
import ./drying { Air, Drying, Weather, Wrapping }
import ./estimate { Range }
import ./kind
import ./outlook { Outlook }
import ./piece { Piece, Report }
import ./plan { Plan }
import ./recent { ReadyPiece, Recent }

// A helper's claim on a shelf, as part of their round.
pub data Hold { helper: Text, until: Moment }

pub data Shelf { hold: Hold? = none }

// Returns the shelf's hold, unless it has run out.
pub fn Shelf.hold_at(self, now: Moment) -> Hold? {
  hold = try @hold
  if now < hold.until { hold } else { none }
}

pub fn Shelf.is_held_by(self, helper: Str, now: Moment) -> Bool {
  @hold_at(now) is some(hold) and hold.helper == helper
}

pub data PieceIndexes {
  owner: store.Index<Text>,
  shelf: store.Index<Text>,
  confirmed: store.Index<Moment>,
}

pub PieceIndexes is store.Indexes<Text, Piece> {
  fn add_keys(edit self, _id: Text, piece: Piece) {
    @owner.add(piece.owner)
    if piece.stage is not :fired { @shelf.add(piece.details.shelf) }
    if piece.confirmation() is some(report) { @confirmed.add(report.at) }
  }
}

pub type State {
  pub readonly air: Air = Air {},
  past_air: store.Table<Moment, Air> = store.Table(),  // by when the weather changed from it
  pub calendar: Calendar = Calendar {},
  pub shelves: store.Table<Text, Shelf> = store.Table(),
  pub pieces: store.Table<Text, Piece, store.InMemory, PieceIndexes> = store.Table(),
  kinds: store.Table<(Text, Text, Text), Range> = store.Table(),    // what reports have taught
  recent: store.Table<(Text, Text, Text), Recent> = store.Table(),  // for each of those kinds
}

pub State is store.Tables

pub fn State.new() -> State { State {} }

pub const database = saved_state.Database<State>.new()

// That's over 20 a day for as long as a piece may be old when it's registered.
const remembered_weather_changes = 10_000

pub fn State.set_weather(edit self, weather: Weather, now: Moment) {
  air = @air.with_weather(weather, now)

  // Of several changes at one moment, only the first ends weather that lasted.
  if weather != @air.weather and not @past_air.has(air.since) {
    if @past_air.size() >= remembered_weather_changes {
      for oldest in @past_air.all().limit(1).keys() { @past_air.remove(oldest) }
    }

    @past_air.insert(air.since, @air)
  }

  @air = air
}

// Starts to track a piece that was made `age` ago, and has been through the weather since then.
pub fn State.drying_for(self, wrapping: Wrapping, age: Duration, now: Moment) -> Drying {
  made = now - age
  [(ended, air)] = @past_air.all().after(made).limit(1).to_list()
    else return Drying.start(wrapping, age, @air, now)

  // Once the weather that it was made in has ended, the meter accounts for the rest.
  Drying.start(wrapping, ended - made, air, ended).rewrapped(wrapping, @air, now)
}

// Frees all of this helper's shelves.
pub fn State.end_holds(edit self, helper: Str) {
  claim every name: Text {
    @shelves.row(name) == (old @shelves).row(name).map(shelf => {
      if shelf.hold?.helper == helper { Shelf { hold: none } } else { shelf }
    })
  }

  for name in @shelves.all().keys() {
    if @shelves.get(name)?.hold?.helper == helper { @shelves.put(name, Shelf {}) }
  }
}

// Returns the range of paces for pieces like this one.
pub fn State.similar_to(self, piece: Piece) -> Range {
  @kinds.get(piece.kind()) else piece.stage.step.first_guess()
}

fn State.recent_like(self, piece: Piece) -> Recent { @recent.get(piece.kind()) else Recent() }

// Saves the piece with a new report, and learns from that for similar pieces, unless it has come
// back from being too dry.
pub fn State.add_report(edit self, id: Str, edit piece: Piece, report: Report, is_helper: Bool) {
  // One piece's reports never move the earliest past one and a half times what it was before them,
  // except from 1 to 2.
  claim @similar_to(piece).low <= (old self).similar_to(piece).low
    or 2 * @similar_to(piece).low <= 3 * piece.earliest_before
    or @similar_to(piece).low == 2
  claim if succeeds and not (old piece).has_reports() {
    piece.earliest_before == (old self).similar_to(piece).low
  }

  // Slow pieces always teach, however soon the earliest has become. If a helper's first report on
  // one shows that it needs three times that, the range moves later, unless a recent piece may have
  // been ready by the earliest.
  spec was = (old self).similar_to(old piece)
  claim if succeeds
      and is_helper
      and not (old piece).has_reports()
      and not piece.has_come_back()
      and piece.own_range.low >= 3 * was.low {
    if piece.own_range.low > was.high {
      @similar_to(piece).high > was.high
    } else {
      @similar_to(piece).low > was.low
        or @recent_like(piece).pieces.any(ready => ready.soonest <= was.low)
    }
  }

  // This also covers a repeated report that leaves the piece as it is, which `rules` can't see.
  claim if piece.has_come_back() {
    identical(@kinds, old @kinds) and identical(@recent, old @recent)
  }

  evidence = piece.record(report, @air, earliest: @similar_to(piece).low)
  @pieces.put(id, piece)
  if piece.has_come_back() { return }

  var recent = @recent_like(piece)
  ready = ReadyPiece { id, soonest: piece.own_range.low }
  if is_helper and report.finding is not :too_wet {
    recent.add(ready)
  } else {
    recent.revise(ready)
  }

  // If they changed, this is the entry that `rules` asks for.
  prove recent.pieces == @recent_like(piece).pieces or recent.pieces.has(ready)
  @recent.put(piece.kind(), recent)

  // Only helpers are trusted with the estimates for other people's pieces.
  if is_helper {
    // One and a half times a pace of 1 rounds down to 1, where it would stay for good.
    half_again = max(piece.earliest_before * 3 / 2, 2)
    @learn_from(piece, evidence, limit: min(recent.soonest(), half_again))
  }
}

fn State.learn_from(edit self, piece: Piece, evidence: Range, limit: Int) {
  claim @similar_to(piece) == (old self).similar_to(piece).taught_by(evidence, limit)

  @kinds.put(piece.kind(), @similar_to(piece).taught_by(evidence, limit))
}

pub fn State.outlook(self, now: Moment) -> Outlook {
  Outlook { now, air: @air, closures: @calendar.closures(now), days: @calendar.days() }
}

pub fn State.plan(self, piece: Piece, outlook: Outlook) -> Plan {
  plan.plan_for(piece, @similar_to(piece), outlook)
}

// Deletes what a removed member leaves behind. The library calls it as that member.
pub fn State.remove_member(edit self, edit tx: Tx, _member_id: Str) {
  // A new table won't compile until it's listed here.
  State { air: _, past_air: _, calendar: _, shelves: _, pieces: _, kinds: _, recent: _ } = self
  for id in @pieces.all_with_key(it => it.owner, tx.user_id).keys() {
    invariant every other: Text {
      @pieces.row(other) is none or @pieces.row(other) == (old @pieces).row(other)
    }

    @pieces.remove(id)
  }
}

// Whether the piece's last report is the caller's, from this change.
fn is_just_reported(piece: Piece, tx: Tx) -> Bool {
  piece.last_report is some(report) and report.by == tx.user_id and report.at == tx.now
}

// Whether the recent pieces are as they should be after the caller's report on this one. This
// judges what recent.stet does, so it calls none of that.
fn follows_report(before: Recent, after: Recent, id: Str, piece: Piece, tx: Tx) -> Bool {
  ready = ReadyPiece { id, soonest: piece.own_range.low }
  if access.writer_for(tx).is_helper() and piece.last_report?.finding != :too_wet {
    after.pieces == before.pieces.filter(other => other.id != id).last_items(19) + [ready]
  } else {
    after.pieces == before.pieces.map(other => if other.id == id { ready } else { other })
  }
}

pub State is saved_state.Stored {
  keeps_members = true

  // This runs after every change, whichever route made it. If a rule is broken, nothing is saved.
  fn rules(before: State, after: State, edit tx: Tx) {
    // A new table won't compile until it's listed here.
    State { air: _, past_air: _, calendar: _, shelves, pieces, kinds, recent } = after

    // So neither time nor an estimate can put a piece on the list.
    confirmed = pieces.all_changes(before.pieces, (_, old_piece, new_piece) => {
      piece = new_piece else return true
      if piece.stage is not :ready_to_fire or old_piece?.stage == :ready_to_fire { return true }
      piece.last_report == Report { finding: :fully_dry, by: tx.user_id, at: tx.now }
    })

    kept_confirmed = tx.keeps_rule("a person confirms each piece on the firing list", confirmed)
    proved require kept_confirmed

    // A background job has no user, and so can't stand in for that person.
    by_person = tx.user_id != ""
      or pieces.all_new_values(
        before.pieces,
        piece => piece.stage,
        stage => stage != :ready_to_fire,
      )
    tx.guard_rule("only someone who is signed in adds to the firing list", by_person)

    only_too_dry = pieces.all_changes(before.pieces, (_, old_piece, new_piece) => {
      piece = new_piece else return true
      piece.failures <= (old_piece?.failures else 0)
        or is_just_reported(piece, tx) and piece.last_report?.finding == :too_dry
    })

    kept_only_too_dry = tx.keeps_rule("only a too-dry report counts as a failure", only_too_dry)
    proved require kept_only_too_dry

    as_asked = pieces.all_changes(before.pieces, (_, old_piece, new_piece) => {
      piece = old_piece else return true
      piece.owner == tx.user_id or access.respects_owner(piece, new_piece, before, tx)
    })

    kept_as_asked =
      tx.keeps_rule("only helpers change another's piece, and only as its owner asked", as_asked)
    proved require kept_as_asked

    only_pace = pieces.all_changes(before.pieces, (_, old_piece, new_piece) => {
      piece = new_piece else return true
      earlier = old_piece else return true
      piece.drying == earlier.drying and piece.details.wrapping == earlier.details.wrapping
        or piece.stage == earlier.stage
          and piece.drying.amount_at(after.air, tx.now)
            == earlier.drying.amount_at(before.air, tx.now)
    })

    kept_only_pace = tx.keeps_rule(
      "a change of wrapping leaves a piece's stage, and how much it has dried",
      only_pace,
    )
    proved require kept_only_pace

    holds_last = shelves.all_changes(before.shelves, (_, old_shelf, new_shelf) => {
      hold = old_shelf?.hold else return true
      hold.until <= tx.now
        or hold.helper == tx.user_id
        or tx.role >= access.Role.manager.rank and new_shelf == Shelf { hold: none }
    })

    kept_holds_last =
      tx.keeps_rule("a held shelf is only changed by its helper, or freed by a manager", holds_last)
    proved require kept_holds_last

    in_time = kinds.all_changes(before.kinds, (key, old_range, new_range) => {
      earliest = (new_range else kind.first_guess_for(key)).low
      earliest <= (old_range else kind.first_guess_for(key)).low
        or (recent.get(key) else Recent()).pieces.all(ready => earliest <= ready.soonest)
    })

    kept_in_time = tx.keeps_rule(
      "the earliest never moves past when a recent piece may have been ready",
      in_time,
    )
    proved require kept_in_time

    // The rule above trusts the recent pieces. So a change can't forget them, whether it makes the
    // earliest later itself or leaves that to the next one.
    only_by_report = recent.all_changes(before.recent, (key, old_recent, new_recent) => {
      (was, found) = (old_recent else Recent(), new_recent else Recent())
      found.pieces == was.pieces or found.pieces.any(ready => {
        pieces.get(ready.id) is some(piece)
          and piece.kind() == key
          and is_just_reported(piece, tx)
          and follows_report(was, found, ready.id, piece, tx)
      })
    })

    kept_only_by_report =
      tx.keeps_rule("the recent pieces change only as a report says", only_by_report)
    proved require kept_only_by_report

    // Nor can it leave a report out of them, unless the piece has come back from being too dry.
    remembered = pieces.all_changes(before.pieces, (id, old_piece, new_piece) => {
      piece = new_piece else return true
      piece.last_report == old_piece?.last_report
        or is_just_reported(piece, tx)
          and (piece.has_come_back()
            or follows_report(before.recent_like(piece), after.recent_like(piece), id, piece, tx))
    })

    kept_remembered =
      tx.keeps_rule("each report is the caller's, and counts for the recent pieces", remembered)
    proved require kept_remembered

    // A piece's reports are measured from the earliest before the first of them, for each step.
    limited = pieces.all_changes(before.pieces, (_, old_piece, new_piece) => {
      piece = new_piece else return true
      (was, earliest) = (before.similar_to(piece).low, after.similar_to(piece).low)
      keeps_start = if old_piece is some(earlier)
          and earlier.has_reports()
          and earlier.stage.step == piece.stage.step {
        piece.has_reports() and piece.earliest_before == earlier.earliest_before
      } else {
        not piece.has_reports() or piece.earliest_before == was
      }

      keeps_start
        and (piece.last_report == old_piece?.last_report
          or earliest <= was
          or 2 * earliest <= 3 * piece.earliest_before
          or (was, earliest) == (1, 2))
    })

    kept_limited =
      tx.keeps_rule("one piece's reports make the earliest at most half as late again", limited)
    proved require kept_limited

    same_ranges = kinds.all_changes(before.kinds, (_, _, _) => false)
    by_helper = access.writer_for(tx).is_helper() or same_ranges
    kept_by_helper =
      tx.keeps_rule("only a helper changes the estimates for similar pieces", by_helper)
    proved require kept_by_helper

    same_recent = recent.all_changes(before.recent, (_, _, _) => false)
    teaches_nothing = pieces.all_changes(before.pieces, (_, _, new_piece) => {
      piece = new_piece else return true
      not piece.has_come_back() or same_ranges and same_recent
    })

    kept_teaches_nothing = tx.keeps_rule(
      "a piece that has come back from being too dry teaches nothing",
      teaches_nothing,
    )
    proved require kept_teaches_nothing

    // The rule above trusts `has_come_back`, so this ties that to the stages.
    back_for_good = pieces.all_changes(before.pieces, (_, old_piece, new_piece) => {
      piece = new_piece else return true
      earlier = old_piece else return not piece.has_come_back()
      is_leaving = earlier.stage is :too_dry_to_trim and piece.stage is not :too_dry_to_trim
      piece.has_come_back() == (earlier.has_come_back() or is_leaving)
    })

    kept_back_for_good = tx.keeps_rule(
      "a piece has come back once it stops being too dry, and for good",
      back_for_good,
    )
    proved require kept_back_for_good

    own_pieces = pieces.all_new_values(before.pieces, piece => piece.owner, id => id == tx.user_id)
    tx.guard_rule("a piece belongs to the member who registered it", own_pieces)

    // A request may run into these quotas. Each has a message, so it gets 409 and not 500.
    tx.guard_rule(
      "a studio has at most 200 shelves",
      shelves.size() <= max(200, before.shelves.size()),
      message: "The studio has too many shelves.",
    )

    tx.guard_rule(
      "a shelf holds at most 200 pieces",
      pieces.all_new_values(
        before.pieces,
        piece => piece.details.shelf,
        shelf => pieces.count_by(it => it.shelf, shelf) <= 200,
      ),
      message: "That shelf is full.",
    )

    tx.guard_rule(
      "a member has at most 1,000 pieces",
      pieces.all_new_values(
        before.pieces,
        piece => piece.owner,
        owner => pieces.count_by(it => it.owner, owner) <= 1_000,
      ),
      message: "You have too many pieces. Remove some that are finished.",
    )
  }
}
