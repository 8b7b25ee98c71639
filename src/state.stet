// The stored data. Its parts have the rules that every change to it follows, by subject. A rule
// judges the code that makes the change, so don't merge the two, however alike they look. The
// rules are `inline` because some of their proofs aren't found otherwise.
part rules_access, rules_learning, rules_pieces, rules_quotas

import server/saved_state { Tx }
import server/store
import ./access
import ./calendar { Calendar }
import ./drying { Air, Drying, Weather, Wrapping }
import ./estimate { Range }
import ./kind { all_kinds, Kind, KindKey }
import ./outlook { Outlook }
import ./piece { Piece, Report }
import ./plan { Plan }
import ./recent { ReadyPiece, Recent }

// A helper's claim on a shelf, as part of their round.
pub data Hold { helper: Text, until: Moment }

pub data Shelf { hold: Hold? = none }

// Returns the shelf's hold, unless it has run out.
pub fn Shelf.hold_at(self, now: Moment) -> Hold? {
  hold = try @hold
  if now < hold.until { hold } else { none }
}

pub fn Shelf.is_held_by(self, helper: Str, now: Moment) -> Bool {
  @hold_at(now) is some(hold) and hold.helper == helper
}

pub data PieceIndexes {
  owner: store.Index<Text>,
  shelf: store.Index<Text>,
  confirmed: store.Index<Moment>,
}

pub PieceIndexes is store.Indexes<Text, Piece> {
  fn add_keys(edit self, _id: Text, piece: Piece) {
    @owner.add(piece.owner)
    if piece.stage is not :fired { @shelf.add(piece.details.shelf) }
    if piece.confirmation() is some(report) { @confirmed.add(report.at) }
  }
}

pub type State {
  pub readonly air: Air = Air {},
  past_air: store.Table<Moment, Air> = store.Table(),  // by when the weather changed from it
  pub calendar: Calendar = Calendar {},
  pub shelves: store.Table<Text, Shelf> = store.Table(),
  pub pieces: store.Table<Text, Piece, store.InMemory, PieceIndexes> = store.Table(),
  kinds: store.Table<KindKey, Range> = store.Table(),    // what reports have taught
  recent: store.Table<KindKey, Recent> = store.Table(),  // for each of those kinds
}

pub State is store.Tables

pub fn State.new() -> State { State {} }

pub const database = saved_state.Database<State>.new()

// That's over 20 a day for as long as a piece may be old when it's registered.
const remembered_weather_changes = 10_000

pub fn State.set_weather(edit self, weather: Weather, now: Moment) {
  air = @air.with_weather(weather, now)

  // Of several changes at one moment, only the first ends weather that lasted.
  if weather != @air.weather and not @past_air.has(air.since) {
    if @past_air.size() >= remembered_weather_changes {
      for oldest in @past_air.all().limit(1).keys() { @past_air.remove(oldest) }
    }

    @past_air.insert(air.since, @air)
  }

  @air = air
}

// Starts to track a piece that was made `age` ago, and has been through the weather since then.
pub fn State.drying_for(self, wrapping: Wrapping, age: Duration, now: Moment) -> Drying {
  made = now - age
  [(ended, air)] = @past_air.all().after(made).limit(1).to_list()
    else return Drying.start(wrapping, age, @air, now)

  // Once the weather that it was made in has ended, the meter accounts for the rest.
  Drying.start(wrapping, ended - made, air, ended).rewrapped(wrapping, @air, now)
}

// Frees all of this helper's shelves.
pub fn State.end_holds(edit self, helper: Str) {
  claim every name: Text {
    @shelves.row(name) == (old @shelves).row(name).map(shelf => {
      if shelf.hold?.helper == helper { Shelf { hold: none } } else { shelf }
    })
  }

  for name in @shelves.all().keys() {
    if @shelves.get(name)?.hold?.helper == helper { @shelves.put(name, Shelf {}) }
  }
}

fn State.range_of(self, kind: Kind) -> Range { @kinds.get(kind.key()) else kind.step.first_guess() }

fn State.recent_of(self, kind: Kind) -> Recent { @recent.get(kind.key()) else Recent() }

// Returns the range of paces for pieces like this one.
pub fn State.similar_to(self, piece: Piece) -> Range { @range_of(piece.kind()) }

fn State.recent_like(self, piece: Piece) -> Recent { @recent_of(piece.kind()) }

// Saves the piece with a new report, and learns from that for similar pieces, unless it has come
// back from being too dry.
pub fn State.add_report(edit self, id: Str, edit piece: Piece, report: Report, is_helper: Bool) {
  claim is_within_piece_limit((old self).similar_to(piece).low, @similar_to(piece).low, piece)
  claim if succeeds and not (old piece).has_reports() {
    piece.earliest_before == (old self).similar_to(piece).low
  }

  // Slow pieces always teach, however soon the earliest has become. If a helper's first report on
  // one shows that it needs three times that, the range moves later, unless a recent piece may have
  // been ready by the earliest.
  spec was = (old self).similar_to(old piece)
  claim if succeeds
      and is_helper
      and not (old piece).has_reports()
      and not piece.has_come_back()
      and piece.own_range.low >= 3 * was.low {
    if piece.own_range.low > was.high {
      @similar_to(piece).high > was.high
    } else {
      @similar_to(piece).low > was.low
        or @recent_like(piece).pieces.any(ready => ready.soonest <= was.low)
    }
  }

  // This also covers a repeated report that leaves the piece as it is, which `rules` can't see.
  claim if piece.has_come_back() {
    identical(@kinds, old @kinds) and identical(@recent, old @recent)
  }

  evidence = piece.record(report, @air, earliest: @similar_to(piece).low)
  @pieces.put(id, piece)
  if piece.has_come_back() { return }

  var recent = @recent_like(piece)
  ready = ReadyPiece { id, soonest: piece.own_range.low }
  if is_helper and report.finding is not :too_wet {
    recent.add(ready)
  } else {
    recent.revise(ready)
  }

  // If they changed, this is the entry that `rules` asks for.
  prove recent.pieces == @recent_like(piece).pieces or recent.pieces.has(ready)
  @recent.put(piece.kind().key(), recent)

  // Only helpers are trusted with the estimates for other people's pieces.
  if is_helper {
    limit = min(recent.soonest(), estimate.limit_for_piece(piece.earliest_before))
    @learn_from(piece, evidence, limit)
  }
}

fn State.learn_from(edit self, piece: Piece, evidence: Range, limit: Int) {
  claim @similar_to(piece) == (old self).similar_to(piece).taught_by(evidence, limit)

  @kinds.put(piece.kind().key(), @similar_to(piece).taught_by(evidence, limit))
}

pub fn State.outlook(self, now: Moment) -> Outlook {
  Outlook { now, air: @air, closures: @calendar.closures(now), days: @calendar.days() }
}

pub fn State.plan(self, piece: Piece, outlook: Outlook) -> Plan {
  plan.plan_for(piece, @similar_to(piece), outlook)
}

// Deletes what a removed member leaves behind. The library calls it as that member.
pub fn State.remove_member(edit self, edit tx: Tx, _member_id: Str) {
  // A new table won't compile until it's listed here.
  State { air: _, past_air: _, calendar: _, shelves: _, pieces: _, kinds: _, recent: _ } = self
  for id in @pieces.all_with_key(it => it.owner, tx.user_id).keys() {
    invariant every other: Text {
      @pieces.row(other) is none or @pieces.row(other) == (old @pieces).row(other)
    }

    @pieces.remove(id)
  }
}

pub State is saved_state.Stored {
  keeps_members = true

  // This runs after every change, whichever route made it. If a rule is broken, nothing is saved.
  fn rules(before: State, after: State, edit tx: Tx) {
    // A new table won't compile until it's listed here.
    State { air: _, past_air: _, calendar: _, shelves: _, pieces: _, kinds: _, recent: _ } = after

    // Keep a proved rule here. Without one, those below aren't passed on to be proved for each
    // route.
    kept_confirmation = tx.keeps_rule(
      "a person confirms each piece on the firing list",
      is_confirmed_when_listed(before, after, tx),
    )
    proved require kept_confirmation

    check_piece_rules(before, after, edit tx)
    check_access_rules(before, after, edit tx)
    check_learning_rules(before, after, edit tx)
    check_quotas(before, after, edit tx)
  }
}
