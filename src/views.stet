// What clients are sent. These have their own types, so that a new stored field isn't sent by
// accident.
import json { Json }
import time { Date }
import server/members { Members }
import server/saved_state { Tx }
import server/store
import ./drying { Wrapping }
import ./estimate { Finding }
import ./job { Job, Warning }
import ./kind { Clay }
import ./outlook { Outlook }
import ./paging { Page, Paging }
import ./piece { Help, Piece, Stage }
import ./plan { Forecast }
import ./state { State }

pub data ReportView { finding: Finding, by: Text?, at: Moment }
pub ReportView is Json { writes_null = true }

pub data PieceView {
  id: Text,
  name: Text,
  owner: Text?,
  shelf: Text,
  clay: Clay,
  thickness_mm: Int,
  wrapping: Wrapping,
  is_covered: Bool,
  help: Help,
  visit: Date?,
  kept_until: Moment?,
  stage: Stage,
  last_report: ReportView?,
  postponements: Int,
  failures: Int,
  forecast: Forecast?,
  jobs: List<Job>,
  warnings: List<Warning>,
}

pub PieceView is Json { writes_null = true }

// Returns none for someone who has deleted their account.
pub fn name_of(id: Str, people: Members) -> Text? { people.get(id)?.name }

pub fn piece_view(
  id: Str,
  piece: Piece,
  state: State,
  outlook: Outlook,
  people: Members,
) -> PieceView {
  plan = state.plan(piece, outlook)
  PieceView {
    id,
    name: piece.details.name,
    owner: name_of(piece.owner, people),
    shelf: piece.details.shelf,
    clay: piece.clay,
    thickness_mm: piece.thickness_mm,
    wrapping: piece.details.wrapping,
    is_covered: piece.is_covered(),
    help: piece.details.help,
    visit: piece.visit,
    kept_until: plan.kept_until,
    stage: piece.stage,
    last_report: piece.last_report.map(report => {
      ReportView { finding: report.finding, by: name_of(report.by, people), at: report.at }
    }),
    postponements: piece.postponements,
    failures: piece.failures,
    forecast: plan.forecast,
    jobs: plan.jobs,
    warnings: plan.warnings,
  }
}

// Returns the view of a piece that this change has just saved.
pub fn saved_view(id: Str, piece: Piece, state: State, tx: Tx) -> PieceView {
  piece_view(id, piece, state, state.outlook(tx.now), tx.members)
}

// Returns a page of the pieces in `rows`, in their order, leaving out any that isn't wanted.
pub fn page_of_pieces<O: store.Order<Text, Piece, store.InMemory>>(
  take rows: store.Iter<Text, Piece, store.InMemory, O>,
  paging: Paging,
  state: State,
  now: Moment,
  people: Members,
  is_wanted: fn(PieceView) -> Bool,
) -> Page<PieceView> {
  outlook = state.outlook(now)
  page = rows.page(paging.from, paging.limit, (id, piece) => {
    view = piece_view(id, piece, state, outlook, people)
    if is_wanted(view) { some(view) } else { none }
  })

  Page { items: page.items, next: page.next }
}
