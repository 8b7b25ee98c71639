// What clients are sent. These have their own types, so that a new stored field isn't sent by
// accident.
import json { Json }
import time { Date }
import server/members { Members }
import server/saved_state { Tx }
import ./drying { Wrapping }
import ./estimate { Finding }
import ./job { Job, Warning }
import ./kind { Clay }
import ./outlook { Outlook }
import ./piece { Help, Piece, Stage }
import ./plan { Forecast }
import ./state { State }

pub data ReportView { finding: Finding, by: Text?, at: Moment }
pub ReportView is Json { writes_null = true }

pub data PieceView {
  id: Text,
  name: Text,
  owner: Text?,
  shelf: Text,
  clay: Clay,
  thickness_mm: Int,
  wrapping: Wrapping,
  is_covered: Bool,
  help: Help,
  visit: Date?,
  kept_until: Moment?,
  stage: Stage,
  last_report: ReportView?,
  postponements: Int,
  failures: Int,
  forecast: Forecast?,
  jobs: List<Job>,
  warnings: List<Warning>,
}

pub PieceView is Json { writes_null = true }

// Returns none for someone who has deleted their account.
pub fn name_of(id: Str, people: Members) -> Text? { people.get(id)?.name }

pub fn piece_view(
  id: Str,
  piece: Piece,
  state: State,
  outlook: Outlook,
  people: Members,
) -> PieceView {
  plan = state.plan(piece, outlook)
  PieceView {
    id,
    name: piece.details.name,
    owner: name_of(piece.owner, people),
    shelf: piece.details.shelf,
    clay: piece.clay,
    thickness_mm: piece.thickness_mm,
    wrapping: piece.details.wrapping,
    is_covered: piece.is_covered(),
    help: piece.details.help,
    visit: piece.visit,
    kept_until: plan.kept_until,
    stage: piece.stage,
    last_report: piece.last_report.map(report => {
      ReportView { finding: report.finding, by: name_of(report.by, people), at: report.at }
    }),
    postponements: piece.postponements,
    failures: piece.failures,
    forecast: plan.forecast,
    jobs: plan.jobs,
    warnings: plan.warnings,
  }
}

// Returns the view of a piece that this change has just saved.
pub fn saved_view(id: Str, piece: Piece, state: State, tx: Tx) -> PieceView {
  piece_view(id, piece, state, state.outlook(tx.now), tx.members)
}
