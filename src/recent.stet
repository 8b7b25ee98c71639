// The last pieces of one kind that a helper found ready for their step, or past it.
import server/store
import ./estimate { Pace }

const remembered = 20

// `soonest` is the least drying after which the piece may have been ready, by its own reports. It's
// kept here because the piece may go on to its next step, or be deleted.
pub data ReadyPiece { id: Text, soonest: Pace }

// The one that was found last comes last.
pub type Recent { pub readonly pieces: List<ReadyPiece> = [] }

pub Recent is store.Row

pub fn Recent.new() -> Recent { Recent {} }

// A piece that's found ready again still counts once.
pub fn Recent.add(edit self, piece: ReadyPiece) {
  claim @pieces == (old @pieces).filter(other => other.id != piece.id).last_items(19) + [piece]

  @pieces.retain(other => other.id != piece.id)
  if @pieces.size >= remembered { @pieces.remove_range(0, @pieces.size - remembered + 1) }
  @pieces.push(piece)
}

// Follows a later report on a piece, if it's one of these.
pub fn Recent.revise(edit self, piece: ReadyPiece) {
  @pieces = @pieces.map(other => if other.id == piece.id { piece } else { other })
}

// Returns the soonest that any of them may have been ready, or the slowest pace if there are none.
pub fn Recent.soonest(self) -> Pace {
  claim every piece in @pieces { result <= piece.soonest }

  @pieces.min_by(piece => piece.soonest)?.soonest else estimate.slowest_pace
}
