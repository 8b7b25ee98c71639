// How a piece is expected to dry from now on.
import ./drying { Air, Drying }
import ./estimate { Range, window_factor }
import ./kind { Millimeters }
import ./piece { Piece }

pub data Span { earliest: Moment, latest: Moment }

// `unwrapped` is how the piece goes on drying once its cover has come off.
pub type Course { drying: Drying, unwrapped: Drying?, air: Air, thickness_mm: Millimeters }

pub fn Course.new(piece: Piece, air: Air, unwrapped_at: Moment) -> Course {
  unwrapped = if piece.is_covered() {
    some(piece.drying.rewrapped(piece.details.wrapping, air, unwrapped_at))
  } else {
    none
  }

  Course { drying: piece.drying, unwrapped, air, thickness_mm: piece.thickness_mm }
}

pub fn Course.drying_at(self, when: Moment) -> Drying {
  if @unwrapped is some(unwrapped) and unwrapped.since <= when { unwrapped } else { @drying }
}

pub fn Course.wrapped_at(self, when: Moment) -> Course {
  Course { ..self, drying: @drying_at(when).rewrapped(:tight, @air, when), unwrapped: none }
}

// Returns when the piece will have dried this many seconds for each millimeter.
pub fn Course.time_of(self, dried: Int) -> Moment {
  amount = Duration.from_seconds(dried * @thickness_mm)
  @drying_at(@drying.reaches(amount, @air)).reaches(amount, @air)
}

pub fn Course.ready(self, paces: Range) -> Span {
  Span { earliest: @time_of(paces.low), latest: @time_of(paces.high) }
}

pub fn Course.too_dry(self, paces: Range) -> Span {
  Span {
    earliest: @time_of(window_factor * paces.low),
    latest: @time_of(window_factor * paces.high),
  }
}
