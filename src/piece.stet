// One piece of pottery. Only this module can change one.
import json { Json }
import server/store
import ./drying { Air, Drying, Wrapping }

const shelf_letters = ascii_set("abcdefghijklmnopqrstuvwxyz0123456789-")

// A name has one spelling, and can go in a path as it is.
pub type ShelfName = Text
  where 1 <= it.size <= 40 and it.bytes.all(letter => shelf_letters.has(letter)),
    "must be 1 to 40 lower-case letters, digits or hyphens"

pub type PieceName = Text where 1 <= it.size <= 200
pub type Millimeters = Int where 1 <= it <= 100

pub type Clay = earthenware | stoneware | porcelain
pub Clay is Json

// What the owner wants helpers to do, besides looking at the piece.
pub data Help is Json { trimming: Bool = false, wrapping: Bool = false }

// What the owner may change later.
pub data Details is Json { name: PieceName, shelf: ShelfName, wrapping: Wrapping, help: Help }

pub type Piece {
  pub readonly owner: Text,
  pub readonly details: Details,
  pub readonly clay: Clay,
  pub readonly thickness_mm: Millimeters,
  pub readonly drying: Drying,
}

pub Piece is store.Row

pub fn Piece.new(
  owner: Str,
  details: Details,
  clay: Clay,
  thickness_mm: Millimeters,
  drying: Drying,
) -> Piece {
  Piece { owner, details, clay, thickness_mm, drying }
}

pub fn Piece.revise(edit self, details: Details, air: Air, now: Moment) {
  if details.wrapping != @details.wrapping {
    @drying = @drying.rewrapped(details.wrapping, air, now)
  }

  @details = details
}
