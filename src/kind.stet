// Which pieces count as similar, and what is assumed of them before any report.
import json { Json }
import ./estimate { Pace, Range }

pub type Millimeters = Int where 1 <= it <= 100

pub type Clay = earthenware | stoneware | porcelain
pub Clay is Json

// What a piece is drying for. Each is learned separately. At first a 6 mm pot is expected to be
// ready to trim after 15 to 48 hours, and to fire after 3 to 9 days.
pub table Step | first_low: Pace | first_high: Pace {
  trimming     | 9_000           | 28_800
  firing       | 43_200          | 129_600
}

pub Step is Json

pub fn Step.first_guess(self) -> Range { Range { low: @first_low, high: @first_high } }

pub type Band = thin | medium | thick

pub table band_of(thickness: Millimeters) -> Band {
  1..=4  => :thin
  5..=10 => :medium
  else   => :thick
}

// Pieces are similar if they're of the same kind.
pub data Kind { step: Step, clay: Clay, band: Band }

pub const all_kinds: List<Kind> = Step.all.flat_map(step => {
  Clay.all.flat_map(clay => Band.all.map(band => Kind { step, clay, band }))
})

// A table's key can't hold a variant, so a kind is saved under the names of its three cases.
// Renaming one would lose what has been learned about it.
pub type KindKey = (Text, Text, Text)

pub fn Kind.key(self) -> KindKey { (@step.name, @clay.name, @band.name) }

pub fn Kind.has_key(self, key: KindKey) -> Bool {
  claim result == (@key() == key)

  key.0 == @step.name and key.1 == @clay.name and key.2 == @band.name
}
