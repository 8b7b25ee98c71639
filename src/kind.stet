// Which pieces count as similar, and what is assumed of them before any report.
import json { Json }
import ./estimate { Pace, Range }

pub type Millimeters = Int where 1 <= it <= 100

pub type Clay = earthenware | stoneware | porcelain
pub Clay is Json

// What a piece is drying for. Each is learned separately. At first a 6 mm pot is expected to be
// ready to trim after 15 to 48 hours, and to fire after 3 to 9 days.
pub table Step | first_low: Pace | first_high: Pace {
  trimming     | 9_000           | 28_800
  firing       | 43_200          | 129_600
}

pub Step is Json

pub fn Step.first_guess(self) -> Range { Range { low: @first_low, high: @first_high } }

table thickness_band(thickness: Millimeters) -> Str {
  1..=4  => "thin"
  5..=10 => "medium"
  else   => "thick"
}

// Pieces are similar if they have the same key.
pub fn kind_key(step: Step, clay: Clay, thickness: Millimeters) -> (Text, Text, Text) {
  (step.name, clay.name, thickness_band(thickness))
}

pub fn first_guess_for(key: (Text, Text, Text)) -> Range {
  (Step.from_name(key.0) else panic("a key begins with a step's name")).first_guess()
}
