// The four beaches, and the numbering of their puzzles.
import json { Json }
import ./beach { Beach }

pub table Level | title: Str | difficulty: Str | days: Size {
  cove          | "Cove"     | "Gentle"        | 3
  dunes         | "Dunes"    | "Moderate"      | 4
  bay           | "Bay"      | "Tricky"        | 5
  strand        | "Strand"   | "Hard"          | 6
}

pub const last_number = 999

pub type Number = Int where 1 <= it <= last_number

pub data PuzzleId { level: Level, number: Number }
pub PuzzleId is Json
pub Level is Json

// The puzzle that an address names, given its beach and the text of its number, if it has one.
pub fn Level.puzzle_named(self, number: Str?) -> PuzzleId? {
  // No puzzle is opened, and saved as the player's place, but the one that was asked for.
  spec asked = if number is some(text) { text.to_int() } else { some(1) }
  claim (result is not none) == (asked is some(whole) and 1 <= whole <= 999)
  claim if result is some(id) { id.level == self and asked == some(Int(id.number)) }

  written = number else return PuzzleId { level: self, number: 1 }
  PuzzleId { level: self, number: try Number.of(try written.to_int()) }
}

// The puzzle this many places on, going round from the last number to the first.
pub fn PuzzleId.step(self, places: Int) -> PuzzleId {
  PuzzleId { level: @level, number: (@number - 1 + places).floor_mod(last_number) + 1 }
}

// The boardwalks wind, because on a straight one a step seldom wins one strip and loses another.
// Of the many that were tried, these are ones on which the moves say the most.
fn Level.plans(self) -> List<Text> {
  match self {
    :cove => ["a..hi bc.g. .def.", "ab..i .c..h .defg", "a...i bcd.h ..efg"]
    :dunes => ["ab..k .c.ij .d.h. .efg.", "a...k b..ij c..h. defg.", "a...k b...j cde.i ..fgh"]
    :bay => [
      "a...m. bc..lk .d...j .efghi",
      "ab.hij .c.g.k .def.l .....m",
      "abcd.. ...ef. m...g. lkjih.",
    ]
    :strand => [
      "..hijk a.g..l b.f..m cde..n ....po",
      ".cdefg ab...h .....i ..mlkj pon...",
      ".pon.. ...mlk a....j b.fghi cde...",
    ]
  }
}

pub fn PuzzleId.beach(self) -> Beach {
  plans = @level.plans()
  Beach.from_plan(plans[(@number - 1) % plans.size])
}
