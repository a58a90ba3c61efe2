// A neighborhood pattern, and the text that an artist writes it in:
//
//     *  water  *
//     *  grass  !water
//     *  *      *
//
// The middle is the cell that gets the tile. A `/` ends a row, as a new line does.

import ./orientation { Offset, Orientation }
import ./palette { Palette }
import ./terrain_set { TerrainSet }

// One neighbor has to be one of these terrains.
pub data Need { at: Offset, accepts: TerrainSet }

pub fn Need.reach(self) -> Size { max(@at.x.abs(), @at.y.abs()) }

// Neighbors that accept anything are left out, and the rest are in reading order, so that two
// patterns are equal if they ask for the same.
pub data Pattern { center: TerrainSet, neighbors: List<Need> }

pub type PatternError = uneven_rows | no_middle | unknown_terrain(Text)

pub PatternError is Shown {
  fn text(self) -> Text {
    match self {
      :uneven_rows => "the pattern's rows have different lengths"
      :no_middle =>
        "the pattern needs an odd number of rows and of columns, so that it has a middle"
      :unknown_terrain(name) => "no terrain is named \"{name}\""
    }
  }
}

pub fn Pattern.parse(text: Str, palette: Palette) -> Pattern fails PatternError {
  var rows = List<List<Str>>()
  for line in text.split('\n') {
    for row in line.split('/') {
      if not row.is_blank() { rows.push(row.words().list()) }
    }
  }

  width = rows.first()?.size else 0
  if rows.any(row => row.size != width) { fail :uneven_rows }
  if width % 2 == 0 or rows.size % 2 == 0 { fail :no_middle }

  anything = palette.all()
  var pattern = Pattern { center: anything, neighbors: [] }
  for y, row in rows {
    for x, word in row {
      accepts = palette.parse_set(word) catch e { fail :unknown_terrain(e.name) }
      at = Offset { x: x - width / 2, y: y - rows.size / 2 }
      if at.x == 0 and at.y == 0 {
        pattern.center = accepts
      } else if accepts != anything {
        pattern.neighbors.push(Need { at, accepts })
      }
    }
  }

  pattern
}

pub fn Pattern.oriented(self, orientation: Orientation) -> Pattern {
  var neighbors = @neighbors.map(need => Need { ..need, at: orientation.apply(need.at) })
  neighbors.sort_by(need => (need.at.y, need.at.x))
  Pattern { center: @center, neighbors }
}

// Returns how many cells away the pattern looks. That's at most 1 for a three-by-three pattern.
pub fn Pattern.reach(self) -> Size {
  var furthest = 0
  for need in @neighbors { furthest = max(furthest, need.reach()) }
  furthest
}
