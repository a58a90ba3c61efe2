// A neighborhood pattern, and the text that an artist writes it in:
//
//     *  water  *
//     *  grass  !water
//     *  *      *
//
// The middle is the cell that gets the tile. A `/` ends a row, as a new line does.

import ./orientation { Offset, Orientation }
import ./palette { Palette }
import ./planes { Spot }
import ./terrain_set { TerrainSet }

// One neighbor has to be one of these terrains.
pub data Need { at: Offset, accepts: TerrainSet }

pub fn Need.reach(self) -> Size { max(@at.x.abs(), @at.y.abs()) }

// Neighbors that accept anything are left out, and the rest are in reading order, so that two
// patterns are equal if they ask for the same.
pub data Pattern { center: TerrainSet, neighbors: List<Need> }

pub spec fn Need.is_met(self, spot: Spot) -> Bool { @accepts.has(spot.sees(@at)) }

pub spec fn Pattern.matches(self, spot: Spot) -> Bool {
  opaque

  @center.has(spot.terrain()) and every need in @neighbors { need.is_met(spot) }
}

pub spec fn Pattern.matches_turned(self, orientation: Orientation, spot: Spot) -> Bool {
  opaque

  @center.has(spot.terrain())
    and every need in @neighbors { need.accepts.has(spot.sees(orientation.apply(need.at))) }
}

// It asks about each neighbor only once, never about the middle, and only for terrains that exist.
pub spec fn Pattern.is_well_formed(self, terrain_count: Int) -> Bool {
  opaque

  @center.is_below(terrain_count)
    and (every need in @neighbors {
      need.accepts.is_below(terrain_count) and (need.at.x != 0 or need.at.y != 0)
    })
    and every i in 0..@neighbors.size {
      every j in 0..@neighbors.size { i == j or @neighbors[i].at != @neighbors[j].at }
    }
}

pub spec fn Pattern.is_within(self, reach: Int) -> Bool {
  every need in @neighbors {
    -reach <= need.at.x <= reach and -reach <= need.at.y <= reach
  }
}

// It has the upright pattern's needs, each moved to where the orientation takes it.
pub spec fn Pattern.is_turned(self, upright: Pattern, orientation: Orientation) -> Bool {
  opaque

  @center == upright.center
    and (every need in upright.neighbors {
      any moved in @neighbors { moved.is_moved(need, orientation) }
    })
    and (every moved in @neighbors {
      any need in upright.neighbors { moved.is_moved(need, orientation) }
    })
}

pub spec fn Need.is_moved(self, need: Need, orientation: Orientation) -> Bool {
  @accepts == need.accepts and @at == orientation.apply(need.at)
}

pub type PatternError = uneven_rows | no_middle | unknown_terrain(Text)

pub PatternError is Shown {
  fn text(self) -> Text {
    match self {
      :uneven_rows => "the pattern's rows have different lengths"
      :no_middle =>
        "the pattern needs an odd number of rows and of columns, so that it has a middle"
      :unknown_terrain(name) => "no terrain is named \"{name}\""
    }
  }
}

pub fn Pattern.parse(text: Str, palette: Palette) -> Pattern fails PatternError {
  claim if succeeds { result.is_well_formed(palette.count()) }

  (words, width) = split_grid(text)
  if width % 2 == 0 or words.size / width % 2 == 0 { fail :no_middle }

  anything = palette.all()
  height = words.size / width
  var pattern = Pattern { center: anything, neighbors: [] }
  pattern.neighbors.reserve(8)
  for y in 0..height {
    invariant pattern.is_well_formed(palette.count())
    invariant every need in pattern.neighbors { need.at.y < y - height / 2 }

    for x, word in words.chunk(y, width) {
      invariant every need in pattern.neighbors {
        need.at.y < y - height / 2 or (need.at.y == y - height / 2 and need.at.x < x - width / 2)
      }

      accepts = palette.parse_set(word) catch e { fail :unknown_terrain(e.name) }
      at = Offset { x: x - width / 2, y: y - height / 2 }
      if at.x == 0 and at.y == 0 {
        pattern.center = accepts
      } else if accepts != anything {
        pattern.neighbors.push(Need { at, accepts })
      }
    }
  }

  pattern
}

// A slash, and each line break that `words` would take for a space.
const row_ends = ascii_set("/\n\r\u{c}")

// Returns the cells in reading order, and how many each row has. Blank rows are skipped.
fn split_grid(text: Str) -> (List<Str>, Size) fails PatternError {
  var words = List<Str>(), width = 0
  words.reserve(9)
  for row in text.split_in(row_ends) {
    if row.is_blank() { continue }
    before = words.size
    for word in row.words() { words.push(word) }
    if before == 0 { width = words.size }
    if words.size - before != width { fail :uneven_rows }
  }

  (words, width)
}

pub fn Pattern.oriented(self, orientation: Orientation) -> Pattern {
  claim result.is_turned(self, orientation)
  claim every reach: Size {
    if @is_within(reach) { result.is_within(reach) }
  }

  claim every count in 1..=256 {
    if @is_well_formed(count) { result.is_well_formed(count) }
  }

  var neighbors = @neighbors.map(need => Need { ..need, at: orientation.apply(need.at) })

  // Half a turn reverses the order, which would be the sort's worst case.
  if orientation.quarter_turns >= 2 { neighbors.reverse() }
  neighbors.sort_with((a, b) => a.at.y < b.at.y or (a.at.y == b.at.y and a.at.x < b.at.x))
  Pattern { center: @center, neighbors }
}

// Returns how many cells away the pattern looks. That's at most 1 for a three-by-three pattern.
pub fn Pattern.reach(self) -> Size {
  claim @is_within(result) and (result == 0 or not @is_within(result - 1))

  var furthest = 0
  for need in @neighbors { furthest = max(furthest, need.reach()) }
  furthest
}
