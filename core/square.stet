// The layout of a three-by-three square, whose cells are numbered in two ways. An index counts all
// nine in reading order. A place counts the ring of eight neighbors, clockwise from the top.
//
//     Indexes    Places
//      0 1 2     7 0 1
//      3 4 5     6   2
//      6 7 8     5 4 3

import ./orientation { Offset, Orientation }

pub const middle_index = 4

pub inline fn index_of(at: Offset) -> Size {
  require -1 <= at.x <= 1, -1 <= at.y <= 1
  claim result < 9 and result % 3 - 1 == at.x and result / 3 - 1 == at.y

  middle_index + 3 * at.y + at.x
}

// The offset of the neighbor at each place.
pub const around = [
  Offset { x: 0, y: -1 },
  Offset { x: 1, y: -1 },
  Offset { x: 1, y: 0 },
  Offset { x: 1, y: 1 },
  Offset { x: 0, y: 1 },
  Offset { x: -1, y: 1 },
  Offset { x: -1, y: 0 },
  Offset { x: -1, y: -1 },
]

// The place at each index. The middle has none.
const places = [7, 0, 1, 6, -1, 2, 5, 4, 3]

pub inline fn place_of(at: Offset) -> Size {
  require -1 <= at.x <= 1, -1 <= at.y <= 1, at.x != 0 or at.y != 0
  claim result < 8 and every place in 0..8 { (around[place] == at) == (place == result) }

  places[index_of(at)]
}

pub const corners_first = [1, 3, 5, 7, 0, 2, 4, 6]

// Returns where in the ring an orientation takes a neighbor.
pub fn turned_place(place: Int, orientation: Orientation) -> Size {
  require 0 <= place < 8
  claim result < 8 and around[result] == orientation.apply(around[place])

  ((if orientation.is_mirrored { 8 - place } else { place }) + 2 * orientation.quarter_turns) % 8
}

// A neighbor touches the next one each way, and a side touches the next sides too.
pub fn are_touching(place: Int, other: Int) -> Bool {
  require 0 <= place < 8, 0 <= other < 8
  claim result == (place != other and are_near(around[place], around[other]))

  steps = (other + 8 - place) % 8
  steps is 1 | 7 or (place % 2 == 0 and steps is 2 | 6)
}

pub spec fn are_near(a: Offset, b: Offset) -> Bool {
  (a.x - b.x).abs() <= 1 and (a.y - b.y).abs() <= 1
}

// Puts a middle and its ring in reading order.
pub fn row_by_row<T: Plain>(middle: T, ring: [T; 8]) -> [T; 9] {
  var cells = [middle; 9]
  for place, at in around { cells[index_of(at)] = ring[place] }
  cells
}

// Writes nine cells, which are in reading order, as a pattern.
pub fn pattern_text<T>(cells: [T; 9], cell_text: fn(T) -> Text) -> Text {
  var text = ""
  for index, cell in cells {
    if index > 0 {
      text.add(if index % 3 == 0 { " / " } else { " " })
    }

    text.add(cell_text(cell))
  }

  text
}
