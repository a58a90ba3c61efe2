// Counts cells by their neighborhoods, where those that a symmetry turns into each other count as
// one.

import ./neighborhood { Neighborhood, turned_place }
import ./orientation { Orientation, Symmetry }
import ./planes { Side }
import ./terrain_set { Terrain }

pub data Cell { x: Side, y: Side }

pub Cell is Shown {
  fn text(self) -> Text { "({@x}, {@y})" }
}

pub data Tally { first: Cell, count: Size }

// Two neighborhoods have the same key exactly when they're alike.
data Key { center: Terrain, neighbors: u64 }

// The tallies are in the order of their first cells.
pub type Groups { orientations: List<Orientation>, tallies: Map<Key, Tally> }

pub fn Groups.new(symmetry: Symmetry) -> Groups {
  Groups { orientations: symmetry.orientations(), tallies: Map() }
}

pub fn Groups.add(edit self, cell: Cell, hood: Neighborhood) {
  @tallies.get_or_insert(key_of(hood, @orientations), Tally { first: cell, count: 0 }).count += 1
}

// Ties stay in the order in which their first cells were added.
pub fn Groups.largest_first(self) -> List<Tally> {
  var tallies = @tallies.values()
  tallies.sort_by_int(tally => -tally.count)
  tallies
}

fn key_of(hood: Neighborhood, orientations: [Orientation]) -> Key {
  var least = u64.max_value()
  for orientation in orientations { least = min(least, packed(hood, orientation)) }
  Key { center: hood.center, neighbors: least }
}

// Returns a byte for each neighbor, as a pattern in this orientation would see them.
fn packed(hood: Neighborhood, orientation: Orientation) -> u64 {
  var word: u64 = 0
  for i in 0..8 {
    word |= u64(hood.neighbors[turned_place(i, orientation)]) << (8 * i)
  }

  word
}
