// Counts cells by their neighborhoods, where those that a symmetry turns into each other count as
// one.

part proofs/groups

import ./neighborhood { Neighborhood, neighborhood_of }
import ./orientation { Orientation, Symmetry }
import ./planes { Side }
import ./square { turned_place }
import ./terrain_set { Terrain }
import ./tile_map { TileMap }

pub data Cell { x: Side, y: Side }

pub Cell is Shown {
  fn text(self) -> Text { "({@x}, {@y})" }
}

internal spec fn Cell.is_before(self, other: Cell) -> Bool {
  @y < other.y or (@y == other.y and @x < other.x)
}

internal spec fn Cell.neighborhood(self, map: TileMap) -> Neighborhood {
  neighborhood_of(map.spot(@x, @y))
}

pub data Tally { first: Cell, count: Size }

// Two neighborhoods have the same key exactly when they're alike.
data Key { center: Terrain, neighbors: u64 }

// One of the symmetry's orientations turns one cell's neighborhood into the other's.
pub spec fn are_alike(map: TileMap, symmetry: Symmetry, a: Cell, b: Cell) -> Bool {
  opaque

  turns_into(a.neighborhood(map), b.neighborhood(map), symmetry)
}

spec fn turns_into(a: Neighborhood, b: Neighborhood, symmetry: Symmetry) -> Bool {
  a.center == b.center and any turn: Orientation {
    symmetry.allows(turn)
      and every i in 0..8 { b.neighbors[turned_place(i, turn)] == a.neighbors[i] }
  }
}

// It counts the cells that are like its first, and none of those comes before that one.
pub spec fn Tally.is_of(self, cells: [Cell], map: TileMap, symmetry: Symmetry) -> Bool {
  @count == cells.count(cell => are_alike(map, symmetry, @first, cell))
    and cells.has(@first)
    and every cell in cells {
      not (are_alike(map, symmetry, @first, cell) and cell.is_before(@first))
    }
}

// Each cell is counted in exactly one tally. The largest comes first, with ties in reading order.
pub spec fn are_tallied(tallies: [Tally], cells: [Cell], map: TileMap, symmetry: Symmetry) -> Bool {
  (every tally in tallies { tally.is_of(cells, map, symmetry) })
    and (every cell in cells {
      (any tally in tallies { are_alike(map, symmetry, tally.first, cell) })
        and every j in 0..tallies.size {
          every i in 0..j {
            not (are_alike(map, symmetry, tallies[i].first, cell)
              and are_alike(map, symmetry, tallies[j].first, cell))
          }
        }
    })
    and every j in 0..tallies.size {
      every i in 0..j {
        tallies[i].count > tallies[j].count
          or (tallies[i].count == tallies[j].count and tallies[i].first.is_before(tallies[j].first))
      }
    }
}

// The tallies are in the order of their first cells.
pub type Groups {
  orientations: List<Orientation>,
  tallies: Map<Key, Tally>,
  pub readonly map: ProofOnly<TileMap>,
  pub readonly symmetry: ProofOnly<Symmetry>,
  pub readonly cells: ProofOnly<List<Cell>>,  // Those that have been added.
}
  claim every turn: Orientation { @orientations.has(turn) == @symmetry.allows(turn) }
  claim every key, tally in @tallies {
    key == key_at(@map, @symmetry, tally.first) and tally.is_of(@cells, @map, @symmetry)
  }
  claim every cell in @cells { @tallies.has(key_at(@map, @symmetry, cell)) }
  claim every j in 0..@tallies.size {
    every i in 0..j {
      @tallies.entry_list()[i].value.first.is_before(@tallies.entry_list()[j].value.first)
    }
  }

pub fn Groups.new(map: ProofOnly<TileMap>, symmetry: Symmetry) -> Groups {
  claim identical(result.map, map) and result.symmetry == symmetry and result.cells.is_empty()

  Groups {
    orientations: symmetry.orientations(),
    tallies: Map(),
    map,
    symmetry: proof_only(symmetry),
    cells: proof_only([]),
  }
}

pub fn Groups.add(edit self, cell: Cell, hood: Neighborhood) {
  proved require hood == cell.neighborhood(@map)
    and every earlier in @cells { earlier.is_before(cell) }
  claim identical(@map, old @map) and @symmetry == old @symmetry and @cells == old @cells + [cell]

  key = key_of(hood, @orientations, @symmetry)
  proof keys_tell_groups_apart(@map, @symmetry)
  proof only_one_key(key, key_at(@map, @symmetry, cell), hood, @symmetry)
  @tallies.get_or_insert(key, Tally { first: cell, count: 0 }).count += 1
  @cells = proof_only(@cells + [cell])
}

pub fn Groups.largest_first(self) -> List<Tally> {
  claim are_tallied(result, @cells, @map, @symmetry)

  proof keys_tell_groups_apart(@map, @symmetry)

  // The sort is stable, so ties stay in reading order.
  var tallies = @tallies.values()
  tallies.sort_by_int(tally => -tally.count)
  tallies
}

fn key_of(hood: Neighborhood, orientations: [Orientation], symmetry: ProofOnly<Symmetry>) -> Key {
  proved require every turn: Orientation { orientations.has(turn) == symmetry.allows(turn) }
  claim result.is_of(hood, symmetry)

  var least = packed(hood, :upright)
  for done, orientation in orientations {
    invariant every i in 0..done { least <= packed(hood, orientations[i]) }

    least = min(least, packed(hood, orientation))
  }

  Key { center: hood.center, neighbors: least }
}

// Returns a byte for each neighbor, as a pattern in this orientation would see them.
fn packed(hood: Neighborhood, orientation: Orientation) -> u64 {
  claim every i in 0..8 {
    byte_of(result, i) == hood.neighbors[turned_place(i, orientation)]
  }

  var bytes = [u8(0); 8]
  for i in 0..8 { bytes[i] = hood.neighbors[turned_place(i, orientation)] }
  word_of(bytes)
}

fn word_of(bytes: [u8; 8]) -> u64 {
  claim every i in 0..8 { byte_of(result, i) == bytes[i] }

  var word: u64 = 0
  for i in 0..8 { word |= u64(bytes[i]) << (8 * i) }
  word
}
