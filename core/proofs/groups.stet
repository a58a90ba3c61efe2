// Why two neighborhoods have the same key exactly when the symmetry turns one into the other.

part of groups

spec fn byte_of(word: u64, i: Int) -> Int {
  if 0 <= i < 8 { Int((word >> (8 * i)) & 0xff) } else { 0 }
}

proof fn same_bytes(a: u64, b: u64) {
  claim (every i in 0..8 { byte_of(a, i) == byte_of(b, i) }) == (a == b) by bits
}

// It has the least of the neighborhood's orientations.
spec fn Key.is_of(self, hood: Neighborhood, symmetry: Symmetry) -> Bool {
  @center == hood.center
    and (any turn: Orientation { symmetry.allows(turn) and @neighbors == packed(hood, turn) })
    and every turn: Orientation {
      if symmetry.allows(turn) { @neighbors <= packed(hood, turn) }
    }
}

spec fn key_at(map: TileMap, symmetry: Symmetry, cell: Cell) -> Key {
  opaque

  claim result.is_of(cell.neighborhood(map), symmetry)

  hood = cell.neighborhood(map)
  var least = packed(hood, :upright)
  for done, each in Orientation.all {
    invariant any turn: Orientation { symmetry.allows(turn) and least == packed(hood, turn) }
    invariant every turn: Orientation {
      if Int(turn) < done and symmetry.allows(turn) { least <= packed(hood, turn) }
    }

    if symmetry.allows(each) and packed(hood, each) < least { least = packed(hood, each) }
  }

  Key { center: hood.center, neighbors: least }
}

proof fn only_one_key(a: Key, b: Key, hood: Neighborhood, symmetry: Symmetry) {
  require a.is_of(hood, symmetry), b.is_of(hood, symmetry)
  claim a == b
}

// One orientation and then another. No symmetry's orientations lead out of it.
spec fn combined(first: Orientation, second: Orientation) -> Orientation {
  opaque

  claim every i in 0..8 {
    turned_place(i, result) == turned_place(turned_place(i, first), second)
  }

  claim every symmetry: Symmetry {
    if symmetry.allows(first) and symmetry.allows(second) { symmetry.allows(result) }
  }

  turns = if second.is_mirrored { 4 - first.quarter_turns } else { first.quarter_turns }
  Orientation.all[
    4 * Int(first.is_mirrored != second.is_mirrored) + (turns + second.quarter_turns) % 4
  ]
}

spec fn undone(turn: Orientation) -> Orientation {
  opaque

  claim every i in 0..8 {
    turned_place(turned_place(i, result), turn) == i
      and turned_place(turned_place(i, turn), result) == i
  }

  claim every symmetry: Symmetry { symmetry.allows(result) == symmetry.allows(turn) }

  if turn.is_mirrored { turn } else { Orientation.all[(4 - turn.quarter_turns) % 4] }
}

spec fn is_turned(a: Neighborhood, b: Neighborhood, turn: Orientation) -> Bool {
  every i in 0..8 { b.neighbors[turned_place(i, turn)] == a.neighbors[i] }
}

// Each orientation of one is an orientation of the other, so the other's key is no greater.
proof fn key_is_no_greater(
  one: Key,
  other: Key,
  a: Neighborhood,
  b: Neighborhood,
  symmetry: Symmetry,
  turn: Orientation,
) {
  require one.is_of(a, symmetry),
    other.is_of(b, symmetry),
    symmetry.allows(turn),
    is_turned(a, b, turn)
  claim other.neighbors <= one.neighbors

  prove every own: Orientation { packed(a, own) == packed(b, combined(own, turn)) } by {
    same_bytes(packed(a, own), packed(b, combined(own, turn)))
  }
}

proof fn keys_agree(one: Key, other: Key, a: Neighborhood, b: Neighborhood, symmetry: Symmetry) {
  require one.is_of(a, symmetry), other.is_of(b, symmetry)
  claim (one == other) == turns_into(a, b, symmetry)

  prove every turn: Orientation {
    if symmetry.allows(turn) and is_turned(a, b, turn) { one.neighbors == other.neighbors }
  } by {
    key_is_no_greater(one, other, a, b, symmetry, turn)
    key_is_no_greater(other, one, b, a, symmetry, undone(turn))
  }

  prove every first: Orientation {
    every second: Orientation {
      if packed(a, first) == packed(b, second) { is_turned(a, b, combined(undone(first), second)) }
    }
  }
}

proof fn keys_tell_groups_apart(map: TileMap, symmetry: Symmetry) {
  claim every a: Cell {
    every b: Cell {
      are_alike(map, symmetry, a, b) == (key_at(map, symmetry, a) == key_at(map, symmetry, b))
    }
  } by {
    keys_agree(
      key_at(map, symmetry, a),
      key_at(map, symmetry, b),
      a.neighborhood(map),
      b.neighborhood(map),
      symmetry,
    )
  }
}
