// A patch is a small part of the map, with its piece of each terrain's bit plane.
//
// A word is 64 cells of a row. A patch's words also hold a margin, which repeats the cells around
// it, so a pattern of up to five by five is matched with plain shifts and never looks elsewhere.
// Terrains that aren't in a patch or its margin have no piece there.

import masks
import ./terrain_set { Terrain, TerrainSet }

pub const margin = 2
pub const width = 64 - 2 * margin
pub const height = 16
pub const padded_height = height + 2 * margin

// Some of a patch's own cells. Bit k of a row is the cell k to the right of the row's first.
pub type Cells = [u64; height]

// Some cells of a patch and its margin.
pub type Padded = [u64; padded_height]

// The terrain of each cell of a patch and its margin.
pub type Picture = [[Terrain; 64]; padded_height]

pub data Piece { terrain: Terrain, rows: Padded }

pub type Patch { pub readonly pieces: List<Piece> }
  // Unless it's blank, every cell, in the margin too, is in exactly one piece.
  claim are_apart(@pieces)
  claim @pieces.is_empty() or leave_nothing_out(@pieces)

// No two pieces have the same terrain, or share a cell.
pub spec fn are_apart(pieces: [Piece]) -> Bool {
  every i in 0..pieces.size {
    every j in 0..pieces.size {
      if i != j {
        pieces[i].terrain != pieces[j].terrain and every r in 0..padded_height {
          every k in 0..64 { not (pieces[i].has(r, k) and pieces[j].has(r, k)) }
        }
      }
    }
  }
}

pub spec fn leave_nothing_out(pieces: [Piece]) -> Bool {
  every r in 0..padded_height {
    every k in 0..64 { is_in_any(pieces, r, k) }
  }
}

pub spec fn is_in_any(pieces: [Piece], r: Int, k: Int) -> Bool {
  any piece in pieces { piece.has(r, k) }
}

// Says whether some rows of cells have bit k of row r.
pub spec fn has_cell(rows: [u64], r: Int, k: Int) -> Bool {
  0 <= r < rows.size and has_bit(rows[r], k)
}

pub spec fn Piece.has(self, r: Int, k: Int) -> Bool { has_cell(@rows, r, k) }

// The terrain at bit k of padded row r.
pub spec fn Patch.shown(self, r: Int, k: Int) -> Terrain {
  opaque

  claim every piece in @pieces {
    if piece.has(r, k) { result == piece.terrain }
  }

  i = @pieces.find_where(piece => piece.has(r, k)) else return 0
  @pieces[i].terrain
}

pub fn Patch.blank() -> Patch { Patch { pieces: [] } }

// The pieces are gathered in `pieces`, so that the patch is allocated once, at its exact size.
pub inline fn Patch.new(picture: Picture, edit pieces: List<Piece>) -> Patch {
  claim result.pieces == pieces and not pieces.is_empty()
  claim every r in 0..padded_height {
    every k in 0..64 { result.shown(r, k) == picture[r][k] }
  }

  pieces.clear()
  var left = [u64.max_value(); padded_height]
  for y in 0..padded_height {
    invariant are_cut_from(pieces, picture, left)
    invariant every r in 0..y { left[r] == 0 }

    while left[y] != 0 {
      invariant are_cut_from(pieces, picture, left)
      invariant every r in 0..y { left[r] == 0 }

      terrain = picture[y][masks.first_set_bit(left[y])]
      var rows = [u64(0); padded_height]
      for r in 0..padded_height {
        invariant every q in 0..r {
          every k in 0..64 { has_bit(rows[q], k) == (picture[q][k] == terrain) }
        }

        rows[r] = masks.bitmask_x64(k => picture[r][k] == terrain)
        left[r] &= ~rows[r]
      }

      pieces.push(Piece { terrain, rows })
    }
  }

  Patch { pieces: copy pieces[..] }
}

// Each piece has all the picture's cells of its terrain, and `left` has the cells of no piece.
spec fn are_cut_from(pieces: [Piece], picture: Picture, left: Padded) -> Bool {
  (every i in 0..pieces.size {
    every j in 0..i { pieces[i].terrain != pieces[j].terrain }
  })
    and every r in 0..padded_height {
      every k in 0..64 {
        (every piece in pieces { piece.has(r, k) == (picture[r][k] == piece.terrain) })
          and has_bit(left[r], k) == every piece in pieces { piece.terrain != picture[r][k] }
      }
    }
}

pub fn Patch.terrain_at(self, x: Int, y: Int) -> Terrain {
  claim result == @shown(y + margin, x + margin)

  piece = @pieces.first_where(each => ((each.rows[y + margin] >> (x + margin)) & 1) == 1)
    else panic("every cell is in one piece")
  piece.terrain
}

// Returns the terrains of one padded row, as it was in the patch's picture.
pub inline fn Patch.line(self, r: Size) -> [Terrain; 64] {
  require r < padded_height
  claim every k in 0..64 { result[k] == @shown(r, k) }

  var line = [u8(0); 64]
  for i, piece in @pieces {
    invariant every k in 0..64 {
      line[k] == if any j in 0..i { @pieces[j].has(r, k) } { @shown(r, k) } else { 0 }
    }

    word = piece.rows[r]
    for k in 0..64 {
      line[k] = if (word >> k) & 1 != 0 { piece.terrain } else { line[k] }
    }
  }

  line
}

// Returns the cells that have any of these terrains, in n of the padded rows from `top`.
pub inline fn Patch.cells_of<n>(self, terrains: TerrainSet, top: Size) -> [u64; n] {
  require top + n <= padded_height
  claim if not @pieces.is_empty() {
    every r in 0..n {
      every k in 0..64 { has_cell(result, r, k) == terrains.has(@shown(top + r, k)) }
    }
  }

  var rows = [u64(0); n]
  for i, piece in @pieces {
    invariant every r in 0..n {
      every k in 0..64 {
        has_cell(rows, r, k)
          == (terrains.has(@shown(top + r, k)) and any j in 0..i { @pieces[j].has(top + r, k) })
      }
    }

    is_wanted = u64.wrap(-Int(terrains.has(piece.terrain)))
    spec before = rows
    for r in 0..n { rows[r] |= piece.rows[top + r] & is_wanted }
    prove every r in 0..n {
      every k in 0..64 {
        has_cell(rows, r, k)
          == (has_cell(before, r, k) or (piece.has(top + r, k) and terrains.has(piece.terrain)))
      }
    }
  }

  rows
}

// Gives the covered cells a terrain, and adds those that had another to `altered`.
pub simd fn Patch.fill(edit self, covered: Padded, terrain: Terrain, edit altered: Padded) {
  require not @pieces.is_empty()
  claim not @pieces.is_empty()
  claim every r in 0..padded_height {
    every k in 0..64 {
      @shown(r, k) == if has_cell(covered, r, k) { terrain } else { (old self).shown(r, k) }
    }
  }

  claim every r in 0..padded_height {
    every k in 0..64 {
      has_cell(altered, r, k)
        == (has_cell(old altered, r, k) or @shown(r, k) != (old self).shown(r, k))
    }
  }

  spec before = self
  var own = covered, i = 0
  while i < @pieces.size {
    invariant 0 <= i <= @pieces.size and are_apart(@pieces)
    invariant every j in 0..i { @pieces[j].terrain != terrain }
    invariant every j in 0..@pieces.size {
      every r in 0..padded_height {
        every k in 0..64 {
          if @pieces[j].has(r, k) {
            before.shown(r, k) == @pieces[j].terrain and (j >= i or not has_cell(covered, r, k))
          }
        }
      }
    }

    invariant every r in 0..padded_height {
      every k in 0..64 {
        (if has_cell(covered, r, k) { has_cell(own, r, k) })
          and (if has_cell(own, r, k) { has_cell(covered, r, k) or before.shown(r, k) == terrain })
          and (has_cell(own, r, k) or is_in_any(@pieces, r, k))
      }
    }

    invariant every r in 0..padded_height {
      every k in 0..64 {
        has_cell(altered, r, k)
          == (has_cell(old altered, r, k)
            or (has_cell(covered, r, k)
              and before.shown(r, k) != terrain
              and not is_in_any(@pieces, r, k)))
      }
    }

    spec (was, at) = (@pieces, i)
    if @pieces[i].give_up(covered, terrain, edit own, edit altered) {
      i += 1
    } else {
      @pieces.swap_remove(i)
    }

    prove every j in 0..was.size {
      if j != at {
        was[j] == @pieces[if j < @pieces.size { j } else { at }]
      }
    }

    prove every r in 0..padded_height {
      every k in 0..64 {
        is_in_any(@pieces, r, k)
          == if was[at].has(r, k) {
            was[at].terrain != terrain and not has_cell(covered, r, k)
          } else {
            is_in_any(was, r, k)
          }
      }
    }
  }

  if own.any(row => row != 0) {
    @pieces.reserve_exact(1)
    @pieces.push(Piece { terrain, rows: own })
  }
}

// Moves the cells that will have `terrain` to `own`, and says whether the piece is still needed.
inline fn Piece.give_up(
  edit self,
  covered: Padded,
  terrain: Terrain,
  edit own: Padded,
  edit altered: Padded,
) -> Bool {
  spec is_same = old @terrain == terrain

  claim @terrain == old @terrain and not (result and is_same)
  claim every r in 0..padded_height {
    every k in 0..64 {
      had = (old self).has(r, k)
      has_cell(own, r, k) == (has_cell(old own, r, k) or (had and is_same))
        and has_cell(altered, r, k)
          == (has_cell(old altered, r, k) or (had and has_cell(covered, r, k) and not is_same))
        and (result and @has(r, k)) == (had and not has_cell(covered, r, k) and not is_same)
    }
  }

  var kept: u64 = 0
  if @terrain == terrain {
    for r in 0..padded_height { own[r] |= @rows[r] }
  } else {
    for r in 0..padded_height { altered[r] |= @rows[r] & covered[r] }
    for r in 0..padded_height { @rows[r] &= ~covered[r] }
    for r in 0..padded_height {
      invariant every q in 0..r { kept != 0 or @rows[q] == 0 }

      kept |= @rows[r]
    }
  }

  kept != 0
}

// Returns the patch's cells that are within `reach` of any of these.
pub inline fn cells_near(padded: Padded, reach: Int) -> Cells {
  require 0 <= reach <= margin
  claim every r in 0..height {
    every k in 0..width {
      every y in r + margin - reach..=r + margin + reach {
        every x in k + margin - reach..=k + margin + reach {
          if has_cell(padded, y, x) { has_cell(result, r, k) }
        }
      }
    }
  }

  var tall = [u64(0); height], near = [u64(0); height]
  for top in margin - reach..margin + reach + 1 {
    invariant every r in 0..height {
      every y in r + margin - reach..r + top {
        every k in 0..64 {
          if has_cell(padded, y, k) { has_cell(tall, r, k) }
        }
      }
    }

    for r in 0..height { tall[r] |= padded[top + r] }
  }

  for shift in margin - reach..margin + reach + 1 {
    invariant every r in 0..height {
      every k in 0..width {
        every x in k + margin - reach..k + shift {
          if has_cell(tall, r, x) { has_cell(near, r, k) }
        }
      }
    }

    for r in 0..height { near[r] |= tall[r] >> shift }
  }

  near
}

pub inline fn both(a: Cells, b: Cells) -> Cells {
  claim every r in 0..height { result[r] == a[r] & b[r] }

  var cells = [u64(0); height]
  for r in 0..height { cells[r] = a[r] & b[r] }
  cells
}

pub inline fn either_alone(a: Cells, b: Cells) -> Cells {
  claim every r in 0..height { result[r] == a[r] ^ b[r] }

  var cells = [u64(0); height]
  for r in 0..height { cells[r] = a[r] ^ b[r] }
  cells
}

// The two halves are folded into one vector, which is tested at once.
pub inline fn has_any(cells: Cells) -> Bool {
  claim result == any r in 0..height { cells[r] != 0 }

  var folded = [u64(0); 8], found: u8 = 0
  for r in 0..8 { folded[r] = cells[r] | cells[r + 8] }
  for r in 0..8 {
    found |= if folded[r] != 0 { u8(1) << r } else { 0 }
  }

  found != 0
}

// Returns a word whose bits from `from` up to `to` are set.
pub fn span_mask(from: Int, to: Int) -> u64 {
  require 0 <= from < to <= 64
  claim every k in 0..64 { has_bit(result, k) == (from <= k < to) }

  (u64.max_value() <<% from) & (u64.max_value() >> (64 - to))
}
