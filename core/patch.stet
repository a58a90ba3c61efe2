// A patch is a small part of the map, with its piece of each terrain's bit plane.
//
// A word is 64 cells of a row. A patch's words also hold a margin, which repeats the cells around
// it, so a pattern of up to five by five is matched with plain shifts and never looks elsewhere.
// Terrains that aren't in a patch or its margin have no piece there.

import masks
import ./terrain_set { Terrain, TerrainSet }

pub const margin = 2
pub const width = 64 - 2 * margin
pub const height = 16
pub const padded_height = height + 2 * margin

// Some of a patch's own cells. Bit k of a row is the cell k to the right of the row's first.
pub type Cells = [u64; height]

// Some cells of a patch and its margin.
pub type Padded = [u64; padded_height]

// The terrain of each cell of a patch and its margin.
pub type Picture = [[Terrain; 64]; padded_height]

pub data Piece { terrain: Terrain, rows: Padded }

// Unless it's blank, every cell, in the margin too, is in exactly one piece. No piece is empty.
pub type Patch { pub readonly pieces: List<Piece> }

pub fn Patch.blank() -> Patch { Patch { pieces: [] } }

// The pieces are gathered in `pieces`, so that the patch is allocated once, at its exact size.
pub inline fn Patch.new(picture: Picture, edit pieces: List<Piece>) -> Patch {
  pieces.clear()
  var left = [u64.max_value(); padded_height]
  for y in 0..padded_height {
    while left[y] != 0 {
      terrain = picture[y][masks.first_set_bit(left[y])]
      var rows = [u64(0); padded_height]
      for r in 0..padded_height {
        rows[r] = masks.bitmask_x64(k => picture[r][k] == terrain)
        left[r] &= ~rows[r]
      }

      pieces.push(Piece { terrain, rows })
    }
  }

  Patch { pieces: copy pieces[..] }
}

pub fn Patch.terrain_at(self, x: Int, y: Int) -> Terrain {
  piece = @pieces.first_where(each => ((each.rows[y + margin] >> (x + margin)) & 1) == 1)
    else panic("every cell is in one piece")
  piece.terrain
}

// Returns the cells that have any of these terrains, in n of the padded rows from `top`.
pub inline fn Patch.cells_of<n>(self, terrains: TerrainSet, top: Size) -> [u64; n] {
  var rows = [u64(0); n]
  for piece in @pieces {
    is_wanted = u64.wrap(-Int(terrains.has(piece.terrain)))
    for r in 0..n { rows[r] |= piece.rows[top + r] & is_wanted }
  }

  rows
}

// Gives the covered cells a terrain, and adds those that had another to `altered`.
pub simd fn Patch.fill(edit self, covered: Padded, terrain: Terrain, edit altered: Padded) {
  var own = covered, i = 0
  while i < @pieces.size {
    edit piece = @pieces[i]
    var kept: u64 = 0
    if piece.terrain == terrain {
      for r in 0..padded_height { own[r] |= piece.rows[r] }
    } else {
      for r in 0..padded_height { altered[r] |= piece.rows[r] & covered[r] }
      for r in 0..padded_height { piece.rows[r] &= ~covered[r] }
      for r in 0..padded_height { kept |= piece.rows[r] }
    }

    if kept == 0 { @pieces.swap_remove(i) } else { i += 1 }
  }

  if own.any(row => row != 0) {
    @pieces.reserve_exact(1)
    @pieces.push(Piece { terrain, rows: own })
  }
}

// Returns the patch's cells that are within `reach` of any of these.
pub inline fn cells_near(padded: Padded, reach: Int) -> Cells {
  require 0 <= reach <= margin

  var tall = [u64(0); height], near = [u64(0); height]
  for top in margin - reach..=margin + reach {
    for r in 0..height { tall[r] |= padded[top + r] }
  }

  for shift in margin - reach..=margin + reach {
    for r in 0..height { near[r] |= tall[r] >> shift }
  }

  near
}

pub inline fn both(a: Cells, b: Cells) -> Cells {
  var cells = [u64(0); height]
  for r in 0..height { cells[r] = a[r] & b[r] }
  cells
}

pub inline fn either_alone(a: Cells, b: Cells) -> Cells {
  var cells = [u64(0); height]
  for r in 0..height { cells[r] = a[r] ^ b[r] }
  cells
}

// The two halves are folded into one vector, which is tested at once.
pub inline fn has_any(cells: Cells) -> Bool {
  var folded = [u64(0); 8], found: u8 = 0
  for r in 0..8 { folded[r] = cells[r] | cells[r + 8] }
  for r in 0..8 {
    found |= if folded[r] != 0 { u8(1) << r } else { 0 }
  }

  found != 0
}

// Returns a word whose bits from `from` up to `to` are set.
pub fn span_mask(from: Int, to: Int) -> u64 {
  require 0 <= from < to <= 64
  claim every k in 0..64 { has_bit(result, k) == (from <= k < to) }

  (u64.max_value() <<% from) & (u64.max_value() >> (64 - to))
}
