// A map's terrain, as one bit plane for each terrain.
//
// Bit k of a word is the cell k to the right of the word's first. The planes are interleaved, so
// the words that describe the same 64 cells, called a block, are together in memory. A margin on
// every side holds what's beyond the map's edge, which lets a match read neighbors with no tests.
// Every cell, in the margin too, has its bit set in exactly one plane.

import masks { Lane64 }
import ./terrain_set { Terrain, TerrainCount }

// Variants are chosen with 32-bit arithmetic on a cell's position.
pub type Side = Int where 0 <= it < 1 << 31

// What patterns see beyond the map's edge: the nearest cell of the map, or one terrain.
pub type Outside = nearest | terrain(Terrain)

// Part of a row, from one position up to another.
pub data Span { y: Side, from: Side, to: Side } where from < to

// Column 0 has the first 64 cells of a row.
pub data Block { y: Side, column: Side }

pub type Planes {
  pub readonly width: Side,
  pub readonly height: Side,
  pub readonly terrain_count: TerrainCount,
  pub readonly words: List<u64>,
  outside: Outside,
  margin_rows: Size,
  margin_blocks: Size,
  blocks_per_row: Size,  // This includes both margins.
}

// `cells` has a terrain for each cell, row by row. Cells up to `reach` beyond the edge can be read.
pub fn Planes.new(
  width: Side,
  height: Side,
  cells: [Terrain],
  terrain_count: TerrainCount,
  outside: Outside,
  reach: Size,
) -> Planes {
  require cells.size == width * height

  margin_blocks = reach.ceil_div(64)
  blocks_per_row = width.ceil_div(64) + 2 * margin_blocks

  var words = List<u64>(), line = List.filled(blocks_per_row * 64, u8(0))
  if not cells.is_empty() {
    words.reserve(blocks_per_row * terrain_count * (height + 2 * reach))
    for y in -reach..height + reach {
      nearest_y = y.clamp(0, height - 1)
      row = cells[nearest_y * width..(nearest_y + 1) * width]
      add_margins(row, margin_blocks * 64, outside, y == nearest_y, edit line)
      pack(line, terrain_count, edit words)
    }
  }

  Planes {
    width,
    height,
    terrain_count,
    words,
    outside,
    margin_rows: reach,
    margin_blocks,
    blocks_per_row,
  }
}

// Lays out one row of the planes. Above or below the map, `row` is the map's nearest one.
fn add_margins(
  row: [Terrain],
  left: Size,
  outside: Outside,
  is_on_map: Bool,
  edit line: [Terrain],
) {
  match outside {
    :nearest => {
      line[..left].fill(row[0])
      line[left..left + row.size].copy_from(row)
      line[left + row.size..].fill(row[row.size - 1])
    }
    :terrain(terrain) => {
      line.fill(terrain)
      if is_on_map { line[left..left + row.size].copy_from(row) }
    }
  }
}

simd fn pack(line: [Terrain], terrain_count: TerrainCount, edit words: List<u64>) {
  for at in 0..line.size by 64 {
    block = line[at..at + 64]
    for terrain in 0..terrain_count { words.push(masks.bitmask_x64(k => block[k] == u8(terrain))) }
  }
}

// Returns how many blocks it takes to cover a row of the map.
pub fn Planes.columns(self) -> Size { @width.ceil_div(64) }

// Returns how far apart in `words` two blocks are.
pub fn Planes.distance(self, columns: Int, rows: Int) -> Int {
  (rows * @blocks_per_row + columns) * @terrain_count
}

// Returns where in `words` a block starts.
pub fn Planes.block_at(self, column: Int, y: Int) -> Size {
  @distance(column + @margin_blocks, y + @margin_rows)
}

// Returns the cells of a block that are on the map.
pub fn Planes.cells_on_map(self, column: Size) -> u64 {
  span_mask(0, min(@width - column * 64, 64))
}

pub fn Planes.terrain_at(self, x: Int, y: Int) -> Terrain {
  at = @block_at(x.floor_div(64), y)
  bit = u64(1) << x.floor_mod(64)
  plane = @words[at..at + @terrain_count].find_where(word => (word & bit) != 0)
  u8(plane else panic("every cell is in one plane"))
}

// Gives a span of the map's cells a terrain.
pub fn Planes.fill(edit self, span: Span, terrain: Terrain) {
  require span.y < @height, span.to <= @width, terrain < @terrain_count

  // Where the margin repeats the map's edge, a span that touches the edge runs on through it.
  repeats = @outside is :nearest
  from = if repeats and span.from == 0 { -64 * @margin_blocks } else { span.from }
  to = if repeats and span.to == @width { 64 * (@columns() + @margin_blocks) } else { span.to }
  top = if repeats and span.y == 0 { -@margin_rows } else { span.y }
  bottom = if repeats and span.y == @height - 1 { span.y + @margin_rows } else { span.y }

  for y in top..=bottom {
    for column in from.floor_div(64)..to.ceil_div(64) {
      cells = span_mask(max(from - column * 64, 0), min(to - column * 64, 64))
      at = @block_at(column, y)
      for edit word in @words[at..at + @terrain_count] { word &= ~cells }
      @words[at + terrain] |= cells
    }
  }
}

// Returns the 64 cells that start `shift` cells into `low`, and carry on into `high`.
pub fn window(low: u64, high: u64, shift: Lane64) -> u64 {
  claim every k in 0..64 {
    has_bit(result, k)
      == if k + shift < 64 { has_bit(low, k + shift) } else { has_bit(high, k + shift - 64) }
  }

  // It takes two shifts, since one of 64 isn't allowed.
  (low >> shift) | ((high <<% 1) <<% (63 - shift))
}

// Returns a word whose bits from `from` up to `to` are set.
fn span_mask(from: Int, to: Int) -> u64 {
  require 0 <= from < to <= 64
  claim every k in 0..64 { has_bit(result, k) == (from <= k < to) }

  (u64.max_value() <<% from) & (u64.max_value() >> (64 - to))
}
