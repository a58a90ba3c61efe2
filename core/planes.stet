// A map's terrain, as one bit plane for each terrain, cut into patches.
//
// Where a patch or its margin hangs over the map's edge, it holds what patterns see there. So a
// match needs no tests for the edge.

import ./orientation { Offset }
import ./patch { Cells, Patch, Picture, Piece, margin }
import ./terrain_set { Terrain, TerrainCount, TerrainSet }

// Variants are chosen with 32-bit arithmetic on a cell's position.
pub type Side = Int where 0 <= it < 1 << 31

// What patterns see beyond the map's edge: the nearest cell of the map, or one terrain.
pub type Outside = nearest | terrain(Terrain)

// Where a patch is. A band is a row of patches.
pub data Place { column: Side, band: Side }

// Returns the position of the patch's first cell.
pub fn Place.left(self) -> Size { @column * patch.width }

pub fn Place.top(self) -> Size { @band * patch.height }

// The map's size, and what's beyond it.
pub data Frame { width: Side, height: Side, outside: Outside }

pub fn Frame.columns(self) -> Side { @width.ceil_div(patch.width) }

pub fn Frame.bands(self) -> Side {
  if @width == 0 { 0 } else { @height.ceil_div(patch.height) }
}

// Less work than this isn't worth handing to another core.
pub const patches_per_job = 64

// Says whether a patch is on the map, with all of its margin.
pub fn Frame.encloses(self, place: Place) -> Bool {
  margin <= place.left() <= @width - patch.width - margin
    and margin <= place.top() <= @height - patch.height - margin
}

// Returns the cells of a patch that are on the map.
pub inline fn Frame.cells_on_map(self, place: Place) -> Cells {
  row = patch.span_mask(0, min(@width - place.left(), patch.width))
  rows = @height - place.top()
  var cells = [u64(0); patch.height]
  for r in 0..patch.height {
    cells[r] = if r < rows { row } else { 0 }
  }

  cells
}

// The patches are in reading order.
pub type Planes {
  pub readonly frame: Frame,
  pub readonly terrain_count: TerrainCount,
  columns: Side,
  patches: List<Patch>,
}

pub data UnknownTerrain {}

// `cells` has a terrain for each cell, row by row.
pub fn Planes.new(frame: Frame, cells: [Terrain], terrain_count: TerrainCount) -> Planes
    fails UnknownTerrain {
  require cells.size == frame.width * frame.height

  columns = frame.columns()
  var patches = List.filled(frame.bands() * columns, Patch.blank())
  patches.parallel_chunks(patches_per_job, (start, edit job) => {
    var scratch = List<Piece>()
    for i, edit each_patch in job {
      place = Place { column: (start + i) % columns, band: (start + i) / columns }
      each_patch = read_patch(frame, cells, place, edit scratch)
      if scratch.any(piece => piece.terrain >= terrain_count) { fail UnknownTerrain {} }
    }
  })

  Planes { frame, terrain_count, columns, patches }
}

simd fn read_patch(
  frame: Frame,
  cells: [Terrain],
  place: Place,
  edit scratch: List<Piece>,
) -> Patch {
  (left, top) = (place.left() - margin, place.top() - margin)
  var picture: Picture = [[u8(0); 64]; patch.padded_height]
  if frame.encloses(place) {
    for r in 0..patch.padded_height {
      at = (top + r) * frame.width + left
      picture[r].copy_from(cells[at..at + 64])
    }
  } else {
    for r, edit line in picture { read_edge(frame, cells, left, top + r, edit line) }
  }

  Patch(picture, edit scratch)
}

// Reads 64 cells that may be partly off the map.
fn read_edge(frame: Frame, cells: [Terrain], left: Int, y: Int, edit line: [Terrain; 64]) {
  nearest_y = y.clamp(0, frame.height - 1)
  row = cells.chunk(nearest_y, frame.width)
  (from, to) = (max(-left, 0), min(frame.width - left, 64))
  match frame.outside {
    :nearest => {
      line[..from].fill(row[0])
      line[to..].fill(row[row.size - 1])
    }
    :terrain(terrain) => {
      line.fill(terrain)
      if y != nearest_y { return }
    }
  }

  line[from..to].copy_from(row[left + from..left + to])
}

pub fn Planes.patch_at(self, place: Place) -> edit Patch {
  @patches[place.band * @columns + place.column]
}

// Starts to fetch the patch that has this position in reading order.
pub inline fn Planes.prefetch(self, number: Size) {
  pieces = @patches[number].pieces
  for i in 0..pieces.size { pieces.prefetch(i) }
}

pub fn Planes.terrain_at(self, x: Side, y: Side) -> Terrain {
  place = Place { column: x / patch.width, band: y / patch.height }
  @patch_at(place).terrain_at(x - place.left(), y - place.top())
}

// Returns the cells of a patch that have one of these terrains at an offset, which can be any size.
pub simd fn Planes.look_far(self, place: Place, offset: Offset, terrains: TerrainSet) -> Cells {
  column = place.column + offset.x.floor_div(patch.width)
  band = place.band + offset.y.floor_div(patch.height)
  shift = offset.x.floor_mod(patch.width)
  var rows = [u64(0); 2 * patch.height]
  for half in 0..2 {
    low = @cells_of(terrains, column, band + half)
    high = @cells_of(terrains, column + 1, band + half)
    for r in 0..patch.height {
      rows[half * patch.height + r] = window(low[r], high[r], shift)
    }
  }

  top = offset.y.floor_mod(patch.height)
  var cells = [u64(0); patch.height]
  cells.copy_from(rows[top..top + patch.height])
  cells
}

// The patch may be beyond the map, where the outermost cell of the nearest margin carries on.
inline fn Planes.cells_of(self, terrains: TerrainSet, column: Int, band: Int) -> Cells {
  near = Place { column: column.clamp(0, @columns - 1), band: band.clamp(0, @frame.bands() - 1) }
  var cells = if band == near.band {
    @patch_at(near).cells_of<patch.height>(terrains, margin)
  } else {
    outermost = if band < 0 { 0 } else { patch.padded_height - 1 }
    [@patch_at(near).cells_of<1>(terrains, outermost)[0]; patch.height]
  }

  if column == near.column {
    for r in 0..patch.height { cells[r] >>= margin }
  } else {
    edge: u64 = if column < 0 { 1 } else { 1 << 63 }
    for r in 0..patch.height {
      cells[r] = if (cells[r] & edge) != 0 { u64.max_value() } else { 0 }
    }
  }

  cells
}

// Returns a patch's width of cells, which start `shift` cells into `low` and carry on into `high`.
fn window(low: u64, high: u64, shift: Int) -> u64 {
  require 0 <= shift < patch.width
  claim every k in 0..patch.width {
    has_bit(result, k)
      == if k + shift < patch.width {
        has_bit(low, k + shift)
      } else {
        has_bit(high, k + shift - patch.width)
      }
  }

  ((low & ((1 << patch.width) - 1)) >> shift) | (high <<% (patch.width - shift))
}
