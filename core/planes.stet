// A map's terrain, as one bit plane for each terrain, cut into patches.
//
// Where a patch or its margin hangs over the map's edge, it holds what patterns see there. So a
// match needs no tests for the edge.

part proofs/planes

import ./orientation { Offset }
import ./patch { Cells, Patch, Picture, Piece, has_cell, margin, padded_height }
import ./terrain_set { Terrain, TerrainCount, TerrainSet }

// Variants are chosen with 32-bit arithmetic on a cell's position.
pub type Side = Int where 0 <= it < 1 << 31

// What patterns see beyond the map's edge: the nearest cell of the map, or one terrain.
pub type Outside = nearest | terrain(Terrain)

// Where a patch is. A band is a row of patches.
pub data Place { column: Side, band: Side }

// Returns the position of the patch's first cell.
pub fn Place.left(self) -> Size { @column * patch.width }

pub fn Place.top(self) -> Size { @band * patch.height }

// The map's size, and what's beyond it.
pub data Frame { width: Side, height: Side, outside: Outside }

pub spec fn Frame.has(self, x: Int, y: Int) -> Bool { 0 <= x < @width and 0 <= y < @height }

pub spec fn Frame.has_patch(self, column: Int, band: Int) -> Bool {
  column >= 0 and band >= 0 and @has(column * patch.width, band * patch.height)
}

// Patches are numbered in reading order.
pub spec fn Frame.patch_count(self) -> Int { @bands() * @columns() }

pub spec fn Frame.number_of(self, place: Place) -> Int { place.band * @columns() + place.column }

// The nearest position along a side.
pub spec fn nearest(at: Int, size: Int) -> Int { max(min(at, size - 1), 0) }

// The one terrain that's beyond the edge, if there is one and this position is there.
pub spec fn Frame.beyond(self, x: Int, y: Int) -> Terrain? {
  if not @has(x, y) and @outside is :terrain(terrain) { terrain } else { none }
}

// What a pattern sees at any position, on a map that has these cells.
pub spec fn Frame.seen(self, cells: [Terrain], x: Int, y: Int) -> Terrain {
  @beyond(x, y) else (cells.get(nearest(y, @height) * @width + nearest(x, @width)) else 0)
}

pub fn Frame.columns(self) -> Side { @width.ceil_div(patch.width) }

pub fn Frame.bands(self) -> Side {
  if @width == 0 { 0 } else { @height.ceil_div(patch.height) }
}

// Less work than this isn't worth handing to another core.
pub const patches_per_job = 64

// Says whether a patch is on the map, with all of its margin.
pub fn Frame.encloses(self, place: Place) -> Bool {
  margin <= place.left() <= @width - patch.width - margin
    and margin <= place.top() <= @height - patch.height - margin
}

// Returns the cells of a patch that are on the map.
pub inline fn Frame.cells_on_map(self, place: Place) -> Cells {
  claim every r in 0..patch.height {
    every k in 0..64 {
      has_cell(result, r, k) == (k < patch.width and @has(place.left() + k, place.top() + r))
    }
  }

  row = patch.span_mask(0, min(@width - place.left(), patch.width))
  rows = @height - place.top()
  var cells = [u64(0); patch.height]
  for r in 0..patch.height {
    cells[r] = if r < rows { row } else { 0 }
  }

  cells
}

// The patches are in reading order.
pub type Planes {
  pub readonly frame: Frame,
  pub readonly terrain_count: TerrainCount,
  columns: Side,
  pub readonly patches: List<Patch>,
}
  claim @columns == @frame.columns() and @patches.size == @frame.bands() * @columns

pub spec fn Planes.patch_in(self, column: Int, band: Int) -> Patch? {
  @patches.get(band * @columns + column)
}

// What a pattern sees at any position. That's never read from a margin.
pub spec fn Planes.seen(self, x: Int, y: Int) -> Terrain {
  opaque

  (u, v) = (nearest(x, @frame.width), nearest(y, @frame.height))
  if @frame.beyond(x, y) is some(terrain) { return terrain }
  owner = @patch_in(u / patch.width, v / patch.height) else return 0
  owner.shown(v % patch.height + margin, u % patch.width + margin)
}

// Beyond the edge, patterns see the terrain that the caller chose, or else the nearest cell.
pub proof fn seen_beyond_the_edge(planes: Planes, x: Int, y: Int) {
  spec frame = planes.frame

  require frame.has(0, 0)

  claim planes.seen(x, y)
    == (frame.beyond(x, y) else planes.seen(nearest(x, frame.width), nearest(y, frame.height)))
}

// Each patch's margin repeats the cells around it, and it has only the rules' terrains.
pub spec fn Planes.is_sound(self) -> Bool {
  opaque

  every column in 0..@frame.columns() {
    every band in 0..@frame.bands() {
      @patch_in(column, band) is some(found) and @is_shown_by(found, column, band)
    }
  }
}

pub spec fn Planes.is_shown_by(self, found: Patch, column: Int, band: Int) -> Bool {
  not found.pieces.is_empty() and every r in 0..padded_height {
    every k in 0..64 {
      found.shown(r, k)
          == @seen(column * patch.width + k - margin, band * patch.height + r - margin)
        and found.shown(r, k) < @terrain_count
    }
  }
}

// One cell of some map, with all that a pattern could see from there.
pub spec data Spot { planes: Planes, x: Int, y: Int }

pub spec fn Planes.spot(self, x: Int, y: Int) -> Spot { Spot { planes: self, x, y } }

pub spec fn Spot.terrain(self) -> Terrain { @planes.seen(@x, @y) }

pub spec fn Spot.sees(self, offset: Offset) -> Terrain {
  @planes.seen(@x + offset.x, @y + offset.y)
}

// Says whether patterns see the same from two spots, as far as `reach`.
pub spec fn Spot.looks_like(self, other: Spot, reach: Int) -> Bool {
  every y in @y - reach..=@y + reach {
    every x in @x - reach..=@x + reach {
      @planes.seen(x, y) == other.planes.seen(x - @x + other.x, y - @y + other.y)
    }
  }
}

// Says whether a spot has this terrain, on a map that has no more than `terrain_count`.
pub spec fn Spot.is_of(self, center: Terrain, terrain_count: Int) -> Bool {
  @terrain() == center and every at: Offset { @sees(at) < terrain_count }
}

pub data UnknownTerrain {}

// `cells` has a terrain for each cell, row by row.
pub fn Planes.new(frame: Frame, cells: [Terrain], terrain_count: TerrainCount) -> Planes
    fails UnknownTerrain {
  require cells.size == frame.width * frame.height
  claim if succeeds {
    result.frame == frame and result.terrain_count == terrain_count and result.is_sound()
  }

  claim if succeeds {
    every y in 0..frame.height {
      every x in 0..frame.width { result.seen(x, y) == cells[y * frame.width + x] }
    }
  }

  columns = frame.columns()
  var patches = List.filled(frame.bands() * columns, Patch.blank())
  patches.parallel_chunks(patches_per_job, (start, edit job) => {
    invariant every n in 0..min(start, patches.size) {
      is_blank_or_read(patches[n], frame, cells, terrain_count, n)
    }

    read_patches(frame, cells, terrain_count, start, edit job)
  })

  if patches.any(each => each.pieces.is_empty()) { fail UnknownTerrain {} }
  built = Planes { frame, terrain_count, columns, patches }
  proof built_planes_are_sound(built, cells)
  built
}

// Reads the patches from number `start` on. One that has an unknown terrain is left blank.
fn read_patches(
  frame: Frame,
  cells: [Terrain],
  terrain_count: TerrainCount,
  start: Size,
  edit job: [Patch],
) {
  require start + job.size <= frame.bands() * frame.columns()
  claim every i in 0..job.size {
    is_blank_or_read(job[i], frame, cells, terrain_count, start + i)
  }

  columns = frame.columns()
  var scratch = List<Piece>()
  for i, edit each_patch in job {
    place = Place { column: (start + i) % columns, band: (start + i) / columns }
    each_patch = read_patch(frame, cells, place, edit scratch)
    if scratch.any(piece => piece.terrain >= terrain_count) { each_patch = Patch.blank() }
  }
}

simd fn read_patch(
  frame: Frame,
  cells: [Terrain],
  place: Place,
  edit scratch: List<Piece>,
) -> Patch {
  claim result.pieces == scratch
  claim if frame.has_patch(place.column, place.band) {
    is_read(result, frame, cells, place.column, place.band)
  }

  (left, top) = (place.left() - margin, place.top() - margin)
  var picture: Picture = [[u8(0); 64]; patch.padded_height]
  if frame.encloses(place) {
    for r in 0..patch.padded_height {
      invariant every q in 0..r {
        every k in 0..64 { picture[q][k] == frame.seen(cells, left + k, top + q) }
      }

      at = (top + r) * frame.width + left
      picture[r].copy_from(cells[at..at + 64])
    }
  } else {
    for r, edit line in picture {
      invariant every q in 0..r {
        every k in 0..64 { picture[q][k] == frame.seen(cells, left + k, top + q) }
      }

      read_edge(frame, cells, left, top + r, edit line)
    }
  }

  Patch(picture, edit scratch)
}

// Reads 64 cells that may be partly off the map.
fn read_edge(frame: Frame, cells: [Terrain], left: Int, y: Int, edit line: [Terrain; 64]) {
  claim every k in 0..64 { line[k] == frame.seen(cells, left + k, y) }

  nearest_y = y.clamp(0, frame.height - 1)
  row = cells.chunk(nearest_y, frame.width)
  (from, to) = (max(-left, 0), min(frame.width - left, 64))
  match frame.outside {
    :nearest => {
      line[..from].fill(row[0])
      line[to..].fill(row[row.size - 1])
    }
    :terrain(terrain) => {
      line.fill(terrain)
      if y != nearest_y { return }
    }
  }

  line[from..to].copy_from(row[left + from..left + to])
}

pub fn Planes.patch_at(self, place: Place) -> edit Patch {
  @patches[place.band * @columns + place.column]
}

// Starts to fetch the patch that has this position in reading order.
pub inline fn Planes.prefetch(self, number: Size) {
  pieces = @patches[number].pieces
  for i in 0..pieces.size { pieces.prefetch(i) }
}

pub fn Planes.terrain_at(self, x: Side, y: Side) -> Terrain {
  claim if @frame.has(x, y) { result == @seen(x, y) }

  place = Place { column: x / patch.width, band: y / patch.height }
  @patch_at(place).terrain_at(x - place.left(), y - place.top())
}

// Does the same as `terrain_at` for a run of one row's cells, from `left` on.
pub simd fn Planes.read_run(self, left: Side, y: Side, edit run: [Terrain]) {
  require left + run.size <= @frame.width, y < @frame.height
  claim every i in 0..run.size { run[i] == @seen(left + i, y) }

  var done = 0
  while done < run.size {
    place = Place { column: (left + done) / patch.width, band: y / patch.height }
    skipped = left + done - place.left()
    count = min(patch.width - skipped, run.size - done)
    line = @patch_at(place).line(y - place.top() + margin)
    run[done..done + count].copy_from(line[margin + skipped..margin + skipped + count])
    done += count
  }
}

// Returns the cells of a patch that have one of these terrains at an offset, which can be any size.
pub simd fn Planes.look_far(self, place: Place, offset: Offset, terrains: TerrainSet) -> Cells {
  claim if @is_sound() and @frame.has(0, 0) {
    every r in 0..patch.height {
      every k in 0..patch.width {
        has_cell(result, r, k)
          == terrains.has(@seen(place.left() + k + offset.x, place.top() + r + offset.y))
      }
    }
  }

  column = place.column + offset.x.floor_div(patch.width)
  band = place.band + offset.y.floor_div(patch.height)
  shift = offset.x.floor_mod(patch.width)
  var rows = [u64(0); 2 * patch.height]
  for half in 0..2 {
    invariant if @is_sound() and @frame.has(0, 0) {
      every r in 0..half * patch.height {
        every k in 0..patch.width {
          has_cell(rows, r, k)
            == terrains.has(@seen(column * patch.width + shift + k, band * patch.height + r))
        }
      }
    }

    low = @cells_of(terrains, column, band + half)
    high = @cells_of(terrains, column + 1, band + half)
    for r in 0..patch.height {
      invariant if @is_sound() and @frame.has(0, 0) {
        every q in 0..half * patch.height + r {
          every k in 0..patch.width {
            has_cell(rows, q, k)
              == terrains.has(@seen(column * patch.width + shift + k, band * patch.height + q))
          }
        }
      }

      rows[half * patch.height + r] = window(low[r], high[r], shift)
    }
  }

  top = offset.y.floor_mod(patch.height)
  var cells = [u64(0); patch.height]
  cells.copy_from(rows[top..top + patch.height])
  cells
}

// The patch may be beyond the map, where the outermost cell of the nearest margin carries on.
inline fn Planes.cells_of(self, terrains: TerrainSet, column: Int, band: Int) -> Cells {
  claim if @is_sound() and @frame.has(0, 0) {
    every r in 0..patch.height {
      every k in 0..patch.width {
        has_cell(result, r, k)
          == terrains.has(@seen(column * patch.width + k, band * patch.height + r))
      }
    }
  }

  near = Place { column: column.clamp(0, @columns - 1), band: band.clamp(0, @frame.bands() - 1) }
  var cells = if band == near.band {
    @patch_at(near).cells_of<patch.height>(terrains, margin)
  } else {
    outermost = if band < 0 { 0 } else { patch.padded_height - 1 }
    [@patch_at(near).cells_of<1>(terrains, outermost)[0]; patch.height]
  }

  spec tall = cells
  proof if @is_sound() and @frame.has(0, 0) {
    sound_patch(self, near.column, near.band)
    prove every r in 0..patch.height {
      every k in 0..64 {
        has_cell(tall, r, k)
          == terrains.has(@seen(near.column * patch.width + k - margin, band * patch.height + r))
      }
    } by {
      same_sights(
        self,
        near.column * patch.width + k - margin,
        band * patch.height + r,
        near.column * patch.width + k - margin,
        if band == near.band {
          band * patch.height + r
        } else if band < 0 {
          -margin
        } else {
          (near.band + 1) * patch.height + 1
        },
      )
    }
  }

  if column == near.column {
    for r in 0..patch.height { cells[r] >>= margin }
  } else {
    edge: u64 = if column < 0 { 1 } else { 1 << 63 }
    for r in 0..patch.height {
      cells[r] = if (cells[r] & edge) != 0 { u64.max_value() } else { 0 }
    }
  }

  proof if @is_sound() and @frame.has(0, 0) and column != near.column {
    edge_x = near.column * patch.width + (if column < 0 { 0 } else { 63 }) - margin
    prove every r in 0..patch.height {
      every k in 0..patch.width {
        @seen(column * patch.width + k, band * patch.height + r)
          == @seen(edge_x, band * patch.height + r)
      }
    } by {
      same_sights(
        self,
        column * patch.width + k,
        band * patch.height + r,
        edge_x,
        band * patch.height + r,
      )
    }
  }

  cells
}

// Returns a patch's width of cells, which start `shift` cells into `low` and carry on into `high`.
fn window(low: u64, high: u64, shift: Int) -> u64 {
  require 0 <= shift < patch.width
  claim every k in 0..patch.width {
    has_bit(result, k)
      == if k + shift < patch.width {
        has_bit(low, k + shift)
      } else {
        has_bit(high, k + shift - patch.width)
      }
  }

  ((low & ((1 << patch.width) - 1)) >> shift) | (high <<% (patch.width - shift))
}
