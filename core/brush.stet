// The shapes that a stroke is made of, and the cells that they cover.

part proofs/brush

import ./patch { Padded, has_cell, margin, padded_height }
import ./planes { Frame, Place, Side, nearest }
import ./terrain_set { Terrain }

// A brush may hang over the map's edge, so this can be negative.
pub type Coordinate = Int where -(1 << 31) <= it < 1 << 31

data Rectangle { left: Coordinate, top: Coordinate, width: Side, height: Side }
data Disc { x: Coordinate, y: Coordinate, radius: Side }
type Shape = rectangle(Rectangle) | disc(Disc)

// One touch of the brush.
pub type Dab { pub readonly terrain: Terrain, shape: Shape }

// Says whether a cell is in the dab's shape, on the map or not.
pub spec fn Dab.has(self, x: Int, y: Int) -> Bool {
  match @shape {
    :rectangle(box) => box.has(x, y)
    :disc(disc) => is_in_disc(x - disc.x, y - disc.y, disc.radius)
  }
}

spec fn Rectangle.has(self, x: Int, y: Int) -> Bool {
  @left <= x < @left + @width and @top <= y < @top + @height
}

// The distance is less than the radius and a half. Both are doubled, to keep them whole.
pub spec fn is_in_disc(across: Int, down: Int, radius: Int) -> Bool {
  opaque

  4 * (across * across + down * down) < (2 * radius + 1) * (2 * radius + 1)
}

// Says whether the dab paints what patterns see at a position. Beyond the map's edge, that's either
// the nearest cell or a terrain that can't be painted.
internal spec fn Dab.paints(self, frame: Frame, x: Int, y: Int) -> Bool {
  frame.beyond(x, y) is none and @has(nearest(x, frame.width), nearest(y, frame.height))
}

pub fn Dab.cell(terrain: Terrain, x: Coordinate, y: Coordinate) -> Dab {
  claim result.terrain == terrain
  claim every u: Int {
    every v: Int { result.has(u, v) == (u == x and v == y) }
  }

  Dab.rectangle(terrain, x, y, 1, 1)
}

pub fn Dab.rectangle(
  terrain: Terrain,
  left: Coordinate,
  top: Coordinate,
  width: Side,
  height: Side,
) -> Dab {
  claim result.terrain == terrain
  claim every x: Int {
    every y: Int {
      result.has(x, y) == (0 <= x - left < width and 0 <= y - top < height)
    }
  }

  Dab { terrain, shape: :rectangle(Rectangle { left, top, width, height }) }
}

// Covers the cells that are less than `radius` and a half from (x, y), so 0 is one cell.
pub fn Dab.disc(terrain: Terrain, x: Coordinate, y: Coordinate, radius: Side) -> Dab {
  claim result.terrain == terrain
  claim every u: Int {
    every v: Int { result.has(u, v) == is_in_disc(u - x, v - y, radius) }
  }

  Dab { terrain, shape: :disc(Disc { x, y, radius }) }
}

// The right column and the bottom row are the ones after the last.
internal data Bounds { left: Side, top: Side, right: Side, bottom: Side }

// Part of a row, from one position up to another.
data Span { from: Side, to: Side } where from < to

// Returns a box around the part of the dab that's on a map of this size.
internal fn Dab.bounds(self, width: Side, height: Side) -> Bounds? {
  claim if result is some(box) {
    box.left < box.right <= width and box.top < box.bottom <= height
  }

  claim every y in 0..height {
    every x in 0..width {
      if @has(x, y) {
        result is some(box) and box.left <= x < box.right and box.top <= y < box.bottom
      }
    }
  }

  (top, bottom) = @shape.rows()
  (left, right) = match @shape {
    :rectangle(box) => (box.left, box.left + box.width)
    :disc(disc) => (disc.x - disc.radius, disc.x + disc.radius + 1)
  }

  across = try clipped(left, right, width)
  down = try clipped(top, bottom, height)
  Bounds { left: across.from, top: down.from, right: across.to, bottom: down.to }
}

// Adds the dab's cells to those that are covered in a patch and its margin.
internal inline fn Dab.cover(self, frame: Frame, place: Place, edit covered: Padded) {
  claim if frame.has_patch(place.column, place.band) {
    every r in 0..padded_height {
      every k in 0..64 {
        has_cell(covered, r, k)
          == (has_cell(old covered, r, k)
            or @paints(frame, place.left() + k - margin, place.top() + r - margin))
      }
    }
  }

  (left, top) = (place.left() - margin, place.top() - margin)
  is_enclosed = frame.encloses(place)
  match @shape {
    :rectangle(box) if is_enclosed => box.cover(left, top, edit covered)
    :disc(disc) if is_enclosed and disc.radius <= max_stamp_radius =>
      disc.stamp(left, top, edit covered)
    else => {
      rows = @cover_by_rows(frame, left, top)
      for r in 0..padded_height { covered[r] |= rows[r] }
    }
  }
}

inline fn Rectangle.cover(self, left: Int, top: Int, edit covered: Padded) {
  claim every r in 0..padded_height {
    every k in 0..64 {
      has_cell(covered, r, k) == (has_cell(old covered, r, k) or @has(left + k, top + r))
    }
  }

  span = clipped(@left - left, @left + @width - left, 64) else return
  row = patch.span_mask(span.from, span.to)
  (first, end) = (@top - top, @top + @height - top)
  for r in 0..padded_height {
    covered[r] |= if (first <= r) & (r < end) { row } else { 0 }
  }
}

// A disc that's no wider than a word is drawn in advance, with enough empty rows above and below
// that any patch's share is one slice.
const max_stamp_radius = 31
const stamp_middle = max_stamp_radius + padded_height
const stamps: Stamps = draw_stamps()

type Stamps { by_radius: List<List<u64>> }
  claim @by_radius.size == max_stamp_radius + 1
  claim every radius, rows in @by_radius { is_stamp(rows, radius) }

fn draw_stamps() -> Stamps {
  Stamps { by_radius: List.filled_by(max_stamp_radius + 1, radius => draw_stamp(radius)) }
}

fn draw_stamp(radius: Side) -> List<u64> {
  claim is_stamp(result, radius)

  dab = Dab.disc(0, max_stamp_radius, stamp_middle, radius)
  List.filled_by(2 * stamp_middle, y => {
    span = dab.span(y, 64, 2 * stamp_middle) else return 0
    patch.span_mask(span.from, span.to)
  })
}

inline fn Disc.stamp(self, left: Int, top: Int, edit covered: Padded) {
  require @radius <= max_stamp_radius
  claim every r in 0..padded_height {
    every k in 0..64 {
      has_cell(covered, r, k)
        == (has_cell(old covered, r, k) or is_in_disc(left + k - @x, top + r - @y, @radius))
    }
  }

  prove is_stamp(stamps.by_radius[@radius], @radius)
  shift = @x - left - max_stamp_radius
  first = stamp_middle + top - @y
  if not -64 < shift < 64 { return }
  rows = stamps.by_radius[@radius].slice(first, first + padded_height) else return
  (rightward, leftward) = (max(shift, 0), max(-shift, 0))
  for r in 0..padded_height { covered[r] |= (rows[r] <<% rightward) >> leftward }
}

// Works for any dab, and at the map's edge.
fn Dab.cover_by_rows(self, frame: Frame, left: Int, top: Int) -> Padded {
  claim if frame.has(0, 0) {
    every r in 0..padded_height {
      every k in 0..64 { has_cell(result, r, k) == @paints(frame, left + k, top + r) }
    }
  }

  // Where the map's edge is repeated outward, a dab that touches the edge runs on beyond it.
  repeats = frame.outside is :nearest
  var covered: Padded = [0; padded_height]
  for r, edit row in covered {
    y = if repeats { (top + r).clamp(0, frame.height - 1) } else { top + r }
    span = @span(y, frame.width, frame.height) else continue
    from = if repeats and span.from == 0 { 0 } else { max(span.from - left, 0) }
    to = if repeats and span.to == frame.width { 64 } else { min(span.to - left, 64) }
    if from < to { row = patch.span_mask(from, to) }
  }

  covered
}

// Returns the part of one of the dab's rows that's on a map of this size.
fn Dab.span(self, y: Int, width: Side, height: Side) -> Span? {
  claim if result is some(span) { 0 <= y < height and span.to <= width }
  claim every x in 0..width {
    (result is some(span) and span.from <= x < span.to) == (0 <= y < height and @has(x, y))
  }

  (top, bottom) = @shape.rows()
  if not max(top, 0) <= y < min(bottom, height) { return none }
  (left, right) = @shape.columns(y)
  clipped(left, right, width)
}

fn clipped(from: Int, to: Int, size: Side) -> Span? {
  if max(from, 0) >= min(to, size) { return none }
  Span { from: max(from, 0), to: min(to, size) }
}

// Returns the first row, and the one after the last.
fn Shape.rows(self) -> (Int, Int) {
  match self {
    :rectangle(box) => (box.top, box.top + box.height)
    :disc(disc) => (disc.y - disc.radius, disc.y + disc.radius + 1)
  }
}

// Returns the same for the columns, in one of the shape's rows.
fn Shape.columns(self, y: Side) -> (Int, Int) {
  claim if self is :disc(disc) {
    every x: Int {
      (result.0 <= x < result.1) == is_in_disc(x - disc.x, y - disc.y, disc.radius)
    }
  }

  match self {
    :rectangle(box) => (box.left, box.left + box.width)
    :disc(disc) => {
      half = (disc.radius * (disc.radius + 1) - (y - disc.y) * (y - disc.y)).isqrt()

      (disc.x - half, disc.x + half + 1)
    }
  }
}
