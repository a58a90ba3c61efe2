// The shapes that a stroke is made of, and the cells that they cover.

import ./patch { Padded, margin, padded_height }
import ./planes { Frame, Place, Side }
import ./terrain_set { Terrain }

// A brush may hang over the map's edge, so this can be negative.
pub type Coordinate = Int where -(1 << 31) <= it < 1 << 31

data Rectangle { left: Coordinate, top: Coordinate, width: Side, height: Side }
data Disc { x: Coordinate, y: Coordinate, radius: Side }
type Shape = rectangle(Rectangle) | disc(Disc)

// One touch of the brush.
pub type Dab { pub readonly terrain: Terrain, shape: Shape }

pub fn Dab.cell(terrain: Terrain, x: Coordinate, y: Coordinate) -> Dab {
  Dab.rectangle(terrain, x, y, 1, 1)
}

pub fn Dab.rectangle(
  terrain: Terrain,
  left: Coordinate,
  top: Coordinate,
  width: Side,
  height: Side,
) -> Dab {
  Dab { terrain, shape: :rectangle(Rectangle { left, top, width, height }) }
}

// Covers the cells that are less than `radius` and a half from (x, y), so 0 is one cell.
pub fn Dab.disc(terrain: Terrain, x: Coordinate, y: Coordinate, radius: Side) -> Dab {
  Dab { terrain, shape: :disc(Disc { x, y, radius }) }
}

// The right column and the bottom row are the ones after the last.
internal data Bounds { left: Side, top: Side, right: Side, bottom: Side }

// Part of a row, from one position up to another.
data Span { from: Side, to: Side } where from < to

// Returns a box around the part of the dab that's on a map of this size.
internal fn Dab.bounds(self, width: Side, height: Side) -> Bounds? {
  (top, bottom) = @shape.rows()
  (left, right) = match @shape {
    :rectangle(box) => (box.left, box.left + box.width)
    :disc(disc) => (disc.x - disc.radius, disc.x + disc.radius + 1)
  }

  across = try clipped(left, right, width)
  down = try clipped(top, bottom, height)
  Bounds { left: across.from, top: down.from, right: across.to, bottom: down.to }
}

// Adds the dab's cells to those that are covered in a patch and its margin.
internal inline fn Dab.cover(self, frame: Frame, place: Place, edit covered: Padded) {
  (left, top) = (place.left() - margin, place.top() - margin)
  is_enclosed = frame.encloses(place)
  match @shape {
    :rectangle(box) if is_enclosed => box.cover(left, top, edit covered)
    :disc(disc) if is_enclosed and disc.radius <= max_stamp_radius =>
      disc.stamp(left, top, edit covered)
    else => {
      rows = @cover_by_rows(frame, left, top)
      for r in 0..padded_height { covered[r] |= rows[r] }
    }
  }
}

inline fn Rectangle.cover(self, left: Int, top: Int, edit covered: Padded) {
  span = clipped(@left - left, @left + @width - left, 64) else return
  row = patch.span_mask(span.from, span.to)
  (first, end) = (@top - top, @top + @height - top)
  for r in 0..padded_height {
    covered[r] |= if (first <= r) & (r < end) { row } else { 0 }
  }
}

// A disc that's no wider than a word is drawn in advance, with enough empty rows above and below
// that any patch's share is one slice.
const max_stamp_radius = 31
const stamp_middle = max_stamp_radius + padded_height
const stamps: List<List<u64>> = List.filled_by(max_stamp_radius + 1, radius => draw_stamp(radius))

fn draw_stamp(radius: Side) -> List<u64> {
  dab = Dab.disc(0, max_stamp_radius, stamp_middle, radius)
  List.filled_by(2 * stamp_middle, y => {
    span = dab.span(y, 64, 2 * stamp_middle) else return 0
    patch.span_mask(span.from, span.to)
  })
}

inline fn Disc.stamp(self, left: Int, top: Int, edit covered: Padded) {
  shift = @x - left - max_stamp_radius
  first = stamp_middle + top - @y
  if not -64 < shift < 64 { return }
  rows = stamps[@radius].slice(first, first + padded_height) else return
  (rightward, leftward) = (max(shift, 0), max(-shift, 0))
  for r in 0..padded_height { covered[r] |= (rows[r] <<% rightward) >> leftward }
}

// Works for any dab, and at the map's edge.
fn Dab.cover_by_rows(self, frame: Frame, left: Int, top: Int) -> Padded {
  // Where the map's edge is repeated outward, a dab that touches the edge runs on beyond it.
  repeats = frame.outside is :nearest
  var covered: Padded = [0; padded_height]
  for r, edit row in covered {
    y = if repeats { (top + r).clamp(0, frame.height - 1) } else { top + r }
    span = @span(y, frame.width, frame.height) else continue
    from = if repeats and span.from == 0 { 0 } else { max(span.from - left, 0) }
    to = if repeats and span.to == frame.width { 64 } else { min(span.to - left, 64) }
    if from < to { row = patch.span_mask(from, to) }
  }

  covered
}

// Returns the part of one of the dab's rows that's on a map of this size.
fn Dab.span(self, y: Int, width: Side, height: Side) -> Span? {
  claim if result is some(span) { 0 <= y < height and span.to <= width }

  (top, bottom) = @shape.rows()
  if not max(top, 0) <= y < min(bottom, height) { return none }
  (left, right) = @shape.columns(y)
  clipped(left, right, width)
}

fn clipped(from: Int, to: Int, size: Side) -> Span? {
  if max(from, 0) >= min(to, size) { return none }
  Span { from: max(from, 0), to: min(to, size) }
}

// Returns the first row, and the one after the last.
fn Shape.rows(self) -> (Int, Int) {
  match self {
    :rectangle(box) => (box.top, box.top + box.height)
    :disc(disc) => (disc.y - disc.radius, disc.y + disc.radius + 1)
  }
}

// Returns the same for the columns, in one of the shape's rows.
fn Shape.columns(self, y: Side) -> (Int, Int) {
  match self {
    :rectangle(box) => (box.left, box.left + box.width)
    :disc(disc) => {
      half = (disc.radius * (disc.radius + 1) - (y - disc.y) * (y - disc.y)).isqrt()
      (disc.x - half, disc.x + half + 1)
    }
  }
}
