// The shapes that a stroke is made of, and the cells that they cover.

import ./patch { Padded, margin }
import ./planes { Frame, Place, Side }
import ./terrain_set { Terrain }

// A brush may hang over the map's edge, so this can be negative.
pub type Coordinate = Int where -(1 << 31) <= it < 1 << 31

data Rectangle { left: Coordinate, top: Coordinate, width: Side, height: Side }
data Disc { x: Coordinate, y: Coordinate, radius: Side }
type Shape = rectangle(Rectangle) | disc(Disc)

// One touch of the brush.
pub type Dab { pub readonly terrain: Terrain, shape: Shape }

pub fn Dab.cell(terrain: Terrain, x: Coordinate, y: Coordinate) -> Dab {
  Dab.rectangle(terrain, x, y, 1, 1)
}

pub fn Dab.rectangle(
  terrain: Terrain,
  left: Coordinate,
  top: Coordinate,
  width: Side,
  height: Side,
) -> Dab {
  Dab { terrain, shape: :rectangle(Rectangle { left, top, width, height }) }
}

// Covers the cells that are less than `radius` and a half from (x, y), so 0 is one cell.
pub fn Dab.disc(terrain: Terrain, x: Coordinate, y: Coordinate, radius: Side) -> Dab {
  Dab { terrain, shape: :disc(Disc { x, y, radius }) }
}

// The right column and the bottom row are the ones after the last.
internal data Bounds { left: Side, top: Side, right: Side, bottom: Side }

// Part of a row, from one position up to another.
data Span { from: Side, to: Side } where from < to

// Returns a box around the part of the dab that's on a map of this size.
internal fn Dab.bounds(self, width: Side, height: Side) -> Bounds? {
  (top, bottom) = @shape.rows()
  (left, right) = match @shape {
    :rectangle(box) => (box.left, box.left + box.width)
    :disc(disc) => (disc.x - disc.radius, disc.x + disc.radius + 1)
  }

  across = try clipped(left, right, width)
  down = try clipped(top, bottom, height)
  Bounds { left: across.from, top: down.from, right: across.to, bottom: down.to }
}

// Adds the dab's cells to those that are covered in a patch and its margin.
internal fn Dab.cover(self, frame: Frame, place: Place, edit covered: Padded) {
  // Where the map's edge is repeated outward, a dab that touches the edge runs on beyond it.
  repeats = frame.outside is :nearest
  (left, top) = (place.left() - margin, place.top() - margin)
  for r, edit row in covered {
    y = if repeats { (top + r).clamp(0, frame.height - 1) } else { top + r }
    span = @span(y, frame.width, frame.height) else continue
    from = if repeats and span.from == 0 { 0 } else { max(span.from - left, 0) }
    to = if repeats and span.to == frame.width { 64 } else { min(span.to - left, 64) }
    if from < to { row |= patch.span_mask(from, to) }
  }
}

// Returns the part of one of the dab's rows that's on a map of this size.
fn Dab.span(self, y: Int, width: Side, height: Side) -> Span? {
  claim if result is some(span) { 0 <= y < height and span.to <= width }

  (top, bottom) = @shape.rows()
  if not max(top, 0) <= y < min(bottom, height) { return none }
  (left, right) = @shape.columns(y)
  clipped(left, right, width)
}

fn clipped(from: Int, to: Int, size: Side) -> Span? {
  if max(from, 0) >= min(to, size) { return none }
  Span { from: max(from, 0), to: min(to, size) }
}

// Returns the first row, and the one after the last.
fn Shape.rows(self) -> (Int, Int) {
  match self {
    :rectangle(box) => (box.top, box.top + box.height)
    :disc(disc) => (disc.y - disc.radius, disc.y + disc.radius + 1)
  }
}

// Returns the same for the columns, in one of the shape's rows.
fn Shape.columns(self, y: Side) -> (Int, Int) {
  match self {
    :rectangle(box) => (box.left, box.left + box.width)
    :disc(disc) => {
      half = (disc.radius * (disc.radius + 1) - (y - disc.y) * (y - disc.y)).isqrt()
      (disc.x - half, disc.x + half + 1)
    }
  }
}
