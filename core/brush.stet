// The shapes that a stroke is made of, and the cells that they cover.

import ./planes { Side, Span }
import ./terrain_set { Terrain }

// A brush may hang over the map's edge, so this can be negative.
pub type Coordinate = Int where -(1 << 31) <= it < 1 << 31

data Rectangle { left: Coordinate, top: Coordinate, width: Side, height: Side }
data Disc { x: Coordinate, y: Coordinate, radius: Side }
type Shape = rectangle(Rectangle) | disc(Disc)

// One touch of the brush.
pub type Dab { pub readonly terrain: Terrain, shape: Shape }

pub fn Dab.cell(terrain: Terrain, x: Coordinate, y: Coordinate) -> Dab {
  Dab.rectangle(terrain, x, y, 1, 1)
}

pub fn Dab.rectangle(
  terrain: Terrain,
  left: Coordinate,
  top: Coordinate,
  width: Side,
  height: Side,
) -> Dab {
  Dab { terrain, shape: :rectangle(Rectangle { left, top, width, height }) }
}

// Covers the cells that are less than `radius` and a half from (x, y), so 0 is one cell.
pub fn Dab.disc(terrain: Terrain, x: Coordinate, y: Coordinate, radius: Side) -> Dab {
  Dab { terrain, shape: :disc(Disc { x, y, radius }) }
}

// Returns the part of the dab that's on a map of this size, as at most one span for each row.
internal fn Dab.spans(self, width: Side, height: Side) -> List<Span> {
  claim every span in result { span.y < height and span.to <= width }

  (top, bottom) = @shape.rows()
  var spans = List<Span>()
  for y in max(top, 0)..min(bottom, height) {
    (left, right) = @shape.columns(y)
    from = max(left, 0)
    to = min(right, width)
    if from < to { spans.push(Span { y, from, to }) }
  }

  spans
}

// Returns the first row, and the one after the last.
fn Shape.rows(self) -> (Int, Int) {
  match self {
    :rectangle(box) => (box.top, box.top + box.height)
    :disc(disc) => (disc.y - disc.radius, disc.y + disc.radius + 1)
  }
}

// Returns the same for the columns, in one of the shape's rows.
fn Shape.columns(self, y: Side) -> (Int, Int) {
  match self {
    :rectangle(box) => (box.left, box.left + box.width)
    :disc(disc) => {
      half = (disc.radius * (disc.radius + 1) - (y - disc.y) * (y - disc.y)).isqrt()
      (disc.x - half, disc.x + half + 1)
    }
  }
}
