// Works out a resized map's frame and cells.

import ./palette { unknown_terrain_text }
import ./planes { Frame, Planes, Side }
import ./terrain_set { Terrain }

// The columns or rows to add on each side. A negative amount cuts them off.
pub data Amounts { left: Int, top: Int, right: Int, bottom: Int }

// A resize may not grow a map past this size, since running out of memory would end the editor.
const max_size = 16_384 * 16_384

pub type ResizeError =
  | unknown_terrain(Terrain)
  | negative_width
  | too_wide
  | negative_height
  | too_tall
  | too_large

pub ResizeError is Shown {
  fn text(self) -> Text {
    match self {
      :unknown_terrain(terrain) => unknown_terrain_text(terrain)
      :negative_width => "the new width would be negative"
      :too_wide => "the new width would be 2^31 cells or more"
      :negative_height => "the new height would be negative"
      :too_tall => "the new height would be 2^31 cells or more"
      :too_large =>
        "the new size would be over {max_size.with_commas()} cells, and over the present size"
    }
  }
}

// What a cell of the resized map gets.
pub spec fn new_terrain(
  planes: Planes,
  amounts: Amounts,
  fill: Terrain,
  x: Int,
  y: Int,
) -> Terrain {
  (u, v) = (x - amounts.left, y - amounts.top)
  if planes.frame.has(u, v) { planes.seen(u, v) } else { fill }
}

spec fn Amounts.lead_to(self, before: Frame, after: Frame) -> Bool {
  after.width == before.width + @left + @right and after.height == before.height + @top + @bottom
}

pub fn new_frame(frame: Frame, amounts: Amounts) -> Frame fails ResizeError {
  width = i128(frame.width) + amounts.left + amounts.right
  height = i128(frame.height) + amounts.top + amounts.bottom
  if width < 0 { fail :negative_width }
  if width >= 1 << 31 { fail :too_wide }
  if height < 0 { fail :negative_height }
  if height >= 1 << 31 { fail :too_tall }
  resized = Frame { ..frame, width: Int(width), height: Int(height) }
  if size(resized) > max(max_size, size(frame)) { fail :too_large }
  resized
}

// A row takes about a patch's memory, however short it is.
fn size(frame: Frame) -> Int {
  if frame.width == 0 { 0 } else { max(frame.width, 64) * frame.height }
}

// Returns a terrain for each cell of the new frame, row by row.
pub fn new_cells(planes: Planes, amounts: Amounts, frame: Frame, fill: Terrain) -> List<Terrain> {
  proved require amounts.lead_to(planes.frame, frame)
  claim result.size == frame.width * frame.height
  claim every y in 0..frame.height {
    every x in 0..frame.width {
      result[y * frame.width + x] == new_terrain(planes, amounts, fill, x, y)
    }
  }

  var cells = List.filled(frame.width * frame.height, u8(0))
  if cells.is_empty() { return cells }

  cells.parallel_chunks(frame.width, (start, edit row) => {
    write_row(planes, amounts, frame, fill, start / frame.width, edit row)
  })

  cells
}

fn write_row(
  planes: Planes,
  amounts: Amounts,
  frame: Frame,
  fill: Terrain,
  y: Side,
  edit row: [Terrain],
) {
  proved require amounts.lead_to(planes.frame, frame)
    and row.size == frame.width
    and y < frame.height
  claim every x in 0..row.size { row[x] == new_terrain(planes, amounts, fill, x, y) }

  row.fill(fill)
  (from, to) = kept(frame.width, amounts.left, amounts.right)
  (first_row, end_row) = kept(frame.height, amounts.top, amounts.bottom)
  if from < to and first_row <= y < end_row {
    planes.read_run(from - amounts.left, y - amounts.top, edit row[from..to])
  }
}

// Returns where the kept cells start and end along a new side. They're all but those that are
// added.
fn kept(side: Side, before: Int, after: Int) -> (Int, Int) {
  (max(before, 0), side - max(after, 0))
}
