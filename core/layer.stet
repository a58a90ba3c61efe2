// Every cell's tile, kept as the number of its choice.
//
// Reading a row is then only a lookup, and a stroke has something to compare its results with.

import masks
import ./choices { Choice, Choices }
import ./matcher { Award }
import ./patch { Cells }
import ./planes { Frame, Place, Side }
import ./stroke { Region }

// A cell's new tile.
pub data Change { x: Side, y: Side, choice: Choice? }

// A byte can pick from a table of this size in one vector instruction.
const batch_bits = 6
const batch_size = 1 << batch_bits

// A number nearly always fits in 16 bits. If the rules have more choices than that, each row of low
// halves is followed by a row of high ones. `stride` leaves room for 64 cells in the last patch.
pub type Layer { stride: Size, is_wide: Bool, halves: List<u16> }

pub fn Layer.new(frame: Frame, choices: Choices) -> Layer {
  is_wide = choices.all.size > 1 << 16
  stride = if frame.width == 0 { 0 } else { (frame.columns() - 1) * patch.width + 64 }
  halves = List.filled(stride * frame.height * (1 + Int(is_wide)), u16(0))
  Layer { stride, is_wide, halves }
}

fn Layer.row_start(self, y: Side) -> Size { y * @stride * (1 + Int(@is_wide)) }

fn Layer.number_at(self, x: Side, y: Side) -> u32 {
  at = @row_start(y) + x
  high = if @is_wide { @halves[at + @stride] } else { 0 }
  (u32(high) << 16) | u32(@halves[at])
}

// Starts to fetch the numbers that `store` will compare, which a stroke seldom finds in the cache.
pub fn Layer.prefetch(self, place: Place, cells: Cells) {
  start = @row_start(place.top()) + place.left()
  for r, row in cells {
    at = if row != 0 { start + r * @stride } else { start }
    for k in [0, 32, 63] { @halves.prefetch(at + k) }
  }
}

// Gives each awarded cell its winner's tile, and returns the cells that had another.
pub simd fn Layer.store(edit self, place: Place, awards: [Award], choices: Choices) -> Cells {
  var changed = [u64(0); patch.height]
  if @is_wide {
    for award in awards { @store_wide(place, award, choices, edit changed) }
  } else {
    for batch in awards.chunks(batch_size) { @store_batch(place, batch, choices, edit changed) }
  }

  changed
}

// Takes the same time for each row, however many awards it has.
inline fn Layer.store_batch(
  edit self,
  place: Place,
  batch: [Award],
  choices: Choices,
  edit changed: Cells,
) {
  require batch.size <= batch_size

  // Each cell's position in the batch is spelled out in binary, with a plane for each digit.
  var digits = [[u64(0); patch.height]; batch_bits], awarded = [u64(0); patch.height]
  var firsts = [u16(0); batch_size], counts = [u16(0); batch_size]
  for i, award in batch {
    variants = choices.variants(award.winner)
    (firsts[i], counts[i]) = (u16(variants.first), u16(variants.count))
    for r in 0..patch.height { awarded[r] |= award.cells[r] }
    for d in 0..batch_bits {
      digit = u64.wrap(-((i >> d) & 1))
      for r in 0..patch.height { digits[d][r] |= award.cells[r] & digit }
    }
  }

  var rows = u64(masks.bitmask_x16(r => awarded[r] != 0))
  while rows != 0 {
    r = masks.first_set_bit(rows)
    rows = masks.clear_first_set_bit(rows)

    var picked = [u8(0); 64]
    for d in 0..batch_bits {
      word = digits[d][r]
      for k in 0..64 {
        picked[k] = if (word >> k) & 1 != 0 { picked[k] | (u8(1) << d) } else { picked[k] }
      }
    }

    var first = [u16(0); 64], count = [u16(0); 64]
    for k in 0..64 { first[k] = firsts[picked[k] % batch_size] }
    for k in 0..64 { count[k] = counts[picked[k] % batch_size] }
    numbers = choices.pick_row(first, count, place.left(), place.top() + r)

    at = (place.top() + r) * @stride + place.left()
    edit stored = @halves[at..at + 64]
    differing = masks.bitmask_x64(k => stored[k] != numbers[k]) & awarded[r]
    for k in 0..64 {
      stored[k] = if (differing >> k) & 1 != 0 { numbers[k] } else { stored[k] }
    }

    changed[r] |= differing
  }
}

fn Layer.store_wide(edit self, place: Place, award: Award, choices: Choices, edit changed: Cells) {
  for r, row in award.cells {
    var left = row
    while left != 0 {
      k = masks.first_set_bit(left)
      left = masks.clear_first_set_bit(left)

      (x, y) = (place.left() + k, place.top() + r)
      number = choices.pick(award.winner, x, y)
      if number != @number_at(x, y) { changed[r] |= u64(1) << k }
      at = @row_start(y) + x
      @halves[at] = u16.wrap(number)
      @halves[at + @stride] = u16(number >> 16)
    }
  }
}

// Looks up the first tiles of a row.
pub fn Layer.write_row(self, y: Side, choices: Choices, edit tiles: [Choice?]) {
  if @is_wide {
    for x, edit tile in tiles { tile = choices.all[@number_at(x, y)] }
  } else {
    start = @row_start(y)
    look_up(@halves[start..start + tiles.size], choices.all, edit tiles)
  }
}

fn look_up(numbers: [u16], all: [Choice?], edit tiles: [Choice?]) {
  require numbers.size == tiles.size

  for x, edit tile in tiles { tile = all[numbers[x]] }
}

// Lists the regions' cells in reading order, with their tiles.
pub simd fn Layer.changes_in(self, regions: [Region], choices: Choices) -> List<Change> {
  count = regions.sum(region => region.cells.sum(row => row.count_ones()))
  var changes = List.filled(count, Change { x: 0, y: 0, choice: none }), done = 0
  for band in regions.chunks_by(region => region.place.band) {
    for r in 0..patch.height {
      for region in band {
        cells = region.cells[r]
        if cells == 0 { continue }
        end = done + cells.count_ones()
        @write_changes(
          region.place.left(),
          region.place.top() + r,
          cells,
          choices.all,
          edit changes[done..end],
        )
        done = end
      }
    }
  }

  changes
}

// Writes a change for each of the 64 cells from `left` whose bit is set.
inline fn Layer.write_changes(
  self,
  left: Side,
  y: Side,
  cells: u64,
  all: [Choice?],
  edit changes: [Change],
) {
  start = @row_start(y) + left
  numbers = @halves[start..start + 64]
  var rest = cells
  for edit change in changes {
    k = masks.first_set_bit(rest)
    rest = masks.clear_first_set_bit(rest)
    change.x = left + k
    change.y = y
    change.choice = all[if @is_wide { @number_at(left + k, y) } else { numbers[k] }]
  }
}
