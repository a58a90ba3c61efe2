// Every cell's tile, kept as the number of its choice.
//
// Reading a row is then only a lookup, and a stroke has something to compare its results with.

import ./choices { Choice, Choices }
import ./planes { Side }

// A number nearly always fits in 16 bits. If the rules have more choices than that, each row of low
// halves is followed by a row of high ones.
pub type Layer { stride: Size, is_wide: Bool, halves: List<u16> }

pub fn Layer.new(width: Side, height: Side, choices: Choices) -> Layer {
  is_wide = choices.all.size > 1 << 16
  halves = List.filled(width * height * (1 + Int(is_wide)), u16(0))
  Layer { stride: width, is_wide, halves }
}

fn Layer.row_start(self, y: Side) -> Size { y * @stride * (1 + Int(@is_wide)) }

pub fn Layer.number_at(self, x: Side, y: Side) -> u32 {
  at = @row_start(y) + x
  high = if @is_wide { @halves[at + @stride] } else { 0 }
  (u32(high) << 16) | u32(@halves[at])
}

// Returns whether the cell had another number.
pub fn Layer.put(edit self, x: Side, y: Side, number: u32) -> Bool {
  is_new = @number_at(x, y) != number
  at = @row_start(y) + x
  @halves[at] = u16.wrap(number)
  if @is_wide { @halves[at + @stride] = u16(number >> 16) }
  is_new
}

// Looks up the first tiles of a row.
pub fn Layer.write_row(self, y: Side, choices: Choices, edit tiles: [Choice?]) {
  if @is_wide {
    for x, edit tile in tiles { tile = choices.all[@number_at(x, y)] }
  } else {
    start = @row_start(y)
    look_up(@halves[start..start + tiles.size], choices.all, edit tiles)
  }
}

fn look_up(numbers: [u16], all: [Choice?], edit tiles: [Choice?]) {
  require numbers.size == tiles.size

  for x, edit tile in tiles { tile = all[numbers[x]] }
}
