// Chooses the tiles of one patch, and stores their numbers in its band of the layer.

import masks
import ./choices { Choices, Columns }
import ./matcher { Award, Matcher, Workspace }
import ./patch { Cells }
import ./planes { Frame, Place, Planes }

// A byte can pick from a table of this size in one vector instruction.
const batch_bits = 6
const batch_size = 1 << batch_bits

// A number nearly always fits in 16 bits. If the rules have more choices than that, each row of low
// halves is followed by a row of high ones. `stride` leaves room for 64 cells in the last patch.
pub data Layout { stride: Size, is_wide: Bool }

pub spec fn Layout.suits(self, frame: Frame) -> Bool {
  if frame.width > 0 { @stride >= (frame.columns() - 1) * patch.width + 64 }
}

pub fn Layout.new(frame: Frame, choices: Choices) -> Layout {
  claim result.suits(frame)

  // Unless it's wide, every number fits in 16 bits, and so does each count of variants.
  claim result.is_wide or every variants in choices.by_winner {
    variants.first + variants.count - 1 <= u16.max_value() and variants.count <= u16.max_value()
  }

  stride = if frame.width == 0 { 0 } else { (frame.columns() - 1) * patch.width + 64 }
  Layout { stride, is_wide: choices.all.size > 1 << 16 }
}

pub fn Layout.row_size(self) -> Size {
  if @is_wide { 2 * @stride } else { @stride }
}

pub fn Layout.band_size(self) -> Size { @row_size() * patch.height }

// `at` is where the number's low half is.
pub fn Layout.number_at(self, halves: [u16], at: Size) -> u32 {
  high = if @is_wide { halves[at + @stride] } else { 0 }
  (u32(high) << 16) | u32(halves[at])
}

pub data Tiler { planes: read Planes, matcher: read Matcher, choices: read Choices, layout: Layout }

// Chooses these cells' tiles, and returns the cells that had another.
pub simd fn Tiler.retile(
  self,
  place: Place,
  wanted: Cells,
  edit space: Workspace,
  edit band: [u16],
) -> Cells {
  // The old numbers are seldom in the cache, and can be fetched while the patch is matched.
  for r, row in wanted {
    at = place.left() + if row != 0 { r * @layout.stride } else { 0 }
    for k in [0, 32, 63] { band.prefetch(at + k) }
  }

  @matcher.match_patch(@planes, place, wanted, edit space)
  @store(place, space.awards(), false, edit band)
}

// Chooses a patch's tiles for the first time. It overwrites the start of the next patch, so a band
// has to be tiled from left to right.
pub simd fn Tiler.tile(self, place: Place, edit space: Workspace, edit band: [u16]) {
  @matcher.match_patch(@planes, place, @planes.frame.cells_on_map(place), edit space)
  _ = @store(place, space.awards(), true, edit band)
}

// Returns the cells that had another tile, unless the patch is blank.
inline fn Tiler.store(
  self,
  place: Place,
  awards: [Award],
  is_blank: Bool,
  edit band: [u16],
) -> Cells {
  var changed = [u64(0); patch.height]
  if @layout.is_wide {
    for award in awards { @store_wide(place, award, edit band, edit changed) }
  } else {
    for i in 0..awards.size.ceil_div(batch_size) {
      @store_batch(
        place,
        awards.chunk_up_to(i, batch_size),
        is_blank and i == 0,
        edit band,
        edit changed,
      )
    }
  }

  changed
}

// Takes the same time for each row, however many awards it has.
inline fn Tiler.store_batch(
  self,
  place: Place,
  batch: [Award],
  is_blank: Bool,
  edit band: [u16],
  edit changed: Cells,
) {
  require batch.size <= batch_size

  // Each award gets a code, which is spelled out with a plane for each binary digit. It's a Gray
  // code, so going from one award to the next flips one digit, for that award and all that follow
  // it.
  var digits = [[u64(0); patch.height]; batch_bits + 1], awarded = [u64(0); patch.height]
  var firsts = [u16(0); batch_size], counts = [u16(0); batch_size]
  for i, award in reverse batch {
    variants = @choices.variants(award.winner)
    code = i ^ (i >> 1)
    (firsts[code], counts[code]) = (u16(variants.first), u16(variants.count))
    for r in 0..patch.height { awarded[r] |= award.cells[r] }
    flipped = (i + batch_size).trailing_zeros()
    digits[flipped] = patch.either_alone(digits[flipped], awarded)
  }

  columns = Columns(place.left())
  var rows = u64(masks.bitmask_x16(r => awarded[r] != 0))
  while rows != 0 {
    r = masks.first_set_bit(rows)
    rows = masks.clear_first_set_bit(rows)

    var picked = [u8(0); 64]
    for d in 0..batch_bits {
      word = digits[d][r]
      for k in 0..64 {
        picked[k] = if (word >> k) & 1 != 0 { picked[k] + (u8(1) << d) } else { picked[k] }
      }
    }

    var first = [u16(0); 64], count = [u16(0); 64]
    for k in 0..64 { first[k] = firsts[picked[k] % batch_size] }
    for k in 0..64 { count[k] = counts[picked[k] % batch_size] }
    numbers = @choices.pick_row(first, count, columns, place.top() + r)

    at = r * @layout.stride + place.left()
    edit stored = band[at..at + 64]
    if is_blank {
      // Fresh memory that's read before it's written takes two page faults.
      stored.copy_from(numbers)
      continue
    }

    differing = masks.bitmask_x64(k => stored[k] != numbers[k]) & awarded[r]
    for k in 0..64 {
      stored[k] = if (differing >> k) & 1 != 0 { numbers[k] } else { stored[k] }
    }

    changed[r] |= differing
  }
}

fn Tiler.store_wide(self, place: Place, award: Award, edit band: [u16], edit changed: Cells) {
  for r, row in award.cells {
    var left = row
    while left != 0 {
      k = masks.first_set_bit(left)
      left = masks.clear_first_set_bit(left)

      (x, y) = (place.left() + k, place.top() + r)
      at = r * @layout.row_size() + x
      number = @choices.pick(award.winner, x, y)
      if number != @layout.number_at(band, at) { changed[r] |= u64(1) << k }
      band[at] = u16.wrap(number)
      band[at + @layout.stride] = u16(number >> 16)
    }
  }
}
