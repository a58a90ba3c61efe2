// Chooses the tiles of one patch, and stores their numbers in its band of the layer.

part proofs/tiler

import masks
import ./choices { Choices, Columns }
import ./matcher { Award, Matcher, Workspace, are_own, is_awarded }
import ./patch { Cells, has_cell }
import ./planes { Frame, Place, Planes, Side, Spot }
import ./program { Winner }

// A byte can pick from a table of this size in one vector instruction.
const batch_bits = 6
const batch_size = 1 << batch_bits

// A number nearly always fits in 16 bits. If the rules have more choices than that, each row of low
// halves is followed by a row of high ones. `stride` leaves room for 64 cells in the last patch.
pub data Layout { stride: Size, is_wide: Bool }

pub spec fn Layout.suits(self, frame: Frame) -> Bool {
  if frame.width > 0 { @stride >= (frame.columns() - 1) * patch.width + 64 }
}

pub fn Layout.new(frame: Frame, choices: Choices) -> Layout {
  claim result.suits(frame)

  // Unless it's wide, every number fits in 16 bits, and so does each count of variants.
  claim result.is_wide or every variants in choices.by_winner {
    variants.first + variants.count - 1 <= u16.max_value() and variants.count <= u16.max_value()
  }

  stride = if frame.width == 0 { 0 } else { (frame.columns() - 1) * patch.width + 64 }
  Layout { stride, is_wide: choices.all.size > 1 << 16 }
}

pub fn Layout.row_size(self) -> Size {
  if @is_wide { 2 * @stride } else { @stride }
}

pub fn Layout.band_size(self) -> Size { @row_size() * patch.height }

// The number that's stored for a cell.
pub spec fn Layout.number(self, halves: [u16], x: Int, y: Int) -> Int {
  opaque

  @number_from(halves, y * @stride * (if @is_wide { 2 } else { 1 }) + x)
}

pub spec fn Layout.number_from(self, halves: [u16], at: Int) -> Int {
  high = if @is_wide { halves.get(at + @stride) else 0 } else { 0 }
  Int(high) * (1 << 16) + (halves.get(at) else 0)
}

// `at` is where the number's low half is.
pub fn Layout.number_at(self, halves: [u16], at: Size) -> u32 {
  claim result == @number_from(halves, at)

  high = if @is_wide { halves[at + @stride] } else { 0 }
  (u32(high) << 16) | u32(halves[at])
}

pub data Tiler { planes: read Planes, matcher: read Matcher, choices: read Choices, layout: Layout }

pub spec fn Tiler.is_ready(self) -> Bool {
  @matcher.suits(@planes) and @layout.suits(@planes.frame)
}

// The number that a cell ought to have.
pub spec fn Tiler.due(self, x: Int, y: Int) -> Int {
  opaque

  @choices.number(@matcher.rules.winner(Spot { planes: @planes, x, y }), x, y)
}

// Chooses these cells' tiles, and returns the cells that had another.
pub simd fn Tiler.retile(
  self,
  place: Place,
  wanted: Cells,
  edit space: Workspace,
  edit band: [u16],
) -> Cells {
  proved require @is_ready() and @planes.frame.has_patch(place.column, place.band)
  proved require are_own(wanted) and space.is_clean(@planes.terrain_count)
  claim space.is_clean(@planes.terrain_count)
  claim @has_stored(band, old band, place, wanted, false)
    and @are_changes(result, old band, place, wanted)

  // The old numbers are seldom in the cache, and can be fetched while the patch is matched.
  for r, row in wanted {
    at = place.left() + if row != 0 { r * @layout.stride } else { 0 }
    for k in [0, 32, 63] { band.prefetch(at + k) }
  }

  @matcher.match_patch(@planes, place, wanted, edit space)
  @store(place, space.awards(), false, edit band, proof_only(wanted))
}

// Chooses a patch's tiles for the first time. It overwrites the start of the next patch, so a band
// has to be tiled from left to right.
pub simd fn Tiler.tile(self, place: Place, edit space: Workspace, edit band: [u16]) {
  proved require @is_ready() and @planes.frame.has_patch(place.column, place.band)
  proved require space.is_clean(@planes.terrain_count)
  claim space.is_clean(@planes.terrain_count)
  claim every r in 0..min(patch.height, @planes.frame.height - place.top()) {
    every x in 0..min(place.left() + patch.width, @planes.frame.width) {
      @layout.number(band, x, r)
        == if x < place.left() { @layout.number(old band, x, r) } else { @due(x, place.top() + r) }
    }
  }

  wanted = @planes.frame.cells_on_map(place)
  @matcher.match_patch(@planes, place, wanted, edit space)
  _ = @store(place, space.awards(), true, edit band, proof_only(wanted))
}

// Returns the cells that had another tile, unless the patch is blank.
inline fn Tiler.store(
  self,
  place: Place,
  awards: [Award],
  is_blank: Bool,
  edit band: [u16],
  wanted: ProofOnly<Cells>,
) -> Cells {
  proved require @is_ready() and @planes.frame.has_patch(place.column, place.band)
  proved require @are_right(awards, place) and are_own(wanted)
  proved require every r in 0..patch.height {
    every k in 0..64 {
      is_awarded(awards, awards.size, r, k) == has_cell(wanted, r, k)
    }
  }

  claim @has_stored(band, old band, place, wanted, is_blank)
  claim is_blank or @are_changes(result, old band, place, wanted)

  var changed = [u64(0); patch.height]
  spec var done: Cells = [0; patch.height]
  if @layout.is_wide {
    for i, award in awards {
      invariant every r in 0..patch.height {
        every k in 0..64 { has_cell(done, r, k) == is_awarded(awards, i, r, k) }
      }

      spec (between, changed_before) = (band, changed)
      @store_wide(place, award, edit band, edit changed)
      proof stores_add_up(
        self,
        place,
        old band,
        between,
        band,
        changed_before,
        changed,
        done,
        award.cells,
        false,
        false,
      )
      spec done = either(done, award.cells)
    }
  } else {
    for i in 0..awards.size.ceil_div(batch_size) {
      invariant @has_stored(band, old band, place, done, is_blank)
        and (is_blank or @are_changes(changed, old band, place, done))
      invariant every r in 0..patch.height {
        every k in 0..64 {
          has_cell(done, r, k) == is_awarded(awards, i * batch_size, r, k)
        }
      }

      batch = awards.chunk_up_to(i, batch_size)

      spec (between, changed_before) = (band, changed)
      stored = @store_batch(place, batch, is_blank and i == 0, edit band, edit changed)
      proof stores_add_up(
        self,
        place,
        old band,
        between,
        band,
        changed_before,
        changed,
        done,
        stored,
        is_blank,
        is_blank and i == 0,
      )
      spec done = either(done, stored)
    }
  }

  changed
}

// Each award of a batch gets a code, which is spelled out with a plane for each binary digit.
data Codes {
  digits: [Cells; batch_bits + 1] = [[0; patch.height]; batch_bits + 1],
  awarded: Cells = [0; patch.height],
  firsts: [u16; batch_size] = [0; batch_size],
  counts: [u16; batch_size] = [0; batch_size],
}

// It's a Gray code, so going from one award to the next flips one digit, for that award and all
// that follow it.
inline fn Codes.new(batch: [Award], choices: Choices) -> Codes {
  require batch.size <= batch_size
  claim result.spell(batch, 0) and result.list(batch, 0, choices)

  var codes = Codes {}
  for i, award in reverse batch {
    invariant codes.spell(batch, i) and codes.list(batch, i, choices)

    spec before = codes
    variants = choices.variants(award.winner)
    code = i ^ (i >> 1)
    (codes.firsts[code], codes.counts[code]) = (u16(variants.first), u16(variants.count))
    prove every j in i + 1..batch.size { gray(j) != gray(i) } by { codes_differ(i, j) }
    for r in 0..patch.height { codes.awarded[r] |= award.cells[r] }
    flipped = (i + batch_size).trailing_zeros()
    codes.digits[flipped] = patch.either_alone(codes.digits[flipped], codes.awarded)
    proof award_is_spelled(before, codes, batch, i)
  }

  codes
}

// Returns the number for each cell of a row that has an award.
inline fn Codes.numbers(
  self,
  r: Size,
  choices: Choices,
  columns: Columns,
  y: Side,
  batch: ProofOnly<List<Award>>,
) -> [u16; 64] {
  require r < patch.height
  proved require batch.size <= batch_size and @spell(batch, 0) and @list(batch, 0, choices)
  proved require columns.origin == choices.origin
  claim every k in 0..64 {
    if holder(batch, r, k) >= 0 {
      result[k] == choices.number(batch[holder(batch, r, k)].winner, columns.left + k, y)
    }
  }

  var picked = [u8(0); 64]
  for d in 0..batch_bits {
    invariant every k in 0..64 {
      if holder(batch, r, k) >= 0 { picked[k] == gray(holder(batch, r, k)) % (1 << d) }
    }

    word = @digits[d][r]
    spec before = picked
    for k in 0..64 {
      picked[k] = if (word >> k) & 1 != 0 { picked[k] + (u8(1) << d) } else { picked[k] }
    }

    prove every k in 0..64 {
      picked[k] == before[k] + if has_bit(word, k) { 1 << d } else { 0 }
    }

    prove every k in 0..64 {
      if holder(batch, r, k) >= 0 { picked[k] == gray(holder(batch, r, k)) % (1 << (d + 1)) }
    } by {
      next_digit(gray(holder(batch, r, k)), d)
    }
  }

  var first = [u16(0); 64], count = [u16(0); 64]
  for k in 0..64 { first[k] = @firsts[picked[k] % batch_size] }
  for k in 0..64 { count[k] = @counts[picked[k] % batch_size] }
  choices.pick_row(first, count, columns, y)
}

// Takes the same time for each row, however many awards it has. Proofs get the awards' cells back.
inline fn Tiler.store_batch(
  self,
  place: Place,
  batch: [Award],
  is_blank: Bool,
  edit band: [u16],
  edit changed: Cells,
) -> ProofOnly<Cells> {
  require batch.size <= batch_size
  proved require @is_ready() and @planes.frame.has_patch(place.column, place.band)
  proved require @are_right(batch, place) and not @layout.is_wide
  claim every r in 0..patch.height {
    every k in 0..64 {
      has_cell(result, r, k) == is_awarded(batch, batch.size, r, k)
    }
  }

  claim @has_stored(band, old band, place, result, is_blank)
  claim is_blank or @adds_changes(changed, old changed, old band, place, result)

  codes = Codes(batch, @choices)
  columns = Columns(place.left(), @choices.origin)
  var rows = u64(masks.bitmask_x16(r => codes.awarded[r] != 0))
  while rows != 0 {
    invariant every q in 0..patch.height {
      if has_bit(rows, q) {
        @layout.has_same_row(band, old band, q) and changed[q] == (old changed)[q]
      } else {
        @has_stored_row(band, old band, place, codes.awarded[q], q, is_blank)
          and (is_blank
            or @adds_row_changes(
              changed[q],
              (old changed)[q],
              old band,
              place,
              codes.awarded[q],
              q,
            ))
      }
    }

    r = masks.first_set_bit(rows)
    rows = masks.clear_first_set_bit(rows)
    numbers = codes.numbers(r, @choices, columns, place.top() + r, proof_only(batch))
    prove every k in 0..64 {
      if has_cell(codes.awarded, r, k) { numbers[k] == @due(place.left() + k, place.top() + r) }
    }

    changed[r] |= @layout.store_row(edit band, place.left(), r, numbers, codes.awarded[r], is_blank)
  }

  proof_only(codes.awarded)
}

// Stores the wanted numbers, and returns those that differed. If the row is blank, it stores
// all 64.
inline fn Layout.store_row(
  self,
  edit band: [u16],
  left: Size,
  r: Size,
  numbers: [u16; 64],
  wanted: u64,
  is_blank: Bool,
) -> u64 {
  proved require not @is_wide and left + 64 <= @stride
  claim every q in 0..patch.height { q == r or @has_same_row(band, old band, q) }
  claim every x in 0..@stride {
    is_stored = 0 <= x - left < 64 and (is_blank or has_bit(wanted, x - left))
    @number(band, x, r) == if is_stored { numbers[x - left] } else { @number(old band, x, r) }
  }

  claim is_blank or every k in 0..64 {
    has_bit(result, k) == (has_bit(wanted, k) and @number(old band, left + k, r) != numbers[k])
  }

  at = r * @stride + left
  edit stored = band[at..at + 64]
  if is_blank {
    // Fresh memory that's read before it's written takes two page faults.
    stored.copy_from(numbers)
    return 0
  }

  differing = masks.bitmask_x64(k => stored[k] != numbers[k]) & wanted
  for k in 0..64 {
    stored[k] = if (differing >> k) & 1 != 0 { numbers[k] } else { stored[k] }
  }

  differing
}

fn Tiler.store_wide(self, place: Place, award: Award, edit band: [u16], edit changed: Cells) {
  proved require @is_ready()
    and @planes.frame.has_patch(place.column, place.band)
    and @layout.is_wide
  proved require matcher.are_won_by(award.cells, award.winner, @planes, place, @matcher.rules)
  claim @has_stored(band, old band, place, award.cells, false)
  claim @adds_changes(changed, old changed, old band, place, award.cells)

  for r, row in award.cells {
    invariant every q in r..patch.height {
      @layout.has_same_row(band, old band, q) and changed[q] == (old changed)[q]
    }

    changed[r] |= @store_wide_row(place, award.winner, r, row, edit band)
  }
}

inline fn Tiler.store_wide_row(
  self,
  place: Place,
  winner: Winner,
  r: Size,
  wanted: u64,
  edit band: [u16],
) -> u64 {
  proved require place.left() + 64 <= @layout.stride and @layout.is_wide
  proved require every k in 0..64 {
    if has_bit(wanted, k) {
      @choices.number(winner, place.left() + k, place.top() + r)
        == @due(place.left() + k, place.top() + r)
    }
  }

  claim every q in 0..patch.height { q == r or @layout.has_same_row(band, old band, q) }
  claim @has_stored_row(band, old band, place, wanted, r, false)
  claim @adds_row_changes(result, 0, old band, place, wanted, r)

  var left = wanted, changed: u64 = 0
  while left != 0 {
    invariant every k in 0..64 {
      if has_bit(left, k) { has_bit(wanted, k) }
    }

    invariant @has_stored_row(band, old band, place, wanted & ~left, r, false)
    invariant @adds_row_changes(changed, 0, old band, place, wanted & ~left, r)

    k = masks.first_set_bit(left)
    left = masks.clear_first_set_bit(left)
    x = place.left() + k
    if @layout.replace_wide(edit band, x, r, @choices.pick(winner, x, place.top() + r)) {
      changed |= u64(1) << k
    }
  }

  changed
}

// Returns whether the cell had another number.
inline fn Layout.replace_wide(self, edit band: [u16], x: Size, r: Size, number: u32) -> Bool {
  proved require @is_wide and x < @stride
  claim result == (@number(old band, x, r) != number)
  claim every q in 0..patch.height { q == r or @has_same_row(band, old band, q) }
  claim every u in 0..@stride {
    @number(band, u, r) == if u == x { number } else { @number(old band, u, r) }
  }

  at = r * @row_size() + x
  was_different = number != @number_at(band, at)
  band[at] = u16.wrap(number)
  band[at + @stride] = u16(number >> 16)
  was_different
}
