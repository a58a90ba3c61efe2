// Why storing a patch's awards gives each of their cells its number, and leaves the rest alone.

part of tiler

spec fn Tiler.are_right(self, awards: [Award], place: Place) -> Bool {
  matcher.are_right(awards, awards.size, @planes, place, @matcher.rules)
}

spec fn Layout.has_same_row(self, a: [u16], b: [u16], r: Int) -> Bool {
  every x in 0..@stride { @number(a, x, r) == @number(b, x, r) }
}

// The wanted cells have their due. The others are as before, or if the patch was blank, just those
// to its left are.
pub spec fn Tiler.has_stored(
  self,
  band: [u16],
  before: [u16],
  place: Place,
  wanted: Cells,
  is_blank: Bool,
) -> Bool {
  every r in 0..patch.height { @has_stored_row(band, before, place, wanted[r], r, is_blank) }
}

spec fn Tiler.has_stored_row(
  self,
  band: [u16],
  before: [u16],
  place: Place,
  wanted: u64,
  r: Int,
  is_blank: Bool,
) -> Bool {
  every x in 0..@layout.stride {
    if has_bit(wanted, x - place.left()) {
      @layout.number(band, x, r) == @due(x, place.top() + r)
    } else if not is_blank or x < place.left() {
      @layout.number(band, x, r) == @layout.number(before, x, r)
    }
  }
}

// `changed` has just those of the wanted cells that didn't have their due before.
pub spec fn Tiler.are_changes(
  self,
  changed: Cells,
  before: [u16],
  place: Place,
  wanted: Cells,
) -> Bool {
  every r in 0..patch.height {
    @adds_row_changes(changed[r], 0, before, place, wanted[r], r)
  }
}

spec fn Tiler.adds_changes(
  self,
  now: Cells,
  was: Cells,
  before: [u16],
  place: Place,
  wanted: Cells,
) -> Bool {
  every r in 0..patch.height {
    @adds_row_changes(now[r], was[r], before, place, wanted[r], r)
  }
}

spec fn Tiler.adds_row_changes(
  self,
  now: u64,
  was: u64,
  before: [u16],
  place: Place,
  wanted: u64,
  r: Int,
) -> Bool {
  every k in 0..64 {
    is_stale =
      @layout.number(before, place.left() + k, r) != @due(place.left() + k, place.top() + r)
    has_bit(now, k) == (has_bit(was, k) or (has_bit(wanted, k) and is_stale))
  }
}

spec fn either(a: Cells, b: Cells) -> Cells {
  opaque

  claim every r in 0..patch.height {
    every k in 0..64 {
      has_bit(result[r], k) == (has_bit(a[r], k) or has_bit(b[r], k))
    }
  }

  var cells = a
  for r in 0..patch.height {
    invariant every q in 0..patch.height {
      cells[q] == if q < r { a[q] | b[q] } else { a[q] }
    }

    cells[r] = a[r] | b[r]
  }

  cells
}

proof fn stores_add_up(
  tiler: Tiler,
  place: Place,
  first: [u16],
  between: [u16],
  last: [u16],
  was: Cells,
  now: Cells,
  done: Cells,
  more: Cells,
  is_blank: Bool,
  is_still_blank: Bool,
) {
  require place.left() + 64 <= tiler.layout.stride
  require tiler.has_stored(between, first, place, done, is_blank),
    is_blank or tiler.are_changes(was, first, place, done)
  require tiler.has_stored(last, between, place, more, is_still_blank),
    is_still_blank or tiler.adds_changes(now, was, between, place, more)
  require if is_still_blank {
    is_blank and every r in 0..patch.height {
      every k in 0..64 { not has_cell(done, r, k) }
    }
  }

  claim tiler.has_stored(last, first, place, either(done, more), is_blank)
  claim is_blank or tiler.are_changes(now, first, place, either(done, more))
}

// The last of the awards that has a cell, or -1.
spec fn holder(batch: [Award], r: Int, k: Int) -> Int {
  opaque

  decreases batch.size
  claim -1 <= result < batch.size and (result < 0 or has_cell(batch[result].cells, r, k))
  claim every i in result + 1..batch.size { not has_cell(batch[i].cells, r, k) }

  if batch.size == 0 { return -1 }
  if has_cell(batch[batch.size - 1].cells, r, k) {
    batch.size - 1
  } else {
    holder(batch[..batch.size - 1], r, k)
  }
}

spec fn gray(i: Int) -> u64 {
  opaque

  claim result < batch_size and (i > 0 or result == 0)

  if 0 <= i < batch_size { u64(i ^ (i >> 1)) } else { 0 }
}

proof fn codes_differ(i: Int, j: Int) {
  require 0 <= i < j < batch_size
  claim gray(i) != gray(j)
}

proof fn one_digit_flips(i: Int, d: Int) {
  require 0 <= i < batch_size, 0 <= d < batch_bits
  claim (has_bit(gray(i), d) != has_bit(gray(i - 1), d)) == (d == (i + batch_size).trailing_zeros())
}

proof fn next_digit(code: u64, d: Int) {
  require 0 <= d < batch_bits
  claim code % (1 << (d + 1)) == code % (1 << d) + if has_bit(code, d) { 1 << d } else { 0 }
}

// With the awards from `next` on done, a cell's digits say how its code differs from the one
// before.
spec fn Codes.spell(self, batch: [Award], next: Int) -> Bool {
  every r in 0..patch.height {
    every k in 0..64 {
      last = holder(batch, r, k)
      has_cell(@awarded, r, k) == (last >= next) and every d in 0..batch_bits {
        has_cell(@digits[d], r, k)
          == (last >= next and has_bit(gray(last), d) != has_bit(gray(next - 1), d))
      }
    }
  }
}

spec fn Codes.list(self, batch: [Award], next: Int, choices: Choices) -> Bool {
  every i in max(next, 0)..batch.size {
    choices.by_winner.get(batch[i].winner) is some(variants)
      and @firsts[gray(i)] == variants.first
      and @counts[gray(i)] == variants.count
  }
}

proof fn award_is_spelled(before: Codes, now: Codes, batch: [Award], i: Int) {
  require 0 <= i < batch.size <= batch_size, before.spell(batch, i + 1)
  require every r in 0..patch.height { now.awarded[r] == before.awarded[r] | batch[i].cells[r] }
  require every d in 0..batch_bits {
    every r in 0..patch.height {
      now.digits[d][r]
        == if d == (i + batch_size).trailing_zeros() {
          before.digits[d][r] ^ now.awarded[r]
        } else {
          before.digits[d][r]
        }
    }
  }

  claim now.spell(batch, i)

  prove every d in 0..batch_bits {
    (has_bit(gray(i), d) != has_bit(gray(i - 1), d)) == (d == (i + batch_size).trailing_zeros())
  } by {
    one_digit_flips(i, d)
  }

  prove every r in 0..patch.height {
    every k in 0..64 { has_cell(now.awarded, r, k) == (holder(batch, r, k) >= i) }
  }
}
