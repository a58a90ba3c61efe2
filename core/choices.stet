// Turns a cell's winning candidate into a tile, by choosing one of its rule's decorative variants.
//
// The variant depends only on the seed, the cell's position from the origin and how many variants
// there are. So nothing that's painted can change it without changing the winner.

import masks
import ./orientation { Orientation }
import ./planes { Side }
import ./program { Winner }
import ./rules { RuleSet }

// What to draw in a cell, and why. `rule` is a position in the list of rules that was given.
pub data Choice { tile: u32, orientation: Orientation, rule: u32 }

// The position that variants are counted from. It may be off the map.
pub data Origin { x: Int = 0, y: Int = 0 }

// Where one winner's variants are in the list of all choices.
pub data Variants { first: u32, count: u32 }

pub type Choices {
  key: u64,
  pub readonly origin: Origin,
  pub readonly by_winner: List<Variants>,
  pub readonly all: List<Choice?>,
  pub readonly rules: ProofOnly<RuleSet>,
  pub readonly seed: ProofOnly<u64>,
}
  claim @key == mix(@seed) and @by_winner.size == @rules.candidates.size + 1
  claim every winner, variants in @by_winner { variants.are_listed(@all, @rules, winner) }

// Which of `count` variants a cell gets. Nothing that's painted goes into it.
pub spec fn variant_at(seed: u64, origin: Origin, x: Int, y: Int, count: Int) -> Int {
  opaque

  claim if count > 0 { 0 <= result < count }

  (across, down) = (u32.wrap(x - origin.x), u64.wrap(y - origin.y))
  Int(roll(mix(mix(seed) +% down), spread(across))) * count / (1 << 32)
}

// The choice for one of a winner's variants.
pub spec fn choice_of(rules: RuleSet, winner: Int, variant: Int) -> Choice? {
  won = try rules.candidates.get(winner)
  Choice {
    tile: try rules.rules[won.rule].tiles.get(variant),
    orientation: won.orientation,
    rule: try u32.of(won.rule),
  }
}

pub spec fn variant_count(rules: RuleSet, winner: Int) -> Int {
  won = rules.candidates.get(winner) else return 1
  rules.rules[won.rule].tiles.size
}

spec fn Variants.are_listed(self, all: [Choice?], rules: RuleSet, winner: Int) -> Bool {
  @count == variant_count(rules, winner)
    and @count > 0
    and @first + @count <= all.size
    and every variant in 0..@count {
      all[@first + variant] == choice_of(rules, winner, variant)
        and (all[@first + variant] is none) == (winner == rules.candidates.size)
    }
}

// The position in `all` of what a cell gets from this winner.
pub spec fn Choices.number(self, winner: Int, x: Int, y: Int) -> Int {
  variants = @by_winner.get(winner) else return 0
  variants.first + variant_at(@seed, @origin, x, y, variants.count)
}

pub proof fn number_is_listed(choices: Choices, winner: Int, x: Int, y: Int) {
  spec rules = choices.rules
  spec number = choices.number(winner, x, y)

  require 0 <= winner <= rules.candidates.size

  claim 0 <= number < choices.all.size
  claim choices.all[number] == choice_of(
    rules,
    winner,
    variant_at(choices.seed, choices.origin, x, y, variant_count(rules, winner)),
  )
  claim (choices.all[number] is none) == (winner == rules.candidates.size)
}

pub fn Choices.new(rules: RuleSet, seed: u64, origin: Origin) -> Choices {
  claim identical(result.rules, rules) and result.seed == seed and result.origin == origin

  var by_winner = List<Variants>(), all = List<Choice?>()
  for done, candidate in rules.candidates {
    invariant by_winner.size == done
    invariant every winner, variants in by_winner { variants.are_listed(all, rules, winner) }

    spec before = all
    tiles = rules.rules[candidate.rule].tiles
    by_winner.push(Variants { first: u32(all.size), count: u32(tiles.size) })
    for i, tile in tiles {
      invariant before.is_prefix_of(all) and all.size == before.size + i
      invariant every j in 0..i {
        all[before.size + j] == choice_of(rules, done, j) and all[before.size + j] is not none
      }

      all.push(Choice { tile, orientation: candidate.orientation, rule: u32(candidate.rule) })
    }
  }

  // A cell that nothing matched has an entry too, so that `pick` needs no branch.
  by_winner.push(Variants { first: u32(all.size), count: 1 })
  all.push(none)
  Choices {
    key: mix(seed),
    origin,
    by_winner,
    all,
    rules: proof_only(rules),
    seed: proof_only(seed),
  }
}

// Moves the origin along with a map's cells, so that they keep their variants. It may wrap around,
// since the hash does too.
pub fn Choices.move_origin(edit self, right: Int, down: Int) {
  claim identical(@rules, old @rules) and @seed == old @seed
  claim @all == old @all and @by_winner == old @by_winner
  claim every x: Int {
    every y: Int {
      every count: Int {
        variant_at(@seed, @origin, x + right, y + down, count)
          == variant_at(@seed, old @origin, x, y, count)
      }
    }
  }

  @origin = Origin { x: @origin.x +% right, y: @origin.y +% down }
}

pub fn Choices.variants(self, winner: Winner) -> Variants { @by_winner[winner] }

// Returns the number of a cell's choice, which is its position in `all`.
pub fn Choices.pick(self, winner: Winner, x: Side, y: Side) -> u32 {
  claim result == @number(winner, x, y)

  variants = @by_winner[winner]
  variants.first + variant(roll(@row_key(y), spread(@origin.across(x))), variants.count)
}

// The part of 64 cells' rolls that's the same in every row.
pub type Columns {
  spread: [u32; 64],
  pub readonly left: ProofOnly<Side>,
  pub readonly origin: ProofOnly<Origin>,
}
  claim every k in 0..64 { @spread[k] == spread(u32.wrap(@left + k - @origin.x)) }

pub inline fn Columns.new(left: Side, origin: Origin) -> Columns {
  claim result.left == left and result.origin == origin

  var xs = [u32(0); 64]
  for k in 0..64 { xs[k] = spread(origin.across(left) +% u32(k)) }
  Columns { spread: xs, left: proof_only(left), origin: proof_only(origin) }
}

// Does the same as `pick` for 64 cells of a row, whose numbers fit in 16 bits.
pub inline fn Choices.pick_row(
  self,
  first: [u16; 64],
  count: [u16; 64],
  columns: Columns,
  y: Side,
) -> [u16; 64] {
  proved require columns.origin == @origin
  claim every k in 0..64 {
    result[k] == first[k] + variant_at(@seed, @origin, columns.left + k, y, count[k])
  }

  key = @row_key(y)
  var rolls = [u32(0); 64], tops = [u16(0); 64], chosen = [u16(0); 64], numbers = [u16(0); 64]
  for k in 0..64 { rolls[k] = roll(key, columns.spread[k]) }

  // A roll's top half settles the variant, unless it's so near the next that the rest could carry.
  for k in 0..64 { tops[k] = u16(rolls[k] >> 16) }
  for k in 0..64 { chosen[k] = u16((u32(tops[k]) * u32(count[k])) >> 16) }
  if masks.bitmask_x64(k => tops[k] *% count[k] > ~count[k]) != 0 {
    var exact = [u32(0); 64]
    for k in 0..64 { exact[k] = variant(rolls[k], count[k]) }
    for k in 0..64 { chosen[k] = u16(exact[k]) }
  }

  prove every k in 0..64 { chosen[k] == Int(rolls[k]) * count[k] / (1 << 32) } by {
    top_half_is_enough(rolls[k], count[k])
  }

  for k in 0..64 { numbers[k] = first[k] + chosen[k] }
  numbers
}

proof fn top_half_is_enough(rolled: Int, count: Int) {
  spec top = rolled / 65_536

  require 0 <= rolled < 1 << 32, 0 <= count < 65_536

  claim if top * count % 65_536 <= 65_535 - count {
    top * count / 65_536 == rolled * count / (1 << 32)
  }

  // The bottom half adds less than `count` to the top half's product, so it can't carry.
  prove rolled * count == top * count * 65_536 + rolled % 65_536 * count
}

// Scales a roll down to one of `count` variants.
fn variant(rolled: u32, count: u32) -> u32 {
  claim if count > 0 { result < count }
  claim result == Int(rolled) * count / (1 << 32)

  u32((u64(rolled) * u64(count)) >> 32)
}

// Changing any of the arithmetic from here on would redecorate every map that anyone has saved.
fn Choices.row_key(self, y: Side) -> u64 { mix(@key +% (u64(y) -% u64.wrap(@origin.y))) }

fn Origin.across(self, x: Side) -> u32 { u32(x) -% u32.wrap(@x) }

// Uses only 32-bit arithmetic, which vectors do well. Half of the key goes in after the first
// round, so that no row is another one shifted along.
fn roll(key: u64, spread_x: u32) -> u32 {
  a = spread_x +% spread(u32.wrap(key))
  b = (a ^ (a >> 16) ^ u32(key >> 32)) *% 0x7feb_352d
  (b ^ (b >> 15)) *% 0x846c_a68b
}

fn spread(n: u32) -> u32 { n *% 0x9e37_79b1 }

// SplitMix64's finalizer.
fn mix(word: u64) -> u64 {
  a = (word ^ (word >> 30)) *% 0xbf58_476d_1ce4_e5b9
  b = (a ^ (a >> 27)) *% 0x94d0_49bb_1331_11eb
  b ^ (b >> 31)
}
