// Turns a cell's winning candidate into a tile, by choosing one of its rule's decorative variants.
//
// The variant depends only on the seed, the cell's position and how many variants there are. So
// nothing that's painted can change it without changing the winner.

import ./orientation { Orientation }
import ./planes { Side }
import ./program { Winner }
import ./rules { RuleSet }

// What to draw in a cell, and why. `rule` is a position in the list of rules that was given.
pub data Choice { tile: u32, orientation: Orientation, rule: u32 }

// Where one winner's variants are in the list of all choices.
pub data Variants { first: u32, count: u32 }

pub type Choices { seed: u64, by_winner: List<Variants>, pub readonly all: List<Choice?> }

pub fn Choices.new(rules: RuleSet, seed: u64) -> Choices {
  var by_winner = List<Variants>(), all = List<Choice?>()
  for candidate in rules.candidates {
    tiles = rules.rules[candidate.rule].tiles
    by_winner.push(Variants { first: u32(all.size), count: u32(tiles.size) })
    for tile in tiles {
      all.push(Choice { tile, orientation: candidate.orientation, rule: u32(candidate.rule) })
    }
  }

  // A cell that nothing matched has an entry too, so that `pick` needs no branch.
  by_winner.push(Variants { first: u32(all.size), count: 1 })
  all.push(none)
  Choices { seed: mix(seed), by_winner, all }
}

pub fn Choices.variants(self, winner: Winner) -> Variants { @by_winner[winner] }

// Returns the number of a cell's choice, which is its position in `all`.
pub fn Choices.pick(self, winner: Winner, x: Side, y: Side) -> u32 {
  variants = @by_winner[winner]
  variants.first + variant(roll(@row_key(y), u32(x)), variants.count)
}

// Does the same for 64 cells from `left`, whose numbers fit in 16 bits.
pub inline fn Choices.pick_row(
  self,
  first: [u16; 64],
  count: [u16; 64],
  left: Side,
  y: Side,
) -> [u16; 64] {
  // Each width has a loop of its own, so that its vectors are full.
  key = @row_key(y)
  var chosen = [u32(0); 64], numbers = [u16(0); 64]
  for k in 0..64 { chosen[k] = variant(roll(key, u32(left) + u32(k)), count[k]) }
  for k in 0..64 { numbers[k] = first[k] + u16(chosen[k]) }
  numbers
}

// Scales a roll down to one of `count` variants.
fn variant(rolled: u32, count: u32) -> u32 {
  claim if count > 0 { result < count }

  u32((u64(rolled) * u64(count)) >> 32)
}

// Changing any of the arithmetic from here on would redecorate every map that anyone has saved.
fn Choices.row_key(self, y: Side) -> u64 { mix(@seed +% u64(y)) }

// Uses only 32-bit arithmetic, which vectors do well. Half of the key goes in after the first
// round, so that no row is another one shifted along.
fn roll(key: u64, x: u32) -> u32 {
  a = (x +% u32.wrap(key)) *% 0x9e37_79b1
  b = (a ^ (a >> 16) ^ u32(key >> 32)) *% 0x7feb_352d
  (b ^ (b >> 15)) *% 0x846c_a68b
}

// SplitMix64's finalizer.
fn mix(word: u64) -> u64 {
  a = (word ^ (word >> 30)) *% 0xbf58_476d_1ce4_e5b9
  b = (a ^ (a >> 27)) *% 0x94d0_49bb_1331_11eb
  b ^ (b >> 31)
}
