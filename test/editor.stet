// Runs a shorter editor's day through the built package, with its vectors and its threads, and
// compares everything that it returns with what the first, untuned version did.

import random
import terrain { Choice, Dab, TileMap }
import ../bench/samples

const side = 1500
const first_version_hash: u64 = 5_946_626_221_085_686_024

fn mixed(hash: u64, numbers: [Int]) -> u64 {
  var folded = hash
  for number in numbers { folded = (folded ^ u64(number)) *% 0x100_0000_01b3 }
  folded
}

fn with_choice(hash: u64, x: Int, y: Int, cell: Choice?) -> u64 {
  choice = cell else return mixed(hash, [x, y])
  mixed(hash, [x, y, choice.tile, choice.rule, Int(choice.orientation)])
}

fn main() -> u8 {
  rules = samples.rule_set(12, samples.editor_rules(12))
  var map = TileMap(rules, side, side, samples.landscape(side, 12), seed: 9)
  var rng = random.new(1), hash: u64 = 0
  for number in 0..2000 {
    (paint, x, y) = (u8(rng.below(12)), rng.between(-20, side), rng.between(-20, side))
    radius = if number % 100 == 0 { 300 } else { rng.between(0, 33) }
    stroke = List.filled_by(rng.between(1, 20), i => Dab.disc(paint, x + 3 * i, y - i, radius))
    for change in map.paint(stroke) { hash = with_choice(hash, change.x, change.y, change.choice) }
  }

  for y in 0..side {
    for x, cell in map.row(y) { hash = with_choice(hash, x, y, cell) }
  }

  if hash != first_version_hash {
    Log.line("the tiles hash to {hash}, and the first version's did to {first_version_hash}")
    return 1
  }

  0
}
