// Times the package on maps of 4,096 by 4,096 cells.

import random
import terrain { Choice, Dab, RuleSet, Terrain, TileMap }
import ./samples

const side = 4096

fn time_map(title: Str, rules: RuleSet, cells: [Terrain]) {
  var start = Clock.monotonic()
  var map = TileMap(rules, side, side, cells)
  loading = Clock.monotonic() - start

  start = Clock.monotonic()
  var row = List<Choice?>.filled(side, none), checksum = 0
  for y in 0..side {
    map.write_row(y, edit row)
    if row[y] is some(choice) { checksum += choice.tile + choice.rule }
  }

  tiling = Clock.monotonic() - start

  start = Clock.monotonic()
  var rng = random.new(1)
  for _ in 0..10_000 {
    checksum += map.paint([Dab.disc(u8(rng.below(3)), rng.below(side), rng.below(side), 8)]).size
  }

  dab = (Clock.monotonic() - start) / 10_000

  start = Clock.monotonic()
  checksum += map.paint(List.filled_by(side, i => Dab.disc(1, i, i, 32))).size
  drag = Clock.monotonic() - start

  start = Clock.monotonic()
  checksum += map.paint([Dab.rectangle(0, 0, 0, side, side)]).size
  flood = Clock.monotonic() - start

  Console.print("{title} (checksum {checksum})")
  Console.print("  load {loading}, all rows {tiling}, dab {dab}, drag {drag}, flood {flood}")
}

fn time_audit(title: Str, rules: RuleSet) {
  start = Clock.monotonic()
  report = terrain.audit(rules)
  Console.print("audit of {title}: {report.gaps.size} gaps, in {Clock.monotonic() - start}")
}

fn main() {
  time_map("3 terrains, solid", samples.blob_set(3), List.filled(side * side, u8(0)))
  time_map("3 terrains, landscape", samples.blob_set(3), samples.landscape(side, 3))
  time_map("3 terrains, noise", samples.blob_set(3), samples.noise(side, 3))
  time_map("12 terrains in pairs, landscape", samples.pair_set(12), samples.landscape(side, 12))
  time_map("256 terrains, landscape", samples.blob_set(256), samples.landscape(side, 256))

  time_audit("3 terrains", samples.blob_set(3))
  time_audit("256 terrains", samples.blob_set(256))
  time_audit("12 terrains in pairs", samples.pair_set(12))
  time_audit("32 terrains in pairs", samples.pair_set(32))
}
