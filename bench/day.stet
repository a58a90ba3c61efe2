// Times a level editor's day, with 12 terrains and 864 rules. The checksums go to standard output
// and the times to the log, so that `stet profile` can compare two builds.

import random
import terrain { Choice, Dab, Rule, Terrain, TileMap }
import ./samples

const side = 4096
const terrain_count = 12

fn weight(cell: Choice?) -> Int {
  choice = cell else return 1
  Int(choice.tile) + Int(choice.rule) + Int(choice.orientation)
}

fn compile_and_audit(rules: [Rule]) -> Int {
  report = terrain.audit(samples.rule_set(terrain_count, rules))
  report.gaps.size + report.unreachable.size + report.not_audited.size
}

fn read_rows(map: TileMap) -> Int {
  var checksum = 0
  for y in 0..side {
    for cell in map.row(y) { checksum += weight(cell) }
  }

  checksum
}

fn paint(edit map: TileMap, stroke: [Dab]) -> Int {
  var checksum = 0
  for change in map.paint(stroke) { checksum += change.x + change.y + weight(change.choice) }
  checksum
}

// A short drag of overlapping discs.
fn drag(edit rng: random.Rng) -> List<Dab> {
  terrain: Terrain = u8(rng.below(terrain_count))
  radius = rng.between(1, 16)
  step = max(radius / 2, 1)
  (dx, dy) = (rng.between(-step, step), rng.between(-step, step))
  (x, y) = (rng.below(side), rng.below(side))
  List.filled_by(rng.between(1, 20), i => Dab.disc(terrain, x + i * dx, y + i * dy, radius))
}

fn rectangle(edit rng: random.Rng) -> Dab {
  terrain: Terrain = u8(rng.below(terrain_count))
  Dab.rectangle(terrain, rng.below(side - 1024), rng.below(side - 1024), 1024, 1024)
}

fn time<E>(title: Str, times: Size, work: fn() -> Int fails E) {
  start = Clock.monotonic()
  var checksum = 0
  for _ in 0..times { checksum += work() }
  Log.line("{title}: {(Clock.monotonic() - start).micros()} us")
  Console.print("{title}: {checksum}")
}

fn main() {
  written = samples.editor_rules(terrain_count)
  cells = samples.landscape(side, terrain_count)
  rules = samples.rule_set(terrain_count, written)

  time("audits", 20, () => compile_and_audit(written))
  time("loads", 10, () => read_rows(TileMap(rules, side, side, cells)))

  var map = TileMap(rules, side, side, cells), rng = random.new(1)
  time("drags", 20_000, () => paint(edit map, drag(edit rng)))
  time("rectangles", 20, () => paint(edit map, [rectangle(edit rng)]))
}
