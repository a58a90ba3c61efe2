// Times a resize beside loading a map of the new size.

import terrain { RuleSet, Terrain, TileMap }
import ./samples

const side = 4096

// Adds `amount` on each side, and prints the best of five times.
fn time_resize(title: Str, rules: RuleSet, width: Size, cells: [Terrain], amount: Int) {
  var resizing = 1h, loading = 1h
  for _ in 0..5 {
    var map = TileMap(rules, width, cells.size / width, cells)
    var start = Clock.monotonic()
    map.resize(1, amount, amount, amount, amount)
    resizing = min(resizing, Clock.monotonic() - start)

    (across, down) = (map.width(), map.height())
    read_back = List.filled_by(across * down, at => map.terrain_at(at % across, at / across))
    start = Clock.monotonic()
    map = TileMap(rules, across, down, read_back)
    loading = min(loading, Clock.monotonic() - start)
  }

  Console.print("{title}, by {amount}: resize {resizing}, load {loading}")
}

fn main() {
  (few, many) = (samples.blob_set(3), samples.blob_set(256))
  time_resize("3 terrains, solid", few, side, List.filled(side * side, u8(0)), 1)
  for amount in [1, -1000, -2000] {
    time_resize("3 terrains, landscape", few, side, samples.landscape(side, 3), amount)
  }

  time_resize("3 terrains, small landscape", few, 96, samples.landscape(96, 3), 2000)
  time_resize("3 terrains, small landscape", few, 96, samples.landscape(96, 3), 1)
  time_resize("3 terrains, noise", few, side, samples.noise(side, 3), 1)
  time_resize("3 terrains, one row", few, 1 << 20, samples.noise(1024, 3), 1)
  time_resize("3 terrains, one column", few, 1, samples.noise(1024, 3), 1)
  time_resize(
    "12 terrains in pairs, landscape",
    samples.pair_set(12),
    side,
    samples.landscape(side, 12),
    1,
  )
  time_resize("256 terrains, landscape", many, side, samples.landscape(side, 256), 1)
  time_resize("256 terrains, noise", many, side, samples.noise(side, 256), 1)
}
