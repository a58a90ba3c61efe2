// Resizes maps on both sides of the limit on their size, in the built package. It needs about 1 GB.

import terrain { ResizeError, Rule, RuleSet, TileMap }

data WrongResize { width: Int, height: Int, right: Int, top: Int, bottom: Int }

fn load(width: Size, height: Size) -> TileMap {
  rules = RuleSet(["grass", "water"], [Rule { name: "lake", pattern: "water", tiles: [10] }])
  TileMap(rules, width, height, List.filled(width * height, u8(0)))
}

// Fails unless the resize is refused for its size, or else accepted, as `fits` says.
fn check(edit map: TileMap, fits: Bool, right: Int = 0, top: Int = 0, bottom: Int = 0) {
  (width, height) = (map.width(), map.height())
  var refusal: ResizeError? = none
  map.resize(1, top: top, right: right, bottom: bottom) catch e { refusal = e }
  expected: (ResizeError?, Int, Int) = if fits {
    (none, width + right, height + top + bottom)
  } else {
    (:too_large, width, height)
  }

  if (refusal, map.width(), map.height()) != expected {
    fail WrongResize { width, height, right, top, bottom }
  }
}

fn main() {
  for (right, bottom) in [(16_381, 16_381), (-2, 4_194_301), (62, 4_129_773)] {
    var map = load(3, 3)
    check(edit map, fits: false, right: right, bottom: bottom + 1)
    check(edit map, fits: true, right: right, bottom: bottom)
  }

  // A map that was loaded over the limit can be shifted or trimmed, but can't grow.
  var tall = load(1, 4_194_306)
  check(edit tall, fits: false, bottom: 1)
  check(edit tall, fits: false, right: 64)
  check(edit tall, fits: true)
  check(edit tall, fits: true, top: 1, bottom: -1)
  check(edit tall, fits: true, bottom: -1)

  // It can also be widened to 64, which leaves its size the same.
  tall = load(1, 4_194_306)
  check(edit tall, fits: true, right: 63)
}
