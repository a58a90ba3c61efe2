// Rules and maps of a realistic size, for the benchmarks and the tests. Terrains are named t0, t1
// and so on. The functions whose names end in `_set` return a RuleSet, and the others that make
// rules return a list, so that they can be combined.

import random
import terrain { Rule, RuleSet, Terrain }

// The 15 shapes that turn into the usual 47 "blob" tiles. `#` is the terrain, and `.` is any other.
const blob_shapes: [Str] = [
  "* . * / . # . / * . *",
  "* # * / . # . / * . *",
  "* # * / . # . / * # *",
  "* # . / . # # / * . *",
  "* # # / . # # / * . *",
  "* # . / . # # / * # .",
  "* # # / . # # / * # .",
  "* # . / . # # / * # #",
  "* # # / . # # / * # #",
  ". # . / # # # / . # .",
  ". # # / # # # / . # .",
  ". # # / # # # / . # #",
  ". # # / # # # / # # .",
  ". # # / # # # / # # #",
  "# # # / # # # / # # #",
]

pub fn rule_set(terrain_count: Size, rules: [Rule]) -> RuleSet {
  names = List.filled_by(terrain_count, i => "t{i}")
  RuleSet(names.map(name => name[..]), rules)
}

// Makes a rotating rule from each shape, where `#` accepts `inside` and `.` accepts `other`.
pub fn shaped_rules(inside: Str, other: Str, shapes: [Str], priority: Int = 0) -> List<Rule> {
  shapes.map(shape => Rule {
    name: "{inside} by {other}",
    pattern: shape.replace("#", inside).replace(".", other),
    tiles: [0, 1, 2],
    priority,
    symmetry: :rotate,
  })
}

// Gives a terrain 47 tiles, whatever it borders on.
pub fn blob_of(name: Str) -> List<Rule> { shaped_rules(name, "!{name}", blob_shapes) }

pub fn blobs(terrain_count: Size) -> List<Rule> {
  List.filled_by(terrain_count, i => blob_of("t{i}")).flat_map(each => each)
}

pub fn blob_set(terrain_count: Size) -> RuleSet { rule_set(terrain_count, blobs(terrain_count)) }

// Gives each terrain its own 46 borders with each other one. Places where three meet have no tile.
pub fn pairs(terrain_count: Size) -> List<Rule> {
  var rules = List<Rule>()
  for inside in 0..terrain_count {
    for other in 0..terrain_count {
      shapes = if other == inside { blob_shapes[14..] } else { blob_shapes[..14] }
      rules.append(shaped_rules("t{inside}", "t{other}", shapes))
    }
  }

  rules
}

pub fn pair_set(terrain_count: Size) -> RuleSet { rule_set(terrain_count, pairs(terrain_count)) }

// For each of the pairs, returns the position among the blobs of the rule with its middle and
// shape.
pub fn blob_positions_of_pairs(terrain_count: Size) -> List<Int> {
  List
    .filled_by(terrain_count * terrain_count, i => {
      (inside, other) = (i / terrain_count, i % terrain_count)
      if other == inside {
        [15 * inside + 14]
      } else {
        List.filled_by(14, shape => 15 * inside + shape)
      }
    })
    .flat_map(each => each)
}

// Accepts any of the first `count` terrains.
fn first_terrains(count: Size) -> Text { List.filled_by(count, i => "t{i}").join("|") }

// Each terrain draws its 46 edges over all the earlier ones.
pub fn layers(terrain_count: Size) -> List<Rule> {
  List
    .filled_by(
      terrain_count - 1,
      i => shaped_rules(first_terrains(i + 1), "t{i + 1}", blob_shapes[..14]),
    )
    .flat_map(each => each)
}

// Gives each terrain a tile for where nothing later is near it, which is all that layers leave.
pub fn layer_middles(terrain_count: Size) -> List<Rule> {
  List
    .filled_by(terrain_count, i => shaped_rules(first_terrains(i + 1), "", [
      "# # # / # t{i} # / # # #",
    ]))
    .flat_map(each => each)
}

// Each terrain gets a side and two corners, over anything else. In the middle, they accept what
// `middle` does, where `#` is anything else.
pub fn plain_edges(terrain_count: Size, middle: Str = "#") -> List<Rule> {
  shapes: List<Text> = [
    "* . * / # {middle} # / * # *",
    "* . * / . {middle} # / * # #",
    ". # # / # {middle} # / # # #",
  ]

  List
    .filled_by(terrain_count, i => shaped_rules("!t{i}", "t{i}", shapes.map(shape => shape[..])))
    .flat_map(each => each)
}

// Five by five, for a cell that's one step in from a straight border.
const inland_shape = "* . . . * / * # # # * / * # # # * / * # # # * / * * * * *"

// Gives each terrain its 47 tiles, its own borders with four of the others, and a five-by-five
// rule.
pub fn editor_rules(terrain_count: Size) -> List<Rule> {
  var rules = List<Rule>()
  for i in 0..terrain_count {
    rules.append(blob_of("t{i}"))
    for step in [1, 2, -1, -2] {
      other = (i + step).floor_mod(terrain_count)
      rules.append(shaped_rules("t{i}", "t{other}", blob_shapes[..14], priority: 1))
    }

    rules.append(shaped_rules("t{i}", "!t{i}", [inland_shape], priority: 2))
  }

  rules
}

// The worst case, where every cell is on a border.
pub fn noise(side: Size, terrain_count: Size) -> List<Terrain> {
  var rng = random.new(1)
  List.filled_by(side * side, _ => u8(rng.below(terrain_count)))
}

// Winding bands of each terrain, which are some 20 cells across.
pub fn landscape(side: Size, terrain_count: Size) -> List<Terrain> {
  waves = List.filled_by(2 * side, i => (F64(i) / 31.0).sin() + (F64(i) / 71.0).cos() + 2.0)
  List.filled_by(side * side, at => {
    (x, y) = (at % side, at / side)
    height = waves[x] + waves[y] + waves[x + y]
    u8((height.to_int() else panic("a wave is finite")) % terrain_count)
  })
}
