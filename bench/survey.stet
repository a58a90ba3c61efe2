// Times the survey on maps of 4,096 by 4,096 cells.

import terrain { RuleSet, Symmetry, Terrain, TileMap }
import ./samples

const side = 4096

fn time_survey(title: Str, rules: RuleSet, cells: [Terrain]) {
  map = TileMap(rules, side, side, cells)
  Console.print(title)
  for symmetry in [Symmetry.fixed, :rotate_and_mirror] {
    start = Clock.monotonic()
    found = terrain.survey(map, symmetry: symmetry)
    Console.print(
      "  {symmetry.name}: {found.bare_count} bare cells, in {Clock.monotonic() - start}"
    )
  }
}

fn main() {
  time_survey("3 terrains, landscape", samples.blob_set(3), samples.landscape(side, 3))
  time_survey("12 terrains in pairs, landscape", samples.pair_set(12), samples.landscape(side, 12))
  time_survey("3 terrains with no rules, noise", samples.rule_set(3, []), samples.noise(side, 3))
  time_survey(
    "256 terrains with no rules, noise",
    samples.rule_set(256, []),
    samples.noise(side, 256),
  )
}
