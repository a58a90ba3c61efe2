// Chooses edge and corner tiles for a painted map, and audits the rules that choose them.
//
//     rules = RuleSet(["grass", "water"], [
//       Rule { name: "shore", pattern: "water / grass / *", symmetry: :rotate, tiles: [1] },
//       Rule { name: "meadow", pattern: "grass", tiles: [2, 3] },
//     ])
//
//     var map = TileMap(rules, 3, 1, [0, 0, 1])
//     tiles = map.row(0)
//     changes = map.paint([Dab.cell(1, 0, 0)])

pub module

import ./core/audit as auditing
import ./core/borders
import ./core/brush
import ./core/choices
import ./core/gaps
import ./core/groups
import ./core/layer
import ./core/orientation
import ./core/palette
import ./core/pattern
import ./core/planes
import ./core/resize
import ./core/rules
import ./core/survey as surveying
import ./core/terrain_set
import ./core/tile_map
import ./core/verdicts

// Rules.
pub type Terrain = terrain_set.Terrain
pub type Rule = rules.Rule
pub type Symmetry = orientation.Symmetry
pub type Border = borders.Border
pub type RuleSet = rules.RuleSet

// Maps.
pub type TileMap = tile_map.TileMap
pub type Side = planes.Side
pub type Outside = planes.Outside
pub type Origin = choices.Origin
pub type Choice = choices.Choice
pub type Orientation = orientation.Orientation

// Strokes.
pub type Dab = brush.Dab
pub type Coordinate = brush.Coordinate
pub type Change = layer.Change

// Audits.
pub type Audit = auditing.Audit
pub type Gap = gaps.Gap
pub type Unreachable = verdicts.Unreachable
pub type RuleRef = verdicts.RuleRef

// Finds the legal neighborhoods that no ordinary three-by-three rule covers, and the rules that can
// never win. There can be millions of gaps, so their list has a limit. The rest of the audit is
// always complete. A gap that's missing in each of the symmetry's orientations is listed once.
pub fn audit(
  rule_set: RuleSet,
  max_gaps_per_terrain: Size = 100,
  symmetry: Symmetry = :fixed,
) -> Audit {
  auditing.audit(rule_set, max_gaps_per_terrain, symmetry)
}

// Surveys.
pub type Survey = surveying.Survey
pub type BareGroup = surveying.BareGroup
pub type Cell = groups.Cell

// Finds the bare and the stray cells of a map, as it's now painted. The limit is on each list, and
// changes no count. Neighborhoods that the symmetry turns into each other form one group.
pub fn survey(map: TileMap, limit: Size = 100, symmetry: Symmetry = :fixed) -> Survey {
  surveying.survey(map, limit, symmetry)
}

// Failures.
pub type PaletteError = palette.PaletteError
pub type BadRule = rules.BadRule
pub type BadBorder = borders.BadBorder
pub type RuleProblem = rules.RuleProblem
pub type PatternError = pattern.PatternError
pub type MapError = tile_map.MapError
pub type ResizeError = resize.ResizeError
