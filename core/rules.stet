// An artist's rules, checked and put in the order in which they're tried.

import ./orientation { Orientation, Symmetry }
import ./palette { Palette, PaletteError }
import ./pattern { Pattern, PatternError }
import ./terrain_set { Terrain }

// `tiles` has the caller's number for each decorative variant. To make one more common, repeat it.
// The highest priority wins, and among equals, the rule that's listed first.
pub data Rule {
  name: Text,
  pattern: Text,
  tiles: List<u32>,
  priority: Int = 0,
  symmetry: Symmetry = :fixed,
}

pub type RuleProblem = no_tiles | bad_pattern(PatternError)

// `rule` is the rule's position in the list that was given.
pub data BadRule { rule: Size, name: Text, problem: RuleProblem }

pub BadRule is Shown {
  fn text(self) -> Text {
    match @problem {
      :no_tiles => "rule \"{@name}\": it has no tiles"
      :bad_pattern(error) => "rule \"{@name}\": {error}"
    }
  }
}

// What's kept of a rule, apart from its candidates.
pub data Art { name: Text, tiles: List<u32> }

// One rule in one orientation.
pub data Candidate { rule: Size, orientation: Orientation, pattern: Pattern }

// A cell gets the first of the candidates that matches it.
pub type RuleSet {
  internal readonly palette: Palette,
  internal readonly rules: List<Art>,
  internal readonly candidates: List<Candidate>,
  internal readonly reach: Size,  // How many cells away the rules look.
}

// Terrains are numbered from 0, in the order of their names.
pub fn RuleSet.new(terrain_names: [Str], rules: [Rule]) -> RuleSet fails PaletteError | BadRule {
  palette = Palette(terrain_names)
  patterns = List.filled_by(rules.size, index => check(index, rules[index], palette))

  // The sort is stable, so ties stay in the artist's order.
  var order = List.filled_by(rules.size, index => index), candidates = List<Candidate>()
  order.sort_with((a, b) => rules[a].priority > rules[b].priority)
  candidates.reserve_exact(rules.sum(rule => rule.symmetry.orientations().size))
  for index in order {
    add_candidates(index, patterns[index], rules[index].symmetry, edit candidates)
  }

  RuleSet {
    palette,
    rules: rules.map(rule => Art { name: rule.name, tiles: rule.tiles }),
    candidates,
    reach: patterns.map(pattern => pattern.reach()).max() else 0,
  }
}

// Returns the rule's upright pattern.
fn check(index: Size, rule: Rule, palette: Palette) -> Pattern fails BadRule {
  if rule.tiles.is_empty() {
    fail BadRule { rule: index, name: rule.name, problem: :no_tiles }
  }

  Pattern.parse(rule.pattern, palette) catch e {
    fail BadRule { rule: index, name: rule.name, problem: :bad_pattern(e) }
  }
}

fn add_candidates(
  rule: Size,
  upright: Pattern,
  symmetry: Symmetry,
  edit candidates: List<Candidate>,
) {
  first = candidates.size
  for orientation in symmetry.orientations() {
    pattern = upright.oriented(orientation)

    // A symmetric pattern repeats itself, and the repeat could never win.
    if not candidates[first..].any(earlier => earlier.pattern == pattern) {
      candidates.push(Candidate { rule, orientation, pattern })
    }
  }
}

// Returns the number of the terrain that has this name.
pub fn RuleSet.terrain(self, name: Str) -> Terrain? { @palette.find(name) }
