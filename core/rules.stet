// An artist's rules, checked and put in the order in which they're tried.

import ./orientation { Orientation, Symmetry }
import ./palette { Palette, PaletteError }
import ./pattern { Pattern, PatternError }
import ./terrain_set { Terrain }

// `tiles` has the caller's number for each decorative variant. To make one more common, repeat it.
// The highest priority wins, and among equals, the rule that's listed first.
pub data Rule {
  name: Text,
  pattern: Text,
  tiles: List<u32>,
  priority: Int = 0,
  symmetry: Symmetry = :fixed,
}

pub type RuleProblem = no_tiles | bad_pattern(PatternError)

// `rule` is the rule's position in the list that was given.
pub data BadRule { rule: Size, name: Text, problem: RuleProblem }

pub BadRule is Shown {
  fn text(self) -> Text {
    match @problem {
      :no_tiles => "rule \"{@name}\": it has no tiles"
      :bad_pattern(error) => "rule \"{@name}\": {error}"
    }
  }
}

// One rule in one orientation.
pub data Candidate { rule: Size, orientation: Orientation, pattern: Pattern }

// A cell gets the first of the candidates that matches it.
pub type RuleSet {
  internal readonly palette: Palette,
  internal readonly rules: List<Rule>,
  internal readonly candidates: List<Candidate>,
}

// Terrains are numbered from 0, in the order of their names.
pub fn RuleSet.new(terrain_names: [Str], rules: [Rule]) -> RuleSet fails PaletteError | BadRule {
  palette = Palette(terrain_names)
  var candidates = List<Candidate>()
  for index, rule in rules { candidates.append(candidates_of(index, rule, palette)) }

  // The sort is stable, so ties stay in the artist's order.
  candidates.sort_with((a, b) => rules[a.rule].priority > rules[b.rule].priority)
  RuleSet { palette, rules: copy rules, candidates }
}

fn candidates_of(index: Size, rule: Rule, palette: Palette) -> List<Candidate> fails BadRule {
  if rule.tiles.is_empty() {
    fail BadRule { rule: index, name: rule.name, problem: :no_tiles }
  }

  upright = Pattern.parse(rule.pattern, palette) catch e {
    fail BadRule { rule: index, name: rule.name, problem: :bad_pattern(e) }
  }

  var candidates = List<Candidate>()
  for orientation in rule.symmetry.orientations() {
    pattern = upright.oriented(orientation)

    // A symmetric pattern repeats itself, and the repeat could never win.
    if not candidates.any(earlier => earlier.pattern == pattern) {
      candidates.push(Candidate { rule: index, orientation, pattern })
    }
  }

  candidates
}

// Returns the number of the terrain that has this name.
pub fn RuleSet.terrain(self, name: Str) -> Terrain? { @palette.find(name) }

// Returns how many cells away the rules look.
internal fn RuleSet.reach(self) -> Size {
  @candidates.map(each => each.pattern.reach()).max() else 0
}
