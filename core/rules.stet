// An artist's rules, checked and put in the order in which they're tried.

part proofs/rules

import ./borders { BadBorder, Border, Borders }
import ./orientation { Orientation, Symmetry }
import ./palette { Palette, PaletteError }
import ./pattern { Pattern, PatternError }
import ./planes { Spot }
import ./terrain_set { Terrain }

// `tiles` has the caller's number for each decorative variant. To make one more common, repeat it.
// The highest priority wins, and among equals, the rule that's listed first. A fallback is
// stand-in art, which chooses tiles like any rule but never fills a gap.
pub data Rule {
  name: Text,
  pattern: Text,
  tiles: List<u32>,
  priority: Int = 0,
  symmetry: Symmetry = :fixed,
  is_fallback: Bool = false,
}

pub type RuleProblem = no_tiles | bad_pattern(PatternError) | early_fallback

// `rule` is the rule's position in the list that was given.
pub data BadRule { rule: Size, name: Text, problem: RuleProblem }

pub BadRule is Shown {
  fn text(self) -> Text {
    match @problem {
      :no_tiles => "rule \"{@name}\": it has no tiles"
      :bad_pattern(error) => "rule \"{@name}\": {error}"
      :early_fallback => "rule \"{@name}\": a fallback has to be tried after every ordinary rule"
    }
  }
}

// What's kept of a rule, apart from its candidates.
pub data Art { name: Text, tiles: List<u32>, is_fallback: Bool }

// One rule in one orientation.
pub data Candidate { rule: Size, orientation: Orientation, pattern: Pattern }

// A rule as the artist wrote it, once its pattern has been read.
pub data Written { pattern: Pattern, priority: Int, symmetry: Symmetry }

// A cell gets the first of the candidates that matches it.
pub type RuleSet {
  internal readonly palette: Palette,
  internal readonly borders: Borders,
  internal readonly rules: List<Art>,
  internal readonly candidates: List<Candidate>,
  internal readonly reach: Size,  // How many cells away the rules look.
  internal readonly written: ProofOnly<List<Written>>,
}
  claim @written.size == @rules.size and @borders.touching.size == @palette.count()
  claim every art in @rules { not art.tiles.is_empty() }
  claim every candidate in @candidates { candidate.is_from(@written, @palette.count(), @reach) }
  claim are_ranked(@candidates, @written)
  claim every rule, each in @written { has_each_form(@candidates, rule, each) }

  // Rule 7. Every fallback is tried after every ordinary rule.
  claim every fallback, art in @rules {
    every ordinary, other in @rules {
      if art.is_fallback and not other.is_fallback { outranks(@written, ordinary, fallback) }
    }
  }

// Says whether a rule may be used in an orientation, and matches a cell that way.
internal spec fn RuleSet.fits(self, rule: Int, orientation: Orientation, spot: Spot) -> Bool {
  @written.get(rule) is some(each)
    and each.symmetry.allows(orientation)
    and each.pattern.matches_turned(orientation, spot)
}

// The higher priority goes first, and among equals, the rule that's listed first.
pub spec fn outranks(written: [Written], a: Int, b: Int) -> Bool {
  written.get(a) is some(one)
    and written.get(b) is some(other)
    and (one.priority > other.priority or (one.priority == other.priority and a < b))
}

// Rule 1: this rule fits, none that outranks it does, and it fits in no earlier orientation.
internal spec fn RuleSet.is_best(self, rule: Int, orientation: Orientation, spot: Spot) -> Bool {
  @fits(rule, orientation, spot) and every other in 0..@written.size {
    every turn: Orientation {
      if @fits(other, turn, spot) {
        outranks(@written, rule, other) or (other == rule and Int(orientation) <= Int(turn))
      }
    }
  }
}

internal spec fn RuleSet.has_no_match(self, spot: Spot) -> Bool {
  every rule in 0..@written.size {
    every turn: Orientation { not @fits(rule, turn, spot) }
  }
}

// The position of the first candidate that matches, or the one after the last.
internal spec fn RuleSet.winner(self, spot: Spot) -> Int {
  opaque

  claim 0 <= result <= @candidates.size
  claim every i in 0..result { not @candidates[i].pattern.matches(spot) }
  claim result == @candidates.size or @candidates[result].pattern.matches(spot)

  @candidates.find_where(candidate => candidate.pattern.matches(spot)) else @candidates.size
}

// So taking the first candidate that matches keeps rule 1.
internal proof fn winner_is_best(rules: RuleSet, spot: Spot) {
  claim if rules.candidates.get(rules.winner(spot)) is some(won) {
    rules.is_best(won.rule, won.orientation, spot)
  } else {
    rules.has_no_match(spot)
  }

  prove every candidate in rules.candidates {
    candidate.pattern.matches(spot) == rules.fits(candidate.rule, candidate.orientation, spot)
  } by {
    turned_match(
      candidate.pattern,
      rules.written[candidate.rule].pattern,
      candidate.orientation,
      spot,
    )
  }
}

// Terrains are numbered from 0, in the order of their names. `borders` has the pairs that may
// touch, and without it, all may.
pub fn RuleSet.new(terrain_names: [Str], rules: [Rule], borders: [Border]? = none) -> RuleSet
    fails PaletteError | BadRule | BadBorder {
  claim if succeeds { result.borders.follow(borders, result.palette) }
  claim if succeeds {
    result.palette.count() == terrain_names.size and result.written.size == rules.size
  }

  claim if succeeds and result.reach > 0 {
    any each in result.written { not each.pattern.is_within(result.reach - 1) }
  }

  claim if succeeds {
    every i, rule in rules {
      result.written[i].priority == rule.priority
        and result.written[i].symmetry == rule.symmetry
        and result.written[i].pattern == Pattern.parse(rule.pattern, result.palette)
        and result.rules[i].tiles == rule.tiles
        and result.rules[i].is_fallback == rule.is_fallback
    }
  }

  palette = Palette(terrain_names)
  var patterns = List<Pattern>(), reach = 0
  patterns.reserve_exact(rules.size)
  for index, rule in rules {
    invariant patterns.size == index and reach >= 0
    invariant reach == 0 or any pattern in patterns { not pattern.is_within(reach - 1) }
    invariant every i in 0..index { not rules[i].tiles.is_empty() }
    invariant every i in 0..index {
      Pattern.parse(rules[i].pattern, palette) returns parsed and parsed == patterns[i]
    }

    invariant every pattern in patterns {
      pattern.is_well_formed(palette.count()) and pattern.is_within(reach)
    }

    patterns.push(check(index, rule, palette))
    reach = max(reach, patterns[index].reach())
  }

  if first_early_fallback(rules) is some(index) {
    fail BadRule { rule: index, name: rules[index].name, problem: :early_fallback }
  }

  spec written = range_list(0, rules.size).map(i => Written {
    pattern: patterns[i],
    priority: rules[i].priority,
    symmetry: rules[i].symmetry,
  })

  // The sort is stable, so ties stay in the artist's order.
  var order = List.filled_by(rules.size, index => index), candidates = List<Candidate>()
  order.sort_with((a, b) => rules[a].priority > rules[b].priority)
  candidates.reserve_exact(rules.sum(rule => rule.symmetry.orientations().size))
  prove every j in 0..order.size {
    every i in 0..j { outranks(written, order[i], order[j]) }
  }

  for done, index in order {
    invariant every candidate in candidates { candidate.is_from(written, palette.count(), reach) }
    invariant every candidate in candidates {
      done > 0
        and (candidate.rule == order[done - 1]
          or outranks(written, candidate.rule, order[done - 1]))
    }

    // Each rule's candidates go after those of the rules that outrank it.
    invariant are_ranked(candidates, written)
    invariant every i in 0..done { has_each_form(candidates, order[i], written[order[i]]) }

    add_candidates(index, patterns[index], rules[index].symmetry, edit candidates)
  }

  RuleSet {
    borders: Borders(borders, palette),
    palette,
    rules: rules.map(rule => Art {
      name: rule.name,
      tiles: rule.tiles,
      is_fallback: rule.is_fallback,
    }),
    candidates,
    reach,
    written: proof_only(written),
  }
}

// Returns the rule's upright pattern.
fn check(index: Size, rule: Rule, palette: Palette) -> Pattern fails BadRule {
  claim if succeeds {
    not rule.tiles.is_empty() and result.is_well_formed(palette.count())
  }

  claim if succeeds {
    Pattern.parse(rule.pattern, palette) returns parsed and parsed == result
  }

  if rule.tiles.is_empty() {
    fail BadRule { rule: index, name: rule.name, problem: :no_tiles }
  }

  Pattern.parse(rule.pattern, palette) catch e {
    fail BadRule { rule: index, name: rule.name, problem: :bad_pattern(e) }
  }
}

// Says whether this rule is a fallback that would be tried before some ordinary rule.
spec fn is_early_fallback(rules: [Rule], index: Int) -> Bool {
  rules.get(index) is some(rule) and rule.is_fallback and any i, other in rules {
    not other.is_fallback
      and (rule.priority > other.priority or (rule.priority == other.priority and index < i))
  }
}

fn first_early_fallback(rules: [Rule]) -> Size? {
  claim if result is some(index) { is_early_fallback(rules, index) }
  claim every i in 0..(result else rules.size) { not is_early_fallback(rules, i) }

  // Of the ordinary rules, this one is tried last.
  lowest = try rules.filter_map(rule => if rule.is_fallback { none } else { rule.priority }).min()
  last = try rules.find_last_where(rule => not rule.is_fallback and rule.priority == lowest)
  for i, rule in rules {
    if rule.is_fallback and (rule.priority > lowest or (rule.priority == lowest and i < last)) {
      return i
    }
  }

  none
}

fn add_candidates(
  rule: Size,
  upright: Pattern,
  symmetry: Symmetry,
  edit candidates: List<Candidate>,
) {
  claim (old candidates).is_prefix_of(candidates)
  claim are_forms_of(candidates, old candidates.size, rule, upright, symmetry)
  claim every turn: Orientation {
    if symmetry.allows(turn) { has_form(candidates, rule, upright, turn) }
  }

  first = candidates.size
  orientations = symmetry.orientations()
  for done, orientation in orientations {
    invariant are_forms_of(candidates, first, rule, upright, symmetry)
    invariant every i in first..candidates.size {
      done > 0 and Int(candidates[i].orientation) <= Int(orientations[done - 1])
    }

    invariant every i in 0..done { has_form(candidates, rule, upright, orientations[i]) }

    pattern = upright.oriented(orientation)

    // A symmetric pattern repeats itself, and the repeat could never win.
    if not candidates[first..].any(earlier => earlier.pattern == pattern) {
      candidates.push(Candidate { rule, orientation, pattern })
    }
  }
}

// Returns the number of the terrain that has this name.
pub fn RuleSet.terrain(self, name: Str) -> Terrain? { @palette.find(name) }
