// Why the first candidate that matches a cell is its highest-priority rule.

part of rules

// The candidate is one of a rule's allowed orientations.
pub spec fn Candidate.is_from(self, written: [Written], terrain_count: Int, reach: Int) -> Bool {
  written.get(@rule) is some(each)
    and each.symmetry.allows(@orientation)
    and @pattern.is_turned(each.pattern, @orientation)
    and @pattern.is_well_formed(terrain_count)
    and @pattern.is_within(reach)
}

pub spec fn are_ranked(candidates: [Candidate], written: [Written]) -> Bool {
  every j in 0..candidates.size {
    every i in 0..j {
      outranks(written, candidates[i].rule, candidates[j].rule)
        or (candidates[i].rule == candidates[j].rule
          and Int(candidates[i].orientation) < Int(candidates[j].orientation))
    }
  }
}

// Some candidate stands for this orientation. It's an earlier one if the pattern repeats itself.
spec fn has_form(candidates: [Candidate], rule: Int, upright: Pattern, turn: Orientation) -> Bool {
  any candidate in candidates {
    candidate.rule == rule
      and Int(candidate.orientation) <= Int(turn)
      and candidate.pattern.is_turned(upright, turn)
  }
}

spec fn has_each_form(candidates: [Candidate], rule: Int, written: Written) -> Bool {
  every turn: Orientation {
    if written.symmetry.allows(turn) { has_form(candidates, rule, written.pattern, turn) }
  }
}

// The candidates from `first` on are one rule's, in the order of their orientations.
spec fn are_forms_of(
  candidates: [Candidate],
  first: Int,
  rule: Int,
  upright: Pattern,
  symmetry: Symmetry,
) -> Bool {
  first >= 0 and every j in first..candidates.size {
    form = candidates[j]
    form.rule == rule
      and symmetry.allows(form.orientation)
      and form.pattern.is_turned(upright, form.orientation)
      and (every count in 1..=256 {
        if upright.is_well_formed(count) { form.pattern.is_well_formed(count) }
      })
      and (every reach: Size {
        if upright.is_within(reach) { form.pattern.is_within(reach) }
      })
      and every i in first..j { Int(candidates[i].orientation) < Int(form.orientation) }
  }
}

proof fn turned_match(pattern: Pattern, upright: Pattern, turn: Orientation, spot: Spot) {
  require pattern.is_turned(upright, turn)
  claim pattern.matches(spot) == upright.matches_turned(turn, spot)
}

// The position of the first fallback's candidate, or the one after the last.
pub spec fn first_fallback(rules: RuleSet) -> Int {
  opaque

  claim 0 <= result <= rules.candidates.size
  claim every i, candidate in rules.candidates {
    rules.rules[candidate.rule].is_fallback == (i >= result)
  }

  rules.candidates.find_where(candidate => rules.rules[candidate.rule].is_fallback)
    else rules.candidates.size
}
