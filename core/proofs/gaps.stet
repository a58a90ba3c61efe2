// Why searching the covers finds the rules' own gaps.

part of gaps

// The covers have what the ordinary candidates match.
spec fn are_ordinary<n>(covers: [Cover<n>], rules: RuleSet) -> Bool {
  opaque

  every hood: Neighborhood {
    is_in(covers, hood) == (hood.exists(rules) and not hood.is_uncovered(rules))
  }
}

// One of the first `count` entries is an ordinary rule's, and has it.
spec fn is_filled<n>(hood: Neighborhood, entries: [Entry<n>], count: Int, rules: RuleSet) -> Bool {
  any i, entry in entries {
    i < count
      and entry.cover.has(hood)
      and rules.rules.get(entry.rule) is some(art)
      and not art.is_fallback
  }
}

// What a rule that can't win matches, an earlier one does, and no fallback is before an ordinary
// one.
proof fn loser_fills_nothing<n>(entries: [Entry<n>], i: Int, rules: RuleSet) {
  require are_entries_of(entries, rules), 0 <= i < entries.size
  claim if not can_win(rules, entries[i].rule) {
    every hood: Neighborhood {
      is_filled(hood, entries, i + 1, rules) == is_filled(hood, entries, i, rules)
    }
  }

  earlier_entries_match(entries, rules)
  prove every entry in entries {
    rules.rules[entry.rule].is_fallback == (entry.position >= first_fallback(rules))
  }
}

proof fn entries_fill_what_rules_do<n>(entries: [Entry<n>], rules: RuleSet) {
  require are_entries_of(entries, rules)
  claim every hood: Neighborhood {
    is_filled(hood, entries, entries.size, rules)
      == (hood.exists(rules) and not hood.is_uncovered(rules))
  }
}

// A legal neighborhood is settled exactly when an ordinary rule matches it or a hole stands for it.
// An illegal one may or may not be.
spec fn are_settled<n>(settled: Covers<n>, holes: [Hole], rules: RuleSet) -> Bool {
  every hood: Neighborhood {
    if hood.is_legal(rules.borders) {
      settled.has(hood) == (not hood.is_uncovered(rules) or is_listed(hood, holes))
    }
  }
}

spec fn Finder.is_ready(self, rules: RuleSet, symmetry: Symmetry) -> Bool {
  identical(@rules, rules)
    and @symmetry == symmetry
    and rules.palette.count() <= 64 * n
    and are_ordinary(@ordinary, rules)
    and are_settled(@settled, @listing.holes, rules)
}
