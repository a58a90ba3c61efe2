// Why trying the entries in order settles each rule.

part of verdicts

spec fn is_first_somewhere<n>(entries: [Entry<n>], i: Int) -> Bool {
  opaque

  entries.get(i) is some(entry)
    and any hood: Neighborhood { entry.cover.has(hood) and not is_taken(hood, entries, i) }
}

// One of the first `count` entries is this rule's.
spec fn is_tried<n>(rule: Int, entries: [Entry<n>], count: Int) -> Bool {
  any i, entry in entries { i < count and entry.rule == rule }
}

// One of the first `count` entries is this rule's, and wins somewhere.
spec fn has_won<n>(rule: Int, entries: [Entry<n>], count: Int) -> Bool {
  any i, entry in entries {
    i < count and entry.rule == rule and is_first_somewhere(entries, i)
  }
}

spec fn are_right_so_far<n>(verdicts: [Verdict], entries: [Entry<n>], count: Int) -> Bool {
  every rule, verdict in verdicts {
    (verdict is :not_audited) == (not is_tried(rule, entries, count))
      and (verdict is :reachable) == has_won(rule, entries, count)
  }
}

proof fn entries_decide_verdicts<n>(entries: [Entry<n>], rules: RuleSet) {
  require are_entries_of(entries, rules)
  claim every rule in 0..rules.rules.size {
    is_tried(rule, entries, entries.size) == is_small(rules, rule)
  }

  claim every rule in 0..rules.rules.size {
    has_won(rule, entries, entries.size) == can_win(rules, rule)
  }

  prove every i, candidate in rules.candidates {
    candidate.pattern.is_within(1) == is_small(rules, candidate.rule)
  } by {
    small_like_its_rule(rules, i)
  }

  earlier_entries_match(entries, rules)
}
