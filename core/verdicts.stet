// Finds the rules that can never win, and those that hide them.

part proofs/verdicts

import ./cover_tree { CoverTree }
import ./covers { Covers }
import ./entries {
  Entry, are_entries_of, earlier_entries_match, is_small, is_taken, small_like_its_rule,
}
import ./neighborhood { Neighborhood }
import ./rules { RuleSet }

// `index` is the rule's position in the list that was given.
pub data RuleRef { index: Size, name: Text }

// `hidden_by` has each audited rule that comes first and matches some of the same neighborhoods.
// It's empty if the pattern can't match at all.
pub data Unreachable { rule: RuleRef, hidden_by: List<RuleRef> }

pub type Verdict = not_audited | unreachable | reachable

pub spec fn can_win(rules: RuleSet, rule: Int) -> Bool {
  opaque

  any hood: Neighborhood { hood.is_won_by(rules, rule) }
}

pub spec fn are_right(verdicts: [Verdict], rules: RuleSet) -> Bool {
  verdicts.size == rules.rules.size and every rule, verdict in verdicts {
    (verdict is :not_audited) == (not is_small(rules, rule))
      and (verdict is :reachable) == can_win(rules, rule)
  }
}

pub spec fn are_verdicts(
  unreachable: [Unreachable],
  not_audited: [RuleRef],
  rules: RuleSet,
  count: Int,
) -> Bool {
  (every each in unreachable { each.rule.index < count })
    and (every each in not_audited { each.index < count })
    and every rule in 0..count {
      (any each in unreachable { each.rule.index == rule })
          == (is_small(rules, rule) and not can_win(rules, rule))
        and (any each in not_audited { each.index == rule }) == not is_small(rules, rule)
    }
}

// Returns a verdict for each rule.
pub fn judge<n>(entries: [Entry<n>], rules: RuleSet) -> List<Verdict> {
  proved require are_entries_of(entries, rules)
  claim are_right(result, rules)

  var verdicts = List.filled(rules.rules.size, Verdict.not_audited), earlier = Covers<n>.new([])
  for done, entry in entries {
    invariant every hood: Neighborhood { earlier.has(hood) == is_taken(hood, entries, done) }
    invariant are_right_so_far(verdicts, entries, done)

    // A rule that can win often does where it's plainest, and that's far quicker to search.
    if verdicts[entry.rule] is :reachable
        or earlier.find_uncovered(entry.cover.plainest()) is not none
        or earlier.find_uncovered(entry.cover) is not none {
      verdicts[entry.rule] = :reachable
      earlier.add(entry.cover)
    } else {
      // Another of the rule's orientations may yet win.
      verdicts[entry.rule] = :unreachable
    }
  }

  proof entries_decide_verdicts(entries, rules)
  verdicts
}

// Returns the rules that are unreachable, and those that weren't audited.
pub fn list_verdicts<n>(
  verdicts: [Verdict],
  entries: [Entry<n>],
  rules: RuleSet,
) -> (List<Unreachable>, List<RuleRef>) {
  proved require are_right(verdicts, rules)
  claim are_verdicts(result.0, result.1, rules, rules.rules.size)

  hidden_by = hiders(entries, verdicts)
  var unreachable = List<Unreachable>(), not_audited = List<RuleRef>()
  for index, verdict in verdicts {
    match verdict {
      :not_audited => not_audited.push(refer(rules, index))
      :unreachable => {
        others = hidden_by[index].map(other => refer(rules, other))
        unreachable.push(Unreachable { rule: refer(rules, index), hidden_by: others })
      }
      :reachable => {}
    }
  }

  (unreachable, not_audited)
}

fn refer(rules: RuleSet, index: Size) -> RuleRef {
  RuleRef { index, name: rules.rules[index].name }
}

// For each unreachable rule, returns those that are tried before it and match somewhere that it
// does, in that order.
fn hiders<n>(entries: [Entry<n>], verdicts: [Verdict]) -> List<List<Size>> {
  var found = List.filled(verdicts.size, List<Size>())
  if not verdicts.has(:unreachable) { return found }

  tree = CoverTree.new(entries.map(entry => entry.cover))
  var start = 0
  for own in entries.chunks_by(entry => entry.rule) {
    rule = own[0].rule
    if verdicts[rule] is :unreachable {
      found[rule] = tree.overlapping(own.map(entry => entry.cover), start).map(i => entries[i].rule)
      found[rule].dedup()
    }

    start += own.size
  }

  found
}
