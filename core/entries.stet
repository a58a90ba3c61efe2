// The candidates that the audit looks at, which are those that fit in three by three, as covers.

import ./cover { Cover }
import ./neighborhood { Neighborhood }
import ./pattern { Pattern }
import ./ring { Ring }
import ./rules { RuleSet }
import ./square { around }
import ./terrain_set { Terrain }

// `position` is where it is among all the candidates.
pub data Entry<n> { rule: Size, cover: Cover<n>, position: ProofOnly<Size> }

pub spec fn is_small(rules: RuleSet, rule: Int) -> Bool {
  rules.written.get(rule) is some(each) and each.pattern.is_within(1)
}

pub proof fn small_like_its_rule(rules: RuleSet, i: Int) {
  require 0 <= i < rules.candidates.size
  claim rules.candidates[i].pattern.is_within(1) == is_small(rules, rules.candidates[i].rule)
}

// The cover has just what the pattern matches.
pub spec fn is_cover_of<n>(cover: Cover<n>, pattern: Pattern, rules: RuleSet) -> Bool {
  every hood: Neighborhood {
    cover.has(hood) == (hood.exists(rules) and hood.is_matched_by(pattern))
  }
}

// There's an entry for each of the first `count` candidates that's small, in their order.
pub spec fn stand_for<n>(entries: [Entry<n>], rules: RuleSet, count: Int) -> Bool {
  (every entry in entries {
    entry.position < count
      and rules.candidates.get(entry.position) is some(candidate)
      and candidate.pattern.is_within(1)
      and entry.rule == candidate.rule
      and is_cover_of(entry.cover, candidate.pattern, rules)
  })
    and (every j in 0..entries.size {
      every i in 0..j { entries[i].position < entries[j].position }
    })
    and every i, candidate in rules.candidates {
      if i < count and candidate.pattern.is_within(1) {
        any entry in entries { entry.position == i }
      }
    }
}

pub spec fn are_entries_of<n>(entries: [Entry<n>], rules: RuleSet) -> Bool {
  opaque

  stand_for(entries, rules, rules.candidates.size)
}

// One of the first `count` entries has it.
pub spec fn is_taken<n>(hood: Neighborhood, entries: [Entry<n>], count: Int) -> Bool {
  any i, entry in entries { i < count and entry.cover.has(hood) }
}

// The entries before one have just what the candidates before its own match.
pub proof fn earlier_entries_match<n>(entries: [Entry<n>], rules: RuleSet) {
  require are_entries_of(entries, rules)
  claim every i, entry in entries {
    every hood: Neighborhood {
      is_taken(hood, entries, i)
        == (hood.exists(rules) and not hood.gets_past(rules, entry.position))
    }
  }
}

pub fn entries_of<n>(rules: RuleSet) -> List<Entry<n>> {
  proved require rules.palette.count() <= 64 * n
  claim are_entries_of(result, rules)

  var entries = List<Entry<n>>()
  entries.reserve_exact(rules.candidates.size)
  for position, candidate in rules.candidates {
    invariant stand_for(entries, rules, position)

    if candidate.pattern.reach() > 1 { continue }
    cover = cover_of<n>(candidate.pattern, rules)
    entries.push(Entry { rule: candidate.rule, cover, position: proof_only(position) })
  }

  entries
}

fn cover_of<n>(pattern: Pattern, rules: RuleSet) -> Cover<n> {
  spec count = rules.palette.count()

  proved require count <= 64 * n and pattern.is_within(1) and pattern.is_well_formed(count)
  claim is_cover_of(result, pattern, rules)

  var ring = Ring<n>.all(rules.palette.all())
  for done, need in pattern.neighbors {
    invariant every i in 0..8 {
      every t: Terrain {
        ring.has(i, t)
          == (t < count and every j in 0..done {
            if around[i] == pattern.neighbors[j].at { pattern.neighbors[j].accepts.has(t) }
          })
      }
    }

    ring.put(square.place_of(need.at), need.accepts)
  }

  Cover { center: pattern.center, ring }
}
