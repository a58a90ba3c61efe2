// Finds the neighborhoods that no three-by-three rule covers, and the rules that can never win.
//
// For each terrain, it starts with every way to surround a cell of that terrain, and takes away
// each candidate in turn. One that takes nothing away never wins there, and what's left is
// uncovered.

import ./diagram { Diagram, Node, Ring }
import ./orientation { Offset }
import ./pattern { Pattern }
import ./rules { RuleSet }
import ./terrain_set { TerrainSet }

// The order of a Ring. Rules mostly relate neighbors that touch, so going around the cell keeps the
// diagram small.
const around = [
  Offset { x: 0, y: -1 },
  Offset { x: 1, y: -1 },
  Offset { x: 1, y: 0 },
  Offset { x: 1, y: 1 },
  Offset { x: 0, y: 1 },
  Offset { x: -1, y: 1 },
  Offset { x: -1, y: 0 },
  Offset { x: -1, y: -1 },
]

// `index` is the rule's position in the list that was given.
pub data RuleRef { index: Size, name: Text }

// `hidden_by` has each audited rule that comes first and matches some of the same neighborhoods.
// It's empty if the pattern can't match at all.
pub data Unreachable { rule: RuleRef, hidden_by: List<RuleRef> }

pub data Audit {
  uncovered: i128,  // How many three-by-three neighborhoods no audited rule matches.
  unreachable: List<Unreachable>,
  not_audited: List<RuleRef>,  // These look further than the eight neighbors.
}

// A three-by-three candidate.
data Entry { rule: Size, center: TerrainSet, ring: Ring }

pub fn audit(rules: RuleSet) -> Audit {
  var entries = List<Entry>(), is_audited = List.filled(rules.rules.size, false)
  for candidate in rules.candidates {
    if candidate.pattern.reach() > 1 { continue }
    ring = ring_of(candidate.pattern, rules.palette.all())
    entries.push(Entry { rule: candidate.rule, center: candidate.pattern.center, ring })
    is_audited[candidate.rule] = true
  }

  var report = Audit { uncovered: 0, unreachable: [], not_audited: [] }
  var can_win = List.filled(rules.rules.size, false)
  for terrain in rules.palette.all().list() {
    own = entries.filter(entry => entry.center.has(terrain))
    var diagram = Diagram(rules.palette.count())
    uncovered = take_away(own, edit diagram, edit can_win)
    report.uncovered += diagram.size(uncovered)
  }

  for index in 0..rules.rules.size {
    if not is_audited[index] {
      report.not_audited.push(refer(rules, index))
    } else if not can_win[index] {
      hidden_by = earlier_overlaps(entries, index).map(other => refer(rules, other))
      report.unreachable.push(Unreachable { rule: refer(rules, index), hidden_by })
    }
  }

  report
}

fn refer(rules: RuleSet, index: Size) -> RuleRef {
  RuleRef { index, name: rules.rules[index].name }
}

fn ring_of(pattern: Pattern, anything: TerrainSet) -> Ring {
  var ring = [anything; 8]
  for need in pattern.neighbors {
    ring[around.find(need.at) else panic("the pattern is three by three")] = need.accepts
  }

  ring
}

// Returns the surroundings that none of the entries match, and marks the rules that win some.
fn take_away(entries: [Entry], edit diagram: Diagram, edit can_win: [Bool]) -> Node {
  var left = diagram.everything()
  for entry in entries {
    after = diagram.without(left, entry.ring)
    if after != left { can_win[entry.rule] = true }
    left = after
  }

  left
}

// Returns the rules that are tried before this one and match somewhere that it does, in that order.
fn earlier_overlaps(entries: [Entry], rule: Size) -> List<Size> {
  own = entries.filter(entry => entry.rule == rule)
  var found = List<Size>()
  for entry in entries {
    if entry.rule == rule { break }
    if own.any(mine => mine.overlaps(entry)) { found.push(entry.rule) }
  }

  found.dedup()
  found
}

fn Entry.overlaps(self, other: Entry) -> Bool {
  @center.overlaps(other.center) and every i in 0..8 { @ring[i].overlaps(other.ring[i]) }
}
