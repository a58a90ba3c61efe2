// Finds the neighborhoods that no three-by-three rule covers, and the rules that can never win.
//
// For each terrain, it starts with every way to surround a cell of that terrain, and takes away
// each candidate in turn. One that takes nothing away never wins there, and what's left is
// uncovered.

import arrays
import ./diagram { Diagram, Node, Ring, nothing }
import ./orientation { Offset }
import ./palette { Palette }
import ./pattern { Pattern }
import ./rules { RuleSet }
import ./terrain_set { Terrain, TerrainSet }

// The order of a Ring. Rules mostly relate neighbors that touch, so going around the cell keeps the
// diagram small.
const around = [
  Offset { x: 0, y: -1 },
  Offset { x: 1, y: -1 },
  Offset { x: 1, y: 0 },
  Offset { x: 1, y: 1 },
  Offset { x: 0, y: 1 },
  Offset { x: -1, y: 1 },
  Offset { x: -1, y: 0 },
  Offset { x: -1, y: -1 },
]

// `index` is the rule's position in the list that was given.
pub data RuleRef { index: Size, name: Text }

// `hidden_by` has each audited rule that comes first and matches some of the same neighborhoods.
// It's empty if the pattern can't match at all.
pub data Unreachable { rule: RuleRef, hidden_by: List<RuleRef> }

// Neighborhoods that no audited rule matches. `pattern` can be pasted into a new rule, and
// `example` is one that it matches, row by row. Two gaps may overlap.
pub data Gap { terrain: Terrain, pattern: Text, example: [Terrain; 9] }

pub data Audit {
  uncovered: i128,  // How many three-by-three neighborhoods no audited rule matches.
  gaps: List<Gap>,
  unlisted: i128,  // How many of those are in none of the gaps, because the list reached its limit.
  unreachable: List<Unreachable>,
  not_audited: List<RuleRef>,  // These look further than the eight neighbors.
}

pub Audit is Shown {
  fn text(self) -> Text {
    var lines: List<Text> = ["uncovered neighborhoods: {@uncovered}"]
    for gap in @gaps { lines.push("gap: {gap.pattern}") }
    if @unlisted > 0 {
      lines.push("not listed, past max_gaps_per_terrain: {@unlisted}")
    }

    for hidden in @unreachable {
      others = hidden.hidden_by.map(other => "\"{other.name}\"").join(", ")
      reason = if others.is_empty() { "matches nothing" } else { "is hidden by {others}" }
      lines.push("unreachable: \"{hidden.rule.name}\" {reason}")
    }

    for rule in @not_audited {
      lines.push("not audited: \"{rule.name}\" is larger than three by three")
    }

    lines.join("\n")
  }
}

// A three-by-three candidate.
data Entry { rule: Size, center: TerrainSet, ring: Ring }

pub fn audit(rules: RuleSet, max_gaps_per_terrain: Size) -> Audit {
  var entries = List<Entry>(), is_audited = List.filled(rules.rules.size, false)
  for candidate in rules.candidates {
    if candidate.pattern.reach() > 1 { continue }
    ring = ring_of(candidate.pattern, rules.palette.all())
    entries.push(Entry { rule: candidate.rule, center: candidate.pattern.center, ring })
    is_audited[candidate.rule] = true
  }

  var report = Audit { uncovered: 0, gaps: [], unlisted: 0, unreachable: [], not_audited: [] }
  var can_win = List.filled(rules.rules.size, false)
  for terrain in rules.palette.all().list() {
    own = entries.filter(entry => entry.center.has(terrain))
    var diagram = Diagram(rules.palette.count())
    var left = take_away(own, edit diagram, edit can_win)
    report.uncovered += diagram.size(left)

    for _ in 0..max_gaps_per_terrain {
      if left == nothing { break }
      example = diagram.example(left)
      ring = widest_gap(example, own, rules.palette.all())
      report.gaps.push(Gap(terrain, ring, example, rules.palette))
      left = diagram.without(left, ring)
    }

    report.unlisted += diagram.size(left)
  }

  for index in 0..rules.rules.size {
    if not is_audited[index] {
      report.not_audited.push(refer(rules, index))
    } else if not can_win[index] {
      hidden_by = earlier_overlaps(entries, index).map(other => refer(rules, other))
      report.unreachable.push(Unreachable { rule: refer(rules, index), hidden_by })
    }
  }

  report
}

fn refer(rules: RuleSet, index: Size) -> RuleRef {
  RuleRef { index, name: rules.rules[index].name }
}

fn ring_of(pattern: Pattern, anything: TerrainSet) -> Ring {
  var ring = [anything; 8]
  for need in pattern.neighbors {
    ring[around.find(need.at) else panic("the pattern is three by three")] = need.accepts
  }

  ring
}

// Returns the surroundings that none of the entries match, and marks the rules that win some.
fn take_away(entries: [Entry], edit diagram: Diagram, edit can_win: [Bool]) -> Node {
  var left = diagram.everything()
  for entry in entries {
    after = diagram.without(left, entry.ring)
    if after != left { can_win[entry.rule] = true }
    left = after
  }

  left
}

// Grows one uncovered example until no neighbor can accept another terrain without meeting a rule.
// Corners go first, since they're what an artist most often doesn't care about.
fn widest_gap(example: [Terrain; 8], entries: [Entry], anything: TerrainSet) -> Ring {
  var ring = arrays.map(example, terrain => TerrainSet.only(terrain))
  for i in [1, 3, 5, 7, 0, 2, 4, 6] {
    ring[i] = anything
    for entry in entries {
      if rings_overlap(ring, entry.ring) { ring[i] = ring[i].without(entry.ring[i]) }
    }
  }

  ring
}

fn Gap.new(terrain: Terrain, ring: Ring, neighbors: [Terrain; 8], palette: Palette) -> Gap {
  var cells = [TerrainSet.only(terrain); 9], example = [terrain; 9]
  for i, offset in around {
    at = 4 + 3 * offset.y + offset.x
    cells[at] = ring[i]
    example[at] = neighbors[i]
  }

  rows = cells.chunks(3).map(row => row.map(set => palette.set_text(set)).join(" "))
  Gap { terrain, pattern: rows.join(" / "), example }
}

// Returns the rules that are tried before this one and match somewhere that it does, in that order.
fn earlier_overlaps(entries: [Entry], rule: Size) -> List<Size> {
  own = entries.filter(entry => entry.rule == rule)
  var found = List<Size>()
  for entry in entries {
    if entry.rule == rule { break }
    if own.any(mine => mine.overlaps(entry)) { found.push(entry.rule) }
  }

  found.dedup()
  found
}

fn Entry.overlaps(self, other: Entry) -> Bool {
  @center.overlaps(other.center) and rings_overlap(@ring, other.ring)
}

fn rings_overlap(a: Ring, b: Ring) -> Bool {
  every i in 0..8 { a[i].overlaps(b[i]) }
}
