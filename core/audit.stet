// Finds the neighborhoods that no three-by-three rule covers, and the rules that can never win.
//
// Both are the same search, for each terrain in the middle. A candidate can win if it matches
// something that those before it don't, and a gap is something that none of them match.

import ./cover { Ring, find_uncovered }
import ./orientation { Offset }
import ./palette { Palette }
import ./pattern { Pattern }
import ./rules { RuleSet }
import ./terrain_set { Terrain, TerrainSet }

// The order of a Ring, which is clockwise from the top.
const around = [
  Offset { x: 0, y: -1 },
  Offset { x: 1, y: -1 },
  Offset { x: 1, y: 0 },
  Offset { x: 1, y: 1 },
  Offset { x: 0, y: 1 },
  Offset { x: -1, y: 1 },
  Offset { x: -1, y: 0 },
  Offset { x: -1, y: -1 },
]

// The other way around, for the cells of a square in reading order. The middle isn't in the ring.
const place_in_ring = [7, 0, 1, 6, -1, 2, 5, 4, 3]

// `index` is the rule's position in the list that was given.
pub data RuleRef { index: Size, name: Text }

// `hidden_by` has each audited rule that comes first and matches some of the same neighborhoods.
// It's empty if the pattern can't match at all.
pub data Unreachable { rule: RuleRef, hidden_by: List<RuleRef> }

// Neighborhoods that no audited rule matches. `pattern` can be pasted into a new rule, and
// `example` is one that it matches, row by row. Two gaps may overlap.
pub data Gap { terrain: Terrain, pattern: Text, example: [Terrain; 9] }

pub data Audit {
  gaps: List<Gap>,
  has_more_gaps: Bool,  // Whether some terrain's gaps went past the limit.
  unreachable: List<Unreachable>,
  not_audited: List<RuleRef>,  // These look further than the eight neighbors.
}

pub Audit is Shown {
  fn text(self) -> Text {
    var lines = @gaps.map(gap => "gap: {gap.pattern}")
    if @has_more_gaps { lines.push("there are more gaps, past max_gaps_per_terrain") }
    if lines.is_empty() { lines.push("no gaps") }
    for hidden in @unreachable {
      others = hidden.hidden_by.map(other => "\"{other.name}\"").join(", ")
      reason = if others.is_empty() { "matches nothing" } else { "is hidden by {others}" }
      lines.push("unreachable: \"{hidden.rule.name}\" {reason}")
    }

    for rule in @not_audited {
      lines.push("not audited: \"{rule.name}\" is larger than three by three")
    }

    lines.join("\n")
  }
}

// A three-by-three candidate.
data Entry<n> { rule: Size, center: TerrainSet, ring: Ring<n> }

pub fn audit(rules: RuleSet, max_gaps_per_terrain: Size) -> Audit {
  if rules.palette.count() <= 64 {
    audit_in<1>(rules, max_gaps_per_terrain)
  } else {
    audit_in<4>(rules, max_gaps_per_terrain)
  }
}

// A set of terrains fits in n words.
fn audit_in<n>(rules: RuleSet, max_gaps_per_terrain: Size) -> Audit {
  anything = rules.palette.all()
  var entries = List<Entry<n>>(), is_audited = List.filled(rules.rules.size, false)
  entries.reserve_exact(rules.candidates.size)
  for candidate in rules.candidates {
    if candidate.pattern.reach() > 1 { continue }
    ring = ring_of<n>(candidate.pattern, anything)
    entries.push(Entry { rule: candidate.rule, center: candidate.pattern.center, ring })
    is_audited[candidate.rule] = true
  }

  var report = Audit { gaps: [], has_more_gaps: false, unreachable: [], not_audited: [] }
  var can_win = List.filled(rules.rules.size, false)
  var rings = List<Ring<n>>()
  for terrain in anything.list() {
    rings.clear()
    for entry in entries {
      if not entry.center.has(terrain) { continue }
      can_win[entry.rule] = can_win[entry.rule] or find_uncovered(entry.ring, rings) is not none
      rings.push(entry.ring)
    }

    report.add_gaps(terrain, rings, rules.palette, max_gaps_per_terrain)
  }

  for index in 0..rules.rules.size {
    if not is_audited[index] {
      report.not_audited.push(refer(rules, index))
    } else if not can_win[index] {
      hidden_by = earlier_overlaps(entries, index).map(other => refer(rules, other))
      report.unreachable.push(Unreachable { rule: refer(rules, index), hidden_by })
    }
  }

  report
}

fn refer(rules: RuleSet, index: Size) -> RuleRef {
  RuleRef { index, name: rules.rules[index].name }
}

fn ring_of<n>(pattern: Pattern, anything: TerrainSet) -> Ring<n> {
  var ring = Ring<n>.all(anything)
  for need in pattern.neighbors {
    ring.put(place_in_ring[4 + 3 * need.at.y + need.at.x], need.accepts)
  }

  ring
}

// Lists what the rings leave uncovered around one terrain.
fn Audit.add_gaps<n>(edit self, terrain: Terrain, rings: [Ring<n>], palette: Palette, limit: Size) {
  anything = palette.all()

  // A gap that's listed counts as covered, so that each search finds a new one.
  var covers = copy rings
  while find_uncovered(Ring<n>.all(anything), covers) is some(example) {
    if covers.size - rings.size == limit {
      @has_more_gaps = true
      return
    }

    gap = widest_gap(example, rings, anything)
    @gaps.push(describe_gap(terrain, gap, example, palette))
    covers.push(gap)
  }
}

// Grows one uncovered example until no neighbor can accept another terrain without meeting a rule.
// Corners go first, since they're what an artist most often doesn't care about.
simd fn widest_gap<n>(example: [Terrain; 8], covers: [Ring<n>], anything: TerrainSet) -> Ring<n> {
  var ring = Ring<n>.all(anything)
  for i, terrain in example { ring.put(i, TerrainSet.only(terrain)) }

  for i in [1, 3, 5, 7, 0, 2, 4, 6] {
    ring.put(i, anything)
    for covered in covers {
      if ring.overlaps(covered) { ring.put(i, ring.get(i).without(covered.get(i))) }
    }
  }

  ring
}

fn describe_gap<n>(
  terrain: Terrain,
  ring: Ring<n>,
  neighbors: [Terrain; 8],
  palette: Palette,
) -> Gap {
  var cells = [TerrainSet.only(terrain); 9], example = [terrain; 9]
  for i, offset in around {
    at = 4 + 3 * offset.y + offset.x
    cells[at] = ring.get(i)
    example[at] = neighbors[i]
  }

  rows = cells.chunks(3).map(row => row.map(set => palette.set_text(set)).join(" "))
  Gap { terrain, pattern: rows.join(" / "), example }
}

// Returns the rules that are tried before this one and match somewhere that it does, in that order.
fn earlier_overlaps<n>(entries: [Entry<n>], rule: Size) -> List<Size> {
  own = entries.filter(entry => entry.rule == rule)
  var found = List<Size>()
  for entry in entries {
    if entry.rule == rule { break }
    if own.any(mine => mine.overlaps(entry)) { found.push(entry.rule) }
  }

  found.dedup()
  found
}

fn Entry.overlaps(self, other: Entry<n>) -> Bool {
  @center.overlaps(other.center) and @ring.overlaps(other.ring)
}
