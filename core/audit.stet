// Finds the neighborhoods that no ordinary three-by-three rule covers, and the rules that can never
// win.
//
// Both are the same search. A candidate can win if it matches something that those before it don't
// (verdicts.stet), and a gap is something that no ordinary one matches (gaps.stet). This file has
// the report, and what's claimed of it.

part proofs/audit

import ./entries { entries_of, is_small, small_like_its_rule }
import ./gaps { Gap, are_described, is_left_out, list_gaps, ordinary_covers }
import ./hole { Hole }
import ./neighborhood { Neighborhood, neighborhood_of }
import ./orientation { Offset, Symmetry }
import ./planes { Spot }
import ./rules { RuleSet, first_fallback }
import ./square { around }
import ./tile_map { TileMap }
import ./verdicts { RuleRef, Unreachable, are_verdicts, can_win, judge, list_verdicts }

pub data Audit {
  gaps: List<Gap>,
  has_more_gaps: Bool,  // Whether some terrain's gaps went past the limit.
  unreachable: List<Unreachable>,
  not_audited: List<RuleRef>,  // These look further than the eight neighbors.
}

pub Audit is Shown {
  fn text(self) -> Text {
    var lines = @gaps.map(gap => {
      label = if gap.symmetry is :fixed { "gap" } else { "gap ({gap.symmetry.name})" }
      "{label}: {gap.pattern}"
    })

    if @has_more_gaps { lines.push("there are more gaps, past max_gaps_per_terrain") }
    if lines.is_empty() { lines.push("no gaps") }
    for hidden in @unreachable {
      others = hidden.hidden_by.map(other => "\"{other.name}\"").join(", ")
      reason = if others.is_empty() { "matches nothing" } else { "is hidden by {others}" }
      lines.push("unreachable: \"{hidden.rule.name}\" {reason}")
    }

    for rule in @not_audited {
      lines.push("not audited: \"{rule.name}\" is larger than three by three")
    }

    lines.join("\n")
  }
}

spec data Holes { list: List<Hole> }

// Rule 5. Each gap is real, and the report says that there are more exactly when it left a
// legal neighborhood out.
spec fn Audit.has_gaps(self, holes: [Hole], rules: RuleSet, symmetry: Symmetry) -> Bool {
  are_described(@gaps, holes, rules, symmetry)
    and @has_more_gaps == any hood: Neighborhood { is_left_out(hood, holes, rules) }
}

// Rule 6. A rule is called unreachable exactly when it's three by three and wins no neighborhood.
spec fn Audit.has_right_verdicts(self, rules: RuleSet) -> Bool {
  are_verdicts(@unreachable, @not_audited, rules, rules.rules.size)
}

pub fn audit(rules: RuleSet, max_gaps_per_terrain: Size, symmetry: Symmetry) -> Audit {
  claim result.has_right_verdicts(rules)
  claim any holes: Holes { result.has_gaps(holes.list, rules, symmetry) }

  if rules.palette.count() <= 64 {
    audit_in<1>(rules, max_gaps_per_terrain, symmetry)
  } else if rules.palette.count() <= 128 {
    audit_in<2>(rules, max_gaps_per_terrain, symmetry)
  } else {
    audit_in<4>(rules, max_gaps_per_terrain, symmetry)
  }
}

// A set of terrains fits in n words.
fn audit_in<n>(rules: RuleSet, max_gaps_per_terrain: Size, symmetry: Symmetry) -> Audit {
  proved require rules.palette.count() <= 64 * n
  claim result.has_right_verdicts(rules)
  claim any holes: Holes { result.has_gaps(holes.list, rules, symmetry) }

  entries = entries_of<n>(rules)
  verdicts = judge(entries, rules)
  ordinary = ordinary_covers(entries, verdicts, rules)
  listing = list_gaps(ordinary, rules, max_gaps_per_terrain, symmetry)
  (unreachable, not_audited) = list_verdicts(verdicts, entries, rules)
  Audit { gaps: listing.gaps, has_more_gaps: listing.has_more, unreachable, not_audited }
}

// What an artist is spared, on any map. No cell ever gets a rule that the audit calls unreachable.
// If it finds no gaps, a cell is only bare if its neighborhood is illegal, and then some cell is
// stray.
internal proof fn maps_bear_out_the_audit(
  map: TileMap,
  limit: Size,
  symmetry: Symmetry,
  x: Int,
  y: Int,
) {
  spec rules = map.rules()

  require 0 <= x < map.width(), 0 <= y < map.height()

  claim if audit(rules, limit, symmetry) returns report and map.tile(x, y) is some(choice) {
    every hidden in report.unreachable { hidden.rule.index != choice.rule }
  }

  claim if audit(rules, limit, symmetry) returns report
      and report.gaps.is_empty()
      and not report.has_more_gaps
      and map.is_bare(x, y) {
    not neighborhood_of(map.spot(x, y)).is_legal(rules.borders) and has_stray_cell(map)
  }

  tile_map.tile_is_winners(map, x, y)
  spot_has_a_neighborhood(rules, map.spot(x, y))
  illegal_means_stray(map, x, y)
}

spec fn has_stray_cell(map: TileMap) -> Bool {
  any y in 0..map.height() {
    any x in 0..map.width() { map.is_stray(x, y) }
  }
}
