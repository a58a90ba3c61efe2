// Finds the neighborhoods that no ordinary three-by-three rule covers, and the rules that can never
// win.
//
// Both are the same search. A candidate can win if it matches
// something that those before it don't, and a gap is something that no ordinary one matches.

part proofs/audit

import ./borders { Borders }
import ./cover { Cover, is_in }
import ./covers { Covers }
import ./entries {
  Entry, are_entries_of, earlier_entries_match, entries_of, is_small, small_like_its_rule,
}
import ./hole {
  Hole, carried_symmetry, cover_like_ordinary, forms_of, forms_stand_for_hole, hole_is_uncovered,
  widest_gap,
}
import ./legal
import ./neighborhood { Neighborhood, Neighbors, neighborhood_of }
import ./orientation { Offset, Orientation, Symmetry }
import ./palette { Palette }
import ./planes { Spot }
import ./ring { Ring, apart_from_all, is_covered, is_part_of }
import ./rules { RuleSet }
import ./square { around, corners_first, turned_place }
import ./terrain_set { Terrain, TerrainSet }
import ./tile_map { TileMap }
import ./verdicts {
  RuleRef, Unreachable, Verdict, are_right, are_verdicts, can_win, judge, list_verdicts,
}

// Neighborhoods that no audited rule matches, apart from fallbacks. `pattern` can be pasted into a
// new rule, and `example` is a legal one that it matches, row by row. The gap stands for the
// pattern in each orientation that `symmetry` allows. Two gaps may overlap.
pub data Gap { terrain: Terrain, pattern: Text, example: [Terrain; 9], symmetry: Symmetry = :fixed }

pub data Audit {
  gaps: List<Gap>,
  has_more_gaps: Bool,  // Whether some terrain's gaps went past the limit.
  unreachable: List<Unreachable>,
  not_audited: List<RuleRef>,  // These look further than the eight neighbors.
}

pub Audit is Shown {
  fn text(self) -> Text {
    var lines = @gaps.map(gap => {
      label = if gap.symmetry is :fixed { "gap" } else { "gap ({gap.symmetry.name})" }
      "{label}: {gap.pattern}"
    })

    if @has_more_gaps { lines.push("there are more gaps, past max_gaps_per_terrain") }
    if lines.is_empty() { lines.push("no gaps") }
    for hidden in @unreachable {
      others = hidden.hidden_by.map(other => "\"{other.name}\"").join(", ")
      reason = if others.is_empty() { "matches nothing" } else { "is hidden by {others}" }
      lines.push("unreachable: \"{hidden.rule.name}\" {reason}")
    }

    for rule in @not_audited {
      lines.push("not audited: \"{rule.name}\" is larger than three by three")
    }

    lines.join("\n")
  }
}

spec data Holes { list: List<Hole> }

spec fn is_listed(hood: Neighborhood, holes: [Hole]) -> Bool {
  any hole in holes { hole.stands_for(hood) }
}

spec fn is_left_out(hood: Neighborhood, holes: [Hole], rules: RuleSet) -> Bool {
  hood.is_legal(rules.borders) and hood.is_uncovered(rules) and not is_listed(hood, holes)
}

fn Gap.neighborhood(self) -> Neighborhood { Neighborhood.from_rows(@example) }

// The gap is the hole's text, with a legal example from it, and no ordinary rule covers anything
// that it stands for. It carries the audit's symmetry if it can.
spec fn Gap.describes(self, hole: Hole, rules: RuleSet, symmetry: Symmetry) -> Bool {
  opaque

  (hole.pattern(rules.palette) returns _ and hole.pattern(rules.palette) == @pattern)
    and @terrain == hole.center
    and hole.has(@neighborhood())
    and @neighborhood().is_legal(rules.borders)
    and @symmetry == hole.symmetry
    and @symmetry == (if hole.can_carry(symmetry, rules) { symmetry } else { :fixed })
    and every hood: Neighborhood {
      if hole.stands_for(hood) { hood.is_uncovered(rules) }
    }
}

// No gap's example is in what an earlier gap stands for, either.
spec fn are_described(gaps: [Gap], holes: [Hole], rules: RuleSet, symmetry: Symmetry) -> Bool {
  gaps.size == holes.size and every i, gap in gaps {
    gap.describes(holes[i], rules, symmetry)
      and every j in 0..i { not holes[j].stands_for(gap.neighborhood()) }
  }
}

// Rule 5. Each gap is real, and the report says that there are more exactly when it left a
// legal neighborhood out.
spec fn Audit.has_gaps(self, holes: [Hole], rules: RuleSet, symmetry: Symmetry) -> Bool {
  are_described(@gaps, holes, rules, symmetry)
    and @has_more_gaps == any hood: Neighborhood { is_left_out(hood, holes, rules) }
}

pub fn audit(rules: RuleSet, max_gaps_per_terrain: Size, symmetry: Symmetry) -> Audit {
  claim result.has_right_verdicts(rules)
  claim any holes: Holes { result.has_gaps(holes.list, rules, symmetry) }

  if rules.palette.count() <= 64 {
    audit_in<1>(rules, max_gaps_per_terrain, symmetry)
  } else if rules.palette.count() <= 128 {
    audit_in<2>(rules, max_gaps_per_terrain, symmetry)
  } else {
    audit_in<4>(rules, max_gaps_per_terrain, symmetry)
  }
}

// Rule 6. A rule is called unreachable exactly when it's three by three and wins no neighborhood.
spec fn Audit.has_right_verdicts(self, rules: RuleSet) -> Bool {
  are_verdicts(@unreachable, @not_audited, rules, rules.rules.size)
}

// What an artist is spared, on any map. No cell ever gets a rule that the audit calls unreachable.
// If it finds no gaps, a cell is only bare if its neighborhood is illegal, and then some cell is
// stray.
internal proof fn maps_bear_out_the_audit(
  map: TileMap,
  limit: Size,
  symmetry: Symmetry,
  x: Int,
  y: Int,
) {
  spec rules = map.rules()

  require 0 <= x < map.width(), 0 <= y < map.height()

  claim if audit(rules, limit, symmetry) returns report and map.tile(x, y) is some(choice) {
    every hidden in report.unreachable { hidden.rule.index != choice.rule }
  }

  claim if audit(rules, limit, symmetry) returns report
      and report.gaps.is_empty()
      and not report.has_more_gaps
      and map.is_bare(x, y) {
    not neighborhood_of(map.spot(x, y)).is_legal(rules.borders) and has_stray_cell(map)
  }

  tile_map.tile_is_winners(map, x, y)
  spot_has_a_neighborhood(rules, map.spot(x, y))
  illegal_means_stray(map, x, y)
}

spec fn has_stray_cell(map: TileMap) -> Bool {
  any y in 0..map.height() {
    any x in 0..map.width() { map.is_stray(x, y) }
  }
}

// A set of terrains fits in n words.
fn audit_in<n>(rules: RuleSet, max_gaps_per_terrain: Size, symmetry: Symmetry) -> Audit {
  proved require rules.palette.count() <= 64 * n
  claim result.has_right_verdicts(rules)
  claim any holes: Holes { result.has_gaps(holes.list, rules, symmetry) }

  entries = entries_of<n>(rules)
  verdicts = judge(entries, rules)
  ordinary = ordinary_covers(entries, verdicts, rules)
  var report = Audit { gaps: [], has_more_gaps: false, unreachable: [], not_audited: [] }
  var covers = Covers.new(ordinary), holes: ProofOnly<List<Hole>> = proof_only([])
  for terrain in 0..rules.palette.count() {
    // The gaps are listed for the terrains before this one.
    invariant report.has_gaps_below(holes, rules, symmetry, terrain)

    // Around the terrains that are left, the covers have just what the ordinary rules do.
    invariant every hood: Neighborhood {
      if hood.center >= terrain { covers.has(hood) == is_in(ordinary, hood) }
    }

    rings = rings_around(u8(terrain), ordinary)
    holes =
      report.add_gaps(u8(terrain), rings, edit covers, rules, max_gaps_per_terrain, symmetry, holes)
  }

  (report.unreachable, report.not_audited) = list_verdicts(verdicts, entries, rules)
  report
}

// Leaves out the rules that can't win, since they match nothing that earlier ones don't.
fn ordinary_covers<n>(entries: [Entry<n>], verdicts: [Verdict], rules: RuleSet) -> List<Cover<n>> {
  proved require are_entries_of(entries, rules) and are_right(verdicts, rules)
  claim are_ordinary(result, rules)

  var covers = List<Cover<n>>()
  for done, entry in entries {
    invariant every hood: Neighborhood {
      is_in(covers, hood) == is_filled(hood, entries, done, rules)
    }

    proof loser_fills_nothing(entries, done, rules)
    if verdicts[entry.rule] is :reachable and not rules.rules[entry.rule].is_fallback {
      covers.push(entry.cover)
    }
  }

  proof entries_fill_what_rules_do(entries, rules)
  covers
}

fn rings_around<n>(center: Terrain, covers: [Cover<n>]) -> List<Ring<n>> {
  claim every neighbors: Neighbors {
    is_covered(result, neighbors) == is_in(covers, Neighborhood { center, neighbors })
  }

  covers.filter_map(cover => if cover.center.has(center) { cover.ring } else { none })
}

// Lists what the rings leave uncovered around one terrain. Proofs get the gaps' holes back.
fn Audit.add_gaps<n>(
  edit self,
  terrain: Terrain,
  rings: [Ring<n>],
  edit covers: Covers<n>,
  rules: RuleSet,
  limit: Size,
  symmetry: Symmetry,
  earlier: ProofOnly<List<Hole>>,
) -> ProofOnly<List<Hole>> {
  spec count = rules.palette.count()

  proved require terrain < count <= 64 * n and cover_like_ordinary(rings, terrain, rules)
  proved require @has_gaps_below(earlier, rules, symmetry, terrain)
  proved require every neighbors: Neighbors {
    covers.has(Neighborhood { center: terrain, neighbors }) == is_covered(rings, neighbors)
  }

  claim @has_gaps_below(result, rules, symmetry, terrain + 1)
  claim are_alike_beside(terrain, covers, old covers)

  anything = rules.palette.all()
  everything = Ring<n>.all(rules.borders.touching[terrain])

  // A gap that's listed counts as covered, so that each search finds a new one. Only what's pending
  // can have more, so no search goes over the ground that earlier ones did.
  if not rules.borders.allow_all {
    covers.add_around(terrain, legal.loosened(rings, terrain, rules.borders))
  }

  var pending: List<Ring<n>> = [everything], listed = 0
  if @has_more_gaps {
    pending.append(guesses<n>(@gaps, terrain, rules.borders.touching[terrain]))
  }

  spec var holes = earlier
  proof nothing_is_listed(earlier, terrain)
  while pending.pop() is some(piece) {
    invariant @has_more_gaps == old @has_more_gaps and are_described(@gaps, holes, rules, symmetry)
    invariant earlier.is_prefix_of(holes)
      and every i in earlier.size..holes.size { holes[i].center == terrain }
    invariant are_settled(covers, rings, holes, terrain, rules.borders)
    invariant are_alike_beside(terrain, covers, old covers)

    invariant every each in pending { is_part_of(each, everything) }
    invariant every neighbors: Neighbors {
      if Neighborhood { center: terrain, neighbors }.is_legal(rules.borders) {
        covers.has(Neighborhood { center: terrain, neighbors }) or is_covered(pending, neighbors)
      }
    }

    hood =
      covers.find_uncovered(Cover { center: TerrainSet.only(terrain), ring: piece }) else continue
    example = hood.neighbors
    if hood.clashing_side(rules.borders) is some(side) {
      pending.extend(legal.cut_at(piece, side, example[side], rules.borders))
      continue
    }

    prove every t in example { rules.borders.may_touch(terrain, t) and t < count }
    prove is_left_out(hood, holes, rules)
    if listed == limit {
      @has_more_gaps = true
      return proof_only(holes)
    }

    gap = widest_gap(example, rings, anything)
    hole = Hole(terrain, gap, carried_symmetry(gap, rings, symmetry))
    proof hole_is_uncovered(hole, gap, rings, rules, symmetry)
    @gaps.push(describe(hole, example, rules.palette))
    listed += 1
    forms = forms_of(gap, hole.symmetry)
    proof forms_stand_for_hole(hole, gap, forms)
    covers.add_around(terrain, forms)
    spec holes = holes + [hole]

    // The widest piece is searched next, since its gaps are the quickest to find.
    pending.append(piece.pieces_outside(gap).reversed())
  }

  proof_only(holes)
}

// Returns a ring for each example around the terrain before this one. Terrains often share their
// rules, and if they have a great many gaps, trying those first spares a search for each.
fn guesses<n>(gaps: [Gap], terrain: Terrain, near: TerrainSet) -> List<Ring<n>> {
  claim every ring in result {
    every i in 0..8 {
      every t: Terrain {
        if ring.has(i, t) { near.has(t) and t < 64 * n }
      }
    }
  }

  var rings = List<Ring<n>>()
  for gap in reverse gaps {
    if gap.terrain + 1 != terrain { break }
    var ring = Ring<n>.all(near)
    for i, example in gap.neighborhood().neighbors {
      ring.put(i, near.intersection(TerrainSet.only(example)))
    }

    rings.push(ring)
  }

  rings
}

fn describe(hole: Hole, neighbors: Neighbors, palette: Palette) -> Gap {
  claim result.terrain == hole.center
    and result.symmetry == hole.symmetry
    and result.neighborhood() == Neighborhood { center: hole.center, neighbors }
  claim hole.pattern(palette) returns _ and hole.pattern(palette) == result.pattern

  example = Neighborhood { center: hole.center, neighbors }.row_by_row()
  Gap { terrain: hole.center, pattern: hole.pattern(palette), example, symmetry: hole.symmetry }
}
