// Lists the legal neighborhoods that no ordinary three-by-three rule matches, a terrain at a time.

part proofs/gaps

import ./cover { Cover, is_in }
import ./covers { Covers }
import ./entries { Entry, are_entries_of, earlier_entries_match }
import ./hole {
  Hole, carried_symmetry, cover_like_ordinary, forms_of, forms_stand_for_hole, hole_is_uncovered,
  widest_gap,
}
import ./legal
import ./neighborhood { Neighborhood, Neighbors }
import ./orientation { Symmetry }
import ./palette { Palette }
import ./ring { Ring, is_covered }
import ./rules { RuleSet, first_fallback }
import ./terrain_set { Terrain, TerrainSet }
import ./verdicts { Verdict, are_right, can_win }

// Neighborhoods that no audited rule matches, apart from fallbacks. `pattern` can be pasted into a
// new rule, and `example` is a legal one that it matches, row by row. The gap stands for the
// pattern in each orientation that `symmetry` allows. Two gaps may overlap.
pub data Gap { terrain: Terrain, pattern: Text, example: [Terrain; 9], symmetry: Symmetry = :fixed }

fn Gap.neighborhood(self) -> Neighborhood { Neighborhood.from_rows(@example) }

// The gap is the hole's text, with a legal example from it, and no ordinary rule covers anything
// that it stands for. It carries the audit's symmetry if it can.
spec fn Gap.describes(self, hole: Hole, rules: RuleSet, symmetry: Symmetry) -> Bool {
  opaque

  (hole.pattern(rules.palette) returns _ and hole.pattern(rules.palette) == @pattern)
    and @terrain == hole.center
    and hole.has(@neighborhood())
    and @neighborhood().is_legal(rules.borders)
    and @symmetry == hole.symmetry
    and @symmetry == (if hole.can_carry(symmetry, rules) { symmetry } else { :fixed })
    and every hood: Neighborhood {
      if hole.stands_for(hood) { hood.is_uncovered(rules) }
    }
}

// No gap's example is in what an earlier gap stands for, either.
pub spec fn are_described(gaps: [Gap], holes: [Hole], rules: RuleSet, symmetry: Symmetry) -> Bool {
  gaps.size == holes.size and every i, gap in gaps {
    gap.describes(holes[i], rules, symmetry)
      and every j in 0..i { not holes[j].stands_for(gap.neighborhood()) }
  }
}

spec fn is_listed(hood: Neighborhood, holes: [Hole]) -> Bool {
  any hole in holes { hole.stands_for(hood) }
}

pub spec fn is_left_out(hood: Neighborhood, holes: [Hole], rules: RuleSet) -> Bool {
  hood.is_legal(rules.borders) and hood.is_uncovered(rules) and not is_listed(hood, holes)
}

// `holes` has what each gap's pattern was written from.
pub data Listing {
  gaps: List<Gap> = [],
  has_more: Bool = false,
  holes: ProofOnly<List<Hole>> = proof_only([]),
}

// Each gap is real, and around the terrains before `end`, `has_more` says whether any is left out.
pub spec fn Listing.is_right_below(self, end: Int, rules: RuleSet, symmetry: Symmetry) -> Bool {
  are_described(@gaps, @holes, rules, symmetry)
    and (every hole in @holes { hole.center < end })
    and @has_more
      == any hood: Neighborhood { hood.center < end and is_left_out(hood, @holes, rules) }
}

// Leaves out the rules that can't win, since they match nothing that earlier ones don't.
pub fn ordinary_covers<n>(
  entries: [Entry<n>],
  verdicts: [Verdict],
  rules: RuleSet,
) -> List<Cover<n>> {
  proved require are_entries_of(entries, rules) and are_right(verdicts, rules)
  claim are_ordinary(result, rules)

  var covers = List<Cover<n>>()
  for done, entry in entries {
    invariant every hood: Neighborhood {
      is_in(covers, hood) == is_filled(hood, entries, done, rules)
    }

    proof loser_fills_nothing(entries, done, rules)
    if verdicts[entry.rule] is :reachable and not rules.rules[entry.rule].is_fallback {
      covers.push(entry.cover)
    }
  }

  proof entries_fill_what_rules_do(entries, rules)
  covers
}

// Lists up to `limit` gaps around each terrain.
pub fn list_gaps<n>(
  ordinary: [Cover<n>],
  rules: RuleSet,
  limit: Size,
  symmetry: Symmetry,
) -> Listing {
  proved require rules.palette.count() <= 64 * n and are_ordinary(ordinary, rules)
  claim result.is_right_below(rules.palette.count(), rules, symmetry)

  var finder = Finder { rules, symmetry, ordinary, settled: Covers.new(ordinary) }
  for terrain in 0..rules.palette.count() {
    invariant finder.is_ready(rules, symmetry)

    // The gaps are listed for the terrains before this one.
    invariant finder.listing.is_right_below(terrain, rules, symmetry)

    finder.list_around(u8(terrain), limit)
  }

  finder.listing
}

// A search skips what's `settled`, which starts as what the ordinary rules match. It gains each gap
// that's listed, so that the next search finds a new one. All the terrains share it, so that what's
// learned around one serves the rest.
data Finder<n> {
  rules: read RuleSet,
  symmetry: Symmetry,
  ordinary: [Cover<n>],
  settled: Covers<n>,
  listing: Listing = Listing {},
}

fn Finder.list_around(edit self, terrain: Terrain, limit: Size) {
  spec rules = old @rules
  spec symmetry = old @symmetry
  spec earlier = old @listing.holes

  proved require @is_ready(@rules, @symmetry) and terrain < @rules.palette.count()
  proved require @listing.is_right_below(terrain, @rules, @symmetry)
  claim @is_ready(rules, symmetry) and @listing.is_right_below(terrain + 1, rules, symmetry)

  rings = rings_around(terrain, @ordinary)
  legal.skip_clashes(edit @settled, rings, terrain, @rules.borders)

  // Only what's pending can have more gaps, so no search goes over the ground of an earlier one.
  var pending = first_pieces<n>(@listing, terrain, @rules.borders.touching[terrain])
  for _ in 0..limit {
    invariant @is_ready(rules, symmetry) and @listing.has_more == old @listing.has_more
    invariant are_described(@listing.gaps, @listing.holes, rules, symmetry)
    invariant earlier.is_prefix_of(@listing.holes)
      and every i in earlier.size..@listing.holes.size { @listing.holes[i].center == terrain }
    invariant legal.are_pending(pending, @settled, terrain, rules.borders)

    found = legal.next_uncovered(edit pending, edit @settled, terrain, @rules.borders) else return
    gap = @add_gap(terrain, found.neighbors, rings)

    // The widest piece is searched next, since its gaps are the quickest to find.
    pending.append(found.piece.pieces_outside(gap).reversed())
  }

  if legal.next_uncovered(edit pending, edit @settled, terrain, @rules.borders) is not none {
    @listing.has_more = true
  }
}

// Lists and settles the widest gap that has this example, and returns its ring. Gaps may overlap,
// so only the ordinary rules' rings limit its width, and not all that's settled.
fn Finder.add_gap(edit self, terrain: Terrain, example: Neighbors, rings: [Ring<n>]) -> Ring<n> {
  spec rules = old @rules
  spec symmetry = old @symmetry
  spec earlier = old @listing.holes

  proved require @is_ready(@rules, @symmetry) and cover_like_ordinary(rings, terrain, @rules)
  proved require are_described(@listing.gaps, @listing.holes, @rules, @symmetry)
  proved require is_left_out(
    Neighborhood { center: terrain, neighbors: example },
    @listing.holes,
    @rules,
  )

  claim @is_ready(rules, symmetry) and @listing.has_more == old @listing.has_more
  claim are_described(@listing.gaps, @listing.holes, rules, symmetry)
  claim @listing.holes.last() is some(added)
    and added.center == terrain
    and @listing.holes == earlier + [added]
  claim every hood: Neighborhood {
    if (old @settled).has(hood) or (hood.center == terrain and result.allows(hood.neighbors)) {
      @settled.has(hood)
    }
  }

  gap = widest_gap(example, rings, @rules.palette.all())
  hole = Hole(terrain, gap, carried_symmetry(gap, rings, @symmetry))
  proof hole_is_uncovered(hole, gap, rings, rules, symmetry)
  @listing.gaps.push(describe(hole, example, @rules.palette))
  @listing.holes = proof_only(@listing.holes + [hole])

  forms = forms_of(gap, hole.symmetry)
  proof forms_stand_for_hole(hole, gap, forms)
  @settled.add_around(terrain, forms)
  gap
}

fn rings_around<n>(center: Terrain, covers: [Cover<n>]) -> List<Ring<n>> {
  claim every neighbors: Neighbors {
    is_covered(result, neighbors) == is_in(covers, Neighborhood { center, neighbors })
  }

  covers.filter_map(cover => if cover.center.has(center) { cover.ring } else { none })
}

// Returns what to search around a terrain, which may touch those in `near`. The last goes first.
//
// Terrains often share their rules. So once one has had more gaps than the limit, the examples from
// the terrain before are tried first, which spares a search for each.
fn first_pieces<n>(listing: Listing, terrain: Terrain, near: TerrainSet) -> List<Ring<n>> {
  claim every piece in result { legal.has_only(piece, near) }
  claim every neighbors: Neighbors {
    if every t in neighbors { near.has(t) and t < 64 * n } { is_covered(result, neighbors) }
  }

  everything = Ring<n>.all(near)
  var pieces: List<Ring<n>> = [everything]
  if not listing.has_more { return pieces }

  for gap in reverse listing.gaps {
    invariant pieces.size > 0
      and pieces[0] == everything
      and every piece in pieces { legal.has_only(piece, near) }

    if gap.terrain + 1 != terrain { break }
    var guess = copy everything
    for i, example in gap.neighborhood().neighbors {
      guess.put(i, near.intersection(TerrainSet.only(example)))
    }

    pieces.push(guess)
  }

  pieces
}

fn describe(hole: Hole, neighbors: Neighbors, palette: Palette) -> Gap {
  claim result.terrain == hole.center
    and result.symmetry == hole.symmetry
    and result.neighborhood() == Neighborhood { center: hole.center, neighbors }
  claim hole.pattern(palette) returns _ and hole.pattern(palette) == result.pattern

  example = Neighborhood { center: hole.center, neighbors }.row_by_row()
  Gap { terrain: hole.center, pattern: hole.pattern(palette), example, symmetry: hole.symmetry }
}
