// Sets of neighborhoods, in the form that a three-by-three pattern can match.

import ./neighborhood { Neighborhood }
import ./ring { Ring, is_part_of }
import ./terrain_set { TerrainSet }

// The neighborhoods that have one of these terrains in the middle, and this ring around it.
pub data Cover<n> { center: TerrainSet, ring: Ring<n> }

pub spec fn Cover.has(self, hood: Neighborhood) -> Bool {
  @center.has(hood.center) and @ring.allows(hood.neighbors)
}

pub spec fn is_in<n>(covers: [Cover<n>], hood: Neighborhood) -> Bool {
  any cover in covers { cover.has(hood) }
}

// The given covers have all that this one does.
pub spec fn Cover.follows_from(self, given: [Cover<n>]) -> Bool {
  opaque

  every hood: Neighborhood {
    if @has(hood) { is_in(given, hood) }
  }
}

pub spec fn all_follow<n>(covers: [Cover<n>], given: [Cover<n>]) -> Bool {
  every cover in covers { cover.follows_from(given) }
}

// Makes one cover of two, which has nothing that neither does.
pub inline fn Cover.join(
  edit self,
  other: Cover<n>,
  neighbor: Int,
  given: ProofOnly<List<Cover<n>>>,
) {
  require 0 <= neighbor < 8
  claim if (old self).follows_from(given) and other.follows_from(given) { @follows_from(given) }
  claim @ring.is_join_of(old @ring, other.ring, neighbor)

  @ring.join(other.ring, neighbor)
  @center = @center.intersection(other.center)
}

// Returns the part of a cover where each neighbor is like the middle, if it may be.
pub fn Cover.plainest(self) -> Cover<n> {
  claim every hood: Neighborhood {
    if result.has(hood) { @has(hood) }
  }

  var ring = copy @ring
  for i in 0..8 {
    same = ring.get(i).intersection(@center)
    if not same.is_empty() { ring.put(i, same) }
  }

  Cover { center: @center, ring }
}

// Joins a cover to those at these positions whose rings differ at just one neighbor. So a shape
// that's repeated for each terrain is settled at once.
pub inline fn Cover.merged(
  self,
  neighbor: Int,
  covers: [Cover<n>],
  positions: [u32],
  given: ProofOnly<List<Cover<n>>>,
) -> Cover<n> {
  require 0 <= neighbor < 8
  proved require @follows_from(given) and all_follow(covers, given)
  claim is_part_of(@ring, result.ring) and result.follows_from(given)

  var merged = copy self
  for i in positions {
    differing = @ring.outside(covers[i].ring) | covers[i].ring.outside(@ring)
    if differing == u8(1) << neighbor { merged.join(covers[i], neighbor, given) }
  }

  merged
}

pub inline fn Cover.is_within(self, other: Cover<n>) -> Bool {
  @ring.is_within(other.ring) and @center.without(other.center).is_empty()
}
