// A growing list of covers, which can be asked for a neighborhood that none of them has.

import ./cover { Cover, is_in }
import ./neighborhood { Neighborhood }
import ./ring { Ring, is_covered }
import ./search as searching { search }
import ./terrain_set { Terrain, TerrainSet }

// The covers that were added, and those that searches have learned from them. `by_center` has the
// positions of those that accept each terrain in the middle.
pub type Covers<n> { list: List<Cover<n>>, by_center: List<List<u32>> }
  claim @by_center.size == 256 and every i, cover in @list {
    every t: Terrain {
      if cover.center.has(t) {
        any position in @by_center[t] { position == i }
      }
    }
  }

pub spec fn Covers.has(self, hood: Neighborhood) -> Bool { is_in(@list, hood) }

pub fn Covers.new<n>(given: [Cover<n>]) -> Covers<n> {
  claim every hood: Neighborhood { result.has(hood) == is_in(given, hood) }

  var covers = Covers<n> { list: [], by_center: List.filled(256, List<u32>()) }
  for cover in given { covers.add(cover) }

  covers
}

pub fn Covers.add(edit self, cover: Cover<n>) {
  claim every hood: Neighborhood { @has(hood) == ((old self).has(hood) or cover.has(hood)) }

  terrains = cover.center.list()
  for done, terrain in terrains {
    invariant every i in 0..done {
      any position in @by_center[terrains[i]] { position == @list.size }
    }

    @by_center[terrain].push(u32(@list.size))
  }

  @list.push(cover)
}

pub fn Covers.add_around(edit self, center: Terrain, rings: [Ring<n>]) {
  claim every hood: Neighborhood {
    @has(hood)
      == ((old self).has(hood) or (hood.center == center and is_covered(rings, hood.neighbors)))
  }

  for ring in rings { @add(Cover { center: TerrainSet.only(center), ring }) }
}

// Returns a neighborhood that's wanted and that none of the covers have, if there is one.
pub fn Covers.find_uncovered(edit self, wanted: Cover<n>) -> Neighborhood? {
  claim every hood: Neighborhood { @has(hood) == (old self).has(hood) }
  claim if result is some(hood) {
    wanted.has(hood) and not @has(hood)
  } else {
    every hood: Neighborhood {
      if wanted.has(hood) { @has(hood) }
    }
  }

  if wanted.ring.is_empty() { return none }
  var left = wanted.center, covered = copy wanted

  // The middle with the fewest covers is the quickest to search, and the likeliest to have room.
  while left.list().min_by(terrain => @by_center[terrain].size) is some(center) {
    invariant every t: Terrain {
      if left.has(t) { wanted.center.has(t) }
    }

    invariant every hood: Neighborhood {
      if wanted.has(hood) { left.has(hood.center) or @has(hood) }
    }

    (known, listed) = (@list.size, @by_center[center].size)
    var calls = 0
    spec given = @list
    found = search(
      wanted.ring,
      edit @list,
      edit @by_center[center],
      0,
      edit covered,
      edit calls,
      proof_only(center),
      proof_only(given),
    )
    @by_center[center].truncate(listed)
    learned = @list.split_off(known)
    for cover in learned {
      invariant every hood: Neighborhood { @has(hood) == is_in(given, hood) }

      @add(cover)
    }

    if found is some(neighbors) { return Neighborhood { center, neighbors } }

    // What covers the ring around one terrain often does around others.
    left = left.without(covered.center)
  }

  none
}
