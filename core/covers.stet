// A growing list of covers, which can be asked for a neighborhood that none of them has.

import ./cover { Cover, is_in }
import ./neighborhood { Neighborhood }
import ./ring { Ring, is_covered }
import ./search as searching { search }
import ./terrain_set { Terrain, TerrainSet }

// The covers that were added, and those that searches have learned from them.
pub type Covers<n> { list: List<Cover<n>>, index: Index }
  claim @index.by_center.size == 256 and every i, cover in @list { @index.lists(i, cover.center) }

pub spec fn Covers.has(self, hood: Neighborhood) -> Bool { is_in(@list, hood) }

pub fn Covers.new<n>(given: [Cover<n>]) -> Covers<n> {
  claim every hood: Neighborhood { result.has(hood) == is_in(given, hood) }

  var covers = Covers<n> { list: [], index: Index { by_center: List.filled(256, List<u32>()) } }
  for cover in given { covers.add(cover) }

  covers
}

pub fn Covers.add(edit self, cover: Cover<n>) {
  claim every hood: Neighborhood { @has(hood) == ((old self).has(hood) or cover.has(hood)) }

  @index.add(@list.size, cover.center)
  @list.push(cover)
}

pub fn Covers.add_around(edit self, center: Terrain, rings: [Ring<n>]) {
  claim every hood: Neighborhood {
    @has(hood)
      == ((old self).has(hood) or (hood.center == center and is_covered(rings, hood.neighbors)))
  }

  for ring in rings { @add(Cover { center: TerrainSet.only(center), ring }) }
}

// Returns a neighborhood that's wanted and that none of the covers have, if there is one.
pub fn Covers.find_uncovered(edit self, wanted: Cover<n>) -> Neighborhood? {
  claim every hood: Neighborhood { @has(hood) == (old self).has(hood) }
  claim if result is some(hood) {
    wanted.has(hood) and not @has(hood)
  } else {
    every hood: Neighborhood {
      if wanted.has(hood) { @has(hood) }
    }
  }

  if wanted.ring.is_empty() { return none }
  var left = wanted.center

  // The middle with the fewest covers is the quickest to search, and the likeliest to have room.
  while left.list().min_by(terrain => @index.by_center[terrain].size) is some(center) {
    invariant every hood: Neighborhood { @has(hood) == (old self).has(hood) }
    invariant every t: Terrain {
      if left.has(t) { wanted.center.has(t) }
    }

    invariant every hood: Neighborhood {
      if wanted.has(hood) { left.has(hood.center) or @has(hood) }
    }

    first_learned = @list.size
    outcome = search(wanted.ring, @index.by_center[center], edit @list, proof_only(center))

    // A search may replace what it has learned, so those covers are only indexed once it's over.
    for learned in first_learned..@list.size {
      invariant @index.by_center.size == 256
        and every i in 0..learned { @index.lists(i, @list[i].center) }

      @index.add(learned, @list[learned].center)
    }

    match outcome {
      :uncovered(neighbors) => return Neighborhood { center, neighbors }

      // What covers the ring around one terrain often does around others.
      :covered(cover) => left = left.without(cover.center)
    }
  }

  none
}

// For each terrain, the positions of the covers that accept it in the middle.
data Index { by_center: List<List<u32>> }

spec fn Index.lists(self, position: Int, centers: TerrainSet) -> Bool {
  every t: Terrain {
    if centers.has(t) {
      t < @by_center.size and any listed in @by_center[t] { listed == position }
    }
  }
}

fn Index.add(edit self, position: Size, centers: TerrainSet) {
  claim @by_center.size == old @by_center.size and @lists(position, centers)
  claim every t in 0..@by_center.size { (old @by_center)[t].is_prefix_of(@by_center[t]) }

  terrains = centers.list()
  for done, terrain in terrains {
    invariant every i in 0..done {
      terrains[i] < @by_center.size and any listed in @by_center[terrains[i]] { listed == position }
    }

    @by_center[terrain].push(u32(position))
  }
}
