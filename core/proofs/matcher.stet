// Why shifting and masking planes gives each cell of a patch its winner.

part of matcher

// The cells are a patch's own, with none in the word's spare bits.
pub spec fn are_own(cells: Cells) -> Bool {
  every r in 0..patch.height {
    every k in patch.width..64 { not has_cell(cells, r, k) }
  }
}

pub spec fn spot_at(map: Planes, place: Place, r: Int, k: Int) -> Spot {
  Spot { planes: map, x: place.left() + k, y: place.top() + r }
}

spec fn Site.spot(self, r: Int, k: Int) -> Spot { spot_at(@planes, @place, r, k) }

spec fn Site.scene(self) -> Scene { Scene { planes: @planes, place: @place } }

spec fn Site.sees(self, r: Int, k: Int) -> Terrain { @scene().sees(r, k) }

spec fn Site.is_sound(self) -> Bool {
  @planes.is_sound() and @planes.frame.has_patch(@place.column, @place.band)
}

// Says whether a word is right for row r of one of the planes that a program reads.
spec fn Site.holds_row(self, word: u64, plane: Int, r: Int) -> Bool {
  opaque

  if plane < @planes.terrain_count { return @scene().holds_row(word, plane, r) }

  source = @derived.get(plane - @planes.terrain_count) else return true
  far = source.far
    else return every k in 0..64 { has_bit(word, k) == source.terrains.has(@sees(r, k)) }
  r >= patch.height or every k in 0..patch.width {
    has_bit(word, k) == source.terrains.has(@spot(r, k).sees(far))
  }
}

spec fn Site.is_far(self, plane: Int) -> Bool {
  @derived.get(plane - @planes.terrain_count) is some(source) and source.far is not none
}

// The first `count` planes are right, apart from far ones that aren't ready.
spec fn Site.has_planes(self, words: [u64], is_ready: [Bool], count: Int) -> Bool {
  every i in 0..min(count * padded_height, words.size) {
    plane = i / padded_height
    (@is_far(plane) and is_ready.get(plane) != true)
      or @holds_row(words[i], plane, i % padded_height)
  }
}

spec fn Site.is_loaded(self, words: [u64], is_ready: [Bool]) -> Bool {
  opaque

  @has_planes(words, is_ready, @planes.terrain_count + @derived.size)
}

proof fn test_reads_its_need(
  site: Site,
  test: Test,
  words: [u64],
  is_ready: [Bool],
  r: Int,
  k: Int,
) {
  require site.is_sound(),
    site.is_loaded(words, is_ready),
    test.is_encoded(site.planes.terrain_count, site.derived)
  require not test.is_far or is_ready.get(test.at / padded_height) == true
  require 0 <= r < patch.height, 0 <= k < patch.width, test.at + r < words.size
  claim (has_bit(words[test.at + r], k + test.shift) != (test.flip == -1))
    == test.need.is_met(site.spot(r, k))

  prove site.holds_row(words[test.at + r], test.at / padded_height, test.at % padded_height + r)

  planes.seen_terrain_exists(
    site.planes,
    site.place.left() + k + test.need.at.x,
    site.place.top() + r + test.need.at.y,
  )
}

// The program is right for this map, and `absent` has no bit for a terrain that the patch can see.
spec fn Site.suits(self, chosen: Program, goal: Goal, absent: u64) -> Bool {
  @is_sound()
    and @planes.terrain_count == goal.rules.palette.count()
    and @derived == chosen.derived
    and chosen.is_right(goal)
    and @scene().lacks(absent)
}

spec fn Site.has_own(self, own: Padded, center: Terrain) -> Bool {
  every r in 0..padded_height {
    every k in 0..64 { has_cell(own, r, k) == (@sees(r, k) == center) }
  }
}

// There's a plane for each cell of the square, of the cells that have this terrain there.
spec fn Site.has_neighbors(self, neighbors: [Cells; 9], own: Padded, center: Terrain) -> Bool {
  @has_own(own, center) and every i in 0..9 {
    every r in 0..patch.height {
      every k in 0..patch.width {
        has_cell(neighbors[i], r, k) == (@sees(r + 1 + i / 3, k + 1 + i % 3) == center)
      }
    }
  }
}

spec fn Site.are_centered(self, cells: Cells, center: Terrain) -> Bool {
  every r in 0..patch.height {
    every k in 0..64 {
      if has_cell(cells, r, k) { k < patch.width and @spot(r, k).terrain() == center }
    }
  }
}

spec fn Site.are_in_class(self, cells: Cells, class: Class, goal: Goal) -> Bool {
  opaque

  every r in 0..patch.height {
    every k in 0..64 {
      if has_cell(cells, r, k) {
        k < patch.width
          and goal.covers(@spot(r, k))
          and class.split.fits(program.square_at(@spot(r, k)))
      }
    }
  }
}

// Each of the cells will be won by step `next` or a later one.
spec fn Site.are_due(self, cells: Cells, steps: [Step], next: Int, goal: Goal) -> Bool {
  every r in 0..patch.height {
    every k in 0..64 {
      if has_cell(cells, r, k) {
        k < patch.width and program.is_due(steps, next, goal.rules.winner(@spot(r, k)), @spot(r, k))
      }
    }
  }
}

proof fn class_is_ready(
  site: Site,
  chosen: Program,
  class: Class,
  cells: Cells,
  goal: Goal,
  absent: u64,
) {
  require site.suits(chosen, goal, absent),
    chosen.classes.has(class),
    site.are_in_class(cells, class, goal)
  claim class.is_in(chosen.steps) and site.are_due(cells, class.steps, 0, goal)
  claim every step in class.steps {
    step.is_in(chosen.extras) and step.is_encoded(site.planes.terrain_count, site.derived)
  }

  prove chosen.has_right_classes(goal)
}

proof fn step_is_skipped(site: Site, open: Cells, steps: [Step], i: Int, goal: Goal, absent: u64) {
  require 0 <= i < steps.size,
    site.are_due(open, steps, i, goal),
    site.scene().lacks(absent),
    steps[i].terrains & absent != 0
  claim site.are_due(open, steps, i + 1, goal)

  bit = (steps[i].terrains & absent).trailing_zeros()
  prove has_bit(steps[i].terrains, bit) and has_bit(absent, bit)
  prove every r in 0..patch.height {
    every k in 0..patch.width { not program.is_near(bit, site.spot(r, k)) }
  } by {
    absent_is_not_near(site, absent, bit, r, k)
  }
}

proof fn absent_is_not_near(site: Site, absent: u64, bit: Int, r: Int, k: Int) {
  require site.scene().lacks(absent),
    has_bit(absent, bit),
    0 <= r < patch.height,
    0 <= k < patch.width
  claim not program.is_near(bit, site.spot(r, k))
}

proof fn step_is_tried(site: Site, open: Cells, passed: Cells, steps: [Step], i: Int, goal: Goal) {
  require 0 <= i < steps.size, site.are_due(open, steps, i, goal)
  require every r in 0..patch.height {
    every k in 0..64 {
      has_cell(passed, r, k) == (has_cell(open, r, k) and steps[i].passes(site.spot(r, k)))
    }
  }

  claim are_won_by(passed, steps[i].winner, site.planes, site.place, goal.rules)
  claim every r in 0..patch.height {
    every k in 0..64 {
      if has_cell(open, r, k) and not has_cell(passed, r, k) {
        program.is_due(steps, i + 1, goal.rules.winner(site.spot(r, k)), site.spot(r, k))
      }
    }
  }
}

proof fn spot_is_covered(site: Site, goal: Goal, r: Int, k: Int) {
  require site.is_sound(),
    site.planes.terrain_count == goal.rules.palette.count(),
    site.spot(r, k).terrain() == goal.center
  claim goal.covers(site.spot(r, k))

  spot = site.spot(r, k)
  prove every at: orientation.Offset { spot.sees(at) < site.planes.terrain_count } by {
    planes.seen_terrain_exists(site.planes, spot.x + at.x, spot.y + at.y)
  }
}

proof fn square_is_read(own: Padded, y: Int, x: Int, lines: [u64; 3]) {
  spec square = lines[0] | (lines[1] <<% 3) | (lines[2] <<% 6)

  require 0 <= y < patch.height, 0 <= x < patch.width
  require every i in 0..3 { lines[i] == (own[y + 1 + i] >> (x + 1)) & 7 }

  claim square < 512 and has_bit(square, 4) == has_cell(own, y + margin, x + margin)
  claim every i in 0..9 { has_bit(square, i) == has_bit(lines[i / 3], i % 3) }
}

proof fn like_squares_fit(split: program.Split, one: Square, other: Square) {
  require split.fits(one),
    every i in 0..9 {
      if has_bit(split.same | split.different, i) { has_bit(one, i) == has_bit(other, i) }
    }

  claim split.fits(other)
}

// The cell agrees with the lines, at those of the square's first `count` neighbors that are known.
spec fn is_like(
  neighbors: [Cells; 9],
  lines: [u64; 3],
  known: Square,
  count: Int,
  r: Int,
  k: Int,
) -> Bool {
  every i in 0..min(count, 9) {
    if i != 4 and has_bit(known, i) { has_cell(neighbors[i], r, k) == has_bit(lines[i / 3], i % 3) }
  }
}

proof fn bit_is_spelled(bits: u64, i: Int) {
  require bits < 8, 0 <= i < 3
  claim spelled[bits][i] == if has_bit(bits, i) { u64.max_value() } else { 0 }
}

proof fn like_cell_fits(
  site: Site,
  neighbors: [Cells; 9],
  own: Padded,
  center: Terrain,
  lines: [u64; 3],
  square: Square,
  split: program.Split,
  r: Int,
  k: Int,
) {
  require site.has_neighbors(neighbors, own, center), 0 <= r < patch.height, 0 <= k < patch.width
  require site.spot(r, k).terrain() == center, split.fits(square), has_bit(square, 4)
  require every i in 0..9 { has_bit(square, i) == has_bit(lines[i / 3], i % 3) }
  require is_like(neighbors, lines, split.same | split.different, 9, r, k)
  claim split.fits(program.square_at(site.spot(r, k)))

  spot = site.spot(r, k)
  prove every i in 0..9 { program.is_alike(spot, i) == has_cell(neighbors[i], r, k) }
  prove program.is_alike(spot, 4)
  like_squares_fit(split, square, program.square_at(spot))
}

// One patch of a map, whichever program is run on it.
spec data Scene { planes: Planes, place: Place }

// The terrain at bit k of padded row r.
spec fn Scene.sees(self, r: Int, k: Int) -> Terrain {
  @planes.seen(@place.left() + k - margin, @place.top() + r - margin)
}

spec fn Scene.holds_row(self, word: u64, terrain: Int, r: Int) -> Bool {
  opaque

  every k in 0..64 { has_bit(word, k) == (@sees(r, k) == terrain) }
}

spec fn Scene.has_terrains(self, words: [u64]) -> Bool {
  every i in 0..min(@planes.terrain_count * padded_height, words.size) {
    @holds_row(words[i], i / padded_height, i % padded_height)
  }
}

spec fn Scene.lacks(self, absent: u64) -> Bool {
  opaque

  every r in 0..padded_height {
    every k in 0..64 { not has_bit(absent, @sees(r, k) % 64) }
  }
}

spec fn Scene.has_piece(self, piece: Piece) -> Bool {
  every r in 0..padded_height { @holds_row(piece.rows[r], piece.terrain, r) }
}

spec fn Scene.is_cut_into(self, pieces: [Piece]) -> Bool {
  (every piece in pieces { @has_piece(piece) }) and every r in 0..padded_height {
    every k in 0..64 {
      any piece in pieces { piece.terrain == @sees(r, k) }
    }
  }
}

proof fn pieces_show_patch(map: Planes, place: Place) {
  require map.is_sound(), map.frame.has_patch(place.column, place.band)
  claim map.patch_in(place.column, place.band) is some(found)
    and patch.leave_nothing_out(found.pieces)
    and Scene { planes: map, place }.is_cut_into(found.pieces)

  if map.patch_in(place.column, place.band) is some(found) {
    prove every piece in found.pieces {
      every r in 0..padded_height {
        every k in 0..64 { piece.has(r, k) == (found.shown(r, k) == piece.terrain) }
      }
    }
  }
}
