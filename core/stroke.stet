// Paints a stroke into the planes, and finds the cells whose tiles it might change.

part proofs/stroke

import ./brush { Dab }
import ./patch { Cells, Padded, Patch, has_cell, margin, padded_height }
import ./planes { Frame, Place, Planes, nearest }
import ./terrain_set { Terrain }

// Some cells of one patch.
pub data Region { place: Place, cells: Cells }

pub spec fn Region.has(self, x: Int, y: Int) -> Bool {
  has_cell(@cells, y - @place.top(), x - @place.left())
}

pub spec fn Region.is_on(self, frame: Frame) -> Bool {
  frame.has_patch(@place.column, @place.band) and every r in 0..patch.height {
    every k in 0..64 {
      if has_cell(@cells, r, k) {
        k < patch.width and frame.has(@place.left() + k, @place.top() + r)
      }
    }
  }
}

pub spec fn is_in_regions(regions: [Region], x: Int, y: Int) -> Bool {
  any region in regions { region.has(x, y) }
}

pub spec fn comes_before(a: Place, b: Place) -> Bool {
  a.band < b.band or (a.band == b.band and a.column < b.column)
}

// The regions are on the map and in reading order, and no patch has two.
pub spec fn are_in_order(regions: [Region], frame: Frame) -> Bool {
  (every region in regions { region.is_on(frame) }) and every j in 0..regions.size {
    every i in 0..j { comes_before(regions[i].place, regions[j].place) }
  }
}

// What's seen at a position after a stroke, if `under` was there before.
pub spec fn painted(stroke: [Dab], frame: Frame, under: Terrain, x: Int, y: Int) -> Terrain {
  opaque

  last = last_dab(stroke, frame, x, y) else return under
  stroke[last].terrain
}

pub spec fn last_dab(stroke: [Dab], frame: Frame, x: Int, y: Int) -> Int? {
  opaque

  decreases stroke.size
  claim if result is some(last) { 0 <= last < stroke.size and stroke[last].paints(frame, x, y) }
  claim every i in ((result else -1) + 1)..stroke.size { not stroke[i].paints(frame, x, y) }

  if stroke.size == 0 { return none }
  if stroke[stroke.size - 1].paints(frame, x, y) {
    stroke.size - 1
  } else {
    last_dab(stroke[..stroke.size - 1], frame, x, y)
  }
}

pub spec fn is_painted(now: Planes, before: Planes, stroke: [Dab]) -> Bool {
  opaque

  if before.frame.has(0, 0) {
    every at: Position {
      now.seen(at.x, at.y) == painted(stroke, before.frame, before.seen(at.x, at.y), at.x, at.y)
    }
  }
}

pub spec data Position { x: Int, y: Int }

// A dab that comes near a patch. Patches are numbered in reading order.
data Touch { patch: Size, dab: Size }

// Fetching for more touches than this would push the first ones out of the cache again.
const max_prefetched = 256

// Returns at least the cells that are within `reach` of one whose terrain changed, with the patches
// in reading order.
pub simd fn paint(edit planes: Planes, stroke: [Dab], reach: Size) -> List<Region> {
  spec before = old planes
  spec is_fair = before.is_sound() and every dab in stroke { dab.terrain < before.terrain_count }

  claim planes.frame == before.frame and planes.terrain_count == before.terrain_count
  claim are_in_order(result, planes.frame)
  claim if is_fair { planes.is_sound() and is_painted(planes, before, stroke) }
  claim if is_fair {
    every y in 0..planes.frame.height {
      every x in 0..planes.frame.width {
        is_in_regions(result, x, y) or before.spot(x, y).looks_like(planes.spot(x, y), reach)
      }
    }
  }

  frame = planes.frame
  touched = touches(frame, stroke, max(reach, margin))

  // A short stroke's patches are seldom in the cache, so they're all asked for at once.
  for i, touch in touched.first_items(max_prefetched) {
    if i == 0 or touched[i - 1].patch != touch.patch { planes.prefetch(touch.patch) }
  }

  var regions = List<Region>(), next = 0
  while next < touched.size {
    invariant next == 0 or next == touched.size or touched[next - 1].patch < touched[next].patch
    invariant every n in 0..frame.patch_count() {
      planes.patches[n] == before.patches[n] or any i in 0..next { touched[i].patch == n }
    }

    invariant every region in regions {
      next > 0 and frame.number_of(region.place) <= touched[next - 1].patch
    }

    invariant if is_fair {
      every i in 0..next {
        is_repainted(planes.patches[touched[i].patch], before, stroke, touched[i].patch)
      }
    }

    invariant if is_fair {
      every i in 0..next {
        is_accounted_for(regions, before, stroke, reach, touched[i].patch)
      }
    }

    number = touched[next].patch
    place = Place { column: number % frame.columns(), band: number / frame.columns() }
    end = end_of_run(touched, next)
    proof run_has_every_dab(touched, next, end, stroke, frame, max(reach, margin), place)
    altered = paint_patch(edit planes.patch_at(place), frame, place, stroke, touched[next..end])
    next = end

    region = Region { place, cells: cells_to_retile(frame, place, altered, reach) }
    proof if is_fair {
      patch_is_done(planes.patches[number], before, stroke, reach, region, altered)
    }

    prove every earlier in regions { comes_before(earlier.place, place) }

    if patch.has_any(region.cells) { regions.push(region) }
  }

  proof if is_fair {
    prove every n in 0..frame.patch_count() {
      is_repainted(planes.patches[n], before, stroke, n)
        and is_accounted_for(regions, before, stroke, reach, n)
    } by {
      if every touch in touched { touch.patch != n } {
        untouched_patch_is_done(before, stroke, reach, touched, n)
      }
    }

    stroke_is_done(planes, before, stroke, reach, regions)
  }

  regions
}

inline fn cells_to_retile(frame: Frame, place: Place, altered: Padded, reach: Size) -> Cells {
  claim if frame.has_patch(place.column, place.band) {
    Region { place, cells: result }.is_on(frame)
  }

  claim has_cells_near(result, frame, place, altered, reach)

  cells = frame.cells_on_map(place)
  if reach <= margin { patch.both(cells, patch.cells_near(altered, reach)) } else { cells }
}

// Returns where the touches of one patch end.
inline fn end_of_run(touched: [Touch], start: Size) -> Size {
  require start < touched.size
  claim start < result <= touched.size
  claim every i in start..result { touched[i].patch == touched[start].patch }
  claim result == touched.size or touched[result].patch != touched[start].patch

  var end = start + 1
  while end < touched.size and touched[end].patch == touched[start].patch { end += 1 }
  end
}

// Paints the dabs that touch one patch. Returns at least the cells whose terrain changed.
inline fn paint_patch(
  edit target: Patch,
  frame: Frame,
  place: Place,
  stroke: [Dab],
  touched: [Touch],
) -> Padded {
  spec before = old target

  proved require frame.has_patch(place.column, place.band)
  proved require has_every_dab(touched, stroke, frame, place)

  claim if not before.pieces.is_empty() { not target.pieces.is_empty() }
  claim shows_stroke(target, before, stroke, frame, place.column, place.band)
  claim has_differences(result, target, before)

  spec (left, top) = (place.left() - margin, place.top() - margin)
  var altered: Padded = [0; padded_height], next = 0
  while next < touched.size {
    // A drag's dabs have one terrain and mostly overlap, so they're filled together.
    terrain = stroke[touched[next].dab].terrain
    var covered: Padded = [0; padded_height]
    while next < touched.size and stroke[touched[next].dab].terrain == terrain {
      invariant every r in 0..padded_height {
        every k in 0..64 {
          is_on_course(
            if has_cell(covered, r, k) { terrain } else { target.shown(r, k) },
            before.shown(r, k),
            stroke,
            last_dab(stroke, frame, left + k, top + r),
            touched,
            next,
          )
        }
      }

      stroke[touched[next].dab].cover(frame, place, edit covered)
      next += 1
    }

    target.fill(covered, terrain, edit altered)
  }

  altered
}

// Lists them by patch, and then in the stroke's order. The work follows the stroke itself, so a
// long diagonal one doesn't cost its whole bounding box.
fn touches(frame: Frame, stroke: [Dab], reach: Size) -> List<Touch> {
  claim every touch in result {
    touch.patch < frame.patch_count() and touch.dab < stroke.size
  }

  claim are_by_patch(result)
  claim every d in 0..stroke.size { is_listed(result, stroke[d], d, frame, reach) }

  var touched = List<Touch>()
  for i, dab in stroke {
    invariant are_by_dab(touched, frame, i)
    invariant every d in 0..i { is_listed(touched, stroke[d], d, frame, reach) }

    add_touches(edit touched, dab, i, frame, reach)
  }

  touched.sort_by_int(touch => touch.patch)
  touched
}

inline fn add_touches(edit touched: List<Touch>, dab: Dab, i: Size, frame: Frame, reach: Size) {
  proved require are_by_dab(touched, frame, i)
  claim are_by_dab(touched, frame, i + 1) and (old touched).is_prefix_of(touched)
  claim is_listed(touched, dab, i, frame, reach)

  box = dab.bounds(frame.width, frame.height) else return
  first = max(box.left - reach, 0) / patch.width
  end = min(box.right + reach, frame.width).ceil_div(patch.width)
  first_band = max(box.top - reach, 0) / patch.height
  end_band = min(box.bottom + reach, frame.height).ceil_div(patch.height)
  for band in first_band..end_band {
    for column in first..end {
      invariant are_by_dab(touched, frame, i + 1) and (old touched).is_prefix_of(touched)
      invariant every b in first_band..band {
        every c in first..end { has_touch(touched, b * frame.columns() + c, i) }
      }

      invariant every c in first..column { has_touch(touched, band * frame.columns() + c, i) }

      touched.push(Touch { patch: band * frame.columns() + column, dab: i })
    }
  }
}
