// Why painting the patches that a stroke touches, one at a time, paints the whole map.

part of stroke

// Says whether a dab paints nothing within `reach` of a patch.
spec fn misses(dab: Dab, frame: Frame, column: Int, band: Int, reach: Int) -> Bool {
  every y in band * patch.height - reach..(band + 1) * patch.height + reach {
    every x in column * patch.width - reach..(column + 1) * patch.width + reach {
      not dab.paints(frame, x, y)
    }
  }
}

spec fn has_touch(touched: [Touch], number: Int, dab: Int) -> Bool {
  any touch in touched { touch.patch == number and touch.dab == dab }
}

// Each patch that the dab comes near has a touch.
spec fn is_listed(touched: [Touch], dab: Dab, d: Int, frame: Frame, reach: Int) -> Bool {
  every band in 0..frame.bands() {
    every column in 0..frame.columns() {
      misses(dab, frame, column, band, reach)
        or has_touch(touched, band * frame.columns() + column, d)
    }
  }
}

spec fn are_by_dab(touched: [Touch], frame: Frame, end: Int) -> Bool {
  (every touch in touched { touch.patch < frame.patch_count() and touch.dab < end })
    and every j in 0..touched.size {
      every i in 0..j { touched[i].dab <= touched[j].dab }
    }
}

// A cell keeps its terrain if no dab paints it, and has its final one once its last dab is done.
spec fn is_on_course(
  now: Terrain,
  under: Terrain,
  stroke: [Dab],
  last: Int?,
  touched: [Touch],
  next: Int,
) -> Bool {
  d = last else return now == under
  (0 <= next < touched.size and touched[next].dab <= d)
    or (0 <= d < stroke.size and now == stroke[d].terrain)
}

spec fn are_by_patch(touched: [Touch]) -> Bool {
  every j in 0..touched.size {
    every i in 0..j {
      touched[i].patch < touched[j].patch
        or (touched[i].patch == touched[j].patch and touched[i].dab <= touched[j].dab)
    }
  }
}

// The touches are in the stroke's order, and have each dab that paints the patch or its margin.
spec fn has_every_dab(touched: [Touch], stroke: [Dab], frame: Frame, place: Place) -> Bool {
  (every j in 0..touched.size {
    touched[j].dab < stroke.size and every i in 0..j { touched[i].dab <= touched[j].dab }
  })
    and every d in 0..stroke.size {
      misses(stroke[d], frame, place.column, place.band, margin)
        or any touch in touched { touch.dab == d }
    }
}

proof fn run_has_every_dab(
  touched: [Touch],
  start: Int,
  end: Int,
  stroke: [Dab],
  frame: Frame,
  reach: Int,
  place: Place,
) {
  require 0 <= start < end <= touched.size, are_by_patch(touched), reach >= margin
  require every touch in touched {
    touch.patch < frame.patch_count() and touch.dab < stroke.size
  }

  require every d in 0..stroke.size { is_listed(touched, stroke[d], d, frame, reach) }
  require every i in 0..touched.size {
    (touched[i].patch == touched[start].patch) == (start <= i < end)
  }

  require frame.columns() > 0,
    place.column == touched[start].patch % frame.columns(),
    place.band == touched[start].patch / frame.columns()
  claim frame.has_patch(place.column, place.band) and frame.number_of(place) == touched[start].patch
  claim has_every_dab(touched[start..end], stroke, frame, place)
}

spec fn shows_stroke(
  now: Patch,
  before: Patch,
  stroke: [Dab],
  frame: Frame,
  column: Int,
  band: Int,
) -> Bool {
  opaque

  every r in 0..padded_height {
    every k in 0..64 {
      now.shown(r, k) == painted(
        stroke,
        frame,
        before.shown(r, k),
        column * patch.width + k - margin,
        band * patch.height + r - margin,
      )
    }
  }
}

spec fn has_differences(altered: Padded, now: Patch, before: Patch) -> Bool {
  every r in 0..padded_height {
    every k in 0..64 {
      has_cell(altered, r, k) or now.shown(r, k) == before.shown(r, k)
    }
  }
}

spec fn has_cells_near(
  cells: Cells,
  frame: Frame,
  place: Place,
  altered: Padded,
  reach: Int,
) -> Bool {
  opaque

  every r in 0..patch.height {
    every k in 0..patch.width {
      if frame.has(place.left() + k, place.top() + r) and not has_cell(cells, r, k) {
        reach <= margin and every y in r + margin - reach..=r + margin + reach {
          every x in k + margin - reach..=k + margin + reach { not has_cell(altered, y, x) }
        }
      }
    }
  }
}

spec fn is_repainted(found: Patch, before: Planes, stroke: [Dab], number: Int) -> Bool {
  opaque

  columns = before.frame.columns()
  columns > 0
    and not found.pieces.is_empty()
    and before.patches.get(number) is some(was)
    and shows_stroke(found, was, stroke, before.frame, number % columns, number / columns)
}

// The stroke changes nothing within `reach` of a cell.
spec fn is_quiet(before: Planes, stroke: [Dab], reach: Int, x: Int, y: Int) -> Bool {
  every v in y - reach..=y + reach {
    every u in x - reach..=x + reach {
      painted(stroke, before.frame, before.seen(u, v), u, v) == before.seen(u, v)
    }
  }
}

// The region has each of its patch's cells whose neighborhood the stroke changes.
spec fn is_complete(region: Region, before: Planes, stroke: [Dab], reach: Int) -> Bool {
  opaque

  every y in region.place.top()..min(region.place.top() + patch.height, before.frame.height) {
    every x in region.place.left()..min(region.place.left() + patch.width, before.frame.width) {
      region.has(x, y) or is_quiet(before, stroke, reach, x, y)
    }
  }
}

spec fn is_quiet_patch(before: Planes, stroke: [Dab], reach: Int, number: Int) -> Bool {
  opaque

  columns = before.frame.columns()
  if columns > 0 {
    (left, top) = (number % columns * patch.width, number / columns * patch.height)
    every y in top..min(top + patch.height, before.frame.height) {
      every x in left..min(left + patch.width, before.frame.width) {
        is_quiet(before, stroke, reach, x, y)
      }
    }
  }
}

spec fn is_accounted_for(
  regions: [Region],
  before: Planes,
  stroke: [Dab],
  reach: Int,
  number: Int,
) -> Bool {
  is_quiet_patch(before, stroke, reach, number) or any region in regions {
    before.frame.number_of(region.place) == number and is_complete(region, before, stroke, reach)
  }
}

proof fn patch_is_done(
  found: Patch,
  before: Planes,
  stroke: [Dab],
  reach: Int,
  region: Region,
  altered: Padded,
) {
  spec frame = before.frame
  spec place = region.place
  spec number = frame.number_of(place)

  require before.is_sound(), frame.has_patch(place.column, place.band), reach >= 0
  require has_cells_near(region.cells, frame, place, altered, reach)
  require before.patches.get(number) is some(was)
    and (was.pieces.is_empty() or not found.pieces.is_empty())
    and shows_stroke(found, was, stroke, frame, place.column, place.band)
    and has_differences(altered, found, was)

  claim is_repainted(found, before, stroke, number) and is_complete(region, before, stroke, reach)
  claim is_quiet_patch(before, stroke, reach, number)
    or any r in 0..patch.height { region.cells[r] != 0 }

  planes.sound_patch(before, place.column, place.band)
  prove every v in place.top() - margin..place.top() + patch.height + margin {
    every u in place.left() - margin..place.left() + patch.width + margin {
      has_cell(altered, v - place.top() + margin, u - place.left() + margin)
        or painted(stroke, frame, before.seen(u, v), u, v) == before.seen(u, v)
    }
  }
}

proof fn untouched_patch_is_done(
  before: Planes,
  stroke: [Dab],
  reach: Int,
  touched: [Touch],
  number: Int,
) {
  spec frame = before.frame

  require before.is_sound(),
    0 <= number < frame.patch_count(),
    every touch in touched { touch.patch != number }
  require every d in 0..stroke.size { is_listed(touched, stroke[d], d, frame, max(reach, margin)) }

  claim is_repainted(before.patches[number], before, stroke, number)
    and is_quiet_patch(before, stroke, reach, number)

  (column, band, far) = (number % frame.columns(), number / frame.columns(), max(reach, margin))
  planes.sound_patch(before, column, band)
  prove every d in 0..stroke.size { misses(stroke[d], frame, column, band, far) }
}

proof fn stroke_is_done(now: Planes, before: Planes, stroke: [Dab], reach: Int, regions: [Region]) {
  spec frame = before.frame

  require before.is_sound(), now.frame == frame, now.terrain_count == before.terrain_count
  require every dab in stroke { dab.terrain < before.terrain_count }
  require every n in 0..frame.patch_count() { is_repainted(now.patches[n], before, stroke, n) }
  require every n in 0..frame.patch_count() { is_accounted_for(regions, before, stroke, reach, n) }
  require every region in regions { region.is_on(frame) }

  claim now.is_sound() and is_painted(now, before, stroke)
  claim every y in 0..frame.height {
    every x in 0..frame.width {
      is_in_regions(regions, x, y) or before.spot(x, y).looks_like(now.spot(x, y), reach)
    }
  }

  if frame.has(0, 0) {
    prove every at: Position {
      now.seen(at.x, at.y) == painted(stroke, frame, before.seen(at.x, at.y), at.x, at.y)
    } by {
      cell_is_painted(now, before, stroke, at.x, at.y)
    }
  }

  prove every column in 0..frame.columns() {
    every band in 0..frame.bands() {
      now.patch_in(column, band) is some(found) and now.is_shown_by(found, column, band)
    }
  } by {
    patch_is_sound(now, before, stroke, column, band)
  }

  prove every y in 0..frame.height {
    every x in 0..frame.width {
      is_in_regions(regions, x, y) or before.spot(x, y).looks_like(now.spot(x, y), reach)
    }
  } by {
    cell_is_accounted_for(now, before, stroke, reach, regions, x, y)
  }
}

proof fn cell_is_painted(now: Planes, before: Planes, stroke: [Dab], x: Int, y: Int) {
  spec frame = before.frame

  require now.frame == frame, frame.has(0, 0)
  require every n in 0..frame.patch_count() { is_repainted(now.patches[n], before, stroke, n) }

  claim now.seen(x, y) == painted(stroke, frame, before.seen(x, y), x, y)

  (u, v) = (nearest(x, frame.width), nearest(y, frame.height))
  (column, band) = (u / patch.width, v / patch.height)
  number = band * frame.columns() + column
  planes.patch_number(frame, column, band)
  (r, k) = (v % patch.height + margin, u % patch.width + margin)
  prove now.patches[number].shown(r, k)
    == painted(stroke, frame, before.patches[number].shown(r, k), u, v)
  prove last_dab(stroke, frame, x, y)
    == if frame.beyond(x, y) is none { last_dab(stroke, frame, u, v) } else { none }
}

proof fn patch_is_sound(now: Planes, before: Planes, stroke: [Dab], column: Int, band: Int) {
  spec frame = before.frame

  require before.is_sound(), now.frame == frame, now.terrain_count == before.terrain_count
  require every dab in stroke { dab.terrain < before.terrain_count }
  require frame.has_patch(column, band), is_painted(now, before, stroke)
  require every n in 0..frame.patch_count() { is_repainted(now.patches[n], before, stroke, n) }

  claim now.patch_in(column, band) is some(found) and now.is_shown_by(found, column, band)

  number = band * frame.columns() + column
  planes.sound_patch(before, column, band)
  prove is_repainted(now.patches[number], before, stroke, number)
  prove shows_stroke(now.patches[number], before.patches[number], stroke, frame, column, band)
  prove every r in 0..padded_height {
    every k in 0..64 {
      now.patches[number].shown(r, k)
        == now.seen(column * patch.width + k - margin, band * patch.height + r - margin)
    }
  }
}

proof fn cell_is_accounted_for(
  now: Planes,
  before: Planes,
  stroke: [Dab],
  reach: Int,
  regions: [Region],
  x: Int,
  y: Int,
) {
  spec frame = before.frame
  spec number = y / patch.height * frame.columns() + x / patch.width

  require frame.has(x, y),
    is_painted(now, before, stroke),
    every region in regions { region.is_on(frame) }
  require is_accounted_for(regions, before, stroke, reach, number)

  claim is_in_regions(regions, x, y) or before.spot(x, y).looks_like(now.spot(x, y), reach)

  if not is_in_regions(regions, x, y) { prove is_quiet(before, stroke, reach, x, y) }
}
