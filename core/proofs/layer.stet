// Why working on one band at a time does the right thing to the whole layer.

part of layer

// As much of a range as the list has.
spec fn portion(halves: [u16], from: Int, to: Int) -> [u16] {
  if 0 <= from <= to and from <= halves.size { halves[from..min(to, halves.size)] } else { [] }
}

spec fn are_tiled(bands: [u16], tiler: Tiler, first_band: Int, count: Int) -> Bool {
  opaque

  top = first_band * patch.height
  every r in 0..min(count * patch.height, tiler.planes.frame.height - top) {
    every x in 0..tiler.planes.frame.width {
      tiler.layout.number(bands, x, r) == tiler.due(x, top + r)
    }
  }
}

spec fn band_halves(layout: Layout) -> Int {
  layout.stride * (if layout.is_wide { 2 } else { 1 }) * patch.height
}

// A cell has the same number in a slice of whole bands as in the layer.
proof fn number_in_part(
  layout: Layout,
  halves: [u16],
  first_band: Int,
  end_band: Int,
  x: Int,
  y: Int,
) {
  spec size = band_halves(layout)

  require 0 <= first_band,
    first_band * patch.height <= y < end_band * patch.height,
    0 <= x < layout.stride

  claim layout.number(halves, x, y) == layout.number(
    portion(halves, first_band * size, end_band * size),
    x,
    y - first_band * patch.height,
  )

  row = size / patch.height
  prove first_band * size <= y * row and y * row + row <= end_band * size
  unfold layout.number(halves, x, y)
  unfold layout.number(
    portion(halves, first_band * size, end_band * size),
    x,
    y - first_band * patch.height,
  )
}

// Editing one band leaves the other rows' numbers alone.
proof fn band_is_edited(layout: Layout, before: [u16], now: [u16], band: Int) {
  spec from = band * band_halves(layout)
  spec to = (band + 1) * band_halves(layout)

  require band >= 0,
    now.size == before.size,
    every at in 0..now.size { from <= at < to or now[at] == before[at] }

  claim every y in 0..1 << 32 {
    every x in 0..layout.stride {
      if y / patch.height == band {
        layout.number(now, x, y) == layout.number(portion(now, from, to), x, y % patch.height)
          and layout.number(before, x, y)
            == layout.number(portion(before, from, to), x, y % patch.height)
      } else {
        layout.number(now, x, y) == layout.number(before, x, y)
      }
    }
  } by {
    own = y / patch.height
    number_in_part(layout, now, own, own + 1, x, y)
    number_in_part(layout, before, own, own + 1, x, y)
    size = band_halves(layout)
    prove own == band
      or portion(now, own * size, (own + 1) * size) == portion(before, own * size, (own + 1) * size)
  }
}

proof fn job_is_tiled(halves: [u16], tiler: Tiler, bands_per_job: Int, x: Int, y: Int) {
  spec job_size = bands_per_job * band_halves(tiler.layout)

  require bands_per_job > 0, tiler.is_ready(), tiler.planes.frame.has(x, y)
  require every j in 0..tiler.planes.frame.bands().ceil_div(bands_per_job) {
    are_tiled(
      portion(halves, j * job_size, (j + 1) * job_size),
      tiler,
      j * bands_per_job,
      bands_per_job,
    )
  }

  claim tiler.layout.number(halves, x, y) == tiler.due(x, y)

  job = y / patch.height / bands_per_job
  prove are_tiled(
    portion(halves, job * job_size, (job + 1) * job_size),
    tiler,
    job * bands_per_job,
    bands_per_job,
  )
  number_in_part(tiler.layout, halves, job * bands_per_job, (job + 1) * bands_per_job, x, y)
}

// In the layer from `first_band` on, the regions' cells have their due, and the rest are as before.
spec fn is_retiled(
  now: [u16],
  before: [u16],
  tiler: Tiler,
  regions: [Region],
  first_band: Int,
) -> Bool {
  every y in first_band * patch.height..tiler.planes.frame.height {
    every x in 0..tiler.planes.frame.width {
      is_cell_retiled(now, before, tiler, regions, first_band, x, y)
    }
  }
}

spec fn is_cell_retiled(
  now: [u16],
  before: [u16],
  tiler: Tiler,
  regions: [Region],
  first_band: Int,
  x: Int,
  y: Int,
) -> Bool {
  r = y - first_band * patch.height
  tiler.layout.number(now, x, r)
    == if is_in_regions(regions, x, y) {
      tiler.due(x, y)
    } else {
      tiler.layout.number(before, x, r)
    }
}

// Each of `changed` has just those of a region's cells that didn't have their due before.
spec fn are_differences(
  changed: [Region],
  regions: [Region],
  before: [u16],
  tiler: Tiler,
  first_band: Int,
) -> Bool {
  changed.size == regions.size and every i in 0..regions.size {
    is_difference(changed[i], regions[i], before, tiler, first_band)
  }
}

spec fn is_difference(
  changed: Region,
  region: Region,
  before: [u16],
  tiler: Tiler,
  first_band: Int,
) -> Bool {
  opaque

  changed.place == region.place and every r in 0..patch.height {
    every k in 0..64 {
      (x, y) = (region.place.left() + k, region.place.top() + r)
      has_cell(changed.cells, r, k)
        == (has_cell(region.cells, r, k)
          and tiler.layout.number(before, x, y - first_band * patch.height) != tiler.due(x, y))
    }
  }
}

proof fn region_is_retiled(
  now: [u16],
  before: [u16],
  first: [u16],
  tiler: Tiler,
  regions: [Region],
  i: Int,
  first_band: Int,
  cells: Cells,
) {
  require tiler.is_ready(),
    are_in_order(regions, tiler.planes.frame),
    0 <= i < regions.size,
    0 <= first_band <= regions[i].place.band

  spec region = regions[i]
  spec band = region.place.band - first_band
  spec from = band * band_halves(tiler.layout)
  spec to = (band + 1) * band_halves(tiler.layout)

  require is_retiled(before, first, tiler, regions[..i], first_band)
  require now.size == before.size,
    every at in 0..now.size { from <= at < to or now[at] == before[at] }
  require tiler.has_stored(
    portion(now, from, to),
    portion(before, from, to),
    region.place,
    region.cells,
    false,
  )
  require tiler.are_changes(cells, portion(before, from, to), region.place, region.cells)

  claim is_retiled(now, first, tiler, regions[..i + 1], first_band)
  claim is_difference(Region { ..region, cells }, region, first, tiler, first_band)

  band_is_edited(tiler.layout, before, now, band)
  frame = tiler.planes.frame
  top = first_band * patch.height
  prove every y in top..frame.height {
    every x in 0..frame.width {
      is_in_regions(regions[..i + 1], x, y)
          == (is_in_regions(regions[..i], x, y) or region.has(x, y))
        and not (is_in_regions(regions[..i], x, y) and region.has(x, y))
    }
  }

  prove every y in top..frame.height {
    every x in 0..frame.width {
      tiler.layout.number(now, x, y - top)
        == if region.has(x, y) { tiler.due(x, y) } else { tiler.layout.number(before, x, y - top) }
    }
  }

  prove every r in 0..patch.height {
    every k in 0..64 {
      (x, y) = (region.place.left() + k, region.place.top() + r)
      if has_cell(region.cells, r, k) {
        tiler.layout.number(portion(before, from, to), x, r)
          == tiler.layout.number(first, x, y - top)
      }
    }
  } by {
    prove if has_cell(region.cells, r, k) {
      region.has(region.place.left() + k, region.place.top() + r)
        and frame.has(region.place.left() + k, region.place.top() + r)
    }
  }
}

spec fn is_band_done(
  now: [u16],
  before: [u16],
  tiler: Tiler,
  regions: [Region],
  band: Int,
  changed: [Region],
) -> Bool {
  opaque

  is_retiled(now, before, tiler, regions, band)
    and are_differences(changed, regions, before, tiler, band)
}

spec fn are_band_starts(starts: [Size], regions: [Region]) -> Bool {
  every band, start in starts {
    start <= regions.size
      and (band == 0 or starts[band - 1] <= start)
      and every i, region in regions { (i < start) == (region.place.band < band) }
  }
}

proof fn band_has_differences(
  changed: [Region],
  regions: [Region],
  before: [u16],
  tiler: Tiler,
  band: Int,
) {
  spec size = band_halves(tiler.layout)

  require tiler.is_ready(),
    band >= 0,
    every region in regions {
      region.is_on(tiler.planes.frame) and region.place.band == band
    }

  require are_differences(
    changed,
    regions,
    portion(before, band * size, (band + 1) * size),
    tiler,
    band,
  )

  claim are_differences(changed, regions, before, tiler, 0)

  prove every y in band * patch.height..(band + 1) * patch.height {
    every x in 0..tiler.layout.stride {
      tiler.layout.number(before, x, y) == tiler.layout.number(
        portion(before, band * size, (band + 1) * size),
        x,
        y - band * patch.height,
      )
    }
  } by {
    number_in_part(tiler.layout, before, band, band + 1, x, y)
  }
}

proof fn cell_is_retiled(
  now: [u16],
  before: [u16],
  tiler: Tiler,
  regions: [Region],
  firsts: [Size],
  x: Int,
  y: Int,
) {
  spec size = band_halves(tiler.layout)
  spec band = y / patch.height

  require tiler.is_ready(),
    tiler.planes.frame.has(x, y),
    band + 1 < firsts.size,
    are_band_starts(firsts, regions)
  require is_retiled(
    portion(now, band * size, (band + 1) * size),
    portion(before, band * size, (band + 1) * size),
    tiler,
    regions[firsts[band]..firsts[band + 1]],
    band,
  )

  claim is_cell_retiled(now, before, tiler, regions, 0, x, y)

  number_in_part(tiler.layout, now, band, band + 1, x, y)
  number_in_part(tiler.layout, before, band, band + 1, x, y)
  prove is_in_regions(regions, x, y) == is_in_regions(regions[firsts[band]..firsts[band + 1]], x, y)
}
