// Why working on one band at a time does the right thing to the whole layer.

part of layer

// As much of a range as the list has.
spec fn portion(halves: [u16], from: Int, to: Int) -> [u16] {
  if 0 <= from <= to and from <= halves.size { halves[from..min(to, halves.size)] } else { [] }
}

spec fn are_tiled(bands: [u16], tiler: Tiler, first_band: Int, count: Int) -> Bool {
  opaque

  top = first_band * patch.height
  every r in 0..min(count * patch.height, tiler.planes.frame.height - top) {
    every x in 0..tiler.planes.frame.width {
      tiler.layout.number(bands, x, r) == tiler.due(x, top + r)
    }
  }
}

spec fn band_halves(layout: Layout) -> Int {
  layout.stride * (if layout.is_wide { 2 } else { 1 }) * patch.height
}

// A cell has the same number in a slice of whole bands as in the layer.
proof fn number_in_part(
  layout: Layout,
  halves: [u16],
  first_band: Int,
  end_band: Int,
  x: Int,
  y: Int,
) {
  spec size = band_halves(layout)

  require 0 <= first_band,
    first_band * patch.height <= y < end_band * patch.height,
    0 <= x < layout.stride

  claim layout.number(halves, x, y) == layout.number(
    portion(halves, first_band * size, end_band * size),
    x,
    y - first_band * patch.height,
  )
}

// Editing one band leaves the other rows' numbers alone.
proof fn band_is_edited(layout: Layout, before: [u16], now: [u16], band: Int) {
  spec from = band * band_halves(layout)
  spec to = (band + 1) * band_halves(layout)

  require band >= 0,
    now.size == before.size,
    every at in 0..now.size { from <= at < to or now[at] == before[at] }

  claim every y in 0..1 << 32 {
    every x in 0..layout.stride {
      if y / patch.height == band {
        layout.number(now, x, y) == layout.number(portion(now, from, to), x, y % patch.height)
          and layout.number(before, x, y)
            == layout.number(portion(before, from, to), x, y % patch.height)
      } else {
        layout.number(now, x, y) == layout.number(before, x, y)
      }
    }
  }
}

proof fn job_is_tiled(halves: [u16], tiler: Tiler, bands_per_job: Int, x: Int, y: Int) {
  spec job_size = bands_per_job * band_halves(tiler.layout)

  require bands_per_job > 0, tiler.is_ready(), tiler.planes.frame.has(x, y)
  require every j in 0..tiler.planes.frame.bands().ceil_div(bands_per_job) {
    are_tiled(
      portion(halves, j * job_size, (j + 1) * job_size),
      tiler,
      j * bands_per_job,
      bands_per_job,
    )
  }

  claim tiler.layout.number(halves, x, y) == tiler.due(x, y)

  job = y / patch.height / bands_per_job
  number_in_part(tiler.layout, halves, job * bands_per_job, (job + 1) * bands_per_job, x, y)
}

// In the layer from `first_band` on, the regions' cells have their due, and the rest are as before.
spec fn is_retiled(
  now: [u16],
  before: [u16],
  tiler: Tiler,
  regions: [Region],
  first_band: Int,
) -> Bool {
  every y in first_band * patch.height..tiler.planes.frame.height {
    every x in 0..tiler.planes.frame.width {
      is_cell_retiled(now, before, tiler, regions, first_band, x, y)
    }
  }
}

spec fn is_cell_retiled(
  now: [u16],
  before: [u16],
  tiler: Tiler,
  regions: [Region],
  first_band: Int,
  x: Int,
  y: Int,
) -> Bool {
  r = y - first_band * patch.height
  tiler.layout.number(now, x, r)
    == if is_in_regions(regions, x, y) {
      tiler.due(x, y)
    } else {
      tiler.layout.number(before, x, r)
    }
}

// Each of `changed` has just those of a region's cells that didn't have their due before.
spec fn are_differences(
  changed: [Region],
  regions: [Region],
  before: [u16],
  tiler: Tiler,
  first_band: Int,
) -> Bool {
  changed.size == regions.size and every i in 0..regions.size {
    is_difference(changed[i], regions[i], before, tiler, first_band)
  }
}

spec fn is_difference(
  changed: Region,
  region: Region,
  before: [u16],
  tiler: Tiler,
  first_band: Int,
) -> Bool {
  opaque

  changed.place == region.place and every r in 0..patch.height {
    every k in 0..64 {
      (x, y) = (region.place.left() + k, region.place.top() + r)
      has_cell(changed.cells, r, k)
        == (has_cell(region.cells, r, k)
          and tiler.layout.number(before, x, y - first_band * patch.height) != tiler.due(x, y))
    }
  }
}

proof fn region_is_retiled(
  now: [u16],
  before: [u16],
  first: [u16],
  tiler: Tiler,
  regions: [Region],
  i: Int,
  first_band: Int,
  cells: Cells,
) {
  require tiler.is_ready(),
    are_in_order(regions, tiler.planes.frame),
    0 <= i < regions.size,
    0 <= first_band <= regions[i].place.band

  spec region = regions[i]
  spec band = region.place.band - first_band
  spec from = band * band_halves(tiler.layout)
  spec to = (band + 1) * band_halves(tiler.layout)

  require is_retiled(before, first, tiler, regions[..i], first_band)
  require now.size == before.size,
    every at in 0..now.size { from <= at < to or now[at] == before[at] }
  require tiler.has_stored(
    portion(now, from, to),
    portion(before, from, to),
    region.place,
    region.cells,
    false,
  )
  require tiler.are_changes(cells, portion(before, from, to), region.place, region.cells)

  claim is_retiled(now, first, tiler, regions[..i + 1], first_band)
  claim is_difference(Region { ..region, cells }, region, first, tiler, first_band)

  band_is_edited(tiler.layout, before, now, band)
  frame = tiler.planes.frame
  top = first_band * patch.height
  prove every y in top..frame.height {
    every x in 0..frame.width {
      is_in_regions(regions[..i + 1], x, y)
          == (is_in_regions(regions[..i], x, y) or region.has(x, y))
        and not (is_in_regions(regions[..i], x, y) and region.has(x, y))
    }
  }

  prove every y in top..frame.height {
    every x in 0..frame.width {
      tiler.layout.number(now, x, y - top)
        == if region.has(x, y) { tiler.due(x, y) } else { tiler.layout.number(before, x, y - top) }
    }
  }

  prove every r in 0..patch.height {
    every k in 0..64 {
      (x, y) = (region.place.left() + k, region.place.top() + r)
      if has_cell(region.cells, r, k) {
        tiler.layout.number(portion(before, from, to), x, r)
          == tiler.layout.number(first, x, y - top)
      }
    }
  } by {
    prove if has_cell(region.cells, r, k) {
      region.has(region.place.left() + k, region.place.top() + r)
        and frame.has(region.place.left() + k, region.place.top() + r)
    }
  }
}

spec fn is_job_done(
  now: [u16],
  before: [u16],
  tiler: Tiler,
  regions: [Region],
  band: Int,
  changed: [Region],
) -> Bool {
  opaque

  is_retiled(now, before, tiler, regions, band)
    and are_differences(changed, regions, before, tiler, band)
}

// The seams are in order, and each has the regions of earlier bands before it.
spec fn are_seams(seams: [Seam], regions: [Region]) -> Bool {
  every j, seam in seams {
    seam.region <= regions.size
      and (every i in 0..j {
        seams[i].region <= seam.region and seams[i].band <= seam.band
      })
      and every i, region in regions { (i < seam.region) == (region.place.band < seam.band) }
  }
}

// What one job did, in terms of the whole layer.
spec fn is_done_between(
  now: [u16],
  before: [u16],
  tiler: Tiler,
  regions: [Region],
  from: Seam,
  to: Seam,
  changed: [Region],
) -> Bool {
  opaque

  from.region <= to.region <= regions.size
    and are_differences(changed, regions[from.region..to.region], before, tiler, 0)
    and every y in from.band * patch.height
        ..min(to.band * patch.height, tiler.planes.frame.height) {
          every x in 0..tiler.planes.frame.width {
            is_cell_retiled(now, before, tiler, regions, 0, x, y)
          }
        }
}

proof fn job_is_done(
  now: [u16],
  before: [u16],
  tiler: Tiler,
  regions: [Region],
  seams: [Seam],
  i: Int,
  start: Int,
  end: Int,
  changed: [Region],
) {
  require tiler.is_ready(),
    are_in_order(regions, tiler.planes.frame),
    are_seams(seams, regions),
    0 <= i < seams.size - 1

  spec from = seams[i]
  spec to = seams[i + 1]
  spec size = band_halves(tiler.layout)
  spec own = regions[from.region..to.region]

  require now.size == before.size,
    start == min(from.band * size, now.size),
    end == min(to.band * size, now.size),
    0 <= start <= end
  require is_job_done(now[start..end], before[start..end], tiler, own, from.band, changed)

  claim is_done_between(now, before, tiler, regions, from, to, changed)

  top = from.band * patch.height
  prove every y in top..to.band * patch.height {
    every x in 0..tiler.layout.stride {
      tiler.layout.number(now, x, y) == tiler.layout.number(now[start..end], x, y - top)
        and tiler.layout.number(before, x, y) == tiler.layout.number(before[start..end], x, y - top)
    }
  }

  prove every y in top..to.band * patch.height {
    every x in 0..tiler.planes.frame.width {
      is_in_regions(regions, x, y) == is_in_regions(own, x, y)
    }
  }
}

proof fn jobs_cover_the_layer(
  now: [u16],
  before: [u16],
  tiler: Tiler,
  regions: [Region],
  seams: [Seam],
  jobs: [List<Region>],
  count: Int,
) {
  require 0 <= count < seams.size, count <= jobs.size, seams[0].band == 0
  require every i in 0..count {
    is_done_between(now, before, tiler, regions, seams[i], seams[i + 1], jobs[i])
  }

  decreases count
  claim every y in 0..min(seams[count].band * patch.height, tiler.planes.frame.height) {
    every x in 0..tiler.planes.frame.width { is_cell_retiled(now, before, tiler, regions, 0, x, y) }
  }

  if count > 0 {
    jobs_cover_the_layer(now, before, tiler, regions, seams, jobs, count - 1)
  }
}

// Orders positions as they're read.
spec fn key(x: Int, y: Int) -> Int { y * (1 << 32) + x }

spec data Cursor { key: Int }

// Where the band of one of the regions starts. After the last, that's past every map's end.
spec fn cursor(regions: [Region], i: Int) -> Int {
  key(0, if 0 <= i < regions.size { regions[i].place.top() } else { 1 << 40 })
}

// No band has regions on both sides of this position.
spec fn is_seam(regions: [Region], at: Int) -> Bool {
  at == 0
    or at == regions.size
    or (0 < at < regions.size and regions[at - 1].place.band != regions[at].place.band)
}

// The changes are the regions' cells from one key up to another, in order.
spec fn Layer.lists(
  self,
  changes: [Change],
  regions: [Region],
  all: [Choice?],
  from: Int,
  to: Int,
) -> Bool {
  opaque

  from <= to
    and are_in_reading_order(changes)
    and (every change in changes {
      from <= key(change.x, change.y) < to
        and is_in_regions(regions, change.x, change.y)
        and change.choice == @choice(all, change.x, change.y)
    })
    and every y: Side {
      every x: Side {
        if from <= key(x, y) < to and is_in_regions(regions, x, y) { has_change(changes, x, y) }
      }
    }
}

spec fn Layer.lists_all(
  self,
  changes: [Change],
  regions: [Region],
  all: [Choice?],
  frame: Frame,
) -> Bool {
  are_in_reading_order(changes)
    and (every change in changes {
      frame.has(change.x, change.y) and change.choice == @choice(all, change.x, change.y)
    })
    and every y in 0..frame.height {
      every x in 0..frame.width { has_change(changes, x, y) == is_in_regions(regions, x, y) }
    }
}

proof fn run_is_listed(
  run: [Change],
  layer: Layer,
  regions: [Region],
  all: [Choice?],
  left: Int,
  y: Int,
) {
  require left >= 0, left + run.size <= 1 << 32
  require every k, change in run {
    change.x == left + k
      and change.y == y
      and change.choice == layer.choice(all, left + k, y)
      and is_in_regions(regions, left + k, y)
  }

  claim layer.lists(run, regions, all, key(left, y), key(left + run.size, y))
}

proof fn lists_join(
  changes: [Change],
  cut: Int,
  layer: Layer,
  regions: [Region],
  all: [Choice?],
  from: Int,
  middle: Int,
  to: Int,
) {
  require 0 <= cut <= changes.size
  require layer.lists(changes[..cut], regions, all, from, middle),
    layer.lists(changes[cut..], regions, all, middle, to)
  claim layer.lists(changes, regions, all, from, to)
}

proof fn parts_join(
  changes: [Change],
  layer: Layer,
  regions: [Region],
  all: [Choice?],
  seams: [Seam],
  bounds: [Int],
  count: Int,
) {
  require 0 <= count < seams.size, seams.size == bounds.size, bounds[0] == 0
  require every j in 1..bounds.size { 0 <= bounds[j - 1] <= bounds[j] <= changes.size }
  require every j in 0..count {
    layer.lists(
      changes[bounds[j]..bounds[j + 1]],
      regions,
      all,
      cursor(regions, seams[j].region),
      cursor(regions, seams[j + 1].region),
    )
  }

  decreases count
  claim layer.lists(
    changes[..bounds[count]],
    regions,
    all,
    cursor(regions, seams[0].region),
    cursor(regions, seams[count].region),
  )

  if count > 0 {
    parts_join(changes, layer, regions, all, seams, bounds, count - 1)
  }
}

proof fn all_are_listed(
  changes: [Change],
  layer: Layer,
  regions: [Region],
  all: [Choice?],
  frame: Frame,
) {
  require are_in_order(regions, frame),
    layer.lists(changes, regions, all, cursor(regions, 0), cursor(regions, regions.size))
  claim layer.lists_all(changes, regions, all, frame)
}

proof fn differences_are_changes(
  changed: [Region],
  regions: [Region],
  now: [u16],
  before: [u16],
  tiler: Tiler,
) {
  spec frame = tiler.planes.frame

  require are_in_order(regions, frame),
    are_differences(changed, regions, before, tiler, 0),
    is_retiled(now, before, tiler, regions, 0)

  claim are_in_order(changed, frame)
  claim every y in 0..frame.height {
    every x in 0..frame.width {
      is_in_regions(changed, x, y)
        == (tiler.layout.number(now, x, y) != tiler.layout.number(before, x, y))
    }
  }

  prove every i, region in regions {
    every y in 0..frame.height {
      every x in 0..frame.width {
        changed[i].has(x, y)
          == (region.has(x, y) and tiler.layout.number(before, x, y) != tiler.due(x, y))
      }
    }
  }
}

// Where the cells start that come after region i - 1, in a band that begins with region `start`.
spec fn right_of(regions: [Region], start: Int, i: Int) -> Int {
  if 0 <= start < i <= regions.size { regions[i - 1].place.left() + patch.width } else { 0 }
}

proof fn cells_are_skipped(
  changes: [Change],
  layer: Layer,
  regions: [Region],
  all: [Choice?],
  from: Int,
  row: Int,
  left: Int,
  right: Int,
) {
  require layer.lists(changes, regions, all, from, key(left, row)), 0 <= left <= right <= 1 << 32
  require every x in left..right { not is_in_regions(regions, x, row) }
  claim layer.lists(changes, regions, all, from, key(right, row))
}

proof fn carry_clears_run(bits: u64, first: Int, size: Int) {
  require 0 < bits < 1 << patch.width,
    first == bits.trailing_zeros(),
    size == (~(bits >> first)).trailing_zeros()

  spec rest = bits & (bits +% (u64(1) << first))

  claim size > 0 and first + size < 64 by bits
  claim every k in 0..64 { has_bit(rest, k) == (k >= first + size and has_bit(bits, k)) } by bits
  claim every k in 0..64 {
    if k < first + size { has_bit(bits, k) == (k >= first) }
  } by bits
}
