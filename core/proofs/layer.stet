// Why working on one band at a time does the right thing to the whole layer.

part of layer

// As much of a range as the list has.
spec fn portion(halves: [u16], from: Int, to: Int) -> [u16] {
  if 0 <= from <= to and from <= halves.size { halves[from..min(to, halves.size)] } else { [] }
}

spec fn are_tiled(bands: [u16], tiler: Tiler, first_band: Int, count: Int) -> Bool {
  opaque

  top = first_band * patch.height
  every r in 0..min(count * patch.height, tiler.planes.frame.height - top) {
    every x in 0..tiler.planes.frame.width {
      tiler.layout.number(bands, x, r) == tiler.due(x, top + r)
    }
  }
}

spec fn band_halves(layout: Layout) -> Int {
  layout.stride * (if layout.is_wide { 2 } else { 1 }) * patch.height
}

// A cell has the same number in a slice of whole bands as in the layer.
proof fn number_in_part(
  layout: Layout,
  halves: [u16],
  first_band: Int,
  end_band: Int,
  x: Int,
  y: Int,
) {
  spec size = band_halves(layout)

  require 0 <= first_band,
    first_band * patch.height <= y < end_band * patch.height,
    0 <= x < layout.stride

  claim layout.number(halves, x, y) == layout.number(
    portion(halves, first_band * size, end_band * size),
    x,
    y - first_band * patch.height,
  )

  row = size / patch.height
  prove first_band * size <= y * row and y * row + row <= end_band * size
  unfold layout.number(halves, x, y)
  unfold layout.number(
    portion(halves, first_band * size, end_band * size),
    x,
    y - first_band * patch.height,
  )
}

// Editing one band leaves the other rows' numbers alone.
proof fn band_is_edited(layout: Layout, before: [u16], now: [u16], band: Int) {
  spec from = band * band_halves(layout)
  spec to = (band + 1) * band_halves(layout)

  require band >= 0,
    now.size == before.size,
    every at in 0..now.size { from <= at < to or now[at] == before[at] }

  claim every y in 0..1 << 32 {
    every x in 0..layout.stride {
      if y / patch.height == band {
        layout.number(now, x, y) == layout.number(portion(now, from, to), x, y % patch.height)
          and layout.number(before, x, y)
            == layout.number(portion(before, from, to), x, y % patch.height)
      } else {
        layout.number(now, x, y) == layout.number(before, x, y)
      }
    }
  } by {
    own = y / patch.height
    number_in_part(layout, now, own, own + 1, x, y)
    number_in_part(layout, before, own, own + 1, x, y)
    size = band_halves(layout)
    prove own == band
      or portion(now, own * size, (own + 1) * size) == portion(before, own * size, (own + 1) * size)
  }
}

proof fn job_is_tiled(halves: [u16], tiler: Tiler, bands_per_job: Int, x: Int, y: Int) {
  spec job_size = bands_per_job * band_halves(tiler.layout)

  require bands_per_job > 0, tiler.is_ready(), tiler.planes.frame.has(x, y)
  require every j in 0..tiler.planes.frame.bands().ceil_div(bands_per_job) {
    are_tiled(
      portion(halves, j * job_size, (j + 1) * job_size),
      tiler,
      j * bands_per_job,
      bands_per_job,
    )
  }

  claim tiler.layout.number(halves, x, y) == tiler.due(x, y)

  job = y / patch.height / bands_per_job
  prove are_tiled(
    portion(halves, job * job_size, (job + 1) * job_size),
    tiler,
    job * bands_per_job,
    bands_per_job,
  )
  number_in_part(tiler.layout, halves, job * bands_per_job, (job + 1) * bands_per_job, x, y)
}
