// Every cell's tile, kept as the number of its choice.
//
// Reading a row is then only a lookup, and a stroke has something to compare its results with.
// Bands don't depend on each other, so a large job shares them out among the cores.

part proofs/layer

import masks
import parallel
import ./choices { Choice }
import ./matcher { Workspace }
import ./patch { Cells, has_cell }
import ./planes { Place, Side, patches_per_job }
import ./stroke { Region, are_in_order, is_in_regions }
import ./tiler { Layout, Tiler }

// A cell's new tile.
pub data Change { x: Side, y: Side, choice: Choice? }

pub type Layer { pub readonly layout: Layout, halves: List<u16> }

pub spec fn Layer.number(self, x: Int, y: Int) -> Int { @layout.number(@halves, x, y) }

// Every cell has the number that it ought to.
pub spec fn Layer.is_up_to_date(self, tiler: Tiler) -> Bool {
  every y in 0..tiler.planes.frame.height {
    every x in 0..tiler.planes.frame.width { @number(x, y) == tiler.due(x, y) }
  }
}

// This is 2 MB, so that cores seldom wait for each other on the same fresh huge page.
const numbers_per_job = 1 << 20

// Chooses every tile.
pub fn Layer.new(tiler: Tiler) -> Layer {
  proved require tiler.is_ready()
  claim result.layout == tiler.layout and result.is_up_to_date(tiler)

  (frame, layout) = (tiler.planes.frame, tiler.layout)
  var halves = List.filled(layout.row_size() * frame.height, u16(0))
  if halves.is_empty() { return Layer { layout, halves } }

  bands_per_job = numbers_per_job.ceil_div(layout.band_size())
  job_size = bands_per_job * layout.band_size()
  parallel.each_index(frame.bands().ceil_div(bands_per_job), job => {
    invariant every j in 0..job {
      are_tiled(
        portion(halves, j * job_size, (j + 1) * job_size),
        tiler,
        j * bands_per_job,
        bands_per_job,
      )
    }

    tile_bands(tiler, job * bands_per_job, bands_per_job, edit halves.chunk_up_to(job, job_size))
  })

  prove every y in 0..frame.height {
    every x in 0..frame.width { layout.number(halves, x, y) == tiler.due(x, y) }
  } by {
    job_is_tiled(halves, tiler, bands_per_job, x, y)
  }

  Layer { layout, halves }
}

// `bands` is the layer from `first_band` on. It has `count` bands, unless the map ends first.
fn tile_bands(tiler: Tiler, first_band: Side, count: Size, edit bands: [u16]) {
  proved require tiler.is_ready()
  claim are_tiled(bands, tiler, first_band, count)

  var space = tiler.matcher.workspace()
  for i in 0..min(count, tiler.planes.frame.bands() - first_band) {
    invariant space.is_clean(tiler.planes.terrain_count) and are_tiled(bands, tiler, first_band, i)

    spec before = bands
    tile_band(
      tiler,
      first_band + i,
      edit space,
      edit bands.chunk_up_to(i, tiler.layout.band_size()),
    )
    proof band_is_edited(tiler.layout, before, bands, i)
  }
}

inline fn tile_band(tiler: Tiler, number: Side, edit space: Workspace, edit band: [u16]) {
  spec frame = tiler.planes.frame

  proved require tiler.is_ready()
    and number < frame.bands()
    and space.is_clean(tiler.planes.terrain_count)
  claim space.is_clean(tiler.planes.terrain_count) and are_tiled(band, tiler, number, 1)

  for column in 0..tiler.planes.frame.columns() {
    invariant space.is_clean(tiler.planes.terrain_count)
    invariant every r in 0..min(patch.height, frame.height - number * patch.height) {
      every x in 0..min(column * patch.width, frame.width) {
        tiler.layout.number(band, x, r) == tiler.due(x, number * patch.height + r)
      }
    }

    tiler.tile(Place { column, band: number }, edit space, edit band)
  }
}

// Looks up the first `width` tiles of a row, and passes each to `put` with its position.
pub inline fn Layer.read_row(self, y: Side, width: Side, all: [Choice?], put: fn(Size, Choice?)) {
  start = y * @layout.row_size()
  numbers = @halves[start..start + width]
  var x = 0
  if not @layout.is_wide {
    // The loop is unrolled by hand, and the processor doesn't fetch far enough ahead by itself.
    while x + 8 <= width {
      numbers.prefetch(x + 512)
      for k in 0..8 { put(x + k, all[numbers[x + k]]) }
      x += 8
    }
  }

  for rest in x..width { put(rest, all[@layout.number_at(@halves, start + rest)]) }
}

// Chooses the regions' tiles again, and returns those that are now different, in reading order.
pub fn Layer.repaint(
  edit self,
  tiler: Tiler,
  regions: [Region],
  edit space: Workspace,
) -> List<Change> {
  proved require tiler.is_ready()
    and tiler.layout == @layout
    and space.is_clean(tiler.planes.terrain_count)
  proved require are_in_order(regions, tiler.planes.frame)
  claim @layout == old @layout and space.is_clean(tiler.planes.terrain_count)
  claim is_retiled(@halves, old @halves, tiler, regions, 0)

  all = tiler.choices.all[..]
  if regions.size < 2 * patches_per_job {
    changed = retile(tiler, regions, 0, edit space, edit @halves)
    var changes = blank_changes(cell_count(changed))
    @write_changes(changed, all, edit changes)
    return changes
  }

  changed = retile_on_cores(tiler, regions, edit @halves)
  jobs = changed.chunks_by(region => region.place.band)
  var bounds: List<Int> = [0]
  for i, job in jobs { bounds.push(bounds[i] + cell_count(job)) }
  var changes = blank_changes(bounds[jobs.size])
  parallel.parts(edit changes, bounds, (i, edit part) => @write_changes(jobs[i], all, edit part))
  changes
}

// Returns the cells that changed. `bands` is the layer from `first_band` on.
fn retile(
  tiler: Tiler,
  regions: [Region],
  first_band: Side,
  edit space: Workspace,
  edit bands: [u16],
) -> List<Region> {
  proved require tiler.is_ready()
    and space.is_clean(tiler.planes.terrain_count)
    and are_in_order(regions, tiler.planes.frame)
  claim space.is_clean(tiler.planes.terrain_count)
    and is_retiled(bands, old bands, tiler, regions, first_band)
  claim are_differences(result, regions, old bands, tiler, first_band)

  var changed = List<Region>()
  changed.reserve_exact(regions.size)
  for i, region in regions {
    invariant space.is_clean(tiler.planes.terrain_count)
      and is_retiled(bands, old bands, tiler, regions[..i], first_band)
    invariant are_differences(changed, regions[..i], old bands, tiler, first_band)

    spec before = bands
    number = region.place.band - first_band
    cells = tiler.retile(
      region.place,
      region.cells,
      edit space,
      edit bands.chunk_up_to(number, tiler.layout.band_size()),
    )
    proof region_is_retiled(bands, before, old bands, tiler, regions, i, first_band, cells)
    changed.push(Region { ..region, cells })
  }

  changed
}

// Does the same for the whole layer, with a job for each band that has a region.
fn retile_on_cores(tiler: Tiler, regions: [Region], edit halves: [u16]) -> List<Region> {
  proved require tiler.is_ready() and are_in_order(regions, tiler.planes.frame)
  claim is_retiled(halves, old halves, tiler, regions, 0)
    and are_differences(result, regions, old halves, tiler, 0)

  var jobs = List.filled(tiler.planes.frame.bands(), List<Region>())
  firsts = band_starts(regions, jobs.size)
  size = tiler.layout.band_size()
  parallel.each_index(jobs.size, band => {
    invariant every at in band * size..halves.size { halves[at] == (old halves)[at] }
    invariant every b in 0..band {
      is_band_done(
        portion(halves, b * size, (b + 1) * size),
        portion(old halves, b * size, (b + 1) * size),
        tiler,
        regions[firsts[b]..firsts[b + 1]],
        b,
        jobs[b],
      )
    }

    jobs[band] = retile_band(
      tiler,
      regions[firsts[band]..firsts[band + 1]],
      band,
      edit halves.chunk_up_to(band, size),
    )
  })

  var changed = List<Region>()
  changed.reserve_exact(regions.size)
  for band, job in jobs {
    invariant are_differences(changed, regions[..firsts[band]], old halves, tiler, 0)

    proof band_has_differences(
      job,
      regions[firsts[band]..firsts[band + 1]],
      old halves,
      tiler,
      band,
    )
    changed.extend(job)
  }

  prove every y in 0..tiler.planes.frame.height {
    every x in 0..tiler.planes.frame.width {
      is_cell_retiled(halves, old halves, tiler, regions, 0, x, y)
    }
  } by {
    cell_is_retiled(halves, old halves, tiler, regions, firsts, x, y)
  }

  changed
}

fn retile_band(tiler: Tiler, regions: [Region], number: Side, edit band: [u16]) -> List<Region> {
  proved require tiler.is_ready() and are_in_order(regions, tiler.planes.frame)
  claim is_band_done(band, old band, tiler, regions, number, result)

  if regions.is_empty() { return [] }
  var space = tiler.matcher.workspace()
  retile(tiler, regions, number, edit space, edit band)
}

// Returns where each band's regions start, and then where the last one's end.
fn band_starts(regions: [Region], bands: Side) -> List<Size> {
  proved require every j in 0..regions.size {
    regions[j].place.band < bands
      and every i in 0..j { regions[i].place.band <= regions[j].place.band }
  }

  claim result.size == bands + 1 and are_band_starts(result, regions)
  claim result[0] == 0 and result[bands] == regions.size

  var starts = List<Size>(), next = 0
  starts.reserve_exact(bands + 1)
  for band in 0..bands + 1 {
    invariant starts.size == band and are_band_starts(starts, regions) and 0 <= next <= regions.size
    invariant (band == 0 or starts[band - 1] == next)
      and every i in 0..next { regions[i].place.band < band }

    while next < regions.size and regions[next].place.band < band {
      invariant 0 <= next <= regions.size and (band == 0 or starts[band - 1] <= next)
      invariant every i in 0..next { regions[i].place.band < band }

      next += 1
    }

    starts.push(next)
  }

  starts
}

simd fn cell_count(regions: [Region]) -> Size {
  regions.sum(region => region.cells.sum(row => row.count_ones()))
}

fn blank_changes(count: Size) -> List<Change> {
  List.filled(count, Change { x: 0, y: 0, choice: none })
}

// Writes a change for each of the regions' cells, in reading order.
simd fn Layer.write_changes(self, regions: [Region], all: [Choice?], edit changes: [Change]) {
  var done = 0
  for band in regions.chunks_by(region => region.place.band) {
    for r in 0..patch.height {
      for region in band {
        // Changes come in runs, which take fewer instructions than a bit at a time.
        var left = region.cells[r]
        while left != 0 {
          first = masks.first_set_bit(left)
          end = done + (~(left >> first)).trailing_zeros()
          (x, y) = (region.place.left() + first, region.place.top() + r)
          @write_run(x, y, all, edit changes[done..end])
          done = end

          // The carry ripples through the run, and clears it.
          left &= left + (u64(1) << first)
        }
      }
    }
  }
}

// Writes a change for each cell from `left` on.
inline fn Layer.write_run(self, left: Side, y: Side, all: [Choice?], edit changes: [Change]) {
  start = y * @layout.row_size() + left
  numbers = @halves[start..start + changes.size]
  for k, edit change in changes {
    change.x = left + k
    change.y = y
    change.choice =
      all[if @layout.is_wide { @layout.number_at(@halves, start + k) } else { numbers[k] }]
  }
}
