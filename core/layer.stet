// Every cell's tile, kept as the number of its choice.
//
// Reading a row is then only a lookup, and a stroke has something to compare its results with.
// Bands don't depend on each other, so a large job shares them out among the cores.

part proofs/layer

import masks
import parallel
import ./choices { Choice, Choices }
import ./matcher { Matcher, Workspace }
import ./patch { Cells, has_cell }
import ./planes { Frame, Place, Planes, Side, patches_per_job }
import ./stroke { Region, are_in_order, is_in_regions }
import ./tiler { Layout, Tiler }

// A cell's new tile.
pub data Change { x: Side, y: Side, choice: Choice? }

pub type Layer { pub readonly layout: Layout, halves: List<u16> }

pub spec fn Layer.number(self, x: Int, y: Int) -> Int { @layout.number(@halves, x, y) }

pub spec fn Layer.choice(self, all: [Choice?], x: Int, y: Int) -> Choice? {
  number = @number(x, y)
  if 0 <= number < all.size { all[number] } else { none }
}

// No cell is listed twice, and they're in reading order.
pub spec fn are_in_reading_order(changes: [Change]) -> Bool {
  every j in 0..changes.size {
    every i in 0..j {
      changes[i].y < changes[j].y or (changes[i].y == changes[j].y and changes[i].x < changes[j].x)
    }
  }
}

pub spec fn has_change(changes: [Change], x: Int, y: Int) -> Bool {
  any change in changes { change.x == x and change.y == y }
}

// Every cell has the number that it ought to.
pub spec fn Layer.is_up_to_date(self, tiler: Tiler) -> Bool {
  every y in 0..tiler.planes.frame.height {
    every x in 0..tiler.planes.frame.width { @number(x, y) == tiler.due(x, y) }
  }
}

// This is 2 MB, so that cores seldom wait for each other on the same fresh huge page.
const numbers_per_job = 1 << 20

// Chooses every tile.
pub fn Layer.new(planes: Planes, matcher: Matcher, choices: Choices) -> Layer {
  proved require matcher.suits(planes)
  claim result.layout.suits(planes.frame)
  claim result.is_up_to_date(Tiler { planes, matcher, choices, layout: result.layout })

  (frame, layout) = (planes.frame, Layout(planes.frame, choices))
  tiler = Tiler { planes, matcher, choices, layout }
  var halves = List.filled(layout.row_size() * frame.height, u16(0))
  if halves.is_empty() { return Layer { layout, halves } }

  bands_per_job = numbers_per_job.ceil_div(layout.band_size())
  job_size = bands_per_job * layout.band_size()
  parallel.each_index(frame.bands().ceil_div(bands_per_job), job => {
    invariant every j in 0..job {
      are_tiled(
        portion(halves, j * job_size, (j + 1) * job_size),
        tiler,
        j * bands_per_job,
        bands_per_job,
      )
    }

    tile_bands(tiler, job * bands_per_job, bands_per_job, edit halves.chunk_up_to(job, job_size))
  })

  prove every y in 0..frame.height {
    every x in 0..frame.width { layout.number(halves, x, y) == tiler.due(x, y) }
  } by {
    job_is_tiled(halves, tiler, bands_per_job, x, y)
  }

  Layer { layout, halves }
}

// `bands` is the layer from `first_band` on. It has `count` bands, unless the map ends first.
fn tile_bands(tiler: Tiler, first_band: Side, count: Size, edit bands: [u16]) {
  proved require tiler.is_ready()
  claim are_tiled(bands, tiler, first_band, count)

  var space = tiler.matcher.workspace()
  for i in 0..min(count, tiler.planes.frame.bands() - first_band) {
    invariant space.is_clean(tiler.planes.terrain_count) and are_tiled(bands, tiler, first_band, i)

    spec before = bands
    tile_band(
      tiler,
      first_band + i,
      edit space,
      edit bands.chunk_up_to(i, tiler.layout.band_size()),
    )
    proof band_is_edited(tiler.layout, before, bands, i)
  }
}

inline fn tile_band(tiler: Tiler, number: Side, edit space: Workspace, edit band: [u16]) {
  spec frame = tiler.planes.frame

  proved require tiler.is_ready()
    and number < frame.bands()
    and space.is_clean(tiler.planes.terrain_count)
  claim space.is_clean(tiler.planes.terrain_count) and are_tiled(band, tiler, number, 1)

  for column in 0..tiler.planes.frame.columns() {
    invariant every r in 0..min(patch.height, frame.height - number * patch.height) {
      every x in 0..min(column * patch.width, frame.width) {
        tiler.layout.number(band, x, r) == tiler.due(x, number * patch.height + r)
      }
    }

    tiler.tile(Place { column, band: number }, edit space, edit band)
  }
}

// Looks up the first `width` tiles of a row, and passes each to `put` with its position.
pub inline fn Layer.read_row(self, y: Side, width: Side, all: [Choice?], put: fn(Int, Choice?)) {
  start = y * @layout.row_size()
  numbers = @halves[start..start + width]
  var x = 0
  if not @layout.is_wide {
    // The loop is unrolled by hand, and the processor doesn't fetch far enough ahead by itself.
    while x + 8 <= width {
      numbers.prefetch(x + 512)
      for k in 0..8 { put(x + k, all[numbers[x + k]]) }
      x += 8
    }
  }

  for rest in x..width { put(rest, all[@layout.number_at(@halves, start + rest)]) }
}

// Chooses the regions' tiles again, and returns those that are now different, in reading order.
pub fn Layer.repaint(
  edit self,
  tiler: Tiler,
  regions: [Region],
  edit space: Workspace,
) -> List<Change> {
  spec frame = tiler.planes.frame

  proved require tiler.is_ready()
    and tiler.layout == @layout
    and space.is_clean(tiler.planes.terrain_count)
  proved require are_in_order(regions, tiler.planes.frame)
  claim @layout == old @layout and space.is_clean(tiler.planes.terrain_count)
  claim every y in 0..frame.height {
    every x in 0..frame.width {
      @number(x, y)
          == (if is_in_regions(regions, x, y) { tiler.due(x, y) } else { (old self).number(x, y) })
        and has_change(result, x, y) == (@number(x, y) != (old self).number(x, y))
    }
  }

  claim are_in_reading_order(result)
  claim every change in result {
    frame.has(change.x, change.y)
      and change.choice == @choice(tiler.choices.all, change.x, change.y)
  }

  is_small = regions.size < 2 * patches_per_job
  changed = if is_small {
    retile(tiler, regions, 0, edit space, edit @halves)
  } else {
    retile_on_cores(tiler, regions, edit @halves)
  }

  proof differences_are_changes(changed, regions, @halves, old @halves, tiler)
  if not is_small {
    return @list_changes_on_cores(changed, tiler.choices.all, tiler.planes.frame)
  }

  var changes = blank_changes(cell_count(changed))
  @write_changes(
    changed,
    0,
    changed.size,
    tiler.choices.all,
    edit changes,
    proof_only(tiler.planes.frame),
  )
  proof all_are_listed(changes, self, changed, tiler.choices.all, tiler.planes.frame)
  changes
}

// Returns the cells that changed. `bands` is the layer from `first_band` on.
fn retile(
  tiler: Tiler,
  regions: [Region],
  first_band: Side,
  edit space: Workspace,
  edit bands: [u16],
) -> List<Region> {
  proved require tiler.is_ready()
    and space.is_clean(tiler.planes.terrain_count)
    and are_in_order(regions, tiler.planes.frame)
  claim space.is_clean(tiler.planes.terrain_count)
    and is_retiled(bands, old bands, tiler, regions, first_band)
  claim are_differences(result, regions, old bands, tiler, first_band)

  var changed = List<Region>()
  changed.reserve_exact(regions.size)
  for i, region in regions {
    invariant are_differences(changed, regions[..i], old bands, tiler, first_band)

    spec before = bands
    number = region.place.band - first_band
    cells = tiler.retile(
      region.place,
      region.cells,
      edit space,
      edit bands.chunk_up_to(number, tiler.layout.band_size()),
    )
    proof region_is_retiled(bands, before, old bands, tiler, regions, i, first_band, cells)
    changed.push(Region { ..region, cells })
  }

  changed
}

// Does the same for the whole layer, with a job for each band that has a region.
fn retile_on_cores(tiler: Tiler, regions: [Region], edit halves: [u16]) -> List<Region> {
  proved require tiler.is_ready() and are_in_order(regions, tiler.planes.frame)
  claim is_retiled(halves, old halves, tiler, regions, 0)
    and are_differences(result, regions, old halves, tiler, 0)

  spec before = halves
  seams = seams_of(regions, tiler.planes.frame.bands())
  size = tiler.layout.band_size()
  bounds = seams.map(seam => min(seam.band * size, halves.size))
  prove every j in 0..seams.size {
    every i in 0..j { 0 <= bounds[i] <= bounds[j] <= halves.size }
  }

  jobs = parallel.map_parts(edit halves, bounds, (i, edit bands) => {
    retile_job(tiler, regions[seams[i].region..seams[i + 1].region], seams[i].band, edit bands)
  })

  prove every i in 0..seams.size - 1 {
    is_job_done(
      halves[bounds[i]..bounds[i + 1]],
      before[bounds[i]..bounds[i + 1]],
      tiler,
      regions[seams[i].region..seams[i + 1].region],
      seams[i].band,
      jobs[i],
    )
  }

  prove every i in 0..seams.size - 1 {
    is_done_between(halves, before, tiler, regions, seams[i], seams[i + 1], jobs[i])
  } by {
    job_is_done(halves, before, tiler, regions, seams, i, bounds[i], bounds[i + 1], jobs[i])
  }

  var changed = List<Region>()
  changed.reserve_exact(regions.size)
  for i, job in jobs {
    invariant are_differences(changed, regions[..seams[i].region], before, tiler, 0)

    changed.extend(job)
  }

  proof jobs_cover_the_layer(halves, before, tiler, regions, seams, jobs, seams.size - 1)
  changed
}

fn retile_job(
  tiler: Tiler,
  regions: [Region],
  first_band: Side,
  edit bands: [u16],
) -> List<Region> {
  proved require tiler.is_ready() and are_in_order(regions, tiler.planes.frame)
  claim is_job_done(bands, old bands, tiler, regions, first_band, result)

  var space = tiler.matcher.workspace()
  retile(tiler, regions, first_band, edit space, edit bands)
}

// Where one job ends and the next starts, among the regions and among the bands.
data Seam { region: Size, band: Side }

// Cuts a map into jobs that have one band's regions each. The map's ends count as seams.
fn seams_of(regions: [Region], bands: Side) -> List<Seam> {
  proved require every j in 0..regions.size {
    regions[j].place.band < bands
      and every i in 0..j { regions[i].place.band <= regions[j].place.band }
  }

  claim result.size >= 2 and are_seams(result, regions)
  claim result[0] == Seam { region: 0, band: 0 }
    and result[result.size - 1] == Seam { region: regions.size, band: bands }

  var seams: List<Seam> = [Seam { region: 0, band: 0 }]
  for i, region in regions {
    invariant every seam in seams {
      seam.region <= i
        and seam.band <= bands
        and (i == 0 and seam.band == 0 or i > 0 and seam.band <= regions[i - 1].place.band)
    }

    if i > 0 and regions[i - 1].place.band != region.place.band {
      seams.push(Seam { region: i, band: region.place.band })
    }
  }

  seams + [Seam { region: regions.size, band: bands }]
}

simd fn cell_count(regions: [Region]) -> Size {
  regions.sum(region => region.cells.sum(row => row.count_ones()))
}

fn blank_changes(count: Size) -> List<Change> {
  List.filled(count, Change { x: 0, y: 0, choice: none })
}

// Returns a change for each of the regions' cells, with a job for each band.
fn Layer.list_changes_on_cores(
  self,
  regions: [Region],
  all: [Choice?],
  frame: Frame,
) -> List<Change> {
  proved require are_in_order(regions, frame)
  claim @lists_all(result, regions, all, frame)

  seams = seams_of(regions, frame.bands())
  var bounds: List<Int> = [0]
  for i in 0..seams.size - 1 {
    invariant every j in 0..bounds.size {
      every k in 0..j { 0 <= bounds[k] <= bounds[j] }
    }

    bounds.push(bounds[i] + cell_count(regions[seams[i].region..seams[i + 1].region]))
  }

  var changes = blank_changes(bounds[seams.size - 1])
  known_frame: ProofOnly<Frame> = proof_only(frame)
  parallel.parts(edit changes, bounds, (i, edit part) => {
    @write_changes(regions, seams[i].region, seams[i + 1].region, all, edit part, known_frame)
  })

  proof parts_join(changes, self, regions, all, seams, bounds, bounds.size - 1)
  proof all_are_listed(changes, self, regions, all, frame)
  changes
}

// Returns where the regions of one band end.
inline fn end_of_band(regions: [Region], start: Size) -> Size {
  require start < regions.size
  claim start < result <= regions.size and is_seam(regions, result)
  claim every i in start..result { regions[i].place.band == regions[start].place.band }

  var end = start + 1
  while end < regions.size and regions[end].place.band == regions[start].place.band { end += 1 }
  end
}

// Writes a change for each cell of the regions from `first` up to `last`, in reading order. There
// has to be just enough room.
simd fn Layer.write_changes(
  self,
  regions: [Region],
  first: Size,
  last: Size,
  all: [Choice?],
  edit changes: [Change],
  frame: ProofOnly<Frame>,
) {
  spec from = cursor(regions, first)

  proved require are_in_order(regions, frame)
    and first <= last
    and is_seam(regions, first)
    and is_seam(regions, last)
  claim @lists(changes, regions, all, from, cursor(regions, last))

  var done = 0, start = first
  while start < last {
    invariant first <= start <= last and is_seam(regions, start) and 0 <= done <= changes.size
    invariant @lists(changes[..done], regions, all, from, cursor(regions, start))

    end = end_of_band(regions, start)
    spec top = regions[start].place.top()
    for r in 0..patch.height {
      invariant 0 <= done <= changes.size
        and @lists(changes[..done], regions, all, from, key(0, top + r))

      done = @write_row_of_changes(
        regions,
        start,
        end,
        r,
        all,
        edit changes,
        done,
        frame,
        proof_only(Cursor { key: from }),
      )
    }

    start = end
  }

  if done != changes.size { panic("the changes were counted first") }
}

// Carries on after the first `count` changes, with row r of one band. Returns the new count.
inline fn Layer.write_row_of_changes(
  self,
  regions: [Region],
  start: Size,
  end: Size,
  r: Size,
  all: [Choice?],
  edit changes: [Change],
  count: Size,
  frame: ProofOnly<Frame>,
  from: ProofOnly<Cursor>,
) -> Size {
  proved require are_in_order(regions, frame) and start < end <= regions.size and r < patch.height
  proved require every i, region in regions {
    (start <= i < end) == (region.place.band == regions[start].place.band)
  }

  proved require count <= changes.size
    and @lists(changes[..count], regions, all, from.key, key(0, regions[start].place.top() + r))
  claim result <= changes.size
    and @lists(
      changes[..result],
      regions,
      all,
      from.key,
      key(0, regions[start].place.top() + r + 1),
    )

  spec y = regions[start].place.top() + r
  var done = count
  for i in start..end {
    region = regions[i]
    proof cells_are_skipped(
      changes[..done],
      self,
      regions,
      all,
      from.key,
      y,
      right_of(regions, start, i),
      region.place.left(),
    )

    done = @write_runs(
      region.cells[r],
      region.place.left(),
      region.place.top() + r,
      all,
      edit changes,
      done,
      proof_only(regions),
      from,
    )
  }

  proof cells_are_skipped(
    changes[..done],
    self,
    regions,
    all,
    from.key,
    y,
    right_of(regions, start, end),
    1 << 32,
  )
  done
}

// Does the same for one patch's part of a row. Changes come in runs, which take fewer instructions
// than a bit at a time.
inline fn Layer.write_runs(
  self,
  cells: u64,
  left: Side,
  y: Size,
  all: [Choice?],
  edit changes: [Change],
  count: Size,
  regions: ProofOnly<List<Region>>,
  from: ProofOnly<Cursor>,
) -> Size {
  proved require every k in 0..64 {
    has_bit(cells, k) == (k < patch.width and is_in_regions(regions, left + k, y))
  }

  proved require count <= changes.size
    and @lists(changes[..count], regions, all, from.key, key(left, y))
  claim result <= changes.size
    and @lists(changes[..result], regions, all, from.key, key(left + patch.width, y))

  var rest = cells, done = count
  spec var passed = 0
  while rest != 0 {
    invariant 0 <= passed <= patch.width
      and every k in 0..64 { has_bit(rest, k) == (k >= passed and has_bit(cells, k)) }
    invariant done <= changes.size
      and @lists(changes[..done], regions, all, from.key, key(left + passed, y))

    (first, size) = take_run(edit rest)

    proof cells_are_skipped(
      changes[..done],
      self,
      regions,
      all,
      from.key,
      y,
      left + passed,
      left + first,
    )
    @write_run(left + first, y, all, edit changes[done..done + size])
    proof run_is_listed(changes[done..done + size], self, regions, all, left + first, y)
    proof lists_join(
      changes[..done + size],
      done,
      self,
      regions,
      all,
      from.key,
      key(left + first, y),
      key(left + first + size, y),
    )
    spec passed = first + size
    done += size
  }

  proof cells_are_skipped(
    changes[..done],
    self,
    regions,
    all,
    from.key,
    y,
    left + passed,
    left + patch.width,
  )
  done
}

// Clears the lowest run of set bits, and returns where it starts and how long it is.
inline fn take_run(edit bits: u64) -> (Size, Size) {
  proved require 0 < bits < 1 << patch.width
  claim result.1 > 0 and result.0 + result.1 < 64
  claim every k in 0..64 {
    has_bit(old bits, k) == (result.0 <= k < result.0 + result.1 or has_bit(bits, k))
      and (k >= result.0 + result.1 or not has_bit(bits, k))
  }

  first = masks.first_set_bit(bits)
  size = (~(bits >> first)).trailing_zeros()

  proof carry_clears_run(bits, first, size)

  // The carry ripples through the run, and clears it.
  bits &= bits + (u64(1) << first)
  (first, size)
}

// Writes a change for each cell from `left` on.
inline fn Layer.write_run(self, left: Side, y: Side, all: [Choice?], edit changes: [Change]) {
  claim every k, change in changes {
    change.x == left + k and change.y == y and change.choice == @choice(all, left + k, y)
  }

  start = y * @layout.row_size() + left
  numbers = @halves[start..start + changes.size]
  for k, edit change in changes {
    change.x = left + k
    change.y = y
    change.choice =
      all[if @layout.is_wide { @layout.number_at(@halves, start + k) } else { numbers[k] }]
  }
}
