// Every cell's tile, kept as the number of its choice.
//
// Reading a row is then only a lookup, and a stroke has something to compare its results with.
// Bands don't depend on each other, so a large job shares them out among the cores.

import masks
import parallel
import ./choices { Choice }
import ./matcher { Workspace }
import ./patch
import ./planes { Place, Side, patches_per_job }
import ./stroke { Region }
import ./tiler { Layout, Tiler }

// A cell's new tile.
pub data Change { x: Side, y: Side, choice: Choice? }

pub type Layer { pub readonly layout: Layout, halves: List<u16> }

// This is 2 MB, so that cores seldom wait for each other on the same fresh huge page.
const numbers_per_job = 1 << 20

// Chooses every tile.
pub fn Layer.new(tiler: Tiler) -> Layer {
  (frame, layout) = (tiler.planes.frame, tiler.layout)
  var halves = List.filled(layout.row_size() * frame.height, u16(0))
  if halves.is_empty() { return Layer { layout, halves } }

  band_size = layout.band_size()
  halves.parallel_chunks(numbers_per_job.round_up(band_size), (start, edit bands) => {
    var space = tiler.matcher.workspace()
    for i in 0..bands.size.ceil_div(band_size) {
      edit band = bands.chunk_up_to(i, band_size)
      for column in 0..frame.columns() {
        place = Place { column, band: start / band_size + i }
        tiler.tile(place, edit space, edit band)
      }
    }
  })

  Layer { layout, halves }
}

// Looks up the first `width` tiles of a row, and passes each to `put` with its position.
pub inline fn Layer.read_row(self, y: Side, width: Side, all: [Choice?], put: fn(Size, Choice?)) {
  start = y * @layout.row_size()
  numbers = @halves[start..start + width]
  var x = 0
  if not @layout.is_wide {
    // The loop is unrolled by hand, and the processor doesn't fetch far enough ahead by itself.
    while x + 8 <= width {
      numbers.prefetch(x + 512)
      for k in 0..8 { put(x + k, all[numbers[x + k]]) }
      x += 8
    }
  }

  for rest in x..width { put(rest, all[@layout.number_at(@halves, start + rest)]) }
}

// Chooses the regions' tiles again, and returns those that are now different, in reading order.
pub fn Layer.repaint(
  edit self,
  tiler: Tiler,
  regions: [Region],
  edit space: Workspace,
) -> List<Change> {
  (all, band_size) = (tiler.choices.all[..], @layout.band_size())
  if regions.size < 2 * patches_per_job {
    changed = retile(tiler, regions, 0, edit space, edit @halves)
    var changes = blank_changes(cell_count(changed))
    @write_changes(changed, all, edit changes)
    return changes
  }

  jobs = regions.chunks_by(region => region.place.band)
  starts = jobs.map(job => job[0].place.band * band_size) + [@halves.size]
  changed = parallel.map_parts(edit @halves, starts, (i, edit bands) => {
    var own_space = tiler.matcher.workspace()
    retile(tiler, jobs[i], jobs[i][0].place.band, edit own_space, edit bands)
  })

  var bounds: List<Int> = [0]
  for i, job in changed { bounds.push(bounds[i] + cell_count(job)) }
  var changes = blank_changes(bounds[changed.size])
  parallel.parts(edit changes, bounds, (i, edit part) => @write_changes(changed[i], all, edit part))
  changes
}

// Returns the cells that changed. `bands` is the layer from `first_band` on.
fn retile(
  tiler: Tiler,
  regions: [Region],
  first_band: Side,
  edit space: Workspace,
  edit bands: [u16],
) -> List<Region> {
  regions.map(region => {
    edit band = bands.chunk_up_to(region.place.band - first_band, tiler.layout.band_size())
    Region { ..region, cells: tiler.retile(region.place, region.cells, edit space, edit band) }
  })
}

simd fn cell_count(regions: [Region]) -> Size {
  regions.sum(region => region.cells.sum(row => row.count_ones()))
}

fn blank_changes(count: Size) -> List<Change> {
  List.filled(count, Change { x: 0, y: 0, choice: none })
}

// Writes a change for each of the regions' cells, in reading order.
simd fn Layer.write_changes(self, regions: [Region], all: [Choice?], edit changes: [Change]) {
  var done = 0
  for band in regions.chunks_by(region => region.place.band) {
    for r in 0..patch.height {
      for region in band {
        // Changes come in runs, which take fewer instructions than a bit at a time.
        var left = region.cells[r]
        while left != 0 {
          first = masks.first_set_bit(left)
          end = done + (~(left >> first)).trailing_zeros()
          (x, y) = (region.place.left() + first, region.place.top() + r)
          @write_run(x, y, all, edit changes[done..end])
          done = end

          // The carry ripples through the run, and clears it.
          left &= left + (u64(1) << first)
        }
      }
    }
  }
}

// Writes a change for each cell from `left` on.
inline fn Layer.write_run(self, left: Side, y: Side, all: [Choice?], edit changes: [Change]) {
  start = y * @layout.row_size() + left
  numbers = @halves[start..start + changes.size]
  for k, edit change in changes {
    change.x = left + k
    change.y = y
    change.choice =
      all[if @layout.is_wide { @layout.number_at(@halves, start + k) } else { numbers[k] }]
  }
}
