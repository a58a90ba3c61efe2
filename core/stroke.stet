// Paints a stroke into the planes, and finds the cells whose tiles it might change.

import ./brush { Dab }
import ./patch { Cells, Padded, margin }
import ./planes { Frame, Place, Planes }

// Some cells of one patch.
pub data Region { place: Place, cells: Cells }

// A dab that comes near a patch. Patches are numbered in reading order.
data Touch { patch: Size, dab: Size }

// Fetching for more touches than this would push the first ones out of the cache again.
const max_prefetched = 256

// Returns at least the cells that are within `reach` of one whose terrain changed, with the patches
// in reading order.
pub simd fn paint(edit planes: Planes, stroke: [Dab], reach: Size) -> List<Region> {
  frame = planes.frame
  touched = touches(frame, stroke, max(reach, margin))

  // A short stroke's patches are seldom in the cache, so they're all asked for at once.
  for i, touch in touched.first_items(max_prefetched) {
    if i == 0 or touched[i - 1].patch != touch.patch { planes.prefetch(touch.patch) }
  }

  var regions = List<Region>(), next = 0
  while next < touched.size {
    number = touched[next].patch
    place = Place { column: number % frame.columns(), band: number / frame.columns() }
    var altered: Padded = [0; patch.padded_height]
    while next < touched.size and touched[next].patch == number {
      // A drag's dabs have one terrain and mostly overlap, so they're filled together.
      terrain = stroke[touched[next].dab].terrain
      var covered: Padded = [0; patch.padded_height]
      while touched.get(next) is some(touch)
          and touch.patch == number
          and stroke[touch.dab].terrain == terrain {
        stroke[touch.dab].cover(frame, place, edit covered)
        next += 1
      }

      planes.patch_at(place).fill(covered, terrain, edit altered)
    }

    var cells = frame.cells_on_map(place)
    if reach <= margin { cells = patch.both(cells, patch.cells_near(altered, reach)) }
    if patch.has_any(cells) { regions.push(Region { place, cells }) }
  }

  regions
}

// Lists them by patch, and then in the stroke's order. The work follows the stroke itself, so a
// long diagonal one doesn't cost its whole bounding box.
fn touches(frame: Frame, stroke: [Dab], reach: Size) -> List<Touch> {
  var touched = List<Touch>()
  for i, dab in stroke {
    box = dab.bounds(frame.width, frame.height) else continue
    first = max(box.left - reach, 0) / patch.width
    end = min(box.right + reach, frame.width).ceil_div(patch.width)
    for band in max(box.top - reach, 0) / patch.height
        ..min(box.bottom + reach, frame.height).ceil_div(patch.height) {
      for column in first..end {
        touched.push(Touch { patch: band * frame.columns() + column, dab: i })
      }
    }
  }

  touched.sort_by_int(touch => touch.patch)
  touched
}
