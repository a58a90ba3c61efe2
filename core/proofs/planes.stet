// Why the planes hold the cells that they were built from, margins and all.

part of planes

// Each patch has its own number in reading order.
pub proof fn patch_number(frame: Frame, column: Int, band: Int) {
  spec number = band * frame.columns() + column

  require 0 <= column < frame.columns(), 0 <= band < frame.bands()

  claim 0 <= number < frame.bands() * frame.columns()
  claim number % frame.columns() == column and number / frame.columns() == band
}

// Two positions look the same if they're both on the map or both off it, with the same nearest
// cell.
pub proof fn same_sights(planes: Planes, x: Int, y: Int, u: Int, v: Int) {
  spec frame = planes.frame

  require frame.has(x, y) == frame.has(u, v)
  require nearest(x, frame.width) == nearest(u, frame.width)
  require nearest(y, frame.height) == nearest(v, frame.height)

  claim planes.seen(x, y) == planes.seen(u, v)
}

pub proof fn sound_patch(planes: Planes, column: Int, band: Int) {
  require planes.is_sound(), planes.frame.has_patch(column, band)
  claim planes.patch_in(column, band) is some(found) and planes.is_shown_by(found, column, band)
}

spec fn is_read(found: Patch, frame: Frame, cells: [Terrain], column: Int, band: Int) -> Bool {
  opaque

  not found.pieces.is_empty() and every r in 0..padded_height {
    every k in 0..64 {
      found.shown(r, k)
        == frame.seen(cells, column * patch.width + k - margin, band * patch.height + r - margin)
    }
  }
}

spec fn is_blank_or_read(
  found: Patch,
  frame: Frame,
  cells: [Terrain],
  terrain_count: Int,
  number: Int,
) -> Bool {
  columns = frame.columns()
  found.pieces.is_empty()
    or (columns > 0
      and is_read(found, frame, cells, number % columns, number / columns)
      and every piece in found.pieces { piece.terrain < terrain_count })
}

proof fn reads_back(built: Planes, cells: [Terrain], x: Int, y: Int) {
  spec frame = built.frame

  require frame.width > 0, frame.height > 0
  require every n in 0..built.patches.size {
    is_read(built.patches[n], frame, cells, n % built.columns, n / built.columns)
  }

  claim built.seen(x, y) == frame.seen(cells, x, y)

  (column, band) = (nearest(x, frame.width) / patch.width, nearest(y, frame.height) / patch.height)
  prove is_read(built.patches[band * built.columns + column], frame, cells, column, band)
}

proof fn built_planes_are_sound(built: Planes, cells: [Terrain]) {
  spec frame = built.frame

  require cells.size == frame.width * frame.height
  require every n in 0..built.patches.size {
    is_read(built.patches[n], frame, cells, n % built.columns, n / built.columns)
  }

  require every each in built.patches {
    every piece in each.pieces { piece.terrain < built.terrain_count }
  }

  claim built.is_sound()
  claim every y in 0..frame.height {
    every x in 0..frame.width { built.seen(x, y) == cells[y * frame.width + x] }
  }

  prove every column in 0..frame.columns() {
    every band in 0..frame.bands() {
      built.patch_in(column, band) is some(found) and built.is_shown_by(found, column, band)
    }
  } by {
    prove every r in 0..padded_height {
      every k in 0..64 {
        built.seen(column * patch.width + k - margin, band * patch.height + r - margin)
          == frame.seen(cells, column * patch.width + k - margin, band * patch.height + r - margin)
      }
    }
  }

  prove every y in 0..frame.height {
    every x in 0..frame.width { built.seen(x, y) == cells[y * frame.width + x] }
  } by {
    reads_back(built, cells, x, y)
  }
}

pub proof fn seen_terrain_exists(planes: Planes, x: Int, y: Int) {
  spec frame = planes.frame

  require planes.is_sound(), frame.has(0, 0)

  claim planes.seen(x, y) < planes.terrain_count

  if frame.beyond(x, y) is not none {
    // The first patch's margin is beyond the map too.
    sound_patch(planes, 0, 0)
    prove planes.patches[0].shown(0, 0) == planes.seen(-margin, -margin)
  }
}
