// Which terrains may touch, at a side or a corner. Only the audit and the survey ask.

import ./palette { Palette }
import ./terrain_set { Terrain, TerrainSet }

// The names of two terrains that may touch, in either order.
pub type Border = (Str, Str)

// A border has this name, and no terrain does.
pub data BadBorder { name: Text }

pub BadBorder is Shown {
  fn text(self) -> Text { "a border names \"{@name}\", and no terrain has that name" }
}

pub type Borders {
  pub readonly touching: List<TerrainSet>,  // For each terrain, those that it may touch.
  pub readonly allow_all: Bool,  // There was no list, so there's no need to look for a clash.
}
  claim every a: Terrain {
    every b: Terrain {
      exist = a < @touching.size and b < @touching.size
      @may_touch(a, b) == @may_touch(b, a)
        and (if exist and (a == b or @allow_all) { @may_touch(a, b) })
    }
  }

pub fn Borders.may_touch(self, a: Terrain, b: Terrain) -> Bool {
  a < @touching.size and @touching[a].has(b)
}

// Returns the terrains that may touch at least one of these.
pub fn Borders.touching_any(self, terrains: TerrainSet) -> TerrainSet {
  claim every t: Terrain {
    result.has(t) == any each: Terrain { terrains.has(each) and @may_touch(each, t) }
  }

  var found = TerrainSet.empty()
  for terrain in terrains.list() { found = found.union(@touching[terrain]) }
  found
}

spec fn joins(border: Border, palette: Palette, a: Terrain, b: Terrain) -> Bool {
  (one, other) = (palette.find(border.0), palette.find(border.1))
  (one == a and other == b) or (one == b and other == a)
}

// With no list, everything may touch. With one, a terrain may touch itself and those that it's
// listed with.
pub spec fn Borders.follow(self, list: [Border]?, palette: Palette) -> Bool {
  @touching.size == palette.count() and every a: Terrain {
    every b: Terrain {
      @may_touch(a, b)
        == (a < palette.count()
          and b < palette.count()
          and if list is some(given) {
            a == b or any border in given { joins(border, palette, a, b) }
          } else {
            true
          })
    }
  }
}

pub fn Borders.new(list: [Border]?, palette: Palette) -> Borders fails BadBorder {
  claim fails
    == (list is some(given) and any border in given {
      palette.find(border.0) is none or palette.find(border.1) is none
    })

  claim if succeeds { result.follow(list, palette) }

  given = list
    else return Borders { touching: List.filled(palette.count(), palette.all()), allow_all: true }
  var touching = List.filled_by(palette.count(), terrain => TerrainSet.only(u8(terrain)))
  for done, (one, other) in given {
    invariant touching.size == palette.count() and every a: Terrain {
      every b: Terrain {
        if a < touching.size {
          touching[a].has(b) == (a == b or any i in 0..done { joins(given[i], palette, a, b) })
        }
      }
    }

    a = palette.find(one) else fail BadBorder { name: one }
    b = palette.find(other) else fail BadBorder { name: other }
    touching[a].add(b)
    touching[b].add(a)
  }

  Borders { touching, allow_all: false }
}
