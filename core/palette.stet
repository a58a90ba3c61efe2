// The terrains' names, and the notation for what one cell of a pattern accepts: `*`, `water`,
// `water|cliff`, or `!water|cliff` for anything but those two.

import ./terrain_set { Terrain, TerrainCount, TerrainSet }

// These mean something in a pattern, so a name that had one could never be written there.
const reserved = ascii_set("*!|/")

pub type Palette { names: List<Text>, numbers: Map<Text, Terrain>, anything: TerrainSet }
  where 1 <= names.size <= 256
  claim every t: Terrain { @anything.has(t) == (t < @names.size) }
  claim every _, number in @numbers { number < @names.size }

pub type PaletteError = wrong_count(Int) | bad_name(Text) | repeated_name(Text)

pub PaletteError is Shown {
  fn text(self) -> Text {
    match self {
      :wrong_count(count) => "there are {count} terrains, and there have to be from 1 to 256"
      :bad_name(name) => "the terrain name \"{name}\" is empty, or has a space or one of * ! | /"
      :repeated_name(name) => "two terrains are named \"{name}\""
    }
  }
}

pub data UnknownName { name: Text }

// What a refusal says of a number that no terrain has.
pub fn unknown_terrain_text(terrain: Terrain) -> Text {
  "the rules have no terrain number {terrain}"
}

pub fn Palette.new(names: [Str]) -> Palette fails PaletteError {
  if not 1 <= names.size <= 256 { fail :wrong_count(names.size) }
  var numbers = Map<Text, Terrain>()
  for i, name in names {
    if name.is_blank() or name.bytes.any(byte => byte.is_space() or reserved.has(byte)) {
      fail :bad_name(name)
    }

    if numbers.has(name) { fail :repeated_name(name) }
    numbers[name] = u8(i)
  }

  Palette { names: names.map(name => copy name), numbers, anything: TerrainSet.all(names.size) }
}

pub fn Palette.count(self) -> TerrainCount { @names.size }

pub fn Palette.all(self) -> TerrainSet {
  claim every t: Terrain { result.has(t) == (t < @count()) }

  @anything
}

pub fn Palette.find(self, name: Str) -> Terrain? { @numbers.get(name) }

pub fn Palette.name(self, terrain: Terrain) -> Str { @names[terrain] }

pub fn Palette.parse_set(self, word: Str) -> TerrainSet fails UnknownName {
  claim if succeeds { result.is_below(@count()) }

  if word == "*" { return @all() }

  names = word.trim_prefix("!")
  var named = TerrainSet.empty()
  if @find(names) is some(terrain) {
    named.add(terrain)
  } else {
    for name in names.split('|') { named.add(@find(name) else fail UnknownName { name }) }
  }

  if word.starts_with("!") { @all().without(named) } else { named }
}

// Writes a set in whichever of the two forms has fewer names.
pub fn Palette.set_text(self, set: TerrainSet) -> Text {
  others = @all().without(set)
  if others.is_empty() { return "*" }
  if set.is_empty() or others.size() < set.size() {
    "!{@joined_names(others)}"
  } else {
    @joined_names(set)
  }
}

fn Palette.joined_names(self, set: TerrainSet) -> Text {
  set.list().map(terrain => @names[terrain]).join("|")
}
