// Short ways to make rules and maps, and to read them back.

import terrain { Choice, Outside, Rule, RuleSet, Terrain, TileMap }

pub fn rule(name: Str, pattern: Str) -> Rule { Rule { name, pattern, tiles: [1] } }

// Loads a map that's written with the first letters of water, sand and grass, as in "wss / ssg".
pub fn map_of(set: RuleSet, picture: Str, outside: Outside = :nearest) -> TileMap {
  rows = picture.split_text(" / ").list()
  cells = rows.join("").bytes.map(letter => terrain_for(letter, set))
  TileMap(set, rows[0].size, rows.size, cells, outside)
}

fn terrain_for(letter: u8, set: RuleSet) -> Terrain {
  names: [Str] = ["water", "sand", "grass"]
  name = names.first_where(each => each[0] == letter) else panic("no name has that letter")
  set.terrain(name) else panic("the rules have no {name}")
}

// Returns a map's tiles in reading order.
pub fn all_tiles(map: TileMap) -> List<Choice?> {
  List.filled_by(map.height(), y => map.row(y)).flat_map(row => row)
}
