// What the survey keeps true as it goes along the rows.

part of survey

spec fn Findings.are_of(
  self,
  cells: [Cell],
  map: TileMap,
  limit: Size,
  symmetry: Symmetry,
) -> Bool {
  identical(@bare.map, map)
    and @bare.symmetry == symmetry
    and @bare.cells == bare_among(cells, map)
    and @bare_count == @bare.cells.size
    and @stray_count == strays_among(cells, map).size
    and @strays == strays_among(cells, map)[..min(@stray_count, limit)]
}

proof fn is_the_cells_own(hood: Neighborhood, cell: Cell, map: TileMap) {
  require hood.center == map.spot(cell.x, cell.y).terrain()
  require every i in 0..8 {
    hood.neighbors[i] == map.spot(cell.x, cell.y).sees(around[i])
  }

  claim hood == cell.neighborhood(map)
    and hood.is_stray(map.legend.borders) == map.is_stray(cell.x, cell.y)
}

spec fn is_padded_row(row: [Terrain], map: TileMap, y: Int) -> Bool {
  row.size == map.width() + 2
    and every at, terrain in row { terrain == map.spot(at - 1, y).terrain() }
}
