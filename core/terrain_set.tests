fn set_of(terrains: [Terrain]) -> TerrainSet {
  var set = TerrainSet.empty()
  for terrain in terrains { set.add(terrain) }
  set
}

test "sets agree with plain lists" (a: List<Terrain>, b: List<Terrain>) {
  everything = List.filled_by(256, i => u8(i))
  in_a = everything.filter(t => a.has(t))

  expect set_of(a).list() == in_a and set_of(a).first() == a.min()
  expect set_of(a).size() == in_a.size and set_of(a).is_empty() == a.is_empty()
  expect everything.all(t => set_of(a).has(t) == a.has(t))
  expect set_of(a).union(set_of(b)).list() == everything.filter(t => a.has(t) or b.has(t))
  expect set_of(a).intersection(set_of(b)).list() == in_a.filter(t => b.has(t))
  expect set_of(a).without(set_of(b)).list() == in_a.filter(t => not b.has(t))
}

test "the set of all terrains stops at their count" {
  count = each(1, 63, 64, 65, 256)
  expect TerrainSet.all(count).list() == List.filled_by(count, i => u8(i))
}
