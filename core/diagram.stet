// Sets of the ways to surround a cell, as a decision diagram.
//
// Sixteen terrains can surround a cell in four billion ways, which is too many to try. But a node
// here branches on one neighbor for whole sets of terrains, and equal nodes are shared, so the work
// follows how intricate the rules are.

import ./terrain_set { Terrain, TerrainCount, TerrainSet }

// What each of the eight neighbors may be. It stands for all their combinations.
pub type Ring = [TerrainSet; 8]

// A set of surroundings. Two from the same diagram are equal exactly when they have the same
// members.
pub type Node = u32

pub const nothing: Node = 0

// Where a path ends, once all eight neighbors are chosen.
const complete: Node = 1

// A node's edges have no terrain in common, and are sorted by child. None leads to `nothing`.
data Edge { terrains: TerrainSet, child: Node }
data Entry { edges: List<Edge>, size: i128 }

pub type Diagram { entries: List<Entry>, known: Map<List<Edge>, Node>, anything: TerrainSet }

pub fn Diagram.new(terrain_count: TerrainCount) -> Diagram {
  Diagram {
    entries: [Entry { edges: [], size: 0 }, Entry { edges: [], size: 1 }],
    known: Map(),
    anything: TerrainSet.all(terrain_count),
  }
}

pub fn Diagram.everything(edit self) -> Node {
  var node = complete
  for _ in 0..8 {
    node = @node_with([Edge { terrains: @anything, child: node }])
  }

  node
}

pub fn Diagram.size(self, node: Node) -> i128 { @entries[node].size }

// Returns one member of the set.
pub fn Diagram.example(self, node: Node) -> [Terrain; 8] {
  require node != nothing

  var neighbors = [u8(0); 8], at = node
  for edit neighbor in neighbors {
    edge = @entries[at].edges[0]
    neighbor = edge.terrains.list()[0]
    at = edge.child
  }

  neighbors
}

// Returns the members of the set that the ring doesn't match.
pub fn Diagram.without(edit self, node: Node, ring: Ring) -> Node {
  // Neighbors after the last one that's restricted needn't be visited.
  last = ring.find_last_where(accepts => accepts != @anything) else -1
  var done = Map<Node, Node>()
  @subtract(node, ring[..last + 1], edit done)
}

// `needs` starts at the node's own neighbor. A node is only ever at one depth, so it's all the key
// that `done` needs.
fn Diagram.subtract(
  edit self,
  node: Node,
  needs: [TerrainSet],
  edit done: Map<Node, Node>,
) -> Node {
  claim terminates

  if needs.is_empty() { return nothing }
  if done.get(node) is some(answer) { return answer }

  var edges = List<Edge>()
  for edge in copy @entries[node].edges {
    matched = edge.terrains.intersection(needs[0])
    edges.push(Edge { terrains: edge.terrains.without(matched), child: edge.child })
    if not matched.is_empty() {
      // allow(deep-input): it goes one level down for each of the eight neighbors.
      edges.push(Edge { terrains: matched, child: @subtract(edge.child, needs[1..], edit done) })
    }
  }

  answer = @node_with(edges)
  done[node] = answer
  answer
}

// Returns the one node that branches in this way, and makes it if it's new.
fn Diagram.node_with(edit self, take branches: List<Edge>) -> Node {
  branches.retain(edge => edge.child != nothing and not edge.terrains.is_empty())
  if branches.is_empty() { return nothing }

  branches.sort_by(edge => edge.child)
  var edges = List<Edge>(), size: i128 = 0
  for edge in branches {
    size += edge.terrains.size() * @size(edge.child)
    if edges.last() is some(last) and last.child == edge.child {
      edges[edges.size - 1].terrains = last.terrains.union(edge.terrains)
    } else {
      edges.push(edge)
    }
  }

  if @known.get(edges) is some(node) { return node }
  node = u32(@entries.size)
  @known[edges] = node
  @entries.push(Entry { edges, size })
  node
}
