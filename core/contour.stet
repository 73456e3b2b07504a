// Traces the edge of a set of nodes, by marching squares.
//
// Each point of a ring is on a grid line of its own, strictly between a node that's inside and one
// that's outside. Wherever along those lines the points are, no ring crosses itself or another, and
// no node changes sides. The package's promises about its outlines all rest on that.
import ./grid { Block, Node }
import ./pins { Pins }
import ./plane { Bounds, Vec, vec }

pub table Heading | dx: Int | dy: Int {
  up              | 0       | -1
  right           | 1       | 0
  down            | 0       | 1
  left            | -1      | 0
}

table clockwise(heading: Heading) -> Heading {
  :up    => :right
  :right => :down
  :down  => :left
  :left  => :up
}

table anticlockwise(heading: Heading) -> Heading {
  :up    => :left
  :left  => :down
  :down  => :right
  :right => :up
}

pub fn Heading.unit(self) -> Vec { vec(F64(@dx), F64(@dy)) }

fn step(node: Node, heading: Heading) -> Node {
  Node { x: node.x + heading.dx, y: node.y + heading.dy }
}

// The grid line from a node that's inside to its neighbor that's outside.
pub data Exit { node: Node, heading: Heading }

pub fn Exit.outer_node(self) -> Node { step(@node, @heading) }

// Whether both of an exit's nodes are in a block.
pub spec fn Exit.is_within(self, block: Block) -> Bool {
  block.has_point(@node.x, @node.y)
    and block.has_point(@node.x + @heading.dx, @node.y + @heading.dy)
}

// Whether an exit is in a block, and leaves its two nodes on the sides that they're pinned to.
pub spec fn Exit.obeys(self, pins: Pins, block: Block) -> Bool {
  @is_within(block)
    and pins.allow(@node.x, @node.y, 1.0)
    and pins.allow(@node.x + @heading.dx, @node.y + @heading.dy, -1.0)
}

// How far along an exit the outline is, in thousandths. It never reaches either node.
pub type Offset = Int where 20 <= it <= 980

pub fn nearest_offset(fraction: F64) -> Offset {
  (fraction * 1000.0).round().to_int_clamped(20, 980)
}

pub data Crossing { exit: Exit, offset: Offset }

pub fn Crossing.position(self) -> Vec {
  @exit.node.position() + @exit.heading.unit() * (F64(@offset) / 1000.0)
}

// A point of a ring only touches a box if the nodes on both sides of it are in the box's block.
pub proof fn is_in_box_only_between_its_nodes(crossing: Crossing, box: Bounds, block: Block) {
  require block.fits(box), box.has(crossing.position())

  claim crossing.exit.is_within(block)

  spec fraction = F64(crossing.offset) / 1000.0
  spec exit = crossing.exit
  stays_between(
    exit.node.x, exit.heading.dx, fraction, box.low.x, box.high.x, block.left, block.right,
  )
  stays_between(
    exit.node.y, exit.heading.dy, fraction, box.low.y, box.high.y, block.top, block.bottom,
  )
}

// The same along one axis, where `move` is -1, 0 or 1.
proof fn stays_between(
  node: Int,
  move: Int,
  fraction: F64,
  low: F64,
  high: F64,
  first: Int,
  last: Int,
) {
  require Int.min_value() <= node <= Int.max_value(), -1 <= move <= 1, 0.0199 <= fraction <= 0.9801
  require low.abs() <= 1e12, high.abs() <= 1e12
  require -2_000_000_000_000 <= first <= 2_000_000_000_000,
    -2_000_000_000_000 <= last <= 2_000_000_000_000
  require F64(first) == low.floor(), F64(last) == high.ceil()
  require low <= F64(node) + F64(move) * fraction <= high

  claim first <= node <= last and first <= node + move <= last

  prove F64(node).abs() <= 1.5e12
  prove -2_000_000_000_000 <= node <= 2_000_000_000_000
  prove F64(first) <= low and high <= F64(last)
  prove first <= node <= last by { cases move }
  prove first <= node + move <= last by { cases move }
}

// A closed line with the inside on its right, so it runs clockwise around a region and
// anticlockwise around a hole.
pub type Ring = List<Crossing>

// The box around some rings, if there are any.
pub fn bounds_of(rings: [Ring]) -> Bounds? {
  start = (try rings.first())[0].position()
  var bounds = Bounds { low: start, high: start }
  for ring in rings {
    for crossing in ring {
      bounds = bounds.union(Bounds { low: crossing.position(), high: crossing.position() })
    }
  }

  bounds
}

// Collects a region's exits a tile at a time, so that only the tiles along its edge cost anything.
pub type Tracer { offsets: Map<Exit, Offset> = Map() }

pub fn Tracer.new() -> Tracer { Tracer {} }

pub spec fn Tracer.has(self, exit: Exit) -> Bool { @offsets.has(exit) }

// The nodes that a tile needs the depths of: its own, and the next column and row.
pub fn sampled_by(tile: Block) -> Block {
  Block { ..tile, right: tile.right + 1, bottom: tile.bottom + 1 }
}

// Adds the exits on the lines that lead right and down from a tile's nodes. `depth` is positive
// inside the region, except where `pins` overrule it. They must give the same answer for a node
// whichever tile asks.
pub fn Tracer.add_tile(edit self, tile: Block, depth: fn(Node) -> F64, pins: Pins = Pins {}) {
  require tile.left <= tile.right, tile.top <= tile.bottom

  claim every exit: Exit {
    if @has(exit) { (old self).has(exit) or exit.obeys(pins, sampled_by(tile)) }
  }

  sampled = sampled_by(tile)
  stride = sampled.width()
  var depths = List<F64>()
  for row in 0..sampled.height() {
    invariant depths.size == row * stride
    invariant are_allowed(depths, sampled, pins)

    for column in 0..stride {
      node = Node { x: tile.left + column, y: tile.top + row }
      depths.push(pins.settle(node, depth(node)))
    }
  }

  for row in 0..tile.height() {
    invariant every exit: Exit {
      if @has(exit) { (old self).has(exit) or exit.obeys(pins, sampled) }
    }

    for column in 0..tile.width() {
      node = Node { x: tile.left + column, y: tile.top + row }
      at = row * stride + column
      prove at % stride == column and at / stride == row
      prove (at + 1) % stride == column + 1 and (at + 1) / stride == row
      prove (at + stride) % stride == column and (at + stride) / stride == row + 1
      @add_line(node, :right, depths[at], depths[at + 1])
      @add_line(node, :down, depths[at], depths[at + stride])
    }
  }
}

// Whether the depths of a block's nodes, a row at a time, are all on the sides that are pinned.
spec fn are_allowed(depths: [F64], block: Block, pins: Pins) -> Bool {
  width = block.right - block.left + 1
  width <= 0 or every at, depth in depths {
    pins.allow(block.left + at % width, block.top + at / width, depth)
  }
}

inline fn Tracer.add_line(edit self, node: Node, heading: Heading, here: F64, there: F64) {
  if here > 0.0 and there <= 0.0 {
    @offsets[Exit { node, heading }] = nearest_offset(here / (here - there))
  } else if there > 0.0 and here <= 0.0 {
    back = Exit { node: step(node, heading), heading: clockwise(clockwise(heading)) }
    @offsets[back] = nearest_offset(there / (there - here))
  }
}

// The exit that follows this one along the edge. Nodes that touch at a corner count as joined.
fn Exit.next(self, is_exit: fn(Exit) -> Bool) -> Exit {
  forward = clockwise(@heading)
  ahead = step(@node, forward)
  left_turn = Exit { node: step(ahead, @heading), heading: anticlockwise(@heading) }
  straight = Exit { node: ahead, heading: @heading }
  if is_exit(left_turn) {
    left_turn
  } else if is_exit(straight) {
    straight
  } else {
    Exit { node: @node, heading: forward }
  }
}

// Joins the exits into rings. The tiles must have covered the region's whole edge.
pub fn Tracer.rings(self) -> List<Ring> {
  claim every ring in result {
    every crossing in ring { @has(crossing.exit) }
  }

  var rings = List<Ring>(), traced = Set<Exit>()
  for start, _ in @offsets {
    var ring = List<Crossing>(), exit = start
    while not traced.has(exit) {
      traced.add(exit)
      offset = @offsets.get(exit) else panic("the tiles cover the whole edge, and agree")
      ring.push(Crossing { exit, offset })
      exit = exit.next(candidate => @offsets.has(candidate))
    }

    if not ring.is_empty() { rings.push(ring) }
  }

  rings
}

spec fn is_exit_of(region: Set<Node>, exit: Exit) -> Bool {
  region.has(exit.node) and not region.has(step(exit.node, exit.heading))
}

// For any region, the edge never stops, and two parts of it never merge. So it falls into closed
// rings that share no exit.
pub proof fn the_edge_never_stops_or_merges(region: Set<Node>, a: Exit, b: Exit) {
  require is_exit_of(region, a), is_exit_of(region, b)

  claim is_exit_of(region, a.next(exit => is_exit_of(region, exit)))
  claim if a != b {
    a.next(exit => is_exit_of(region, exit)) != b.next(exit => is_exit_of(region, exit))
  }
}
