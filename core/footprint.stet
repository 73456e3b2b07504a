// What a parent has to surround, whatever its own soft region would do.
//
// In each cell of the grid, a region is the convex shape between its nodes and its rings' points.
// So a parent surrounds a child if it has all the child's nodes, and none of its points is nearer
// than the child's on the same grid line.
import ./contour { Crossing, Exit, Heading, Offset, Ring, nearest_offset }
import ./grid { Block, Node }
import ./plane { Bounds, Segment }
import ./scene { Scene }

// How far along an exit a parent's line has to be. `touching` is on a child's line, and `apart` is
// clear of it.
type Limit { touching: Offset, apart: Offset }

// Each of `runs` is part of one row of nodes. They may overlap.
pub type Footprint { runs: List<Block> = [], limits: Map<Exit, Limit> = Map() }

pub fn Footprint.new() -> Footprint { Footprint {} }

// Adds a child's edges and holes, which the parent should clear by `gap`. That's under a step.
pub fn Footprint.add_child(edit self, rings: [Ring], gap: F64) {
  var ends = List<Node>()
  for ring in rings {
    points = ring.map(crossing => crossing.position())
    for i, crossing in ring {
      if crossing.exit.heading.dx != 0 { ends.push(crossing.exit.node) }
      beyond = crossing.exit.outer_node().position()
      before = Segment { from: points[(i + ring.size - 1) % ring.size], to: points[i] }
      after = Segment { from: points[i], to: points[(i + 1) % ring.size] }
      @add_crossing(crossing, min(before.distance(beyond), after.distance(beyond)), gap)
    }
  }

  ends.sort_by(node => (node.y, node.x))
  for pair in ends.chunks(2) { @add_run(pair[0], right: pair[1].x) }
}

pub fn Footprint.add_box(edit self, box: Bounds) {
  block = Block.around(box)
  for y in block.top..=block.bottom { @add_run(Node { x: block.left, y }, right: block.right) }
}

// `room` is the distance from the child's line to the node that's just outside a crossing.
fn Footprint.add_crossing(edit self, crossing: Crossing, room: F64, gap: F64) {
  along = F64(crossing.offset) / 1000.0
  apart = nearest_offset(along + (1.0 - along) * gap / room)
  @add_limit(crossing.exit, Limit { touching: crossing.offset, apart })
  if room >= gap { return }

  // The parent's line only gets clear on the far side of that node.
  node = crossing.exit.outer_node()
  @add_run(node, right: node.x)
  for heading in Heading.all {
    limit = Limit { touching: nearest_offset(0.0), apart: nearest_offset(gap - room) }
    @add_limit(Exit { node, heading }, limit)
  }
}

fn Footprint.add_limit(edit self, exit: Exit, limit: Limit) {
  edit known = @limits.get_or_insert(exit, limit)
  known.touching = max(known.touching, limit.touching)
  known.apart = max(known.apart, limit.apart)
}

fn Footprint.add_run(edit self, first: Node, right: Int) {
  @runs.push(Block { left: first.x, top: first.y, right, bottom: first.y })
}

// The nodes to surround, as parts of rows that are in order and don't touch.
pub fn Footprint.rows(self) -> List<Block> {
  var rows = List<Block>()
  for run in @runs.sorted_by(run => (run.top, run.left)) {
    if rows.last() is some(last) and last.top == run.top and run.left <= last.right + 1 {
      rows[rows.size - 1].right = max(last.right, run.right)
    } else {
      rows.push(run)
    }
  }

  rows
}

// Slides a parent's points outward along their grid lines, until they're clear of its children.
pub fn Footprint.push_out(self, edit ring: Ring, scene: Scene) {
  claim ring.size == (old ring).size
  claim every i in 0..ring.size { ring[i].exit == (old ring)[i].exit }

  if @limits.is_empty() { return }
  for i in 0..ring.size {
    Crossing { exit, offset } = ring[i]
    if @limits.get(exit) is some(limit) and offset < limit.apart {
      ring[i].offset = max(offset, limit.toward(exit.outer_node(), scene))
    }
  }
}

// The line goes no more than halfway from the child's to an obstacle's node.
fn Limit.toward(self, node: Node, scene: Scene) -> Offset {
  is_open = scene.obstacles_in(Bounds { low: node.position(), high: node.position() }).is_empty()
  if is_open { @apart } else { min(@apart, (@touching + nearest_offset(1.0)) / 2) }
}
