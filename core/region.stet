// Grows a soft region around a group's shapes, and traces its edge.
import ./contour { Ring, Tracer }
import ./grid { Block, Node }
import ./plane { Bounds, Segment, Vec, vec }
import ./scene { Item, Scene }

// The most that a shape takes of its gap to an outsider. It's under half, so that the outsider's
// own outline has room too.
const share_of_gap = 0.42

// The region is sampled in tiles of at most this many nodes across.
const tile_size = 12

// Every point is within this distance of a node. So the nodes this near a route form an unbroken
// chain, and keeping them in the region keeps the route's ends in one piece.
pub const thread_radius = 0.75

// What the region grows from: a member, or one leg of a route.
pub type Core = member(Item) | leg(Segment)

fn Core.nearest(self, point: Vec) -> Vec {
  match self {
    :member(item) => item.box.nearest(point)
    :leg(leg) => leg.nearest(point)
  }
}

pub fn Core.bounds(self) -> Bounds {
  match self {
    :member(item) => item.box
    :leg(leg) => leg.bounds()
  }
}

// Whether the core comes within `reach` of an area, measured along either axis.
fn Core.is_near(self, area: Bounds, reach: F64) -> Bool {
  match self {
    :member(item) => item.box.meets(area.grown(reach))
    :leg(leg) => leg.meets(area.grown(reach))
  }
}

// `radius` is how far the region reaches from the core, where there's room.
pub data Shape { core: Core, radius: F64 }

// The radius where `room` separates the core from an outsider. It eases in, to leave no corner.
fn Shape.radius_within(self, room: F64) -> F64 {
  fit = share_of_gap * room / @radius
  squeeze = if fit >= 1.25 { 1.0 } else if fit <= 0.75 { fit } else { 1.0 - (1.25 - fit).powi(2) }
  @radius * squeeze
}

// How far a point is beyond one shape's edge, and which way that edge faces.
type Surface { excess: F64, facing: Vec }

// `fillet` sets how widely the corners between shapes are filled in. Obstacles that are farther
// than `sight` from a node make no difference to it.
type Field { fillet: F64, sight: F64 }

// Beyond this from its core, a shape has no part in the edge. Two steps are spare, for the nodes
// just outside the edge.
fn Field.influence(self, shape: Shape) -> F64 { shape.radius + 1.25 * @fillet + 2.0 }

// No node of the region is this far from every core.
fn Field.extent(self, shape: Shape) -> F64 { shape.radius + 0.25 * @fillet + 2.0 }

// About how far inside the soft region a point is. `surfaces` is scratch space.
fn Field.soft_depth(
  self,
  point: Vec,
  shapes: [read Shape],
  obstacles: [Item],
  edit surfaces: List<Surface>,
) -> F64 {
  var clearance = @sight
  for obstacle in obstacles { clearance = min(clearance, obstacle.box.distance(point)) }

  surfaces.clear()
  for shape in shapes {
    away = point - shape.core.nearest(point)
    distance = away.length()
    if distance < @influence(shape) {
      excess = distance - shape.radius_within(distance + clearance)
      surfaces.push(Surface { excess, facing: if distance > 0.0 { away / distance } else { away } })
    }
  }

  nearest = surfaces.min_by(surface => surface.excess) else return -1.0
  var depth = -nearest.excess
  for other in surfaces {
    // Edges that face the same way aren't blended, or the outline would bulge where they meet.
    blend = min(@fillet, clearance) * (1.0 - nearest.facing.dot(other.facing)) / 2.0
    overlap = blend - (other.excess - nearest.excess)
    if overlap > 0.0 {
      depth = max(depth, overlap * overlap / (4.0 * blend) - nearest.excess)
    }
  }

  depth
}

// Overrules the soft depth where a promise depends on the node. Positive means inside.
fn settle(node: Node, soft_depth: F64, shapes: [read Shape], obstacles: [Item]) -> F64 {
  spec is_members = any shape in shapes { shape.core is :member(item) and item.block.has(node) }

  claim if is_members { result > 0.0 }
  claim every obstacle in obstacles {
    if obstacle.block.has(node) and not is_members { result <= 0.0 }
  }

  barely = 0.01
  if shapes.any(shape => shape.core is :member(item) and item.block.has(node)) {
    return if soft_depth > barely { soft_depth } else { barely }
  }

  if obstacles.any(obstacle => obstacle.block.has(node)) {
    return if soft_depth < -barely { soft_depth } else { -barely }
  }

  if soft_depth > barely { return soft_depth }
  point = node.position()
  is_on_route =
    shapes.any(shape => shape.core is :leg(leg) and leg.distance(point) <= thread_radius)
  if is_on_route { barely } else { soft_depth }
}

// Traces the region around some shapes, which keeps clear of the scene's obstacles.
pub fn trace_region(scene: Scene, shapes: [Shape], margin: F64) -> List<Ring> {
  widest = shapes.map(shape => shape.radius).max() else return []
  field = Field { fillet: 2.0 * margin, sight: max(1.25 * widest / share_of_gap, 2.0 * margin) }
  var bounds = shapes[0].core.bounds()
  for shape in shapes {
    bounds = bounds.union(shape.core.bounds().grown(field.extent(shape)))
  }

  var tracer = Tracer()
  field.trace_block(Block.around(bounds), shapes.map(shape => shape), scene, edit tracer)
  tracer.rings()
}

// Halves a block until it's a tile, skipping the parts that are all outside or all inside.
fn Field.trace_block(
  self,
  block: Block,
  candidates: [read Shape],
  scene: Scene,
  edit tracer: Tracer,
) {
  sampled = Block { ..block, right: block.right + 1, bottom: block.bottom + 1 }
  area = sampled.bounds()
  shapes = candidates.filter(shape => shape.core.is_near(area, @influence(shape) + 1.0))
  if not shapes.any(shape => shape.core.is_near(area, @extent(shape))) { return }
  if shapes.any(shape => shape.core is :member(item) and item.block.covers(sampled)) { return }

  if block.width() > tile_size or block.height() > tile_size {
    (first, second) = block.split(block.halving())

    // allow(may-not-terminate): each call has half the block of its caller.
    @trace_block(first, shapes, scene, edit tracer)
    @trace_block(second, shapes, scene, edit tracer)
    return
  }

  obstacles = scene.obstacles_in(area.grown(@sight + 1.0))
  var surfaces = List<Surface>()
  tracer.add_tile(block, node => {
    settle(node, @soft_depth(node.position(), shapes, obstacles, edit surfaces), shapes, obstacles)
  })
}
