// Grows a soft region around a group's shapes, and traces its edge.
import ./contour { Exit, Ring, Tracer }
import ./fillets { Surface }
import ./grid { Block, Node }
import ./pins { Pins, barely }
import ./plane { Bounds, Segment, Vec, vec }
import ./scene { Item, Scene }

// The most that a shape takes of its gap to an outsider. It's under half, so that the outsider's
// own outline has room too.
const share_of_gap = 0.42

// In a gap that's too narrow for even a core's least radius, the innermost layer stops at this
// share of the outermost's radius. It's under 1, so that the other layers still have some room to
// be apart.
const innermost_share = 0.8

// The region is sampled in tiles of at most this many nodes across.
const tile_size = 12

// Every point is within this distance of a node. So the nodes this near a route form an unbroken
// chain, and keeping them in the region keeps the route's ends in one piece.
pub const thread_radius = 0.75

// What the region grows from: a member, one leg of a route, or the box of a descendant's name.
pub type Core = member(Item) | leg(Segment) | name(Bounds)

pub fn Core.nearest(self, point: Vec) -> Vec {
  match self {
    :member(item) => item.box.nearest(point)
    :leg(leg) => leg.nearest(point)
    :name(box) => box.nearest(point)
  }
}

pub fn Core.distance(self, point: Vec) -> F64 { (point - @nearest(point)).length() }

pub fn Core.bounds(self) -> Bounds {
  match self {
    :member(item) => item.box
    :leg(leg) => leg.bounds()
    :name(box) => box
  }
}

// Whether the core comes within `reach` of an area, measured along either axis.
pub fn Core.is_near(self, area: Bounds, reach: F64) -> Bool {
  match self {
    :member(item) => item.box.meets(area.grown(reach))
    :leg(leg) => leg.meets(area.grown(reach))
    :name(box) => box.meets(area.grown(reach))
  }
}

// Nodes up to this far from the core may be kept in the region, whatever its radius.
fn Core.least_radius(self) -> F64 {
  if self is :leg(_) { thread_radius } else { 1.0 }
}

// The radius of one layer of a stack, and those of the stack's first and last layers.
pub data Layer { radius: F64, innermost: F64, outermost: F64 }

// `radius` is how far the region reaches from the core where there's room, and `outermost` is the
// same for the last layer of its stack. `plain` is the layer that it would have if every group had
// the board's margin, and `is_shifted` says whether it's anywhere else.
//
// `passing` has the legs of other routes that go by, and `avoided` has the items that other lines
// need room beside. It leaves room for both as it does for an obstacle.
pub data Shape {
  core: Core,
  radius: F64,
  outermost: F64,
  plain: Layer,
  is_shifted: Bool,
  passing: List<Segment>,
  avoided: List<Avoided>,
}

// Groups' own margins move the shape out from its layer by `shift`, or in if that's negative.
pub fn Shape.new(
  core: Core,
  layer: Layer,
  shift: F64 = 0.0,
  take passing: List<Segment> = [],
  take avoided: List<Avoided> = [],
) -> Shape {
  (radius, outermost) = (layer.radius + shift, layer.outermost + shift)

  // This is `layer` but for rounding, which decides the side of a node that's right on the edge. So
  // using `layer` itself would move some outlines' points.
  plain = Layer { ..layer, radius: radius - shift, outermost: outermost - shift }
  Shape { core, radius, outermost, plain, is_shifted: shift != 0.0, passing, avoided }
}

pub fn Shape.reaches(self, area: Bounds) -> Bool { @core.is_near(area, @radius) }

// An item that squeezes a shape's radius to no less than `least`, even if it's an obstacle.
pub data Avoided { id: Int, box: Bounds, least: F64 }

// With this much room, a shape that has some outermost radius isn't squeezed.
pub fn ample_room(outermost: F64) -> F64 { 1.25 * outermost / share_of_gap }

// How much of an outermost radius is left where `room` separates its core from an outsider. It
// eases in, to leave no corner.
fn squeeze_of(outermost: F64, room: F64) -> F64 {
  fit = share_of_gap * room / outermost
  if fit >= 1.25 { 1.0 } else if fit <= 0.75 { fit } else { 1.0 - (1.25 - fit).powi(2) }
}

// The radius where `room` separates the core from an outsider. What own margins add only gets the
// room that the layers leave, so in a narrow gap those are as far apart as with the board's margin.
fn Shape.radius_within(self, room: F64) -> F64 {
  plain = @layer_within(room)
  if not @is_shifted { return plain }
  added = @outermost * squeeze_of(@outermost, room)
    - @plain.outermost * squeeze_of(@plain.outermost, room)

  min(plain + added, @radius)
}

// The same for the plain layer.
fn Shape.layer_within(self, room: F64) -> F64 {
  Layer { radius, innermost, outermost } = @plain
  squeeze = squeeze_of(outermost, room)
  if squeeze == 1.0 { return radius }

  // Layers that shrank below the least radius would all be drawn in one place. So the innermost
  // stops there, and the others share what's left.
  outer = outermost * squeeze
  inner = min(min(@core.least_radius(), innermost), innermost_share * outer)
  if innermost * squeeze >= inner { return radius * squeeze }
  inner + (outer - inner) * (radius - innermost) / (outermost - innermost)
}

// How far a point is from the nearest of some obstacles, and that one's id.
type Clearance { length: F64, from: Int? }

// Looks no farther than `sight`, and only at the obstacles that pass `counts`.
inline fn clearance_of(
  point: Vec,
  obstacles: [Item],
  sight: F64,
  counts: fn(Int) -> Bool,
) -> Clearance {
  var clearance = Clearance { length: sight, from: none }
  for obstacle in obstacles {
    length = obstacle.box.distance(point)
    if length < clearance.length and counts(obstacle.id) {
      clearance = Clearance { length, from: obstacle.id }
    }
  }

  clearance
}

fn Shape.lists(self, id: Int) -> Bool { @avoided.any(each => each.id == id) }

// The radius near a point that's `distance` from the core, and has some clearance from `obstacles`.
inline fn Shape.radius_at(
  self,
  point: Vec,
  distance: F64,
  clearance: Clearance,
  obstacles: [Item],
) -> F64 {
  reach = ample_room(@outermost)
  if distance >= reach { return @radius }

  // An obstacle that the shape lists only counts as its entry says.
  var beyond = if clearance.from is some(nearest) and @lists(nearest) {
    clearance_of(point, obstacles, reach, id => not @lists(id)).length
  } else {
    clearance.length
  }

  for leg in @passing { beyond = min(beyond, leg.distance(point)) }
  var radius = @radius_within(distance + beyond)
  for each in @avoided {
    if each.least >= radius { continue }
    gap = each.box.distance(point)
    if gap < beyond {
      radius = min(radius, max(@radius_within(distance + gap), each.least))
    }
  }

  radius
}

// The shape without the passing legs that aren't the nearest to any point of an area. It has the
// same radius there, and is quicker to ask.
fn Shape.seen_from(self, area: Bounds) -> Shape {
  center = area.center()
  nearest = @passing.map(leg => leg.distance(center)).min() else return self
  farthest = nearest + area.size().length() + 1.0
  Shape { ..self, passing: @passing.filter(leg => leg.distance(center) <= farthest) }
}

// Some of a group's shapes, to say where their edge is in one area without tracing it. It leaves
// out the curves of their joints.
pub type Sketch { shapes: List<Shape>, obstacles: List<Item> }

pub fn Sketch.new(scene: Scene, take shapes: List<Shape>, area: Bounds) -> Sketch {
  widest = shapes.map(shape => shape.outermost).max() else 0.0
  Sketch { shapes, obstacles: scene.obstacles_in(area.grown(ample_room(widest))) }
}

// How far a point is beyond the edge. It's negative inside.
pub fn Sketch.excess_at(self, point: Vec) -> F64 {
  clearance = clearance_of(point, @obstacles, F64.infinity(), _ => true)
  var excess = F64.infinity()
  for shape in @shapes {
    distance = shape.core.distance(point)
    excess = min(excess, distance - shape.radius_at(point, distance, clearance, @obstacles))
  }

  excess
}

// `fillet` is the radius to which the corners between shapes are rounded. Obstacles that are
// farther than `sight` from a node make no difference to it.
type Field { fillet: F64, sight: F64 }

// Beyond this from its core, a shape has no part in the edge.
fn Field.influence(self, shape: Shape) -> F64 { shape.radius + fillets.reach(@fillet) }

// No node of the region is this far from every core.
fn Field.extent(self, shape: Shape) -> F64 { shape.radius + @fillet + 2.0 }

// About how far inside the soft region a point is. `surfaces` is scratch space.
fn Field.soft_depth(
  self,
  point: Vec,
  shapes: [Shape],
  obstacles: [Item],
  edit surfaces: List<Surface>,
) -> F64 {
  clearance = clearance_of(point, obstacles, @sight, _ => true)
  fillet = min(@fillet, clearance.length / 2.0)

  // Members come last, and it's mostly they that have nodes deep inside.
  surfaces.clear()
  for shape in reverse shapes {
    distance = shape.core.distance(point)
    if distance < shape.radius + fillets.reach(fillet) {
      radius = shape.radius_at(point, distance, clearance, obstacles)

      // This far inside one shape, the others make no difference to the edge.
      if radius - distance >= fillets.band { return radius - distance }
      surfaces.push(Surface { core: shape.core, radius, excess: distance - radius })
    }
  }

  fillets.depth(point, surfaces, fillet)
}

// Keeps a node inside if it's on a route and is no obstacle's, however thin the soft region is.
fn threaded(node: Node, soft_depth: F64, shapes: [Shape], pins: Pins) -> F64 {
  // A node that's a step outside the soft region is too far from any route.
  if soft_depth > barely or soft_depth <= -1.0 { return soft_depth }
  point = node.position()
  is_on_route =
    shapes.any(shape => shape.core is :leg(leg) and leg.distance(point) <= thread_radius)
  if is_on_route and not pins.outside.any(block => block.has(node)) { barely } else { soft_depth }
}

// Traces the region around some shapes, which keeps clear of the scene's obstacles. It has all the
// other nodes of `held`, which are parts of rows that don't touch.
pub fn trace_region(scene: Scene, shapes: [Shape], held: [Block], margin: F64) -> List<Ring> {
  claim every ring in result {
    every crossing in ring { scene.allows(crossing.exit) }
  }

  widest = shapes.map(shape => shape.outermost).max() else return []

  // However thin the shapes are, a joint only has its full radius if it can see that there's room.
  field = Field { fillet: margin, sight: ample_room(max(widest, margin)) }
  var bounds = shapes[0].core.bounds()
  for shape in shapes {
    bounds = bounds.union(shape.core.bounds().grown(field.extent(shape)))
  }

  for row in held { bounds = bounds.union(row.bounds().grown(1.0)) }

  var tracer = Tracer()
  field.trace_block(Block.around(bounds), shapes, held, scene, edit tracer)
  tracer.rings()
}

// Halves a block until it's a tile, skipping the parts that are all outside or all inside.
fn Field.trace_block(
  self,
  block: Block,
  candidates: [Shape],
  rows: [Block],
  scene: Scene,
  edit tracer: Tracer,
) {
  claim every exit: Exit {
    if tracer.has(exit) { (old tracer).has(exit) or scene.allows(exit) }
  }

  sampled = contour.sampled_by(block)
  area = sampled.bounds()
  shapes = candidates.filter_map(shape => {
    if shape.core.is_near(area, @influence(shape) + 1.0) { shape.seen_from(area) } else { none }
  })

  held = rows.filter(row => row.meets(sampled))
  if held.is_empty() and not shapes.any(shape => shape.core.is_near(area, @extent(shape))) {
    return
  }

  if shapes.any(shape => shape.core is :member(item) and item.block.covers(sampled)) { return }
  if is_filled(sampled, held) and scene.obstacles_in(area).is_empty() { return }

  if block.width() > tile_size or block.height() > tile_size {
    (first, second) = block.split(block.halving())

    // allow(may-not-terminate): each call has half the block of its caller.
    @trace_block(first, shapes, held, scene, edit tracer)
    @trace_block(second, shapes, held, scene, edit tracer)
    return
  }

  obstacles = scene.obstacles_in(area.grown(@sight + 1.0))
  var surfaces = List<Surface>()
  pins = scene.pins_in(sampled)
  tracer.add_tile(block, node => {
    // The edge can't pass next to such a node, so its depth needn't be worked out.
    if pins.surround(node) { return 0.0 }
    depth = @soft_depth(node.position(), shapes, obstacles, edit surfaces)
    if depth < barely and held.any(row => row.has(node)) { return barely }
    threaded(node, depth, shapes, pins)
  }, pins)
}

// Whether the parts of rows that meet a block have all its nodes.
fn is_filled(block: Block, rows: [Block]) -> Bool {
  rows.size == block.height()
    and rows.all(row => row.left <= block.left and block.right <= row.right)
}
