// Draws a snug outline around each group of items that are already placed.
//
//     for outline in outlines.draw(items, groups, margin: 12.0) { … outline.pieces … }
//
// Coordinates are in any unit that you like. As on a screen, y grows downward.

pub module

import ./core/border { Border }
import ./core/bundles
import ./core/layers
import ./core/nesting
import ./core/plane { Bounds, Vec, vec }
import ./core/region { Shape }
import ./core/routes
import ./core/scene { Board, Scene }
import ./core/smoothing { polygon_of }
import ./core/terrain { Terrain }

pub data Point { x: F64, y: F64 }

// `x` and `y` are the top left corner. A rectangle with no width or height is a line or a point.
pub data Rect { x: F64, y: F64, width: F64, height: F64 }

// `members` are positions in the list of items.
pub data Group { members: List<Int> }

pub data Options {
  // The step of the grid on which outlines are traced. It's a sixth of the margin unless you give
  // it. A finer one gets through narrower gaps, and takes longer.
  resolution: F64? = none,

  // The space between outlines that run together. It's a third of the margin unless you give it.
  spacing: F64? = none,
}

// One connected part of a group's outline. The last point of a ring joins its first. `edge` runs
// clockwise and `holes` anticlockwise, so either fill rule works.
pub data Piece { edge: List<Point>, holes: List<List<Point>>, members: List<Int> }

// `enclosed` lists the outsiders that are wholly or partly inside, in order. Each of them is less
// than two steps of the resolution from a member, both across and down.
pub data Outline { pieces: List<Piece>, enclosed: List<Int> }

// All the pieces and their holes, for the `d` of an SVG path or for a canvas's Path2D.
pub fn Outline.svg_path(self) -> Text {
  var path = ""
  for piece in @pieces {
    add_ring(edit path, piece.edge)
    for hole in piece.holes { add_ring(edit path, hole) }
  }

  path
}

fn add_ring(edit path: Text, ring: [Point]) {
  for i, point in ring {
    path.add("{if i == 0 { "M" } else { "L" }}{point.x} {point.y}")
  }

  path.add("Z")
}

// Positions count from 0, in the lists that `draw` was given.
pub type Problem =
  | bad_margin
  | bad_resolution
  | bad_spacing
  | bad_item(Int)
  | item_too_far(Int)
  | no_such_item(UnknownMember)

pub data UnknownMember { group: Int, member: Int }

pub Problem is Shown {
  fn text(self) -> Text {
    match self {
      :bad_margin => "the margin must be from 1e-100 to 1e100"
      :bad_resolution => "the resolution must be finite, and at least a billionth of the margin"
      :bad_spacing => "the spacing must be from 0 to a billion steps of the resolution"
      :bad_item(item) => "item {item} has a negative size, or a number that isn't finite"
      :item_too_far(item) => "item {item} is over a billion steps of the resolution from the origin"
      :no_such_item(at) => "group {at.group} names item {at.member}, which doesn't exist"
    }
  }
}

// Within this many steps of the origin, a float is exact to well under `rounding`. Farther out,
// rounding could carry an outline across an item's side.
const max_steps = 1e9
const rounding = 1e-6

// Whether any number of steps of this length, up to the most, is an ordinary float.
fn is_length(length: F64) -> Bool { 1e-100 <= length <= 1e100 }

// Returns an outline for each group, in the same order. A group with no members has no pieces.
// `margin` is the space between a member and its outline, where there's room for it.
pub fn draw(
  items: [Rect],
  groups: [Group],
  margin: F64,
  options: Options = Options {},
) -> List<Outline> fails Problem {
  if not is_length(margin) { fail :bad_margin }
  step = options.resolution else margin / 6.0
  if not (margin / max_steps <= step <= 1e100) { fail :bad_resolution }
  spacing = options.spacing else margin / 3.0
  if not (0.0 <= spacing <= max_steps * step) { fail :bad_spacing }
  board = Board(List.filled_by(items.size, item => in_steps(items, item, step)))
  for position, group in groups {
    if group.members.first_where(member => not (0 <= member < items.size)) is some(member) {
      fail :no_such_item(UnknownMember { group: position, member })
    }
  }

  scenes = groups.map(group => Scene(board, group.members))
  reach = margin / step
  terrains = scenes.map(scene => Terrain { scene, berth: 2.0 * reach })
  paths = bundles.bundled(terrains, routes.routes_of(terrains))
  shapes = layers.shapes_of(scenes, paths, reach, spacing / step)
  List.filled_by(groups.size, group => outline_of(scenes[group], shapes[group], reach, step))
}

fn in_steps(items: [Rect], item: Int, step: F64) -> Bounds fails Problem {
  Rect { x, y, width, height } = items[item]
  if not [x, y, width, height].all(number => number.is_finite()) { fail :bad_item(item) }
  if width < 0.0 or height < 0.0 { fail :bad_item(item) }
  box = Bounds { low: vec(x, y) / step, high: vec(x + width, y + height) / step }
  farthest = max(box.low.max_abs_component(), box.high.max_abs_component())
  if farthest > max_steps { fail :item_too_far(item) }
  box
}

fn outline_of(scene: Scene, shapes: [Shape], margin: F64, step: F64) -> Outline {
  islands = nesting.islands(
    region.trace_region(scene, shapes, margin),
    scene.member_items().map(item => item.block.middle()),
    scene.obstacle_nodes(),
  )

  var pieces = List<Piece>(), polygons = List<List<Vec>>()
  for island in islands {
    edge = polygon_of(island.edge)
    holes = island.holes.map(hole => polygon_of(hole))
    pieces.push(Piece {
      edge: points(edge, step),
      holes: holes.map(hole => points(hole, step)),
      members: island.members.map(position => scene.members[position]),
    })

    polygons.append([edge] + holes)
  }

  border = Border(polygons)
  enclosed = scene.crowding_outsiders().filter(id => {
    box = scene.board.items[id].box
    border.touches(box.grown(rounding)) or border.surrounds(box.low)
  })

  Outline { pieces, enclosed }
}

fn points(polygon: [Vec], step: F64) -> List<Point> {
  polygon.map(corner => Point { x: corner.x * step, y: corner.y * step })
}
