// Draws a snug outline around each group of items that are already placed.
//
//     for outline in outlines.draw(items, groups, margin: 12.0) { … outline.pieces … }
//
// Coordinates are in any unit that you like. As on a screen, y grows downward.

pub module

part promises, proofs/outlines

import ./core/ancestry
import ./core/drawing { Figure }
import ./core/family { Family }
import ./core/grid
import ./core/islands { is_partition }
import ./core/labels
import ./core/measures { Measures }
import ./core/plane { Bounds, Vec, vec }
import ./core/routes
import ./core/scene { Board, Item, Scene, is_rising }
import ./core/shapes { shapes_of }
import ./core/terrain { Terrain }
import ./core/tracing { Patch }

pub data Point { x: F64, y: F64 }

// `x` and `y` are the top left corner. A rectangle with no width or height is a line or a point.
pub data Rect { x: F64, y: F64, width: F64, height: F64 }

pub data Group {
  // Positions in the list of items. A parent has all its descendants' members as well.
  members: List<Int>,

  // The room that the group's name needs. It's four margins wide and one high unless you give it.
  label_width: F64? = none,
  label_height: F64? = none,

  // The position of the group that this one is inside, which may be earlier or later in the list.
  parent: Int? = none,

  // Takes the place of the board's margin around this group's members, and as the width of its
  // routes. It must be from half to four times the board's.
  margin: F64? = none,
}

pub data Options {
  // The step of the grid on which outlines are traced. It's a sixth of the margin unless you give
  // it. A finer one gets through narrower gaps, and takes longer.
  resolution: F64? = none,

  // The space between outlines that run together. It's a third of the margin unless you give it.
  spacing: F64? = none,
}

// A place for a group's name. `at` is on the piece's edge, and `box` is just outside it there.
pub data Label { at: Point, box: Rect }

// One connected part of a group's outline. The last point of a ring joins its first. `edge` runs
// clockwise and `holes` anticlockwise, so either fill rule works.
pub data Piece { edge: List<Point>, holes: List<List<Point>>, members: List<Int>, label: Label }

// `enclosed` lists the outsiders that are wholly or partly inside, in order. Each of them is less
// than two steps of the resolution from a member, both across and down.
pub data Outline { pieces: List<Piece>, enclosed: List<Int> }

// All the pieces and their holes, for the `d` of an SVG path or for a canvas's Path2D.
pub fn Outline.svg_path(self) -> Text {
  var path = ""
  for piece in @pieces {
    add_ring(edit path, piece.edge)
    for hole in piece.holes { add_ring(edit path, hole) }
  }

  path
}

fn add_ring(edit path: Text, ring: [Point]) {
  for i, point in ring {
    path.add("{if i == 0 { "M" } else { "L" }}{point.x} {point.y}")
  }

  path.add("Z")
}

// Positions count from 0, in the lists that `draw` was given.
pub type Problem =
  | bad_margin
  | bad_resolution
  | bad_spacing
  | bad_item(Int)
  | item_too_far(Int)
  | no_such_item(UnknownMember)
  | bad_label_size(Int)
  | no_such_parent(Int)
  | own_ancestor(Int)
  | bad_group_margin(Int)

pub data UnknownMember { group: Int, member: Int }

pub Problem is Shown {
  fn text(self) -> Text {
    match self {
      :bad_margin => "the margin must be from 1e-100 to 1e100"
      :bad_resolution => "the resolution must be from a billionth to a billion times the margin"
      :bad_spacing => "the spacing must be from 0 to a billion steps of the resolution"
      :bad_item(item) => "item {item} has a negative size, or a number that isn't finite"
      :item_too_far(item) => "item {item} is over a billion steps of the resolution from the origin"
      :no_such_item(at) => "group {at.group} names item {at.member}, which doesn't exist"
      :bad_label_size(group) => "group {group}'s label must be from 0 to a billion steps in size"
      :no_such_parent(group) => "group {group} names a parent that doesn't exist"
      :own_ancestor(group) => "group {group} is its own ancestor"
      :bad_group_margin(group) =>
        "group {group}'s margin must be from half to four times the board's"
    }
  }
}

// Within this many steps of the origin, a float is exact to under a millionth of a step. Farther
// out, rounding could carry an outline across an item's side.
const max_steps = 1e9

// Returns an outline for each group, in the same order. A group with no members has no pieces.
// `margin` is the space between a member and its outline, where there's room for it and the group
// gives none of its own. All else that's measured in margins goes by this one.
//
// The terms that its claims use are in promises.stet.
pub fn draw(
  items: [Rect],
  groups: [Group],
  margin: F64,
  options: Options = Options {},
) -> List<Outline> fails Problem {
  spec step = options.resolution else (margin / 6.0)

  // It only refuses what a `Problem` describes, and otherwise draws every group.
  claim succeeds == is_drawable(items, groups, margin, options)
  claim if succeeds { result.size == groups.size }

  // Part of rules 1 and 2. No corner of an edge or a hole touches a member, or an outsider that's
  // over two steps from every member. Which side of the outline each item is on is only tested.
  claim if succeeds {
    every i, outline in result {
      every piece in outline.pieces { has_clear_corners(piece, items, members_of(groups, i), step) }
    }
  }

  // Rule 3. Only an outsider that's within two steps of a member is listed, once and in order.
  claim if succeeds {
    every i, outline in result {
      is_rising(outline.enclosed)
        and every id in outline.enclosed { is_too_close(items, members_of(groups, i), id, step) }
    }
  }

  // Each member, inherited or not, is listed in exactly one piece. Every piece has a member, and
  // lists nothing else.
  claim if succeeds {
    every i, outline in result {
      is_partition(outline.pieces.map(piece => piece.members), members_of(groups, i))
    }
  }

  // Rule 7. Each piece's label has its spot on one of the sides of that piece's edge.
  claim if succeeds {
    every outline in result {
      every piece in outline.pieces { has_label_on_edge(piece, step) }
    }
  }

  scale = Scale(margin, options)
  board = board_of(items, scale.step)
  label_sizes = List.filled_by(groups.size, group => label_size(groups, group, scale))
  for position, group in groups {
    if group.members.first_where(member => not (0 <= member < items.size)) is some(member) {
      fail :no_such_item(UnknownMember { group: position, member })
    }
  }

  parents = parents_of(groups)
  own_margins = own_margins_of(groups, margin, scale.step)
  measures = Measures { margin: scale.margin, spacing: scale.spacing, own_margins }
  members = all_members(groups, parents)
  scenes = members.map(ids => Scene(board, ids))
  prove every i, scene in scenes { is_scene_of(scene, items, members[i], step) }
  family = Family(parents, members)
  terrains = List.filled_by(scenes.size, group => Terrain(scenes[group], measures, group))
  paths = routes.routes_of(terrains, family)
  shapes = shapes_of(scenes, paths, family, measures)
  figures = drawing.figures_of(board, scenes, shapes, label_sizes, family, measures)

  var drawn = List<Outline>()
  for i, scene in scenes {
    invariant every done, earlier in drawn { keeps_promises(earlier, items, members[done], step) }

    outline = Outline {
      pieces: scale.pieces(figures[i]),
      enclosed: tracing.enclosed(scene, figures[i].patches),
    }

    proof scaling_keeps_promises(outline, figures[i].patches, scene, items, members[i], step)
    drawn.push(outline)
  }

  prove every i, outline in drawn {
    keeps_promises(outline, items, members_of(groups, i), step)
  } by {
    keeps_promises_to_all_members(outline, items, members[i], groups, i, step)
  }

  drawn
}

// `step` is the resolution in the caller's units, and the other lengths are in steps.
type Scale { step: F64, margin: F64, spacing: F64 }

fn Scale.new(margin: F64, options: Options) -> Scale fails Problem {
  // In this range, no length overflows or loses precision on its way to or from steps.
  if not (1e-100 <= margin <= 1e100) { fail :bad_margin }
  step = options.resolution else margin / 6.0
  if not (1.0 / max_steps <= step / margin <= max_steps) { fail :bad_resolution }
  spacing = (options.spacing else margin / 3.0) / step
  if not (0.0 <= spacing <= max_steps) { fail :bad_spacing }
  Scale { step, margin: margin / step, spacing }
}

fn board_of(items: [Rect], step: F64) -> Board fails Problem {
  claim succeeds == every item in items { is_usable(item, step) }
  claim if succeeds {
    result.items.size == items.size
      and every id, item in items { is_scaled(result.items[id].box, item, step) }
  }

  Board(List.filled_by(items.size, item => in_steps(items, item, step)))
}

fn in_steps(items: [Rect], item: Int, step: F64) -> Bounds fails Problem {
  claim succeeds == is_usable(items[item], step)
  claim if succeeds {
    grid.is_in_range(result) and is_scaled(result, items[item], step)
  }

  Rect { x, y, width, height } = items[item]
  if not [x, y, width, height].all(number => number.is_finite()) { fail :bad_item(item) }
  if width < 0.0 or height < 0.0 { fail :bad_item(item) }
  box = Bounds { low: vec(x, y) / step, high: vec(x + width, y + height) / step }
  farthest = max(box.low.max_abs_component(), box.high.max_abs_component())
  if not (farthest <= max_steps) { fail :item_too_far(item) }
  box
}

fn label_size(groups: [Group], group: Int, scale: Scale) -> Vec fails Problem {
  claim succeeds == has_usable_label(groups[group], scale.margin, scale.step)

  width = groups[group].label_width.map(given => given / scale.step) else (4.0 * scale.margin)
  height = groups[group].label_height.map(given => given / scale.step) else scale.margin
  if not (0.0 <= width <= max_steps and 0.0 <= height <= max_steps) { fail :bad_label_size(group) }
  vec(width, height)
}

// Each group's own margin, in steps.
fn own_margins_of(groups: [Group], margin: F64, step: F64) -> List<F64> fails Problem {
  claim succeeds == every group in groups { has_usable_margin(group, margin) }

  for position, group in groups {
    if group.margin is some(own) and not (margin / 2.0 <= own <= 4.0 * margin) {
      fail :bad_group_margin(position)
    }
  }

  groups.map(group => (group.margin else margin) / step)
}

fn parents_of(groups: [Group]) -> List<Int?> fails Problem {
  claim succeeds == has_usable_parents(groups)
  claim if succeeds { result == groups.map(group => group.parent) }

  for position, group in groups {
    if group.parent is some(parent) and not (0 <= parent < groups.size) {
      fail :no_such_parent(position)
    }
  }

  parents = groups.map(group => group.parent)
  if ancestry.first_on_loop(parents) is some(group) { fail :own_ancestor(group) }
  parents
}

fn all_members(groups: [Group], parents: [Int?]) -> List<List<Int>> {
  proved require has_usable_parents(groups), parents == groups.map(group => group.parent)

  claim result.size == groups.size and every i, ids in result {
    every id: Int { ids.has(id) == members_of(groups, i).has(id) }
  }

  listed = groups.map(group => group.members)
  ancestry.with_inherited(listed, parents)
}

fn Scale.point(self, at: Vec) -> Point { Point { x: at.x * @step, y: at.y * @step } }

fn Scale.pieces(self, figure: Figure) -> List<Piece> {
  proved require figure.is_labeled()

  claim result.map(piece => piece.members) == figure.patches.map(patch => patch.members)
  claim every piece in result { has_label_on_edge(piece, @step) }
  claim result.size == figure.patches.size
    and every i, piece in result { is_scaled_patch(piece, figure.patches[i], @step) }

  List.filled_by(figure.patches.size, i => @piece(figure.patches[i], figure.spots[i]))
}

fn Scale.piece(self, patch: Patch, spot: labels.Spot) -> Piece {
  claim result.members == patch.members and is_scaled_patch(result, patch, @step)
  claim if labels.is_on(spot.at, patch.edge) { has_label_on_edge(result, @step) }

  (corner, size) = (@point(spot.box.low), @point(spot.box.size()))
  Piece {
    edge: patch.edge.map(at => @point(at)),
    holes: patch.holes.map(hole => hole.map(at => @point(at))),
    members: patch.members,
    label: Label {
      at: @point(spot.at),
      box: Rect { x: corner.x, y: corner.y, width: size.x, height: size.y },
    },
  }
}
