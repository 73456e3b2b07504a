// Decides what each line makes room for, besides its group's obstacles. That's other groups' routes
// that go by, and items that aren't the same to every group.
//
// A line draws back from its group's obstacles. The lines inside it have to draw back from those
// too, or it could be squeezed right onto them. But no line gives up its own margin for an item
// that its group holds, so there the lines outside it stay farther out.
import ./family { Family }
import ./layers { Placement }
import ./measures { Measures }
import ./plane { Segment }
import ./region { Avoided }
import ./routes { Route }
import ./scene { Item, Scene }
import ./strands { Part, StrandId, Strands }

// A frame that's within this many steps of a member leaves no room for two lines between them.
const narrowest = 2.0

// A group's line around one of its members.
type Line { item: Item, group: Int, placement: read Placement }

// `lines` has a line for each strand that's a member, and `groups_on` has the groups that have a
// line around each item. Both are in order from the inside out.
pub type Neighbors {
  strands: read Strands,
  placements: [Placement],
  scenes: [Scene],
  family: read Family,
  measures: read Measures,
  lines: Map<StrandId, Line>,
  groups_on: Map<Int, List<Int>>,
}

// `placements` has each strand's, and `scenes` has each group's.
pub fn Neighbors.new(
  strands: read Strands,
  placements: [Placement],
  scenes: [Scene],
  family: read Family,
  measures: read Measures,
) -> Neighbors {
  var lines = Map<StrandId, Line>(), groups_on = Map<Int, List<Int>>()
  for id, strand in strands.all {
    :member(item) = strand.course else continue
    lines[id] = Line { item, group: strand.group, placement: placements[id] }
    groups_on.get_or_insert(item.id, []).push(strand.group)
  }

  Neighbors { strands, placements, scenes, family, measures, lines, groups_on }
}

// The legs that are near a member, of the groups that are avoiding it. If a line takes a route in,
// no line that's outside it draws back from that route either.
pub fn Neighbors.legs_passing(self, member: StrandId) -> List<Segment> {
  Line { item, group, placement } = @lines[member]
  stacked = [group] + placement.beneath.map(inner => @strands.all[inner].group)
  area = item.box.grown(placement.reach())
  @strands.tree.meeting(area).filter_map(id => {
    Part { strand, group: passer, core } = @strands.parts[id]
    if core is :leg(leg)
        and @strands.all[strand].own_route() is some(route)
        and leg.meets(area)
        and @scenes[passer].is_obstacle(item)
        and not stacked.any(each => @takes_in(each, passer))
        and not is_screened(leg, route, item, @scenes[passer]) {
      leg
    } else {
      none
    }
  })
}

// Whether a group keeps its own margin beside another's route. An ancestor surrounds that route, so
// drawing back from it would only cost the margin that rule 14 promises.
//
// The exception is deliberate. Boards that give no margins were drawn before that rule, with the
// parent drawing back, and their outlines mustn't move. It goes by the margins' values, since
// giving the board's is the same as giving none (rule 15).
fn Neighbors.takes_in(self, group: Int, passer: Int) -> Bool {
  are_both_plain = @measures.has_boards_margin(group) and @measures.has_boards_margin(passer)
  not are_both_plain and @family.is_ancestor(group, of: passer)
}

// Whether the member at one end of a route is between one of its legs and an item, so that the leg
// needs no room from the item's line. The leg is in that member, or is behind its near side and
// within 45 degrees of heading straight away.
fn is_screened(leg: Segment, route: Route, item: Item, scene: Scene) -> Bool {
  [route.path[0], route.path[route.path.size - 1]].any(end => {
    member = scene.member_at(end) else return false
    facing = member.box.nearest(item.box.center())
    away = (facing - item.box.nearest(facing)).normalize_or_zero()
    is_behind = [leg.from, leg.to].all(point => (point - facing).dot(away) >= 0.0)
    member.box.covers(leg.bounds()) or (is_behind and leg.direction().dot(away).abs() > 0.7)
  })
}

// The legs that run alongside one of a route's, but too far off to nest with it. Without room for
// these, the layers of two stacks can widen onto each other. It goes by place alone, and not by
// group, so that all the layers of a stack draw back together.
pub fn Neighbors.legs_beside(self, route: StrandId, leg: Segment) -> List<Segment> {
  reach = @placements[route].reach()
  var beside = List<Segment>()
  @strands.tree.each_along(leg, reach, (id, _) => {
    part = @strands.parts[id]
    if part.core is :leg(other)
        and @strands.all[part.strand].own_route() is not none
        and leg.length_alongside(other, reach) > 0.0
        and leg.length_alongside(other, @measures.margin) == 0.0 {
      beside.push(other)
    }
  })

  beside
}

// The items that each member's line draws back from. It leaves out the obstacles that may squeeze a
// line freely.
pub fn Neighbors.avoided_items(self) -> Map<StrandId, List<Avoided>> {
  squeezers = @squeezers()
  var avoided = Map<StrandId, List<Avoided>>()
  for strand, line in @lines {
    ids = squeezers.get(strand) else continue
    (scene, floors) = (@scenes[line.group], @floors_for(line, avoided))
    avoided[strand] = ids.filter_map(id => {
      item = scene.board.items[id]
      var least = floors.get(id) else 0.0
      if scene.holds(item) { least = max(least, @measures.own_margins[line.group]) }
      if least == 0.0 and scene.is_obstacle(item) { return none }
      Avoided { id, box: item.box, least }
    })
  }

  avoided
}

// The ids of all the items that lines draw back from. It works from the outside in.
fn Neighbors.squeezers(self) -> Map<StrandId, List<Int>> {
  var squeezers = Map<StrandId, List<Int>>(), from_outside = Map<StrandId, Set<Int>>()
  for strand in reverse @lines.keys() {
    line = @lines[strand]
    (scene, outer) = (@scenes[line.group], from_outside.swap_remove(strand) else Set())

    // Most lines are alone, and only a frame could make a difference to those.
    if line.placement.beneath.is_empty() and outer.is_empty() and not scene.has_frames { continue }
    ids = scene.board.tree.meeting(line.item.box.grown(line.placement.reach()))
      .filter(id => @draws_back(line, scene.board.items[id], squeezes_outer: outer.has(id)))

    for inner in line.placement.beneath { from_outside.get_or_insert(inner, Set()).extend(ids) }
    squeezers[strand] = ids
  }

  squeezers
}

fn Neighbors.draws_back(self, line: Line, item: Item, squeezes_outer: Bool) -> Bool {
  gap = item.box.gap(line.item.box)
  if @avoids(line.group, item, gap) { return true }

  // Any nearer, a frame squeezes the outer line well inside this one.
  if @scenes[line.group].is_frame(item) {
    return squeezes_outer and gap > @measures.own_margins[line.group]
  }

  // A line that merges doesn't draw back, so one that's outside it would land on it by doing so.
  not @merges(line, item)
    and (squeezes_outer or @is_contested(line, item, gap))
    and not line.placement.beneath.any(inner => @merges(@lines[inner], item))
}

// Whether the group's other member has an outer line, which takes its share of the gap from there.
fn Neighbors.is_contested(self, line: Line, member: Item, gap: F64) -> Bool {
  groups = @groups_on.get(member.id) else return false
  position = groups.find(line.group) else return false
  groups[position + 1..].any(outer => @avoids(outer, line.item, gap))
}

// Whether a group draws back from an item on its own account. A frame counts if it has a line.
fn Neighbors.avoids(self, group: Int, item: Item, gap: F64) -> Bool {
  scene = @scenes[group]
  scene.is_obstacle(item) or (scene.is_frame(item) and gap > narrowest and @groups_on.has(item.id))
}

// Whether a line surely merges with its group's around another item. A joint's curve is two margins
// across, but a mouth that's a little narrower than that may stay open.
fn Neighbors.merges(self, line: Line, item: Item) -> Bool {
  item.box.gap(line.item.box) <= 2.0 * @measures.own_margins[line.group] + 1.5 * @measures.margin
    and @scenes[line.group].holds(item)
}

// Where an inner line keeps some radius toward an item, the least that puts this line outside it.
// The outer lines share what's left of half the gap.
fn Neighbors.floors_for(self, line: Line, avoided: Map<StrandId, List<Avoided>>) -> Map<Int, F64> {
  var floors = Map<Int, F64>()
  for strand in line.placement.beneath {
    (inner, theirs) = (@lines[strand], avoided.get(strand) else continue)
    for each in theirs {
      if each.least == 0.0 { continue }
      gap = each.box.gap(inner.item.box)

      // Each outer line takes one offset, and half of another is left before the gap's middle. So
      // the last line is a whole offset from one that does the same on the other side.
      offset_count = F64(inner.placement.layers_outside) + 0.5
      offset = min(@measures.spacing, (gap / 2.0 - each.least) / offset_count)

      // A frame may be nearer to the item than a card in it is.
      inset = gap - each.box.gap(line.item.box)
      edit floor = floors.get_or_insert(each.id, 0.0)
      floor = max(floor, each.least + offset - inset)
    }
  }

  floors
}
