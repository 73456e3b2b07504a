// Keeps lines apart in the gap between two items, where the items aren't the same to every group.
//
// A line draws back from its group's obstacles. The lines inside it have to draw back from those
// too, or it could be squeezed right onto them. But no line gives up its own margin for an item
// that its group holds, so there the lines outside it stay farther out.
import ./measures { Measures }
import ./region { Avoided }
import ./scene { Item, Scene }

// A frame that's within this many steps of a member leaves no room for two lines between them.
const narrowest = 2.0

// A group's line around one of its members. Nothing beyond `reach` can squeeze it. `inner` has the
// keys of the lines that it lies outside, and `layers_outside` counts the layers that lie outside
// it.
pub data Line { item: Item, group: Int, reach: F64, inner: List<Int>, layers_outside: Int }

// `groups_on` has the groups that have a line around each item, from the inside out.
type Neighbors {
  lines: read Map<Int, Line>,
  groups_on: Map<Int, List<Int>>,
  scenes: [Scene],
  measures: read Measures,
}

// What lines draw back from, by their keys. It leaves out the obstacles that may squeeze a line
// freely. Each line must come after those that it lies outside.
pub fn avoided_by(
  lines: Map<Int, Line>,
  scenes: [Scene],
  measures: Measures,
) -> Map<Int, List<Avoided>> {
  var groups_on = Map<Int, List<Int>>()
  for _, line in lines { groups_on.get_or_insert(line.item.id, []).push(line.group) }
  neighbors = Neighbors { lines, groups_on, scenes, measures }

  squeezers = neighbors.squeezers()
  var avoided = Map<Int, List<Avoided>>()
  for key, line in lines {
    ids = squeezers.get(key) else continue
    (scene, floors) = (scenes[line.group], neighbors.floors_for(line, avoided))
    avoided[key] = ids.filter_map(id => {
      item = scene.board.items[id]
      var least = floors.get(id) else 0.0
      if scene.holds(item) { least = max(least, measures.own_margins[line.group]) }
      if least == 0.0 and scene.is_obstacle(item) { return none }
      Avoided { id, box: item.box, least }
    })
  }

  avoided
}

// The ids of all the items that lines draw back from. It works from the outside in.
fn Neighbors.squeezers(self) -> Map<Int, List<Int>> {
  var squeezers = Map<Int, List<Int>>(), from_outside = Map<Int, Set<Int>>()
  for key in reverse @lines.keys() {
    line = @lines[key]
    (scene, outer) = (@scenes[line.group], from_outside.swap_remove(key) else Set())

    // Most lines are alone, and only a frame could make a difference to those.
    if line.inner.is_empty() and outer.is_empty() and not scene.has_frames { continue }
    ids = scene.board.tree.meeting(line.item.box.grown(line.reach))
      .filter(id => @draws_back(line, scene.board.items[id], squeezes_outer: outer.has(id)))

    for inner in line.inner { from_outside.get_or_insert(inner, Set()).extend(ids) }
    squeezers[key] = ids
  }

  squeezers
}

fn Neighbors.draws_back(self, line: Line, item: Item, squeezes_outer: Bool) -> Bool {
  gap = item.box.gap(line.item.box)
  if @avoids(line.group, item, gap) { return true }

  // Any nearer, a frame squeezes the outer line well inside this one.
  if @scenes[line.group].is_frame(item) {
    return squeezes_outer and gap > @measures.own_margins[line.group]
  }

  // A line that merges doesn't draw back, so one that's outside it would land on it by doing so.
  not @merges(line, item)
    and (squeezes_outer or @is_contested(line, item, gap))
    and not line.inner.any(key => @merges(@lines[key], item))
}

// Whether the group's other member has an outer line, which takes its share of the gap from there.
fn Neighbors.is_contested(self, line: Line, member: Item, gap: F64) -> Bool {
  groups = @groups_on.get(member.id) else return false
  position = groups.find(line.group) else return false
  groups[position + 1..].any(outer => @avoids(outer, line.item, gap))
}

// Whether a group draws back from an item on its own account. A frame counts if it has a line.
fn Neighbors.avoids(self, group: Int, item: Item, gap: F64) -> Bool {
  scene = @scenes[group]
  scene.is_obstacle(item) or (scene.is_frame(item) and gap > narrowest and @groups_on.has(item.id))
}

// Whether a line surely merges with its group's around another item. A joint's curve is two margins
// across, but a mouth that's a little narrower than that may stay open.
fn Neighbors.merges(self, line: Line, item: Item) -> Bool {
  item.box.gap(line.item.box) <= 2.0 * @measures.own_margins[line.group] + 1.5 * @measures.margin
    and @scenes[line.group].holds(item)
}

// Where an inner line keeps some radius toward an item, the least that puts this line outside it.
// The outer lines share what's left of half the gap.
fn Neighbors.floors_for(self, line: Line, avoided: Map<Int, List<Avoided>>) -> Map<Int, F64> {
  var floors = Map<Int, F64>()
  for key in line.inner {
    (inner, theirs) = (@lines[key], avoided.get(key) else continue)
    for each in theirs {
      if each.least == 0.0 { continue }
      gap = each.box.gap(inner.item.box)
      offset = min(@measures.spacing, (gap / 2.0 - each.least) / (F64(inner.layers_outside) + 0.5))

      // A frame may be nearer to the item than a card in it is.
      inset = gap - each.box.gap(line.item.box)
      edit floor = floors.get_or_insert(each.id, 0.0)
      floor = max(floor, each.least + offset - inset)
    }
  }

  floors
}
