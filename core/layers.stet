// Offsets outlines where groups run together, by giving their shapes different radii.
//
// Each member and each route is a strand. A strand is one layer outside any earlier one of another
// group that it runs with, so a group only widens where it has to. Smaller groups come first, which
// puts a subgroup inside the group that contains it, and a child always comes before its parent.
//
// Layers are counted from the board's margin. A strand's shift is how much farther out than its
// layer it lies, because of its group's own margin or one beneath it. It's negative for a thin one.
import ./box_tree { BoxTree }
import ./family { Family }
import ./measures { Measures }
import ./neighbors { Line }
import ./plane { Bounds, Segment, Vec, vec }
import ./region { Core, Layer, Shape }
import ./routes { Route }
import ./scene { Item, Scene }

// Routes that stay within this many steps of each other, for as many, always run together.
const narrow = 6.0

// `owner` is the group itself, unless the strand is a route that it has from a descendant.
type Strand { group: Int, owner: Int, cores: List<Core> }

// How far a margin reaches from a core. It's a route's whole width.
fn radius_for(margin: F64, core: Core) -> F64 {
  if core is :member(_) { margin } else { margin / 2.0 }
}

// One core of a strand.
type Part { strand: Int, group: Int, owner: Int, core: Core }

// Leaves out an inherited leg, which is in the same place as its owner's.
fn Part.own_leg(self) -> Segment? {
  if @core is :leg(leg) and @owner == @group { leg } else { none }
}

// The shapes of each group, given each one's scene and routes.
pub fn shapes_of(
  scenes: [Scene],
  routes: [List<Route>],
  family: Family,
  measures: Measures,
) -> List<List<Shape>> {
  (margin, spacing) = (measures.margin, measures.spacing)
  strands = strands_of(scenes, routes, family)
  var parts = List<Part>()
  for id, strand in strands {
    for core in strand.cores {
      parts.push(Part { strand: id, group: strand.group, owner: strand.owner, core })
    }
  }

  tree = BoxTree(parts.map(part => part.core.bounds()))
  var stacks = Stacks {}
  for id, strand in strands {
    own_shift = radius_for(measures.extra_margin(strand.group), strand.cores[0])
    lower = strands_beneath(id, strand, own_shift, stacks, parts, tree, measures)
    stacks.add(
      lower.filter(other => not is_covered_anyway(strands[other], strand, family)),
      own_shift,
      spacing,
    )
  }

  Stacks { beneath, layers, shifts } = stacks
  tops = tops_of(beneath, layers)

  var member_lines = Map<Int, Line>()
  var shapes = List<Shape>()
  for part in parts {
    innermost = radius_for(margin, part.core)
    layer = Layer {
      radius: innermost + spacing * F64(layers[part.strand]),
      innermost,
      outermost: innermost + spacing * F64(tops[part.strand]),
    }

    var shape = Shape(part.core, layer, shifts[part.strand])
    reach = region.ample_room(shape.outermost)
    match part.core {
      :member(item) => {
        stacked = [part.group] + beneath[part.strand].map(id => strands[id].group)
        shape.passing = legs_passing(item, reach, scenes, strands, parts, tree, passer => {
          stacked.any(group => takes_in(group, passer, family, measures))
        })

        member_lines[part.strand] = Line {
          item,
          group: part.group,
          reach,
          inner: beneath[part.strand],
          layers_outside: tops[part.strand] - layers[part.strand],
        }
      }
      :leg(leg) => shape.passing = legs_beside(leg, reach, parts, tree, margin)
      :name(_) => panic("no name is placed yet")
    }

    shapes.push(shape)
  }

  avoided = neighbors.avoided_by(member_lines, scenes, measures)
  var by_group = List.filled(scenes.size, List<Shape>())
  for i, part in parts {
    by_group[part.group].push(Shape { ..shapes[i], avoided: avoided.get(part.strand) else [] })
  }

  by_group
}

// Whether a group keeps its own margin beside another's route, since that's its route too. No line
// that's outside it draws back either. NOTES.md leaves out two that both have the board's margin.
fn takes_in(group: Int, passer: Int, family: Family, measures: Measures) -> Bool {
  not (measures.has_boards_margin(group) and measures.has_boards_margin(passer))
    and family.is_ancestor(group, of: passer)
}

// The legs that are near an item, of the groups that are avoiding it and aren't taken in.
fn legs_passing(
  item: Item,
  reach: F64,
  scenes: [Scene],
  strands: [Strand],
  parts: [Part],
  tree: BoxTree,
  is_taken_in: fn(Int) -> Bool,
) -> List<Segment> {
  area = item.box.grown(reach)
  tree.meeting(area).filter_map(id => {
    leg = try parts[id].own_leg()
    group = parts[id].group
    is_passing = leg.meets(area) and scenes[group].is_obstacle(item)
    if is_passing
        and not is_taken_in(group)
        and not is_screened(leg, strands[parts[id].strand], item, scenes[group]) {
      leg
    } else {
      none
    }
  })
}

// Whether the member at one end of a route is between one of its legs and an item, so that the leg
// needs no room from the item's line. The leg is in that member, or is behind its near side and
// within 45 degrees of heading straight away.
fn is_screened(leg: Segment, route: Strand, item: Item, scene: Scene) -> Bool {
  (:leg(first), :leg(last)) =
    (route.cores[0], route.cores[route.cores.size - 1]) else panic("a route has only legs")
  [first.from, last.to].any(end => {
    member = scene.member_at(end) else return false
    facing = member.box.nearest(item.box.center())
    away = (facing - item.box.nearest(facing)).normalize_or_zero()
    is_behind = [leg.from, leg.to].all(point => (point - facing).dot(away) >= 0.0)
    member.box.covers(leg.bounds()) or (is_behind and leg.direction().dot(away).abs() > 0.7)
  })
}

// The legs that run alongside one, but too far off to nest with it. Without room for these, the
// layers of two stacks can widen onto each other. It goes by place alone, and not by group, so that
// all the layers of a stack draw back together.
fn legs_beside(
  leg: Segment,
  reach: F64,
  parts: [Part],
  tree: BoxTree,
  margin: F64,
) -> List<Segment> {
  var beside = List<Segment>()
  tree.each_along(leg, reach, (id, _) => {
    other = parts[id].own_leg() else return
    if length_alongside(leg, other, reach) > 0.0 and length_alongside(leg, other, margin) == 0.0 {
      beside.push(other)
    }
  })

  beside
}

// Whether a route is a descendant's that another of the outer group's strands goes around. Going
// around it with this one too would widen all of this one, and not just where they run together.
fn is_covered_anyway(inner: Strand, outer: Strand, family: Family) -> Bool {
  inner.cores[0] is :leg(_)
    and inner.owner != outer.owner
    and family.is_ancestor(outer.group, of: inner.group)
}

// The groups from the inside out. A parent with no more members than its child comes just after it,
// if it would have come before.
fn ranked(scenes: [Scene], family: Family) -> List<Int> {
  var ranks = List.filled_by(scenes.size, group => (scenes[group].members.size, group, 0))
  for generation in family.generations {
    for group in generation {
      parent = family.parents[group] else continue
      (size, position, delay) = ranks[group]
      if ranks[parent] <= ranks[group] { ranks[parent] = (size, position, delay + 1) }
    }
  }

  List.filled_by(scenes.size, group => group).sorted_by(group => ranks[group])
}

fn strands_of(scenes: [Scene], routes: [List<Route>], family: Family) -> List<Strand> {
  var strands = List<Strand>()
  for group in ranked(scenes, family) {
    for item in scenes[group].uncovered_members() {
      strands.push(Strand { group, owner: group, cores: [:member(item)] })
    }

    for route in routes[group] {
      cores = plane.legs(route.path).map(leg => Core.leg(leg))
      strands.push(Strand { group, owner: route.owner, cores })
    }
  }

  // A card comes before a frame around it, or widening the card's line could put it on the frame's.
  strands.sort_by(strand => {
    if strand.cores[0] is :member(item) { item.box.girth() } else { 0.0 }
  })

  strands
}

// The earlier strands of other groups that the one at some position runs with. `stacks` has those.
fn strands_beneath(
  position: Int,
  strand: Strand,
  own_shift: F64,
  stacks: Stacks,
  parts: [Part],
  tree: BoxTree,
  measures: Measures,
) -> List<Int> {
  (margin, spacing) = (measures.margin, measures.spacing)
  var shared_lengths = Map<Int, F64>()
  for core in strand.cores {
    tree.each(
      box => core.is_near(box, margin),
      (id, _) => {
        other = parts[id]
        if other.strand < position and other.group != strand.group {
          shift = stacks.shifts[other.strand] - own_shift
          inset = max(margin, spacing * F64(stacks.layers[other.strand] + 1) + shift)
          length = shared_length(core, other.core, margin, inset)
          shared_lengths.get_or_insert(other.strand, 0.0) += length
        }
      },
    )
  }

  shared_lengths.filter_map((id, length) => if length > margin { id } else { none })
}

// For how far the outlines of two cores would run together, without an offset. A member that's at
// least `inset` inside another is clear of it.
fn shared_length(a: Core, b: Core, margin: F64, inset: F64) -> F64 {
  match (a, b) {
    (:member(one), :member(other)) => {
      is_stacked =
        is_just_inside(one.box, other.box, inset) or is_just_inside(other.box, one.box, inset)
      if is_stacked { F64.infinity() } else { 0.0 }
    }
    (:leg(one), :leg(other)) => {
      // A narrow gap squeezes outlines whatever their margin, so a short run along one counts too.
      near = min(margin, narrow)
      max(length_alongside(one, other, margin), length_alongside(one, other, near) / near * margin)
    }
    else => 0.0
  }
}

// Whether one box lies in another, and within `inset` of its side. That holds of a box and itself.
fn is_just_inside(inner: Bounds, outer: Bounds, inset: F64) -> Bool {
  outer.holds(inner) and not outer.covers(inner.grown(inset))
}

// How much of one leg is within `width` of another. Legs that just cross don't count.
fn length_alongside(leg: Segment, other: Segment, width: F64) -> F64 {
  if not leg.is_aligned_with(other) { return 0.0 }
  along = leg.direction()
  (from, to) = (other.from - leg.from, other.to - leg.from)
  turned = Segment {
    from: vec(along.dot(from), along.cross(from)),
    to: vec(along.dot(to), along.cross(to)),
  }

  turned.length_within(Bounds { low: vec(0.0, -width), high: vec(leg.length(), width) })
}

// For each strand so far, the earlier ones that it runs with, its layer and its shift.
type Stacks { beneath: List<List<Int>> = [], layers: List<Int> = [], shifts: List<F64> = [] }
  // Strands that run together never share a layer, and one that runs alone isn't widened.
  claim @layers.size == @beneath.size
  claim every i, lower in @beneath {
    every j in lower { 0 <= j < i and @layers[j] < @layers[i] }
  }
  claim every i, lower in @beneath {
    if lower.is_empty() { @layers[i] == 0 }
  }

// `own_shift` is what the strand would have if it ran alone.
fn Stacks.add(edit self, take lower: List<Int>, own_shift: F64, spacing: F64) {
  require every j in lower { 0 <= j < @layers.size }

  claim @beneath == old @beneath + [old lower]

  var layer = 0
  for j in lower { layer = max(layer, @layers[j] + 1) }

  // It lies at its own margin, or a spacing outside the widest strand beneath it if that's farther.
  var shift = own_shift - spacing * F64(layer)
  for j in lower {
    shift = max(shift, @shifts[j] - spacing * F64(layer - @layers[j] - 1))
  }

  @shifts.push(shift)
  @layers.push(layer)
  @beneath.push(lower)
}

// For each strand, the highest layer that's stacked on it. Where room is short, a stack is scaled
// down to fit that one, which keeps its layers in order.
fn tops_of(beneath: [List<Int>], layers: [Int]) -> List<Int> {
  require layers.size == beneath.size
  require every i, lower in beneath {
    every j in lower { 0 <= j < i }
  }

  // A strand is scaled down at least as much as any that's stacked on it.
  claim result.size == layers.size and every i in 0..layers.size { result[i] >= layers[i] }
  claim every i, lower in beneath {
    every j in lower { result[j] >= result[i] }
  }

  var tops = copy layers
  for i, lower in reverse beneath {
    for at, j in lower {
      invariant every done in 0..at { tops[lower[done]] >= tops[i] }

      tops[j] = max(tops[j], tops[i])
    }
  }

  tops
}
