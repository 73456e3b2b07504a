// Offsets outlines where groups run together, by giving their shapes different radii.
//
// A strand is one layer outside any earlier one of another group that it runs with, so a group only
// widens where it has to.
//
// Layers are counted from the board's margin. A strand's shift is how much farther out than its
// layer it lies, because of its group's own margin or one beneath it. It's negative for a thin one.
import ./family { Family }
import ./measures { Measures }
import ./neighbors { Line }
import ./plane { Bounds, Segment, Vec, vec }
import ./region { Core, Layer, Shape }
import ./routes { Route }
import ./scene { Item, Scene }
import ./strands { Part, Strand, StrandId, Strands }

// Routes that stay within this many steps of each other, for as many, always run together.
const narrow = 6.0

// The shapes of each group, given each one's scene and routes.
pub fn shapes_of(
  scenes: [Scene],
  routes: [List<Route>],
  family: Family,
  measures: Measures,
) -> List<List<Shape>> {
  (margin, spacing) = (measures.margin, measures.spacing)
  strands = Strands(scenes, routes, family)
  var stacks = Stacks {}
  for id, strand in strands.all {
    own_shift = strand.radius_for(measures.extra_margin(strand.group))
    lower = strands_beneath(id, own_shift, strands, stacks, measures)
    stacks.add(
      lower.filter(other => not is_covered_anyway(strands.all[other], strand, family)),
      own_shift,
      spacing,
    )
  }

  Stacks { beneath, layers, shifts } = stacks
  tops = tops_of(beneath, layers)

  var member_lines = Map<Int, Line>()
  var shapes = List<Shape>()
  for part in strands.parts {
    innermost = strands.all[part.strand].radius_for(margin)
    layer = Layer {
      radius: innermost + spacing * F64(layers[part.strand]),
      innermost,
      outermost: innermost + spacing * F64(tops[part.strand]),
    }

    var shape = Shape(part.core, layer, shifts[part.strand])
    reach = region.ample_room(shape.outermost)
    match part.core {
      :member(item) => {
        stacked = [part.group] + beneath[part.strand].map(id => strands.all[id].group)
        shape.passing = legs_passing(item, reach, scenes, strands, passer => {
          stacked.any(group => takes_in(group, passer, family, measures))
        })

        member_lines[part.strand] = Line {
          item,
          group: part.group,
          reach,
          inner: beneath[part.strand],
          layers_outside: tops[part.strand] - layers[part.strand],
        }
      }
      :leg(leg) => shape.passing = legs_beside(leg, reach, strands, margin)
      :name(_) => panic("no name is placed yet")
    }

    shapes.push(shape)
  }

  avoided = neighbors.avoided_by(member_lines, scenes, measures)
  var by_group = List.filled(scenes.size, List<Shape>())
  for i, part in strands.parts {
    by_group[part.group].push(Shape { ..shapes[i], avoided: avoided.get(part.strand) else [] })
  }

  by_group
}

// Whether a group keeps its own margin beside another's route, since that's its route too. No line
// that's outside it draws back either. NOTES.md leaves out two that both have the board's margin.
fn takes_in(group: Int, passer: Int, family: Family, measures: Measures) -> Bool {
  not (measures.has_boards_margin(group) and measures.has_boards_margin(passer))
    and family.is_ancestor(group, of: passer)
}

// The legs that are near an item, of the groups that are avoiding it and aren't taken in.
fn legs_passing(
  item: Item,
  reach: F64,
  scenes: [Scene],
  strands: Strands,
  is_taken_in: fn(Int) -> Bool,
) -> List<Segment> {
  area = item.box.grown(reach)
  strands.tree.meeting(area).filter_map(id => {
    Part { strand, group, core } = strands.parts[id]
    if core is :leg(leg)
        and strands.all[strand].own_route() is some(route)
        and leg.meets(area)
        and scenes[group].is_obstacle(item)
        and not is_taken_in(group)
        and not is_screened(leg, route, item, scenes[group]) {
      leg
    } else {
      none
    }
  })
}

// Whether the member at one end of a route is between one of its legs and an item, so that the leg
// needs no room from the item's line. The leg is in that member, or is behind its near side and
// within 45 degrees of heading straight away.
fn is_screened(leg: Segment, route: Route, item: Item, scene: Scene) -> Bool {
  [route.path[0], route.path[route.path.size - 1]].any(end => {
    member = scene.member_at(end) else return false
    facing = member.box.nearest(item.box.center())
    away = (facing - item.box.nearest(facing)).normalize_or_zero()
    is_behind = [leg.from, leg.to].all(point => (point - facing).dot(away) >= 0.0)
    member.box.covers(leg.bounds()) or (is_behind and leg.direction().dot(away).abs() > 0.7)
  })
}

// The legs that run alongside one, but too far off to nest with it. Without room for these, the
// layers of two stacks can widen onto each other. It goes by place alone, and not by group, so that
// all the layers of a stack draw back together.
fn legs_beside(leg: Segment, reach: F64, strands: Strands, margin: F64) -> List<Segment> {
  var beside = List<Segment>()
  strands.tree.each_along(leg, reach, (id, _) => {
    part = strands.parts[id]
    :leg(other) = part.core else return
    if strands.all[part.strand].own_route() is none { return }
    if length_alongside(leg, other, reach) > 0.0 and length_alongside(leg, other, margin) == 0.0 {
      beside.push(other)
    }
  })

  beside
}

// Whether a route is a descendant's that another of the outer group's strands goes around. Going
// around it with this one too would widen all of this one, and not just where they run together.
fn is_covered_anyway(inner: Strand, outer: Strand, family: Family) -> Bool {
  inner.course is :route(inner_route)
    and outer.course is :route(outer_route)
    and inner_route.owner != outer_route.owner
    and family.is_ancestor(outer.group, of: inner.group)
}

// The earlier strands of other groups that one runs with. `stacks` has those.
fn strands_beneath(
  id: StrandId,
  own_shift: F64,
  strands: Strands,
  stacks: Stacks,
  measures: Measures,
) -> List<StrandId> {
  (strand, margin, spacing) = (strands.all[id], measures.margin, measures.spacing)
  var shared_lengths = Map<StrandId, F64>()
  for core in strand.cores() {
    strands.tree.each(
      box => core.is_near(box, margin),
      (part, _) => {
        other = strands.parts[part]
        if other.strand < id and other.group != strand.group {
          shift = stacks.shifts[other.strand] - own_shift
          inset = max(margin, spacing * F64(stacks.layers[other.strand] + 1) + shift)
          length = shared_length(core, other.core, margin, inset)
          shared_lengths.get_or_insert(other.strand, 0.0) += length
        }
      },
    )
  }

  shared_lengths.filter_map((other, length) => if length > margin { other } else { none })
}

// For how far the outlines of two cores would run together, without an offset. A member that's at
// least `inset` inside another is clear of it.
fn shared_length(a: Core, b: Core, margin: F64, inset: F64) -> F64 {
  match (a, b) {
    (:member(one), :member(other)) => {
      is_stacked =
        is_just_inside(one.box, other.box, inset) or is_just_inside(other.box, one.box, inset)
      if is_stacked { F64.infinity() } else { 0.0 }
    }
    (:leg(one), :leg(other)) => {
      // A narrow gap squeezes outlines whatever their margin, so a short run along one counts too.
      near = min(margin, narrow)
      max(length_alongside(one, other, margin), length_alongside(one, other, near) / near * margin)
    }
    else => 0.0
  }
}

// Whether one box lies in another, and within `inset` of its side. That holds of a box and itself.
fn is_just_inside(inner: Bounds, outer: Bounds, inset: F64) -> Bool {
  outer.holds(inner) and not outer.covers(inner.grown(inset))
}

// How much of one leg is within `width` of another. Legs that just cross don't count.
fn length_alongside(leg: Segment, other: Segment, width: F64) -> F64 {
  if not leg.is_aligned_with(other) { return 0.0 }
  along = leg.direction()
  (from, to) = (other.from - leg.from, other.to - leg.from)
  turned = Segment {
    from: vec(along.dot(from), along.cross(from)),
    to: vec(along.dot(to), along.cross(to)),
  }

  turned.length_within(Bounds { low: vec(0.0, -width), high: vec(leg.length(), width) })
}

// For each strand so far, the earlier ones that it runs with, its layer and its shift.
type Stacks { beneath: List<List<Int>> = [], layers: List<Int> = [], shifts: List<F64> = [] }
  // Strands that run together never share a layer, and one that runs alone isn't widened.
  claim @layers.size == @beneath.size
  claim every i, lower in @beneath {
    every j in lower { 0 <= j < i and @layers[j] < @layers[i] }
  }
  claim every i, lower in @beneath {
    if lower.is_empty() { @layers[i] == 0 }
  }

// `own_shift` is what the strand would have if it ran alone.
fn Stacks.add(edit self, take lower: List<Int>, own_shift: F64, spacing: F64) {
  require every j in lower { 0 <= j < @layers.size }

  claim @beneath == old @beneath + [old lower]

  var layer = 0
  for j in lower { layer = max(layer, @layers[j] + 1) }

  // It lies at its own margin, or a spacing outside the widest strand beneath it if that's farther.
  var shift = own_shift - spacing * F64(layer)
  for j in lower {
    shift = max(shift, @shifts[j] - spacing * F64(layer - @layers[j] - 1))
  }

  @shifts.push(shift)
  @layers.push(layer)
  @beneath.push(lower)
}

// For each strand, the highest layer that's stacked on it. Where room is short, a stack is scaled
// down to fit that one, which keeps its layers in order.
fn tops_of(beneath: [List<Int>], layers: [Int]) -> List<Int> {
  require layers.size == beneath.size
  require every i, lower in beneath {
    every j in lower { 0 <= j < i }
  }

  // A strand is scaled down at least as much as any that's stacked on it.
  claim result.size == layers.size and every i in 0..layers.size { result[i] >= layers[i] }
  claim every i, lower in beneath {
    every j in lower { result[j] >= result[i] }
  }

  var tops = copy layers
  for i, lower in reverse beneath {
    for at, j in lower {
      invariant every done in 0..at { tops[lower[done]] >= tops[i] }

      tops[j] = max(tops[j], tops[i])
    }
  }

  tops
}
