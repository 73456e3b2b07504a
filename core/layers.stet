// Offsets outlines where groups run together, by giving their shapes different radii.
//
// A strand is one layer outside any earlier one of another group that it runs with, so a group only
// widens where it has to.
//
// Layers are counted from the board's margin. A strand's shift is how much farther out than its
// layer it lies, because of its group's own margin or one beneath it. It's negative for a thin one.
import ./family { Family }
import ./measures { Measures }
import ./plane { Bounds }
import ./region { Core, Layer }
import ./strands { Strand, StrandId, Strands }

// Routes that stay within this many steps of each other, for as many, always run together.
const narrow = 6.0

// Where a strand lies among those that it runs with. `beneath` has the ones that it's outside, and
// `layers_outside` counts the layers that are stacked on it.
pub data Placement { layer: Layer, shift: F64, beneath: List<StrandId>, layers_outside: Int }

// Nothing that's farther than this from the strand can squeeze it.
pub fn Placement.reach(self) -> F64 { region.ample_room(@layer.outermost + @shift) }

// The placement of each strand.
pub fn placements_of(strands: Strands, family: Family, measures: Measures) -> List<Placement> {
  var stacks = Stacks {}
  for id, strand in strands.all {
    own_shift = strand.radius_for(measures.extra_margin(strand.group))
    lower = strands_beneath(id, own_shift, strands, stacks, measures)
      .filter(other => not is_covered_anyway(strands.all[other], strand, family))

    stacks.add(lower, own_shift, measures.spacing)
  }

  Stacks { beneath, layers, shifts } = take stacks
  tops = tops_of(beneath, layers)
  var placements = List<Placement>()
  for id, lower in take beneath {
    innermost = strands.all[id].radius_for(measures.margin)
    layer = Layer {
      radius: innermost + measures.spacing * F64(layers[id]),
      innermost,
      outermost: innermost + measures.spacing * F64(tops[id]),
    }

    layers_outside = tops[id] - layers[id]
    placements.push(Placement { layer, shift: shifts[id], beneath: lower, layers_outside })
  }

  placements
}

// Whether a route is a descendant's that another of the outer group's strands goes around. Going
// around it with this one too would widen all of this one, and not just where they run together.
fn is_covered_anyway(inner: Strand, outer: Strand, family: Family) -> Bool {
  inner.course is :route(inner_route)
    and outer.course is :route(outer_route)
    and inner_route.owner != outer_route.owner
    and family.is_ancestor(outer.group, of: inner.group)
}

// The earlier strands of other groups that one runs with. `stacks` has those.
fn strands_beneath(
  id: StrandId,
  own_shift: F64,
  strands: Strands,
  stacks: Stacks,
  measures: Measures,
) -> List<StrandId> {
  (strand, margin, spacing) = (strands.all[id], measures.margin, measures.spacing)
  var shared_lengths = Map<StrandId, F64>()
  for core in strand.cores() {
    strands.tree.each(
      box => core.is_near(box, margin),
      (part, _) => {
        other = strands.parts[part]
        if other.strand < id and other.group != strand.group {
          shift = stacks.shifts[other.strand] - own_shift
          inset = max(margin, spacing * F64(stacks.layers[other.strand] + 1) + shift)
          length = shared_length(core, other.core, margin, inset)
          shared_lengths.get_or_insert(other.strand, 0.0) += length
        }
      },
    )
  }

  shared_lengths.filter_map((other, length) => if length > margin { other } else { none })
}

// For how far the outlines of two cores would run together, without an offset. A member that's at
// least `inset` inside another is clear of it.
fn shared_length(a: Core, b: Core, margin: F64, inset: F64) -> F64 {
  match (a, b) {
    (:member(one), :member(other)) => {
      is_stacked =
        is_just_inside(one.box, other.box, inset) or is_just_inside(other.box, one.box, inset)
      if is_stacked { F64.infinity() } else { 0.0 }
    }
    (:leg(one), :leg(other)) => {
      // A narrow gap squeezes outlines whatever their margin, so a short run along one counts too.
      near = min(margin, narrow)
      max(one.length_alongside(other, margin), one.length_alongside(other, near) / near * margin)
    }
    else => 0.0
  }
}

// Whether one box lies in another, and within `inset` of its side. That holds of a box and itself.
fn is_just_inside(inner: Bounds, outer: Bounds, inset: F64) -> Bool {
  outer.holds(inner) and not outer.covers(inner.grown(inset))
}

// For each strand so far, the earlier ones that it runs with, its layer and its shift.
type Stacks { beneath: List<List<Int>> = [], layers: List<Int> = [], shifts: List<F64> = [] }
  // Strands that run together never share a layer, and one that runs alone isn't widened.
  claim @layers.size == @beneath.size
  claim every i, lower in @beneath {
    every j in lower { 0 <= j < i and @layers[j] < @layers[i] }
  }
  claim every i, lower in @beneath {
    if lower.is_empty() { @layers[i] == 0 }
  }

// `own_shift` is what the strand would have if it ran alone.
fn Stacks.add(edit self, take lower: List<Int>, own_shift: F64, spacing: F64) {
  require every j in lower { 0 <= j < @layers.size }

  claim @beneath == old @beneath + [old lower]

  var layer = 0
  for j in lower { layer = max(layer, @layers[j] + 1) }

  // It lies at its own margin, or a spacing outside the widest strand beneath it if that's farther.
  var shift = own_shift - spacing * F64(layer)
  for j in lower {
    shift = max(shift, @shifts[j] - spacing * F64(layer - @layers[j] - 1))
  }

  @shifts.push(shift)
  @layers.push(layer)
  @beneath.push(lower)
}

// For each strand, the highest layer that's stacked on it. Where room is short, a stack is scaled
// down to fit that one, which keeps its layers in order.
fn tops_of(beneath: [List<Int>], layers: [Int]) -> List<Int> {
  require layers.size == beneath.size
  require every i, lower in beneath {
    every j in lower { 0 <= j < i }
  }

  // A strand is scaled down at least as much as any that's stacked on it.
  claim result.size == layers.size and every i in 0..layers.size { result[i] >= layers[i] }
  claim every i, lower in beneath {
    every j in lower { result[j] >= result[i] }
  }

  var tops = copy layers
  for i, lower in reverse beneath {
    for at, j in lower {
      invariant every done in 0..at { tops[lower[done]] >= tops[i] }

      tops[j] = max(tops[j], tops[i])
    }
  }

  tops
}
