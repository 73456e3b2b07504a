// Traces all the groups a generation at a time, so that each parent can surround its children.
import ./family { Family }
import ./footprint { Footprint }
import ./region { Shape }
import ./scene { Scene }
import ./tracing { Patch }

// The patches of each group.
pub fn patches_of(
  scenes: [Scene],
  shapes: [List<Shape>],
  family: Family,
  margin: F64,
  spacing: F64,
) -> List<List<Patch>> {
  var patches = List.filled(scenes.size, List<Patch>())
  var footprints = List.filled(scenes.size, Footprint())
  for generation in family.generations {
    for group in generation {
      inner = replace(edit footprints[group], Footprint())
      islands = tracing.islands_of(scenes[group], shapes[group], inner, margin)
      patches[group] = tracing.patches_of(scenes[group], islands)
      parent = family.parents[group] else continue
      gap = least_gap(family.heights[group] + family.depths[group], margin, spacing)
      footprints[parent].add_child(islands.flat_map(island => [island.edge] + island.holes), gap)
    }
  }

  patches
}

// However squeezed they are, a parent's line stays this far from its child's, unless an obstacle is
// in the way. It's an eighth of a step, but the lines of over four generations share three eighths.
// A spacing that's both tiny and less than the default narrows it too.
fn least_gap(ancestor_count: Int, margin: F64, spacing: F64) -> F64 {
  0.375 / F64(max(ancestor_count, 3)) * min(spacing / min(margin / 3.0, 0.25), 1.0)
}
