// Traces and labels the groups a generation at a time, so that each parent can surround its
// children and their names.
import ./border { Border }
import ./family { Family }
import ./footprint { Footprint }
import ./labels { Labeler, Spot }
import ./plane { Bounds, Vec }
import ./region { Shape }
import ./scene { Board, Scene }
import ./sparing { Spared }
import ./tracing { Patch }

// A group's patches, and the spot for the name on each.
pub data Figure { patches: List<Patch>, spots: List<Spot> }

pub spec fn Figure.is_labeled(self) -> Bool {
  @spots.size == @patches.size
    and every i, spot in @spots { labels.is_on(spot.at, @patches[i].edge) }
}

pub fn figures_of(
  board: Board,
  scenes: [Scene],
  shapes: [List<Shape>],
  label_sizes: [Vec],
  family: Family,
  margin: F64,
  spacing: F64,
) -> List<Figure> {
  var patches = List.filled(scenes.size, List<Patch>())
  var spots = List.filled(scenes.size, List<Spot>())
  var footprints = List.filled(scenes.size, Footprint())
  var swells = List.filled(scenes.size, List<Shape>())
  var labeler = Labeler(board, scenes, family, shapes, margin)
  for generation in family.generations {
    for group in generation {
      inner = replace(edit footprints[group], Footprint())
      is_alone = family.heights[group] == 0 and family.depths[group] == 0
      spared = Spared(if is_alone { [] } else { sparing.near_misses(scenes[group]) })
      islands =
        tracing.islands_of(scenes[group], swells[group] + shapes[group], inner, spared, margin)
      patches[group] = tracing.patches_of(scenes[group], islands)
      parent = family.parents[group] else continue
      gap = least_gap(family.heights[group] + family.depths[group], margin, spacing)
      footprints[parent].add_child(islands.flat_map(island => [island.edge] + island.holes), gap)
    }

    labeler.add_generation(Border(generation.flat_map(group => tracing.polygons(patches[group]))))
    for group in generation {
      parent = family.parents[group] else continue
      spots[group] =
        patches[group].map(patch => labeler.place(group, patch.edge, label_sizes[group]))
      swells[parent].append(swells[group].map(swell => Shape {
        ..swell,
        radius: swell.radius + spacing,
      }))

      for spot in spots[group].filter(spot => labeler.has_room(spot.box, scenes[parent])) {
        footprints[parent].add_box(spot.span())
        swells[parent].push(swell_around(spot.box, family.depths[parent], margin, spacing))
      }
    }
  }

  // The other names change no outline, so they wait until all the lines are known.
  for group, parent in family.parents {
    if parent is not none { continue }
    spots[group] = patches[group].map(patch => labeler.place(group, patch.edge, label_sizes[group]))
  }

  List.filled_by(scenes.size, group => Figure { patches: patches[group], spots: spots[group] })
}

// A parent's shape around a name. Each of the parent's ancestors will add a layer.
fn swell_around(box: Bounds, ancestor_count: Int, margin: F64, spacing: F64) -> Shape {
  radius = labels.swell_radius(margin)
  Shape {
    core: :name(box),
    radius,
    innermost: radius,
    outermost: radius + spacing * F64(ancestor_count),
  }
}

// However squeezed they are, a parent's line stays this far from its child's, unless an obstacle is
// in the way. It's an eighth of a step, but the lines of over four generations share three eighths.
// A spacing that's both tiny and less than the default narrows it too.
fn least_gap(ancestor_count: Int, margin: F64, spacing: F64) -> F64 {
  0.375 / F64(max(ancestor_count, 3)) * min(spacing / min(margin / 3.0, 0.25), 1.0)
}
