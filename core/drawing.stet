// Traces and labels the groups a generation at a time, so that each parent can surround its
// children and their names.
import ./border { Border }
import ./family { Family }
import ./footprint { Footprint }
import ./forecast { Forecast }
import ./labels { Labeler, Spot }
import ./measures { Measures }
import ./plane { Vec }
import ./region { Shape }
import ./scene { Board, Scene }
import ./sparing { Spared }
import ./swells { Swells }
import ./tracing { Patch }

// A group's patches, and the spot for the name on each.
pub data Figure { patches: List<Patch>, spots: List<Spot> }

pub spec fn Figure.is_labeled(self) -> Bool {
  @spots.size == @patches.size
    and every i, spot in @spots { labels.is_on(spot.at, @patches[i].edge) }
}

// `scenes`, `shapes` and `label_sizes` have each group's.
pub fn figures_of(
  board: Board,
  scenes: [Scene],
  shapes: [List<Shape>],
  label_sizes: [Vec],
  family: Family,
  measures: Measures,
) -> List<Figure> {
  claim result.size == scenes.size
  claim every group, figure in result {
    tracing.are_patches_of(figure.patches, scenes[group]) and figure.is_labeled()
  }

  forecast = Forecast(shapes, family)
  var drawing = Drawing {
    scenes,
    family,
    measures,
    labeler: Labeler(board, scenes, family, measures, forecast),
    footprints: List.filled(scenes.size, Footprint()),
    swells: Swells(scenes, family, measures, forecast),
    traced: List.filled(scenes.size, none),
    figures: List.filled(scenes.size, none),
  }

  for generation in family.generations {
    var lines = List<List<Vec>>()
    for group in generation { lines.append(drawing.trace_group(group, shapes[group])) }
    drawing.labeler.add_generation(Border(lines))
    for group in generation {
      if family.parents[group] is not none { drawing.label(group, label_sizes[group]) }
    }
  }

  // The other names change no outline, so they wait until all the lines are known.
  for group, parent in family.parents {
    if parent is none { drawing.label(group, label_sizes[group]) }
  }

  drawing.figures.map(figure => figure else panic("every group is labeled"))
}

// Each list has an entry for each group. `footprints` and `swells` are what its children have given
// it to surround. Its patches are in `traced` until they're labeled, and then in `figures`.
type Drawing {
  scenes: [Scene],
  family: read Family,
  measures: read Measures,
  labeler: Labeler,
  footprints: List<Footprint>,
  swells: Swells,
  traced: List<List<Patch>?>,
  figures: List<Figure?>,
}
  claim @traced.size == @scenes.size and @figures.size == @scenes.size
  claim every group, entry in @traced {
    if entry is some(patches) { tracing.are_patches_of(patches, @scenes[group]) }
  }
  claim every group, entry in @figures {
    if entry is some(figure) {
      tracing.are_patches_of(figure.patches, @scenes[group]) and figure.is_labeled()
    }
  }

// Traces a group whose children are done, and returns its lines.
fn Drawing.trace_group(edit self, group: Int, shapes: [Shape]) -> List<List<Vec>> {
  claim identical(@scenes, old @scenes)

  scene = @scenes[group]

  // This many generations lie above and below the group.
  kin_count = @family.heights[group] + @family.depths[group]
  spared = Spared(if kin_count == 0 { [] } else { sparing.near_misses(scene) })
  inner = replace(edit @footprints[group], Footprint())
  islands = tracing.islands_of(scene, @swells.of(group) + shapes, inner, spared, @measures, group)
  if @family.parents[group] is some(parent) {
    rings = islands.flat_map(island => [island.edge] + island.holes)
    @footprints[parent].add_child(rings, least_gap(kin_count, @measures))
  }

  patches = tracing.patches_of(scene, islands)
  lines = tracing.polygons(patches)
  @traced[group] = patches
  lines
}

// Places a group's names, and has its parent swell around those that have room.
fn Drawing.label(edit self, group: Int, size: Vec) {
  claim identical(@scenes, old @scenes)

  patches = @traced[group].take() else panic("a group is traced before it's labeled")
  var spots = List<Spot>()
  for at, patch in patches {
    invariant spots.size == at and every i, spot in spots { labels.is_on(spot.at, patches[i].edge) }

    spots.push(@labeler.place(group, patch.edge, size))
  }

  if @family.parents[group] is some(parent) {
    roomy = spots.filter(spot => @labeler.has_room(spot.box, @scenes[parent]))
    for spot in roomy { @footprints[parent].add_box(spot.span()) }
    @swells.add(parent, child: group, names: roomy.map(spot => spot.box))
  }

  @figures[group] = Figure { patches, spots }
}

// However squeezed they are, a parent's line stays this far from its child's, unless an obstacle is
// in the way. It's an eighth of a step, but the lines of over four generations share three eighths.
// A spacing that's both tiny and less than the default narrows it too.
fn least_gap(kin_count: Int, measures: Measures) -> F64 {
  0.375 / F64(max(kin_count, 3)) * min(measures.spacing / min(measures.margin / 3.0, 0.25), 1.0)
}
