// Roughly where the groups' outlines will be, from their members and routes. A child's name is
// placed, and its parent swells around it, before all of those are traced.
import ./box_tree { BoxTree }
import ./family { Family }
import ./plane { Bounds }
import ./region { Shape }

type Entry { group: Int, shape: read Shape }

// `tree` has the area that each entry's shape covers.
pub type Forecast { entries: List<Entry>, tree: BoxTree }

// `shapes` has each group's. With no parents nothing needs a forecast, so it's left empty.
pub fn Forecast.new(shapes: [List<Shape>], family: Family) -> Forecast {
  var entries = List<Entry>()
  if family.generations.size > 1 {
    for group, own in shapes {
      for shape in own { entries.push(Entry { group, shape }) }
    }
  }

  tree = BoxTree(entries.map(entry => entry.shape.core.bounds().grown(entry.shape.radius)))
  Forecast { entries, tree }
}

// Whether a box is within the radius of a shape, of any group that passes `is_wanted`.
pub fn Forecast.reaches(self, box: Bounds, is_wanted: fn(Int) -> Bool) -> Bool {
  @tree.meeting(box).any(id => is_wanted(@entries[id].group) and @entries[id].shape.reaches(box))
}

// Each group's shapes that reach into an area.
pub fn Forecast.shapes_near(self, area: Bounds) -> Map<Int, List<Shape>> {
  var near = Map<Int, List<Shape>>()
  for id in @tree.meeting(area) {
    Entry { group, shape } = @entries[id]
    if shape.reaches(area) { near.get_or_insert(group, []).push(shape) }
  }

  near
}
