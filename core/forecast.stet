// Roughly where the parents' outlines will be. A child's name is placed before they're traced.
import ./box_tree { BoxTree }
import ./family { Family }
import ./plane { Bounds }
import ./region { Core, Shape }

type Entry { group: Int, core: Core, radius: F64 }

pub type Forecast { entries: List<Entry>, tree: BoxTree }

// `shapes` has each group's.
pub fn Forecast.new(shapes: [List<Shape>], family: Family) -> Forecast {
  var entries = List<Entry>()
  for group, own in shapes {
    if family.heights[group] == 0 { continue }
    entries.extend(own.map(shape => Entry { group, core: shape.core, radius: shape.radius }))
  }

  Forecast { tree: BoxTree(entries.map(entry => entry.core.bounds().grown(entry.radius))), entries }
}

// Whether a box is within the radius of a shape, of any parent that passes `is_wanted`.
pub fn Forecast.reaches(self, box: Bounds, is_wanted: fn(Int) -> Bool) -> Bool {
  @tree.meeting(box).any(id => {
    entry = @entries[id]
    entry.core.is_near(box, entry.radius) and is_wanted(entry.group)
  })
}
