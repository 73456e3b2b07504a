// Turns the groups' members and routes into the shapes that their regions grow from.
import ./family { Family }
import ./layers { Placement }
import ./measures { Measures }
import ./neighbors { Neighbors }
import ./plane
import ./region { Shape }
import ./routes { Route }
import ./scene { Scene }
import ./strands { Strands }

// The shapes of each group, given each one's scene and routes.
pub fn shapes_of(
  scenes: [Scene],
  routes: [List<Route>],
  family: Family,
  measures: Measures,
) -> List<List<Shape>> {
  strands = Strands(scenes, routes, family)
  placements = layers.placements_of(strands, family, measures)
  neighbors = Neighbors(strands, placements, scenes, family, measures)
  avoided = neighbors.avoided_items()

  var shapes = List.filled(scenes.size, List<Shape>())
  for id, strand in strands.all {
    Placement { layer, shift, .. } = placements[id]
    edit own = shapes[strand.group]
    match strand.course {
      :member(item) => {
        passing = neighbors.legs_passing(id)
        own.push(Shape(:member(item), layer, shift, passing, avoided.get(id) else []))
      }
      :route(route) => for leg in plane.legs(route.path) {
        own.push(Shape(:leg(leg), layer, shift, neighbors.legs_beside(id, leg)))
      }
    }
  }

  shapes
}
