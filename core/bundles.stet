// Draws a route onto an earlier group's, where the two run side by side.
//
// Layers offset outlines by their widths, which only works around a common center line. Two routes
// that were one spacing apart would have an edge in the same place.
import ./box_tree { BoxTree }
import ./centering { centered }
import ./plane { Segment, Vec, vec }
import ./routes { Route }
import ./terrain { Terrain }

// Nodes within 0.71 steps of a route form a chain, and the region keeps those within 0.75. A route
// may stray by less than the difference.
const tolerance = 0.03

// How much slower a guide's place may be than the one that a point leaves for it. Some slack lets
// routes join where both are near obstacles. This much draws a point from the open to no nearer
// than about a margin from one.
const most_added_slowness = 0.3

// Draws the routes from `first` on onto the earlier ones of other groups. They keep their ends.
pub fn bundle(terrains: [Terrain], edit routes: List<Route>, first: Int) {
  if first == routes.size { return }
  var route_ids = List<Int>(), legs = List<Segment>()
  for id, route in routes {
    legs.extend(plane.legs(route.path))
    route_ids.grow_to(legs.size, id)
  }

  tree = BoxTree(legs.map(leg => leg.bounds()))
  for position in first..routes.size {
    Route { owner, path } = routes[position]
    terrain = terrains[owner]
    var neighbors = Set<Int>()
    for leg in plane.legs(path) {
      tree.each_along(leg, 2.0 * grip(terrain), (id, _) => {
        other = route_ids[id]
        if other < position and routes[other].owner != owner and leg.is_aligned_with(legs[id]) {
          neighbors.add(other)
        }
      })
    }

    guides = neighbors.keys().flat_map(other => plane.legs(routes[other].path))
    if not guides.is_empty() {
      routes[position].path = centered(terrain.in_company(), drawn_onto(guides, path, terrain))
    }
  }
}

// Routes that are farther apart than this have room for their outlines side by side.
fn grip(terrain: Terrain) -> F64 { 0.75 * terrain.berth() }

fn drawn_onto(guides: [Segment], path: [Vec], terrain: Terrain) -> List<Vec> {
  tree = BoxTree(guides.map(guide => guide.bounds()))
  var points: List<Vec> = [path[0]], pulls: List<Vec> = [vec(0.0, 0.0)]
  for leg in plane.legs(path) {
    count = (leg.length() / max(terrain.berth() / 3.0, 1.0)).ceil().to_int_clamped(low: 1)
    for i in 1..=count {
      point = leg.from.mix(leg.to, F64(i) / F64(count))
      points.push(point)
      pulls.push(target_for(point, leg, guides, tree, terrain) - point)
    }
  }

  // Averaging eases the route onto its guide and off again.
  pulls = averaged(averaged(averaged(pulls)))
  for i in 1..points.size - 1 {
    moved = points[i] + pulls[i]
    if terrain.total_cost([points[i - 1], moved, points[i + 1]]).is_finite() { points[i] = moved }
  }

  plane.thinned(points, tolerance)
}

fn averaged(pulls: [Vec]) -> List<Vec> {
  List.filled_by(
    pulls.size,
    i => (pulls[max(i - 1, 0)] + pulls[i] * 2.0 + pulls[min(i + 1, pulls.size - 1)]) / 4,
  )
}

// The nearest place on a guide that a point of a leg should move to, or else the point itself.
fn target_for(point: Vec, leg: Segment, guides: [Segment], tree: BoxTree, terrain: Terrain) -> Vec {
  var target = point, distance = grip(terrain)
  tree.each(
    box => box.distance(point) < grip(terrain),
    (id, _) => {
      guide = guides[id]
      if guide.distance(point) < distance and guide.is_aligned_with(leg) {
        (target, distance) = (guide.nearest(point), guide.distance(point))
      }
    },
  )

  // A guide may be heading into one of this group's obstacles.
  if terrain.slowness(target) > terrain.slowness(point) + most_added_slowness {
    point
  } else {
    target
  }
}
