// Turns a link's zigzag through the rooms into a route that's taut, and curves around obstacles.
//
// A change is only made if its new legs are clear of obstacles, so a route never stops being one.
import ./bundles
import ./centering { centered }
import ./family { Family }
import ./links { Link }
import ./plane { Bounds, Segment, Vec, vec }
import ./terrain { Terrain }

// How many failed shortcuts in a row end the search for a longer one.
const patience = 6

// A group takes an earlier one's route if that costs under this many times as much as its own. Two
// ways around one outsider often cost nearly the same, and nested lines are worth a slight detour,
// but not one that would look needless.
const most_shared_cost = 1.2

// `owner` is the group that the route was found for. Its ancestors have the route too.
pub data Route { owner: Int, path: List<Vec> }

// The routes that link each group's members, including those that it has from its descendants.
pub fn routes_of(terrains: [Terrain], family: Family) -> List<List<Route>> {
  var routes = List.filled(terrains.size, List<Route>())
  var found = List<Route>(), earlier = Map<(Int, Int), List<Vec>>()
  for generation in family.generations {
    first = found.size
    for owner in generation {
      for link in links.link_members(terrains[owner], routes[owner].map(route => route.path)) {
        found.push(Route { owner, path: shared_route_of(terrains[owner], link, edit earlier) })
      }
    }

    // A parent relies on where its children's routes meet, so those have to be settled first.
    bundles.bundle(terrains, edit found, first)
    for route in found[first..] { routes[route.owner].push(route) }
    for group in generation {
      if family.parents[group] is some(parent) { routes[parent].append(copy routes[group]) }
    }
  }

  routes
}

// Groups that link the same two items share a route if it suits both, so that their outlines nest
// instead of weaving across each other. `earlier` has the route for each pair so far.
fn shared_route_of(
  terrain: Terrain,
  link: Link,
  edit earlier: Map<(Int, Int), List<Vec>>,
) -> List<Vec> {
  (from, to) = (terrain.scene.members[link.from], terrain.scene.members[link.to])
  pair = (min(from, to), max(from, to))
  own = route_of(terrain, link)
  if earlier.get(pair) is some(shared)
      and terrain.total_cost(shared) < most_shared_cost * terrain.total_cost(own) {
    // It may run close to an item that's only an obstacle to this group.
    return centered(terrain.in_company(), shared)
  }

  earlier[pair] = own
  own
}

// A route runs from the spine of one member to the spine of the other.
fn route_of(terrain: Terrain, link: Link) -> List<Vec> {
  start = spine(terrain.scene.board.items[terrain.scene.members[link.from]].box)
  end = spine(terrain.scene.board.items[terrain.scene.members[link.to]].box)
  var path =
    [start.nearest(link.path[0])] + link.path + [end.nearest(link.path[link.path.size - 1])]
  for _ in 0..3 {
    path = with_shortcuts(terrain, path)
    relax(terrain, edit path, start, end)
  }

  // Centering bends a route least while its legs are long. Cutting corners then undoes a little.
  path = centered(terrain, path)
  for _ in 0..3 { path = with_corners_cut(terrain, path) }
  centered(terrain, path)
}

// The line along the middle of a box, which for a square is just its center.
fn spine(box: Bounds) -> Bounds { box.grown(-min(box.size().x, box.size().y) / 2.0) }

fn with_shortcuts(terrain: Terrain, path: [Vec]) -> List<Vec> {
  costs = plane.legs(path).map(leg => terrain.cost(leg.from, leg.to))
  var shorter: List<Vec> = [path[0]], at = 0
  while at < costs.size {
    var farthest = at + 1, long_way = costs[at]
    for next in at + 2..path.size {
      if next > farthest + patience { break }
      long_way += costs[next - 1]
      if terrain.cost(path[at], path[next]) < long_way { farthest = next }
    }

    shorter.push(path[farthest])
    at = farthest
  }

  shorter
}

// Moves each point to wherever its legs cost less, in ever smaller strides. The two ends slide
// within `start` and `end`.
fn relax(terrain: Terrain, edit path: List<Vec>, start: Bounds, end: Bounds) {
  for i in 0..path.size {
    var cost = cost_around(terrain, path, i, path[i])
    var stride =
      Segment { from: path[max(i - 1, 0)], to: path[min(i + 1, path.size - 1)] }.length() / 4.0
    while stride > terrain.berth() / 32.0 {
      for direction in [vec(1.0, 0.0), vec(0.0, 1.0), vec(-1.0, 0.0), vec(0.0, -1.0)] {
        var moved = path[i] + direction * stride
        if i == 0 { moved = start.nearest(moved) }
        if i == path.size - 1 { moved = end.nearest(moved) }
        new_cost = cost_around(terrain, path, i, moved)
        if new_cost < cost { (path[i], cost) = (moved, new_cost) }
      }

      stride /= 1.5
    }
  }
}

// The cost of the legs that meet at a path's point, if that point were moved.
fn cost_around(terrain: Terrain, path: [Vec], i: Int, moved: Vec) -> F64 {
  before = if i > 0 { terrain.cost(path[i - 1], moved) } else { 0.0 }
  after = if i < path.size - 1 { terrain.cost(moved, path[i + 1]) } else { 0.0 }
  before + after
}

// Replaces each noticeable corner with two gentler ones, as in Chaikin's method.
fn with_corners_cut(terrain: Terrain, path: [Vec]) -> List<Vec> {
  var rounder: List<Vec> = [path[0]]
  for i in 1..path.size - 1 {
    (back, on) = (path[i - 1] - path[i], path[i + 1] - path[i])
    is_noticeable = back.normalize_or_zero().dot(on.normalize_or_zero()) > -0.995
    size = min(min(back.length(), on.length()) * 0.3, terrain.berth())
    (from, to) =
      (path[i] + back.normalize_or_zero() * size, path[i] + on.normalize_or_zero() * size)
    if is_noticeable
        and terrain.cost(from, to)
          < terrain.cost(from, path[i]) + terrain.cost(path[i], to) + terrain.margin {
      rounder.extend([from, to])
    } else {
      rounder.push(path[i])
    }
  }

  rounder.push(path[path.size - 1])
  rounder
}
