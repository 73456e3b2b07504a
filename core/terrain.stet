// What it costs one group's routes to go from place to place.
import ./measures { Measures }
import ./plane { Segment, Vec }
import ./region { thread_radius }
import ./scene { Scene }

// `margin` is the board's. `extra_radius` is how much a wide margin of the group's own adds to each
// side of a route. A thin group's route is planned as if it had the board's.
pub type Terrain {
  pub readonly scene: read Scene,
  pub readonly margin: F64,
  pub readonly extra_radius: F64,
}

pub fn Terrain.new(scene: read Scene, measures: Measures, group: Int) -> Terrain {
  extra_radius = max(measures.extra_margin(group), 0.0) / 2.0
  Terrain { scene, margin: measures.margin, extra_radius }
}

// How far from obstacles a route would like to stay.
pub fn Terrain.berth(self) -> F64 { 2.0 * @margin }

// The terrain for a route that runs with another group's. Making room for its own width would take
// it off their common center line, and could put its line on the other's.
pub fn Terrain.in_company(self) -> Terrain { Terrain { ..self, extra_radius: 0.0 } }

// What an obstacle at some distance adds to the cost of each step.
fn Terrain.crowding(self, distance: F64) -> F64 {
  if distance >= @berth() { 0.0 } else { 1.5 * (1.0 - distance / @berth()).powi(2) }
}

// The cost of a step at some point, which is 1 in the open.
pub fn Terrain.slowness(self, point: Vec) -> F64 {
  var slowness = 1.0
  @scene.each_obstacle_along(Segment { from: point, to: point }, @berth(), obstacle => {
    slowness += @crowding(obstacle.distance(point))
  })

  slowness
}

// A leg's length, plus something for the bend that it adds and for each obstacle that it runs close
// to. It's infinite if the leg isn't clear.
pub fn Terrain.cost(self, from: Vec, to: Vec) -> F64 {
  leg = Segment { from, to }
  var cost = leg.length() + @berth() / 8.0
  @scene.each_obstacle_along(leg, max(@berth(), 1.0), obstacle => {
    gap = leg.gap(obstacle)
    cost += if gap <= thread_radius {
      F64.infinity()
    } else {
      @crowding(gap) * leg.length_within(obstacle.grown(@berth()))
    }
  })

  cost
}

pub fn Terrain.total_cost(self, path: [Vec]) -> F64 {
  plane.legs(path).map(leg => @cost(leg.from, leg.to)).sum()
}

// How near a leg comes to an obstacle, or the berth if that's less.
pub fn Terrain.clearance(self, leg: Segment) -> F64 {
  var clearance = @berth()
  @scene.each_obstacle_along(leg, @berth(), obstacle => {
    clearance = min(clearance, leg.gap(obstacle))
  })

  clearance
}
