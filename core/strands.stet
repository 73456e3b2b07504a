// Each member and each route of a group is a strand. This puts them all in order from the inside
// out, and indexes them by place.
//
// Smaller groups come first, which puts a subgroup inside the group that contains it, and a child
// always comes before its parent.
import ./box_tree { BoxTree }
import ./family { Family }
import ./plane
import ./region { Core }
import ./routes { Route }
import ./scene { Item, Scene }

// A strand's position in `Strands.all`.
pub type StrandId = Int

pub type Course = member(Item) | route(Route)

// A route may be one that the group has from a descendant, which is then the route's owner.
pub data Strand { group: Int, course: Course }

// The strand's route, unless it's a member, or is inherited and so in the same place as its
// owner's.
pub fn Strand.own_route(self) -> read Route? {
  if @course is :route(route) and route.owner == @group { route } else { none }
}

pub fn Strand.cores(self) -> List<Core> {
  match @course {
    :member(item) => [:member(item)]
    :route(route) => plane.legs(route.path).map(leg => Core.leg(leg))
  }
}

// How far a margin reaches from the strand's cores. It's a route's whole width.
pub fn Strand.radius_for(self, margin: F64) -> F64 {
  match @course {
    :member(_) => margin
    :route(_) => margin / 2.0
  }
}

// One core of a strand.
pub data Part { strand: StrandId, group: Int, core: Core }

// `tree` has the bounds of each of the `parts`.
pub type Strands {
  pub readonly all: List<Strand>,
  pub readonly parts: List<Part>,
  pub readonly tree: BoxTree,
}

// `scenes` and `routes` have each group's.
pub fn Strands.new(scenes: [Scene], routes: [List<Route>], family: Family) -> Strands {
  var all = List<Strand>()
  for group in ranked(scenes, family) {
    for item in scenes[group].uncovered_members() {
      all.push(Strand { group, course: :member(item) })
    }

    for route in routes[group] { all.push(Strand { group, course: :route(route) }) }
  }

  // A card comes before a frame around it, or widening the card's line could put it on the frame's.
  all.sort_by(strand => if strand.course is :member(item) { item.box.girth() } else { 0.0 })

  var parts = List<Part>()
  for id, strand in all {
    for core in strand.cores() { parts.push(Part { strand: id, group: strand.group, core }) }
  }

  Strands { tree: BoxTree(parts.map(part => part.core.bounds())), all, parts }
}

// The groups from the inside out. A parent with no more members than its child comes just after it,
// if it would have come before.
fn ranked(scenes: [Scene], family: Family) -> List<Int> {
  var ranks = List.filled_by(scenes.size, group => (scenes[group].members.size, group, 0))
  for generation in family.generations {
    for group in generation {
      parent = family.parents[group] else continue
      (size, position, delay) = ranks[group]
      if ranks[parent] <= ranks[group] { ranks[parent] = (size, position, delay + 1) }
    }
  }

  List.filled_by(scenes.size, group => group).sorted_by(group => ranks[group])
}
