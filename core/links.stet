// Links a group's members by a tree of short routes that avoid its obstacles.
//
// A search spreads from all the members at once. Where two fronts meet, their members are linked,
// unless they already are. That gives a minimum spanning tree (Mehlhorn's method).
import graph { UnionFind }
import ./box_tree { BoxTree }
import ./grid { Block }
import ./plane { Bounds, Segment, Vec }
import ./rooms { Plan }
import ./terrain { Terrain }

// Routes that come this near each other have nodes that are neighbors, so they're in one piece.
const meeting_gap = 0.5

// `from` and `to` are positions in the list of members. The path starts and ends in their blocks.
pub data Link { from: Int, to: Int, path: List<Vec> }

// `inherited` has the routes of the group's descendants. Links only join what those leave apart.
pub fn link_members(terrain: Terrain, inherited: [List<Vec>]) -> List<Link> {
  scene = terrain.scene
  members = scene.member_items().map(item => item.block)
  tree = BoxTree(members.map(block => block.bounds()))
  nearby = tree.bounds() else return []
  var forest = Forest { sets: UnionFind(), tree_count: members.size, links: [] }

  // Members whose nodes are next to each other need no route.
  for position, block in members {
    for other in tree.meeting(block.bounds().grown(1.0)) { _ = forest.join(position, other) }
  }

  forest.join_along(inherited, tree)

  // A wider search can only help if two trees both reach the edge of this one. Once that edge is
  // beyond all the obstacles, it links any that do, so the widening comes to an end.
  var detour = max(3.0 * terrain.berth() + 2.0, nearby.size().max_abs_component() / 4.0)
  while forest.tree_count > 1 {
    area = Block.around(nearby.grown(detour))
    obstacles = scene.obstacles_in(area.bounds()).map(item => item.block)
    plan = Plan(area, members, obstacles, fine: (2.0 * terrain.berth()).to_int_clamped(low: 4))
    arrivals = forest.grow(plan, plan.doors.map(door => terrain.slowness(door.at)))
    if forest.count_at_edge(area, plan, arrivals) < 2 { break }
    detour *= 2.0
  }

  forest.links
}

type Forest { sets: UnionFind, tree_count: Int, links: List<Link> }

// Returns false if the members were already in one tree.
fn Forest.join(edit self, a: Int, b: Int) -> Bool {
  is_new = @sets.union(a, b)
  if is_new { @tree_count -= 1 }
  is_new
}

// Joins the members at the ends of each route, and those of any two routes that meet. `members` has
// their blocks.
fn Forest.join_along(edit self, routes: [List<Vec>], members: BoxTree) {
  var legs = List<Segment>(), starts = List<Int>()
  for route in routes {
    start = member_at(route[0], members)
    _ = @join(start, member_at(route[route.size - 1], members))
    legs.extend(plane.legs(route))
    starts.grow_to(legs.size, start)
  }

  if @tree_count == 1 { return }
  tree = BoxTree(legs.map(leg => leg.bounds()))
  for id, leg in legs {
    tree.each_along(leg, meeting_gap, (other, _) => {
      if other < id and leg.gap_to(legs[other]) <= meeting_gap {
        _ = @join(starts[id], starts[other])
      }
    })
  }
}

fn member_at(end: Vec, members: BoxTree) -> Int {
  members.meeting(Bounds { low: end, high: end }.grown(plane.rounding)).first()
    else panic("a route ends in a member")
}

// The best known way from any member to a door, whose last part crosses `room` from `previous`.
type Arrival { cost: F64, member: Int, room: Int, previous: Int? }

// A front reaches a door, or two fronts meet in a room between two of its doors.
type Happening = reach(Int) | meet(Meeting)
type Meeting { room: Int, doors: (Int, Int) }
type Event { cost: F64, what: Happening }

fn is_sooner(a: Event, b: Event) -> Bool { a.cost < b.cost }

// Adds links until there's one tree, or no more can be found, and returns how it reached each door.
// `slowness` has a factor for each door.
fn Forest.grow(edit self, plan: Plan, slowness: [F64]) -> List<Arrival?> {
  var arrivals = List<Arrival?>.filled(plan.doors.size, none), events = Heap<Event>()
  var is_settled = List.filled(plan.doors.size, false)
  for room, doors in plan.doors_of {
    member = plan.rooms[room].member else continue
    for door in doors {
      arrivals[door] = Arrival { cost: 0.0, member, room, previous: none }
      events.push(Event { cost: 0.0, what: :reach(door) }, is_sooner)
    }
  }

  while @tree_count > 1 and events.pop(is_sooner) is some(event) {
    door = match event.what {
      :reach(reached) => reached
      :meet(meeting) => {
        @link(plan, arrivals, meeting)
        continue
      }
    }

    if is_settled[door] { continue }
    is_settled[door] = true
    here = arrival_at(arrivals, door)
    for room in [plan.doors[door].rooms.0, plan.doors[door].rooms.1] {
      if plan.rooms[room].member is not none { continue }
      for next in plan.doors_of[room] {
        length = (plan.doors[next].at - plan.doors[door].at).length()
        cost = here.cost + length * (slowness[door] + slowness[next]) / 2.0
        if is_settled[next] {
          there = arrival_at(arrivals, next)
          if @sets.find(there.member) == @sets.find(here.member) { continue }
          meeting = Meeting { room, doors: (door, next) }
          events.push(Event { cost: (cost + there.cost) / 2.0, what: :meet(meeting) }, is_sooner)
        } else if cost < (arrivals[next]?.cost else F64.infinity()) {
          arrivals[next] = Arrival { cost, member: here.member, room, previous: door }
          events.push(Event { cost, what: :reach(next) }, is_sooner)
        }
      }
    }
  }

  arrivals
}

// How many trees a search took to a room on the edge of its area.
fn Forest.count_at_edge(edit self, area: Block, plan: Plan, arrivals: [Arrival?]) -> Int {
  var trees = Set<Int>()
  for id, room in plan.rooms {
    if area.bounds().covers(room.block.bounds().grown(1.0)) { continue }
    for door in plan.doors_of[id] {
      if arrivals[door] is some(arrival) { trees.add(@sets.find(arrival.member)) }
    }
  }

  trees.size
}

fn arrival_at(arrivals: [Arrival?], door: Int) -> Arrival {
  arrivals[door] else panic("the search has reached this door")
}

fn Forest.link(edit self, plan: Plan, arrivals: [Arrival?], meeting: Meeting) {
  (first, second) = meeting.doors
  (from, to) = (arrival_at(arrivals, first).member, arrival_at(arrivals, second).member)
  if not @join(from, to) { return }
  across = [beside(plan, first, meeting.room), beside(plan, second, meeting.room)]
  path = trail(plan, arrivals, first).reversed() + across + trail(plan, arrivals, second)
  @links.push(Link { from, to, path })
}

// The way back from a door to its member. Each leg stays in a room, or steps through a door.
fn trail(plan: Plan, arrivals: [Arrival?], start: Int) -> List<Vec> {
  var path = List<Vec>(), door = start
  loop {
    arrival = arrival_at(arrivals, door)
    path.push(beside(plan, door, arrival.room))
    door = arrival.previous else return path
    path.push(beside(plan, door, arrival.room))
  }
}

// The point just inside a room at one of its doors.
fn beside(plan: Plan, door: Int, room: Int) -> Vec {
  plan.rooms[room].block.bounds().nearest(plan.doors[door].at)
}
