// Keeps a route to the middle of the gaps that it runs along.
//
// Costs alone don't do that. They hardly vary across a narrow gap, and a leg along one only gets
// farther from the side if both its ends move at once. So each place near an obstacle has a
// clearance that's due there, and a route that has less is pushed straight out to it.
import ./kinks { without_kinks }
import ./plane { Bounds, Segment, Vec }
import ./scene { Item }
import ./terrain { Terrain }

// A route that has this much of its due is left alone, so that it needs few bends.
const near_enough = 0.95

// `sight` is how far it looks for items. It's over a route's length, and so over the smaller of a
// grid's two gaps.
type Surveyor { terrain: Terrain, sight: F64 }

// Returns a route with the same ends. A push is only made if its new legs are clear of obstacles,
// so the tightest gaps keep the route that they had.
pub fn centered(terrain: Terrain, route: [Vec]) -> List<Vec> {
  length = plane.legs(route).map(leg => leg.length()).sum()
  surveyor = Surveyor { terrain, sight: 2.0 * terrain.berth() + length }
  var path: List<Vec> = [route[0]]
  for i in 1..route.size - 1 {
    if surveyor.survey(route[i]).target is some(target)
        and terrain.total_cost([path[path.size - 1], target, route[i + 1]]).is_finite() {
      surveyor.extend(edit path, target)
    } else {
      surveyor.extend(edit path, route[i])
    }
  }

  surveyor.extend(edit path, route[route.size - 1])
  without_kinks(terrain, path)
}

// Continues a path to `end`, bending it wherever it's too close to an obstacle.
fn Surveyor.extend(self, edit path: List<Vec>, end: Vec) {
  var pending: List<Vec> = [end]
  while pending.last() is some(next) {
    if @bend_for(Segment { from: path[path.size - 1], to: next }) is some(bend) {
      pending.push(bend)
    } else {
      path.push(next)
      _ = pending.pop()
    }
  }
}

// The target of the point of a leg that has the farthest to go, if any has to move. It leaves two
// shorter legs, so bending comes to an end.
fn Surveyor.bend_for(self, leg: Segment) -> Vec? {
  var bend: Vec? = none, farthest = 0.0, is_blocked = false, well_placed = List<Vec>(), along = 1.0
  while along < leg.length() - 1.0 {
    point = leg.from + leg.direction() * along
    Survey { clearance, target } = @survey(point)
    along += max(clearance / 2.0, 1.0)
    to = target else {
      well_placed.push(point)
      continue
    }

    is_shorter = max((to - leg.from).length(), (to - leg.to).length()) < leg.length() - 0.5
    if not is_shorter or (to - point).length() <= farthest { continue }
    if @terrain.total_cost([leg.from, to, leg.to]).is_finite() {
      (bend, farthest) = (to, (to - point).length())
    } else {
      is_blocked = true
    }
  }

  // Bending a long leg can swing it into some other obstacle, so its halves are tried instead.
  if bend is none and is_blocked { well_placed.get(well_placed.size / 2) } else { bend }
}

// How far a point is from the nearest obstacle, and where it should go if that's too close.
type Survey { clearance: F64, target: Vec? }

fn Surveyor.survey(self, point: Vec) -> Survey {
  scene = @terrain.scene
  spot = Bounds { low: point, high: point }
  near = scene.board.nearest(spot, spot.grown(@sight), item => scene.is_obstacle(item))
    else return Survey { clearance: @sight, target: none }

  away = point - near.box.nearest(point)
  (clearance, outward) = (away.length(), away.normalize_or_zero())
  due = @due(near, spot, outward)
  if clearance >= near_enough * due { return Survey { clearance, target: none } }
  Survey { clearance, target: point + outward * (due - clearance) }
}

// The clearance that's due at a spot that lies `outward` from its nearest obstacle.
fn Surveyor.due(self, near: Item, spot: Bounds, outward: Vec) -> F64 {
  scene = @terrain.scene
  grid_gap = @grid_gap(near)
  all_around = if grid_gap is some(gap) { @grid_share(gap) } else { 0.0 }

  // This is a line straight out from a side, or a box out from a corner.
  beyond = Segment { from: spot.low, to: spot.low + outward * @sight }.bounds()
  far = scene.board.nearest(spot, beyond, item => not scene.is_frame_or_content(item))
    else return all_around

  gap = near.box.gap(far.box)
  is_beside = outward.x == 0.0 or outward.y == 0.0
  in_gap = if gap <= 4.0 * @terrain.margin {
    // Around a corner, an ellipse joins the middle of one gap to the middle of the next.
    if is_beside { gap / 2.0 } else { 0.5 / outward.over(near.box.separation(far.box)).length() }
  } else if is_beside and grid_gap is not none and are_lined_up(near.box, far.box) {
    @due_in_wide_gap(near.box, spot.low, outward, gap, all_around)
  } else {
    // Among scattered items, a wider gap is open space. Its middle would be a needless detour.
    0.0
  }

  max(in_gap, all_around)
}

// A wide gap's share is due at the middle of a box's side, and falls to `at_ends` toward its
// corners, so that a route swings out and back. A short side is due less, or the swing would be a
// spike.
fn Surveyor.due_in_wide_gap(
  self,
  box: Bounds,
  point: Vec,
  outward: Vec,
  gap: F64,
  at_ends: F64,
) -> F64 {
  along = outward.perpendicular()
  side = box.size().dot(along).abs()
  if side == 0.0 { return at_ends }
  at_middle = max(min(@terrain.berth(), side), @grid_share(min(gap, 4.0 * side)))
  off_middle = (point - box.center()).dot(along) / (side / 2.0)
  at_middle + (at_ends - at_middle) * off_middle.powi(2)
}

// The gap from an item to its nearest neighbor, if they're in a row or a column, as on a grid.
fn Surveyor.grid_gap(self, item: Item) -> F64? {
  scene = @terrain.scene
  next = try scene.board.nearest(item.box, item.box.grown(@sight), other => {
    other.id != item.id and not scene.is_frame_or_content(other)
  })

  if are_lined_up(item.box, next.box) { item.box.gap(next.box) } else { none }
}

// Enough to keep a route's outline a sixth of a gap away, with a step to spare. A route's radius
// is half a margin, and any extra.
fn Surveyor.grid_share(self, gap: F64) -> F64 {
  min(gap / 2.0, (gap / 6.0 + @terrain.margin / 2.0 + @terrain.extra_radius + 1.0) / near_enough)
}

// Whether two boxes span the same rows or the same columns, to within a step.
fn are_lined_up(a: Bounds, b: Bounds) -> Bool {
  shift = (a.low - b.low).abs().max((a.high - b.high).abs())
  min(shift.x, shift.y) <= 1.0
}
