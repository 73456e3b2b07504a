// Takes the kinks out of a route.
//
// The clearance that's due can jump from one place to the next, as it does where a gap ends. A
// route that's pushed out on one side of that place and not the other turns sharply, or doubles
// back. An outline would fill such a turn in, and show a lump or a horn.
import ./plane { Segment, Vec }
import ./terrain { Terrain }

// A stretch is a kink if its ends are less than this share of its length apart. That's a corner of
// about 60 degrees.
const straight_enough = 0.87

// Cuts across each kink that's within a margin of a corner, unless that would be nearer to an
// obstacle. The route keeps its ends.
pub fn without_kinks(terrain: Terrain, route: [Vec]) -> List<Vec> {
  reach = max(terrain.margin, 1.0)

  // Each list starts at one end of the route. Every cut shortens it, so cutting comes to an end.
  var behind = List<Vec>(), ahead = route.reversed()
  while ahead.pop() is some(corner) {
    if Arm.along(behind, corner, reach) is some(back)
        and Arm.along(ahead, corner, reach) is some(on)
        and (on.tip - back.tip).length() < straight_enough * 2.0 * reach {
      skipped = behind[back.beyond..] + [corner] + ahead[on.beyond..].reversed()
      if is_safe_shortcut(terrain, back.tip, skipped, on.tip) {
        behind.truncate(back.beyond)
        ahead.truncate(on.beyond)
        ahead.extend([on.tip, back.tip])
        continue
      }
    }

    behind.push(corner)
  }

  behind
}

// The part of a route on one side of a corner. `beyond` is how many points lie past its tip.
type Arm { tip: Vec, beyond: Int }

// Walks from a corner through some points, from the last to the first, if they go far enough.
fn Arm.along(points: [Vec], corner: Vec, length: F64) -> Arm? {
  var from = corner, left = length
  for i, to in reverse points {
    leg = Segment { from, to }
    if leg.length() > left {
      return Arm { tip: from + leg.direction() * left, beyond: i + 1 }
    }

    (from, left) = (to, left - leg.length())
  }

  none
}

// Whether a straight leg is clear, and about as far from obstacles as the way by some points.
fn is_safe_shortcut(terrain: Terrain, from: Vec, skipped: [Vec], to: Vec) -> Bool {
  clearance = terrain.clearance(Segment { from, to })
  terrain.cost(from, to).is_finite()
    and plane.legs([from] + skipped + [to]).any(leg => terrain.clearance(leg) <= clearance + 0.01)
}
