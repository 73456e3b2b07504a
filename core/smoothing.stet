// Turns a traced ring into a smooth polygon with few corners, without changing what it encloses.
import ./contour { Crossing, Offset, Ring, nearest_offset }
import ./plane { Segment, Vec }

// A ring's offsets stay 0.02 steps from the nodes, so it's over 0.014 from the items that it keeps
// in or out, and twice that from its own other parts. Moving it by this much leaves it clear.
const tolerance = 0.01

// A side comes nearest to a node where it cuts the corner between two of the node's grid lines. It
// passes at their offset over the square root of 2, which is always more than the tolerance.
pub proof fn thinning_never_reaches_a_node(offset: Offset) {
  claim F64(min(offset, 1000 - offset)) / 1000.0 * 0.7071 > tolerance
}

// Whether a point is somewhere along one of the grid lines that a ring crosses.
pub spec fn is_on_exit_of(ring: Ring, point: Vec) -> Bool {
  any moved: Crossing {
    identical(point, moved.position()) and any crossing in ring { crossing.exit == moved.exit }
  }
}

pub fn polygon_of(ring: Ring) -> List<Vec> {
  claim every corner in result { is_on_exit_of(ring, corner) }

  thinned(ring.map(crossing => crossing.position()))
}

pub fn smoothed(ring: Ring) -> Ring {
  claim result.size == ring.size and every i in 0..ring.size { result[i].exit == ring[i].exit }

  // Each pass that pulls is followed by one that pushes, so curves don't shrink (Taubin's method).
  var smooth = copy ring
  for strength in [0.6, -0.5, 0.6, -0.5, 0.6, -0.5] { slide(edit smooth, strength) }
  smooth
}

// Smoothing flattens and kinks a curve whose radius is only a few steps. This leaves one as it was
// traced, by moving no point inward.
pub fn smoothed_outward(ring: Ring) -> Ring {
  claim result.size == ring.size and every i in 0..ring.size { result[i].exit == ring[i].exit }

  smooth = smoothed(ring)
  List.filled_by(ring.size, i => Crossing {
    ..ring[i],
    offset: max(ring[i].offset, smooth[i].offset),
  })
}

// Slides each point along its own grid line, toward the line between its neighbors.
fn slide(edit ring: Ring, strength: F64) {
  // No point leaves its grid line, so the ring passes between the same nodes.
  claim ring.size == (old ring).size
  claim every i in 0..ring.size { ring[i].exit == (old ring)[i].exit }

  points = ring.map(crossing => crossing.position())
  for i in 0..ring.size {
    crossing = ring[i]
    before = points[(i + ring.size - 1) % ring.size]
    after = points[(i + 1) % ring.size]
    normal = (after - before).perpendicular().normalize_or_zero()
    pull = normal.dot(before - points[i]) * normal.dot(crossing.exit.heading.unit())
    ring[i].offset = nearest_offset(F64(crossing.offset) / 1000.0 + strength * pull)
  }
}

// A ring as a path that starts and ends at one of its points.
spec fn opened_at(ring: [Vec], start: Int) -> [Vec] {
  require 0 <= start < ring.size

  ring[start..] + ring[..start + 1]
}

// Whether a polygon goes once around a ring, by way of the points at `kept`, and skips only points
// that are within a hundredth of a step of the side that replaces them.
spec fn follows(polygon: [Vec], ring: [Vec], start: Int, kept: [Int]) -> Bool {
  0 <= start < ring.size
    and kept.size == polygon.size + 1
    and kept[0] == 0
    and kept[polygon.size] == ring.size
    and every k in 0..polygon.size {
      plane.can_skip(opened_at(ring, start), kept[k], kept[k + 1], 0.01)
        and identical(polygon[k], opened_at(ring, start)[kept[k]])
    }
}

// Starting from an outermost point puts the one corner that's always kept where there's a bend.
fn thinned(points: [Vec]) -> List<Vec> {
  claim any start: Int {
    any kept: List<Int> { follows(result, points, start, kept) }
  }

  claim every corner in result {
    any point in points { identical(corner, point) }
  }

  start = points.find_min_by(point => point.x + point.y) else panic("a ring has points")
  path = points[start..] + points[..start + 1]
  kept = plane.needed_points(path, tolerance)
  kept[..kept.size - 1].map(i => path[i])
}
