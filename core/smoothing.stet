// Turns a traced ring into a smooth polygon with few corners, without changing what it encloses.
import ./contour { Crossing, Ring, nearest_offset }
import ./plane { Vec }

// A ring's offsets stay 0.02 steps from the nodes, so it's over 0.014 from the items that it keeps
// in or out, and twice that from its own other parts. Moving it by this much leaves it clear.
const tolerance = 0.01

pub fn polygon_of(ring: Ring) -> List<Vec> {
  // Each pass that pulls is followed by one that pushes, so curves don't shrink (Taubin's method).
  var smooth = ring
  for _ in 0..3 { smooth = slid(slid(smooth, 0.6), -0.5) }
  thinned(smooth.map(crossing => crossing.position()))
}

// Slides each point along its own grid line, toward the line between its neighbors.
fn slid(ring: Ring, strength: F64) -> Ring {
  // No point leaves its grid line, so the ring passes between the same nodes.
  claim result.size == ring.size and every i in 0..ring.size { result[i].exit == ring[i].exit }

  points = ring.map(crossing => crossing.position())
  var moved = ring
  for i, crossing in ring {
    before = points[(i + ring.size - 1) % ring.size]
    after = points[(i + 1) % ring.size]
    normal = (after - before).perpendicular().normalize_or_zero()
    pull = normal.dot(before - points[i]) * normal.dot(crossing.exit.heading.unit())
    moved[i].offset = nearest_offset(F64(crossing.offset) / 1000.0 + strength * pull)
  }

  moved
}

// Starting from an outermost point puts the one corner that's always kept where there's a bend.
fn thinned(points: [Vec]) -> List<Vec> {
  start = points.find_min_by(point => point.x + point.y) else return []
  var kept = plane.thinned(points[start..] + points[..start + 1], tolerance)
  _ = kept.pop()
  kept
}
