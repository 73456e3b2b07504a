// Turns a traced ring into a smooth polygon with few corners, without changing what it encloses.
import ./contour { Crossing, Ring, nearest_offset }
import ./plane { Vec }

// A ring's offsets stay 0.02 steps from the nodes, so it's over 0.014 from the items that it keeps
// in or out, and twice that from its own other parts. Moving it by this much leaves it clear.
const tolerance = 0.01

pub fn polygon_of(ring: Ring) -> List<Vec> {
  // Each pass that pulls is followed by one that pushes, so curves don't shrink (Taubin's method).
  var smooth = copy ring
  for strength in [0.6, -0.5, 0.6, -0.5, 0.6, -0.5] { slide(edit smooth, strength) }

  thinned(smooth.map(crossing => crossing.position()))
}

// Slides each point along its own grid line, toward the line between its neighbors.
fn slide(edit ring: Ring, strength: F64) {
  // No point leaves its grid line, so the ring passes between the same nodes.
  claim ring.size == (old ring).size
  claim every i in 0..ring.size { ring[i].exit == (old ring)[i].exit }

  points = ring.map(crossing => crossing.position())
  for i in 0..ring.size {
    crossing = ring[i]
    before = points[(i + ring.size - 1) % ring.size]
    after = points[(i + 1) % ring.size]
    normal = (after - before).perpendicular().normalize_or_zero()
    pull = normal.dot(before - points[i]) * normal.dot(crossing.exit.heading.unit())
    ring[i].offset = nearest_offset(F64(crossing.offset) / 1000.0 + strength * pull)
  }
}

// Starting from an outermost point puts the one corner that's always kept where there's a bend.
fn thinned(points: [Vec]) -> List<Vec> {
  start = points.find_min_by(point => point.x + point.y) else panic("a ring has points")
  var kept = plane.thinned(points[start..] + points[..start + 1], tolerance)
  _ = kept.pop()
  kept
}
