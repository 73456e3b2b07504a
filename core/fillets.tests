import math { tau }
import random
import ./plane { Segment }
import ./scene { Board }

// A box or a leg near the origin. Whole numbers make sides that are flush, and legs that are level
// or have no length.
fn random_surface(edit rng: random.Rng) -> Surface {
  [from, to] = List.filled_by(2, _ => vec(F64(rng.below(13) - 6), F64(rng.below(13) - 6)) * 3.0)
    else panic("there are two")

  box = Bounds { low: from, high: from + to.abs() / 3.0 }
  core: Core = if rng.below(2) == 0 {
    :member(Board([box]).items[0])
  } else {
    :leg(Segment { from, to })
  }

  Surface { core, radius: [0.5, 3.0, 6.0][rng.below(3)], excess: 0.0 }
}

test "no place that the disc fits is nearer than the one that's found" (seed: u64) {
  set_time_limit(120s)
  var rng = random.new(seed)
  surfaces = List.filled_by(1 + rng.below(6), _ => random_surface(edit rng))
  (point, radius, limit) = (vec(rng.float(), rng.float()), 6.0 * rng.float(), 15.0)
  var distance = limit
  if Disc { radius, surfaces }.nearest_fit(point, limit) is some(center) {
    distance = (center - point).length()
    expect distance < limit and surfaces.all(surface => surface.distance(center) > radius - 0.001)
  }

  for part in [0.2, 0.4, 0.6, 0.8, 0.9, 0.95, 0.99] {
    for turn in 0..360 {
      angle = tau * F64(turn) / 360.0
      nearer = point + vec(angle.cos(), angle.sin()) * (part * distance)
      expect distance == 0.0 or surfaces.any(surface => surface.distance(nearer) < radius)
    }
  }
}
