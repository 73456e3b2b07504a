type Small = Int where -8 <= it <= 8
type Spot { x: Small, y: Small }

fn Spot.vec(self) -> Vec { vec(F64(@x), F64(@y)) }

test "a diagonal misses a box that only its bounds meet" {
  diagonal = Segment { from: vec(0.0, 0.0), to: vec(10.0, 10.0) }
  expect not diagonal.meets(Bounds { low: vec(6.0, 0.0), high: vec(9.0, 5.0) })
  expect diagonal.meets(Bounds { low: vec(5.0, 0.0), high: vec(9.0, 5.0) })
}

test "a segment's gap to a box is that of its nearest point" (a: Spot, b: Spot, c: Spot, d: Spot) {
  segment = Segment { from: a.vec(), to: b.vec() }
  box = Segment { from: c.vec(), to: d.vec() }.bounds()
  var sampled = F64.infinity()
  for i in 0..=500 {
    sampled = min(sampled, box.distance(a.vec().mix(b.vec(), F64(i) / 500.0)))
  }

  // The samples are less than 0.05 apart.
  expect sampled - 0.025 <= segment.gap(box) <= sampled + 1e-9
}

test "only the part of a segment that's in a box is measured" {
  segment = Segment { from: vec(0.0, 0.0), to: vec(12.0, 16.0) }
  expect segment.length_within(Bounds { low: vec(3.0, -9.0), high: vec(99.0, 8.0) }) == 5.0
  expect segment.length_within(Bounds { low: vec(9.0, 0.0), high: vec(99.0, 8.0) }) == 0.0
}

test "a long zigzag keeps its corners, and few other points" {
  path = List.filled_by(20_001, i => vec(F64(i), F64((i % 20 - 10).abs())))
  kept = Set.of(needed_points(path, 0.01))
  expect List.filled_by(2001, i => 10 * i).all(corner => kept.has(corner))
  expect kept.size < 2200
}
