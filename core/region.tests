import ./scene { Board }

// The distances from the first box to the points of the rings around it, with a margin of 6.
fn distances(boxes: [Bounds]) -> List<F64> {
  board = Board(boxes)
  shapes = [Shape(:member(board.items[0]), Layer { radius: 6.0, innermost: 6.0, outermost: 6.0 })]
  rings = trace_region(Scene(board, [0]), shapes, [], 6.0)
  rings.flat_map(ring => ring.map(crossing => boxes[0].distance(crossing.position())))
}

const member = Bounds { low: vec(0.3, 0.6), high: vec(40.5, 30.2) }

test "in the open, the edge is a margin away" {
  found = distances([member])
  expect found.size > 150 and found.all(distance => distance.is_near(6.0, 0.11))
}

test "beside an outsider, the edge takes less than half of the gap" {
  found = distances([member, Bounds { low: vec(48.5, 0.0), high: vec(60.0, 30.0) }])
  expect found.min() is some(least) and least.is_near(0.42 * 8.0, 0.11)
}
