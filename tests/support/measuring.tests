// Measures where the lines of a drawing are.
import outlines { Outline, Point, Rect }
import ./geometry { distance_to, distance_to_rect, is_untangled, sides }

// The least distance from an item to an edge that's around it.
pub fn clearance(item: Rect, edge: [Point]) -> F64 {
  (right, bottom) = (item.x + item.width, item.y + item.height)
  corners = [(item.x, item.y), (right, item.y), (item.x, bottom), (right, bottom)]
  distances = corners.map(((x, y)) => distance_to(edge, Point { x, y }))
    + edge.map(point => distance_to_rect(item, point))

  distances.min() else panic("an edge has points")
}

// Where some rings cross the line at `y`, from left to right.
pub fn lines_at(rings: [List<Point>], y: F64) -> List<F64> {
  rings
    .flat_map(ring => sides(ring))
    .filter_map(side => {
      (a, b) = (side.a, side.b)
      if (a.y > y) != (b.y > y) { a.x + (b.x - a.x) * (y - a.y) / (b.y - a.y) } else { none }
    })
    .sorted()
}

// Where some rings cross the upright line at `x`, from top to bottom.
pub fn lines_down(rings: [List<Point>], x: F64) -> List<F64> { lines_at(flipped_rings(rings), x) }

// The rings with x and y swapped, so that what measures across can also measure down.
pub fn flipped_rings(rings: [List<Point>]) -> List<List<Point>> {
  rings.map(ring => ring.map(p => Point { x: p.y, y: p.x }))
}

// The least distance between two outlines' edges, which mustn't cross.
pub fn separation(a: Outline, b: Outline) -> F64 {
  (one, other) = (a.pieces[0].edge, b.pieces[0].edge)
  expect is_untangled([one, other])
  distances = one.map(p => distance_to(other, p)) + other.map(p => distance_to(one, p))
  distances.min() else panic("an edge has points")
}
