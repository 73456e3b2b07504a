import ./border
import ./contour { Tracer }
import ./grid { Block }
import ./plane { vec }

fn ring_around(depth: fn(Vec) -> F64) -> Ring {
  var tracer = Tracer()
  tracer.add_tile(
    Block { left: -25, top: -25, right: 25, bottom: 25 },
    node => depth(node.position()),
  )
  tracer.rings()[0]
}

fn perimeter(polygon: [Vec]) -> F64 { border.sides(polygon).map(side => side.length()).sum() }

test "a staircase is smoothed to nearly the circle that it stands for" {
  ring = ring_around(point => (20.3 - point.length()).sign())
  circle = 6.2832 * 20.3
  expect perimeter(ring.map(crossing => crossing.position())) > 1.04 * circle
  expect perimeter(polygon_of(ring)) < 1.02 * circle
}

test "a curve that's already smooth doesn't shrink" {
  polygon = polygon_of(ring_around(point => 6.5 - point.length()))
  expect polygon.all(point => point.length().is_near(6.5, 0.1))
}

test "straight sides keep only their ends" {
  square = List.filled_by(40, i => vec(F64(min(i, 39 - i)), F64(i / 20)))
  expect thinned(square) == [vec(0.0, 0.0), vec(19.0, 0.0), vec(19.0, 1.0), vec(0.0, 1.0)]
}
