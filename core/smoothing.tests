import outlines { Label, Piece, Point }
import random
import ../tests/support/boards { rect }
import ../tests/support/geometry { is_untangled, place_of }
import ./border
import ./contour { Tracer }
import ./grid { Block }
import ./plane { vec }

fn ring_around(depth: fn(Vec) -> F64) -> Ring {
  var tracer = Tracer()
  tracer.add_tile(
    Block { left: -25, top: -25, right: 25, bottom: 25 },
    node => depth(node.position()),
  )
  tracer.rings()[0]
}

fn perimeter(polygon: [Vec]) -> F64 { border.sides(polygon).map(side => side.length()).sum() }

test "a staircase is smoothed to nearly the circle that it stands for" {
  ring = ring_around(point => (20.3 - point.length()).sign())
  circle = 6.2832 * 20.3
  expect perimeter(ring.map(crossing => crossing.position())) > 1.04 * circle
  expect perimeter(polygon_of(smoothed(ring))) < 1.02 * circle
}

test "a curve that's already smooth doesn't shrink" {
  polygon = polygon_of(smoothed(ring_around(point => 6.5 - point.length())))
  expect polygon.all(point => point.length().is_near(6.5, 0.1))
}

test "straight sides keep only their ends" {
  square = List.filled_by(40, i => vec(F64(min(i, 39 - i)), F64(i / 20)))
  expect thinned(square) == [vec(0.0, 0.0), vec(19.0, 0.0), vec(19.0, 1.0), vec(0.0, 1.0)]
}

const picture_size = 7

// Depths of very different sizes put a ring's points as near to the nodes as they can be.
fn random_depths(edit rng: random.Rng) -> List<List<F64>> {
  (share_inside, thin_side) = (0.15 + 0.7 * rng.float(), rng.below(3))
  List.filled_by(picture_size, _ => List.filled_by(picture_size, _ => {
    is_inside = rng.float() < share_inside
    size = if Int(is_inside) == thin_side { 0.001 } else { [0.001, 0.03, 1.0, 1.0][rng.below(4)] }
    if is_inside { size } else { -size }
  }))
}

// Expects that no polygons meet, and that any node, grid line or cell whose nodes are all on one
// side is wholly on that side.
fn expect_same_sides(polygons: [List<Vec>], depths: [List<F64>]) {
  rings = polygons.map(polygon => polygon.map(at => Point { x: at.x, y: at.y }))
  expect is_untangled(rings)
  label = Label { at: Point { x: 0.0, y: 0.0 }, box: rect(0, 0, 0, 0) }
  region = Piece { edge: [], holes: rings, members: [], label }
  for at in 0..picture_size * picture_size {
    (x, y) = (at % picture_size, at / picture_size)
    for (width, height) in [(0, 0), (1, 0), (0, 1), (1, 1)] {
      if max(x + width, y + height) == picture_size { continue }
      corners = depths[y..y + height + 1].flat_map(row => copy row[x..x + width + 1])
      place = place_of(rect(x, y, width, height), region)
      expect (place == :inside) == corners.all(depth => depth > 0.0)
      expect (place == :outside) == corners.all(depth => depth < 0.0)
    }
  }
}

test "dropping points never carries a line across a node or a ring, however tight" (seed: u64) {
  var rng = random.new(seed)
  depths = random_depths(edit rng)
  var tracer = Tracer()
  tracer.add_tile(
    Block { left: -1, top: -1, right: picture_size, bottom: picture_size },
    node => depths.get(node.y)?.get(node.x) else -1.0,
  )

  rings = tracer.rings()
  expect_same_sides(rings.map(ring => polygon_of(smoothed(ring))), depths)

  // Smoothing eases the tightest places, so they're tried without it too.
  unsmoothed = rings.map(ring => polygon_of(ring))
  expect_same_sides(unsmoothed, depths)
}
