// The joints between a group's members and routes are rounded. The margin is 12 unless a test says
// otherwise.
import outlines { Group, Options, Point, Rect }
import ./judge { draw_and_judge_groups, lines_at, flipped_rings, rect, sides }

const margin = 12.0

// A ring, with the distance along it to each corner, and last the distance all the way around.
type Walk { ring: [Point], distances: List<F64> }

fn Walk.new(ring: [Point]) -> Walk {
  var distances: List<F64> = [0.0]
  for i, side in sides(ring) {
    distances.push(distances[i] + (side.b.x - side.a.x).hypot(side.b.y - side.a.y))
  }

  Walk { ring, distances }
}

// The spot at some distance along the ring, which may be less than 0 or more than once around.
fn Walk.spot(self, distance: F64) -> Point {
  length = @distances[@ring.size]
  along = (distance + length) % length
  i = @distances.partition_point(each => each <= along) - 1
  (a, b) = (@ring[i], @ring[(i + 1) % @ring.size])
  part = (along - @distances[i]) / (@distances[i + 1] - @distances[i])
  Point { x: a.x + part * (b.x - a.x), y: a.y + part * (b.y - a.y) }
}

data Bend { at: Point, degrees: F64 }

// How far a ring turns, either way, from the chord before a spot to the chord after it. Each spans
// a sixth of the margin. It's measured wherever an end or the middle of a chord is on a corner.
fn bends(ring: [Point]) -> List<Bend> {
  (walk, span) = (Walk(ring), margin / 6.0)
  walk.distances.flat_map(corner => [-1.0, -0.5, 0.0, 0.5, 1.0].map(shift => {
    along = corner + shift * span
    (before, at, after) = (walk.spot(along - span), walk.spot(along), walk.spot(along + span))
    (x1, y1, x2, y2) = (at.x - before.x, at.y - before.y, after.x - at.x, after.y - at.y)
    Bend { at, degrees: (x1 * y2 - y1 * x2).atan2(x1 * x2 + y1 * y2).abs().to_degrees() }
  }))
}

fn sharpest(ring: [Point]) -> F64 {
  bends(ring).map(bend => bend.degrees).max() else panic("a ring has points")
}

fn card(x: Int, y: Int) -> Rect { rect(x, y, 80, 60) }

// The edge of each group, which has to keep the rules, be in one piece and enclose nothing.
fn edges(items: [Rect], groups: [List<Int>], resolution: F64? = none) -> List<List<Point>> {
  listed = groups.map(members => Group { members })
  draw_and_judge_groups(items, listed, margin, Options { resolution }).map(outline => {
    expect outline.pieces.size == 1 and outline.enclosed.is_empty()
    outline.pieces[0].edge
  })
}

// Expects a ring to cross the upright line at `x` just twice, at `top` and `bottom`.
fn expect_span(ring: List<Point>, x: F64, top: F64, bottom: F64) {
  lines = lines_at(flipped_rings([ring]), x)
  expect lines.size == 2 and lines[0].is_near(top, 0.2) and lines[1].is_near(bottom, 0.2)
}

test "the measure sees a bend either way, and finds little in a lone card's corners" {
  notched = [(0, 0), (40, 0), (60, 10), (80, 0), (120, 0), (120, 50), (0, 50)].map(
    ((x, y)) => Point { x: F64(x), y: F64(y) }
  )

  expect sharpest(notched).is_near(90.0, 0.01)
  expect bends(notched)
    .any(bend => bend.at.y.is_near(10.0, 0.01) and bend.degrees.is_near(53.13, 0.01))
  expect sharpest(edges([card(0, 0)], [[0]])[0]).is_near(13.0, 1.0)
}

test "the neck between two nearby cards has no keyholes" {
  edge = edges([card(0, 0), card(122, 38)], [[0, 1]], each(none, 1.0))[0]
  expect sharpest(edge) <= 30.0
  expect_span(edge, 30.0, -12.0, 72.0)
}
