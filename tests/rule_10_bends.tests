// Rule 10: the outline of two members has no sharp bend, and larger groups' seldom do. The margin
// is 12 unless a test says otherwise.
import outlines { Group, Options, Point, Rect }
import random
import ./support/boards { card, plain_groups, rect, with_random_margins }
import ./support/expecting { draw_whole, expect_span }
import ./support/geometry { distance_to, distance_to_rect, gap, is_untangled, sides }
import ./support/judge { draw_and_judge, draw_and_judge_groups }

const margin = 12.0

// A ring, with the distance along it to each corner, and last the distance all the way around.
type Walk { ring: [Point], distances: List<F64> }

fn Walk.new(ring: [Point]) -> Walk {
  var distances: List<F64> = [0.0]
  for i, side in sides(ring) {
    distances.push(distances[i] + (side.b.x - side.a.x).hypot(side.b.y - side.a.y))
  }

  Walk { ring, distances }
}

// The spot at some distance along the ring, which may be less than 0 or more than once around.
fn Walk.spot(self, distance: F64) -> Point {
  length = @distances[@ring.size]
  along = (distance + length) % length
  i = @distances.partition_point(each => each <= along) - 1
  (a, b) = (@ring[i], @ring[(i + 1) % @ring.size])
  part = (along - @distances[i]) / (@distances[i + 1] - @distances[i])
  Point { x: a.x + part * (b.x - a.x), y: a.y + part * (b.y - a.y) }
}

data Bend { at: Point, degrees: F64 }

// How far a ring turns, either way, from the chord before a spot to the chord after it. Each spans
// a sixth of the margin. It's measured wherever an end or the middle of a chord is on a corner.
fn bends(ring: [Point]) -> List<Bend> {
  (walk, span) = (Walk(ring), margin / 6.0)
  walk.distances.flat_map(corner => [-1.0, -0.5, 0.0, 0.5, 1.0].map(shift => {
    along = corner + shift * span
    (before, at, after) = (walk.spot(along - span), walk.spot(along), walk.spot(along + span))
    (x1, y1, x2, y2) = (at.x - before.x, at.y - before.y, after.x - at.x, after.y - at.y)
    Bend { at, degrees: (x1 * y2 - y1 * x2).atan2(x1 * x2 + y1 * y2).abs().to_degrees() }
  }))
}

fn sharpest(ring: [Point]) -> F64 {
  bends(ring).map(bend => bend.degrees).max() else panic("a ring has points")
}

fn edges(items: [Rect], groups: [List<Int>], resolution: F64 = 2.0) -> List<List<Point>> {
  draw_whole(items, plain_groups(groups), margin, resolution).map(piece => piece.edge)
}

test "the measure sees a bend either way, and finds little in a lone card's corners" {
  notched = [(0, 0), (40, 0), (60, 10), (80, 0), (120, 0), (120, 50), (0, 50)].map(
    ((x, y)) => Point { x: F64(x), y: F64(y) }
  )

  expect sharpest(notched).is_near(90.0, 0.01)
  expect bends(notched)
    .any(bend => bend.at.y.is_near(10.0, 0.01) and bend.degrees.is_near(53.13, 0.01))
  expect sharpest(edges([card(0, 0)], [[0]])[0]).is_near(13.0, 1.0)
}

test "the neck between two nearby cards has no keyholes" {
  edge = edges([card(0, 0), card(122, 38)], [[0, 1]], each(2.0, 1.0))[0]
  expect sharpest(edge) <= 30.0
  expect_span(edge, 30.0, -12.0, 72.0)
}

test "diagonal neighbors have no sharp corner" {
  expect sharpest(edges([card(0, 0), each(card(100, 80), card(88, 86))], [[0, 1]])[0]) <= 30.0
}

test "a second card anywhere nearby leaves no sharp bend" {
  set_time_limit(120s)
  x = 2 * each(40..=70)
  for y in 0..=110 by 2 {
    expect sharpest(edges([card(0, 0), card(x, y)], [[0, 1]])[0]) <= 30.0
  }
}

test "there's no slit or keyhole between two members, whatever their gap" {
  gap = each(0..=30) * 3
  items = [rect(0, 0, 60, 60), rect(60 + gap, 0, 60, 60)]
  piece = draw_and_judge(items, [[0, 1]], 12.0, 2.0)[0].pieces[0]

  // Going around, the outline never turns by more than 45 degrees at once. Where it grazes a
  // node, it steps around that by a side that's too short to see, which doesn't count.
  visible = sides(piece.edge).filter(side => (side.b.x - side.a.x).hypot(side.b.y - side.a.y) > 0.1)
  headings = visible.map(side => (side.b.y - side.a.y).atan2(side.b.x - side.a.x))
  for i, heading in headings {
    expect (headings[(i + 1) % headings.size] - heading).cos() > 0.7
  }
}

// Two rings around the same items that don't meet are nested, and the outer one reaches farther.
fn expect_smooth_and_nested(inner: List<Point>, outer: List<Point>) {
  expect sharpest(inner) <= 30.0 and sharpest(outer) <= 30.0
  expect is_untangled([inner, outer]) and inner.all(point => distance_to(outer, point) >= 3.0)
  expect outer.all(point => distance_to(inner, point) >= 3.0)
  expect outer.any(point => inner.all(other => point.x < other.x))
}

test "two groups that share two nearby cards are both smooth" {
  drawn = edges([card(0, 0), card(132, 32)], [[0, 1], [0, 1]])
  expect_smooth_and_nested(drawn[0], drawn[1])
}

// Two items of any shape, from points to frames. Most are near enough for their fillets to meet,
// and some overlap. Whole numbers make gaps that are exactly as wide as a fillet.
fn random_pair(edit rng: random.Rng) -> List<Rect> {
  sizes = List.filled_by(4, _ => [0.0, 10.0, 40.0, 120.0, 120.0, 400.0][rng.below(6)] * rng.float())
  corner = List.filled_by(2, axis => {
    (first, second) = (sizes[axis], sizes[2 + axis])
    match rng.below(5) {
      0 => first + 70.0 * rng.float()
      1 => -second - 70.0 * rng.float()
      2 => first + 38.0 + 20.0 * rng.float()
      else => (first + second + 140.0) * rng.float() - second - 70.0
    }
  })

  (x, y, unit) = (2.0 * rng.float(), 2.0 * rng.float(), [1.0, 0.001][rng.below(2)])
  [[x, y, sizes[0], sizes[1]], [x + corner[0], y + corner[1], sizes[2], sizes[3]]].map(numbers => {
    rounded = numbers.map(number => (number / unit).round() * unit)
    Rect { x: rounded[0], y: rounded[1], width: rounded[2], height: rounded[3] }
  })
}

test "any two members have a smooth, snug outline, and so does a second group" (seed: u64) {
  set_time_limit(120s)
  var rng = random.new(seed)
  items = random_pair(edit rng)
  resolution = [2.0, 2.0, 1.0, 0.5 + 1.5 * rng.float()][rng.below(4)]
  lone = edges(items, [[0, 1]], resolution)[0]
  expect sharpest(lone) <= 30.0

  // The edge is never nearer than the margin. Away from the joint, it's no farther either.
  for point in lone {
    expect items.all(item => distance_to_rect(item, point) > margin - 0.3)
  }

  for (dx, dy) in [(1.0, 0.0), (-1.0, 0.0), (0.0, 1.0), (0.0, -1.0)] {
    farthest = lone.max_by(point => dx * point.x + dy * point.y) else panic("a ring has points")
    expect items.any(item => distance_to_rect(item, farthest).is_near(margin, 0.3))
  }

  shared = edges(items, [[0, 1], [0, 1]], resolution)
  expect_smooth_and_nested(shared[0], shared[1])
}

test "two members are smooth with any margins, in one group, two or a family" (seed: u64) {
  set_time_limit(120s)
  var rng = random.new(seed)
  items = random_pair(edit rng)
  plain = List.filled(1 + rng.below(2), Group { members: [0, 1] })
  var groups = with_random_margins(edit rng, plain, margin)
  if groups.size == 2 and rng.below(2) == 0 { groups[0].parent = 1 }
  options = Options { resolution: [2.0, 2.0, 1.0 + rng.float()][rng.below(3)] }
  drawn = draw_and_judge_groups(items, groups, margin, options).map(each => each.pieces[0].edge)
  expect sharpest(drawn[0]) <= 30.0
  if drawn.size == 2 { expect_smooth_and_nested(drawn[0], drawn[1]) }
}

fn expect_smooth_family(items: [Rect], child: Group, resolution: F64? = none) {
  groups = [Group { members: [] }, Group { ..child, parent: 0 }]
  drawn = draw_and_judge_groups(items, groups, margin, Options { resolution })
  expect_smooth_and_nested(drawn[1].pieces[0].edge, drawn[0].pieces[0].edge)
}

test "a parent swells softly around its child's name" {
  expect_smooth_family([card(0, 0), card(280, 0)], Group { members: [0, 1] })
}

test "a child of any two members and its parent are smooth, whatever its name" (seed: u64) {
  set_time_limit(120s)
  var rng = random.new(seed)
  sizes: List<F64?> = [none, none, 0.0, 20.0 * rng.float(), 150.0 * rng.float()]
  child = Group {
    members: [0, 1],
    label_width: sizes[rng.below(5)],
    label_height: sizes[rng.below(4)],
  }

  expect_smooth_family(
    random_pair(edit rng),
    child,
    [2.0, 2.0, 0.5 + 1.5 * rng.float()][rng.below(3)],
  )
}

test "a name's joint is round beside the mouth of a bay that stays open" {
  items: List<Rect> = [
    Rect { x: 0.0, y: 0.0, width: 16.155, height: 11.638 },
    Rect { x: 66.889, y: -25.052, width: 0.351, height: 28.162 },
  ]

  children = [
    Group { members: [0], label_width: 0.0, parent: 2 },
    Group { members: [1], parent: 2 },
  ]
  drawn = draw_and_judge_groups(items, children[..] + [Group { members: [] }], margin, Options {})
  expect sharpest(drawn[2].pieces[0].edge) <= 30.0
}

// A gap of 48 leaves the first group's margins exactly a fillet's disc apart, and 56 the second's.
test "a slit is either round at its end or shut, however nearly a fillet fits in it" {
  set_time_limit(120s)
  (fitting, top) = (each(48.0, 56.0), each(0, 11))

  // With both cards moved in by half, a column of nodes is in the very middle.
  share = each(0.0, 0.5)
  for power in 0..50 {
    short = 1.5.powi(-power)
    left = Rect { ..card(0, 0), x: share * short }
    right = Rect { ..card(0, top), x: left.x + 80.0 + fitting - short }
    for edge in edges([left, right], [[0, 1], [0, 1]]) { expect sharpest(edge) <= 30.0 }
  }
}

test "three cards that are close together have no sharp bend" {
  expect sharpest(edges([card(0, 4), card(94, 0), card(80, 114)], [[0, 1, 2]])[0]) <= 30.0
}

test "two routes that leave one card have a rounded joint" {
  items = [(70, 172), (79, 226), (73, 43), (415, 156)].map(((x, y)) => rect(x, y, 70, 46))
  for bend in bends(edges(items, [[1, 2, 3]])[0]) {
    expect bend.degrees <= 30.0 or distance_to_rect(items[0], bend.at) <= 24.0
  }
}

// The disc that rounds joints is 24 across, so it only just fits, or just fails to fit, between the
// margins of the first two cards. The other two link them the long way around.
test "the mouth of a bay has no spikes, whatever its width" {
  (across, down) = each((1.0, 0.0), (0.96, 0.28), (0.8, 0.6))
  width = 36.0 + F64(each(0..=28)) / 2.0
  facing = Rect { ..card(0, 0), x: 80.0 + across * width, y: 60.0 + down * width }
  items = [card(0, 0), facing, rect(0, -70, 280, 60), rect(220, 0, 60, 150)]
  expect sharpest(edges(items, [[0, 1, 2, 3]])[0]) <= 30.0
}

test "hardly any board of ten cards has a sharp bend" {
  set_time_limit(120s)
  var rng = random.new(7), sharp_count = 0
  for _ in 0..400 {
    var items = List<Rect>()
    while items.size < 10 {
      next = card(rng.below(521), rng.below(521))
      if items.all(item => gap(item, next) > 8.0) { items.push(next) }
    }

    if sharpest(edges(items, [List.filled_by(10, id => id)])[0]) > 45.0 { sharp_count += 1 }
  }

  expect sharp_count <= 400 / 50
}
