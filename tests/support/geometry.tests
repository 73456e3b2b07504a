// Plain geometry for the judge and the measures. It shares no code with the package, so that one
// slip can't be in both.
import outlines { Label, Outline, Piece, Point, Rect }
import ./boards { rect }

pub data Side { a: Point, b: Point }

fn Side.at(self, along: F64) -> Point {
  Point { x: @a.x + along * (@b.x - @a.x), y: @a.y + along * (@b.y - @a.y) }
}

pub fn Side.distance(self, p: Point) -> F64 {
  (dx, dy) = (@b.x - @a.x, @b.y - @a.y)
  along = (((p.x - @a.x) * dx + (p.y - @a.y) * dy) / (dx * dx + dy * dy)).clamp(0.0, 1.0)
  (@a.x + along * dx - p.x).hypot(@a.y + along * dy - p.y)
}

pub fn sides(ring: [Point]) -> List<Side> {
  List.filled_by(ring.size, i => Side { a: ring[i], b: ring[(i + 1) % ring.size] })
}

pub fn rings(outline: Outline) -> List<List<Point>> {
  outline.pieces.flat_map(piece => piece.holes + [piece.edge])
}

fn all_sides(piece: Piece) -> List<Side> {
  sides(piece.edge) + piece.holes.flat_map(hole => sides(hole))
}

// Positive if `p` is to the right of the side, as seen on a screen.
pub fn turn(side: Side, p: Point) -> F64 {
  (side.b.x - side.a.x) * (p.y - side.a.y) - (side.b.y - side.a.y) * (p.x - side.a.x)
}

fn box_of(side: Side) -> Rect {
  Rect {
    x: min(side.a.x, side.b.x),
    y: min(side.a.y, side.b.y),
    width: (side.a.x - side.b.x).abs(),
    height: (side.a.y - side.b.y).abs(),
  }
}

// The wider of the gaps across and down. It's 0 if they touch, and negative if they overlap.
pub fn gap(a: Rect, b: Rect) -> F64 {
  max(
    max(a.x - (b.x + b.width), b.x - (a.x + a.width)),
    max(a.y - (b.y + b.height), b.y - (a.y + a.height)),
  )
}

pub fn covers(a: Rect, b: Rect) -> Bool {
  a.x <= b.x and a.y <= b.y and a.x + a.width >= b.x + b.width and a.y + a.height >= b.y + b.height
}

// The distance from a point to the nearest of a ring's sides.
pub fn distance_to(ring: [Point], p: Point) -> F64 {
  var least = F64.infinity()
  for side in sides(ring) { least = min(least, side.distance(p)) }
  least
}

pub fn distance_to_rect(box: Rect, p: Point) -> F64 {
  across = max(max(box.x - p.x, p.x - box.x - box.width), 0.0)
  across.hypot(max(max(box.y - p.y, p.y - box.y - box.height), 0.0))
}

fn do_meet(s: Side, t: Side) -> Bool {
  gap(box_of(s), box_of(t)) <= 0.0
    and turn(s, t.a) * turn(s, t.b) <= 0.0
    and turn(t, s.a) * turn(t, s.b) <= 0.0
}

fn winding(border: [Side], p: Point) -> Int {
  border.count(side => side.a.y <= p.y < side.b.y and turn(side, p) > 0.0)
    - border.count(side => side.b.y <= p.y < side.a.y and turn(side, p) < 0.0)
}

pub fn is_inside(edge: [Point], p: Point) -> Bool { winding(sides(edge), p) == 1 }

pub type Place = inside | outside | across

// Where a rectangle is, once it's been grown by `slack`.
pub fn place_of(item: Rect, piece: Piece, slack: F64 = 0.0) -> Place {
  (left, right) = (item.x - slack, item.x + item.width + slack)
  (top, bottom) = (item.y - slack, item.y + item.height + slack)
  walls = sides([(left, top), (right, top), (right, bottom), (left, bottom)].map(((x, y)) => Point {
    x,
    y,
  }))

  border = all_sides(piece)
  for side in border {
    if gap(box_of(side), item) > 2.0 * slack { continue }
    if left <= side.a.x <= right and top <= side.a.y <= bottom { return :across }
    if walls.any(wall => do_meet(side, wall)) { return :across }
  }

  turns = winding(border, walls[0].a)
  expect turns == 0 or turns == 1
  if turns == 1 { :inside } else { :outside }
}

// Whether no two sides of any of the rings meet, apart from neighbors at their shared corner.
pub fn is_untangled(rings: [List<Point>]) -> Bool {
  corners = rings.flat_map(ring => ring.map(p => (p.x.bits(), p.y.bits())))
  if Set.of(corners).size != corners.size or rings.any(ring => ring.size < 3) { return false }
  all = rings.flat_map(ring => sides(ring)).sorted_by(side => min(side.a.x, side.b.x))
  for i, s in all {
    for t in all[i + 1..] {
      if min(t.a.x, t.b.x) > max(s.a.x, s.b.x) { break }
      if s.b == t.a {
        if doubles_back(s, t) { return false }
      } else if t.b == s.a {
        if doubles_back(t, s) { return false }
      } else if do_meet(s, t) {
        return false
      }
    }
  }

  true
}

fn doubles_back(first: Side, second: Side) -> Bool {
  onward = (first.b.x - first.a.x) * (second.b.x - second.a.x)
    + (first.b.y - first.a.y) * (second.b.y - second.a.y)

  turn(first, second.b) == 0.0 and onward < 0.0
}

// Whether no part of one outline is over `slack` outside another. The inner one's lines mustn't
// leave the outer, and the outer one's mustn't enter the inner, as a hole in it would.
pub fn is_within(inner: Outline, outer: Outline, slack: F64) -> Bool {
  inner_sides = rings(inner).flat_map(ring => sides(ring))
  outer_sides = rings(outer).flat_map(ring => sides(ring))
  stays_on_side(inner_sides, outer_sides, 1, slack)
    and stays_on_side(outer_sides, inner_sides, 0, slack)
}

// Whether a line is all inside a border, for 1, or all outside, for 0, but for `slack`. It's tried
// at each corner, and halfway between the places where a side meets the border.
fn stays_on_side(line: [Side], border: [Side], turns: Int, slack: F64) -> Bool {
  line.all(side => {
    var cuts: List<F64> = [0.0, 0.0, 1.0]
    for other in border {
      if not do_meet(side, other) { continue }
      (from, to) = (turn(other, side.a), turn(other, side.b))
      if from != to { cuts.push(from / (from - to)) }
    }

    cuts.sort()
    every i in 1..cuts.size {
      p = side.at((cuts[i - 1] + cuts[i]) / 2.0)
      winding(border, p) == turns or border.any(other => other.distance(p) <= slack)
    }
  })
}

fn ring(corners: [(Int, Int)]) -> List<Point> {
  corners.map(((x, y)) => Point { x: F64(x), y: F64(y) })
}

test "the judge sees rings that cross, touch or double back" {
  square = ring([(0, 0), (4, 0), (4, 4), (0, 4)])
  expect is_untangled([square])
  expect not is_untangled([ring([(0, 0), (4, 4), (4, 0), (0, 4)])])
  expect not is_untangled([ring([(0, 0), (4, 0), (2, 0)])])
  expect not is_untangled([square, ring([(4, 2), (6, 0), (6, 4)])])
}

fn outline_of(edge: [(Int, Int)], holes: [List<Point>] = []) -> Outline {
  label = Label { at: Point { x: 0.0, y: 0.0 }, box: rect(0, 0, 0, 0) }
  Outline { pieces: [Piece { edge: ring(edge), holes, members: [], label }], enclosed: [] }
}

test "the judge sees a child that leaves its parent by a corner, a side or a hole" {
  child = outline_of([(2, 2), (18, 2), (18, 8), (2, 8)])
  square = [(0, 0), (20, 0), (20, 20), (0, 20)]
  expect is_within(child, outline_of(square), 0.1) and is_within(child, child, 0.1)
  expect not is_within(child, outline_of([(3, 0), (20, 0), (20, 20), (3, 20)]), 0.1)
  notched = [(0, 0), (4, 0), (4, 12), (6, 12), (6, 0), (20, 0), (20, 20), (0, 20)]
  expect not is_within(child, outline_of(notched), 0.1)
  expect not is_within(child, outline_of(square, [ring([(4, 4), (4, 6), (6, 6), (6, 4)])]), 0.1)
}
