// Judges a drawing by the rules in NOTES.md, with plain geometry that shares no code with the
// package.
import outlines { Group, Options, Outline, Piece, Point, Rect }

pub fn rect(x: Int, y: Int, width: Int, height: Int) -> Rect {
  Rect { x: F64(x), y: F64(y), width: F64(width), height: F64(height) }
}

pub data Side { a: Point, b: Point }

pub fn sides(ring: [Point]) -> List<Side> {
  List.filled_by(ring.size, i => Side { a: ring[i], b: ring[(i + 1) % ring.size] })
}

fn all_sides(piece: Piece) -> List<Side> {
  sides(piece.edge) + piece.holes.flat_map(hole => sides(hole))
}

// Positive if `p` is to the right of the side, as seen on a screen.
fn turn(side: Side, p: Point) -> F64 {
  (side.b.x - side.a.x) * (p.y - side.a.y) - (side.b.y - side.a.y) * (p.x - side.a.x)
}

fn box_of(side: Side) -> Rect {
  Rect {
    x: min(side.a.x, side.b.x),
    y: min(side.a.y, side.b.y),
    width: (side.a.x - side.b.x).abs(),
    height: (side.a.y - side.b.y).abs(),
  }
}

// The wider of the gaps across and down. It's 0 if they touch, and negative if they overlap.
pub fn gap(a: Rect, b: Rect) -> F64 {
  max(
    max(a.x - b.x - b.width, b.x - a.x - a.width),
    max(a.y - b.y - b.height, b.y - a.y - a.height),
  )
}

fn do_meet(s: Side, t: Side) -> Bool {
  gap(box_of(s), box_of(t)) <= 0.0
    and turn(s, t.a) * turn(s, t.b) <= 0.0
    and turn(t, s.a) * turn(t, s.b) <= 0.0
}

fn winding(border: [Side], p: Point) -> Int {
  border.count(side => side.a.y <= p.y < side.b.y and turn(side, p) > 0.0)
    - border.count(side => side.b.y <= p.y < side.a.y and turn(side, p) < 0.0)
}

pub type Place = inside | outside | across

// Where a rectangle is, once it's been grown by `slack`.
pub fn place_of(item: Rect, piece: Piece, slack: F64 = 0.0) -> Place {
  (left, right) = (item.x - slack, item.x + item.width + slack)
  (top, bottom) = (item.y - slack, item.y + item.height + slack)
  walls = sides([(left, top), (right, top), (right, bottom), (left, bottom)].map(((x, y)) => Point {
    x,
    y,
  }))

  border = all_sides(piece)
  for side in border {
    if gap(box_of(side), item) > 2.0 * slack { continue }
    if left <= side.a.x <= right and top <= side.a.y <= bottom { return :across }
    if walls.any(wall => do_meet(side, wall)) { return :across }
  }

  turns = winding(border, walls[0].a)
  expect turns == 0 or turns == 1
  if turns == 1 { :inside } else { :outside }
}

// Whether no two sides of any of the rings meet, apart from neighbors at their shared corner.
pub fn is_untangled(rings: [List<Point>]) -> Bool {
  corners = rings.flat_map(ring => ring.map(p => (p.x.bits(), p.y.bits())))
  if Set.of(corners).size != corners.size or rings.any(ring => ring.size < 3) { return false }
  all = rings.flat_map(ring => sides(ring)).sorted_by(side => min(side.a.x, side.b.x))
  for i, s in all {
    for t in all[i + 1..] {
      if min(t.a.x, t.b.x) > max(s.a.x, s.b.x) { break }
      if s.b == t.a {
        if doubles_back(s, t) { return false }
      } else if t.b == s.a {
        if doubles_back(t, s) { return false }
      } else if do_meet(s, t) {
        return false
      }
    }
  }

  true
}

fn doubles_back(first: Side, second: Side) -> Bool {
  onward = (first.b.x - first.a.x) * (second.b.x - second.a.x)
    + (first.b.y - first.a.y) * (second.b.y - second.a.y)

  turn(first, second.b) == 0.0 and onward < 0.0
}

// Draws some groups, and expects each outline to keep the rules.
pub fn draw_and_judge(
  items: [Rect],
  groups: [List<Int>],
  margin: F64,
  resolution: F64,
) -> List<Outline> {
  drawn =
    outlines.draw(items, groups.map(members => Group { members }), margin, Options { resolution })
  expect drawn.size == groups.size
  for i, outline in drawn { judge(items, groups[i], outline, resolution) }
  drawn
}

fn judge(items: [Rect], members: [Int], outline: Outline, resolution: F64) {
  pieces = outline.pieces
  expect is_untangled(pieces.flat_map(piece => piece.holes + [piece.edge]))
  expect pieces.flat_map(piece => piece.members).sorted() == Set.of(members).keys().sorted()
  for piece in pieces {
    expect not piece.members.is_empty()
    for id in members {
      expect place_of(items[id], piece) == if piece.members.has(id) { :inside } else { :outside }
    }
  }

  for id, item in items {
    if outline.enclosed.has(id) {
      expect not members.has(id)
      expect pieces.any(piece => place_of(item, piece, resolution * 1e-5) != :outside)
      expect members.any(member => gap(item, items[member]) < 2.0 * resolution)
    } else if not members.has(id) {
      expect pieces.all(piece => place_of(item, piece) == :outside)
    }
  }
}

fn ring(corners: [(Int, Int)]) -> List<Point> {
  corners.map(((x, y)) => Point { x: F64(x), y: F64(y) })
}

test "the judge sees rings that cross, touch or double back" {
  square = ring([(0, 0), (4, 0), (4, 4), (0, 4)])
  expect is_untangled([square])
  expect not is_untangled([ring([(0, 0), (4, 4), (4, 0), (0, 4)])])
  expect not is_untangled([ring([(0, 0), (4, 0), (2, 0)])])
  expect not is_untangled([square, ring([(4, 2), (6, 0), (6, 4)])])
}
