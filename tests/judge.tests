// Judges a drawing by the rules in NOTES.md, with plain geometry that shares no code with the
// package.
import outlines { Group, Label, Options, Outline, Piece, Point, Rect }
import random

pub fn rect(x: Int, y: Int, width: Int, height: Int) -> Rect {
  Rect { x: F64(x), y: F64(y), width: F64(width), height: F64(height) }
}

pub data Side { a: Point, b: Point }

pub fn sides(ring: [Point]) -> List<Side> {
  List.filled_by(ring.size, i => Side { a: ring[i], b: ring[(i + 1) % ring.size] })
}

fn all_sides(piece: Piece) -> List<Side> {
  sides(piece.edge) + piece.holes.flat_map(hole => sides(hole))
}

// Positive if `p` is to the right of the side, as seen on a screen.
fn turn(side: Side, p: Point) -> F64 {
  (side.b.x - side.a.x) * (p.y - side.a.y) - (side.b.y - side.a.y) * (p.x - side.a.x)
}

fn box_of(side: Side) -> Rect {
  Rect {
    x: min(side.a.x, side.b.x),
    y: min(side.a.y, side.b.y),
    width: (side.a.x - side.b.x).abs(),
    height: (side.a.y - side.b.y).abs(),
  }
}

// The wider of the gaps across and down. It's 0 if they touch, and negative if they overlap.
pub fn gap(a: Rect, b: Rect) -> F64 {
  max(
    max(a.x - (b.x + b.width), b.x - (a.x + a.width)),
    max(a.y - (b.y + b.height), b.y - (a.y + a.height)),
  )
}

fn do_meet(s: Side, t: Side) -> Bool {
  gap(box_of(s), box_of(t)) <= 0.0
    and turn(s, t.a) * turn(s, t.b) <= 0.0
    and turn(t, s.a) * turn(t, s.b) <= 0.0
}

fn winding(border: [Side], p: Point) -> Int {
  border.count(side => side.a.y <= p.y < side.b.y and turn(side, p) > 0.0)
    - border.count(side => side.b.y <= p.y < side.a.y and turn(side, p) < 0.0)
}

pub fn is_inside(edge: [Point], p: Point) -> Bool { winding(sides(edge), p) == 1 }

pub type Place = inside | outside | across

// Where a rectangle is, once it's been grown by `slack`.
pub fn place_of(item: Rect, piece: Piece, slack: F64 = 0.0) -> Place {
  (left, right) = (item.x - slack, item.x + item.width + slack)
  (top, bottom) = (item.y - slack, item.y + item.height + slack)
  walls = sides([(left, top), (right, top), (right, bottom), (left, bottom)].map(((x, y)) => Point {
    x,
    y,
  }))

  border = all_sides(piece)
  for side in border {
    if gap(box_of(side), item) > 2.0 * slack { continue }
    if left <= side.a.x <= right and top <= side.a.y <= bottom { return :across }
    if walls.any(wall => do_meet(side, wall)) { return :across }
  }

  turns = winding(border, walls[0].a)
  expect turns == 0 or turns == 1
  if turns == 1 { :inside } else { :outside }
}

// Whether no two sides of any of the rings meet, apart from neighbors at their shared corner.
pub fn is_untangled(rings: [List<Point>]) -> Bool {
  corners = rings.flat_map(ring => ring.map(p => (p.x.bits(), p.y.bits())))
  if Set.of(corners).size != corners.size or rings.any(ring => ring.size < 3) { return false }
  all = rings.flat_map(ring => sides(ring)).sorted_by(side => min(side.a.x, side.b.x))
  for i, s in all {
    for t in all[i + 1..] {
      if min(t.a.x, t.b.x) > max(s.a.x, s.b.x) { break }
      if s.b == t.a {
        if doubles_back(s, t) { return false }
      } else if t.b == s.a {
        if doubles_back(t, s) { return false }
      } else if do_meet(s, t) {
        return false
      }
    }
  }

  true
}

fn doubles_back(first: Side, second: Side) -> Bool {
  onward = (first.b.x - first.a.x) * (second.b.x - second.a.x)
    + (first.b.y - first.a.y) * (second.b.y - second.a.y)

  turn(first, second.b) == 0.0 and onward < 0.0
}

// Draws groups that have the default labels, and expects each outline to keep the rules.
pub fn draw_and_judge(
  items: [Rect],
  groups: [List<Int>],
  margin: F64,
  resolution: F64,
  spacing: F64? = none,
) -> List<Outline> {
  options = Options { resolution, spacing }
  draw_and_judge_groups(items, groups.map(members => Group { members }), margin, options)
}

pub fn draw_and_judge_groups(
  items: [Rect],
  groups: [Group],
  margin: F64,
  options: Options,
) -> List<Outline> {
  drawn = outlines.draw(items, groups, margin, options)
  expect drawn.size == groups.size
  resolution = options.resolution else (margin / 6.0)
  for i, outline in drawn {
    judge(items, all_members(groups, i), outline, resolution)
    for piece in outline.pieces { judge_label(piece, groups[i], margin, resolution * 1e-5) }
    if groups[i].parent is some(parent) {
      expect is_within(outline, drawn[parent], resolution / 10.0)
    }
  }

  drawn
}

pub fn rings(outline: Outline) -> List<List<Point>> {
  outline.pieces.flat_map(piece => piece.holes + [piece.edge])
}

// Expects no child's line to touch its parent's.
pub fn expect_children_apart(groups: [Group], drawn: [Outline]) {
  for i, child in groups {
    if child.parent is some(parent) { expect is_untangled(rings(drawn[i]) + rings(drawn[parent])) }
  }
}

// Whether no part of one outline is over `slack` outside another. The inner one's lines mustn't
// leave the outer, and the outer one's mustn't enter the inner, as a hole in it would.
pub fn is_within(inner: Outline, outer: Outline, slack: F64) -> Bool {
  inner_sides = rings(inner).flat_map(ring => sides(ring))
  outer_sides = rings(outer).flat_map(ring => sides(ring))
  stays_on_side(inner_sides, outer_sides, 1, slack)
    and stays_on_side(outer_sides, inner_sides, 0, slack)
}

// Whether a line is all inside a border, for 1, or all outside, for 0, but for `slack`. It's tried
// at each corner, and halfway between the places where a side meets the border.
fn stays_on_side(line: [Side], border: [Side], turns: Int, slack: F64) -> Bool {
  line.all(side => {
    var cuts: List<F64> = [0.0, 0.0, 1.0]
    for other in border {
      if not do_meet(side, other) { continue }
      (from, to) = (turn(other, side.a), turn(other, side.b))
      if from != to { cuts.push(from / (from - to)) }
    }

    cuts.sort()
    every i in 1..cuts.size {
      p = side.at((cuts[i - 1] + cuts[i]) / 2.0)
      winding(border, p) == turns or border.any(other => other.distance(p) <= slack)
    }
  })
}

fn Side.at(self, along: F64) -> Point {
  Point { x: @a.x + along * (@b.x - @a.x), y: @a.y + along * (@b.y - @a.y) }
}

// The members that a group lists, and those of all its descendants.
pub fn all_members(groups: [Group], position: Int) -> List<Int> {
  var members = copy groups[position].members
  for child, group in groups {
    // allow(may-not-terminate): no test asks this of a group that's its own ancestor.
    if group.parent == position { members.extend(all_members(groups, child)) }
  }

  members
}

// Puts the groups in a random order, and makes most of them the child of one that's earlier in it.
pub fn with_random_parents(edit rng: random.Rng, take groups: List<Group>) -> List<Group> {
  var order = List.filled_by(groups.size, i => i)
  rng.shuffle(edit order)
  for i in 1..order.size {
    if rng.below(6) > 0 {
      groups[order[i]].parent = order[max(rng.below(i), rng.below(i))]
    }
  }

  groups
}

// Gives most of the groups a margin of their own, which is often the least or the most allowed.
pub fn with_random_margins(edit rng: random.Rng, groups: [Group], margin: F64) -> List<Group> {
  groups.map(group => {
    shares: List<F64?> = [none, 0.5, 4.0, 0.5 + rng.float(), 0.5 + 3.5 * rng.float()]
    Group { ..group, margin: shares[rng.below(5)].map(share => share * margin) }
  })
}

// A label's box has the size that was asked for, and stands just outside the edge at its spot.
fn judge_label(piece: Piece, group: Group, margin: F64, rounding: F64) {
  Label { at, box } = piece.label
  expect distance_to(piece.edge, at) < rounding
  expect box.width.is_near(group.label_width else (4.0 * margin), rounding)
  expect box.height.is_near(group.label_height else margin, rounding)
  expect 0.24 * margin - rounding <= distance_to_rect(box, at) <= 0.25 * margin + rounding

  center = Point { x: box.x + box.width / 2.0, y: box.y + box.height / 2.0 }
  expect sides(piece.edge).any(side => side.distance(at) < rounding and turn(side, center) < 0.0)
  expect place_of(box, piece) != :inside
}

fn is_rising(ids: [Int]) -> Bool {
  every i in 1..ids.size { ids[i - 1] < ids[i] }
}

fn judge(items: [Rect], members: [Int], outline: Outline, resolution: F64) {
  pieces = outline.pieces
  expect is_untangled(rings(outline))
  expect pieces.flat_map(piece => piece.members).sorted() == Set.of(members).keys().sorted()
  expect is_rising(outline.enclosed) and outline.enclosed.all(id => 0 <= id < items.size)
  for piece in pieces {
    expect not piece.members.is_empty()
    for id in members {
      expect place_of(items[id], piece) == if piece.members.has(id) { :inside } else { :outside }
    }

    // A hole is only left for an outsider.
    for hole in piece.holes {
      filled = Piece { ..piece, edge: hole.reversed(), holes: [] }
      expect any id, item in items {
        not members.has(id) and place_of(item, filled, resolution) != :outside
      }
    }
  }

  if pieces.size > 1 {
    expect not has_route_between(items, members, pieces, resolution)
  }

  for id, item in items {
    if outline.enclosed.has(id) {
      expect not members.has(id)
      expect pieces.any(piece => place_of(item, piece, resolution * 1e-5) != :outside)
      expect members.any(member => gap(item, items[member]) < 2.0 * resolution)
    } else if not members.has(id) {
      expect pieces.all(piece => place_of(item, piece) == :outside)
    }
  }
}

// Floods the grid from each piece, to see if it reaches another. A node is clear if it's a whole
// step from every outsider that doesn't cover a member, or less than a step from a member.
fn has_route_between(items: [Rect], members: [Int], pieces: [Piece], resolution: F64) -> Bool {
  var is_clear = Map<(Int, Int), Bool>(), bounds = items[0]
  for id, item in items {
    (x, y) = (min(bounds.x, item.x), min(bounds.y, item.y))
    width = max(bounds.x + bounds.width, item.x + item.width) - x
    bounds = Rect { x, y, width, height: max(bounds.y + bounds.height, item.y + item.height) - y }
    if members.has(id) or members.any(member => covers(item, items[member])) { continue }
    for node in nodes_near(item, resolution) { is_clear[node] = false }
  }

  for id in members {
    for node in nodes_near(items[id], resolution) { is_clear[node] = true }
  }

  var flooded_by = Map<(Int, Int), Int>()
  for i, piece in pieces {
    var pending = piece.members.flat_map(id => nodes_near(items[id], resolution))
    while pending.pop() is some((x, y)) {
      spot = Rect { x: F64(x) * resolution, y: F64(y) * resolution, width: 0.0, height: 0.0 }
      if is_clear.get((x, y)) == false or gap(spot, bounds) > 3.0 * resolution { continue }
      if flooded_by.get((x, y)) is some(earlier) {
        if earlier != i { return true }
        continue
      }

      flooded_by[(x, y)] = i
      pending.extend([(x - 1, y), (x + 1, y), (x, y - 1), (x, y + 1)])
    }
  }

  false
}

fn covers(a: Rect, b: Rect) -> Bool {
  a.x <= b.x and a.y <= b.y and a.x + a.width >= b.x + b.width and a.y + a.height >= b.y + b.height
}

// The nodes that are less than a step from an item, both across and down. It's measured in steps,
// since scaling a node that's just one step away could round it to less.
fn nodes_near(item: Rect, step: F64) -> List<(Int, Int)> {
  (left, right) = (item.x / step, (item.x + item.width) / step)
  (top, bottom) = (item.y / step, (item.y + item.height) / step)
  var nodes = List<(Int, Int)>()
  for x in left.to_int_clamped() - 2..right.to_int_clamped() + 3 {
    for y in top.to_int_clamped() - 2..bottom.to_int_clamped() + 3 {
      if F64(x - 1) < right and left < F64(x + 1) and F64(y - 1) < bottom and top < F64(y + 1) {
        nodes.push((x, y))
      }
    }
  }

  nodes
}

fn Side.distance(self, p: Point) -> F64 {
  (dx, dy) = (@b.x - @a.x, @b.y - @a.y)
  along = (((p.x - @a.x) * dx + (p.y - @a.y) * dy) / (dx * dx + dy * dy)).clamp(0.0, 1.0)
  (@a.x + along * dx - p.x).hypot(@a.y + along * dy - p.y)
}

// The distance from a point to the nearest of a ring's sides.
pub fn distance_to(ring: [Point], p: Point) -> F64 {
  var least = F64.infinity()
  for side in sides(ring) { least = min(least, side.distance(p)) }
  least
}

pub fn distance_to_rect(box: Rect, p: Point) -> F64 {
  across = max(max(box.x - p.x, p.x - box.x - box.width), 0.0)
  across.hypot(max(max(box.y - p.y, p.y - box.y - box.height), 0.0))
}

// The least distance from an item to an edge that's around it.
pub fn clearance(item: Rect, edge: [Point]) -> F64 {
  (right, bottom) = (item.x + item.width, item.y + item.height)
  corners = [(item.x, item.y), (right, item.y), (item.x, bottom), (right, bottom)]
  distances = corners.map(((x, y)) => distance_to(edge, Point { x, y }))
    + edge.map(point => distance_to_rect(item, point))

  distances.min() else panic("an edge has points")
}

// Where some rings cross the line at `y`, from left to right.
pub fn lines_at(rings: [List<Point>], y: F64) -> List<F64> {
  rings
    .flat_map(ring => sides(ring))
    .filter_map(side => {
      (a, b) = (side.a, side.b)
      if (a.y > y) != (b.y > y) { a.x + (b.x - a.x) * (y - a.y) / (b.y - a.y) } else { none }
    })
    .sorted()
}

// The same with x and y swapped, so that what measures across can also measure down.
pub fn flipped(card: Rect) -> Rect {
  Rect { x: card.y, y: card.x, width: card.height, height: card.width }
}

pub fn flipped_rings(rings: [List<Point>]) -> List<List<Point>> {
  rings.map(ring => ring.map(p => Point { x: p.y, y: p.x }))
}

fn ring(corners: [(Int, Int)]) -> List<Point> {
  corners.map(((x, y)) => Point { x: F64(x), y: F64(y) })
}

test "the judge sees rings that cross, touch or double back" {
  square = ring([(0, 0), (4, 0), (4, 4), (0, 4)])
  expect is_untangled([square])
  expect not is_untangled([ring([(0, 0), (4, 4), (4, 0), (0, 4)])])
  expect not is_untangled([ring([(0, 0), (4, 0), (2, 0)])])
  expect not is_untangled([square, ring([(4, 2), (6, 0), (6, 4)])])
}

fn outline_of(edge: [(Int, Int)], holes: [List<Point>] = []) -> Outline {
  label = Label { at: Point { x: 0.0, y: 0.0 }, box: rect(0, 0, 0, 0) }
  Outline { pieces: [Piece { edge: ring(edge), holes, members: [], label }], enclosed: [] }
}

test "the judge sees a child that leaves its parent by a corner, a side or a hole" {
  child = outline_of([(2, 2), (18, 2), (18, 8), (2, 8)])
  square = [(0, 0), (20, 0), (20, 20), (0, 20)]
  expect is_within(child, outline_of(square), 0.1) and is_within(child, child, 0.1)
  expect not is_within(child, outline_of([(3, 0), (20, 0), (20, 20), (3, 20)]), 0.1)
  notched = [(0, 0), (4, 0), (4, 12), (6, 12), (6, 0), (20, 0), (20, 20), (0, 20)]
  expect not is_within(child, outline_of(notched), 0.1)
  expect not is_within(child, outline_of(square, [ring([(4, 4), (4, 6), (6, 6), (6, 4)])]), 0.1)
}
