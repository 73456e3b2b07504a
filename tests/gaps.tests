// Routes that run along the gaps between cards.
import outlines { Outline, Point, Rect }
import ./judge { distance_to, draw_and_judge }

// Cards in rows, with the same gap across and down.
data Grid {
  columns: Int = 4,
  rows: Int = 3,
  width: F64 = 80.0,
  height: F64 = 60.0,
  gap: F64 = 20.0,
  origin: Point = Point { x: 0.0, y: 0.0 },
}

fn Grid.cards(self) -> List<Rect> {
  List.filled_by(@columns * @rows, i => Rect {
    x: @origin.x + F64(i % @columns) * (@width + @gap),
    y: @origin.y + F64(i / @columns) * (@height + @gap),
    width: @width,
    height: @height,
  })
}

fn flipped(card: Rect) -> Rect {
  Rect { x: card.y, y: card.x, width: card.height, height: card.width }
}

// The rings of each group, which has to be one piece that encloses nothing.
fn rings_of(
  cards: [Rect],
  groups: [List<Int>],
  margin: F64 = 12.0,
  resolution: F64 = 2.0,
) -> List<List<List<Point>>> {
  draw_and_judge(cards, groups, margin, resolution).map(outline => {
    expect outline.pieces.size == 1 and outline.enclosed.is_empty()
    outline.pieces[0].holes + [outline.pieces[0].edge]
  })
}

fn flipped_rings(rings: [List<Point>]) -> List<List<Point>> {
  rings.map(ring => ring.map(p => Point { x: p.y, y: p.x }))
}

// Where some rings cross the line at `y`, from left to right.
fn lines_at(rings: [List<Point>], y: F64) -> List<F64> {
  rings
    .flat_map(ring => judge.sides(ring))
    .filter_map(side => {
      (a, b) = (side.a, side.b)
      if (a.y > y) != (b.y > y) { a.x + (b.x - a.x) * (y - a.y) / (b.y - a.y) } else { none }
    })
    .sorted()
}

// How near the one route that crosses the line at `y` comes to a card there.
fn clearance_at(cards: [Rect], rings: [List<Point>], y: F64) -> F64 {
  [left, right] = lines_at(rings, y) else panic("one route crosses the line")
  row = cards.filter(card => card.y <= y <= card.y + card.height)
  row.map(card => max(card.x - right, left - card.x - card.width)).min()
    else panic("no card is there")
}

// How near a group's rings come to the middle of any side of an outsider.
fn least_clearance(cards: [Rect], members: [Int], rings: [List<Point>]) -> F64 {
  var least = F64.infinity()
  for id, card in cards {
    if members.has(id) { continue }
    for (across, down) in [(0.5, 0.0), (0.5, 1.0), (0.0, 0.5), (1.0, 0.5)] {
      middle = Point { x: card.x + across * card.width, y: card.y + down * card.height }
      for ring in rings { least = min(least, distance_to(ring, middle)) }
    }
  }

  least
}

test "a route runs down the middle of a gap, wherever the board lies" {
  shift = each(0.0, 0.7)
  cards = Grid { origin: Point { x: shift, y: shift } }.cards()
  expect clearance_at(cards, rings_of(cards, [[2, 10]])[0], 110.0) >= 5.0
}

test "a route runs along the middle of a gap when x and y are swapped" {
  cards = Grid {}.cards()
  rings = rings_of(cards.map(card => flipped(card)), [[2, 10]])[0]
  expect clearance_at(cards, flipped_rings(rings), 110.0) >= 5.0
}

test "a route keeps to the middle of a gap of 16, at either resolution" {
  cards = Grid { gap: 16.0 }.cards()
  expect clearance_at(cards, rings_of(cards, [[2, 10]], 12.0, each(2.0, 1.0))[0], 106.0) >= 3.0
}

test "two groups in one gap have two lines on each side" {
  drawn = rings_of(Grid {}.cards(), [[2, 10], [2, 10]])
  [inner_left, inner_right] = lines_at(drawn[0], 110.0) else panic("one route crosses the line")
  [outer_left, outer_right] = lines_at(drawn[1], 110.0) else panic("one route crosses the line")
  expect inner_left - outer_left >= 1.0 and outer_right - inner_right >= 1.0
}

test "a route keeps apart from the outline of a card that it passes" {
  drawn = rings_of(Grid {}.cards(), [[1, 9], [5]])
  for x in lines_at(drawn[0], 110.0) {
    expect lines_at(drawn[1], 110.0).all(other => (x - other).abs() >= 1.0)
  }
}

test "every pair of 25 cards keeps a sixth of the gap from the rest" {
  set_time_limit(120s)
  gap = each(16.0, 18.0, 20.0)
  cards = Grid { columns: 5, rows: 5, gap }.cards()
  first = each(0..24)
  for second in first + 1..25 {
    rings = rings_of(cards, [[first, second]])[0]
    expect least_clearance(cards, [first, second], rings) >= gap / 6.0
  }
}

test "a route keeps a sixth of the gap from a card when the gaps are wide" {
  cards = Grid { gap: 200.0 }.cards()
  members: List<Int> = each([2, 10], [0, 8])
  expect least_clearance(cards, members, rings_of(cards, [members])[0]) >= 200.0 / 6.0
}
