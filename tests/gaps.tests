// Routes that run along the gaps between cards.
import outlines { Group, Options, Point, Rect }
import random
import ./support/boards { flipped, plain_groups, rect, with_random_margins, with_random_parents }
import ./support/expecting { draw_whole }
import ./support/geometry { distance_to, distance_to_rect }
import ./support/grids { Grid, even_grid, random_step, similar_groups, uneven_grid }
import ./support/judge { all_members, draw_and_judge, draw_and_judge_groups }
import ./support/measuring { flipped_rings, lines_at }

// The rings of each group, which has to be one piece that encloses nothing.
fn rings_of(
  cards: [Rect],
  groups: [List<Int>],
  margin: F64 = 12.0,
  resolution: F64 = 2.0,
) -> List<List<List<Point>>> {
  rings_of_groups(cards, plain_groups(groups), margin, resolution)
}

fn rings_of_groups(
  cards: [Rect],
  groups: [Group],
  margin: F64 = 12.0,
  resolution: F64 = 2.0,
) -> List<List<List<Point>>> {
  draw_whole(cards, groups, margin, resolution).map(piece => piece.holes + [piece.edge])
}

// How near the one route that crosses the line at `y` comes to a card there.
fn clearance_at(cards: [Rect], rings: [List<Point>], y: F64) -> F64 {
  [left, right] = lines_at(rings, y) else panic("one route crosses the line")
  row = cards.filter(card => card.y <= y <= card.y + card.height)
  row.map(card => max(card.x - right, left - card.x - card.width)).min()
    else panic("no card is there")
}

// How near a group's rings come to the middle of any side of an outsider.
fn least_clearance(cards: [Rect], members: [Int], rings: [List<Point>]) -> F64 {
  var least = F64.infinity()
  for id, card in cards {
    if members.has(id) { continue }
    for (across, down) in [(0.5, 0.0), (0.5, 1.0), (0.0, 0.5), (1.0, 0.5)] {
      middle = Point { x: card.x + across * card.width, y: card.y + down * card.height }
      for ring in rings { least = min(least, distance_to(ring, middle)) }
    }
  }

  least
}

test "a route runs down the middle of a gap, wherever the board lies" {
  shift = each(0.0, 0.7)
  cards = Grid { origin: Point { x: shift, y: shift } }.cards()
  expect clearance_at(cards, rings_of(cards, [[2, 10]])[0], 110.0) >= 5.0
}

test "a route runs along the middle of a gap when x and y are swapped" {
  cards = Grid {}.cards()
  rings = rings_of(cards.map(card => flipped(card)), [[2, 10]])[0]
  expect clearance_at(cards, flipped_rings(rings), 110.0) >= 5.0
}

test "a route keeps to the middle of a gap of 16, at either resolution" {
  cards = Grid { gap: 16.0 }.cards()
  expect clearance_at(cards, rings_of(cards, [[2, 10]], 12.0, each(2.0, 1.0))[0], 106.0) >= 3.0
}

test "two groups in one gap have two lines on each side" {
  drawn = rings_of(Grid {}.cards(), [[2, 10], [2, 10]])
  [inner_left, inner_right] = lines_at(drawn[0], 110.0) else panic("one route crosses the line")
  [outer_left, outer_right] = lines_at(drawn[1], 110.0) else panic("one route crosses the line")
  expect inner_left - outer_left >= 1.0 and outer_right - inner_right >= 1.0
}

test "a route keeps apart from the outline of a card that it passes" {
  drawn = rings_of(Grid {}.cards(), [[1, 9], [5]])
  for x in lines_at(drawn[0], 110.0) {
    expect lines_at(drawn[1], 110.0).all(other => (x - other).abs() >= 1.0)
  }
}

test "every pair of 25 cards keeps a sixth of the gap from the rest" {
  set_time_limit(120s)
  gap = each(16.0, 18.0, 20.0)
  cards = Grid { columns: 5, rows: 5, gap }.cards()
  first = each(0..24)
  for second in first + 1..25 {
    rings = rings_of(cards, [[first, second]])[0]
    expect least_clearance(cards, [first, second], rings) >= gap / 6.0
  }
}

test "a route keeps a sixth of the gap from a card when the gaps are wide" {
  cards = Grid { gap: 200.0 }.cards()
  members: List<Int> = each([2, 10], [0, 8])
  expect least_clearance(cards, members, rings_of(cards, [members])[0]) >= 200.0 / 6.0
}

test "on any grid, a lone group keeps a sixth of the gap from every outsider" (seed: u64) {
  set_time_limit(120s)
  var rng = random.new(seed)
  grid = Grid { ..even_grid(edit rng, 0.0, 250.0), rows: 1 + rng.below(5) }
  cards = grid.cards()
  members = List.filled_by(2 + rng.below(4), _ => rng.below(cards.size))
  margin = [1.0, 6.0, 12.0, 12.0, 24.0, 60.0][rng.below(6)]

  // A frame around the whole grid changes nothing.
  frames = List.filled(rng.below(2), rect(-500, -500, 4000, 4000))
  [piece] = draw_and_judge(cards + frames, [members], margin, 2.0)[0].pieces
    else panic("the group is one piece")

  expect least_clearance(cards, members, piece.holes + [piece.edge]) >= grid.gap / 6.0
}

test "at any resolution, a lone group keeps a sixth of the smaller of two gaps" (seed: u64) {
  set_time_limit(120s)
  var rng = random.new(seed)
  step = random_step(edit rng)
  grid = uneven_grid(edit rng, step)
  cards = grid.cards()
  members = List.filled_by(2 + rng.below(4), _ => rng.below(cards.size))
  rings = rings_of(cards, [members], step * (0.5 + 30.0 * rng.float().powi(2)), step)[0]
  expect least_clearance(cards, members, rings) >= min(grid.gap, grid.gap_down()) / 6.0
}

// Each card is at least half as long as the gap is wide, so the route really runs along it.
test "at any resolution, a route down a column keeps a sixth of that gap's own width" (seed: u64) {
  set_time_limit(120s)
  var rng = random.new(seed)
  step = random_step(edit rng)
  any_grid = uneven_grid(edit rng, step)
  grid = Grid { ..any_grid, columns: 3, rows: 5, height: any_grid.height + any_grid.gap / 2.0 }
  (cards, margin) = (grid.cards(), step * (0.5 + 30.0 * rng.float().powi(2)))
  rings = if rng.below(2) == 0 {
    rings_of(cards, [[1, 13]], margin, step)[0]
  } else {
    flipped_rings(rings_of(cards.map(card => flipped(card)), [[1, 13]], margin, step)[0])
  }

  // A long margin can reach this row from a member, so there may be more lines than the route's.
  y = cards[7].y + grid.height / 2.0
  spots = lines_at(rings, y).map(x => Point { x, y })
  expect spots.size >= 2
  for card in cards[6..9] {
    expect spots.all(spot => distance_to_rect(card, spot) >= grid.gap / 6.0)
  }
}

test "on any grid, a group that runs with another keeps its distance too" (seed: u64) {
  set_time_limit(120s)
  var rng = random.new(seed)
  grid = even_grid(edit rng, 20.0, 48.0)
  groups = similar_groups(edit rng, grid)
  for i, rings in rings_of(grid.cards(), groups) {
    expect least_clearance(grid.cards(), groups[i], rings) >= grid.gap / 6.0
  }
}

// The least distance between two groups' lines, halfway along each gap between outsiders to both.
fn least_offset(grid: Grid, groups: [List<Int>], drawn: [List<List<Point>>]) -> F64 {
  var least = F64.infinity()
  for id, card in grid.cards() {
    is_last = (id % grid.columns == grid.columns - 1, id / grid.columns == grid.rows - 1)
    if not (is_last.0 or groups.any(group => group.has(id) or group.has(id + 1))) {
      least = min(least, offset_beside(card, grid.gap, drawn[0], drawn[1]))
    }

    if not (is_last.1 or groups.any(group => group.has(id) or group.has(id + grid.columns))) {
      (a, b) = (flipped_rings(drawn[0]), flipped_rings(drawn[1]))
      least = min(least, offset_beside(flipped(card), grid.gap_down(), a, b))
    }
  }

  least
}

fn offset_beside(card: Rect, gap: F64, a: [List<Point>], b: [List<Point>]) -> F64 {
  (y, side) = (card.y + card.height / 2.0, card.x + card.width)
  lines = lines_at(a, y).filter(x => side < x < side + gap)
  lines.flat_map(x => lines_at(b, y).map(other => (x - other).abs())).min() else F64.infinity()
}

// In a gap that's much wider than it's long, routes can cross without running together.
test "on any grid, two groups in one gap have separate lines" (seed: u64) {
  set_time_limit(120s)
  var rng = random.new(seed)
  grid = Grid { ..even_grid(edit rng, 30.0, 30.0), columns: 6, rows: 6 }
  for _ in 0..4 {
    groups = similar_groups(edit rng, grid)
    expect least_offset(grid, groups, rings_of(grid.cards(), groups)) >= 1.0
  }
}

test "off a grid, a route keeps near the middle of a gap of up to four margins" (seed: u64) {
  set_time_limit(120s)
  var rng = random.new(seed)
  gap = 16.0 + 32.0 * rng.float()

  // Two walls of different lengths leave one way between the members, which may be off to a side.
  side = 9.0 * rng.float()
  walls: List<Rect> = [
    Rect { x: side - 2000.0, y: -F64(rng.below(40)), width: 2000.0, height: 100.0 },
    Rect {
      x: side + gap,
      y: -F64(rng.below(40)),
      width: 2000.0,
      height: 70.0 + F64(rng.below(90)),
    },
  ]

  members: List<Rect> = [
    rect(rng.below(400) - 200, -110, 40, 30),
    rect(rng.below(400) - 200, 200, 40, 30),
  ]

  rings = if rng.below(2) == 0 {
    rings_of(members + walls, [[0, 1]])[0]
  } else {
    flipped_rings(rings_of((members + walls).map(item => flipped(item)), [[0, 1]])[0])
  }

  y = 1.0 + 28.0 * rng.float()
  [left, right] = lines_at(rings, y) else panic("one route crosses the line")

  // Just inside either mouth, a route may still be curving in.
  depth = walls.map(wall => min(y - wall.y, wall.y + wall.height - y)).min() else panic("no walls")
  slack = if depth < gap / 4.0 { gap / 8.0 } else { gap / 20.0 }
  expect ((left + right) / 2.0).is_near(side + gap / 2.0, slack)
}

test "between columns that stand far apart, a route keeps a sixth of their gap" {
  gap = each(70.0, 120.0, 200.0)
  cards = Grid { columns: 3, rows: 5, gap, row_gap: 20.0 }.cards()
  expect clearance_at(cards, rings_of(cards, [[1, 13]])[0], 190.0) >= gap / 6.0
}

test "off a grid, a route isn't drawn out into a wide space" {
  items = [rect(0, 0, 40, 40), rect(0, 600, 40, 40), rect(-90, 290, 70, 50), rect(400, 250, 60, 90)]
  [left, right] =
    lines_at(rings_of(items, [[0, 1]])[0], 315.0) else panic("one route crosses the line")
  expect left.is_near(14.0, 0.1) and right.is_near(26.0, 0.1)
}

test "a long, straight route across a large grid keeps its distance from every card" {
  set_time_limit(120s)
  grid = Grid {
    columns: 91,
    rows: 28,
    width: 27.03,
    height: 23.24,
    gap: 239.53,
    origin: Point { x: 19.37, y: -64.62 },
  }

  rings = rings_of(grid.cards(), [[294, 2142]], margin: 1.0)[0]
  expect least_clearance(grid.cards(), [294, 2142], rings) >= grid.gap / 6.0
}

test "two groups have separate lines in a gap that's shorter than the margin" {
  grid = Grid { columns: 5, rows: 6, width: 30.0, height: 30.0, gap: 18.0 }
  groups: List<List<Int>> = [[19, 22], [17, 24]]
  expect least_offset(grid, groups, rings_of(grid.cards(), groups, margin: 60.0)) >= 1.0
}

test "with any margin, two groups that swap sides in one gap have separate lines" (seed: u64) {
  set_time_limit(120s)
  var rng = random.new(seed)
  grid = Grid { ..even_grid(edit rng, 30.0, 24.0), columns: 7, rows: 7 }
  groups: List<List<Int>> = if rng.below(2) == 0 {
    [[23, 32], [30, 25]]
  } else {
    [[17, 32], [18, 31]]
  }

  margin = 12.0 + 78.0 * rng.float()
  expect least_offset(grid, groups, rings_of(grid.cards(), groups, margin)) >= 1.0
}

// Two long walls, from y = 0 to 100, with a gap between them that starts at x = `side`.
fn walls_around(gap: F64, side: F64) -> List<Rect> {
  [
    Rect { x: side - 3000.0, y: 0.0, width: 3000.0, height: 100.0 },
    Rect { x: side + gap, y: 0.0, width: 3000.0, height: 100.0 },
  ]
}

// Expects the groups' lines to nest in order where they cross `y`, and returns their least offset.
fn nested_offset(drawn: [List<List<Point>>], y: F64) -> F64 {
  var least = F64.infinity()
  for i in 1..drawn.size {
    [inner_left, inner_right] = lines_at(drawn[i - 1], y) else panic("one route crosses the line")
    [outer_left, outer_right] = lines_at(drawn[i], y) else panic("one route crosses the line")
    least = min(least, min(inner_left - outer_left, outer_right - inner_right))
  }

  least
}

test "up to eight groups on one route each have their own line on each side of a gap" (seed: u64) {
  set_time_limit(120s)
  var rng = random.new(seed)
  (count, step) = (3 + rng.below(6), [1.0, 2.0, 3.0][rng.below(3)])
  gap = step * (8.0 + [0.0, 2.0, 12.0][rng.below(3)] * rng.float())
  members = [rect(rng.below(99) - 70, -190, 40, 30), rect(rng.below(99) - 70, 260, 40, 30)]
  items = members + walls_around(gap, 9.0 * rng.float())
  drawn = rings_of(items, List.filled(count, [0, 1]), 12.0, step)

  // The lines share what's left of two fifths of half the gap, once the innermost has a step.
  // Each offset is at least half its share, since a line is only drawn to a few hundredths of a
  // step.
  room = min(0.2 * gap - step, 0.2 * gap * F64(count - 1) / (F64(count) + 0.5))
  expect nested_offset(drawn, 25.0 + 50.0 * rng.float()) > min(room / F64(count - 1), 4.0) / 2.0
}

test "two groups have separate lines in a gap, though others run with them elsewhere" {
  members = [rect(-12, -700, 40, 30), rect(-12, 200, 40, 30), rect(40, -200, 40, 30)]
  items = members + walls_around(16.0, each(0.0, 0.5, 1.0, 1.5))
  drawn = rings_of(items, List.filled_by(each(5, 6, 8), i => [0, if i < 2 { 1 } else { 2 }]))
  expect nested_offset(drawn[..2], 50.0) > 0.2
}

test "on any grid, three or four groups in one gap have separate lines" (seed: u64) {
  set_time_limit(120s)
  var rng = random.new(seed)
  any_grid = even_grid(edit rng, 30.0, 30.0)
  grid = Grid { ..any_grid, columns: 6, rows: 6, row_gap: 16.0 + 14.0 * rng.float() }
  groups = similar_groups(edit rng, grid, 3 + rng.below(2))
  drawn = rings_of(grid.cards(), groups)
  for b in 1..groups.size {
    for a in 0..b {
      // The offsets share 1.6 in the narrowest gap, and either route may be 0.4 from its middle.
      offset = least_offset(grid, [groups[a], groups[b]], [drawn[a], drawn[b]])
      expect offset >= 1.6 / F64(groups.size - 1) - 0.4
    }
  }
}

test "on any grid, relatives and strangers in one gap have separate lines" (seed: u64) {
  set_time_limit(120s)
  var rng = random.new(seed)
  grid = Grid { ..even_grid(edit rng, 30.0, 30.0), columns: 6, rows: 6 }
  unrelated = plain_groups(similar_groups(edit rng, grid, 3 + rng.below(2)))
  groups = with_random_parents(edit rng, unrelated)
  drawn = draw_and_judge_groups(grid.cards(), groups, 12.0, Options {})
    .map(outline => geometry.rings(outline))
  for b in 1..groups.size {
    for a in 0..b {
      members = [all_members(groups, a), all_members(groups, b)]
      expect least_offset(grid, members, [drawn[a], drawn[b]]) >= 1.6 / F64(groups.size - 1) - 0.4
    }
  }
}

test "cards that are out of line by under a step still count as a grid" (seed: u64) {
  var rng = random.new(seed)
  cards = Grid { gap: 200.0 }.cards()
    .map(card => Rect { ..card, x: card.x + 1.9 * rng.float(), y: card.y + 1.9 * rng.float() })

  expect least_clearance(cards, [2, 10], rings_of(cards, [[2, 10]])[0]) >= 198.0 / 6.0
}

test "routes that cross at a shallow angle nest while they're together" {
  ends = [
    rect(-35, 0, 10, 10),
    rect(25, 2000, 10, 10),
    rect(25, 0, 10, 10),
    rect(-35, 2000, 10, 10),
  ]
  drawn = rings_of(ends, [[0, 1], [2, 3]])
  for y in 900..1100 by 10 { expect nested_offset(drawn, F64(y)) > 3.0 }
}

test "groups that link the same two items pass an outsider on the same side" {
  third = rect(each(-400, 0, 400), each(-500, 900), 40, 40)
  items = [rect(0, 0, 40, 40), rect(0, 400, 40, 40), rect(each(-20..=-18), 180, 78, 80), third]
  expect nested_offset(rings_of(items, [[0, 1], [0, 1, 3]]), 220.0) > 3.0
}

test "a wide route moves out to keep both its width and a sixth of the gap" {
  cards = Grid { gap: 200.0 }.cards()
  rings = rings_of_groups(cards, [Group { members: [2, 10], margin: 48.0 }])[0]
  expect least_clearance(cards, [2, 10], rings) >= 200.0 / 6.0
  expect lines_at(rings, 290.0) is [left, right] and right - left > 45.0
}

test "with any margin of its own, a lone group keeps a sixth of the gap" (seed: u64) {
  set_time_limit(120s)
  var rng = random.new(seed)
  step = random_step(edit rng)
  grid = uneven_grid(edit rng, step)
  (cards, margin) = (grid.cards(), step * (0.5 + 12.0 * rng.float()))
  members = List.filled_by(2 + rng.below(3), _ => rng.below(cards.size))
  groups = with_random_margins(edit rng, [Group { members }], margin)
  rings = rings_of_groups(cards, groups, margin, step)[0]
  expect least_clearance(cards, members, rings) >= min(grid.gap, grid.gap_down()) / 6.0
}

test "a wide route and a thin one have separate lines in a gap of any width" {
  set_time_limit(120s)
  cards = Grid { columns: 3, gap: 16.0 * 1.25.powi(each(0..14)), height: 200.0 }.cards()
  (first, second) = each((48.0, 12.0), (12.0, 48.0), (6.0, 30.0))
  groups = [Group { members: [1, 7], margin: first }, Group { members: [1, 7], margin: second }]
  expect nested_offset(rings_of_groups(cards, groups), cards[4].y + 100.0) >= 1.0
}

test "on any grid, groups with margins of their own have separate lines in one gap" (seed: u64) {
  set_time_limit(120s)
  var rng = random.new(seed)
  grid = Grid { ..even_grid(edit rng, 30.0, 30.0), columns: 6, rows: 6 }
  members = similar_groups(edit rng, grid, 2 + rng.below(3))
  groups = with_random_margins(edit rng, plain_groups(members), 12.0)
  drawn = rings_of_groups(grid.cards(), groups)
  for b in 1..groups.size {
    for a in 0..b {
      // These are the bounds for groups that give no margin.
      offset = least_offset(grid, [members[a], members[b]], [drawn[a], drawn[b]])
      expect offset >= if groups.size == 2 { 1.0 } else { 1.6 / F64(groups.size - 1) - 0.4 }
    }
  }
}
