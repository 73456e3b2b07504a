// Rule 8: on a grid, an outline stays a sixth of the gap from the middle of each outsider's sides.
import outlines { Group, Point, Rect }
import random
import ./support/boards { flipped, rect, with_random_margins }
import ./support/expecting { rings_of, rings_of_groups }
import ./support/geometry { distance_to, distance_to_rect }
import ./support/grids { Grid, even_grid, random_step, similar_groups, uneven_grid }
import ./support/judge { draw_and_judge }
import ./support/measuring { flipped_rings, lines_at }

// How near the one route that crosses the line at `y` comes to a card there.
fn clearance_at(cards: [Rect], rings: [List<Point>], y: F64) -> F64 {
  [left, right] = lines_at(rings, y) else panic("one route crosses the line")
  row = cards.filter(card => card.y <= y <= card.y + card.height)
  row.map(card => max(card.x - right, left - card.x - card.width)).min()
    else panic("no card is there")
}

// How near a group's rings come to the middle of any side of an outsider.
fn least_clearance(cards: [Rect], members: [Int], rings: [List<Point>]) -> F64 {
  var least = F64.infinity()
  for id, card in cards {
    if members.has(id) { continue }
    for (across, down) in [(0.5, 0.0), (0.5, 1.0), (0.0, 0.5), (1.0, 0.5)] {
      middle = Point { x: card.x + across * card.width, y: card.y + down * card.height }
      for ring in rings { least = min(least, distance_to(ring, middle)) }
    }
  }

  least
}

test "a route runs down the middle of a gap, wherever the board lies" {
  shift = each(0.0, 0.7)
  cards = Grid { origin: Point { x: shift, y: shift } }.cards()
  expect clearance_at(cards, rings_of(cards, [[2, 10]])[0], 110.0) >= 5.0
}

test "a route runs along the middle of a gap when x and y are swapped" {
  cards = Grid {}.cards()
  rings = rings_of(cards.map(card => flipped(card)), [[2, 10]])[0]
  expect clearance_at(cards, flipped_rings(rings), 110.0) >= 5.0
}

test "a route keeps to the middle of a gap of 16, at either resolution" {
  cards = Grid { gap: 16.0 }.cards()
  expect clearance_at(cards, rings_of(cards, [[2, 10]], 12.0, each(2.0, 1.0))[0], 106.0) >= 3.0
}

test "every pair of 25 cards keeps a sixth of the gap from the rest" {
  set_time_limit(120s)
  gap = each(16.0, 18.0, 20.0)
  cards = Grid { columns: 5, rows: 5, gap }.cards()
  first = each(0..24)
  for second in first + 1..25 {
    rings = rings_of(cards, [[first, second]])[0]
    expect least_clearance(cards, [first, second], rings) >= gap / 6.0
  }
}

test "a route keeps a sixth of the gap from a card when the gaps are wide" {
  cards = Grid { gap: 200.0 }.cards()
  members: List<Int> = each([2, 10], [0, 8])
  expect least_clearance(cards, members, rings_of(cards, [members])[0]) >= 200.0 / 6.0
}

test "on any grid, a lone group keeps a sixth of the gap from every outsider" (seed: u64) {
  set_time_limit(120s)
  var rng = random.new(seed)
  grid = Grid { ..even_grid(edit rng, 0.0, 250.0), rows: 1 + rng.below(5) }
  cards = grid.cards()
  members = List.filled_by(2 + rng.below(4), _ => rng.below(cards.size))
  margin = [1.0, 6.0, 12.0, 12.0, 24.0, 60.0][rng.below(6)]

  // A frame around the whole grid changes nothing.
  frames = List.filled(rng.below(2), rect(-500, -500, 4000, 4000))
  [piece] = draw_and_judge(cards + frames, [members], margin, 2.0)[0].pieces
    else panic("the group is one piece")

  expect least_clearance(cards, members, piece.holes + [piece.edge]) >= grid.gap / 6.0
}

test "at any resolution, a lone group keeps a sixth of the smaller of two gaps" (seed: u64) {
  set_time_limit(120s)
  var rng = random.new(seed)
  step = random_step(edit rng)
  grid = uneven_grid(edit rng, step)
  cards = grid.cards()
  members = List.filled_by(2 + rng.below(4), _ => rng.below(cards.size))
  rings = rings_of(cards, [members], step * (0.5 + 30.0 * rng.float().powi(2)), step)[0]
  expect least_clearance(cards, members, rings) >= min(grid.gap, grid.gap_down()) / 6.0
}

// Each card is at least half as long as the gap is wide, so the route really runs along it.
test "at any resolution, a route down a column keeps a sixth of that gap's own width" (seed: u64) {
  set_time_limit(120s)
  var rng = random.new(seed)
  step = random_step(edit rng)
  any_grid = uneven_grid(edit rng, step)
  grid = Grid { ..any_grid, columns: 3, rows: 5, height: any_grid.height + any_grid.gap / 2.0 }
  (cards, margin) = (grid.cards(), step * (0.5 + 30.0 * rng.float().powi(2)))
  rings = if rng.below(2) == 0 {
    rings_of(cards, [[1, 13]], margin, step)[0]
  } else {
    flipped_rings(rings_of(cards.map(card => flipped(card)), [[1, 13]], margin, step)[0])
  }

  // A long margin can reach this row from a member, so there may be more lines than the route's.
  y = cards[7].y + grid.height / 2.0
  spots = lines_at(rings, y).map(x => Point { x, y })
  expect spots.size >= 2
  for card in cards[6..9] {
    expect spots.all(spot => distance_to_rect(card, spot) >= grid.gap / 6.0)
  }
}

test "on any grid, a group that runs with another keeps its distance too" (seed: u64) {
  set_time_limit(120s)
  var rng = random.new(seed)
  grid = even_grid(edit rng, 20.0, 48.0)
  groups = similar_groups(edit rng, grid)
  for i, rings in rings_of(grid.cards(), groups) {
    expect least_clearance(grid.cards(), groups[i], rings) >= grid.gap / 6.0
  }
}

test "between columns that stand far apart, a route keeps a sixth of their gap" {
  gap = each(70.0, 120.0, 200.0)
  cards = Grid { columns: 3, rows: 5, gap, row_gap: 20.0 }.cards()
  expect clearance_at(cards, rings_of(cards, [[1, 13]])[0], 190.0) >= gap / 6.0
}

test "a long, straight route across a large grid keeps its distance from every card" {
  set_time_limit(120s)
  grid = Grid {
    columns: 91,
    rows: 28,
    width: 27.03,
    height: 23.24,
    gap: 239.53,
    origin: Point { x: 19.37, y: -64.62 },
  }

  rings = rings_of(grid.cards(), [[294, 2142]], margin: 1.0)[0]
  expect least_clearance(grid.cards(), [294, 2142], rings) >= grid.gap / 6.0
}

test "cards that are out of line by under a step still count as a grid" (seed: u64) {
  var rng = random.new(seed)
  cards = Grid { gap: 200.0 }.cards()
    .map(card => Rect { ..card, x: card.x + 1.9 * rng.float(), y: card.y + 1.9 * rng.float() })

  expect least_clearance(cards, [2, 10], rings_of(cards, [[2, 10]])[0]) >= 198.0 / 6.0
}

test "a wide route moves out to keep both its width and a sixth of the gap" {
  cards = Grid { gap: 200.0 }.cards()
  rings = rings_of_groups(cards, [Group { members: [2, 10], margin: 48.0 }])[0]
  expect least_clearance(cards, [2, 10], rings) >= 200.0 / 6.0
  expect lines_at(rings, 290.0) is [left, right] and right - left > 45.0
}

test "with any margin of its own, a lone group keeps a sixth of the gap" (seed: u64) {
  set_time_limit(120s)
  var rng = random.new(seed)
  step = random_step(edit rng)
  grid = uneven_grid(edit rng, step)
  (cards, margin) = (grid.cards(), step * (0.5 + 12.0 * rng.float()))
  members = List.filled_by(2 + rng.below(3), _ => rng.below(cards.size))
  groups = with_random_margins(edit rng, [Group { members }], margin)
  rings = rings_of_groups(cards, groups, margin, step)[0]
  expect least_clearance(cards, members, rings) >= min(grid.gap, grid.gap_down()) / 6.0
}
