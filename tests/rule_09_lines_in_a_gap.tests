// Rule 9: groups whose routes run along one gap each show their own lines. The margin is 12 and a
// step is 2, unless a test says otherwise.
import outlines { Group, Options, Outline, Point, Rect, draw }
import random
import ./support/boards {
  card, flipped, group, plain_groups, rect, with_random_margins, with_random_parents,
}
import ./support/expecting { rings_of, rings_of_groups }
import ./support/geometry { distance_to }
import ./support/grids { Grid, even_grid, similar_groups }
import ./support/judge { all_members, draw_and_judge, draw_and_judge_groups }
import ./support/measuring { flipped_rings, lines_at, separation }

test "two groups in one gap have two lines on each side" {
  drawn = rings_of(Grid {}.cards(), [[2, 10], [2, 10]])
  [inner_left, inner_right] = lines_at(drawn[0], 110.0) else panic("one route crosses the line")
  [outer_left, outer_right] = lines_at(drawn[1], 110.0) else panic("one route crosses the line")
  expect inner_left - outer_left >= 1.0 and outer_right - inner_right >= 1.0
}

test "a route keeps apart from the outline of a card that it passes" {
  drawn = rings_of(Grid {}.cards(), [[1, 9], [5]])
  for x in lines_at(drawn[0], 110.0) {
    expect lines_at(drawn[1], 110.0).all(other => (x - other).abs() >= 1.0)
  }
}

// The least distance between two groups' lines, halfway along each gap between outsiders to both.
fn least_offset(grid: Grid, groups: [List<Int>], drawn: [List<List<Point>>]) -> F64 {
  var least = F64.infinity()
  for id, card in grid.cards() {
    is_last = (id % grid.columns == grid.columns - 1, id / grid.columns == grid.rows - 1)
    if not (is_last.0 or groups.any(group => group.has(id) or group.has(id + 1))) {
      least = min(least, offset_beside(card, grid.gap, drawn[0], drawn[1]))
    }

    if not (is_last.1 or groups.any(group => group.has(id) or group.has(id + grid.columns))) {
      (a, b) = (flipped_rings(drawn[0]), flipped_rings(drawn[1]))
      least = min(least, offset_beside(flipped(card), grid.gap_down(), a, b))
    }
  }

  least
}

fn offset_beside(card: Rect, gap: F64, a: [List<Point>], b: [List<Point>]) -> F64 {
  (y, side) = (card.y + card.height / 2.0, card.x + card.width)
  lines = lines_at(a, y).filter(x => side < x < side + gap)
  lines.flat_map(x => lines_at(b, y).map(other => (x - other).abs())).min() else F64.infinity()
}

// In a gap that's much wider than it's long, routes can cross without running together.
test "on any grid, two groups in one gap have separate lines" (seed: u64) {
  set_time_limit(120s)
  var rng = random.new(seed)
  grid = Grid { ..even_grid(edit rng, 30.0, 30.0), columns: 6, rows: 6 }
  for _ in 0..4 {
    groups = similar_groups(edit rng, grid)
    expect least_offset(grid, groups, rings_of(grid.cards(), groups)) >= 1.0
  }
}

test "two groups have separate lines in a gap that's shorter than the margin" {
  grid = Grid { columns: 5, rows: 6, width: 30.0, height: 30.0, gap: 18.0 }
  groups: List<List<Int>> = [[19, 22], [17, 24]]
  expect least_offset(grid, groups, rings_of(grid.cards(), groups, margin: 60.0)) >= 1.0
}

test "with any margin, two groups that swap sides in one gap have separate lines" (seed: u64) {
  set_time_limit(120s)
  var rng = random.new(seed)
  grid = Grid { ..even_grid(edit rng, 30.0, 24.0), columns: 7, rows: 7 }
  groups: List<List<Int>> = if rng.below(2) == 0 {
    [[23, 32], [30, 25]]
  } else {
    [[17, 32], [18, 31]]
  }

  margin = 12.0 + 78.0 * rng.float()
  expect least_offset(grid, groups, rings_of(grid.cards(), groups, margin)) >= 1.0
}

test "on any grid, three or four groups in one gap have separate lines" (seed: u64) {
  set_time_limit(120s)
  var rng = random.new(seed)
  any_grid = even_grid(edit rng, 30.0, 30.0)
  grid = Grid { ..any_grid, columns: 6, rows: 6, row_gap: 16.0 + 14.0 * rng.float() }
  groups = similar_groups(edit rng, grid, 3 + rng.below(2))
  drawn = rings_of(grid.cards(), groups)
  for b in 1..groups.size {
    for a in 0..b {
      // The offsets share 1.6 in the narrowest gap, and either route may be 0.4 from its middle.
      offset = least_offset(grid, [groups[a], groups[b]], [drawn[a], drawn[b]])
      expect offset >= 1.6 / F64(groups.size - 1) - 0.4
    }
  }
}

test "on any grid, relatives and strangers in one gap have separate lines" (seed: u64) {
  set_time_limit(120s)
  var rng = random.new(seed)
  grid = Grid { ..even_grid(edit rng, 30.0, 30.0), columns: 6, rows: 6 }
  unrelated = plain_groups(similar_groups(edit rng, grid, 3 + rng.below(2)))
  groups = with_random_parents(edit rng, unrelated)
  drawn = draw_and_judge_groups(grid.cards(), groups, 12.0, Options {})
    .map(outline => geometry.rings(outline))
  for b in 1..groups.size {
    for a in 0..b {
      members = [all_members(groups, a), all_members(groups, b)]
      expect least_offset(grid, members, [drawn[a], drawn[b]]) >= 1.6 / F64(groups.size - 1) - 0.4
    }
  }
}

test "on any grid, groups with margins of their own have separate lines in one gap" (seed: u64) {
  set_time_limit(120s)
  var rng = random.new(seed)
  grid = Grid { ..even_grid(edit rng, 30.0, 30.0), columns: 6, rows: 6 }
  members = similar_groups(edit rng, grid, 2 + rng.below(3))
  groups = with_random_margins(edit rng, plain_groups(members), 12.0)
  drawn = rings_of_groups(grid.cards(), groups)
  for b in 1..groups.size {
    for a in 0..b {
      // These are the bounds for groups that give no margin.
      offset = least_offset(grid, [members[a], members[b]], [drawn[a], drawn[b]])
      expect offset >= if groups.size == 2 { 1.0 } else { 1.6 / F64(groups.size - 1) - 0.4 }
    }
  }
}

// Two long walls, from y = 0 to 100, with a gap between them that starts at x = `side`.
fn walls_around(gap: F64, side: F64) -> List<Rect> {
  [
    Rect { x: side - 3000.0, y: 0.0, width: 3000.0, height: 100.0 },
    Rect { x: side + gap, y: 0.0, width: 3000.0, height: 100.0 },
  ]
}

// Expects the groups' lines to nest in order where they cross `y`, and returns their least offset.
fn nested_offset(drawn: [List<List<Point>>], y: F64) -> F64 {
  var least = F64.infinity()
  for i in 1..drawn.size {
    [inner_left, inner_right] = lines_at(drawn[i - 1], y) else panic("one route crosses the line")
    [outer_left, outer_right] = lines_at(drawn[i], y) else panic("one route crosses the line")
    least = min(least, min(inner_left - outer_left, outer_right - inner_right))
  }

  least
}

test "up to eight groups on one route each have their own line on each side of a gap" (seed: u64) {
  set_time_limit(120s)
  var rng = random.new(seed)
  (count, step) = (3 + rng.below(6), [1.0, 2.0, 3.0][rng.below(3)])
  gap = step * (8.0 + [0.0, 2.0, 12.0][rng.below(3)] * rng.float())
  members = [rect(rng.below(99) - 70, -190, 40, 30), rect(rng.below(99) - 70, 260, 40, 30)]
  items = members + walls_around(gap, 9.0 * rng.float())
  drawn = rings_of(items, List.filled(count, [0, 1]), 12.0, step)

  // The lines share what's left of two fifths of half the gap, once the innermost has a step.
  // Each offset is at least half its share, since a line is only drawn to a few hundredths of a
  // step.
  room = min(0.2 * gap - step, 0.2 * gap * F64(count - 1) / (F64(count) + 0.5))
  expect nested_offset(drawn, 25.0 + 50.0 * rng.float()) > min(room / F64(count - 1), 4.0) / 2.0
}

test "two groups have separate lines in a gap, though others run with them elsewhere" {
  members = [rect(-12, -700, 40, 30), rect(-12, 200, 40, 30), rect(40, -200, 40, 30)]
  items = members + walls_around(16.0, each(0.0, 0.5, 1.0, 1.5))
  drawn = rings_of(items, List.filled_by(each(5, 6, 8), i => [0, if i < 2 { 1 } else { 2 }]))
  expect nested_offset(drawn[..2], 50.0) > 0.2
}

test "a wide route and a thin one have separate lines in a gap of any width" {
  set_time_limit(120s)
  cards = Grid { columns: 3, gap: 16.0 * 1.25.powi(each(0..14)), height: 200.0 }.cards()
  (first, second) = each((48.0, 12.0), (12.0, 48.0), (6.0, 30.0))
  groups = [Group { members: [1, 7], margin: first }, Group { members: [1, 7], margin: second }]
  expect nested_offset(rings_of_groups(cards, groups), cards[4].y + 100.0) >= 1.0
}

test "in a narrow gap, lines are as far apart as with the board's margin" (seed: u64) {
  set_time_limit(120s)
  var rng = random.new(seed)
  side = 32.0 + 2.0 * rng.float()
  walls = [side - 900.0, side + 16.0].map(x => Rect { x, y: 0.0, width: 900.0, height: 100.0 })
  items = [card(0, -200), card(0, 240)] + walls
  plain = List.filled(2 + rng.below(7), group([0, 1]))
  expected = draw(items, plain, 12.0).map(outline => lines_at([outline.pieces[0].edge], 50.0))
  for i, outline in draw(items, with_random_margins(edit rng, plain, 12.0), 12.0) {
    [left, right] =
      lines_at([outline.pieces[0].edge], 50.0) else panic("one route crosses the line")
    expect left.is_near(expected[i][0], 0.2) and right.is_near(expected[i][1], 0.2)
  }
}

test "layers stay apart when they're squeezed through a gap" {
  items = [
    rect(0, 0, 30, 30),
    rect(240, 0, 30, 30),
    rect(110, -300, 40, 300),
    rect(110, 30, 40, 300),
  ]
  drawn = draw_and_judge(items, [[0, 1], [0, 1]], 12.0, 1.0)
  expect separation(drawn[0], drawn[1]) > 2.0
}

test "routes of unrelated groups are offset in a corridor that they share" {
  ends: List<Rect> = [
    rect(0, -80, 30, 30),
    rect(500, -80, 30, 30),
    rect(0, 110, 30, 30),
    rect(500, 110, 30, 30),
  ]
  width = each(30, 44, 50, 60)
  walls = [rect(110, -900, 300, 900), rect(110, width, 300, 900)]
  drawn = draw_and_judge(ends + walls, [[0, 1], [2, 3]], 12.0, 2.0)
  (one, other) = (drawn[0].pieces[0].edge, drawn[1].pieces[0].edge)
  for x in 160..360 by 20 {
    for y in 0..width {
      spot = Point { x: F64(x), y: F64(y) }
      expect distance_to(one, spot) + distance_to(other, spot) > 2.0
    }
  }
}

// Routes that run together outside a gap.

test "routes that cross at a shallow angle nest while they're together" {
  ends = [
    rect(-35, 0, 10, 10),
    rect(25, 2000, 10, 10),
    rect(25, 0, 10, 10),
    rect(-35, 2000, 10, 10),
  ]
  drawn = rings_of(ends, [[0, 1], [2, 3]])
  for y in 900..1100 by 10 { expect nested_offset(drawn, F64(y)) > 3.0 }
}

test "groups that link the same two items pass an outsider on the same side" {
  third = rect(each(-400, 0, 400), each(-500, 900), 40, 40)
  items = [rect(0, 0, 40, 40), rect(0, 400, 40, 40), rect(each(-20..=-18), 180, 78, 80), third]
  expect nested_offset(rings_of(items, [[0, 1], [0, 1, 3]]), 220.0) > 3.0
}

// The least distance between any two groups' lines, where they cross the line at `y`.
fn least_offset_at(drawn: [Outline], y: F64) -> F64 {
  lines = lines_at(drawn.map(outline => outline.pieces[0].edge), y)
  expect lines.size == 2 * drawn.size
  List.filled_by(lines.size - 1, i => lines[i + 1] - lines[i]).min() else panic("there are lines")
}

test "two pairs of groups on routes side by side have eight separate lines" {
  pins = [rect(0, 0, 0, 0), rect(0, 1000, 0, 0), rect(20, 200, 0, 0), rect(20, 1200, 0, 0)]
  drawn = draw_and_judge(pins, [[0, 1], [0, 1], [2, 3], [2, 3]], 12.0, 2.0)
  expect least_offset_at(drawn, 600.0) > 1.0
}

// Lines have to cross where routes meet or part, but they mustn't stay together.
fn expect_own_lines(drawn: [Outline]) {
  for b in 1..drawn.size {
    for a in 0..b {
      offsets =
        List.filled_by(21, i => least_offset_at([drawn[a], drawn[b]], 350.0 + 20.0 * F64(i)))
      for i in 2..offsets.size { expect offsets[i - 2..i + 1].any(offset => offset > 1.0) }
    }
  }
}

test "however far apart two shared routes run, every group has its own lines" (seed: u64) {
  set_time_limit(120s)
  var rng = random.new(seed)
  (apart, spacing) = (2 * rng.below(30), [4.0, 8.0, 12.0][rng.below(3)])
  pins = [rect(0, 0, 0, 0), rect(0, 900, 0, 0), rect(apart, 200, 0, 0), rect(apart, 1100, 0, 0)]
  groups = List<List<Int>>.filled(1 + rng.below(3), [0, 1]) + List.filled(1 + rng.below(3), [2, 3])
  expect_own_lines(draw_and_judge(pins, groups, 12.0, 2.0, spacing))
}

test "on two shared routes side by side, groups with any margins have their own lines" (seed: u64) {
  set_time_limit(120s)
  var rng = random.new(seed)
  apart = rng.below([30, 100][rng.below(2)])
  pins = [rect(0, 0, 0, 0), rect(0, 1100, 0, 0), rect(apart, 150, 0, 0), rect(apart, 950, 0, 0)]
  plain = List.filled(1 + rng.below(2), Group { members: [0, 1] })
    + List.filled(1 + rng.below(2), Group { members: [2, 3] })

  groups = with_random_margins(edit rng, plain, 12.0)
  expect_own_lines(draw_and_judge_groups(pins, groups, 12.0, Options {}))
}
