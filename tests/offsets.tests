// Groups that run together. The margin is 12, so the spacing is 4 unless a test sets it.
import outlines { Group, Options, Outline, Point, Rect }
import random
import ./support/boards { card_in_frames, rect, with_random_margins }
import ./support/geometry { distance_to }
import ./support/judge { draw_and_judge, draw_and_judge_groups }
import ./support/measuring { lines_at, separation }

fn edge(outline: Outline) -> List<Point> { outline.pieces[0].edge }

fn leftmost(outline: Outline) -> F64 {
  edge(outline).map(p => p.x).min() else panic("an edge has points")
}

test "a subgroup is inside its group, which only widens where they're together" {
  items = [rect(0, 0, 40, 30), rect(150, 0, 40, 30), rect(300, 50, 40, 30)]
  drawn = draw_and_judge(items, [[0, 1, 2], [1, 2]], 12.0, 2.0)
  expect separation(drawn[0], drawn[1]) > 3.5
  expect leftmost(drawn[0]).is_near(-12.0, 0.3) and leftmost(drawn[1]).is_near(138.0, 0.3)
}

test "each of many groups on one item has a layer of its own" {
  drawn = draw_and_judge([rect(0, 0, 40, 30)], List.filled(5, [0]), 12.0, 2.0)
  for i, outline in drawn { expect leftmost(outline).is_near(-12.0 - 4.0 * F64(i), 0.3) }
}

test "layers around an item and along a route are the given spacing apart" {
  spacing = each(0.0, 1.5, 7.0, 30.0)
  items = [rect(0, 0, 40, 40), rect(0, 600, 40, 40)]
  drawn = draw_and_judge(items, List.filled(3, [0, 1]), 12.0, each(1.0, 2.0, 3.0), spacing)
  for i, outline in drawn {
    offset = spacing * F64(i)
    expect leftmost(outline).is_near(-12.0 - offset, 0.3)
    [left, right] = lines_at([edge(outline)], 320.0) else panic("one route crosses the line")
    expect left.is_near(14.0 - offset, 0.1) and right.is_near(26.0 + offset, 0.1)
  }
}

test "the spacing makes no difference to a lone group" {
  items = [rect(0, 0, 40, 30), rect(150, 20, 40, 30), rect(70, 0, 40, 40)]
  expect draw_and_judge(items, [[0, 1]], 12.0, 2.0, each(0.0, 30.0))
    == draw_and_judge(items, [[0, 1]], 12.0, 2.0)
}

test "layers stay apart when they're squeezed through a gap" {
  items = [
    rect(0, 0, 30, 30),
    rect(240, 0, 30, 30),
    rect(110, -300, 40, 300),
    rect(110, 30, 40, 300),
  ]
  drawn = draw_and_judge(items, [[0, 1], [0, 1]], 12.0, 1.0)
  expect separation(drawn[0], drawn[1]) > 2.0
}

test "routes of unrelated groups are offset in a corridor that they share" {
  ends: List<Rect> = [
    rect(0, -80, 30, 30),
    rect(500, -80, 30, 30),
    rect(0, 110, 30, 30),
    rect(500, 110, 30, 30),
  ]
  width = each(30, 44, 50, 60)
  walls = [rect(110, -900, 300, 900), rect(110, width, 300, 900)]
  drawn = draw_and_judge(ends + walls, [[0, 1], [2, 3]], 12.0, 2.0)
  for x in 160..360 by 20 {
    for y in 0..width {
      spot = Point { x: F64(x), y: F64(y) }
      expect distance_to(edge(drawn[0]), spot) + distance_to(edge(drawn[1]), spot) > 2.0
    }
  }
}

test "neighbors in different groups keep apart" {
  drawn = draw_and_judge(
    [rect(0, 0, 40, 30), rect(40 + each(10, 24, 30), 0, 40, 30)],
    [[0], [1]],
    12.0,
    2.0,
  )
  expect separation(drawn[0], drawn[1]) > 1.4
}

test "a member's outline makes room for another group's route" {
  width = each(24, 36, 48)
  items = [
    rect(0, 0, 30, 30),
    rect(300, 0, 30, 30),
    rect(110, -300, 100, 300),
    rect(110, width, 100, 300),
  ]
  drawn = draw_and_judge(items, [[0, 1], [2]], 12.0, 2.0)
  expect separation(drawn[0], drawn[1]) > 1.5
}

// The least distance between any two groups' lines, where they cross the line at `y`.
fn least_offset_at(drawn: [Outline], y: F64) -> F64 {
  lines = lines_at(drawn.map(outline => edge(outline)), y)
  expect lines.size == 2 * drawn.size
  List.filled_by(lines.size - 1, i => lines[i + 1] - lines[i]).min() else panic("there are lines")
}

test "two pairs of groups on routes side by side have eight separate lines" {
  pins = [rect(0, 0, 0, 0), rect(0, 1000, 0, 0), rect(20, 200, 0, 0), rect(20, 1200, 0, 0)]
  drawn = draw_and_judge(pins, [[0, 1], [0, 1], [2, 3], [2, 3]], 12.0, 2.0)
  expect least_offset_at(drawn, 600.0) > 1.0
}

test "however far apart two shared routes run, every group has its own lines" (seed: u64) {
  set_time_limit(120s)
  var rng = random.new(seed)
  (apart, spacing) = (2 * rng.below(30), [4.0, 8.0, 12.0][rng.below(3)])
  pins = [rect(0, 0, 0, 0), rect(0, 900, 0, 0), rect(apart, 200, 0, 0), rect(apart, 1100, 0, 0)]
  groups = List<List<Int>>.filled(1 + rng.below(3), [0, 1]) + List.filled(1 + rng.below(3), [2, 3])
  expect_own_lines(draw_and_judge(pins, groups, 12.0, 2.0, spacing))
}

test "so it has with margins of their own" (seed: u64) {
  set_time_limit(120s)
  var rng = random.new(seed)
  apart = rng.below([30, 100][rng.below(2)])
  pins = [rect(0, 0, 0, 0), rect(0, 1100, 0, 0), rect(apart, 150, 0, 0), rect(apart, 950, 0, 0)]
  plain = List.filled(1 + rng.below(2), Group { members: [0, 1] })
    + List.filled(1 + rng.below(2), Group { members: [2, 3] })

  groups = with_random_margins(edit rng, plain, 12.0)
  expect_own_lines(draw_and_judge_groups(pins, groups, 12.0, Options {}))
}

// Lines have to cross where routes meet or part, but they mustn't stay together.
fn expect_own_lines(drawn: [Outline]) {
  for b in 1..drawn.size {
    for a in 0..b {
      offsets =
        List.filled_by(21, i => least_offset_at([drawn[a], drawn[b]], 350.0 + 20.0 * F64(i)))
      for i in 2..offsets.size { expect offsets[i - 2..i + 1].any(offset => offset > 1.0) }
    }
  }
}

test "a frame's line isn't widened for a card that its own groups all have" {
  items = [rect(0, 0, 200, 200), rect(each(0, 4, 50), 4, 100, 100), rect(0, 0, 200, 200)]
  for i, outline in draw_and_judge(items, List.filled(3, [0, 1, 2]), 12.0, 2.0) {
    expect lines_at([outline.pieces[0].edge], 50.0)[0].is_near(-12.0 - 4.0 * F64(i), 0.3)
  }
}

test "a frame's line only widens for a wide card's that would come near it" {
  (padding, outer) = each((24, 40.0), (28, 12.0))
  items = [rect(0, 0, 80, 60), rect(-padding, -100, 400, 400)]
  groups = [Group { members: [0], margin: 36.0 }, Group { members: [1] }]
  edge = draw_and_judge_groups(items, groups, 12.0, Options {})[1].pieces[0].edge
  expect lines_at([edge], 30.0)[0].is_near(items[1].x - outer, 0.2)
}

// No padding is a whole number of these margins or spacings, where either layer would be right.
test "lines around a card and its frames are in the same places in any unit" (seed: u64) {
  set_time_limit(120s)
  var rng = random.new(seed)
  (items, unit) = (card_in_frames(edit rng, 4.0), 0.1 + rng.float())
  scaled = items.map(item => Rect {
    x: item.x * unit,
    y: item.y * unit,
    width: item.width * unit,
    height: item.height * unit,
  })

  groups = List.filled_by(1 + rng.below(3), _ => List.filled_by(2, _ => rng.below(items.size)))
  expected = draw_and_judge(items, groups, 13.0, 2.0, 4.5)
  for i, outline in draw_and_judge(scaled, groups, 13.0 * unit, 2.0 * unit, 4.5 * unit) {
    for p in outline.pieces[0].edge {
      expect distance_to(expected[i].pieces[0].edge, Point { x: p.x / unit, y: p.y / unit }) < 0.3
    }
  }
}
