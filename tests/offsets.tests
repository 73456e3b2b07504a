// How far apart the lines of different groups are. The margin is 12, so the spacing is 4 unless a
// test sets it.
import outlines { Group, Options, Outline, Point, Rect }
import random
import ./support/boards { card, card_in_frames, group, rect }
import ./support/geometry { distance_to, rings }
import ./support/judge { draw_and_judge, draw_and_judge_groups }
import ./support/measuring { lines_at, separation }

fn edge(outline: Outline) -> List<Point> { outline.pieces[0].edge }

fn leftmost(outline: Outline) -> F64 {
  edge(outline).map(p => p.x).min() else panic("an edge has points")
}

test "a subgroup is inside its group, which only widens where they're together" {
  items = [rect(0, 0, 40, 30), rect(150, 0, 40, 30), rect(300, 50, 40, 30)]
  drawn = draw_and_judge(items, [[0, 1, 2], [1, 2]], 12.0, 2.0)
  expect separation(drawn[0], drawn[1]) > 3.5
  expect leftmost(drawn[0]).is_near(-12.0, 0.3) and leftmost(drawn[1]).is_near(138.0, 0.3)
}

test "each of many groups on one item has a layer of its own" {
  drawn = draw_and_judge([rect(0, 0, 40, 30)], List.filled(5, [0]), 12.0, 2.0)
  for i, outline in drawn { expect leftmost(outline).is_near(-12.0 - 4.0 * F64(i), 0.3) }
}

test "layers around an item and along a route are the given spacing apart" {
  spacing = each(0.0, 1.5, 7.0, 30.0)
  items = [rect(0, 0, 40, 40), rect(0, 600, 40, 40)]
  drawn = draw_and_judge(items, List.filled(3, [0, 1]), 12.0, each(1.0, 2.0, 3.0), spacing)
  for i, outline in drawn {
    offset = spacing * F64(i)
    expect leftmost(outline).is_near(-12.0 - offset, 0.3)
    [left, right] = lines_at([edge(outline)], 320.0) else panic("one route crosses the line")
    expect left.is_near(14.0 - offset, 0.1) and right.is_near(26.0 + offset, 0.1)
  }
}

test "the spacing makes no difference to a lone group" {
  items = [rect(0, 0, 40, 30), rect(150, 20, 40, 30), rect(70, 0, 40, 40)]
  expect draw_and_judge(items, [[0, 1]], 12.0, 2.0, each(0.0, 30.0))
    == draw_and_judge(items, [[0, 1]], 12.0, 2.0)
}

test "neighbors in different groups keep apart" {
  drawn = draw_and_judge(
    [rect(0, 0, 40, 30), rect(40 + each(10, 24, 30), 0, 40, 30)],
    [[0], [1]],
    12.0,
    2.0,
  )
  expect separation(drawn[0], drawn[1]) > 1.4
}

test "a member's outline makes room for another group's route" {
  width = each(24, 36, 48)
  items = [
    rect(0, 0, 30, 30),
    rect(300, 0, 30, 30),
    rect(110, -300, 100, 300),
    rect(110, width, 100, 300),
  ]
  drawn = draw_and_judge(items, [[0, 1], [2]], 12.0, 2.0)
  expect separation(drawn[0], drawn[1]) > 1.5
}

test "a frame's line isn't widened for a card that its own groups all have" {
  items = [rect(0, 0, 200, 200), rect(each(0, 4, 50), 4, 100, 100), rect(0, 0, 200, 200)]
  for i, outline in draw_and_judge(items, List.filled(3, [0, 1, 2]), 12.0, 2.0) {
    expect lines_at([outline.pieces[0].edge], 50.0)[0].is_near(-12.0 - 4.0 * F64(i), 0.3)
  }
}

test "a frame's line only widens for a wide card's that would come near it" {
  (padding, outer) = each((24, 40.0), (28, 12.0))
  items = [rect(0, 0, 80, 60), rect(-padding, -100, 400, 400)]
  groups = [Group { members: [0], margin: 36.0 }, Group { members: [1] }]
  edge = draw_and_judge_groups(items, groups, 12.0, Options {})[1].pieces[0].edge
  expect lines_at([edge], 30.0)[0].is_near(items[1].x - outer, 0.2)
}

test "a thin frame's line widens all around for a wide card's" {
  groups = [group([0], margin: 6.0), group([1], margin: 48.0)]
  drawn = draw_and_judge_groups([rect(0, 0, 300, 200), card(40, 40)], groups, 12.0, Options {})
  for (i, left, right) in [(0, -52.0, 352.0), (1, -8.0, 168.0)] {
    lines = lines_at(rings(drawn[i]), 70.0)
    expect lines.size == 2 and lines[0].is_near(left, 0.2) and lines[1].is_near(right, 0.2)
  }

  expect drawn[0].enclosed == [1] and drawn[1].enclosed == [0]
}

// No padding is a whole number of these margins or spacings, where either layer would be right.
test "lines around a card and its frames are in the same places in any unit" (seed: u64) {
  set_time_limit(120s)
  var rng = random.new(seed)
  (items, unit) = (card_in_frames(edit rng, 4.0), 0.1 + rng.float())
  scaled = items.map(item => Rect {
    x: item.x * unit,
    y: item.y * unit,
    width: item.width * unit,
    height: item.height * unit,
  })

  groups = List.filled_by(1 + rng.below(3), _ => List.filled_by(2, _ => rng.below(items.size)))
  expected = draw_and_judge(items, groups, 13.0, 2.0, 4.5)
  for i, outline in draw_and_judge(scaled, groups, 13.0 * unit, 2.0 * unit, 4.5 * unit) {
    for p in outline.pieces[0].edge {
      expect distance_to(expected[i].pieces[0].edge, Point { x: p.x / unit, y: p.y / unit }) < 0.3
    }
  }
}
