// Rule 6: groups that share an item don't hide each other around it. The first item is the shared
// one, the margin is 12 and a step is 2.
import outlines { Group, Options, Outline, Point, Rect }
import random
import ./support/boards { flipped, plain_groups, rect, with_random_margins }
import ./support/geometry { distance_to, rings }
import ./support/judge { draw_and_judge, draw_and_judge_groups }
import ./support/measuring { flipped_rings, lines_at }

// Walks along each side of an item, a unit at a time. For each place, this has how far out each
// group's first line is.
fn reaches_around(item: Rect, drawn: [Outline]) -> List<List<List<F64>>> {
  lines = drawn.map(outline => rings(outline))
  reaches_across(item, lines)
    + reaches_across(flipped(item), lines.map(each => flipped_rings(each)))
}

fn reaches_across(item: Rect, groups: [List<List<Point>>]) -> List<List<List<F64>>> {
  rows = List.filled_by(item.height.to_int_clamped(), i => {
    groups.map(own => lines_at(own, item.y + F64(i)))
  })

  [
    rows.map(row => row.map(lines => least_positive(lines.map(x => item.x - x)))),
    rows.map(row => row.map(lines => least_positive(lines.map(x => x - item.x - item.width)))),
  ]
}

fn least_positive(numbers: [F64]) -> F64 {
  numbers.filter(number => number > 0.0).min() else panic("the item is inside the outline")
}

// The longest stretch beside an item over which two lines are within a tenth of a step. Lines may
// cross, so it needn't be 0. Those that are over `farthest` out are following a route.
fn longest_hidden(item: Rect, drawn: [Outline], farthest: F64 = 48.0) -> Int {
  var longest = 0
  for side in reaches_around(item, drawn) {
    for b in 0..drawn.size {
      for a in 0..b {
        var length = 0
        for reach in side {
          length = if reach[a] < farthest and reach[a].is_near(reach[b], 0.2) {
            length + 1
          } else {
            0
          }

          longest = max(longest, length)
        }
      }
    }
  }

  longest
}

// A card, and after it a neighbor on each side that's from `nearest` to 90 away.
fn card_with_neighbors(edit rng: random.Rng, nearest: F64) -> List<Rect> {
  card = Rect {
    x: 9.0 * rng.float(),
    y: 9.0 * rng.float(),
    width: 40.0 + 80.0 * rng.float(),
    height: 40.0 + 80.0 * rng.float(),
  }

  beside = List.filled_by(4, side => {
    from = if side < 2 { card } else { flipped(card) }
    gap = nearest + ([nearest, 40.0, 90.0][rng.below(3)] - nearest) * rng.float()
    (width, height) = (120.0 * rng.float(), 120.0 * rng.float())
    x = if side % 2 == 0 { from.x - gap - width } else { from.x + from.width + gap }
    item = Rect { x, y: from.y - height + (from.height + height) * rng.float(), width, height }
    if side < 2 { item } else { flipped(item) }
  })

  [card] + beside
}

test "among outsiders, layers keep their order and shrink in proportion" (seed: u64) {
  set_time_limit(120s)
  var rng = random.new(seed)
  nearest = 16.0 + 24.0 * rng.float().powi(2)
  items = card_with_neighbors(edit rng, nearest)
  (count, spacing) = (2 + rng.below(3), 4.0 + 6.0 * rng.float())
  drawn = draw_and_judge(items, List.filled(count, [0]), 12.0, 2.0, spacing)

  // The outermost takes about two fifths of a gap. The grid may cost an offset a quarter of itself.
  offset = spacing * min(1.0, 0.4 * nearest / (12.0 + spacing * F64(count - 1)))
  for side in reaches_around(items[0], drawn) {
    for reach in side {
      for i in 1..count { expect reach[i] - reach[i - 1] > 0.75 * offset }
    }
  }
}

// Groups that share the first item. Each of its neighbors may be a member, a frame or an outsider.
fn groups_among_neighbors(edit rng: random.Rng) -> (List<Rect>, List<List<Int>>) {
  var items = card_with_neighbors(edit rng, 16.0)
  groups = List.filled_by(2 + rng.below(3), _ => {
    neighbor = 1 + rng.below(4)
    angle = 6.3 * rng.float()
    Rect { x, y, width, height } = items[neighbor]
    far = Rect { x: 400.0 * angle.cos(), y: 400.0 * angle.sin(), width: 40.0, height: 30.0 }
    framed = Rect { x: x + width / 2.0, y: y + height / 2.0, width: 0.0, height: 0.0 }
    items.extend([far, framed])
    [0] + [items.size - 2, items.size - 1, neighbor].filter(_ => rng.below(5) < 2)
  })

  (items, groups)
}

test "whatever a shared item's neighbors are to each group, no line hides another" (seed: u64) {
  set_time_limit(120s)
  var rng = random.new(seed)
  (items, groups) = groups_among_neighbors(edit rng)
  expect longest_hidden(items[0], draw_and_judge(items, groups, 12.0, 2.0, 4.0 + 4.0 * rng.float()))
    <= 12
}

fn draw_with_margins(
  edit rng: random.Rng,
  items: [Rect],
  listed: [List<Int>],
  spacing: F64,
) -> List<Outline> {
  groups = with_random_margins(edit rng, plain_groups(listed), 12.0)
  draw_and_judge_groups(items, groups, 12.0, Options { spacing })
}

test "nor when the groups have margins of their own" (seed: u64) {
  set_time_limit(120s)
  var rng = random.new(seed)
  (items, groups) = groups_among_neighbors(edit rng)
  spacing = 4.0 + 4.0 * rng.float()
  expect longest_hidden(items[0], draw_with_margins(edit rng, items, groups, spacing), 84.0) <= 12
}

test "a frame that only the outer group avoids doesn't push its line onto the inner one's" {
  gap = each(-9.0, 2.0, 12.0, 12.5, 20.0, 28.0, 28.5, 29.0, 40.0)
  frame = Rect { x: 100.0 + gap, y: -50.0, width: 300.0, height: 400.0 }
  items = [rect(0, 0, 100, 200), frame, rect(280, 300, 30, 30)]
  drawn = draw_and_judge(items + [rect(-200, 0, 30, 30)], [[0, 2], [0, 3]], 12.0, 2.0)
  expect longest_hidden(items[0], drawn) <= 2
}

test "nor does it when the inner group's margin is thin or wide" {
  set_time_limit(120s)
  own = each(6.0, 48.0)
  frame = rect(100 + each(0..40).pow(2) / 10, -150, 500, 600)
  items = [rect(0, 0, 100, 200), frame, rect(480, 400, 30, 30), rect(-300, 0, 30, 30)]
  groups = [Group { members: [0, 2], margin: own }, Group { members: [0, 3] }]
  expect longest_hidden(items[0], draw_and_judge_groups(items, groups, 12.0, Options {}), 84.0) <= 2
}

test "nor does a member of the inner group, when the spacing is wide" {
  gap = each(60..=75)
  items = [rect(0, 0, 100, 200), rect(100 + gap, -50, 100, 300), rect(-300, 0, 30, 30)]
  drawn = draw_and_judge(items, [[0], [0, 1], [0, 2]], 12.0, 2.0, 16.0)
  expect longest_hidden(items[0], drawn) <= 2
}

test "a wide inner line doesn't draw back from a member that it merges with" {
  items = [rect(0, 0, 100, 200), rect(190, 150, 100, 300), rect(-400, 0, 30, 30)]
  groups = [Group { members: [0, 1], margin: 48.0 }, Group { members: [0, 2] }]
  edge = draw_and_judge_groups(items, groups, 12.0, Options {})[0].pieces[0].edge
  expect lines_at([edge], 90.0) is [_, right] and right.is_near(148.0, 0.2)
}

test "ten groups on one item each have a line, eight steps from an outsider" {
  card = Rect { x: each(0.0, 0.1, 1.0, 1.9), y: 0.0, width: 60.0, height: 40.0 }
  outsider = Rect { x: card.x + 76.0, y: -50.0, width: 40.0, height: 140.0 }
  expect longest_hidden(card, draw_and_judge([card, outsider], List.filled(10, [0]), 12.0, 2.0))
    == 0
}

test "a card in a shared frame doesn't pull the outer line onto the inner one" {
  card = Rect { x: each(4.6, 12.0), y: 40.0, width: 60.0, height: 120.0 }
  items = [rect(0, 0, 200, 200), card, rect(400, 80, 40, 40)]
  expect longest_hidden(items[0], draw_and_judge(items, [[0, 1], [0, 2]], 12.0, 2.0)) <= 2
}

test "a shared card's line doesn't land on that of a frame around it" {
  items = [rect(4, 4, 100, 100), rect(0, 0, 200, 200), rect(400, 0, 40, 40), rect(400, 150, 40, 40)]
  expect longest_hidden(items[0], draw_and_judge(items, [[0, 1], [0, 2, 3]], 12.0, 2.0)) <= 2
}

test "a frame's line isn't widened for a card that its own groups all have" {
  items = [rect(0, 0, 200, 200), rect(each(0, 4, 50), 4, 100, 100), rect(0, 0, 200, 200)]
  for i, outline in draw_and_judge(items, List.filled(3, [0, 1, 2]), 12.0, 2.0) {
    expect lines_at([outline.pieces[0].edge], 50.0)[0].is_near(-12.0 - 4.0 * F64(i), 0.3)
  }
}

// A card, and after it frames that each hold the one before. Their paddings are often a whole
// number of spacings.
fn card_in_frames(edit rng: random.Rng, spacing: F64) -> List<Rect> {
  var items: List<Rect> = [rect(rng.below(9), rng.below(9), 60, 40)]
  for i in 0..1 + rng.below(3) {
    pads = List.filled_by(4, _ => spacing * [F64(rng.below(6)), 6.0 * rng.float()][rng.below(2)])
    Rect { x, y, width, height } = items[i]
    items.push(Rect {
      x: x - pads[0],
      y: y - pads[1],
      width: width + pads[0] + pads[2],
      height: height + pads[1] + pads[3],
    })
  }

  items
}

test "whichever of a card and its frames each group has, no line hides another" (seed: u64) {
  set_time_limit(120s)
  var rng = random.new(seed)
  spacing = [4.0, 6.0, 12.0][rng.below(3)]
  items = card_in_frames(edit rng, spacing)
  groups = List.filled_by(2 + rng.below(5), _ => {
    List.filled_by(1 + rng.below(3), _ => [0, rng.below(items.size)][rng.below(2)])
  })

  drawn = draw_and_judge(items, groups, 12.0, 2.0, spacing)
  expect longest_hidden(items[0], drawn, farthest: F64.infinity()) == 0
}

test "nor does a card's line hide a frame's, whatever their margins" (seed: u64) {
  set_time_limit(120s)
  var rng = random.new(seed)
  items = card_in_frames(edit rng, [4.0, 6.0, 12.0][rng.below(3)])
  groups = List<List<Int>>.filled_by(2 + rng.below(4), _ => [rng.below(items.size)])
  drawn = draw_with_margins(edit rng, items, groups, 4.0)
  expect longest_hidden(items[0], drawn, farthest: F64.infinity()) == 0
}

test "a frame's line only widens for a wide card's that would come near it" {
  (padding, outer) = each((24, 40.0), (28, 12.0))
  items = [rect(0, 0, 80, 60), rect(-padding, -100, 400, 400)]
  groups = [Group { members: [0], margin: 36.0 }, Group { members: [1] }]
  edge = draw_and_judge_groups(items, groups, 12.0, Options {})[1].pieces[0].edge
  expect lines_at([edge], 30.0)[0].is_near(items[1].x - outer, 0.2)
}

// No padding is a whole number of these margins or spacings, where either layer would be right.
test "lines around a card and its frames are in the same places in any unit" (seed: u64) {
  set_time_limit(120s)
  var rng = random.new(seed)
  (items, unit) = (card_in_frames(edit rng, 4.0), 0.1 + rng.float())
  scaled = items.map(item => Rect {
    x: item.x * unit,
    y: item.y * unit,
    width: item.width * unit,
    height: item.height * unit,
  })

  groups = List.filled_by(1 + rng.below(3), _ => List.filled_by(2, _ => rng.below(items.size)))
  expected = draw_and_judge(items, groups, 13.0, 2.0, 4.5)
  for i, outline in draw_and_judge(scaled, groups, 13.0 * unit, 2.0 * unit, 4.5 * unit) {
    for p in outline.pieces[0].edge {
      expect distance_to(expected[i].pieces[0].edge, Point { x: p.x / unit, y: p.y / unit }) < 0.3
    }
  }
}
