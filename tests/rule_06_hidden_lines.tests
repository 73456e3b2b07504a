// Rule 6: where there's room, no group's line hides another's. The margin is 12 and a step is 2.
// support/hiding.tests says why there are two measures of that.
import outlines { Group, Options, Outline, Rect }
import random
import ./support/boards {
  card, card_in_frames, flipped, group, plain_groups, rect, with_any_margins, with_random_margins,
}
import ./support/expecting { draw_apart }
import ./support/facing { any_sharers, expect_apart_across_gap }
import ./support/geometry { place_of, rings }
import ./support/hiding { longest_overlap, reaches_around }
import ./support/judge { draw_and_judge, draw_and_judge_groups }
import ./support/measuring { lines_at, lines_down, separation }

// Around an item that groups share, which is the first.

test "groups with the same members nest, a spacing apart all the way around" (seed: u32) {
  set_time_limit(120s)
  var rng = random.new(seed)
  items = List.filled_by(3, _ => rect(rng.below(160), rng.below(160), rng.below(50), rng.below(50)))
  drawn = draw_and_judge(items, [[0, 1, 2], [2, 1, 0]], 12.0, 2.0)
  expect separation(drawn[0], drawn[1]) > 3.0
}

test "items in the same place count as shared" {
  drawn = draw_and_judge([rect(0, 0, 40, 30), rect(0, 0, 40, 30)], [[0], [1]], 12.0, 2.0)
  expect separation(drawn[0], drawn[1]) > 3.5
}

// A card, and after it a neighbor on each side that's from `nearest` to 90 away.
fn card_with_neighbors(edit rng: random.Rng, nearest: F64) -> List<Rect> {
  card = Rect {
    x: 9.0 * rng.float(),
    y: 9.0 * rng.float(),
    width: 40.0 + 80.0 * rng.float(),
    height: 40.0 + 80.0 * rng.float(),
  }

  beside = List.filled_by(4, side => {
    from = if side < 2 { card } else { flipped(card) }
    gap = nearest + ([nearest, 40.0, 90.0][rng.below(3)] - nearest) * rng.float()
    (width, height) = (120.0 * rng.float(), 120.0 * rng.float())
    x = if side % 2 == 0 { from.x - gap - width } else { from.x + from.width + gap }
    item = Rect { x, y: from.y - height + (from.height + height) * rng.float(), width, height }
    if side < 2 { item } else { flipped(item) }
  })

  [card] + beside
}

test "among outsiders, layers keep their order and shrink in proportion" (seed: u64) {
  set_time_limit(120s)
  var rng = random.new(seed)
  nearest = 16.0 + 24.0 * rng.float().powi(2)
  items = card_with_neighbors(edit rng, nearest)
  (count, spacing) = (2 + rng.below(3), 4.0 + 6.0 * rng.float())
  drawn = draw_and_judge(items, List.filled(count, [0]), 12.0, 2.0, spacing)

  // The outermost takes about two fifths of a gap. The grid may cost an offset a quarter of itself.
  offset = spacing * min(1.0, 0.4 * nearest / (12.0 + spacing * F64(count - 1)))
  for side in reaches_around(items[0], drawn) {
    for reach in side {
      for i in 1..count { expect reach[i] - reach[i - 1] > 0.75 * offset }
    }
  }
}

// Groups that share the first item. Each of its neighbors may be a member, a frame or an outsider.
fn groups_among_neighbors(edit rng: random.Rng) -> (List<Rect>, List<List<Int>>) {
  var items = card_with_neighbors(edit rng, 16.0)
  groups = List.filled_by(2 + rng.below(3), _ => {
    neighbor = 1 + rng.below(4)
    angle = 6.3 * rng.float()
    Rect { x, y, width, height } = items[neighbor]
    far = Rect { x: 400.0 * angle.cos(), y: 400.0 * angle.sin(), width: 40.0, height: 30.0 }
    framed = Rect { x: x + width / 2.0, y: y + height / 2.0, width: 0.0, height: 0.0 }
    items.extend([far, framed])
    [0] + [items.size - 2, items.size - 1, neighbor].filter(_ => rng.below(5) < 2)
  })

  (items, groups)
}

test "whatever a shared item's neighbors are to each group, no line hides another" (seed: u64) {
  set_time_limit(120s)
  var rng = random.new(seed)
  (items, groups) = groups_among_neighbors(edit rng)
  expect longest_overlap(
    items[0],
    draw_and_judge(items, groups, 12.0, 2.0, 4.0 + 4.0 * rng.float()),
  ) <= 12
}

fn draw_with_margins(
  edit rng: random.Rng,
  items: [Rect],
  listed: [List<Int>],
  spacing: F64,
) -> List<Outline> {
  groups = with_random_margins(edit rng, plain_groups(listed), 12.0)
  draw_and_judge_groups(items, groups, 12.0, Options { spacing })
}

test "among a shared item's neighbors, no line hides another, whatever their margins" (seed: u64) {
  set_time_limit(120s)
  var rng = random.new(seed)
  (items, groups) = groups_among_neighbors(edit rng)
  spacing = 4.0 + 4.0 * rng.float()
  expect longest_overlap(items[0], draw_with_margins(edit rng, items, groups, spacing), 84.0) <= 12
}

test "a frame that only the outer group avoids doesn't push its line onto the inner one's" {
  gap = each(-9.0, 2.0, 12.0, 12.5, 20.0, 28.0, 28.5, 29.0, 40.0)
  frame = Rect { x: 100.0 + gap, y: -50.0, width: 300.0, height: 400.0 }
  items = [rect(0, 0, 100, 200), frame, rect(280, 300, 30, 30)]
  drawn = draw_and_judge(items + [rect(-200, 0, 30, 30)], [[0, 2], [0, 3]], 12.0, 2.0)
  expect longest_overlap(items[0], drawn) <= 2
}

test "a frame that only the outer group avoids doesn't push its line onto a thin or wide one" {
  set_time_limit(120s)
  own = each(6.0, 48.0)
  frame = rect(100 + each(0..40).pow(2) / 10, -150, 500, 600)
  items = [rect(0, 0, 100, 200), frame, rect(480, 400, 30, 30), rect(-300, 0, 30, 30)]
  groups = [Group { members: [0, 2], margin: own }, Group { members: [0, 3] }]
  expect longest_overlap(items[0], draw_and_judge_groups(items, groups, 12.0, Options {}), 84.0)
    <= 2
}

test "with a wide spacing, an inner group's member doesn't push an outer line onto its line" {
  gap = each(60..=75)
  items = [rect(0, 0, 100, 200), rect(100 + gap, -50, 100, 300), rect(-300, 0, 30, 30)]
  drawn = draw_and_judge(items, [[0], [0, 1], [0, 2]], 12.0, 2.0, 16.0)
  expect longest_overlap(items[0], drawn) <= 2
}

test "ten groups on one item each have a line, eight steps from an outsider" {
  card = Rect { x: each(0.0, 0.1, 1.0, 1.9), y: 0.0, width: 60.0, height: 40.0 }
  outsider = Rect { x: card.x + 76.0, y: -50.0, width: 40.0, height: 140.0 }
  expect longest_overlap(card, draw_and_judge([card, outsider], List.filled(10, [0]), 12.0, 2.0))
    == 0
}

test "a card in a shared frame doesn't pull the outer line onto the inner one" {
  card = Rect { x: each(4.6, 12.0), y: 40.0, width: 60.0, height: 120.0 }
  items = [rect(0, 0, 200, 200), card, rect(400, 80, 40, 40)]
  expect longest_overlap(items[0], draw_and_judge(items, [[0, 1], [0, 2]], 12.0, 2.0)) <= 2
}

test "a shared card's line doesn't land on that of a frame around it" {
  items = [rect(4, 4, 100, 100), rect(0, 0, 200, 200), rect(400, 0, 40, 40), rect(400, 150, 40, 40)]
  expect longest_overlap(items[0], draw_and_judge(items, [[0, 1], [0, 2, 3]], 12.0, 2.0)) <= 2
}

test "whichever of a card and its frames each group has, no line hides another" (seed: u64) {
  set_time_limit(120s)
  var rng = random.new(seed)
  spacing = [4.0, 6.0, 12.0][rng.below(3)]
  items = card_in_frames(edit rng, spacing)
  groups = List.filled_by(2 + rng.below(5), _ => {
    List.filled_by(1 + rng.below(3), _ => [0, rng.below(items.size)][rng.below(2)])
  })

  drawn = draw_and_judge(items, groups, 12.0, 2.0, spacing)
  expect longest_overlap(items[0], drawn, farthest: F64.infinity()) == 0
}

test "a card's line doesn't hide a frame's, whatever their margins" (seed: u64) {
  set_time_limit(120s)
  var rng = random.new(seed)
  items = card_in_frames(edit rng, [4.0, 6.0, 12.0][rng.below(3)])
  groups = List<List<Int>>.filled_by(2 + rng.below(4), _ => [rng.below(items.size)])
  drawn = draw_with_margins(edit rng, items, groups, 4.0)
  expect longest_overlap(items[0], drawn, farthest: F64.infinity()) == 0
}

// Beside a frame.

test "a frame's line is apart from that of a group with a card in it, and a frame beside it" {
  items = [rect(0, 0, 300, 200), rect(0, 200 + each(16..=30), 300, 200), card(20, 20)]
  drawn = draw_apart(items, [group([0]), group([1, 2])])
  expect lines_down(rings(drawn[0]), 200.0)[1] + 1.0 <= lines_down(rings(drawn[1]), 200.0)[0]
  expect drawn[0].enclosed == [2] and drawn[1].enclosed == [0]
}

test "a frame's line is apart from that of a group with a card in it, and a card beside it" {
  items = [rect(0, 0, 300, 200), card(300 + each(16..=30), 120), card(20, 20)]
  _ = draw_apart(items, [group([0]), group([1, 2])])
}

test "a member only makes room for a frame that has a line, and is over two steps away" {
  (gap, has_line, y) =
    each((20, false, 208.0), (20, true, 211.6), (6, true, 203.5), (4, true, 192.0))
  items = [rect(0, 0, 300, 200), rect(0, 200 + gap, 300, 200), card(20, 20)]
  groups = List.filled(Int(has_line), group([0])) + [group([1, 2])]
  outline = draw_and_judge_groups(items, groups, 12.0, Options {})[groups.size - 1]
  expect lines_down(rings(outline), 200.0) is [top, _] and top.is_near(y, 0.2)
}

// A frame with an item below it. Each holds a small item, and each is in a group that may have the
// other's small one.
test "in the gap beside a frame, each line is nearer its own item, whatever's in them" (seed: u64) {
  set_time_limit(120s)
  var rng = random.new(seed)
  gap = 16 + rng.below([16, 110][rng.below(2)])
  items = [
    rect(0, 0, 400, 240),
    rect(0, 240 + gap, 400, 60 + rng.below(180)),
    card(rng.below(40), rng.below(100)),
    rect(rng.below(40), 260 + gap, 30, 20),
  ]

  choices: List<List<Int>> = [[0], [1], [1, 2]]
  listed = [group(if rng.below(2) == 0 { [0] } else { [0, 3] }), group([1, 2])]
    + List.filled_by(rng.below(3), _ => group(choices[rng.below(3)]))
  var groups = with_any_margins(edit rng, listed)
  rng.shuffle(edit groups)
  is_flipped = rng.below(2) == 0
  middle = 240.0 + F64(gap) / 2.0
  for i, outline in draw_apart(
    items.map(item => if is_flipped { flipped(item) } else { item }),
    groups,
  ) {
    lines = if is_flipped {
      lines_at(rings(outline), 330.0)
    } else {
      lines_down(rings(outline), 330.0)
    }

    expect if groups[i].members.has(0) { lines[1] < middle } else { lines[0] > middle }
  }
}

// Around a child's name.

fn expect_name_inside(child: Outline, parent: Outline) {
  expect place_of(child.pieces[0].label.box, parent.pieces[0]) == :inside
}

test "a parent's line around its child's name is apart from a wide group's" {
  child = Group { members: [0], label_width: 80.0, parent: 1 }
  drawn = draw_apart([card(0, 0)], [child, group([]), group([0], margin: F64(each(12..=48)))])
  expect_name_inside(drawn[0], drawn[1])
}

test "a parent's line around its child's name is apart from another around their frame" {
  items = [rect(0, 0, 400, 200), card(120, each(10..=30))]
  drawn = draw_apart(items, [group([0]), group([1], parent: 0), group([0, 1])])
  expect_name_inside(drawn[1], drawn[0])
}

test "a parent's line around a long name is apart from routes that are nearly level with it" {
  set_time_limit(120s)
  items = [card(0, 0), card(700, each(-8..=8) * 3), card(0, -130)]
  child = Group { members: [0], label_width: 200.0, parent: 1 }
  drawn =
    draw_apart(items, [child, group([])] + List.filled(2, group([0, 1], margin: each(24.0, 28.0))))
  expect_name_inside(drawn[0], drawn[1])
}

// The first group's name is of any size. Its card may be near the top of a frame, and below another
// card. The other groups share it, and may be the first one's ancestors or a family of their own.
test "no line is hidden around a child's name, whoever shares its card" (seed: u64) {
  set_time_limit(120s)
  var rng = random.new(seed)
  for _ in 0..3 {
    others = [rect(-rng.below(120), -rng.below(40), 300, 160), card(0, -160 - rng.below(80))]
    items = [card(0, 0)] + others.filter(_ => rng.below(3) == 0)
    var groups = with_any_margins(edit rng, List.filled_by(3 + rng.below(4), i => {
      group(
        List.filled_by(items.size, id => id).filter(id => id == 0 or (i > 0 and rng.below(2) == 0))
      )
    }))

    sizes: List<F64?> = [none, 30.0 * rng.float(), 120.0 * rng.float()]
    groups[0] = Group {
      ..groups[0],
      label_width: sizes[rng.below(3)],
      label_height: sizes[rng.below(2)],
    }

    for i in 0..groups.size - 1 {
      if i == 0 or rng.below(4) == 0 { groups[i].parent = i + 1 + rng.below(groups.size - i - 1) }
    }

    drawn = draw_apart(items, groups)
    expect_name_inside(drawn[0], drawn[groups[0].parent else panic("it has a parent")])
  }
}

// Between two items that groups share.

// A joint's curve is 24 across. Which way a line goes changes where that only just fits between two
// margins, and a random gap would hardly ever be there.
test "no line is hidden where a joint only just fits between two margins" (seed: u64) {
  set_time_limit(120s)
  var rng = random.new(seed)
  (own, outer_count) = (6 + rng.below(43), 1 + rng.below(5))
  for spare in [0, 1 + rng.below(6), -1 - rng.below(9)] {
    groups =
      [group([0, 1], margin: F64(own))] + any_sharers(edit rng, List.filled(outer_count, none))
    expect_apart_across_gap(edit rng, 2 * own + 24 + spare, groups)
  }
}

test "a parent's line isn't squeezed onto its wide child's, where that closes a gap" {
  items = [rect(0, 0, 80, 200), rect(each(12..20) * 10, 0, 80, 200), card(-500, 0), card(-700, 0)]
  _ = draw_apart(items, [group([0, 1], margin: 48.0, parent: 1), group([]), group([0, 2, 3])])
}

test "no line is hidden between the members of a child that other groups share" (seed: u64) {
  set_time_limit(120s)
  var rng = random.new(seed)
  family = with_random_margins(edit rng, [group([0, 1], parent: 1), group([])], 12.0)
  groups = family + any_sharers(edit rng, List.filled(1 + rng.below(2), none))
  expect_apart_across_gap(edit rng, 24 + rng.below(110), groups)
}

test "a line that a wide one pushes out is apart from another across the gap" {
  items = [rect(0, 0, 80, 200), rect(each(160..=180), 0, 80, 200), card(-500, 0), card(-700, 0)]
  _ = draw_apart(items, [
    group([1], margin: 48.0),
    group([0, 1], margin: 6.0),
    group([0, 2, 3], margin: 48.0),
  ])
}

// Lines that each keep to their own half of a gap can't meet in it, however wide it is.
test "a line that leaves a gap open takes under half, if an outer group's is across it" (
  seed: u64,
) {
  set_time_limit(120s)
  var rng = random.new(seed)
  gap = 60 + rng.below(80)
  items = [rect(0, 0, 80, 400), rect(80 + gap, 0, 80, 400), card(-500, 0), card(-700, 0)]
  listed = List.filled(1 + rng.below(3), group([1])) + [group([0, 1]), group([0, 2, 3])]
  middle = 80.0 + F64(gap) / 2.0
  for outline in draw_apart(items, with_random_margins(edit rng, listed, 12.0)) {
    // A route across the gap, with its joints, is near one of these levels at most.
    levels = [60.0, 200.0, 340.0].map(
      y => lines_at(rings(outline), y).filter(x => 80.0 < x < 80.0 + F64(gap))
    )
    expect levels.count(lines => lines is [left, right] and not (left < middle < right)) <= 1
  }
}
