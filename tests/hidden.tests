// No group's line hides another's, where there's room. The board's margin is 12 and a step is 2.
import outlines { Group, Options, Outline, Point, Rect }
import random
import ./support/boards { card, flipped, group, rect, with_random_margins }
import ./support/geometry { distance_to, place_of, rings, sides }
import ./support/judge { draw_and_judge_groups }
import ./support/measuring { clearance, lines_at, lines_down }

// A place where a ring has stayed within a quarter of a step of some others for over two margins.
fn hidden_spot(ring: [Point], others: [List<Point>]) -> Point? {
  var length_near = 0.0

  // A stretch may pass the ring's first point, so the walk goes on until it's clear of the others.
  for i, side in sides(ring) + sides(ring) {
    if i >= ring.size and length_near == 0.0 { break }
    (dx, dy) = (side.b.x - side.a.x, side.b.y - side.a.y)
    var along = 0.0
    while along < dx.hypot(dy) {
      share = along / dx.hypot(dy)
      spot = Point { x: side.a.x + share * dx, y: side.a.y + share * dy }
      distance = others.map(other => distance_to(other, spot)).min() else F64.infinity()
      stride = max(distance - 0.5, 0.5)
      length_near = if distance <= 0.5 {
        length_near + min(stride, dx.hypot(dy) - along)
      } else {
        0.0
      }

      if length_near > 24.0 { return spot }
      along += stride
    }
  }

  none
}

test "the measure sees lines that stay together for over two margins, and not ones that cross" {
  square = [(0.0, 0.0), (99.0, 0.0), (99.0, 99.0), (0.0, 99.0)].map(((x, y)) => Point { x, y })
  (width, gap) = each((26.0, 0.4), (26.0, 0.6), (22.0, 0.4), (26.0, -30.0))
  above = [(9.0, -50.0), (9.0 + width, -50.0), (9.0 + width, -gap), (9.0, -gap)].map(
    ((x, y)) => Point { x, y }
  )

  expect (hidden_spot(square, [above]) is not none) == (width > 24.0 and gap == 0.4)
}

// Draws groups that each have to be one piece, and expects no line to be hidden.
fn draw_apart(items: [Rect], groups: [Group]) -> List<Outline> {
  drawn = draw_and_judge_groups(items, groups, 12.0, Options {})
  for i, outline in drawn {
    expect outline.pieces.size == 1
    for other in drawn[..i] {
      for ring in rings(outline) { expect hidden_spot(ring, rings(other)) is none }
    }
  }

  drawn
}

test "a frame's line is apart from that of a group with a card in it, and a frame beside it" {
  items = [rect(0, 0, 300, 200), rect(0, 200 + each(16..=30), 300, 200), card(20, 20)]
  drawn = draw_apart(items, [group([0]), group([1, 2])])
  expect lines_down(rings(drawn[0]), 200.0)[1] + 1.0 <= lines_down(rings(drawn[1]), 200.0)[0]
  expect drawn[0].enclosed == [2] and drawn[1].enclosed == [0]
}

test "a frame's line is apart from that of a group with a card in it, and a card beside it" {
  items = [rect(0, 0, 300, 200), card(300 + each(16..=30), 120), card(20, 20)]
  _ = draw_apart(items, [group([0]), group([1, 2])])
}

// Half the boards have no margins of the groups' own.
fn with_any_margins(edit rng: random.Rng, groups: [Group]) -> List<Group> {
  if rng.below(2) == 0 { groups } else { with_random_margins(edit rng, groups, 12.0) }
}

// A frame with an item below it. Each holds a small item, and each is in a group that may have the
// other's small one.
test "in the gap beside a frame, each line is nearer its own item, whatever's in them" (seed: u64) {
  set_time_limit(120s)
  var rng = random.new(seed)
  gap = 16 + rng.below([16, 110][rng.below(2)])
  items = [
    rect(0, 0, 400, 240),
    rect(0, 240 + gap, 400, 60 + rng.below(180)),
    card(rng.below(40), rng.below(100)),
    rect(rng.below(40), 260 + gap, 30, 20),
  ]

  choices: List<List<Int>> = [[0], [1], [1, 2]]
  listed = [group(if rng.below(2) == 0 { [0] } else { [0, 3] }), group([1, 2])]
    + List.filled_by(rng.below(3), _ => group(choices[rng.below(3)]))
  var groups = with_any_margins(edit rng, listed)
  rng.shuffle(edit groups)
  is_flipped = rng.below(2) == 0
  middle = 240.0 + F64(gap) / 2.0
  for i, outline in draw_apart(
    items.map(item => if is_flipped { flipped(item) } else { item }),
    groups,
  ) {
    lines = if is_flipped {
      lines_at(rings(outline), 330.0)
    } else {
      lines_down(rings(outline), 330.0)
    }

    expect if groups[i].members.has(0) { lines[1] < middle } else { lines[0] > middle }
  }
}

fn expect_name_inside(child: Outline, parent: Outline) {
  expect place_of(child.pieces[0].label.box, parent.pieces[0]) == :inside
}

test "a parent's line around its child's name is apart from a wide group's" {
  child = Group { members: [0], label_width: 80.0, parent: 1 }
  drawn = draw_apart([card(0, 0)], [child, group([]), group([0], margin: F64(each(12..=48)))])
  expect_name_inside(drawn[0], drawn[1])
}

test "a parent's line around its child's name is apart from another around their frame" {
  items = [rect(0, 0, 400, 200), card(120, each(10..=30))]
  drawn = draw_apart(items, [group([0]), group([1], parent: 0), group([0, 1])])
  expect_name_inside(drawn[1], drawn[0])
}

// The first group's name is of any size. Its card may be near the top of a frame, and below another
// card. The other groups share it, and may be the first one's ancestors or a family of their own.
test "no line is hidden around a child's name, whoever shares its card" (seed: u64) {
  set_time_limit(120s)
  var rng = random.new(seed)
  for _ in 0..3 {
    others = [rect(-rng.below(120), -rng.below(40), 300, 160), card(0, -160 - rng.below(80))]
    items = [card(0, 0)] + others.filter(_ => rng.below(3) == 0)
    var groups = with_any_margins(edit rng, List.filled_by(3 + rng.below(4), i => {
      group(
        List.filled_by(items.size, id => id).filter(id => id == 0 or (i > 0 and rng.below(2) == 0))
      )
    }))

    sizes: List<F64?> = [none, 30.0 * rng.float(), 120.0 * rng.float()]
    groups[0] = Group {
      ..groups[0],
      label_width: sizes[rng.below(3)],
      label_height: sizes[rng.below(2)],
    }

    for i in 0..groups.size - 1 {
      if i == 0 or rng.below(4) == 0 { groups[i].parent = i + 1 + rng.below(groups.size - i - 1) }
    }

    drawn = draw_apart(items, groups)
    expect_name_inside(drawn[0], drawn[groups[0].parent else panic("it has a parent")])
  }
}

test "a line keeps its margin toward its other member, inside three groups that avoid it" {
  (x, own) = each((202, 48.0), (129, 12.0))
  items = [card(0, 0), card(x, 0), rect(-240, 0, 240, 60), card(-320, 0)]
  drawn = draw_apart(items, [group([0, 1, 2], margin: own)] + List.filled(3, group([0, 2, 3])))
  expect clearance(items[0], drawn[0].pieces[0].edge) >= own - 0.2
  expect drawn[1..].all(outer => clearance(items[0], outer.pieces[0].edge) >= own + 2.0)
}

test "a line keeps its margin toward its other member, inside a group that leaves the far side" {
  items = [card(0, 0), card(202, 0), card(-600, 0)]
  drawn = draw_apart(items, [group([0, 1], margin: 48.0), group([0, 2])])
  expect clearance(items[0], drawn[0].pieces[0].edge) >= 47.8
  expect clearance(items[0], drawn[1].pieces[0].edge) >= 50.0
}

// Items 0 and 1 are tall and face each other, and the second may have a pin in it. Cards 2 and 3
// are far behind the first, and 4 and 5 are far behind the second.
fn expect_apart_across_gap(edit rng: random.Rng, gap: Int, groups: [Group]) {
  facing: List<Rect> = [rect(0, 0, 80, 200), rect(80 + gap, rng.below(2) * rng.below(200), 80, 200)]
  items = facing
    + [-500, -700, 800, 1000].map(x => card(x, 0))
    + List.filled(rng.below(2), rect(82 + gap, 200, 0, 0))

  for i, outline in draw_apart(items, groups) {
    if groups[i].members.has(0) and groups[i].members.has(1) {
      least = (groups[i].margin else 12.0) - 0.2
      expect facing.all(item => clearance(item, outline.pieces[0].edge) >= least)
    }
  }
}

// Groups that have either of those two items or both. One with far cards is an outer group.
fn any_sharers(edit rng: random.Rng, margins: [F64?]) -> List<Group> {
  choices: List<List<Int>> = [[0], [1], [0, 1], [0, 2, 3], [0, 2, 3], [1, 4, 5], [0, 1, 2, 3]]
  margins.map(own => group(choices[rng.below(7)], margin: own))
}

test "a group keeps its margin between two of its members, whoever shares them" (seed: u64) {
  set_time_limit(120s)
  var rng = random.new(seed)
  margins =
    with_any_margins(edit rng, List.filled(2 + rng.below(5), group([]))).map(each => each.margin)
  own = margins[0] else 12.0
  groups = [group([0, 1], margin: own)] + any_sharers(edit rng, margins[1..])
  expect_apart_across_gap(edit rng, 24 + rng.below((4.0 * own).to_int_clamped()), groups)
}

test "a line keeps its margin though another group's route leaves the far side of its next member" {
  items = [rect(0, 20, 20, 20), card(each(5..=14) * 10, 0), card(-600, 0)]
  edge = draw_apart(items, [group([0, 1], margin: 48.0), group([0, 2])])[0].pieces[0].edge
  expect items[..2].all(item => clearance(item, edge) >= 47.8)
}

test "a wide line keeps its margin and stays apart, whether or not it closes the gap" {
  set_time_limit(120s)
  items = [
    card(0, 0),
    card(each(190..=240), 0),
    rect(0, 140, 280, 60),
    card(0, 400),
    card(200, 400),
  ]
  drawn = draw_apart(items, [group([0, 1, 2], margin: 48.0), group([0, 2, 3, 4])])
  expect clearance(items[0], drawn[0].pieces[0].edge) >= 47.8
}

// A joint's curve is 24 across. Which way a line goes changes where that only just fits between two
// margins, and a random gap would hardly ever be there.
test "no line is hidden where a joint only just fits between two margins" (seed: u64) {
  set_time_limit(120s)
  var rng = random.new(seed)
  (own, outer_count) = (6 + rng.below(43), 1 + rng.below(5))
  for spare in [0, 1 + rng.below(6), -1 - rng.below(9)] {
    groups =
      [group([0, 1], margin: F64(own))] + any_sharers(edit rng, List.filled(outer_count, none))
    expect_apart_across_gap(edit rng, 2 * own + 24 + spare, groups)
  }
}

test "a parent's line isn't squeezed onto its wide child's, where that closes a gap" {
  items = [rect(0, 0, 80, 200), rect(each(12..20) * 10, 0, 80, 200), card(-500, 0), card(-700, 0)]
  _ = draw_apart(items, [group([0, 1], margin: 48.0, parent: 1), group([]), group([0, 2, 3])])
}

test "no line is hidden between the members of a child that other groups share" (seed: u64) {
  set_time_limit(120s)
  var rng = random.new(seed)
  family = with_random_margins(edit rng, [group([0, 1], parent: 1), group([])], 12.0)
  groups = family + any_sharers(edit rng, List.filled(1 + rng.below(2), none))
  expect_apart_across_gap(edit rng, 24 + rng.below(110), groups)
}

test "a line that a wide one pushes out is apart from another across the gap" {
  items = [rect(0, 0, 80, 200), rect(each(160..=180), 0, 80, 200), card(-500, 0), card(-700, 0)]
  _ = draw_apart(items, [
    group([1], margin: 48.0),
    group([0, 1], margin: 6.0),
    group([0, 2, 3], margin: 48.0),
  ])
}

// Lines that each keep to their own half of a gap can't meet in it, however wide it is.
test "a line that leaves a gap open takes under half, if an outer group's is across it" (
  seed: u64,
) {
  set_time_limit(120s)
  var rng = random.new(seed)
  gap = 60 + rng.below(80)
  items = [rect(0, 0, 80, 400), rect(80 + gap, 0, 80, 400), card(-500, 0), card(-700, 0)]
  listed = List.filled(1 + rng.below(3), group([1])) + [group([0, 1]), group([0, 2, 3])]
  middle = 80.0 + F64(gap) / 2.0
  for outline in draw_apart(items, with_random_margins(edit rng, listed, 12.0)) {
    // A route across the gap, with its joints, is near one of these levels at most.
    levels = [60.0, 200.0, 340.0].map(
      y => lines_at(rings(outline), y).filter(x => 80.0 < x < 80.0 + F64(gap))
    )
    expect levels.count(lines => lines is [left, right] and not (left < middle < right)) <= 1
  }
}

test "a parent's line around a long name is apart from routes that are nearly level with it" {
  set_time_limit(120s)
  items = [card(0, 0), card(700, each(-8..=8) * 3), card(0, -130)]
  child = Group { members: [0], label_width: 200.0, parent: 1 }
  drawn =
    draw_apart(items, [child, group([])] + List.filled(2, group([0, 1], margin: each(24.0, 28.0))))
  expect_name_inside(drawn[0], drawn[1])
}

test "a line keeps its margin though a route that leads away from its next member has a slight bend" {
  facing: List<Rect> = [rect(0, 0, 80, 200), rect(110, each(95..=125), 80, 200)]
  items = facing + [-500, -700, 800, 1000].map(x => card(x, 0))
  groups = [
    group([0, 1], margin: 48.0),
    group([0, 2, 3]),
    group([0, 1]),
    group([0, 1]),
    group([1, 4, 5]),
    group([1, 4, 5]),
  ]
  edge = draw_apart(items, groups)[0].pieces[0].edge
  expect facing.all(item => clearance(item, edge) >= 47.8)
}
