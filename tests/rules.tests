// The rules, on boards that are made at random.
import outlines { Group, Options, Rect }
import random
import ./support/boards { plain_groups, rect, with_random_margins, with_random_parents }
import ./support/judge { draw_and_judge, draw_and_judge_groups }

// Coordinates are in quarters, so that sides often touch each other and the grid's lines. Among the
// cards are points, lines and long walls.
fn random_item(edit rng: random.Rng, board_size: Int) -> Rect {
  (width, height) = match rng.below(8) {
    0 => (0, 0)
    1 => (rng.below(4 * board_size), rng.below(3))
    2 => (rng.below(3), rng.below(4 * board_size))
    else => (rng.below(48), rng.below(48))
  }

  Rect {
    x: F64(rng.below(4 * board_size) - 2 * board_size - width / 2) / 4.0,
    y: F64(rng.below(4 * board_size) - 2 * board_size - height / 2) / 4.0,
    width: F64(width) / 4.0,
    height: F64(height) / 4.0,
  }
}

fn random_groups(edit rng: random.Rng, item_count: Int) -> List<List<Int>> {
  List.filled_by(1 + rng.below(3), _ => List.filled_by(rng.below(7), _ => rng.below(item_count)))
}

test "any board keeps the rules" (seed: u64) {
  set_time_limit(120s)
  var rng = random.new(seed)
  board_size = [20, 40, 70][rng.below(3)]
  items = List.filled_by(1 + rng.below(24), _ => random_item(edit rng, board_size))
  margin = [0.1, 2.0, 3.3, 6.0][rng.below(4)]
  resolution = [1.0, 1.0, 2.0, 3.0][rng.below(4)]
  _ = draw_and_judge(items, random_groups(edit rng, items.size), margin, resolution)
}

test "a board whose numbers aren't round keeps the rules" (seed: u64) {
  set_time_limit(120s)
  var rng = random.new(seed)
  origin = [0.0, -1e4, 1e8][rng.below(3)]
  items = List.filled_by(2 + rng.below(30), _ => Rect {
    x: origin + 40.0 * rng.float(),
    y: origin + 40.0 * rng.float(),
    width: 12.0 * rng.float(),
    height: 12.0 * rng.float(),
  })

  groups = random_groups(edit rng, items.size)
  _ = draw_and_judge(items, groups, 0.01 + 6.0 * rng.float(), 0.5 + rng.float())
}

test "a board keeps the rules with any spacing, and labels of any size" (seed: u64) {
  set_time_limit(120s)
  var rng = random.new(seed)
  items = List.filled_by(1 + rng.below(24), _ => random_item(edit rng, 60))
  sizes: List<F64?> = [none, 0.0, 0.3, 5.0, 90.0]
  groups = random_groups(edit rng, items.size).map(members => Group {
    members,
    label_width: sizes[rng.below(5)],
    label_height: sizes[rng.below(5)],
  })

  options = Options { spacing: [0.0, 0.2, 3.0, 15.0][rng.below(4)] }
  _ = draw_and_judge_groups(items, groups, 4.0 + 8.0 * rng.float(), options)
}

// Sides are often flush, or a rounding error apart, and groups are often walled in.
test "a heap of points, lines and small cards keeps the rules" (seed: u64) {
  set_time_limit(120s)
  var rng = random.new(seed)
  (side, largest) = ([4, 10, 30, 80][rng.below(4)], [1, 3, 8, 30][rng.below(4)])
  unit = [1.0, 0.5, 0.1, 1.0 / 3.0, 2.0][rng.below(5)]
  origin = [0.0, -7.0, 1e6, 4.9e8][rng.below(4)]
  items = List.filled_by(1 + rng.below([5, 20, 90][rng.below(3)]), _ => Rect {
    x: origin + unit * F64(rng.below(side)),
    y: origin + unit * F64(rng.below(side)),
    width: unit * F64(rng.below(largest) * rng.below(3)),
    height: unit * F64(rng.below(largest) * rng.below(3)),
  })

  margin = [1e-4, 0.5, 0.75, 1.0, 2.0, 6.0, 15.0][rng.below(7)]
  (resolution, spacing) = ([1.0, 0.5][rng.below(2)], [0.0, 1e-300, 1.0, 9.0][rng.below(4)])
  _ = draw_and_judge(items, random_groups(edit rng, items.size), margin, resolution, spacing)
}

// Half the tiles are members, so there are many holes, islands and contacts at corners.
test "a tightly tiled board keeps the rules" (seed: u64) {
  set_time_limit(120s)
  var rng = random.new(seed)
  (pitch, gap) = (5 + rng.below(3), rng.below(4))
  items = List.filled_by(49, i => rect(i % 7 * pitch, i / 7 * pitch, pitch - gap, pitch - gap))
  members = List.filled_by(49, id => id).filter(_ => rng.below(2) == 0)
  _ = draw_and_judge(items, [members], [0.5, 3.0][rng.below(2)], 1.0)
}

// Cards that overlap, tiny items in a heap, or tiles, with any options and labels of any size.
fn judge_random_family(seed: u64, has_margins: Bool) {
  var rng = random.new(seed)
  (count, side, unit) = (1 + rng.below(24), 4 + rng.below(30), [1.0, 0.5, 1.0 / 3.0][rng.below(3)])
  items = match rng.below(3) {
    0 => List.filled_by(count, _ => random_item(edit rng, 20 + side))
    1 => List.filled_by(count, _ => Rect {
      x: unit * F64(rng.below(side)),
      y: unit * F64(rng.below(side)),
      width: unit * F64(rng.below(8) * rng.below(3)),
      height: unit * F64(rng.below(8) * rng.below(3)),
    })

    else => List.filled_by(25, i => rect(i % 5 * 7, i / 5 * 7, 7 - side % 4, 7 - side % 4))
  }

  sizes: List<F64?> = [none, none, 0.0, 0.3, 5.0, 30.0]
  var groups = List.filled_by(2 + rng.below(4), _ => Group {
    members: List.filled_by(rng.below(6), _ => rng.below(items.size)),
    label_width: sizes[rng.below(6)],
    label_height: sizes[rng.below(6)],
  })

  spacings: List<F64?> = [none, none, 0.0, 1e-300, 0.1, 5.0]
  options = Options {
    resolution: [1.0, 1.0, 0.7, 3.0][rng.below(4)],
    spacing: spacings[rng.below(6)],
  }

  margin = [1e-4, 0.5, 1.0, 2.0, 3.3, 6.0][rng.below(6)]
  if has_margins { groups = with_random_margins(edit rng, groups, margin) }
  _ = draw_and_judge_groups(items, with_random_parents(edit rng, groups), margin, options)
}

test "families keep the rules on any board" (seed: u64) {
  set_time_limit(120s)
  judge_random_family(seed, has_margins: false)
}

test "families with margins of their own keep the rules on any board" (seed: u64) {
  set_time_limit(120s)
  judge_random_family(seed, has_margins: true)
}

// Eleven steps of 0.7 round to a little under 7.7, which once showed the judge a way out.
test "a member that's walled in by one row of nodes is a piece of its own" {
  items = [
    rect(-7, 0, 0, 0),
    rect(-20, 0, 0, 0),
    Rect { x: -7.5, y: -3.0, width: 0.4, height: 6.0 },
  ]
  walls: List<Rect> = [rect(-7, -3, 3, 2), rect(-7, 1, 3, 2), rect(-5, -3, 1, 6)]
  expect draw_and_judge(walls + items, [[3, 4]], 0.1, 0.7)[0].pieces.size == 2
}

test "the unit of length makes no difference" {
  unit = each(2.0.powi(-330), 2.0.powi(320))
  items = [rect(0, 0, 30, 20), rect(120, 10, 30, 20), rect(60, 0, 20, 50)]
  scaled = items.map(r => Rect {
    x: r.x * unit,
    y: r.y * unit,
    width: r.width * unit,
    height: r.height * unit,
  })

  groups = [Group { members: [0, 1] }]
  expected = outlines.draw(items, groups, 6.0)[0].pieces[0].edge.map(p => (p.x * unit, p.y * unit))
  expect outlines.draw(scaled, groups, 6.0 * unit)[0].pieces[0].edge.map(p => (p.x, p.y))
    == expected
}

test "repeating members, or listing them in another order, changes nothing" (seed: u64) {
  set_time_limit(120s)
  var rng = random.new(seed)
  items = List.filled_by(1 + rng.below(16), _ => random_item(edit rng, 60))
  groups = random_groups(edit rng, items.size).map(members => Set.of(members).keys().sorted())

  // Repeats can make a small group's list the longest, which mustn't make it the outer one.
  jumbled = groups.map(members => {
    var listed = members.flat_map(member => List.filled(1 + rng.below(3), member))
    rng.shuffle(edit listed)
    Group { members: listed }
  })

  expect outlines.draw(items, jumbled, 6.0) == outlines.draw(items, plain_groups(groups), 6.0)
}

test "the defaults are the documented shares of the margin" (seed: u64) {
  set_time_limit(120s)
  var rng = random.new(seed)
  items = List.filled_by(1 + rng.below(8), _ => random_item(edit rng, 60))
  groups = plain_groups(random_groups(edit rng, items.size))
  spelled_out = groups.map(group => Group { ..group, label_width: 48.0, label_height: 12.0 })
  expect outlines.draw(items, groups, 12.0)
    == outlines.draw(items, spelled_out, 12.0, Options { resolution: 2.0, spacing: 4.0 })
}
