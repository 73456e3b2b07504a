// Rules 1 to 5, on boards that are made at random. The judge checks those on every board that it's
// given, here and in the other files, along with rules 7 and 12.
import outlines { Group, Options, Rect }
import random
import ./support/boards {
  random_groups, random_item, rect, with_random_margins, with_random_parents,
}
import ./support/judge { draw_and_judge, draw_and_judge_groups }

test "any board keeps the rules" (seed: u64) {
  set_time_limit(120s)
  var rng = random.new(seed)
  board_size = [20, 40, 70][rng.below(3)]
  items = List.filled_by(1 + rng.below(24), _ => random_item(edit rng, board_size))
  margin = [0.1, 2.0, 3.3, 6.0][rng.below(4)]
  resolution = [1.0, 1.0, 2.0, 3.0][rng.below(4)]
  _ = draw_and_judge(items, random_groups(edit rng, items.size), margin, resolution)
}

test "a board whose numbers aren't round keeps the rules" (seed: u64) {
  set_time_limit(120s)
  var rng = random.new(seed)
  origin = [0.0, -1e4, 1e8][rng.below(3)]
  items = List.filled_by(2 + rng.below(30), _ => Rect {
    x: origin + 40.0 * rng.float(),
    y: origin + 40.0 * rng.float(),
    width: 12.0 * rng.float(),
    height: 12.0 * rng.float(),
  })

  groups = random_groups(edit rng, items.size)
  _ = draw_and_judge(items, groups, 0.01 + 6.0 * rng.float(), 0.5 + rng.float())
}

test "a board keeps the rules with any spacing, and labels of any size" (seed: u64) {
  set_time_limit(120s)
  var rng = random.new(seed)
  items = List.filled_by(1 + rng.below(24), _ => random_item(edit rng, 60))
  sizes: List<F64?> = [none, 0.0, 0.3, 5.0, 90.0]
  groups = random_groups(edit rng, items.size).map(members => Group {
    members,
    label_width: sizes[rng.below(5)],
    label_height: sizes[rng.below(5)],
  })

  options = Options { spacing: [0.0, 0.2, 3.0, 15.0][rng.below(4)] }
  _ = draw_and_judge_groups(items, groups, 4.0 + 8.0 * rng.float(), options)
}

// Sides are often flush, or a rounding error apart, and groups are often walled in.
test "a heap of points, lines and small cards keeps the rules" (seed: u64) {
  set_time_limit(120s)
  var rng = random.new(seed)
  (side, largest) = ([4, 10, 30, 80][rng.below(4)], [1, 3, 8, 30][rng.below(4)])
  unit = [1.0, 0.5, 0.1, 1.0 / 3.0, 2.0][rng.below(5)]
  origin = [0.0, -7.0, 1e6, 4.9e8][rng.below(4)]
  items = List.filled_by(1 + rng.below([5, 20, 90][rng.below(3)]), _ => Rect {
    x: origin + unit * F64(rng.below(side)),
    y: origin + unit * F64(rng.below(side)),
    width: unit * F64(rng.below(largest) * rng.below(3)),
    height: unit * F64(rng.below(largest) * rng.below(3)),
  })

  margin = [1e-4, 0.5, 0.75, 1.0, 2.0, 6.0, 15.0][rng.below(7)]
  (resolution, spacing) = ([1.0, 0.5][rng.below(2)], [0.0, 1e-300, 1.0, 9.0][rng.below(4)])
  _ = draw_and_judge(items, random_groups(edit rng, items.size), margin, resolution, spacing)
}

// Half the tiles are members, so there are many holes, islands and contacts at corners.
test "a tightly tiled board keeps the rules" (seed: u64) {
  set_time_limit(120s)
  var rng = random.new(seed)
  (pitch, gap) = (5 + rng.below(3), rng.below(4))
  items = List.filled_by(49, i => rect(i % 7 * pitch, i / 7 * pitch, pitch - gap, pitch - gap))
  members = List.filled_by(49, id => id).filter(_ => rng.below(2) == 0)
  _ = draw_and_judge(items, [members], [0.5, 3.0][rng.below(2)], 1.0)
}

// Cards that overlap, tiny items in a heap, or tiles, with any options and labels of any size.
fn judge_random_family(seed: u64, has_margins: Bool) {
  var rng = random.new(seed)
  (count, side, unit) = (1 + rng.below(24), 4 + rng.below(30), [1.0, 0.5, 1.0 / 3.0][rng.below(3)])
  items = match rng.below(3) {
    0 => List.filled_by(count, _ => random_item(edit rng, 20 + side))
    1 => List.filled_by(count, _ => Rect {
      x: unit * F64(rng.below(side)),
      y: unit * F64(rng.below(side)),
      width: unit * F64(rng.below(8) * rng.below(3)),
      height: unit * F64(rng.below(8) * rng.below(3)),
    })

    else => List.filled_by(25, i => rect(i % 5 * 7, i / 5 * 7, 7 - side % 4, 7 - side % 4))
  }

  sizes: List<F64?> = [none, none, 0.0, 0.3, 5.0, 30.0]
  var groups = List.filled_by(2 + rng.below(4), _ => Group {
    members: List.filled_by(rng.below(6), _ => rng.below(items.size)),
    label_width: sizes[rng.below(6)],
    label_height: sizes[rng.below(6)],
  })

  spacings: List<F64?> = [none, none, 0.0, 1e-300, 0.1, 5.0]
  options = Options {
    resolution: [1.0, 1.0, 0.7, 3.0][rng.below(4)],
    spacing: spacings[rng.below(6)],
  }

  margin = [1e-4, 0.5, 1.0, 2.0, 3.3, 6.0][rng.below(6)]
  if has_margins { groups = with_random_margins(edit rng, groups, margin) }
  _ = draw_and_judge_groups(items, with_random_parents(edit rng, groups), margin, options)
}

test "families keep the rules on any board" (seed: u64) {
  set_time_limit(120s)
  judge_random_family(seed, has_margins: false)
}

test "families with margins of their own keep the rules on any board" (seed: u64) {
  set_time_limit(120s)
  judge_random_family(seed, has_margins: true)
}
