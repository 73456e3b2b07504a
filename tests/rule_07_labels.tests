// Rule 7: each piece has a spot for its name on its outline. These also test which spot is chosen,
// and names.tests does that for families.
import outlines { Group, Options, Piece, Rect, draw }
import random
import ./support/boards { rect }
import ./support/geometry { gap, place_of, sides }
import ./support/judge { draw_and_judge, draw_and_judge_groups }

test "a label is centered above its outline, at the size that was asked for" {
  group = Group { members: [0], label_width: 50.0, label_height: 14.0 }
  label = draw([rect(0, 0, 100, 40)], [group], 12.0)[0].pieces[0].label
  expect label.at.x.is_near(50.0, 3.0) and label.at.y.is_near(-12.0, 0.1)
  expect label.box.width.is_near(50.0, 1e-9) and label.box.height.is_near(14.0, 1e-9)
  expect label.box.x.is_near(label.at.x - 25.0, 0.5) and label.box.y.is_near(-29.0, 0.1)
}

test "a label keeps off items and outlines where it can" {
  items = [rect(0, 0, 100, 40), rect(-50, -60, 200, 40), rect(-90, 0, 60, 40)]
  piece = draw_and_judge(items, [[0]], 12.0, 2.0)[0].pieces[0]
  expect items.all(item => gap(item, piece.label.box) > 0.0)
  expect place_of(piece.label.box, piece) == :outside
}

test "the labels of groups on the same item don't overlap" {
  drawn = draw_and_judge([rect(0, 0, 100, 40)], List.filled(4, [0]), 12.0, 2.0)
  boxes: List<Rect> = drawn.map(outline => outline.pieces[0].label.box)
  for i, box in boxes { expect boxes[..i].all(earlier => gap(box, earlier) > 0.0) }
}

// The frame clutters the top edge. The next highest stretch is in the slit around the line.
test "a small label doesn't reach across a slit into its own outline" {
  items = [rect(0, 0, 30, 10), rect(0, 21, 30, 10), rect(-14, 11, 46, 0), rect(-40, -40, 140, 38)]
  group = Group { members: [0, 1], label_width: 0.0, label_height: 0.0 }
  piece = draw_and_judge_groups(items, [group], 24.0, Options { resolution: 1.0 })[0].pieces[0]
  expect place_of(piece.label.box, piece) == :outside
}

// Whether a box is over `slack` from everything that's taken, and from every piece's lines.
fn is_clear(box: Rect, taken: [Rect], pieces: [Piece], slack: F64) -> Bool {
  taken.all(other => gap(box, other) > slack)
    and pieces.all(piece => place_of(box, piece, slack) != :across)
}

test "a label is clear and no lower than any clear box on a level top" (seed: u64) {
  set_time_limit(120s)
  var rng = random.new(seed)
  items = List.filled_by(2 + rng.below(14), _ => rect(rng.below(300), rng.below(200), 60, 30))
  groups = List.filled_by(1 + rng.below(4), _ => List.filled_by(2, _ => rng.below(items.size)))
  pieces = draw_and_judge(items, groups, 12.0, 2.0).flat_map(outline => outline.pieces)
  var taken = copy items
  for piece in pieces {
    for side in sides(piece.edge) {
      // The edge runs clockwise, so a side that runs to the right faces up.
      if side.a.y != side.b.y or side.a.x > side.b.x { continue }
      middle = (side.a.x + side.b.x) / 2.0
      box = Rect { x: middle - 24.0, y: side.a.y - 15.0, width: 48.0, height: 12.0 }
      if not is_clear(box, taken, pieces, 2.01) { continue }

      // A long side has a bonus of up to two margins.
      expect is_clear(piece.label.box, taken, pieces, 0.0)
      expect piece.label.box.y < piece.label.at.y - 12.0 and piece.label.at.y <= side.a.y + 24.01
    }

    taken.push(piece.label.box)
  }
}

test "with no clear box, a label covers an item rather than another label" {
  // A frame covers all but the top edge, and the first group's wide label takes all of that.
  (card, frame) = (rect(0, 0, 60, 40), rect(-500, -8, 1000, 500))
  group = Group { members: [0], label_width: 200.0, label_height: 8.0 }
  drawn = draw_and_judge_groups([card, frame], [group, group], 12.0, Options { spacing: 1.0 })
  (first, second) = (drawn[0].pieces[0].label.box, drawn[1].pieces[0].label.box)
  expect gap(first, frame) > 0.0
  expect gap(second, first) > 0.0 and gap(second, frame) < 0.0
}

test "with no clear box, a label lies across a line rather than over an item" {
  // A frame covers all but the top edge, and the outline of a wide banner runs just above that.
  items = [rect(0, 0, 60, 40), rect(-500, -12, 1000, 500), rect(-200, -72, 460, 40)]
  drawn = draw_and_judge(items, [[0], [2]], 12.0, 2.0)
  box = drawn[0].pieces[0].label.box
  expect items.all(item => gap(item, box) > 0.0) and place_of(box, drawn[1].pieces[0]) == :across
}

test "a label covers five items rather than another label" {
  items = [rect(0, 0, 60, 40)] + List.filled_by(5, i => rect(-500 - i, -8, 1000, 500))
  group = Group { members: [0], label_width: 200.0, label_height: 8.0 }
  drawn = draw_and_judge_groups(items, [group, group], 12.0, Options { spacing: 1.0 })
  expect gap(drawn[0].pieces[0].label.box, drawn[1].pieces[0].label.box) > 0.0
}

test "however many pins there are, a label covers no other if a level side has room" (seed: u64) {
  set_time_limit(120s)
  var rng = random.new(seed)
  cards = List.filled_by(2 + rng.below(3), i => rect(150 * i, rng.below(40), 60, 30))
  pins = List.filled_by(rng.below(1500), _ => rect(rng.below(700) - 100, rng.below(200) - 70, 0, 0))
  groups = List.filled_by(2 + rng.below(4), _ => Group {
    members: [rng.below(cards.size)],
    label_width: 120.0,
    label_height: 12.0,
  })

  pieces = draw(cards + pins, groups, 12.0).map(outline => outline.pieces[0])
  for i, piece in pieces {
    taken = pieces[..i].map(earlier => earlier.label.box)
    for side in sides(piece.edge) {
      if side.a.y != side.b.y { continue }

      // The edge runs clockwise, so a side that runs to the right faces up.
      y = if side.a.x < side.b.x { side.a.y - 15.0 } else { side.a.y + 3.0 }
      box = Rect { x: (side.a.x + side.b.x) / 2.0 - 60.0, y, width: 120.0, height: 12.0 }
      if is_clear(box, taken, [], 0.01) { expect is_clear(piece.label.box, taken, [], 0.0) }
    }
  }
}
