import outlines { Group, Options, Rect, draw }
import ./judge { draw_and_judge, draw_and_judge_groups, gap, place_of, rect }

test "a label is centered above its outline, at the size that was asked for" {
  group = Group { members: [0], label_width: 50.0, label_height: 14.0 }
  label = draw([rect(0, 0, 100, 40)], [group], 12.0)[0].pieces[0].label
  expect label.at.x.is_near(50.0, 3.0) and label.at.y.is_near(-12.0, 0.1)
  expect label.box.width.is_near(50.0, 1e-9) and label.box.height.is_near(14.0, 1e-9)
  expect label.box.x.is_near(label.at.x - 25.0, 0.5) and label.box.y.is_near(-29.0, 0.1)
}

test "a label keeps off items and outlines where it can" {
  items = [rect(0, 0, 100, 40), rect(-50, -60, 200, 40), rect(-90, 0, 60, 40)]
  piece = draw_and_judge(items, [[0]], 12.0, 2.0)[0].pieces[0]
  expect items.all(item => gap(item, piece.label.box) > 0.0)
  expect place_of(piece.label.box, piece) == :outside
}

test "the labels of groups on the same item don't overlap" {
  drawn = draw_and_judge([rect(0, 0, 100, 40)], List.filled(4, [0]), 12.0, 2.0)
  boxes: List<Rect> = drawn.map(outline => outline.pieces[0].label.box)
  for i, box in boxes { expect boxes[..i].all(earlier => gap(box, earlier) > 0.0) }
}

// The frame clutters the top edge. The next highest stretch is in the slit around the line.
test "a small label doesn't reach across a slit into its own outline" {
  items = [rect(0, 0, 30, 10), rect(0, 21, 30, 10), rect(-14, 11, 46, 0), rect(-40, -40, 140, 38)]
  group = Group { members: [0, 1], label_width: 0.0, label_height: 0.0 }
  piece = draw_and_judge_groups(items, [group], 24.0, Options { resolution: 1.0 })[0].pieces[0]
  expect place_of(piece.label.box, piece) == :outside
}
