// Rules 2 and 3: an outsider is left outside, unless it's too close to a member, and then it's
// listed.
import outlines { Rect }
import random
import ./support/boards { rect }
import ./support/geometry { distance_to_rect }
import ./support/judge { draw_and_judge }

test "an outsider two steps from a member is left outside" {
  outline = draw_and_judge([rect(0, 0, 21, 21), rect(25, 5, 10, 10)], [[0]], 12.0, 2.0)[0]
  expect outline.enclosed.is_empty()
}

test "an outsider that overlaps a member is listed" {
  drawn =
    draw_and_judge([rect(0, 0, 20, 20), rect(15, 5, 20, 10), rect(5, 5, 2, 2)], [[0]], 6.0, 1.0)
  expect drawn[0].enclosed == [1, 2]
}

test "an outsider that's ringed by members gets a hole, and an empty yard doesn't" {
  walls = [rect(0, 0, 60, 5), rect(0, 55, 60, 5), rect(0, 0, 5, 60), rect(55, 0, 5, 60)]
  ringed = draw_and_judge(walls + [rect(25, 25, 10, 10)], [[0, 1, 2, 3]], 4.0, 1.0)[0]
  expect ringed.enclosed.is_empty() and ringed.pieces.map(piece => piece.holes.size) == [1]
  empty = draw_and_judge(walls, [[0, 1, 2, 3]], 4.0, 1.0)[0]
  expect empty.pieces.map(piece => piece.holes.size) == [0]
}

test "a frame keeps its margin, though the cards in it are outsiders" {
  (frame, padding) = (rect(0, 0, 200, 100), each(0, 4, 8))
  cards = [rect(padding, padding, 60, 40), rect(140 - padding, 60 - padding, 60, 40)]
  outline = draw_and_judge([frame] + cards, [[0]], 12.0, 2.0)[0]
  expect outline.enclosed == [1, 2]
  expect outline.pieces[0].edge.all(point => distance_to_rect(frame, point).is_near(12.0, 0.3))
}

// A rectangle that lies in another, and often touches its sides.
fn random_part_of(frame: Rect, edit rng: random.Rng) -> Rect {
  insets = List.filled_by(4, _ => F64([0, 0, 1, 3, 8][rng.below(5)]) / 16.0)
  Rect {
    x: frame.x + insets[0] * frame.width,
    y: frame.y + insets[1] * frame.height,
    width: (1.0 - insets[0] - insets[2]) * frame.width,
    height: (1.0 - insets[1] - insets[3]) * frame.height,
  }
}

test "outsiders that lie wholly in members are listed, and move no line" (seed: u64) {
  set_time_limit(120s)
  var rng = random.new(seed)
  frames = List.filled_by(1 + rng.below(4), _ => {
    rect(rng.below(400), rng.below(400), rng.below(120), rng.below(120))
  })

  cards = frames.flat_map(frame => List.filled_by(3, _ => random_part_of(frame, edit rng)))
  groups = List.filled(1 + rng.below(3), List.filled_by(frames.size, id => id))
  empty = draw_and_judge(frames, groups, 12.0, 2.0)
  for i, outline in draw_and_judge(frames + cards, groups, 12.0, 2.0) {
    expect outline.enclosed.size == cards.size
    expect outline.pieces.map(piece => piece.edge) == empty[i].pieces.map(piece => piece.edge)
  }
}

// As floats, 0.1 + 60.2 is a little more than -19.7 + 80.
test "a card that's flush with its frame is in it, however their sides round" {
  items: List<Rect> = [
    Rect { x: 0.1, y: 0.0, width: 60.2, height: 40.0 },
    Rect { x: -19.7, y: -20.0, width: 80.0, height: 90.0 },
  ]

  expect items[0].x + items[0].width > items[1].x + items[1].width
  member = each(0, 1)
  edge = draw_and_judge(items, [[member]], 12.0, 2.0)[0].pieces[0].edge
  expect edge.all(point => distance_to_rect(items[member], point).is_near(12.0, 0.3))
}
