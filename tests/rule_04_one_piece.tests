// Rule 4: a group is in one piece, unless outsiders leave no way through.
import outlines { Group, Rect }
import random
import ./support/boards { card, flipped, rect }
import ./support/judge { draw_and_judge }

// The members of each piece, when the first two items are a group.
fn pieces_of(items: [Rect], margin: F64 = 6.0) -> List<List<Int>> {
  drawn = draw_and_judge(items, [[0, 1]], margin, 1.0)
  expect drawn[0].enclosed.is_empty()
  drawn[0].pieces.map(piece => piece.members)
}

// A member in a cell whose right wall has a slit of some width.
fn cell_with_slit(top: F64, width: F64) -> List<Rect> {
  [
    rect(10, 10, 10, 10),
    rect(60, 10, 10, 10),
    rect(0, 0, 32, 2),
    rect(0, 30, 32, 2),
    rect(0, 0, 2, 32),
    Rect { x: 30.0, y: 0.0, width: 2.0, height: top },
    Rect { x: 30.0, y: top + width, width: 2.0, height: 32.0 - top - width },
  ]
}

test "a gap of three steps always lets a route through" {
  expect pieces_of(cell_with_slit(each(5.0, 5.01, 5.5, 5.99), 3.0)) == [[0, 1]]
}

test "a gap between two corners lets a route through if it's three steps across or down" {
  corner = each(0.0, 0.01, 0.5, 0.99)
  (across, down) = each((3.0, 0.0), (3.0, 1.5), (3.0, 3.0), (1.5, 3.0), (0.0, 3.0))
  walls: List<Rect> = [
    Rect { x: -2.0, y: -2.0, width: 32.0 + corner, height: 2.0 + corner },
    Rect { x: 30.0 + corner + across, y: corner + down, width: 4.0, height: 40.0 },
    rect(-2, -2, 2, 44),
    rect(-2, 40, 42, 2),
  ]

  expect pieces_of([rect(10, 10, 5, 5), rect(60, -30, 5, 5)] + walls) == [[0, 1]]
}

test "a member that's walled in is a piece of its own" {
  expect pieces_of(cell_with_slit(5.0, each(0.0, 1.9))) == [[0], [1]]
}

test "a route goes around a wall that's far longer than the group" {
  expect pieces_of([rect(0, 0, 10, 10), rect(40, 0, 10, 10), rect(24, -900, 2, 1800)]) == [[0, 1]]
}

test "routes go around walls of any length, though another member is walled in" (seed: u64) {
  set_time_limit(120s)
  var rng = random.new(seed)
  reaches = List.filled_by(4, _ => [5, 60, 400][rng.below(3)] + rng.below(40))
  walls = [
    rect(80, -reaches[0], 2, reaches[0] + reaches[1]),
    rect(110, -reaches[2], 2, reaches[2] + reaches[3]),
  ]

  items = cell_with_slit(5.0, 0.0) + [rect(92, 0, 5, 5), rect(130, 0, 5, 5)] + walls
  is_flipped = rng.below(2) == 0
  board = items.map(item => if is_flipped { flipped(item) } else { item })
  pieces = outlines.draw(board, [Group { members: [0, 1, 7, 8] }], 3.0)[0].pieces
  expect pieces.map(piece => piece.members) == [[0], [1, 7, 8]]
}

test "a route finds the way through a maze" {
  baffles = List.filled_by(8, i => rect(15 + 6 * i, if i % 2 == 0 { 0 } else { 6 }, 2, 44))
  walls = [rect(-2, -2, 70, 2), rect(-2, 50, 70, 2), rect(-2, -2, 2, 54)]
  expect pieces_of([rect(4, 20, 5, 5), rect(90, 20, 5, 5)] + walls + baffles) == [[0, 1]]
}

test "a frame under a member doesn't cut it off" {
  items = [rect(20, 20, 10, 10), rect(90, 20, 10, 10), rect(0, 0, 50, 50)]
  outline = draw_and_judge(items, [[0, 1]], 6.0, 1.0)[0]
  expect outline.pieces.size == 1 and outline.enclosed == [2]
}

// Eleven steps of 0.7 round to a little under 7.7, which once showed the judge a way out.
test "a member that's walled in by one row of nodes is a piece of its own" {
  items = [
    rect(-7, 0, 0, 0),
    rect(-20, 0, 0, 0),
    Rect { x: -7.5, y: -3.0, width: 0.4, height: 6.0 },
  ]
  walls: List<Rect> = [rect(-7, -3, 3, 2), rect(-7, 1, 3, 2), rect(-5, -3, 1, 6)]
  expect draw_and_judge(walls + items, [[3, 4]], 0.1, 0.7)[0].pieces.size == 2
}

test "a card that straddles two frames is a piece of its own, and one in a frame isn't" {
  frames: List<Rect> = [rect(0, 0, 300, 200), rect(300, 0, 300, 200)]
  drawn = draw_and_judge(frames + [card(260, 70), card(700, 70)], [[2, 3], []], 12.0, 2.0)
  expect drawn[0].pieces.map(piece => piece.members) == [[2], [3]] and drawn[0].enclosed == [0, 1]
  expect drawn[0].svg_path().count("M") == 2 and drawn[0].svg_path().count("Z") == 2
  expect drawn[1].svg_path() == ""

  moved = draw_and_judge(frames + [card(200, 70), card(700, 70)], [[2, 3], []], 12.0, 2.0)[0]
  expect moved.pieces.size == 1 and moved.enclosed == [0]
}
