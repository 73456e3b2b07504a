// Groups inside groups. The margin is 12, so a step is 2 and the spacing is 4, unless a test says
// otherwise.
import outlines { Piece, Rect, draw }
import ./support/boards { card, group, rect }
import ./support/expecting { draw_untouching, draw_whole }
import ./support/geometry { Place, place_of }
import ./support/measuring { lines_down }

test "a parent has the members of all its descendants, and listing one again changes nothing" {
  items = [card(0, 0), card(200, 0), card(400, 0), card(200, 200)]
  drawn = draw_untouching(items, [
    group([0], parent: 2),
    group([3]),
    group([1], parent: 1),
    group([2], parent: 1),
  ])
  expect drawn.map(outline => outline.pieces[0].members) == [[0], [0, 1, 2, 3], [0, 1], [2]]
  expect drawn == draw_untouching(items, [
    group([0], parent: 2),
    group([2, 3, 0]),
    group([1, 0], parent: 1),
    group([2], parent: 1),
  ])
}

test "a parent's other members are outsiders to its child" {
  items = [card(0, 0), card(200, 0), card(400, 0)]
  drawn = draw_untouching(items, [group([1]), group([0, 2], parent: 0)])
  expect place_of(items[1], drawn[1].pieces[0]) == :outside
}

test "a child with no members has no pieces, and changes nothing" {
  items = [card(0, 0), card(200, 30), card(100, 200)]
  groups = [group([0, 1]), group([0, 1]), group([1, 2], parent: 1)]
  drawn = draw(items, groups + [group([], parent: each(0..3)), group([], parent: 3)], 12.0)
  expect drawn[..3] == draw(items, groups, 12.0)
  expect drawn[3].pieces.is_empty() and drawn[4].pieces.is_empty()
}

fn place_at(x: Int, y: Int, piece: Piece) -> Place { place_of(rect(x, y, 0, 0), piece) }

// Expects the lowest line of each piece to cross the upright line at `x` at its own depth.
fn expect_lower_lines(drawn: [Piece], x: F64, depths: [F64]) {
  for i, piece in drawn {
    expect lines_down([piece.edge], x).last() is some(y) and y.is_near(depths[i], 0.2)
  }
}

test "a parent's line is one spacing outside its child's route, though it comes first" {
  drawn = draw_whole([card(0, 0), card(280, 0)], [group([]), group([0, 1], parent: 0)])
  expect drawn.all(piece => piece.members == [0, 1])
  expect_lower_lines(drawn, 180.0, [40.0, 36.0])
}

test "three generations on one card are each a spacing apart" {
  drawn = draw_whole([card(0, 0)], [group([]), group([], parent: 0), group([0], parent: 1)])
  expect_lower_lines(drawn, 40.0, [80.0, 76.0, 72.0])
}

test "among groups of one size, a parent only gives way to its child and those before that" {
  drawn = draw_whole([card(0, 0)], [group([]), group([0]), group([0], parent: 0), group([0])])
  expect_lower_lines(drawn, 40.0, [80.0, 72.0, 76.0, 84.0])
}

test "a parent has its child's route, and adds only one of its own" {
  drawn =
    draw_whole([card(0, 0), card(400, 0), card(200, 200)], [group([0, 1], parent: 1), group([2])])
  expect drawn.all(piece => place_at(240, 30, piece) == :inside)
  expect place_at(140, 130, drawn[1]) == :outside or place_at(340, 130, drawn[1]) == :outside
}

test "a parent adds no route between children whose routes cross" {
  items = [card(0, 0), card(400, 400), card(400, 0), card(0, 400)]
  parent = draw_whole(items, [group([]), group([0, 1], parent: 0), group([2, 3], parent: 0)])[0]
  for (x, y) in [(240, 30), (240, 430), (40, 230), (440, 230)] {
    expect place_at(x, y, parent) == :outside
  }
}

test "where two children's routes have parted, their parent is one spacing outside the inner" {
  pins = [rect(0, 0, 0, 0), rect(900, 0, 0, 0), rect(600, 40, 0, 0)]
  drawn = draw_whole(pins, [group([0, 1], parent: 2), group([0, 2], parent: 2), group([])])
  expect_lower_lines(drawn, 100.0, [6.0, 10.0, 14.0])
  expect_lower_lines([drawn[0], drawn[2]], 800.0, [6.0, 10.0])
}

test "a space that a parent's children surround is filled in, or is a hole for an outsider" {
  cards = [card(0, 0), card(600, 0), card(300, 400)]
  groups = [group([]), group([0, 1], parent: 0), group([1, 2], parent: 0), group([0, 2], parent: 0)]
  expect place_of(card(300, 140), draw_whole(cards, groups)[0]) == :inside

  parent = draw_whole(cards + [card(300, 140)], groups)[0]
  expect parent.holes.size == 1
  expect place_of(card(300, 140), Piece { ..parent, holes: [] }) == :inside
}

const walled_in: List<Rect> = [
  card(100, 100),
  card(400, 100),
  rect(20, 20, 240, 10),
  rect(20, 230, 240, 10),
  rect(20, 20, 10, 220),
  rect(250, 20, 10, 220),
]

test "a parent joins its child's pieces if the walls between them are its own" {
  drawn = draw_untouching(walled_in, [group([0, 1], parent: 1), group([2, 3, 4, 5])])
  expect drawn[0].pieces.map(piece => piece.members) == [[0], [1]]
  expect drawn[1].pieces.map(piece => piece.members) == [[0, 1, 2, 3, 4, 5]]
  expect drawn.all(outline => outline.enclosed.is_empty())
}

test "a parent is split by the same outsiders as its child" {
  for outline in draw_untouching(walled_in, [group([0, 1], parent: 1), group([])]) {
    expect outline.pieces.map(piece => piece.members) == [[0], [1]] and outline.enclosed.is_empty()
  }
}

test "a family keeps the rules at the edge of the allowed range" {
  far = each(1_999_999_000, -1_999_999_000)
  items = [card(far, far), rect(far + 150, far, 0, 0), rect(far + 90, far + 170, 33, 0)]
  _ = draw_whole(items, [group([2]), group([], parent: 0), group([0, 1], parent: 1)])
}
