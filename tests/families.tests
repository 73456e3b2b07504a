// Groups inside groups. The margin is 12, so a step is 2 and the spacing is 4, unless a test says
// otherwise.
import outlines { Group, Options, Piece, Rect, draw }
import random
import ./support/boards { card, group, rect, with_random_margins, with_random_parents }
import ./support/expecting { draw_untouching, draw_whole }
import ./support/geometry { Place, gap, place_of, rings }
import ./support/grids { Grid, tight_grid }
import ./support/judge { draw_and_judge_groups }
import ./support/measuring { lines_at, lines_down }

test "a parent has the members of all its descendants, and listing one again changes nothing" {
  items = [card(0, 0), card(200, 0), card(400, 0), card(200, 200)]
  drawn = draw_untouching(items, [
    group([0], parent: 2),
    group([3]),
    group([1], parent: 1),
    group([2], parent: 1),
  ])
  expect drawn.map(outline => outline.pieces[0].members) == [[0], [0, 1, 2, 3], [0, 1], [2]]
  expect drawn == draw_untouching(items, [
    group([0], parent: 2),
    group([2, 3, 0]),
    group([1, 0], parent: 1),
    group([2], parent: 1),
  ])
}

test "a parent's other members are outsiders to its child" {
  items = [card(0, 0), card(200, 0), card(400, 0)]
  drawn = draw_untouching(items, [group([1]), group([0, 2], parent: 0)])
  expect place_of(items[1], drawn[1].pieces[0]) == :outside
}

test "a child with no members has no pieces, and changes nothing" {
  items = [card(0, 0), card(200, 30), card(100, 200)]
  groups = [group([0, 1]), group([0, 1]), group([1, 2], parent: 1)]
  drawn = draw(items, groups + [group([], parent: each(0..3)), group([], parent: 3)], 12.0)
  expect drawn[..3] == draw(items, groups, 12.0)
  expect drawn[3].pieces.is_empty() and drawn[4].pieces.is_empty()
}

fn place_at(x: Int, y: Int, piece: Piece) -> Place { place_of(rect(x, y, 0, 0), piece) }

// Expects the lowest line of each piece to cross the upright line at `x` at its own depth.
fn expect_lower_lines(drawn: [Piece], x: F64, depths: [F64]) {
  for i, piece in drawn {
    expect lines_down([piece.edge], x).last() is some(y) and y.is_near(depths[i], 0.2)
  }
}

test "a parent's line is one spacing outside its child's route, though it comes first" {
  drawn = draw_whole([card(0, 0), card(280, 0)], [group([]), group([0, 1], parent: 0)])
  expect drawn.all(piece => piece.members == [0, 1])
  expect_lower_lines(drawn, 180.0, [40.0, 36.0])
}

test "three generations on one card are each a spacing apart" {
  drawn = draw_whole([card(0, 0)], [group([]), group([], parent: 0), group([0], parent: 1)])
  expect_lower_lines(drawn, 40.0, [80.0, 76.0, 72.0])
}

test "among groups of one size, a parent only gives way to its child and those before that" {
  drawn = draw_whole([card(0, 0)], [group([]), group([0]), group([0], parent: 0), group([0])])
  expect_lower_lines(drawn, 40.0, [80.0, 72.0, 76.0, 84.0])
}

test "a parent has its child's route, and adds only one of its own" {
  drawn =
    draw_whole([card(0, 0), card(400, 0), card(200, 200)], [group([0, 1], parent: 1), group([2])])
  expect drawn.all(piece => place_at(240, 30, piece) == :inside)
  expect place_at(140, 130, drawn[1]) == :outside or place_at(340, 130, drawn[1]) == :outside
}

test "a parent adds no route between children whose routes cross" {
  items = [card(0, 0), card(400, 400), card(400, 0), card(0, 400)]
  parent = draw_whole(items, [group([]), group([0, 1], parent: 0), group([2, 3], parent: 0)])[0]
  for (x, y) in [(240, 30), (240, 430), (40, 230), (440, 230)] {
    expect place_at(x, y, parent) == :outside
  }
}

test "where two children's routes have parted, their parent is one spacing outside the inner" {
  pins = [rect(0, 0, 0, 0), rect(900, 0, 0, 0), rect(600, 40, 0, 0)]
  drawn = draw_whole(pins, [group([0, 1], parent: 2), group([0, 2], parent: 2), group([])])
  expect_lower_lines(drawn, 100.0, [6.0, 10.0, 14.0])
  expect_lower_lines([drawn[0], drawn[2]], 800.0, [6.0, 10.0])
}

test "a space that a parent's children surround is filled in, or is a hole for an outsider" {
  cards = [card(0, 0), card(600, 0), card(300, 400)]
  groups = [group([]), group([0, 1], parent: 0), group([1, 2], parent: 0), group([0, 2], parent: 0)]
  expect place_of(card(300, 140), draw_whole(cards, groups)[0]) == :inside

  parent = draw_whole(cards + [card(300, 140)], groups)[0]
  expect parent.holes.size == 1
  expect place_of(card(300, 140), Piece { ..parent, holes: [] }) == :inside
}

test "a hole is kept for a pin that shares its nodes with a card" {
  pin = Rect { x: 340.0, y: 63.9, width: 0.0, height: 0.0 }
  items = [card(0, 400), card(600, 400), Rect { ..card(300, 0), y: 0.1 }, pin]
  groups = [group([]), group([0, 1], parent: 0), group([1, 2], parent: 0), group([0, 2], parent: 0)]
  parent = draw_and_judge_groups(items, groups, 12.0, Options {})[0]
  expect parent.enclosed.is_empty() and parent.pieces[0].holes.size == 1
}

// A line stays a fiftieth of a step from a member's nodes, and may move by a hundredth more.
fn judge_family_among_crumbs(seed: u64, has_margins: Bool) {
  var rng = random.new(seed)
  cards = List.filled_by(4, i => Rect {
    ..card(0, 0),
    x: F64(i % 2 * 170) + 60.0 * rng.float(),
    y: F64(i / 2 * 150) + 60.0 * rng.float(),
  })

  crumbs = List.filled_by(12, i => {
    (near, size, away) = (cards[i % 4], F64(rng.below(3)) * 5.0 * rng.float(), 4.0 * rng.float())
    (x, y) = match rng.below(4) {
      0 => (-away - size, 60.0 * rng.float())
      1 => (80.0 + away, 60.0 * rng.float())
      2 => (80.0 * rng.float(), -away - size)
      else => (80.0 * rng.float(), 60.0 + away)
    }

    Rect { x: near.x + x, y: near.y + y, width: size, height: size }
  })

  var groups = [group([rng.below(4)])]
    + List.filled_by(3, i => group([rng.below(4), rng.below(4)], parent: rng.below(i + 1)))
  if has_margins { groups = with_random_margins(edit rng, groups, 12.0) }
  for outline in draw_and_judge_groups(cards + crumbs, groups, 12.0, Options {}) {
    for id in outline.enclosed {
      expect cards.any(member => gap(on_grid(member), crumbs[id - 4]) < 0.07)
    }
  }
}

test "a family only encloses an outsider that reaches a member's nodes" (seed: u64) {
  set_time_limit(120s)
  judge_family_among_crumbs(seed, has_margins: false)
}

test "nor do margins of their own make a family enclose any more" (seed: u64) {
  set_time_limit(120s)
  judge_family_among_crumbs(seed, has_margins: true)
}

// The least box around a card whose sides are on the grid's lines.
fn on_grid(item: Rect) -> Rect {
  (x, y) = (2.0 * (item.x / 2.0).floor(), 2.0 * (item.y / 2.0).floor())
  width = 2.0 * ((item.x + item.width) / 2.0).ceil() - x
  Rect { x, y, width, height: 2.0 * ((item.y + item.height) / 2.0).ceil() - y }
}

const walled_in: List<Rect> = [
  card(100, 100),
  card(400, 100),
  rect(20, 20, 240, 10),
  rect(20, 230, 240, 10),
  rect(20, 20, 10, 220),
  rect(250, 20, 10, 220),
]

test "a parent joins its child's pieces if the walls between them are its own" {
  drawn = draw_untouching(walled_in, [group([0, 1], parent: 1), group([2, 3, 4, 5])])
  expect drawn[0].pieces.map(piece => piece.members) == [[0], [1]]
  expect drawn[1].pieces.map(piece => piece.members) == [[0, 1, 2, 3, 4, 5]]
  expect drawn.all(outline => outline.enclosed.is_empty())
}

test "a parent is split by the same outsiders as its child" {
  for outline in draw_untouching(walled_in, [group([0, 1], parent: 1), group([])]) {
    expect outline.pieces.map(piece => piece.members) == [[0], [1]] and outline.enclosed.is_empty()
  }
}

test "on a grid, two children stay inside their parent without touching it" {
  cards = Grid { columns: 8, rows: 6 }.cards()
  groups = [
    group([20, 30, 35, 42]),
    group([16, 17, 18, 31], parent: 0),
    group([0, 11, 21, 37], parent: 0),
  ]
  expect draw_whole(cards, groups)[0].members == [0, 11, 16, 17, 18, 20, 21, 30, 31, 35, 37, 42]
}

fn judge_family_on_grid(seed: u64, has_margins: Bool) {
  var rng = random.new(seed)
  cards = tight_grid(edit rng).cards()
  unrelated = List.filled_by(2 + rng.below(3), _ => {
    group(List.filled_by(rng.below(5), _ => rng.below(cards.size)))
  })

  var groups = with_random_parents(edit rng, unrelated)
  margin = [0.1, 1.0, 3.0, 12.0, 12.0, 30.0][rng.below(6)]
  if has_margins { groups = with_random_margins(edit rng, groups, margin) }
  _ = draw_untouching(cards, groups, margin)
}

test "on any grid, with up to four groups, no child touches its parent" (seed: u64) {
  set_time_limit(120s)
  judge_family_on_grid(seed, has_margins: false)
}

test "nor does a child touch its parent on a grid, with margins of their own" (seed: u64) {
  set_time_limit(120s)
  judge_family_on_grid(seed, has_margins: true)
}

// A thin route passes a card by so little that its line is within a step of the card's nodes.
test "a parent finds room between its child and an outsider that's under two steps away" {
  items = [rect(0, 0, 0, 0), rect(60, 0, 0, 0), rect(20, -90, 20, 87), rect(20, 3, 20, 87)]
  _ = draw_untouching(items, [group([0, 1], parent: 1), group([])], margin: 0.5)
}

test "a family keeps the rules at the edge of the allowed range" {
  far = each(1_999_999_000, -1_999_999_000)
  items = [card(far, far), rect(far + 150, far, 0, 0), rect(far + 90, far + 170, 33, 0)]
  _ = draw_whole(items, [group([2]), group([], parent: 0), group([0, 1], parent: 1)])
}

test "sixty generations each surround the last" {
  set_time_limit(120s)
  groups = List.filled_by(60, i => Group {
    members: [i / 59],
    label_width: 0.0,
    label_height: 0.0,
    parent: if i == 0 { none } else { i - 1 },
  })

  _ = draw_and_judge_groups([card(0, 0), card(96, 0), card(0, 76)], groups, 4.0, Options {
    resolution: 2.0,
    spacing: 0.5,
  })
}

test "with no spacing, a parent's line is on its child's" {
  groups = [group([]), group([0, 1], parent: 0)]
  drawn = draw_and_judge_groups([card(0, 0), card(280, 0)], groups, 12.0, Options { spacing: 0.0 })
  expect lines_at(rings(drawn[0]), 50.0) == lines_at(rings(drawn[1]), 50.0)
}
