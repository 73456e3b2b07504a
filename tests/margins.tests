// Groups that give a margin of their own. The board's is 12, so a step is 2 and the spacing is 4.
import outlines { Options, Point, draw }
import random
import ./support/boards { card, group, rect, with_random_margins }
import ./support/expecting { draw_whole, expect_span }
import ./support/geometry { distance_to, place_of }
import ./support/measuring { lines_at, lines_down }

test "a group's own margin sets its lines, and not the size of its name" {
  piece = draw_whole([card(0, 0)], [group([0], margin: 24.0)])[0]
  expect_span(piece.edge, 40.0, -24.0, 84.0)
  expect piece.label.box.width.is_near(48.0, 1e-9) and piece.label.box.height.is_near(12.0, 1e-9)
}

test "a route is as wide as its group's own margin" {
  items = [card(0, 0), card(280, 0)]
  expect_span(draw_whole(items, [group([0, 1], margin: 24.0)])[0].edge, 180.0, 18.0, 42.0)

  thin = draw_whole(items, [group([0, 1], margin: 6.0)])[0]
  expect_span(thin.edge, 180.0, 27.0, 33.0)
  expect_span(thin.edge, 40.0, -6.0, 66.0)
}

test "a group that gives no margin has the board's" {
  drawn = draw_whole([card(0, 0), card(600, 0)], [group([0], margin: 30.0), group([1])])
  expect_span(drawn[0].edge, 40.0, -30.0, 90.0)
  expect_span(drawn[1].edge, 640.0, -12.0, 72.0)
}

test "a wide margin comes nearer beside an outsider" {
  piece = draw_whole([card(0, 0), card(100, 0)], [group([0], margin: 36.0)])[0]
  [left, right] = lines_at([piece.edge], 30.0) else panic("the edge crosses the line twice")
  expect left.is_near(-36.0, 0.2) and 80.0 < right < 100.0
  expect place_of(card(100, 0), piece) == :outside
}

// The joint is between a tall card's right side and the top of its route, which may lean a little.
test "a joint's radius is the board's margin, whatever the group's" {
  own = each(6.0, 9.0, 24.0, 48.0)
  piece = draw_whole([rect(0, -200, 80, 400), rect(600, 0, 0, 0)], [group([0, 1], margin: own)])[0]
  x = 80.0 + own + 12.0
  center = Point { x, y: lines_down([piece.edge], x)[0] - 12.0 }
  for degrees in 0..=90 by 15 {
    angle = F64(degrees).to_radians()
    on_arc = Point { x: center.x - 12.0 * angle.cos(), y: center.y + 12.0 * angle.sin() }
    expect distance_to(piece.edge, on_arc) < 0.2
  }
}

test "an outer line is at its own margin, or a spacing outside the inner one if that's farther" {
  (inner, outer, around_card, around_route) = each(
    (24.0, 12.0, 28.0, 16.0),
    (12.0, 14.0, 16.0, 10.0),
    (12.0, 30.0, 30.0, 15.0),
    (6.0, 12.0, 12.0, 7.0),
    (6.0, 6.0, 10.0, 7.0),
    (48.0, 6.0, 52.0, 28.0),
  )

  parent: Int? = each(none, 1)
  drawn = draw_whole(
    [card(0, 0), card(600, 0)],
    [group([0, 1], margin: inner, parent), group([0, 1], margin: outer)],
  )
  expect_span(drawn[0].edge, 340.0, 30.0 - inner / 2.0, 30.0 + inner / 2.0)
  expect_span(drawn[1].edge, 340.0, 30.0 - around_route, 30.0 + around_route)
  expect lines_at([drawn[0].edge], 30.0)[0].is_near(-inner, 0.2)
  expect lines_at([drawn[1].edge], 30.0)[0].is_near(-around_card, 0.2)
}

test "a margin isn't inherited, and a parent only widens around a wide child" {
  items = [card(0, 0), card(600, 0)]
  drawn = draw_whole(items, [group([1]), group([0], margin: 36.0, parent: 0)])
  expect lines_at([drawn[0].edge], 30.0) is [left, right]
    and left.is_near(-40.0, 0.2)
    and right.is_near(692.0, 0.2)
  expect_span(drawn[0].edge, 340.0, 24.0, 36.0)

  child = draw_whole(items, [group([1], margin: 36.0), group([0], parent: 0)])[1]
  expect_span(child.edge, 40.0, -12.0, 72.0)
}

test "any number of groups on one route each lie as near as their margins allow" (seed: u64) {
  set_time_limit(120s)
  var rng = random.new(seed)
  groups = with_random_margins(edit rng, List.filled(2 + rng.below(4), group([0, 1])), 12.0)
  spacing = [4.0, 4.0, 0.0, 9.0 * rng.float()][rng.below(4)]
  var around_card = -spacing, around_route = -spacing
  for i, outline in draw([card(0, 0), card(400, 0)], groups, 12.0, Options { spacing }) {
    own = groups[i].margin else 12.0
    around_card = max(own, around_card + spacing)
    around_route = max(own / 2.0, around_route + spacing)
    expect_span(outline.pieces[0].edge, 10.0, -around_card, 60.0 + around_card)
    expect_span(outline.pieces[0].edge, 240.0, 30.0 - around_route, 30.0 + around_route)
  }
}

test "a thin line keeps its margin while a wide one around it is squeezed" {
  drawn = draw_whole(
    [card(0, 0), card(140, 0)],
    [group([0], margin: 6.0), group([0]), group([0], margin: 48.0)],
  )
  lines = drawn.map(piece => lines_at([piece.edge], 30.0)[1])
  expect lines[0].is_near(86.0, 0.2) and lines[1].is_near(92.0, 0.2)
  expect lines[2].is_near(80.0 + 0.42 * 60.0, 0.2)
}
