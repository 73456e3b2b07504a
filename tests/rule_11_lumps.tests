// Rule 11: a route on a grid is a smooth band, with no lumps or horns. The board's margin is 12.
import outlines { Point, Rect }
import random
import ./support/boards { card, group, rect }
import ./support/expecting { draw_whole }
import ./support/geometry { distance_to, distance_to_rect, is_inside }
import ./support/grids { Grid, passable_grid }
import ./support/measuring { lines_at }

// The edge of a lone group of two.
fn edge_of(items: [Rect], first: Int, second: Int) -> List<Point> {
  draw_whole(items, [group([first, second])])[0].edge
}

// The center of a circle that's over 18 across and fits in an edge, if there's one that's over 48
// from each member. It searches ever smaller squares, down to a tenth of a unit.
fn lump_in(edge: [Point], members: [Rect]) -> Point? {
  size = edge.map(p => (p.x - edge[0].x).hypot(p.y - edge[0].y)).max() else panic("no points")
  var squares: List<(Point, F64)> = [(edge[0], size)]
  while squares.pop() is some((center, half)) {
    depth = distance_to(edge, center) * if is_inside(edge, center) { 1.0 } else { -1.0 }
    var to_spare = depth - 9.0
    for member in members {
      to_spare = min(to_spare, distance_to_rect(member, center) - 48.0)
    }

    if to_spare > 0.0 { return center }
    if to_spare + half.hypot(half) <= 0.0 or half < 0.05 { continue }
    for (dx, dy) in [(-0.5, -0.5), (0.5, -0.5), (-0.5, 0.5), (0.5, 0.5)] {
      squares.push((Point { x: center.x + dx * half, y: center.y + dy * half }, half / 2.0))
    }
  }

  none
}

test "the measure finds a band that's over 18 wide, unless it's near a member" {
  width = each(17.8, 18.2)
  band = [(0.0, 0.0), (90.0, 0.0), (90.0, width), (0.0, width)].map(((x, y)) => Point { x, y })
  expect (lump_in(band, [card(-80, 0)]) is none) == (width < 18.0)
  expect lump_in(band, [card(-40, 0)]) is none
}

test "a route that passes empty cells grows no anvil" {
  items = [0, 240, 80, 160, 320].map(y => card(100, y))
    + [0, 160, 240].map(y => card(0, y))
    + [0, 80, 320].map(y => card(200, y))
    + [card(400, 160)]

  edge = edge_of(items, 0, 1)
  expect lump_in(edge, items[..2]) is none
  for y in 100..=200 { expect lines_at([edge], F64(y)).size == 2 }
}

test "a route that slants across an empty cell grows no horn" {
  corners = [(0, 0), (880, 240), (0, 120), (220, 0), (220, 240), (660, 360), (880, 120)]
  items = corners.map(((x, y)) => rect(x, y, 200, 100))
  expect lump_in(edge_of(items, 0, 1), items[..2]) is none
}

test "no pair of cards has a lump, on a grid with two taken out" {
  set_time_limit(120s)
  full = Grid { columns: 8, rows: 6 }.cards()
  cards = full[..27] + full[29..]
  first = each(0..45)
  for second in first + 1..46 {
    expect lump_in(edge_of(cards, first, second), [cards[first], cards[second]]) is none
  }
}

test "on any grid, with or without empty cells, no route has a lump" (seed: u64) {
  set_time_limit(120s)
  var rng = random.new(seed)
  for _ in 0..12 {
    empty_share = F64(rng.below(6)) / 10.0
    cards = passable_grid(edit rng).cards_with_empty_cells(edit rng, empty_share)
    (first, second) = (rng.below(cards.size), rng.below(cards.size))
    expect lump_in(edge_of(cards, first, second), [cards[first], cards[second]]) is none
  }
}
