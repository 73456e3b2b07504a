// Groups that give a margin of their own. The board's is 12, so a step is 2 and the spacing is 4.
import outlines { Group, Options, Piece, Point, Rect, draw }
import ./judge {
  distance_to, draw_and_judge_groups, expect_children_apart, flipped_rings, lines_at, place_of,
  rect,
}

fn card(x: Int, y: Int) -> Rect { rect(x, y, 80, 60) }

fn group(take members: List<Int>, margin: F64? = none, parent: Int? = none) -> Group {
  Group { members, margin, parent }
}

// Draws groups that each have to be one piece that encloses nothing.
fn pieces(items: [Rect], groups: [Group]) -> List<Piece> {
  drawn = draw_and_judge_groups(items, groups, 12.0, Options {})
  expect_children_apart(groups, drawn)
  drawn.map(outline => {
    expect outline.pieces.size == 1 and outline.enclosed.is_empty()
    outline.pieces[0]
  })
}

// Expects an edge to cross the upright line at `x` just twice, at `top` and `bottom`.
fn expect_span(piece: Piece, x: F64, top: F64, bottom: F64) {
  lines = lines_at(flipped_rings([piece.edge]), x)
  expect lines.size == 2 and lines[0].is_near(top, 0.2) and lines[1].is_near(bottom, 0.2)
}

test "a group's own margin sets its lines, and not the size of its name" {
  piece = pieces([card(0, 0)], [group([0], 24.0)])[0]
  expect_span(piece, 40.0, -24.0, 84.0)
  expect piece.label.box.width.is_near(48.0, 1e-9) and piece.label.box.height.is_near(12.0, 1e-9)
}

test "a route is as wide as its group's own margin" {
  items = [card(0, 0), card(280, 0)]
  expect_span(pieces(items, [group([0, 1], 24.0)])[0], 180.0, 18.0, 42.0)

  thin = pieces(items, [group([0, 1], 6.0)])[0]
  expect_span(thin, 180.0, 27.0, 33.0)
  expect_span(thin, 40.0, -6.0, 66.0)
}

test "a group that gives no margin has the board's" {
  drawn = pieces([card(0, 0), card(600, 0)], [group([0], 30.0), group([1])])
  expect_span(drawn[0], 40.0, -30.0, 90.0)
  expect_span(drawn[1], 640.0, -12.0, 72.0)
}

test "a wide margin comes nearer beside an outsider" {
  piece = pieces([card(0, 0), card(100, 0)], [group([0], 36.0)])[0]
  [left, right] = lines_at([piece.edge], 30.0) else panic("the edge crosses the line twice")
  expect left.is_near(-36.0, 0.2) and 80.0 < right < 100.0
  expect place_of(card(100, 0), piece) == :outside
}

test "giving the board's margin changes nothing" {
  cards = List.filled_by(48, i => card(100 * (i % 8), 80 * (i / 8)))
  groups = [group([20, 30, 35, 42]), group([16, 17, 18, 31])]
  expect pieces(cards, groups.map(each => Group { ..each, margin: 12.0 })) == pieces(cards, groups)
}

// The joint is between a tall card's right side and the top of its route, which may lean a little.
test "a joint's radius is the board's margin, whatever the group's" {
  own = each(6.0, 9.0, 24.0, 48.0)
  piece = pieces([rect(0, -200, 80, 400), rect(600, 0, 0, 0)], [group([0, 1], own)])[0]
  x = 80.0 + own + 12.0
  center = Point { x, y: lines_at(flipped_rings([piece.edge]), x)[0] - 12.0 }
  for degrees in 0..=90 by 15 {
    angle = F64(degrees).to_radians()
    on_arc = Point { x: center.x - 12.0 * angle.cos(), y: center.y + 12.0 * angle.sin() }
    expect distance_to(piece.edge, on_arc) < 0.2
  }
}
