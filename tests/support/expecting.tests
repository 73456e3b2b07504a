// What many tests expect of a drawing, beyond what the judge does.
import outlines { Group, Options, Outline, Piece, Point, Rect }
import ./boards { plain_groups }
import ./geometry { is_untangled, rings }
import ./hiding { hidden_spot }
import ./judge { draw_and_judge_groups }
import ./measuring { lines_down }

// Draws and judges some groups, and expects no child's line to touch its parent's.
pub fn draw_untouching(
  items: [Rect],
  groups: [Group],
  margin: F64 = 12.0,
  resolution: F64 = 2.0,
) -> List<Outline> {
  drawn = draw_and_judge_groups(items, groups, margin, Options { resolution })
  for i, child in groups {
    if child.parent is some(parent) { expect is_untangled(rings(drawn[i]) + rings(drawn[parent])) }
  }

  drawn
}

// The same, and each group has to be one piece that encloses nothing. Returns those pieces.
pub fn draw_whole(
  items: [Rect],
  groups: [Group],
  margin: F64 = 12.0,
  resolution: F64 = 2.0,
) -> List<Piece> {
  draw_untouching(items, groups, margin, resolution).map(outline => {
    expect outline.pieces.size == 1 and outline.enclosed.is_empty()
    outline.pieces[0]
  })
}

// The same, but it returns each group's rings.
pub fn rings_of_groups(
  cards: [Rect],
  groups: [Group],
  margin: F64 = 12.0,
  resolution: F64 = 2.0,
) -> List<List<List<Point>>> {
  draw_whole(cards, groups, margin, resolution).map(piece => piece.holes + [piece.edge])
}

// The same, for groups that give nothing but their members.
pub fn rings_of(
  cards: [Rect],
  groups: [List<Int>],
  margin: F64 = 12.0,
  resolution: F64 = 2.0,
) -> List<List<List<Point>>> {
  rings_of_groups(cards, plain_groups(groups), margin, resolution)
}

// Expects an edge to cross the upright line at `x` just twice, at `top` and `bottom`.
pub fn expect_span(edge: List<Point>, x: F64, top: F64, bottom: F64) {
  lines = lines_down([edge], x)
  expect lines.size == 2 and lines[0].is_near(top, 0.2) and lines[1].is_near(bottom, 0.2)
}

// Draws groups that each have to be one piece, and expects no line to be hidden.
pub fn draw_apart(items: [Rect], groups: [Group]) -> List<Outline> {
  drawn = draw_and_judge_groups(items, groups, 12.0, Options {})
  for i, outline in drawn {
    expect outline.pieces.size == 1
    for other in drawn[..i] {
      for ring in rings(outline) { expect hidden_spot(ring, rings(other)) is none }
    }
  }

  drawn
}
