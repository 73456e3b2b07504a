// The names of groups inside groups. The margin is 12 unless a test says otherwise.
import outlines { Group, Options, Outline, Piece, Rect }
import random
import ./support/boards { card, rect, with_random_margins, with_random_parents }
import ./support/expecting { draw_whole }
import ./support/geometry { gap, place_of, sides }
import ./support/grids { Grid }
import ./support/judge { all_members, draw_and_judge_groups }

// A parent that lists nothing, and then its child.
fn parent_and_child(
  take members: List<Int>,
  width: F64? = none,
  height: F64? = none,
) -> List<Group> {
  [Group { members: [] }, Group { members, label_width: width, label_height: height, parent: 0 }]
}

test "a child's name is inside its parent, and the parent's is outside" {
  drawn = draw_whole([card(0, 0), card(280, 0)], parent_and_child([0, 1]))
  expect place_of(drawn[1].label.box, drawn[0], slack: 4.0) == :inside
  expect drawn.all(piece => place_of(piece.label.box, piece) == :outside)
}

test "each of three generations has its name inside the next, and no names overlap" {
  drawn = draw_whole([card(0, 0)], parent_and_child([]) + [Group { members: [0], parent: 1 }])
  for i in 1..3 {
    expect place_of(drawn[i].label.box, drawn[i - 1]) == :inside
    expect drawn[..i].all(outer => gap(outer.label.box, drawn[i].label.box) > 0.0)
  }

  // The grandparent's line is a spacing outside the parent's around a name too.
  expect place_of(drawn[2].label.box, drawn[0], slack: 7.0) == :inside
}

test "a child's name moves away from an outsider, to where its parent has room" {
  items = [card(0, 0), card(0, -80)]
  drawn = draw_whole(items, parent_and_child([0], 90.0, 16.0))
  expect place_of(drawn[1].label.box, drawn[0]) == :inside
  expect items.all(item => gap(item, drawn[1].label.box) > 0.0)
}

// The judge checks that the name's spot is on its edge, and that all the neighbors are outside.
test "a child's name with no room lies across its parent's line" {
  items = Grid { columns: 3, rows: 3 }.cards()
  drawn = draw_whole(items, parent_and_child([4], 90.0, 16.0))
  expect place_of(drawn[1].label.box, drawn[0]) != :inside
}

// The parent's own members are in the way of the tall name, but for a window that's 49 wide.
test "a child's name finds the one narrow stretch of edge that has room" {
  left = each(5..25) * 3
  items = [
    rect(0, 0, 200, 40),
    rect(-99, -70, 99 + left, 10),
    rect(left + 49, -70, 250, 10),
    rect(-99, 100, 500, 10),
  ]

  groups = [Group { members: [1, 2, 3] }, Group { members: [0], label_height: 240.0, parent: 0 }]
  drawn = draw_and_judge_groups(items, groups, 12.0, Options {})
  name = drawn[1].pieces[0].label.box
  expect items.all(item => gap(item, name) > 0.0) and place_of(name, drawn[0].pieces[0]) == :inside
}

test "a child's name keeps off the line of another family's parent, which is traced later" {
  items = [card(0, 0), rect(-300, -27, 0, 0), rect(400, -27, 0, 0)]
  groups = parent_and_child([0]) + [Group { members: [1] }, Group { members: [2], parent: 2 }]
  drawn = draw_whole(items, groups)
  expect place_of(drawn[1].label.box, drawn[0]) == :inside
  expect drawn.all(piece => place_of(drawn[1].label.box, piece) != :across)
}

test "no parent swells across the name of another's child" {
  groups = parent_and_child([0], 120.0)
    + [Group { members: [] }, Group { members: [1], label_width: 120.0, parent: 2 }]
  drawn = draw_whole([card(0, 0), card(124, 0)], groups)
  for named in drawn {
    expect drawn.all(piece => place_of(named.label.box, piece) != :across)
  }
}

fn distance_between(a: Rect, b: Rect) -> F64 {
  across = max(max(a.x - b.x - b.width, b.x - a.x - a.width), 0.0)
  across.hypot(max(max(a.y - b.y - b.height, b.y - a.y - a.height), 0.0))
}

// The boxes that a piece's name could have, at `count` spots along each side. A box stands squarely
// on a side that's nearly level or upright, and otherwise on its corner.
fn possible_boxes(piece: Piece, margin: F64, count: Int) -> List<Rect> {
  Rect { width, height, .. } = piece.label.box
  sides(piece.edge).flat_map(side => {
    (dx, dy) = (side.b.x - side.a.x, side.b.y - side.a.y)
    (out_x, out_y) = (dy / dx.hypot(dy), -dx / dx.hypot(dy))
    List.filled_by(count, i => {
      along = (F64(i) + 0.5) / F64(count)
      x = side.a.x
        + along * dx
        + out_x * margin / 4.0
        + ((4.0 * out_x).clamp(-1.0, 1.0) - 1.0) * width / 2.0
      y = side.a.y
        + along * dy
        + out_y * margin / 4.0
        + ((4.0 * out_y).clamp(-1.0, 1.0) - 1.0) * height / 2.0
      Rect { x, y, width, height }
    })
  })
}

// Expects each child's name to be inside its parent, unless it has no room.
fn expect_names_inside(items: [Rect], groups: [Group], drawn: [Outline], margin: F64) {
  names = drawn.flat_map(outline => outline.pieces.map(piece => piece.label.box))
  for i, child in groups {
    parent = child.parent else continue
    members = all_members(groups, parent)
    outsiders = List.filled_by(items.size, id => id).filter(id => not members.has(id))
    for piece in drawn[i].pieces {
      taken = names.filter(name => name != piece.label.box) + items
      is_inside = drawn[parent].pieces.any(outer => place_of(piece.label.box, outer) == :inside)
      if is_inside and items.all(item => gap(item, piece.label.box) > 0.0) { continue }
      expect not possible_boxes(piece, margin, 5).any(box => {
        taken.all(other => gap(box, other) > 0.0)
          and outsiders.all(id => distance_between(box, items[id]) >= 3.0 * margin)
          and place_of(box, piece) == :outside
      })
    }
  }
}

fn judge_random_names(seed: u64, has_margins: Bool) {
  var rng = random.new(seed)
  items = List.filled_by(1 + rng.below(16), _ => {
    rect(rng.below(240), rng.below(180), rng.below(60), rng.below(40))
  })

  sizes: List<F64?> = [none, none, 0.0, 16.0, 90.0]
  unrelated = List.filled_by(2 + rng.below(3), _ => Group {
    members: List.filled_by(rng.below(4), _ => rng.below(items.size)),
    label_width: sizes[rng.below(5)],
    label_height: sizes[rng.below(4)],
  })

  spacings: List<F64?> = [none, none, 0.0, 20.0]
  options = Options { resolution: [2.0, 2.0, 5.0][rng.below(3)], spacing: spacings[rng.below(4)] }
  var groups = with_random_parents(edit rng, unrelated)
  margin = [6.0, 12.0][rng.below(2)]
  if has_margins { groups = with_random_margins(edit rng, groups, margin) }
  drawn = draw_and_judge_groups(items, groups, margin, options)
  expect_names_inside(items, groups, drawn, margin)

  for i, child in groups {
    parent = child.parent else continue
    for outer in drawn[parent].pieces {
      for piece in drawn[i].pieces {
        expect place_of(outer.label.box, outer) == :outside
          and gap(outer.label.box, piece.label.box) > 0.0
      }
    }
  }
}

test "on any board, a parent holds a child's name that has room, and not its own" (seed: u64) {
  set_time_limit(120s)
  judge_random_names(seed, has_margins: false)
}

test "names go by the board's margin when groups have margins of their own" (seed: u64) {
  set_time_limit(120s)
  judge_random_names(seed, has_margins: true)
}

test "a name is inside the parent when the steps dwarf the margin" {
  groups = parent_and_child([0], each(0.0, 90.0), 16.0)
  drawn = draw_and_judge_groups([card(3, 7)], groups, 1.0, Options { resolution: each(5.0, 50.0) })
  expect place_of(drawn[1].pieces[0].label.box, drawn[0].pieces[0]) == :inside
}
