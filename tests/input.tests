// What's refused, and odd input that isn't.
import outlines { Group, Options, Problem, Rect, UnknownMember, draw }
import ./support/boards { group, rect }
import ./support/judge { draw_and_judge }

const square = Rect { x: 0.0, y: 0.0, width: 10.0, height: 10.0 }

test "a margin and a resolution must be positive numbers" {
  bad = each(0.0, -1.0, F64.nan(), F64.infinity(), 1e-300, 1e300)
  expect draw([square], [], bad) fails :bad_margin
  expect draw([square], [], 5.0, Options { resolution: bad }) fails :bad_resolution
}

test "a spacing can be 0, but no less" {
  expect draw([square], [], 5.0, Options { spacing: 0.0 }).is_empty()
  bad = each(-1.0, F64.nan(), F64.infinity())
  expect draw([square], [], 5.0, Options { spacing: bad }) fails :bad_spacing
}

test "a bad item is named" {
  bad = each(
    Rect { ..square, width: -1.0 },
    Rect { ..square, height: F64.nan() },
    Rect { ..square, x: F64.infinity() },
  )
  expect draw([square, bad], [], 5.0) fails :bad_item(1)
  expect draw([Rect { ..square, x: 1.7e308, width: 1.7e308 }], [], 6.0) fails :item_too_far(0)
  expect draw([Rect { ..square, y: -1.1e9 }], [], 6.0) fails :item_too_far(0)
}

test "a member that doesn't exist is named" {
  member = each(-1, 1)
  _ = draw([square], [Group { members: [0] }, Group { members: [0, member] }], 5.0) catch problem {
    expect "{problem}" == "group 1 names item {member}, which doesn't exist"
    return
  }

  panic("it was accepted")
}

test "a bad label size is named" {
  bad = each(-1.0, F64.nan(), F64.infinity())
  good = Group { members: [0], label_width: 0.0, label_height: 0.0 }
  expect draw([square], [good, Group { ..good, label_width: bad }], 5.0) fails :bad_label_size(1)
  expect draw([square], [Group { ..good, label_height: bad }], 5.0) fails :bad_label_size(0)
}

fn with_margins(margins: [F64?]) -> List<Group> {
  [Group { members: [0] }] + margins.map(margin => Group { members: [], margin })
}

test "a group's margin may be half or four times the board's" {
  (board, share) = (each(12.0, 0.1, 1e-100, 1e100), each(0.5, 4.0))
  drawn = draw([rect(0, 0, 0, 0)], with_margins([board * share, board * share]), board)
  expect drawn.map(outline => outline.pieces.size) == [1, 0, 0]
}

test "the earliest group with any other margin is named, though it has no members" {
  bad = each(5.9, 48.1, 0.0, -12.0, F64.infinity(), F64.nan())
  expect draw([square], with_margins([bad, bad]), 12.0) fails :bad_group_margin(1)
  expect draw([square], with_margins([6.0, none, bad, 1.0]), 12.0) fails :bad_group_margin(3)
  expect draw([square], [Group { members: [0], margin: bad }], 12.0) fails :bad_group_margin(0)
}

fn with_parents(parents: [Int?]) -> List<Group> {
  parents.map(parent => Group { members: [], parent })
}

test "a group whose parent doesn't exist is named" {
  parent = each(2, -1, Int.max_value(), Int.min_value())
  expect draw([square], with_parents([none, parent]), 5.0) fails :no_such_parent(1)
}

test "the earliest group that's on a loop is named" {
  expect draw([square], with_parents([0]), 5.0) fails :own_ancestor(0)
  expect draw([square], with_parents([2, 2, 1]), 5.0) fails :own_ancestor(1)

  // The first group leads to the later of two loops.
  expect draw([square], with_parents([4, 2, 1, 4, 3]), 5.0) fails :own_ancestor(1)
}

test "every way to give four groups parents is drawn, or refused for its earliest loop" {
  for code in 0..625 {
    parents = [1, 5, 25, 125].map(place => Size.of(code / place % 5 - 1).map(size => Int(size)))
    looped = [0, 1, 2, 3].first_where(group => {
      var next = parents[group]
      for _ in 0..4 {
        if next is some(other) and other != group { next = parents[other] }
      }

      next == group
    })

    groups = with_parents(parents)
    if looped is some(group) {
      expect draw([], groups, 5.0) fails :own_ancestor(named) and named == group
    } else {
      expect draw([], groups, 5.0).size == 4
    }
  }
}

test "when several things are wrong, they're named in a fixed order" {
  var items: List<Rect> = [Rect { ..square, width: -1.0 }]
  var groups: List<Group> = [
    group([], margin: 1.0),
    group([], parent: 1),
    group([], parent: 9),
    group([7]),
    Group { members: [], label_width: -1.0 },
  ]

  options = Options { resolution: 0.0, spacing: -1.0 }
  expect draw(items, groups, 0.0, options) fails :bad_margin
  expect draw(items, groups, 12.0, options) fails :bad_resolution
  expect draw(items, groups, 12.0, Options { spacing: -1.0 }) fails :bad_spacing
  expect draw(items, groups, 12.0) fails :bad_item(0)
  items[0] = square
  expect draw(items, groups, 12.0) fails :bad_label_size(4)
  groups[4].label_width = none
  expect draw(items, groups, 12.0) fails :no_such_item(UnknownMember { group: 3, member: 7 })
  groups[3].members = [0]
  expect draw(items, groups, 12.0) fails :no_such_parent(2)
  groups[2].parent = none
  expect draw(items, groups, 12.0) fails :own_ancestor(1)
  groups[1].parent = none
  expect draw(items, groups, 12.0) fails :bad_group_margin(0)
  groups[0].margin = none
  expect draw(items, groups, 12.0).size == 5
}

test "a chain of 100,000 groups with no members has no pieces" {
  set_time_limit(120s)
  (count, to_parent) = (100_000, each(1, -1))
  parents =
    List<Int?>.filled_by(count, i => if 0 <= i + to_parent < count { i + to_parent } else { none })
  drawn = draw([square], with_parents(parents), 12.0)
  expect drawn.size == count and drawn.all(outline => outline.pieces.is_empty())
}

test "nothing to draw is no problem" {
  expect draw([], [], 5.0).is_empty()
  expect draw([square], [Group { members: [] }], 5.0)[0].pieces.is_empty()
}

test "the rules hold at the edge of the allowed range" {
  far = each(999_999_900, -999_999_990)
  items = [rect(far, far, 10, 10), rect(far + 12, far, 5, 30), rect(far + 30, far + 5, 0, 0)]
  expect draw_and_judge(items, [[0, 2]], 6.0, 1.0)[0].enclosed.is_empty()
}

test "the rules hold when the resolution dwarfs the margin and the items" {
  items = [rect(0, 0, 10, 10), rect(20, 0, 10, 10), rect(900, 900, 5, 5), rect(400, 400, 5, 5)]
  _ = draw_and_judge(items, [[0, 2], [0]], 1e-3, each(100.0, 1e6))
}

test "each problem has a message that says where it is" {
  expect "{Problem.bad_margin}" == "the margin must be from 1e-100 to 1e100"
  expect "{Problem.bad_resolution}".starts_with("the resolution must be ")
  expect "{Problem.bad_spacing}".starts_with("the spacing must be ")
  expect "{Problem.bad_item(3)}".starts_with("item 3 has a negative size")
  expect "{Problem.item_too_far(4)}".starts_with("item 4 is over a billion steps")
  expect "{Problem.bad_label_size(5)}".starts_with("group 5's label must be ")
  expect "{Problem.no_such_parent(6)}" == "group 6 names a parent that doesn't exist"
  expect "{Problem.own_ancestor(7)}" == "group 7 is its own ancestor"
  expect "{Problem.bad_group_margin(8)}"
    == "group 8's margin must be from half to four times the board's"
}
