// Groups inside groups. The margin is 12, so a step is 2 and the spacing is 4, unless a test says
// otherwise.
import outlines { Group, Options, Outline, Rect, draw }
import ./judge { draw_and_judge_groups, place_of, rect }

fn card(x: Int, y: Int) -> Rect { rect(x, y, 80, 60) }

fn group(take members: List<Int>, parent: Int? = none) -> Group { Group { members, parent } }

fn judged(items: [Rect], groups: [Group]) -> List<Outline> {
  draw_and_judge_groups(items, groups, 12.0, Options {})
}

test "a parent has the members of all its descendants, and listing one again changes nothing" {
  items = [card(0, 0), card(200, 0), card(400, 0), card(200, 200)]
  drawn = judged(items, [group([0], 2), group([3]), group([1], 1), group([2], 1)])
  expect drawn.map(outline => outline.pieces[0].members) == [[0], [0, 1, 2, 3], [0, 1], [2]]
  expect drawn == judged(items, [group([0], 2), group([2, 3, 0]), group([1, 0], 1), group([2], 1)])
}

test "a parent's other members are outsiders to its child" {
  items = [card(0, 0), card(200, 0), card(400, 0)]
  drawn = judged(items, [group([1]), group([0, 2], 0)])
  expect place_of(items[1], drawn[1].pieces[0]) == :outside
}

test "a child with no members has no pieces, and changes nothing" {
  items = [card(0, 0), card(200, 30), card(100, 200)]
  groups = [group([0, 1]), group([0, 1]), group([1, 2], 1)]
  drawn = draw(items, groups + [group([], each(0..3)), group([], 3)], 12.0)
  expect drawn[..3] == draw(items, groups, 12.0)
  expect drawn[3].pieces.is_empty() and drawn[4].pieces.is_empty()
}
