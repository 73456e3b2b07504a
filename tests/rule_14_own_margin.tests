// Rule 14: in the open, an outline is at least its group's own margin from each member. The board's
// margin is 12, so a step is 2 and the spacing is 4.
import outlines { Group, Options, Rect }
import random
import ./support/boards {
  card, group, random_cards, rect, with_any_margins, with_random_margins, with_random_parents,
}
import ./support/expecting { draw_apart, draw_whole }
import ./support/facing { any_sharers, expect_apart_across_gap }
import ./support/geometry { place_of, rings }
import ./support/judge { draw_and_judge, draw_and_judge_groups }
import ./support/measuring { clearance, lines_at, lines_down }

test "in the open, a member has its margin and no more" {
  item = rect(3, 5, 71, 40)
  piece = draw_and_judge([item], [[0]], 12.0, 2.0)[0].pieces[0]
  expect place_of(item, piece) == :inside and piece.edge.size < 60
  for point in piece.edge {
    across = max(max(item.x - point.x, point.x - item.x - item.width), 0.0)
    down = max(max(item.y - point.y, point.y - item.y - item.height), 0.0)
    expect across.hypot(down).is_near(12.0, 0.3)
  }
}

test "the thinnest margin is kept around a corner, wherever that is on the grid" {
  item = Rect { ..card(0, 0), x: F64(each(0..16)) / 8.0, y: F64(each(0..16)) / 8.0 }
  expect clearance(item, draw_whole([item], [group([0], margin: 6.0)])[0].edge) >= 5.8
}

test "on a coarse grid, the board's margin loses more around a corner than any other" {
  (own, least) = each((none, 10.75), (some(12.0), 10.75), (some(13.0), 12.4))
  edge = draw_whole([card(0, 0)], [group([0], margin: own)], resolution: 6.0)[0].edge
  expect clearance(card(0, 0), edge).is_near(least, 0.2)
}

test "groups with no outsiders each keep their own margin from every member" (seed: u64) {
  set_time_limit(120s)
  var rng = random.new(seed)
  items = random_cards(edit rng, 1 + rng.below(4), 250.0)
  plain = List.filled(1 + rng.below(3), group(List.filled_by(items.size, id => id)))
  groups = with_random_parents(edit rng, with_random_margins(edit rng, plain, 12.0))
  step = [2.0, 2.0, 1.0 + rng.float()][rng.below(3)]
  for i, outline in draw_and_judge_groups(items, groups, 12.0, Options { resolution: step }) {
    least = (groups[i].margin else 12.0) - step / 10.0
    expect items.all(item => clearance(item, outline.pieces[0].edge) >= least)
  }
}

test "a wide parent keeps its margin from a member that its child's route passes" {
  items = [card(-600, 0), card(600, 0), card(0, 10 * each(7..=20))]
    + List.filled_by(3, i => card(0, 600 + 100 * i))

  // The first group is no relative, and has the most members, so it's the outer one on their card.
  drawn =
    draw_whole(items, [group([2, 3, 4, 5]), group([2], margin: 48.0), group([0, 1], parent: 1)])
  expect clearance(items[2], drawn[1].edge) >= 47.8 and clearance(items[2], drawn[0].edge) >= 51.8
}

test "a parent only draws back from its child's route if both have the board's margin" {
  (own, y) = each((none, 60.7), (some(13.0), 57.0))
  items = [card(-600, 0), card(600, 0), card(0, 70), card(0, 600), card(0, 700), card(0, 800)]
  groups = [group([2], margin: own), group([0, 1], parent: 0)] + List.filled(3, group([2, 3, 4, 5]))
  parent = draw_and_judge_groups(items, groups, 12.0, Options { spacing: 12.0 })[0]
  expect lines_down(rings(parent), 40.0).last_where(line => line < 70.0) is some(above)
    and above.is_near(y, 0.2)
}

// A parent and a child that both have the board's margin may draw back, so that's left out.
test "a parent of all the other groups keeps its own margin from every member" (seed: u64) {
  set_time_limit(120s)
  var rng = random.new(seed)
  items = random_cards(edit rng, 3 + rng.below(4), 400.0)
  descendants = List.filled_by(1 + rng.below(3), i => {
    group(List.filled_by(2, _ => rng.below(items.size)), parent: rng.below(i + 1))
  })

  plain = [group(List.filled_by(items.size, id => id))] + descendants
  var groups = with_random_margins(edit rng, plain, 12.0)
  if groups[0].margin is none {
    for edit descendant in groups[1..] { descendant.margin = descendant.margin else 6.0 }
  }

  edge = draw_and_judge_groups(items, groups, 12.0, Options {})[0].pieces[0].edge
  expect items.all(item => clearance(item, edge) >= (groups[0].margin else 12.0) - 0.2)
}

test "a wide inner line doesn't draw back from a member that it merges with" {
  items = [rect(0, 0, 100, 200), rect(190, 150, 100, 300), rect(-400, 0, 30, 30)]
  groups = [Group { members: [0, 1], margin: 48.0 }, Group { members: [0, 2] }]
  edge = draw_and_judge_groups(items, groups, 12.0, Options {})[0].pieces[0].edge
  expect lines_at([edge], 90.0) is [_, right] and right.is_near(148.0, 0.2)
}

test "a line keeps its margin toward its other member, inside three groups that avoid it" {
  (x, own) = each((202, 48.0), (129, 12.0))
  items = [card(0, 0), card(x, 0), rect(-240, 0, 240, 60), card(-320, 0)]
  drawn = draw_apart(items, [group([0, 1, 2], margin: own)] + List.filled(3, group([0, 2, 3])))
  expect clearance(items[0], drawn[0].pieces[0].edge) >= own - 0.2
  expect drawn[1..].all(outer => clearance(items[0], outer.pieces[0].edge) >= own + 2.0)
}

test "a line keeps its margin toward its other member, inside a group that leaves the far side" {
  items = [card(0, 0), card(202, 0), card(-600, 0)]
  drawn = draw_apart(items, [group([0, 1], margin: 48.0), group([0, 2])])
  expect clearance(items[0], drawn[0].pieces[0].edge) >= 47.8
  expect clearance(items[0], drawn[1].pieces[0].edge) >= 50.0
}

test "a group keeps its margin between two of its members, whoever shares them" (seed: u64) {
  set_time_limit(120s)
  var rng = random.new(seed)
  margins =
    with_any_margins(edit rng, List.filled(2 + rng.below(5), group([]))).map(each => each.margin)
  own = margins[0] else 12.0
  groups = [group([0, 1], margin: own)] + any_sharers(edit rng, margins[1..])
  expect_apart_across_gap(edit rng, 24 + rng.below((4.0 * own).to_int_clamped()), groups)
}

test "a line keeps its margin though another group's route leaves the far side of its next member" {
  items = [rect(0, 20, 20, 20), card(each(5..=14) * 10, 0), card(-600, 0)]
  edge = draw_apart(items, [group([0, 1], margin: 48.0), group([0, 2])])[0].pieces[0].edge
  expect items[..2].all(item => clearance(item, edge) >= 47.8)
}

test "a line keeps its margin though a route that leads away from its next member has a slight bend" {
  facing: List<Rect> = [rect(0, 0, 80, 200), rect(110, each(95..=125), 80, 200)]
  items = facing + [-500, -700, 800, 1000].map(x => card(x, 0))
  groups = [
    group([0, 1], margin: 48.0),
    group([0, 2, 3]),
    group([0, 1]),
    group([0, 1]),
    group([1, 4, 5]),
    group([1, 4, 5]),
  ]
  edge = draw_apart(items, groups)[0].pieces[0].edge
  expect facing.all(item => clearance(item, edge) >= 47.8)
}

test "a wide line keeps its margin and stays apart, whether or not it closes the gap" {
  set_time_limit(120s)
  items = [
    card(0, 0),
    card(each(190..=240), 0),
    rect(0, 140, 280, 60),
    card(0, 400),
    card(200, 400),
  ]
  drawn = draw_apart(items, [group([0, 1, 2], margin: 48.0), group([0, 2, 3, 4])])
  expect clearance(items[0], drawn[0].pieces[0].edge) >= 47.8
}
