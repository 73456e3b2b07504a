// Rule 12: no part of a child's outline is outside its parent's. The judge checks that on every
// board, and rule_01_to_05_any_board.tests gives it random families. These are the tight cases.
import outlines { Group, Options }
import random
import ./support/boards { card, group, rect, with_random_margins, with_random_parents }
import ./support/expecting { draw_untouching, draw_whole }
import ./support/geometry { rings }
import ./support/grids { Grid, tight_grid }
import ./support/judge { draw_and_judge_groups }
import ./support/measuring { lines_at }

test "on a grid, two children stay inside their parent without touching it" {
  cards = Grid { columns: 8, rows: 6 }.cards()
  groups = [
    group([20, 30, 35, 42]),
    group([16, 17, 18, 31], parent: 0),
    group([0, 11, 21, 37], parent: 0),
  ]
  expect draw_whole(cards, groups)[0].members == [0, 11, 16, 17, 18, 20, 21, 30, 31, 35, 37, 42]
}

fn judge_family_on_grid(seed: u64, has_margins: Bool) {
  var rng = random.new(seed)
  cards = tight_grid(edit rng).cards()
  unrelated = List.filled_by(2 + rng.below(3), _ => {
    group(List.filled_by(rng.below(5), _ => rng.below(cards.size)))
  })

  var groups = with_random_parents(edit rng, unrelated)
  margin = [0.1, 1.0, 3.0, 12.0, 12.0, 30.0][rng.below(6)]
  if has_margins { groups = with_random_margins(edit rng, groups, margin) }
  _ = draw_untouching(cards, groups, margin)
}

test "on any grid, with up to four groups, no child touches its parent" (seed: u64) {
  set_time_limit(120s)
  judge_family_on_grid(seed, has_margins: false)
}

test "on any grid, no child touches its parent when they have margins of their own" (seed: u64) {
  set_time_limit(120s)
  judge_family_on_grid(seed, has_margins: true)
}

// A thin route passes a card by so little that its line is within a step of the card's nodes.
test "a parent finds room between its child and an outsider that's under two steps away" {
  items = [rect(0, 0, 0, 0), rect(60, 0, 0, 0), rect(20, -90, 20, 87), rect(20, 3, 20, 87)]
  _ = draw_untouching(items, [group([0, 1], parent: 1), group([])], margin: 0.5)
}

test "sixty generations each surround the last" {
  set_time_limit(120s)
  groups = List.filled_by(60, i => Group {
    members: [i / 59],
    label_width: 0.0,
    label_height: 0.0,
    parent: if i == 0 { none } else { i - 1 },
  })

  _ = draw_and_judge_groups([card(0, 0), card(96, 0), card(0, 76)], groups, 4.0, Options {
    resolution: 2.0,
    spacing: 0.5,
  })
}

test "with no spacing, a parent's line is on its child's" {
  groups = [group([]), group([0, 1], parent: 0)]
  drawn = draw_and_judge_groups([card(0, 0), card(280, 0)], groups, 12.0, Options { spacing: 0.0 })
  expect lines_at(rings(drawn[0]), 50.0) == lines_at(rings(drawn[1]), 50.0)
}
