// Rule 13: an outsider is never enclosed just to fit a child or a name. The margin is 12, so a step
// is 2.
import outlines { Options, Rect }
import random
import ./support/boards { card, group, with_random_margins }
import ./support/geometry { gap }
import ./support/judge { draw_and_judge_groups }

test "a hole is kept for a pin that shares its nodes with a card" {
  pin = Rect { x: 340.0, y: 63.9, width: 0.0, height: 0.0 }
  items = [card(0, 400), card(600, 400), Rect { ..card(300, 0), y: 0.1 }, pin]
  groups = [group([]), group([0, 1], parent: 0), group([1, 2], parent: 0), group([0, 2], parent: 0)]
  parent = draw_and_judge_groups(items, groups, 12.0, Options {})[0]
  expect parent.enclosed.is_empty() and parent.pieces[0].holes.size == 1
}

// The least box around a card whose sides are on the grid's lines.
fn on_grid(item: Rect) -> Rect {
  (x, y) = (2.0 * (item.x / 2.0).floor(), 2.0 * (item.y / 2.0).floor())
  width = 2.0 * ((item.x + item.width) / 2.0).ceil() - x
  Rect { x, y, width, height: 2.0 * ((item.y + item.height) / 2.0).ceil() - y }
}

// A line stays a fiftieth of a step from a member's nodes, and may move by a hundredth more.
fn judge_family_among_crumbs(seed: u64, has_margins: Bool) {
  var rng = random.new(seed)
  cards = List.filled_by(4, i => Rect {
    ..card(0, 0),
    x: F64(i % 2 * 170) + 60.0 * rng.float(),
    y: F64(i / 2 * 150) + 60.0 * rng.float(),
  })

  crumbs = List.filled_by(12, i => {
    (near, size, away) = (cards[i % 4], F64(rng.below(3)) * 5.0 * rng.float(), 4.0 * rng.float())
    (x, y) = match rng.below(4) {
      0 => (-away - size, 60.0 * rng.float())
      1 => (80.0 + away, 60.0 * rng.float())
      2 => (80.0 * rng.float(), -away - size)
      else => (80.0 * rng.float(), 60.0 + away)
    }

    Rect { x: near.x + x, y: near.y + y, width: size, height: size }
  })

  var groups = [group([rng.below(4)])]
    + List.filled_by(3, i => group([rng.below(4), rng.below(4)], parent: rng.below(i + 1)))
  if has_margins { groups = with_random_margins(edit rng, groups, 12.0) }
  for outline in draw_and_judge_groups(cards + crumbs, groups, 12.0, Options {}) {
    for id in outline.enclosed {
      expect cards.any(member => gap(on_grid(member), crumbs[id - 4]) < 0.07)
    }
  }
}

test "a family only encloses an outsider that reaches a member's nodes" (seed: u64) {
  set_time_limit(120s)
  judge_family_among_crumbs(seed, has_margins: false)
}

test "with any margins, a family only encloses an outsider that reaches a member's nodes" (
  seed: u64,
) {
  set_time_limit(120s)
  judge_family_among_crumbs(seed, has_margins: true)
}
