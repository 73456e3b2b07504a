// Rule 15: giving a group the board's margin is exactly the same as giving it none.
import outlines { Group, Options, draw }
import random
import ./support/boards { group, random_cards, with_random_parents }
import ./support/expecting { draw_whole }
import ./support/grids { Grid }

test "giving the board's margin changes nothing" {
  cards = Grid { columns: 8, rows: 6 }.cards()
  groups = [group([20, 30, 35, 42]), group([16, 17, 18, 31])]
  expect draw_whole(cards, groups.map(each => Group { ..each, margin: 12.0 }))
    == draw_whole(cards, groups)
}

test "on any board, groups that give the board's margin are drawn as if they gave none" (
  seed: u64,
) {
  set_time_limit(120s)
  var rng = random.new(seed)
  items = random_cards(edit rng, 2 + rng.below(6), 200.0)
  unrelated = List.filled_by(3, _ => group(List.filled_by(2, _ => rng.below(items.size))))
  (groups, margin) = (with_random_parents(edit rng, unrelated), 1.0 + 15.0 * rng.float())
  options = Options { resolution: 2.0 + 2.0 * rng.float() }
  expect draw(items, groups.map(each => Group { ..each, margin }), margin, options)
    == draw(items, groups, margin, options)
}
