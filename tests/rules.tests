// The rules, on boards that are made at random.
import outlines { Rect }
import random
import ./judge { draw_and_judge }

// Coordinates are in quarters, so that sides often touch each other and the grid's lines. Among the
// cards are points, lines and long walls.
fn random_item(edit rng: random.Rng, board_size: Int) -> Rect {
  (width, height) = match rng.below(8) {
    0 => (0, 0)
    1 => (rng.below(4 * board_size), rng.below(3))
    2 => (rng.below(3), rng.below(4 * board_size))
    else => (rng.below(48), rng.below(48))
  }

  Rect {
    x: F64(rng.below(4 * board_size) - 2 * board_size - width / 2) / 4.0,
    y: F64(rng.below(4 * board_size) - 2 * board_size - height / 2) / 4.0,
    width: F64(width) / 4.0,
    height: F64(height) / 4.0,
  }
}

fn random_groups(edit rng: random.Rng, item_count: Int) -> List<List<Int>> {
  List.filled_by(1 + rng.below(3), _ => List.filled_by(rng.below(7), _ => rng.below(item_count)))
}

test "any board keeps the rules" (seed: u64) {
  set_time_limit(120s)
  var rng = random.new(seed)
  board_size = [20, 40, 70][rng.below(3)]
  items = List.filled_by(1 + rng.below(24), _ => random_item(edit rng, board_size))
  margin = [0.1, 2.0, 3.3, 6.0][rng.below(4)]
  resolution = [1.0, 1.0, 2.0, 3.0][rng.below(4)]
  _ = draw_and_judge(items, random_groups(edit rng, items.size), margin, resolution)
}
