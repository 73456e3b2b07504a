// Lays out grids of cards. The random ones differ only in their ranges, which suit different rules.
import outlines { Point, Rect }
import random

// Cards in rows. `gap` is between columns, and between rows too unless `row_gap` is given.
pub data Grid {
  columns: Int = 4,
  rows: Int = 3,
  width: F64 = 80.0,
  height: F64 = 60.0,
  gap: F64 = 20.0,
  row_gap: F64? = none,
  origin: Point = Point { x: 0.0, y: 0.0 },
}

pub fn Grid.gap_down(self) -> F64 { @row_gap else @gap }

pub fn Grid.cards(self) -> List<Rect> {
  List.filled_by(@columns * @rows, i => Rect {
    x: @origin.x + F64(i % @columns) * (@width + @gap),
    y: @origin.y + F64(i / @columns) * (@height + @gap_down()),
    width: @width,
    height: @height,
  })
}

// The cards that are left once about `share` of the cells are emptied. The first and last stay.
pub fn Grid.cards_with_empty_cells(self, edit rng: random.Rng, share: F64) -> List<Rect> {
  cards = @cards()
  List
    .filled_by(cards.size, i => i)
    .filter(i => i == 0 or i == cards.size - 1 or rng.float() >= share)
    .map(i => cards[i])
}

// A length that's over `least` by up to one of `spreads`, so that small excesses are common too.
fn random_length(edit rng: random.Rng, least: F64, spreads: [F64]) -> F64 {
  least + spreads[rng.below(spreads.size)] * rng.float()
}

// For rules 8 and 9. Both gaps are the same, from eight steps of 2 up to `widest`. Lengths are
// often whole, so that sides lie on the lines of the package's own grid.
pub fn even_grid(edit rng: random.Rng, smallest_card: F64, widest: F64) -> Grid {
  largest_card = [30.0, 80.0, 200.0][rng.below(3)]
  Grid {
    columns: 2 + rng.below(5),
    rows: 2 + rng.below(4),
    width: (smallest_card + (largest_card - smallest_card) * rng.float()).round(),
    height: (smallest_card + (largest_card - smallest_card) * rng.float()).round(),
    gap: [16.0, 16.0 + F64(rng.below(9)), 16.0 + (widest - 16.0) * rng.float()][rng.below(3)],
    origin: Point { x: [0.0, 99.0 * rng.float()][rng.below(2)], y: -F64(rng.below(99)) },
  }
}

pub fn random_step(edit rng: random.Rng) -> F64 {
  [0.1, 0.5, 1.0, 3.0, 7.0, 0.3 + 6.0 * rng.float()][rng.below(6)]
}

// For rule 8 at any resolution. The two gaps are chosen separately, from eight steps up.
pub fn uneven_grid(edit rng: random.Rng, step: F64) -> Grid {
  gaps = List.filled_by(2, _ => step * random_length(edit rng, 8.0, [0.0, 4.0, 32.0, 117.0]))
  largest_card = step * [15.0, 40.0, 100.0][rng.below(3)]
  Grid {
    columns: 1 + rng.below(6),
    rows: 2 + rng.below(4),
    width: largest_card * rng.float(),
    height: largest_card * rng.float(),
    gap: gaps[0],
    row_gap: gaps[1],
    origin: Point { x: 99.0 * rng.float(), y: -99.0 * rng.float() },
  }
}

// For rule 11, which holds for any gaps that let a route through. Those are three steps of 2 or
// more.
pub fn passable_grid(edit rng: random.Rng) -> Grid {
  sizes = List.filled_by(2, _ => random_length(edit rng, 4.0, [36.0, 100.0, 240.0]))
  gaps = List.filled_by(2, _ => random_length(edit rng, 6.0, [14.0, 24.0, 54.0, 240.0]))
  row_gap = gaps[rng.below(2)]
  (columns, shift) = (3 + rng.below(6), 2.0 * rng.float())
  Grid {
    columns,
    rows: 3 + rng.below(5),
    width: sizes[0],
    height: sizes[1],
    gap: gaps[0],
    row_gap,
    origin: Point { x: shift, y: shift },
  }
}

// For rule 12, in little room. Cards are often tiny, and gaps are often just eight steps of 2.
pub fn tight_grid(edit rng: random.Rng) -> Grid {
  sizes = List.filled_by(2, _ => random_length(edit rng, 0.0, [10.0, 80.0]))
  gaps = List.filled_by(2, _ => random_length(edit rng, 16.0, [0.0, 4.0, 40.0]))
  (columns, shift) = (2 + rng.below(4), F64(rng.below(2)) * rng.float())
  Grid {
    columns,
    rows: 1 + rng.below(4),
    width: sizes[0],
    height: sizes[1],
    gap: gaps[0],
    row_gap: gaps[1],
    origin: Point { x: shift, y: shift },
  }
}

// Groups of a few cards each. They're alike, so that their routes often run together.
pub fn similar_groups(edit rng: random.Rng, grid: Grid, group_count: Int = 2) -> List<List<Int>> {
  count = grid.columns * grid.rows
  first = List.filled_by(2 + rng.below(2), _ => rng.below(count))
  moves = [0, 0, 1, -1, grid.columns, -grid.columns]
  [first] + List.filled_by(group_count - 1, _ => {
    first.map(member => (member + moves[rng.below(6)]).floor_mod(count))
  })
}
