// Times the package on boards of several kinds.
import outlines { Group, Options, Rect }
import random

fn card(x: Int, y: Int) -> Rect { Rect { x: F64(x), y: F64(y), width: 60.0, height: 40.0 } }

// Cards on a square board with about 150 units for each across, some of which overlap.
fn scattered_cards(count: Int) -> List<Rect> {
  var rng = random.new(1)
  side = 150 * count.isqrt()
  List.filled_by(count, _ => card(rng.below(side), rng.below(side)))
}

// Cards in a square grid, with gaps of 20.
fn grid_of_cards(side: Int) -> List<Rect> {
  List.filled_by(side * side, i => card(i % side * 80, i / side * 60))
}

fn random_groups(count: Int, size: Int, item_count: Int) -> List<Group> {
  var rng = random.new(2)
  List.filled_by(count, _ => Group { members: List.filled_by(size, _ => rng.below(item_count)) })
}

// Shares some groups among new parents, which all have one parent in turn.
fn in_family(teams: [Group], parent_count: Int) -> List<Group> {
  List.filled_by(teams.size, i => Group { ..teams[i], parent: teams.size + i % parent_count })
    + List.filled(parent_count, Group { members: [], parent: teams.size + parent_count })
    + [Group { members: [] }]
}

fn time(name: Str, items: [Rect], groups: [Group], options: Options = Options {}) {
  start = Clock.monotonic()
  pieces = outlines.draw(items, groups, 12.0, options).flat_map(outline => outline.pieces)
  elapsed = (Clock.monotonic() - start).ms()
  Console.print(
    "{name}: {elapsed} ms, {pieces.size} pieces, {pieces.sum(piece => piece.edge.size)} points"
  )
}

fn main() {
  time("100 cards, 6 groups of 8", scattered_cards(100), random_groups(6, 8, 100))
  time("the same, 8 times finer", scattered_cards(100), random_groups(6, 8, 100), Options {
    resolution: 0.25,
  })

  time("1,000 cards, 20 groups of 20", scattered_cards(1000), random_groups(20, 20, 1000))
  time(
    "the same, in 4 parents and a grandparent",
    scattered_cards(1000),
    in_family(random_groups(20, 20, 1000), 4),
  )
  time("10,000 cards, 50 groups of 50", scattered_cards(10_000), random_groups(50, 50, 10_000))
  time("10,000 cards, one group of 5,000", scattered_cards(10_000), random_groups(1, 5000, 10_000))
  time("100 cards, 100 groups of 8", scattered_cards(100), random_groups(100, 8, 100))
  time("a grid of 100 cards, 6 groups of 8", grid_of_cards(10), random_groups(6, 8, 100))
  time("a grid of 900 cards, 20 groups of 20", grid_of_cards(30), random_groups(20, 20, 900))
  time(
    "2 cards, a million apart",
    [card(0, 0), card(800_000, 600_000)],
    [Group { members: [0, 1] }],
  )
  time(
    "a pile of 1,000 cards",
    List.filled_by(1000, i => card(i * 7 % 200, i * 13 % 190)),
    random_groups(3, 300, 1000),
  )
}
