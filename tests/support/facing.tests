// Boards on which groups share two items that face each other across a gap. Keeping a margin there
// (rule 14) can hide a line (rule 6), so the tests of each rule check the other too.
import outlines { Group, Rect }
import random
import ./boards { card, group, rect }
import ./expecting { draw_apart }
import ./measuring { clearance }

// Items 0 and 1 are tall and face each other, and the second may have a pin in it. Cards 2 and 3
// are far behind the first, and 4 and 5 are far behind the second.
pub fn expect_apart_across_gap(edit rng: random.Rng, gap: Int, groups: [Group]) {
  facing: List<Rect> = [rect(0, 0, 80, 200), rect(80 + gap, rng.below(2) * rng.below(200), 80, 200)]
  items = facing
    + [-500, -700, 800, 1000].map(x => card(x, 0))
    + List.filled(rng.below(2), rect(82 + gap, 200, 0, 0))

  for i, outline in draw_apart(items, groups) {
    if groups[i].members.has(0) and groups[i].members.has(1) {
      least = (groups[i].margin else 12.0) - 0.2
      expect facing.all(item => clearance(item, outline.pieces[0].edge) >= least)
    }
  }
}

// Groups that have either of those two items or both. One with far cards is an outer group.
pub fn any_sharers(edit rng: random.Rng, margins: [F64?]) -> List<Group> {
  choices: List<List<Int>> = [[0], [1], [0, 1], [0, 2, 3], [0, 2, 3], [1, 4, 5], [0, 1, 2, 3]]
  margins.map(own => group(choices[rng.below(7)], margin: own))
}
