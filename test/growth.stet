// Checks that the time to draw grows no faster than README.md says. Each check compares two times
// on this machine, and has three tries, so that a busy moment doesn't fail it.
import outlines { Group, Options, Rect }
import random

data Drawing { items: List<Rect>, groups: List<Group>, margin: F64 = 12.0 }

fn rect(x: Int, y: Int, width: Int, height: Int) -> Rect {
  Rect { x: F64(x), y: F64(y), width: F64(width), height: F64(height) }
}

fn Drawing.seconds(self) -> F64 {
  start = Clock.monotonic()
  _ = outlines.draw(@items, @groups, @margin, Options { resolution: 2.0 })
  (Clock.monotonic() - start).float_seconds()
}

// Whether a whole takes under three times as long as the time that its parts lead one to expect.
fn is_in_proportion(
  name: Str,
  whole: Drawing,
  expected_seconds: fn() -> F64 fails outlines.Problem,
) -> Bool {
  for _ in 0..3 {
    ratio = whole.seconds() / expected_seconds()
    Console.print("{name}: {ratio.to_fixed(1)} times as long as expected")
    if ratio < 3.0 { return true }
  }

  false
}

// Copies of a small drawing, side by side, each with groups of its own.
fn Drawing.repeated(self, count: Int) -> Drawing {
  var items = List<Rect>(), groups = List<Group>()
  for i in 0..count {
    groups.extend(@groups.map(group => Group { members: group.members.map(id => items.size + id) }))
    items.extend(@items.map(item => Rect { ..item, x: item.x + 500.0 * F64(i) }))
  }

  Drawing { ..self, items, groups }
}

// Items that are far from every group should only cost the time that it takes to index them.
fn ignores_distant_items(name: Str, small: Drawing, copies: Int) -> Bool {
  near = small.repeated(copies)
  distant = List.filled_by(100_000, i => rect(i % 300 * 80, 9000 + i / 300 * 60, 60, 40))
  far = Drawing { items: distant, groups: [] }
  whole = Drawing { ..near, items: near.items + distant }
  is_in_proportion(name, whole, () => near.seconds() + far.seconds())
}

// A small drawing for each way that a group can need to look at its surroundings.
fn small_drawings() -> List<(Text, Drawing, Int)> {
  (one, two) = (Group { members: [0] }, Group { members: [0, 1] })
  pair: List<Rect> = [rect(0, 0, 10, 10), rect(60, 0, 10, 10)]
  yard: List<Rect> = [
    rect(-20, -20, 50, 2),
    rect(-20, 28, 50, 2),
    rect(-20, -20, 2, 50),
    rect(28, -20, 2, 50),
  ]
  [
    ("lone pins", Drawing { items: [rect(0, 0, 0, 0)], groups: [one] }, 4000),
    ("shared routes", Drawing { items: pair, groups: [two, two] }, 500),
    ("holes", Drawing { items: pair + yard, groups: [Group { members: [2, 3, 4, 5] }] }, 1000),
    ("walled-in members", Drawing { items: pair + yard, groups: [two] }, 40),
    ("detours", Drawing { items: pair + [rect(33, -150, 4, 300)], groups: [two] }, 40),
  ]
}

// An outline that's sixteen times as long should take sixteen times as long, and up to half as much
// again now that it doesn't fit in the processor's caches.
fn grows_with_length(name: Str, of_length: fn(Int) -> Drawing, short: Int) -> Bool {
  part = of_length(short)
  is_in_proportion(name, of_length(16 * short), () => 24.0 * part.seconds())
}

// Two cards that are some number of strides apart.
fn link(across: Int, down: Int, strides: Int, margin: F64) -> Drawing {
  items: List<Rect> = [rect(0, 0, 9, 9), rect(across * strides, down * strides, 9, 9)]
  Drawing { items, groups: [Group { members: [0, 1] }], margin }
}

// One group of cards in a row, whose outline has a notch between each two.
fn row(count: Int) -> Drawing {
  items = List.filled_by(count, i => rect(16 * i, 0, 8, 8))
  Drawing { items, groups: [Group { members: List.filled_by(count, id => id) }], margin: 4.0 }
}

// The same groups with no parents, each listing its descendants' members.
fn Drawing.spelled_out(self) -> Drawing {
  var groups = @groups.map(group => Group { ..group, parent: none })
  for group in @groups.filter(group => not group.members.is_empty()) {
    var next = group.parent
    while next is some(ancestor) {
      groups[ancestor].members.extend(group.members)
      next = @groups[ancestor].parent
    }
  }

  Drawing { ..self, groups }
}

// Groups in which each but the first has an earlier parent, and each parent has `fan` children. The
// ones with no children have `size` members each, from all over a grid of 225 cards.
fn family(count: Int, fan: Int, size: Int) -> Drawing {
  var rng = random.new(1)
  groups = List.filled_by(count, i => Group {
    members: List.filled_by(if i * fan + 1 < count { 0 } else { size }, _ => rng.below(225)),
    parent: if i == 0 { none } else { (i - 1) / fan },
  })

  Drawing { items: List.filled_by(225, i => rect(i % 15 * 90, i / 15 * 70, 60, 40)), groups }
}

// A family may take about twice as long as its groups would without parents. This fails at 2.4.
fn is_quick_enough(name: Str, nested: Drawing) -> Bool {
  plain = nested.spelled_out()
  is_in_proportion(name, nested, () => 0.8 * plain.seconds())
}

fn main() -> u8 {
  var has_passed = grows_with_length("a row of cards", count => row(count), 1000)
  for (count, fan, size) in [(11, 10, 8), (13, 3, 6), (6, 1, 12), (100_000, 1, 0)] {
    name = "a family of {count}, with {fan} to a parent"
    if not is_quick_enough(name, family(count, fan, size)) { has_passed = false }
  }

  for (across, down) in [(2, 0), (2, 1), (2, 2), (1, 3)] {
    for margin in [0.5, 2.0] {
      name = "a route of slope {down}/{across} and margin {margin}"
      if not grows_with_length(name, strides => link(across, down, strides, margin), 10_000) {
        has_passed = false
      }
    }
  }

  for (name, small, copies) in small_drawings() {
    if not ignores_distant_items(name, small, copies) { has_passed = false }
  }

  if has_passed { 0 } else { 1 }
}
