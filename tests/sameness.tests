// Ways of giving a board that make no difference to its drawing.
import outlines { Group, Options, Rect }
import random
import ./support/boards { plain_groups, random_groups, random_item, rect }

test "the unit of length makes no difference" {
  unit = each(2.0.powi(-330), 2.0.powi(320))
  items = [rect(0, 0, 30, 20), rect(120, 10, 30, 20), rect(60, 0, 20, 50)]
  scaled = items.map(r => Rect {
    x: r.x * unit,
    y: r.y * unit,
    width: r.width * unit,
    height: r.height * unit,
  })

  groups = [Group { members: [0, 1] }]
  expected = outlines.draw(items, groups, 6.0)[0].pieces[0].edge.map(p => (p.x * unit, p.y * unit))
  expect outlines.draw(scaled, groups, 6.0 * unit)[0].pieces[0].edge.map(p => (p.x, p.y))
    == expected
}

test "repeating members, or listing them in another order, changes nothing" (seed: u64) {
  set_time_limit(120s)
  var rng = random.new(seed)
  items = List.filled_by(1 + rng.below(16), _ => random_item(edit rng, 60))
  groups = random_groups(edit rng, items.size).map(members => Set.of(members).keys().sorted())

  // Repeats can make a small group's list the longest, which mustn't make it the outer one.
  jumbled = groups.map(members => {
    var listed = members.flat_map(member => List.filled(1 + rng.below(3), member))
    rng.shuffle(edit listed)
    Group { members: listed }
  })

  expect outlines.draw(items, jumbled, 6.0) == outlines.draw(items, plain_groups(groups), 6.0)
}

test "the defaults are the documented shares of the margin" (seed: u64) {
  set_time_limit(120s)
  var rng = random.new(seed)
  items = List.filled_by(1 + rng.below(8), _ => random_item(edit rng, 60))
  groups = plain_groups(random_groups(edit rng, items.size))
  spelled_out = groups.map(group => Group { ..group, label_width: 48.0, label_height: 12.0 })
  expect outlines.draw(items, groups, 12.0)
    == outlines.draw(items, spelled_out, 12.0, Options { resolution: 2.0, spacing: 4.0 })
}
