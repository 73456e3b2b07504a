// The terms that the claims on `draw` use. Lengths are divided by `step` to measure them in steps.
part of outlines

spec fn is_drawable(items: [Rect], groups: [Group], margin: F64, options: Options) -> Bool {
  step = options.resolution else (margin / 6.0)
  1e-100 <= margin <= 1e100
    and 1e-9 <= step / margin <= 1e9
    and 0.0 <= (options.spacing else (margin / 3.0)) / step <= 1e9
    and (every item in items { is_usable(item, step) })
    and (every group in groups { has_usable_label(group, margin / step, step) })
    and has_usable_parents(groups)
    and (every group in groups { has_usable_margin(group, margin) })
    and every group in groups {
      every member in group.members { 0 <= member < items.size }
    }
}

// Whether every parent exists, and no group is its own ancestor.
spec fn has_usable_parents(groups: [Group]) -> Bool {
  parents = groups.map(group => group.parent)
  ancestry.are_in_range(parents)
    and every group in 0..groups.size { not ancestry.is_own_ancestor(parents, group) }
}

// The members that a group lists, and those of all its descendants.
spec fn members_of(groups: [Group], outer: Int) -> [Int] {
  claim every id: Int {
    result.has(id) == ancestry.is_listed_within(
      groups.map(group => group.members),
      groups.map(group => group.parent),
      outer,
      id,
    )
  }

  parents = groups.map(group => group.parent)
  range_list(0, groups.size)
    .filter(group => ancestry.is_within(parents, group, outer))
    .flat_map(group => groups[group].members)
}

spec fn is_usable(item: Rect, step: F64) -> Bool {
  Rect { x, y, width, height } = item
  x.is_finite()
    and y.is_finite()
    and width.is_finite()
    and height.is_finite()
    and width >= 0.0
    and height >= 0.0
    and (x / step).abs() <= 1e9
    and (y / step).abs() <= 1e9
    and ((x + width) / step).abs() <= 1e9
    and ((y + height) / step).abs() <= 1e9
}

spec fn has_usable_label(group: Group, margin_in_steps: F64, step: F64) -> Bool {
  width = if group.label_width is some(given) { given / step } else { 4.0 * margin_in_steps }
  height = if group.label_height is some(given) { given / step } else { margin_in_steps }
  0.0 <= width <= 1e9 and 0.0 <= height <= 1e9
}

spec fn has_usable_margin(group: Group, margin: F64) -> Bool {
  if group.margin is some(given) { margin / 2.0 <= given <= 4.0 * margin } else { true }
}

// Whether an item is an outsider that's within two steps of a member, both across and down.
spec fn is_too_close(items: [Rect], members: [Int], id: Int, step: F64) -> Bool {
  0 <= id < items.size and not members.has(id) and any member in members {
    0 <= member < items.size
      and is_within_reach(items[id], items[member], step)
      and is_within_reach(items[member], items[id], step)
  }
}

// Whether `a` starts no more than two steps after `b` ends, both across and down.
spec fn is_within_reach(a: Rect, b: Rect, step: F64) -> Bool {
  a.x / step - (b.x + b.width) / step <= 2.0 and a.y / step - (b.y + b.height) / step <= 2.0
}

spec fn has_clear_corners(piece: Piece, items: [Rect], members: [Int], step: F64) -> Bool {
  (every corner in piece.edge { is_clear(corner, items, members, step) })
    and every hole in piece.holes {
      every corner in hole { is_clear(corner, items, members, step) }
    }
}

// Whether a point, before it was scaled from steps, touched no item but outsiders that are too
// close.
spec fn is_clear(point: Point, items: [Rect], members: [Int], step: F64) -> Bool {
  any at: Vec {
    is_scaled_from(point, at, step) and every id, item in items {
      is_too_close(items, members, id, step) or not touches(at, item, step)
    }
  }
}

spec fn touches(at: Vec, item: Rect, step: F64) -> Bool {
  item.x / step <= at.x <= (item.x + item.width) / step
    and item.y / step <= at.y <= (item.y + item.height) / step
}

// Whether a label's spot was on its piece's edge, before both were scaled from steps.
spec fn has_label_on_edge(piece: Piece, step: F64) -> Bool {
  any edge: List<Vec> {
    any at: Vec {
      labels.is_on(at, edge)
        and is_scaled_from(piece.label.at, at, step)
        and is_scaled_ring(piece.edge, edge, step)
    }
  }
}

spec fn is_scaled_ring(ring: [Point], steps: [Vec], step: F64) -> Bool {
  ring.size == steps.size and every i, corner in ring { is_scaled_from(corner, steps[i], step) }
}

spec fn is_scaled_from(point: Point, steps: Vec, step: F64) -> Bool {
  identical(point.x, steps.x * step) and identical(point.y, steps.y * step)
}
