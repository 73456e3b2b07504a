// Judges any drawing by rules 1 to 5, 7 and 12 in NOTES.md. It shares no code with the package, and
// only calls `draw`.
import outlines { Group, Label, Options, Outline, Piece, Point, Rect }
import ./geometry {
  covers, distance_to, distance_to_rect, gap, is_untangled, is_within, place_of, rings, sides, turn,
}

// Draws groups that have the default labels, and expects each outline to keep the rules.
pub fn draw_and_judge(
  items: [Rect],
  groups: [List<Int>],
  margin: F64,
  resolution: F64,
  spacing: F64? = none,
) -> List<Outline> {
  options = Options { resolution, spacing }
  draw_and_judge_groups(items, groups.map(members => Group { members }), margin, options)
}

pub fn draw_and_judge_groups(
  items: [Rect],
  groups: [Group],
  margin: F64,
  options: Options,
) -> List<Outline> {
  drawn = outlines.draw(items, groups, margin, options)
  expect drawn.size == groups.size
  resolution = options.resolution else (margin / 6.0)
  for i, outline in drawn {
    judge(items, all_members(groups, i), outline, resolution)
    for piece in outline.pieces { judge_label(piece, groups[i], margin, resolution * 1e-5) }
    if groups[i].parent is some(parent) {
      expect is_within(outline, drawn[parent], resolution / 10.0)
    }
  }

  drawn
}

// The members that a group lists, and those of all its descendants.
pub fn all_members(groups: [Group], position: Int) -> List<Int> {
  var members = copy groups[position].members
  for child, group in groups {
    // allow(may-not-terminate): no test asks this of a group that's its own ancestor.
    if group.parent == position { members.extend(all_members(groups, child)) }
  }

  members
}

// A label's box has the size that was asked for, and stands just outside the edge at its spot.
fn judge_label(piece: Piece, group: Group, margin: F64, rounding: F64) {
  Label { at, box } = piece.label
  expect distance_to(piece.edge, at) < rounding
  expect box.width.is_near(group.label_width else (4.0 * margin), rounding)
  expect box.height.is_near(group.label_height else margin, rounding)
  expect 0.24 * margin - rounding <= distance_to_rect(box, at) <= 0.25 * margin + rounding

  center = Point { x: box.x + box.width / 2.0, y: box.y + box.height / 2.0 }
  expect sides(piece.edge).any(side => side.distance(at) < rounding and turn(side, center) < 0.0)
  expect place_of(box, piece) != :inside
}

fn is_rising(ids: [Int]) -> Bool {
  every i in 1..ids.size { ids[i - 1] < ids[i] }
}

fn judge(items: [Rect], members: [Int], outline: Outline, resolution: F64) {
  pieces = outline.pieces
  expect is_untangled(rings(outline))
  expect pieces.flat_map(piece => piece.members).sorted() == Set.of(members).keys().sorted()
  expect is_rising(outline.enclosed) and outline.enclosed.all(id => 0 <= id < items.size)
  for piece in pieces {
    expect not piece.members.is_empty()
    for id in members {
      expect place_of(items[id], piece) == if piece.members.has(id) { :inside } else { :outside }
    }

    // A hole is only left for an outsider.
    for hole in piece.holes {
      filled = Piece { ..piece, edge: hole.reversed(), holes: [] }
      expect any id, item in items {
        not members.has(id) and place_of(item, filled, resolution) != :outside
      }
    }
  }

  if pieces.size > 1 {
    expect not has_route_between(items, members, pieces, resolution)
  }

  for id, item in items {
    if outline.enclosed.has(id) {
      expect not members.has(id)
      expect pieces.any(piece => place_of(item, piece, resolution * 1e-5) != :outside)
      expect members.any(member => gap(item, items[member]) < 2.0 * resolution)
    } else if not members.has(id) {
      expect pieces.all(piece => place_of(item, piece) == :outside)
    }
  }
}

// Floods the grid from each piece, to see if it reaches another. A node is clear if it's a whole
// step from every outsider that doesn't cover a member, or less than a step from a member.
fn has_route_between(items: [Rect], members: [Int], pieces: [Piece], resolution: F64) -> Bool {
  var is_clear = Map<(Int, Int), Bool>(), bounds = items[0]
  for id, item in items {
    (x, y) = (min(bounds.x, item.x), min(bounds.y, item.y))
    width = max(bounds.x + bounds.width, item.x + item.width) - x
    bounds = Rect { x, y, width, height: max(bounds.y + bounds.height, item.y + item.height) - y }
    if members.has(id) or members.any(member => covers(item, items[member])) { continue }
    for node in nodes_near(item, resolution) { is_clear[node] = false }
  }

  for id in members {
    for node in nodes_near(items[id], resolution) { is_clear[node] = true }
  }

  var flooded_by = Map<(Int, Int), Int>()
  for i, piece in pieces {
    var pending = piece.members.flat_map(id => nodes_near(items[id], resolution))
    while pending.pop() is some((x, y)) {
      spot = Rect { x: F64(x) * resolution, y: F64(y) * resolution, width: 0.0, height: 0.0 }
      if is_clear.get((x, y)) == false or gap(spot, bounds) > 3.0 * resolution { continue }
      if flooded_by.get((x, y)) is some(earlier) {
        if earlier != i { return true }
        continue
      }

      flooded_by[(x, y)] = i
      pending.extend([(x - 1, y), (x + 1, y), (x, y - 1), (x, y + 1)])
    }
  }

  false
}

// The nodes that are less than a step from an item, both across and down. It's measured in steps,
// since scaling a node that's just one step away could round it to less.
fn nodes_near(item: Rect, step: F64) -> List<(Int, Int)> {
  (left, right) = (item.x / step, (item.x + item.width) / step)
  (top, bottom) = (item.y / step, (item.y + item.height) / step)
  var nodes = List<(Int, Int)>()
  for x in left.to_int_clamped() - 2..right.to_int_clamped() + 3 {
    for y in top.to_int_clamped() - 2..bottom.to_int_clamped() + 3 {
      if F64(x - 1) < right and left < F64(x + 1) and F64(y - 1) < bottom and top < F64(y + 1) {
        nodes.push((x, y))
      }
    }
  }

  nodes
}
