// Why the claims on `draw` follow from those in core/, which measures in steps.
part of outlines

// All that `draw` claims of one outline.
spec fn keeps_promises(outline: Outline, items: [Rect], members: [Int], step: F64) -> Bool {
  (every piece in outline.pieces { has_clear_corners(piece, items, members, step) })
    and is_rising(outline.enclosed)
    and (every id in outline.enclosed { is_too_close(items, members, id, step) })
    and is_partition(outline.pieces.map(piece => piece.members), members)
    and every piece in outline.pieces { has_label_on_edge(piece, step) }
}

// The promises depend on which items are members, and not on their order or repeats.
proof fn keeps_promises_to_all_members(
  outline: Outline,
  items: [Rect],
  members: [Int],
  groups: [Group],
  i: Int,
  step: F64,
) {
  require keeps_promises(outline, items, members, step)
  require every id: Int { members.has(id) == members_of(groups, i).has(id) }

  claim keeps_promises(outline, items, members_of(groups, i), step)

  spec all = members_of(groups, i)
  prove every id in all { members.has(id) }
  prove every id in members { all.has(id) }
  prove every id in 0..items.size {
    is_too_close(items, members, id, step) == is_too_close(items, all, id, step)
  }

  prove every point: Point {
    if is_clear(point, items, members, step) { is_clear(point, items, all, step) }
  }
}

proof fn scaling_keeps_promises(
  outline: Outline,
  patches: [Patch],
  scene: Scene,
  items: [Rect],
  members: [Int],
  step: F64,
) {
  require is_scene_of(scene, items, members, step)
  require is_partition(outline.pieces.map(piece => piece.members), scene.members)
  require is_rising(outline.enclosed), every id in outline.enclosed { scene.is_crowding(id) }
  require outline.pieces.size == patches.size
  require every i, piece in outline.pieces {
    is_scaled_patch(piece, patches[i], step)
      and patches[i].has_clear_corners(scene)
      and has_label_on_edge(piece, step)
  }

  claim keeps_promises(outline, items, members, step)

  prove every i, piece in outline.pieces { has_clear_corners(piece, items, members, step) } by {
    scaled_patch_is_clear(piece, patches[i], scene, items, members, step)
  }

  prove every id in outline.enclosed { is_too_close(items, members, id, step) } by {
    crowding_is_too_close(scene, items, members, id, step)
  }
}

// Whether a box is an item's, measured in steps.
spec fn is_scaled(box: Bounds, item: Rect, step: F64) -> Bool {
  box.low.x == item.x / step
    and box.low.y == item.y / step
    and box.high.x == (item.x + item.width) / step
    and box.high.y == (item.y + item.height) / step
}

spec fn is_scene_of(scene: Scene, items: [Rect], members: [Int], step: F64) -> Bool {
  scene.board.items.size == items.size
    and (every id, item in items { is_scaled(scene.board.items[id].box, item, step) })
    and every id: Int { scene.members.has(id) == members.has(id) }
}

proof fn crowding_is_too_close(scene: Scene, items: [Rect], members: [Int], id: Int, step: F64) {
  require is_scene_of(scene, items, members, step), scene.is_crowding(id)

  claim is_too_close(items, members, id, step)

  prove every member in scene.members {
    if scene.board.do_blocks_meet(id, member) {
      members.has(member)
        and is_within_reach(items[id], items[member], step)
        and is_within_reach(items[member], items[id], step)
    }
  } by {
    meeting_blocks_are_near(
      scene.board.items[id],
      scene.board.items[member],
      items[id],
      items[member],
      step,
    )
    meeting_blocks_are_near(
      scene.board.items[member],
      scene.board.items[id],
      items[member],
      items[id],
      step,
    )
  }
}

proof fn meeting_blocks_are_near(a: Item, b: Item, a_given: Rect, b_given: Rect, step: F64) {
  require a.block.fits(a.box), b.block.fits(b.box), a.block.bounds().meets(b.block.bounds())
  require is_scaled(a.box, a_given, step), is_scaled(b.box, b_given, step)

  claim is_within_reach(a_given, b_given, step)

  prove a.box.low.x - b.box.high.x <= 2.0 and a.box.low.y - b.box.high.y <= 2.0
}

spec fn is_scaled_patch(piece: Piece, patch: Patch, step: F64) -> Bool {
  is_scaled_ring(piece.edge, patch.edge, step)
    and piece.holes.size == patch.holes.size
    and every i, hole in piece.holes { is_scaled_ring(hole, patch.holes[i], step) }
}

proof fn scaled_patch_is_clear(
  piece: Piece,
  patch: Patch,
  scene: Scene,
  items: [Rect],
  members: [Int],
  step: F64,
) {
  require is_scene_of(scene, items, members, step)
  require is_scaled_patch(piece, patch, step), patch.has_clear_corners(scene)

  claim has_clear_corners(piece, items, members, step)

  scaled_ring_is_clear(piece.edge, patch.edge, scene, items, members, step)
  prove every i, hole in piece.holes {
    every corner in hole { is_clear(corner, items, members, step) }
  } by {
    scaled_ring_is_clear(hole, patch.holes[i], scene, items, members, step)
  }
}

proof fn scaled_ring_is_clear(
  ring: [Point],
  steps: [Vec],
  scene: Scene,
  items: [Rect],
  members: [Int],
  step: F64,
) {
  require is_scene_of(scene, items, members, step)
  require is_scaled_ring(ring, steps, step), every at in steps { scene.is_clear_at(at) }

  claim every corner in ring { is_clear(corner, items, members, step) }

  prove every id in 0..items.size {
    if scene.is_crowding(id) { is_too_close(items, members, id, step) }
  } by {
    crowding_is_too_close(scene, items, members, id, step)
  }

  prove every i, corner in ring { is_clear(corner, items, members, step) } by {
    prove is_scaled_from(corner, steps[i], step) and scene.is_clear_at(steps[i])
    prove every id, item in items {
      is_too_close(items, members, id, step) or not touches(steps[i], item, step)
    }
  }
}
