// Why the claims on `draw` follow from those in core/, which measures in steps.
part of outlines

// Whether a box is an item's, measured in steps.
spec fn is_scaled(box: Bounds, item: Rect, step: F64) -> Bool {
  box.low.x == item.x / step
    and box.low.y == item.y / step
    and box.high.x == (item.x + item.width) / step
    and box.high.y == (item.y + item.height) / step
}

spec fn is_scene_of(scene: Scene, items: [Rect], members: [Int], step: F64) -> Bool {
  scene.board.items.size == items.size
    and (every id, item in items { is_scaled(scene.board.items[id].box, item, step) })
    and every id: Int { scene.members.has(id) == members.has(id) }
}

proof fn crowding_is_too_close(scene: Scene, items: [Rect], members: [Int], id: Int, step: F64) {
  require is_scene_of(scene, items, members, step), scene.is_crowding(id)

  claim is_too_close(items, members, id, step)

  prove every member in scene.members {
    if scene.board.do_blocks_meet(id, member) {
      members.has(member)
        and is_within_reach(items[id], items[member], step)
        and is_within_reach(items[member], items[id], step)
    }
  } by {
    meeting_blocks_are_near(
      scene.board.items[id],
      scene.board.items[member],
      items[id],
      items[member],
      step,
    )
    meeting_blocks_are_near(
      scene.board.items[member],
      scene.board.items[id],
      items[member],
      items[id],
      step,
    )
  }
}

proof fn meeting_blocks_are_near(a: Item, b: Item, a_given: Rect, b_given: Rect, step: F64) {
  require a.block.fits(a.box), b.block.fits(b.box), a.block.bounds().meets(b.block.bounds())
  require is_scaled(a.box, a_given, step), is_scaled(b.box, b_given, step)

  claim is_within_reach(a_given, b_given, step)

  prove a.box.low.x - b.box.high.x <= 2.0 and a.box.low.y - b.box.high.y <= 2.0
}
