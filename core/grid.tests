test "a box's block reaches to the nodes around it, on both sides of zero" {
  box = Bounds { low: vec(-1.5, 2.0), high: vec(0.25, 2.0) }
  expect Block.around(box) == Block { left: -2, top: 2, right: 1, bottom: 2 }
}

test "any block of more than one node can be halved" (left: i8, top: i8, across: u8, down: u8) {
  block = Block { left, top, right: Int(left) + across, bottom: Int(top) + down }
  expect block.is_divided_by(block.halving()) == (across > 0 or down > 0)
}
