import ./plane { vec }

// A board from each item's left, top, right and bottom.
fn board_of(boxes: [[F64; 4]]) -> Board {
  Board(boxes.map(box => Bounds { low: vec(box[0], box[1]), high: vec(box[2], box[3]) }))
}

test "an outsider that covers a member is no obstacle, and one that overlaps it is" {
  board = board_of([[2.0, 2.0, 4.0, 4.0], [0.0, 0.0, 9.0, 9.0], [3.0, 3.0, 6.0, 6.0]])
  scene = Scene(board, [0, 0])
  expect scene.members == [0]
  expect scene.obstacles_in(board.items[1].box) == [board.items[2]]
  expect scene.crowding_outsiders() == [1, 2]
}

test "an outsider crowds a member if no whole cell lies between them" {
  board = board_of([[0.0, 0.0, 4.1, 4.0], [5.9, 0.0, 9.0, 1.0], [6.0, 3.0, 9.0, 4.0]])
  expect Scene(board, [0]).crowding_outsiders() == [1]
}
