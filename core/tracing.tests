import ./plane { Bounds, vec }
import ./scene { Board }

test "an outsider that misses an outline by only a rounding error is listed" {
  (left, listed) = each((4.4, true), (4.5000001, true), (4.501, false))
  board = Board([
    Bounds { low: vec(1.0, 1.0), high: vec(4.0, 4.0) },
    Bounds { low: vec(left, 1.0), high: vec(9.0, 4.0) },
  ])

  edge: List<Vec> = [vec(0.5, 0.5), vec(4.5, 0.5), vec(4.5, 4.5), vec(0.5, 4.5)]
  expect enclosed(Scene(board, [0]), [Patch { edge, holes: [], members: [0] }]).has(1) == listed
}
