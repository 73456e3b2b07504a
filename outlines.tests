test "a path has a closed part for each edge and each hole" {
  ring = [Point { x: 0.0, y: -1.5 }, Point { x: 4.0, y: 0.0 }, Point { x: 0.0, y: 3.0 }]
  label = Label { at: ring[0], box: Rect { x: 0.0, y: -3.0, width: 1.0, height: 1.0 } }
  piece = Piece { edge: copy ring[..], holes: [ring.reversed()], members: [0], label }
  outline = Outline { pieces: [piece], enclosed: [] }
  expect outline.svg_path() == "M0 -1.5L4 0L0 3ZM0 3L4 0L0 -1.5Z"
}
