test "the whiteboard has a path for each team and a rectangle for each note" {
  svg = whiteboard().text()
  expect svg.count("<path d=\"M") == teams.size and svg.count("<rect ") == corners.size
}
