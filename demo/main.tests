test "the whiteboard has a path and a name for each team and a rectangle for each note" {
  svg = whiteboard().text()
  expect svg.count("<path d=\"M") == teams.size and svg.count("<rect ") == corners.size
  expect teams.all(team => svg.count(">{team.name}</text>") == 1)
}
