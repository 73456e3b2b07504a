test "the whiteboard has a path and a name for each team and a rectangle for each note" {
  svg = whiteboard().text()
  expect svg.count("<path d=\"M") == teams.size and svg.count("<rect ") == corners.size
  expect teams.all(team => svg.count(">{team.name}</text>") == 1)
}

test "the whiteboard has a family, whose parent is painted first" {
  expect teams.any(team => team.parent is not none)
  for i, team in teams {
    if team.parent is some(parent) { expect parent < i }
  }
}
