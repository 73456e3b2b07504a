import ./contour { Tracer }
import ./grid { Block }

// In a picture, M is a member, # is more of the region and o is an outsider. For each island, this
// returns the number of points in its edge, the same for each of its holes, and its members.
fn summary(rows: [Str]) -> List<(Int, List<Int>, List<Int>)> {
  var tracer = Tracer(), members = List<Node>(), outsiders = List<Node>()
  tracer.add_tile(
    Block { left: -1, top: -1, right: rows[0].size, bottom: rows.size },
    node => if rows.get(node.y)?.get(node.x) is some('#' | 'M') { 1.0 } else { -1.0 },
  )

  for y, row in rows {
    for x, mark in row.bytes {
      if mark == 'M' { members.push(Node { x, y }) }
      if mark == 'o' { outsiders.push(Node { x, y }) }
    }
  }

  sort_into_islands(tracer.rings(), members, outsiders)
    .map(island => (island.edge.size, island.holes.map(hole => hole.size), island.members))
}

test "an island without a member is dropped" {
  expect summary(["M#M.#.M"]) == [(8, [], [0, 1]), (4, [], [2])]
}

test "a hole is only kept for an outsider" {
  expect summary(["M#####", "#..#o#", "######"]) == [(18, [4], [0])]
}

test "an island in a filled hole joins the one around it" {
  expect summary(["M####", "#...#", "#.M.#", "#...#", "#####"]) == [(20, [], [0, 1])]
}

test "an island in a kept hole stays apart" {
  expect summary(["M####", "#o..#", "#.M.#", "#...#", "#####"]) == [(20, [12], [0]), (4, [], [1])]
}

test "a hole in an island without a member belongs to whatever fills that island" {
  rows: List<Str> = ["M######", "#.....#", "#.###.#", "#.#o#.#", "#.###.#", "#.....#", "#######"]
  expect summary(rows) == [(28, [4], [0])]
  expect summary(["###.M", "#o#..", "###.."]) == [(4, [], [0])]
}
