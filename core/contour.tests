// Traces a picture in which # is inside, using tiles of a given size.
fn trace_picture(rows: [Str], tile_size: Int = 3) -> List<Ring> {
  var tracer = Tracer()
  for top in -1..rows.size by tile_size {
    for left in -1..rows[0].size by tile_size {
      tile = Block { left, top, right: left + tile_size - 1, bottom: top + tile_size - 1 }
      tracer.add_tile(tile, node => if rows.get(node.y)?.get(node.x) == '#' { 1.0 } else { -1.0 })
    }
  }

  tracer.rings()
}

test "a lone node gets a clockwise diamond" {
  expect trace_picture(["#"]).map(ring => ring.map(crossing => crossing.position()))
    == [[vec(0.0, -0.5), vec(0.5, 0.0), vec(0.0, 0.5), vec(-0.5, 0.0)]]
}

test "corners join, and a hole has a ring of its own" {
  tile_size = each(1, 2, 8)
  expect trace_picture(["#.", ".#"], tile_size).map(ring => ring.size) == [8]
  expect trace_picture(["#.#"], tile_size).map(ring => ring.size) == [4, 4]
  expect trace_picture(["###", "#.#", "###"], tile_size).map(ring => ring.size) == [12, 4]
}

test nearest_offset {
  0.0  => 20
  0.25 => 250
  1.0  => 980
}
