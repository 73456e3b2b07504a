// Sorts one group's rings into islands, by working out which lie inside which.
import ./contour { Ring }
import ./grid { Node }

// A connected part of a group's region. `members` are positions in the list of member nodes.
pub data Island { edge: Ring, holes: List<Ring>, members: List<Int> }

// Where a ring crosses a row of nodes. `place` is the row, and then twice the x.
type Passage { place: (Int, Int), ring: Int }

// A face is the area just inside a ring, and has that ring's number. The outside of all is none.
type Faces {
  passages: List<Passage>,
  face_after: List<Int?>,
  parents: List<Int?>,
  is_hole: List<Bool>,
  outermost_first: List<Int>,
}

// Reads the rows from left to right. Each passage enters a ring, or leaves the latest one entered.
fn Faces.new(rings: [Ring]) -> Faces {
  var passages = List<Passage>()
  for ring, crossings in rings {
    for crossing in crossings {
      exit = crossing.exit
      if exit.heading.dx != 0 {
        passages.push(Passage { place: (exit.node.y, 2 * exit.node.x + exit.heading.dx), ring })
      }
    }
  }

  passages.sort_by(passage => passage.place)

  var parents = List<Int?>.filled(rings.size, none), is_hole = List.filled(rings.size, false)
  var face_after = List<Int?>(), entered = Set<Int>(), face: Int? = none
  for passage in passages {
    if face == passage.ring {
      face = parents[passage.ring]
    } else {
      entered.add(passage.ring)
      parents[passage.ring] = face
      is_hole[passage.ring] = face is some(parent) and not is_hole[parent]
      face = passage.ring
    }

    face_after.push(face)
  }

  Faces { passages, face_after, parents, is_hole, outermost_first: entered.keys() }
}

fn Faces.face_of(self, node: Node) -> Int? {
  passed = @passages.partition_point(passage => passage.place < (node.y, 2 * node.x))
  if passed == 0 { none } else { @face_after[passed - 1] }
}

// Sorts rings into islands, in the order of their first members. It drops any island that has no
// member, and fills any hole that has no outsider. Each member's node must be in the region.
pub fn sort_into_islands(rings: [Ring], members: [Node], outsiders: [Node]) -> List<Island> {
  claim is_partition(result.map(island => island.members), range_list(0, members.size))
  claim every island in result {
    rings.has(island.edge) and every hole in island.holes { rings.has(hole) }
  }

  faces = Faces(rings)
  homes = members.map(node => faces.face_of(node) else panic("a member is in the region"))
  var is_needed = List.filled(rings.size, false)
  for face in homes { is_needed[face] = true }
  for node in outsiders {
    if faces.face_of(node) is some(face) and faces.is_hole[face] { is_needed[face] = true }
  }

  // For each face, the ring around the island that it ends up part of, if it does.
  var owners = List<Int?>.filled(rings.size, none), holes = List.filled(rings.size, List<Ring>())
  for ring in faces.outermost_first {
    invariant every kept in holes {
      every hole in kept { rings.has(hole) }
    }

    surrounding = if faces.parents[ring] is some(parent) { owners[parent] } else { none }
    if not is_needed[ring] {
      owners[ring] = surrounding
    } else if not faces.is_hole[ring] {
      owners[ring] = surrounding else ring
    } else if surrounding is some(owner) {
      holes[owner].push(rings[ring])
    }
  }

  owner_of = homes.map(face => owners[face] else panic("a member's face is part of an island"))
  positions_by_value(owner_of)
    .map(((owner, held)) => Island { edge: rings[owner], holes: holes[owner], members: held })
}

// Whether each of `whole` is in exactly one of the parts, which hold nothing else and aren't empty.
pub spec fn is_partition(parts: [List<Int>], whole: [Int]) -> Bool {
  (every part in parts {
    not part.is_empty() and every id in part { whole.has(id) }
  })
    and (every id in whole {
      any part in parts { part.has(id) }
    })
    and every b in 0..parts.size {
      every a in 0..b {
        every id in parts[a] { not parts[b].has(id) }
      }
    }
}

// Each different value, in the order that they first come, with the positions that it's at.
fn positions_by_value(values: [Int]) -> List<(Int, List<Int>)> {
  claim is_partition(result.map(each => each.1), range_list(0, values.size))

  var found = Map<Int, List<Int>>()
  for at, value in values {
    invariant every key, held in found {
      not held.is_empty() and every i in held { 0 <= i < at and values[i] == key }
    }

    invariant every i in 0..at { found.get(values[i]) is some(held) and held.has(i) }

    found.get_or_insert(value, []).push(at)
  }

  spec all = range_list(0, values.size)
  prove every i in 0..values.size { all[i] == i and all.has(i) }
  found.map((value, held) => (value, held))
}
