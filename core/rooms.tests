import random
import ./grid { Node }

fn random_block(edit rng: random.Rng) -> Block {
  (left, top) = (rng.below(24) - 4, rng.below(24) - 4)
  Block { left, top, right: left + rng.below(9), bottom: top + rng.below(9) }
}

test "each usable node is in one room, with a door to each neighbor's" (seed: u32) {
  var rng = random.new(seed)
  members = List.filled_by(rng.below(4), _ => random_block(edit rng))
  obstacles = List.filled_by(rng.below(9), _ => random_block(edit rng))
  plan = Plan(Block { left: 0, top: 0, right: 19, bottom: 19 }, members, obstacles, 5)
  var room_of = Map<Node, Int>()
  for id, room in plan.rooms {
    for x in room.block.left..=room.block.right {
      for y in room.block.top..=room.block.bottom {
        expect not room_of.has(Node { x, y })
        room_of[Node { x, y }] = id
      }
    }
  }

  var neighbors = Set<(Int, Int)>()
  for at in 0..400 {
    node = Node { x: at % 20, y: at / 20 }
    is_members = members.any(block => block.has(node))
    expect room_of.has(node) == (is_members or not obstacles.any(block => block.has(node)))
    id = room_of.get(node) else continue
    expect if plan.rooms[id].member is some(held) {
      members[held].has(node)
    } else {
      not is_members
    }

    for next in [Node { ..node, x: node.x + 1 }, Node { ..node, y: node.y + 1 }] {
      if room_of.get(next) is some(other) and other != id {
        neighbors.add((min(id, other), max(id, other)))
      }
    }
  }

  expect plan.doors.map(door => door.rooms).sorted() == neighbors.keys().sorted()
}

test "a vast, nearly empty area needs few rooms" {
  far = 1_000_000_000
  wall = Block { left: 50, top: -far / 2, right: 60, bottom: far / 2 }
  member = Block { left: 0, top: 0, right: 9, bottom: 9 }
  area = Block { left: -far, top: -far, right: far, bottom: far }
  expect Plan(area, [member], [wall], 20).rooms.size < 2000
}
