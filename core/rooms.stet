// Divides the space that a group may use into rectangular rooms, with doors between them.
//
// Every node that isn't an obstacle's ends up in a room, so a search through the doors finds a way
// whenever the grid has one. But the number of rooms depends on the items, and hardly at all on the
// distances between them or on the resolution.
import ./box_tree { BoxTree }
import ./grid { Block, Cut }
import ./plane { Bounds, Vec }

// A room is either open space, or part of the member at that position in the list of members.
pub data Room { block: Block, member: Int? }

// `at` is the middle of the wall that two rooms share.
pub data Door { rooms: (Int, Int), at: Vec }

pub data Plan { rooms: List<Room>, doors: List<Door>, doors_of: List<List<Int>> }

type Member { position: Int, block: Block }

type Contents = open | held(Int) | blocked | mixed

// A node that's both a member's and an obstacle's counts as the member's.
fn contents(block: Block, members: [Member], obstacles: [Block]) -> Contents {
  claim if result is :open {
    every obstacle in obstacles { not obstacle.meets(block) }
  }

  claim if result is :held(position) {
    any member in members { member.position == position and member.block.covers(block) }
  }

  claim if result is :blocked {
    (any obstacle in obstacles { obstacle.covers(block) })
      and every member in members { not member.block.meets(block) }
  }

  if members.first_where(member => member.block.covers(block)) is some(member) {
    return :held(member.position)
  }

  if members.any(member => member.block.meets(block)) { return :mixed }
  if obstacles.any(obstacle => obstacle.covers(block)) { return :blocked }
  if obstacles.any(obstacle => obstacle.meets(block)) { :mixed } else { :open }
}

// A search measures from door to door, which is only accurate if rooms are in proportion to what's
// near them. So none is longer than `largest`, and they shrink to `fine` at an item's corner.
type Grain { fine: Int, largest: Int }

pub fn Plan.new(area: Block, members: [Block], obstacles: [Block], fine: Int) -> Plan {
  grain = Grain { fine, largest: max(fine, area.longer_side() / 16) }
  numbered = List.filled_by(members.size, position => Member { position, block: members[position] })
  var rooms = List<Room>()
  grain.divide(area, numbered, obstacles, edit rooms)

  doors = doors_between(rooms)
  var doors_of = List.filled(rooms.size, List<Int>())
  for id, door in doors {
    doors_of[door.rooms.0].push(id)
    doors_of[door.rooms.1].push(id)
  }

  Plan { rooms, doors, doors_of }
}

fn Grain.divide(self, block: Block, members: [Member], obstacles: [Block], edit rooms: List<Room>) {
  near_members = members.filter(member => member.block.meets(block))
  near_obstacles = obstacles.filter(obstacle => obstacle.meets(block))
  cut = match contents(block, near_members, near_obstacles) {
    :blocked => return
    :held(member) => return rooms.push(Room { block, member })
    :open if block.longer_side() <= @largest => return rooms.push(Room { block, member: none })
    :open => block.halving()
    :mixed => @best_cut(block, near_members.map(member => member.block) + near_obstacles)
  }

  (first, second) = block.split(cut)

  // allow(may-not-terminate): each call has a smaller block than its caller.
  @divide(first, near_members, near_obstacles, edit rooms)
  @divide(second, near_members, near_obstacles, edit rooms)
}

// Cuts along the side of an item, as evenly as it can. At least one item must partly cover the
// block.
fn Grain.best_cut(self, block: Block, items: [Block]) -> Cut {
  var best: Cut? = none, best_part = 0.0, has_corner = false
  for item in items {
    columns =
      [Cut.column(item.left), :column(item.right + 1)].filter(cut => block.is_divided_by(cut))
    rows = [Cut.row(item.top), :row(item.bottom + 1)].filter(cut => block.is_divided_by(cut))
    has_corner = has_corner or not (columns.is_empty() or rows.is_empty())
    for cut in columns + rows {
      part = smaller_part(block, cut)
      if part > best_part { (best, best_part) = (cut, part) }
    }
  }

  if has_corner and best_part < 0.25 and block.longer_side() > @fine { return block.halving() }
  best else panic("an item that partly covers a block has a side within it")
}

// The thickness of the thinner part that a cut leaves, as a fraction of the block's longer side.
fn smaller_part(block: Block, cut: Cut) -> F64 {
  thickness = match cut {
    :column(x) => min(x - block.left, block.right + 1 - x)
    :row(y) => min(y - block.top, block.bottom + 1 - y)
  }

  F64(thickness) / F64(block.longer_side())
}

fn doors_between(rooms: [Room]) -> List<Door> {
  // Grown by half a step, neighboring rooms touch along the wall that they share.
  floors = rooms.map(room => room.block.bounds().grown(0.5))
  tree = BoxTree(floors)
  var doors = List<Door>()
  for first, floor in floors {
    tree.each(
      box => box.meets(floor),
      (second, other) => {
        wall = Bounds { low: floor.low.max(other.low), high: floor.high.min(other.high) }
        if first < second and wall.low != wall.high {
          doors.push(Door { rooms: (first, second), at: wall.center() })
        }
      },
    )
  }

  doors
}
