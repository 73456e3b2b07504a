// The items, and what each of them is to one group.
import ./box_tree { BoxTree }
import ./contour { Exit }
import ./grid { Block, is_in_range }
import ./pins { Pins }
import ./plane { Bounds, Segment, Vec }

pub data Item { id: Int, box: Bounds, block: Block }

// The tree holds the items' blocks.
pub type Board { pub readonly items: List<Item>, pub readonly tree: BoxTree }
  claim @tree.boxes.size == @items.size
  claim every id, item in @items {
    item.id == id and item.block.fits(item.box) and identical(@tree.boxes[id], item.block.bounds())
  }

pub fn Board.new(boxes: [Bounds]) -> Board {
  proved require every box in boxes { is_in_range(box) }

  claim result.items.size == boxes.size
  claim every id, box in boxes { identical(result.items[id].box, box) }

  items =
    List.filled_by(boxes.size, id => Item { id, box: boxes[id], block: Block.around(boxes[id]) })
  Board { items, tree: BoxTree(items.map(item => item.block.bounds())) }
}

pub spec fn Board.do_blocks_meet(self, a: Int, b: Int) -> Bool {
  require 0 <= a < @items.size, 0 <= b < @items.size

  @items[a].block.bounds().meets(@items[b].block.bounds())
}

// The item that's nearest to a box, of those that meet `area` and pass `is_wanted`.
pub fn Board.nearest(self, to: Bounds, area: Bounds, is_wanted: fn(Item) -> Bool) -> Item? {
  id = try @tree.nearest(
    box => if box.meets(area) { box.gap(to) } else { F64.infinity() },
    id => {
      item = @items[id]
      if item.box.meets(area) and is_wanted(item) { item.box.gap(to) } else { F64.infinity() }
    },
  )

  @items[id]
}

// An outsider that lies wholly in a member is content, and one that wholly covers a member is a
// frame. Neither can be left outside, and avoiding it would cut that member off or take its margin.
// Every other outsider is an obstacle.
type Role = member | content | frame | obstacle

// The board as one group sees it. `roles` leaves out the obstacles, so that its size depends on the
// group and not on the board.
pub type Scene {
  pub readonly board: read Board,
  pub readonly members: List<Int>,
  pub readonly has_frames: Bool,
  roles: Map<Int, Role>,
}
  claim is_rising(@members) and every id in @members { 0 <= id < @board.items.size }
  claim every id: Int { (@roles.get(id) == :member) == @members.has(id) }
  claim every id in 0..@board.items.size {
    if @roles.get(id) == :content or @roles.get(id) == :frame {
      any member in @members { @board.do_blocks_meet(id, member) }
    }
  }

fn Scene.role(self, id: Int) -> Role { @roles.get(id) else :obstacle }

pub spec fn is_rising(ids: [Int]) -> Bool {
  every j in 0..ids.size {
    every i in 0..j { ids[i] < ids[j] }
  }
}

// `members` are positions in the board's items. Their order and any repeats make no difference.
pub fn Scene.new(board: read Board, members: [Int]) -> Scene {
  claim identical(result.board, board)
  claim every id: Int { result.members.has(id) == members.has(id) }

  distinct = Set.of(members).keys().sorted()
  var roles = Map<Int, Role>()
  for member in distinct {
    Item { box, block, .. } = board.items[member]
    for id in board.tree.meeting(block.bounds()) {
      other = board.items[id].box
      if box.holds(other) {
        roles[id] = :content
      } else if other.holds(box) and not roles.has(id) {
        roles[id] = :frame
      }
    }
  }

  for member in distinct { roles[member] = :member }
  Scene { board, members: distinct, has_frames: roles.any((_, role) => role == :frame), roles }
}

pub fn Scene.member_items(self) -> List<Item> { @members.map(id => @board.items[id]) }

// The members that no other member covers. Of several in the very same place, that's the first.
pub fn Scene.uncovered_members(self) -> List<Item> {
  @member_items().filter(item => not @board.tree.meeting(item.box).any(id => {
    other = @board.items[id].box
    @role(id) == :member
      and other.holds(item.box)
      and (other.girth(), -id) > (item.box.girth(), -item.id)
  }))
}

pub fn Scene.is_member(self, item: Item) -> Bool { @role(item.id) == :member }

pub fn Scene.member_at(self, point: Vec) -> Item? {
  near = @board.tree.meeting(Bounds { low: point, high: point })
  @board.items[try near.first_where(id => @role(id) == :member)]
}

pub fn Scene.is_obstacle(self, item: Item) -> Bool { @role(item.id) == :obstacle }

pub fn Scene.is_frame_or_content(self, item: Item) -> Bool { @role(item.id) is :content | :frame }

// Whether an item is a member, or lies wholly in one.
pub fn Scene.holds(self, item: Item) -> Bool { @role(item.id) is :member | :content }

pub fn Scene.is_frame(self, item: Item) -> Bool { @role(item.id) == :frame }

// The obstacles whose blocks meet an area.
pub fn Scene.obstacles_in(self, area: Bounds) -> List<Item> {
  @board.tree.meeting(area)
    .filter_map(id => if @role(id) == :obstacle { @board.items[id] } else { none })
}

// Whether an outline has to stay off an item. That's a member, or an outsider that crowds none.
pub spec fn Scene.must_stay_off(self, id: Int) -> Bool {
  0 <= id < @board.items.size and not @is_crowding(id)
}

// Whether an exit lies outside the block of every item that an outline has to stay off.
pub spec fn Scene.allows(self, exit: Exit) -> Bool {
  every id, item in @board.items {
    if @must_stay_off(id) { not exit.is_within(item.block) }
  }
}

// Whether a point touches no item that an outline has to stay off.
pub spec fn Scene.is_clear_at(self, point: Vec) -> Bool {
  every id, item in @board.items {
    if @must_stay_off(id) { not item.box.has(point) }
  }
}

// The members and obstacles that have nodes in a block.
pub fn Scene.pins_in(self, block: Block) -> Pins {
  claim every exit: Exit {
    if exit.obeys(result, block) { @allows(exit) }
  }

  near = @board.tree.meeting(block.bounds())
  pins = Pins { inside: @blocks_of(near, :member), outside: @blocks_of(near, :obstacle) }
  prove every exit: Exit {
    if exit.obeys(pins, block) { @allows(exit) }
  } by {
    prove every id, item in @board.items {
      if @must_stay_off(id) { not exit.is_within(item.block) }
    } by {
      if exit.is_within(item.block) {
        grid.sharing_blocks_meet(item.block, block, exit.node.x, exit.node.y)
      }
    }
  }

  pins
}

fn Scene.blocks_of(self, ids: [Int], role: Role) -> List<Block> {
  proved require every id in ids { 0 <= id < @board.items.size }

  claim every id in ids {
    if @role(id) == role { result.has(@board.items[id].block) }
  }

  claim every block in result {
    any id in ids { @role(id) == role and @board.items[id].block == block }
  }

  ids.filter_map(id => if @role(id) == role { @board.items[id].block } else { none })
}

// Visits the block of each obstacle that's within `reach` of a segment along either axis.
pub fn Scene.each_obstacle_along(self, segment: Segment, reach: F64, visit: fn(Bounds)) {
  @board.tree.each_along(segment, reach, (id, box) => if @role(id) == :obstacle { visit(box) })
}

// Whether an item is an outsider whose block meets a member's.
pub spec fn Scene.is_crowding(self, id: Int) -> Bool {
  0 <= id < @board.items.size and not @members.has(id) and any member in @members {
    @board.items[id].block.bounds().meets(@board.items[member].block.bounds())
  }
}

// The outsiders that share a node with a member, in order. Only these can end up enclosed.
pub fn Scene.crowding_outsiders(self) -> List<Int> {
  claim is_rising(result)
  claim every id in result { @is_crowding(id) }
  claim every id in 0..@board.items.size {
    if @is_crowding(id) { result.has(id) }
  }

  var crowding = Set<Int>()
  for at, member in @members {
    invariant every id in crowding { @is_crowding(id) }
    invariant every id in 0..@board.items.size {
      every done in 0..at {
        if @board.do_blocks_meet(id, @members[done]) and not @members.has(id) { crowding.has(id) }
      }
    }

    near = @board.tree.meeting(@board.items[member].block.bounds())
    crowding.extend(near.filter(id => @role(id) != :member))
  }

  crowding.keys().sorted()
}
