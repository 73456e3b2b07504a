// Leaves out an outsider that's very near a member, wherever the grid allows.
//
// Whether a line grazes such an outsider, or a hole around it is filled, otherwise depends on the
// shapes nearby. In a family, a child's route or its name would then be enough to enclose it. A
// child has to spare the same outsiders as its parent, or it could stick out of the parent there.
import ./box_tree { BoxTree }
import ./contour { Ring, nearest_offset }
import ./grid { Block, Node }
import ./plane { Segment }
import ./scene { Item, Scene }

// The blocks of the outsiders to spare.
pub type Spared { blocks: List<Block>, tree: BoxTree }

pub fn Spared.new(outsiders: [Item]) -> Spared {
  blocks = outsiders.map(item => item.block)
  Spared { tree: BoxTree(blocks.map(block => block.bounds())), blocks }
}

// The obstacles that share a node with a member, but touch none.
pub fn near_misses(scene: Scene) -> List<Item> {
  scene.crowding_outsiders().map(id => scene.board.items[id]).filter(item => {
    scene.is_obstacle(item) and not scene.board.tree.meeting(item.box).any(id => {
      other = scene.board.items[id]
      scene.is_member(other) and other.box.meets(item.box)
    })
  })
}

// A hole that has one of these nodes is kept. An outsider's middle may be a member's node too.
pub fn Spared.corners(self) -> List<Node> {
  @blocks.flat_map(block => {
    Block { left, top, right, bottom } = block
    [(left, top), (right, top), (right, bottom), (left, bottom)].map(((x, y)) => Node { x, y })
  })
}

// Slides each point that's among an outsider's nodes as far back as it goes.
pub fn Spared.draw_back(self, edit ring: Ring) {
  claim ring.size == (old ring).size
  claim every i in 0..ring.size { ring[i].exit == (old ring)[i].exit }

  if @blocks.is_empty() { return }
  for i in 0..ring.size {
    exit = ring[i].exit
    line = Segment { from: exit.node.position(), to: exit.outer_node().position() }.bounds()
    if @tree.meeting(line).any(id => @blocks[id].bounds().covers(line)) {
      ring[i].offset = nearest_offset(0.0)
    }
  }
}
