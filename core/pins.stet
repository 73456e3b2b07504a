// The nodes whose side of an outline is already decided, whatever the soft region would make it.
import ./grid { Block, Node }

// A pinned node is at least this deep on its side.
pub const barely = 0.01

// `inside` has members' blocks, and `outside` has obstacles'. A node in both is inside.
pub data Pins { inside: List<Block> = [], outside: List<Block> = [] }

// Whether a depth puts the node at `x` and `y` on the side that it's pinned to, if it's pinned.
pub spec fn Pins.allow(self, x: Int, y: Int, depth: F64) -> Bool {
  if any block in @inside { block.has_point(x, y) } {
    depth > 0.0
  } else {
    depth <= 0.0 or every block in @outside { not block.has_point(x, y) }
  }
}

// Overrules a node's depth if it's on the wrong side. Positive means inside.
pub fn Pins.settle(self, node: Node, depth: F64) -> F64 {
  claim @allow(node.x, node.y, result)

  if @inside.any(block => block.has(node)) {
    if depth > barely { depth } else { barely }
  } else if @outside.any(block => block.has(node)) {
    if depth < -barely { depth } else { -barely }
  } else {
    depth
  }
}

// Whether a node and all its neighbors are pinned to one side by the same block.
pub fn Pins.surround(self, node: Node) -> Bool {
  around = Block { left: node.x - 1, top: node.y - 1, right: node.x + 1, bottom: node.y + 1 }
  if @inside.any(block => block.meets(around)) {
    @inside.any(block => block.covers(around))
  } else {
    @outside.any(block => block.covers(around))
  }
}
