// The grid on which everything is decided. Its nodes are one step apart, and a step is the
// caller's resolution. All of core/ measures in steps.
import ./plane { Bounds, Vec, vec }

pub data Node { x: Int, y: Int }

pub fn Node.position(self) -> Vec { vec(F64(@x), F64(@y)) }

// A rectangle of nodes, including those on its border.
pub data Block { left: Int, top: Int, right: Int, bottom: Int }

// The nodes at the corners of the cells that a box lies in. An outline that has all of them on one
// side has the whole box on that side, since it only enters cells whose corners disagree.
pub fn Block.around(box: Bounds) -> Block {
  claim if is_exact(box.low) {
    F64(result.left) <= box.low.x and F64(result.top) <= box.low.y
  }

  claim if is_exact(box.high) {
    F64(result.right) >= box.high.x and F64(result.bottom) >= box.high.y
  }

  claim if is_in_range(box) { result.fits(box) }

  Block {
    left: whole(box.low.x.floor()),
    top: whole(box.low.y.floor()),
    right: whole(box.high.x.ceil()),
    bottom: whole(box.high.y.ceil()),
  }
}

// Whether a point is near enough to the origin that the nodes around it are exact as floats.
spec fn is_exact(point: Vec) -> Bool { point.x.abs() <= 1e12 and point.y.abs() <= 1e12 }

pub spec fn is_in_range(box: Bounds) -> Bool { is_exact(box.low) and is_exact(box.high) }

// Whether a block reaches to a box's sides, and no more than a step beyond them.
pub spec fn Block.fits(self, box: Bounds) -> Bool {
  is_in_range(box)
    and @is_within(2_000_000_000_000)
    and F64(@left) == box.low.x.floor()
    and F64(@top) == box.low.y.floor()
    and F64(@right) == box.high.x.ceil()
    and F64(@bottom) == box.high.y.ceil()
}

pub spec fn Block.is_within(self, limit: Int) -> Bool {
  -limit <= @left <= limit
    and -limit <= @top <= limit
    and -limit <= @right <= limit
    and -limit <= @bottom <= limit
}

fn whole(x: F64) -> Int {
  claim if x.abs() <= 1.1e12 { -2_000_000_000_000 <= result <= 2_000_000_000_000 }

  x.to_int() else panic("coordinates are checked as they come in")
}

pub fn Block.bounds(self) -> Bounds {
  Bounds { low: vec(F64(@left), F64(@top)), high: vec(F64(@right), F64(@bottom)) }
}

pub fn Block.width(self) -> Int { @right - @left + 1 }

pub fn Block.height(self) -> Int { @bottom - @top + 1 }

pub fn Block.longer_side(self) -> Int { max(@width(), @height()) }

pub fn Block.middle(self) -> Node {
  Node { x: (@left + @right).floor_div(2), y: (@top + @bottom).floor_div(2) }
}

pub fn Block.has(self, node: Node) -> Bool {
  @left <= node.x <= @right and @top <= node.y <= @bottom
}

pub spec fn Block.has_point(self, x: Int, y: Int) -> Bool {
  @left <= x <= @right and @top <= y <= @bottom
}

pub fn Block.meets(self, other: Block) -> Bool {
  claim every node: Node {
    if @has(node) and other.has(node) { result }
  }

  @left <= other.right and other.left <= @right and @top <= other.bottom and other.top <= @bottom
}

pub fn Block.covers(self, other: Block) -> Bool {
  claim every node: Node {
    if result and other.has(node) { @has(node) }
  }

  @left <= other.left and other.right <= @right and @top <= other.top and other.bottom <= @bottom
}

// A line between two columns or two rows of nodes, named by the one that comes after it.
pub type Cut = column(Int) | row(Int)

// The cut across the middle of the longer side.
pub fn Block.halving(self) -> Cut {
  if @width() >= @height() { :column(@middle().x + 1) } else { :row(@middle().y + 1) }
}

pub fn Block.is_divided_by(self, cut: Cut) -> Bool {
  match cut {
    :column(x) => @left < x <= @right
    :row(y) => @top < y <= @bottom
  }
}

pub fn Block.split(self, cut: Cut) -> (Block, Block) {
  require @is_divided_by(cut)

  // No node is lost, gained or put in both parts.
  claim every node: Node { @has(node) == (result.0.has(node) or result.1.has(node)) }
  claim not result.0.meets(result.1)

  match cut {
    :column(x) => (Block { ..self, right: x - 1 }, Block { ..self, left: x })
    :row(y) => (Block { ..self, bottom: y - 1 }, Block { ..self, top: y })
  }
}

// Blocks that share a node still meet once they're turned into floats.
pub proof fn sharing_blocks_meet(a: Block, b: Block, x: Int, y: Int) {
  require a.is_within(2_000_000_000_000), a.has_point(x, y), b.has_point(x, y)

  claim a.bounds().meets(b.bounds()) and b.bounds().meets(a.bounds())

  // `b` may be too far out for its sides to be exact.
  keeps_order(a.left, b.right)
}

// A number that's exact as a float stays in order with any other.
proof fn keeps_order(exact: Int, other: Int) {
  require -2_000_000_000_000 <= exact <= 2_000_000_000_000
  require Int.min_value() <= other <= Int.max_value()

  claim if exact <= other { F64(exact) <= F64(other) }
  claim if other <= exact { F64(other) <= F64(exact) }
}
