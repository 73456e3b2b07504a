// Finds the boxes that are near something, without looking at all of them.
import ./plane { Bounds, Segment }

const leaf_size = 4

type Entry { bounds: Bounds, id: Int }

// A branch covers entries[first..end]. Its children follow it, and `next` is the branch after them.
type Branch { bounds: Bounds, first: Int, end: Int, next: Int }

// A box's id is its position in the list that the tree was made from.
pub type BoxTree { entries: List<Entry>, branches: List<Branch> }

pub fn BoxTree.new(boxes: [Bounds]) -> BoxTree {
  entries = List.filled_by(boxes.size, id => Entry { bounds: boxes[id], id })
  var tree = BoxTree { entries, branches: [] }
  if not boxes.is_empty() { tree.add_branch(0, boxes.size) }
  tree
}

fn BoxTree.add_branch(edit self, first: Int, end: Int) {
  var bounds = @entries[first].bounds
  for entry in @entries[first..end] { bounds = bounds.union(entry.bounds) }
  at = @branches.size
  @branches.push(Branch { bounds, first, end, next: at + 1 })
  if end - first <= leaf_size { return }

  axis = bounds.size().dominant_axis()
  @entries[first..end].sort_by(entry => entry.bounds.center().component(axis))
  middle = (first + end) / 2

  // allow(may-not-terminate): each call has half the entries of its caller.
  @add_branch(first, middle)
  @add_branch(middle, end)
  @branches[at].next = @branches.size
}

// The box around all the boxes, if there are any.
pub fn BoxTree.bounds(self) -> Bounds? { @branches.first()?.bounds }

// Visits each box that passes `is_near`, which must also pass any larger box around one.
pub fn BoxTree.each(self, is_near: fn(Bounds) -> Bool, visit: fn(Int, Bounds)) {
  var at = 0
  while at < @branches.size {
    branch = @branches[at]
    if not is_near(branch.bounds) {
      at = branch.next
      continue
    }

    if branch.end - branch.first <= leaf_size {
      for entry in @entries[branch.first..branch.end] {
        if is_near(entry.bounds) { visit(entry.id, entry.bounds) }
      }
    }

    at += 1
  }
}

// The ids of the boxes that overlap or touch `area`, in no particular order.
pub fn BoxTree.meeting(self, area: Bounds) -> List<Int> {
  var ids = List<Int>()
  @each(box => box.meets(area), (id, _) => ids.push(id))
  ids
}

// Visits each box that comes within `reach` of a segment, measured along either axis.
pub fn BoxTree.each_along(self, segment: Segment, reach: F64, visit: fn(Int, Bounds)) {
  @each(box => segment.meets(box.grown(reach)), visit)
}

// The id with the least finite `distance`, if there is one. `at_least` is given a larger box, and
// mustn't return more than the distance of any id in it.
pub fn BoxTree.nearest(self, at_least: fn(Bounds) -> F64, distance: fn(Int) -> F64) -> Int? {
  root = try @bounds()
  var best: Int? = none, least = F64.infinity(), pending: List<(Int, F64)> = [(0, at_least(root))]
  while pending.pop() is some((at, bound)) {
    if bound >= least { continue }
    branch = @branches[at]
    if branch.end - branch.first <= leaf_size {
      for entry in @entries[branch.first..branch.end] {
        here = distance(entry.id)
        if here < least { (best, least) = (entry.id, here) }
      }
    } else {
      // Trying the nearer child first usually rules out the other.
      (first, second) = (at + 1, @branches[at + 1].next)
      a = (first, at_least(@branches[first].bounds))
      b = (second, at_least(@branches[second].bounds))
      pending.extend(if a.1 < b.1 { [b, a] } else { [a, b] })
    }
  }

  best
}
