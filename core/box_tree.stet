// Finds the boxes that are near something, without looking at all of them.
import ./plane { Bounds, Segment }

const leaf_size = 4

type Entry { bounds: Bounds, id: Int }

// A branch covers entries[first..end]. Its children follow it, and `next` is the branch after them.
type Branch { bounds: Bounds, first: Int, end: Int, next: Int }

// A box's id is its position in the list that the tree was made from.
pub type BoxTree {
  entries: List<Entry>,
  branches: List<Branch>,
  pub readonly boxes: ProofOnly<List<Bounds>>,
}
  claim are_entries_of(@entries, @boxes)
  claim start_of(@branches, 0, @entries.size) == 0
  claim every at in 0..@branches.size {
    is_linked(@branches, at, @entries.size) and is_around(@branches[at], @entries)
  }

// Whether every box has an entry, and every entry is one of the boxes.
spec fn are_entries_of(entries: [Entry], boxes: [Bounds]) -> Bool {
  (every entry in entries {
    0 <= entry.id < boxes.size and identical(entry.bounds, boxes[entry.id])
  })
    and every id in 0..boxes.size {
      any entry in entries { entry.id == id }
    }
}

// The first entry of a branch, or `end` once there are no more branches.
spec fn start_of(branches: [Branch], at: Int, end: Int) -> Int {
  if 0 <= at < branches.size { branches[at].first } else { end }
}

// Whether a search misses no entry when it skips this branch, or steps to the one that follows it.
spec fn is_linked(branches: [Branch], at: Int, end: Int) -> Bool {
  require 0 <= at < branches.size

  branch = branches[at]
  is_leaf = branch.end - branch.first <= leaf_size
  0 <= branch.first < branch.end <= end
    and at < branch.next <= branches.size
    and start_of(branches, branch.next, end) == branch.end
    and start_of(branches, at + 1, end) == if is_leaf { branch.end } else { branch.first }
}

spec fn is_around(branch: Branch, entries: [Entry]) -> Bool {
  0 <= branch.first
    and branch.end <= entries.size
    and every i in branch.first..branch.end { branch.bounds.is_around(entries[i].bounds) }
}

pub fn BoxTree.new(boxes: [Bounds]) -> BoxTree {
  claim identical(result.boxes, boxes)

  var entries = List.filled_by(boxes.size, id => Entry { bounds: boxes[id], id })
  var branches = List<Branch>()
  if not boxes.is_empty() { add_branch(edit branches, edit entries, 0, boxes.size) }
  BoxTree { entries, branches, boxes: proof_only(boxes) }
}

// Whether the entries from `first` to `end` have only been reordered, and the rest are untouched.
spec fn is_reordered(now: [Entry], was: [Entry], first: Int, end: Int) -> Bool {
  0 <= first <= end <= was.size
    and now.size == was.size
    and (every i in 0..was.size { first <= i < end or identical(now[i], was[i]) })
    and is_permutation(now[first..end], was[first..end])
}

proof fn reorders_wider(now: [Entry], was: [Entry], first: Int, end: Int, from: Int, to: Int) {
  require is_reordered(now, was, first, end), 0 <= from <= first, end <= to <= was.size

  claim is_reordered(now, was, from, to)
}

fn add_branch(edit branches: List<Branch>, edit entries: List<Entry>, first: Int, end: Int) {
  require 0 <= first < end <= entries.size

  claim is_reordered(entries, old entries, first, end)
  claim branches.size > (old branches).size and branches[(old branches).size].first == first
  claim every at in 0..(old branches).size { identical(branches[at], (old branches)[at]) }
  claim every at in (old branches).size..branches.size {
    first <= branches[at].first
      and is_linked(branches, at, end)
      and is_around(branches[at], entries)
  }

  var bounds = entries[first].bounds
  for i in first..end {
    invariant every done in first..i { bounds.is_around(entries[done].bounds) }

    bounds = bounds.union(entries[i].bounds)
  }

  at = branches.size
  branches.push(Branch { bounds, first, end, next: at + 1 })
  if end - first <= leaf_size { return }

  axis = bounds.size().dominant_axis()
  entries[first..end].sort_by(entry => entry.bounds.center().component(axis))
  middle = (first + end) / 2

  spec sorted = entries

  // allow(may-not-terminate): each call has half the entries of its caller.
  add_branch(edit branches, edit entries, first, middle)
  spec halfway = entries
  add_branch(edit branches, edit entries, middle, end)
  proof reorders_wider(halfway, sorted, first, middle, first, end)
  proof reorders_wider(entries, halfway, middle, end, first, end)
  branches[at].next = branches.size
}

// The box around all the boxes, if there are any.
pub fn BoxTree.bounds(self) -> Bounds? { @branches.first()?.bounds }

// Visits each box that passes `is_near`, which must also pass any larger box around one.
pub fn BoxTree.each(self, is_near: fn(Bounds) -> Bool, visit: fn(Int, Bounds)) {
  var at = 0
  while at < @branches.size {
    branch = @branches[at]
    if not is_near(branch.bounds) {
      at = branch.next
      continue
    }

    if branch.end - branch.first <= leaf_size {
      for entry in @entries[branch.first..branch.end] {
        if is_near(entry.bounds) { visit(entry.id, entry.bounds) }
      }
    }

    at += 1
  }
}

// The ids of the boxes that overlap or touch `area`, in no particular order.
pub fn BoxTree.meeting(self, area: Bounds) -> List<Int> {
  claim every id in result { 0 <= id < @boxes.size and @boxes[id].meets(area) }
  claim every id in 0..@boxes.size {
    if @boxes[id].meets(area) { result.has(id) }
  }

  // This is the same walk as `each` makes, written out so that the proof can follow it.
  var ids = List<Int>(), at = 0
  while at < @branches.size {
    invariant every i in 0..start_of(@branches, at, @entries.size) {
      if @entries[i].bounds.meets(area) { ids.has(@entries[i].id) }
    }

    branch = @branches[at]
    if not branch.bounds.meets(area) {
      at = branch.next
      continue
    }

    if branch.end - branch.first <= leaf_size {
      for i in branch.first..branch.end {
        invariant every done in 0..i {
          if @entries[done].bounds.meets(area) { ids.has(@entries[done].id) }
        }

        if @entries[i].bounds.meets(area) { ids.push(@entries[i].id) }
      }
    }

    at += 1
  }

  ids
}

// Visits each box that comes within `reach` of a segment, measured along either axis.
pub fn BoxTree.each_along(self, segment: Segment, reach: F64, visit: fn(Int, Bounds)) {
  @each(box => segment.meets(box.grown(reach)), visit)
}

// The id with the least finite `distance`, if there is one. `at_least` is given a larger box, and
// mustn't return more than the distance of any id in it.
pub fn BoxTree.nearest(self, at_least: fn(Bounds) -> F64, distance: fn(Int) -> F64) -> Int? {
  root = try @bounds()
  var best: Int? = none, least = F64.infinity(), pending: List<(Int, F64)> = [(0, at_least(root))]
  while pending.pop() is some((at, bound)) {
    if bound >= least { continue }
    branch = @branches[at]
    if branch.end - branch.first <= leaf_size {
      for entry in @entries[branch.first..branch.end] {
        here = distance(entry.id)
        if here < least { (best, least) = (entry.id, here) }
      }
    } else {
      // Trying the nearer child first usually rules out the other.
      (first, second) = (at + 1, @branches[at + 1].next)
      a = (first, at_least(@branches[first].bounds))
      b = (second, at_least(@branches[second].bounds))
      pending.extend(if a.1 < b.1 { [b, a] } else { [a, b] })
    }
  }

  best
}
