// The order in which groups inside groups are drawn.

// A group's height is 0 if it has no children, and otherwise one more than its tallest child's.
// Its depth is how many ancestors it has. `generations` has the groups of each height in order, so
// a child comes before its parent.
pub type Family {
  pub readonly parents: List<Int?>,
  pub readonly heights: List<Int>,
  pub readonly depths: List<Int>,
  pub readonly generations: List<List<Int>>,
}

// No group may be its own ancestor. One with no members is nobody's child, so it changes nothing.
pub fn Family.new(given: [Int?], members: [List<Int>]) -> Family {
  parents = List.filled_by(given.size, i => if members[i].is_empty() { none } else { given[i] })
  var children_left = List.filled(parents.size, 0), heights = List.filled(parents.size, 0)
  for parent in parents.filter_map(each => each) { children_left[parent] += 1 }

  var generations = List<List<Int>>()
  var ready =
    List.filled_by(parents.size, group => group).filter(group => children_left[group] == 0)
  while not ready.is_empty() {
    var next = List<Int>()
    for group in ready {
      heights[group] = generations.size
      parent = parents[group] else continue
      children_left[parent] -= 1
      if children_left[parent] == 0 { next.push(parent) }
    }

    generations.push(replace(edit ready, next.sorted()))
  }

  var depths = List.filled(parents.size, 0)
  for generation in reverse generations {
    for group in generation {
      if parents[group] is some(parent) { depths[group] = depths[parent] + 1 }
    }
  }

  Family { parents, heights, depths, generations }
}

pub fn Family.is_ancestor(self, group: Int, of: Int) -> Bool {
  var below = of
  while @heights[below] < @heights[group] and @parents[below] is some(parent) {
    if parent == group { return true }
    below = parent
  }

  false
}

// Whether two groups are the same, or one is the other's ancestor.
pub fn Family.are_in_line(self, a: Int, b: Int) -> Bool {
  a == b or @is_ancestor(a, of: b) or @is_ancestor(b, of: a)
}
