// Which groups are inside which. `parents` has each group's parent, if it has one.

pub spec fn are_in_range(parents: [Int?]) -> Bool {
  every given in parents {
    if given is some(parent) { 0 <= parent < parents.size }
  }
}

// The earliest group that's its own ancestor, if there is one.
pub fn first_on_loop(parents: [Int?]) -> Int? {
  var first: Int? = none, is_seen = List.filled(parents.size, false)
  for start in 0..parents.size {
    var climb = List<Int>(), next: Int? = start
    while next is some(group) and not is_seen[group] {
      is_seen[group] = true
      climb.push(group)
      next = parents[group]
    }

    // A climb that ends on one of its own groups has gone around a loop.
    if next is some(group) and climb.find(group) is some(entry) {
      for looped in climb[entry..] { first = min(looped, first else looped) }
    }
  }

  first
}

// Takes the members that each group lists, and adds those of all its descendants.
pub fn with_inherited(listed: [List<Int>], parents: [Int?]) -> List<List<Int>> {
  var members = List.filled(parents.size, Set<Int>())
  for group, ids in listed {
    for id in ids {
      // If a group already has the member, so do all its ancestors.
      var next: Int? = group
      while next is some(heir) and not members[heir].has(id) {
        members[heir].add(id)
        next = parents[heir]
      }
    }
  }

  members.map(each => each.keys())
}
