// Which groups descend from which. `parents` has each group's parent, if it has one.

part proofs/ancestry

pub spec fn are_in_range(parents: [Int?]) -> Bool {
  every given in parents {
    if given is some(parent) { 0 <= parent < parents.size }
  }
}

// Whether going from a group to its parent `count` times leads to `ancestor`.
pub spec fn leads_to(parents: [Int?], group: Int, count: Int, ancestor: Int) -> Bool {
  if count <= 0 { return count == 0 and group == ancestor }
  0 <= group < parents.size
    and parents[group] is some(parent)
    and leads_to(parents, parent, count - 1, ancestor)
}

// A count with no limit.
pub spec data Steps { count: Int }

pub spec fn is_own_ancestor(parents: [Int?], group: Int) -> Bool {
  any steps: Steps {
    steps.count > 0 and leads_to(parents, group, steps.count, group)
  }
}

// Whether a group is `outer` itself, or one of its descendants.
pub spec fn is_within(parents: [Int?], group: Int, outer: Int) -> Bool {
  any steps: Steps { leads_to(parents, group, steps.count, outer) }
}

// The earliest group that's its own ancestor, if there is one.
pub fn first_on_loop(parents: [Int?]) -> Int? {
  proved require are_in_range(parents)

  claim if result is some(group) {
    0 <= group < parents.size and is_own_ancestor(parents, group)
  }

  claim every group in 0..parents.size {
    if is_own_ancestor(parents, group) { result is some(first) and first <= group }
  }

  var looped = List<Int>(), is_seen = List.filled(parents.size, false)
  for start in 0..parents.size {
    invariant is_closed(parents, is_seen) and every group in 0..start { is_seen[group] }
    invariant every group in looped {
      0 <= group < parents.size and is_own_ancestor(parents, group)
    }

    invariant every group in 0..parents.size {
      if is_seen[group] and is_own_ancestor(parents, group) { looped.has(group) }
    }

    looped.append(new_loop_above(start, parents, edit is_seen))
  }

  looped.min()
}

// Climbs from a group to one that's been seen, and returns those of a loop if it went around one.
fn new_loop_above(start: Int, parents: [Int?], edit is_seen: List<Bool>) -> List<Int> {
  proved require 0 <= start < parents.size, are_in_range(parents), is_closed(parents, is_seen)

  claim is_closed(parents, is_seen) and is_seen[start]
  claim every group in result {
    0 <= group < parents.size and is_own_ancestor(parents, group)
  }

  claim every group in 0..parents.size {
    if (old is_seen)[group] {
      is_seen[group]
    } else if is_seen[group] and is_own_ancestor(parents, group) {
      result.has(group)
    }
  }

  var climb = List<Int>(), next: Int? = start
  while next is some(group) and not is_seen[group] {
    // The climb is a chain from child to parent, and it's all that's been newly seen.
    invariant is_seen.size == parents.size and is_climb(parents, climb, next)
    invariant if climb.is_empty() { next == start } else { climb[0] == start }
    invariant every each in 0..parents.size {
      is_seen[each] == ((old is_seen)[each] or climb.has(each))
    }

    is_seen[group] = true
    climb.push(group)
    next = parents[group]
  }

  entry = climb.find_where(group => next == group) else climb.size
  prove every at in 0..climb.size { is_own_ancestor(parents, climb[at]) == (at >= entry) } by {
    if at < entry {
      is_off_the_loop(parents, old is_seen, climb, next, at)
    } else {
      is_on_the_loop(parents, climb, entry, at)
    }
  }

  copy climb[entry..]
}

// Whether a group or any of its descendants lists an item.
pub spec fn is_listed_within(listed: [List<Int>], parents: [Int?], outer: Int, id: Int) -> Bool {
  any group, ids in listed { ids.has(id) and is_within(parents, group, outer) }
}

// Takes the members that each group lists, and adds those of all its descendants.
pub fn with_inherited(listed: [List<Int>], parents: [Int?]) -> List<List<Int>> {
  proved require listed.size == parents.size, are_in_range(parents)

  claim result.size == parents.size
  claim every outer, ids in result {
    every id: Int { ids.has(id) == is_listed_within(listed, parents, outer, id) }
  }

  var members = List.filled(parents.size, Set<Int>())
  for group, ids in listed {
    invariant are_inherited(parents, members) and are_only_listed(listed, parents, members)
    invariant every done in 0..group {
      every id in listed[done] { members[done].has(id) }
    }

    for at, id in ids {
      invariant are_inherited(parents, members) and are_only_listed(listed, parents, members)
      invariant every done in 0..at { members[group].has(ids[done]) }
      invariant every done in 0..group {
        every earlier in listed[done] { members[done].has(earlier) }
      }

      add_member(id, group, parents, edit members)
    }
  }

  prove every outer in 0..parents.size {
    every id: Int {
      if is_listed_within(listed, parents, outer, id) { members[outer].has(id) }
    }
  }

  members.map(each => each.keys())
}

// Adds a member to a group and its ancestors.
fn add_member(id: Int, group: Int, parents: [Int?], edit members: List<Set<Int>>) {
  proved require 0 <= group < parents.size, are_in_range(parents), are_inherited(parents, members)

  claim are_inherited(parents, members) and members[group].has(id)
  claim only_gains(parents, old members, members, id, group)

  // If a group already has the member, so do all its ancestors.
  var next: Int? = group
  while next is some(heir) and not members[heir].has(id) {
    invariant next == group or members[group].has(id)
    invariant if next is some(above) {
      0 <= above < parents.size and is_within(parents, group, above)
    }

    invariant every child, given in parents {
      if given is some(parent) {
        every other in members[child] {
          members[parent].has(other) or (other == id and next == parent)
        }
      }
    }

    members[heir].add(id)
    next = parents[heir]
    proof is_within_the_parent(parents, group, heir)
  }
}
