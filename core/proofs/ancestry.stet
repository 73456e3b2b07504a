// Why climbing from child to parent finds every loop, and hands every member on.
part of ancestry

proof fn steps_add_up(parents: [Int?], a: Int, first: Int, b: Int, second: Int, c: Int) {
  require leads_to(parents, a, first, b), leads_to(parents, b, second, c)

  claim leads_to(parents, a, first + second, c)

  if first > 0 and parents[a] is some(parent) {
    steps_add_up(parents, parent, first - 1, b, second, c)
  }
}

proof fn is_within_the_parent(parents: [Int?], group: Int, outer: Int) {
  require 0 <= outer < parents.size, is_within(parents, group, outer)

  claim if parents[outer] is some(parent) { is_within(parents, group, parent) }

  if parents[outer] is some(parent) {
    prove every steps: Steps {
      if leads_to(parents, group, steps.count, outer) { is_within(parents, group, parent) }
    } by {
      steps_add_up(parents, group, steps.count, outer, 1, parent)
    }
  }
}

// Whether the parent of each marked group is marked too.
spec fn is_closed(parents: [Int?], marks: [Bool]) -> Bool {
  marks.size == parents.size and every group, given in parents {
    if marks[group] and given is some(parent) { 0 <= parent < marks.size and marks[parent] }
  }
}

proof fn stays_marked(parents: [Int?], marks: [Bool], group: Int, count: Int, ancestor: Int) {
  require is_closed(parents, marks), 0 <= group < parents.size, marks[group]
  require leads_to(parents, group, count, ancestor)

  claim 0 <= ancestor < parents.size and marks[ancestor]

  if count > 0 and parents[group] is some(parent) {
    stays_marked(parents, marks, parent, count - 1, ancestor)
  }
}

// Whether each of some different groups is the child of the next, and the last is the child of
// `top`.
spec fn is_climb(parents: [Int?], climb: [Int], top: Int?) -> Bool {
  (if top is some(group) { 0 <= group < parents.size }) and every at, group in climb {
    0 <= group < parents.size
      and (if at + 1 < climb.size {
        parents[group] == climb[at + 1]
      } else {
        parents[group] == top
      })
      and every before in 0..at { climb[before] != group }
  }
}

proof fn leads_up_a_climb(parents: [Int?], climb: [Int], top: Int?, from: Int, to: Int) {
  require is_climb(parents, climb, top), 0 <= from <= to < climb.size
  decreases to - from

  claim leads_to(parents, climb[from], to - from, climb[to])

  if from < to { leads_up_a_climb(parents, climb, top, from + 1, to) }
}

proof fn is_on_the_loop(parents: [Int?], climb: [Int], entry: Int, at: Int) {
  require 0 <= entry <= at < climb.size, is_climb(parents, climb, climb[entry])

  claim is_own_ancestor(parents, climb[at])

  spec last = climb.size - 1
  leads_up_a_climb(parents, climb, climb[entry], at, last)
  leads_up_a_climb(parents, climb, climb[entry], entry, at)
  steps_add_up(parents, climb[at], last - at, climb[last], 1, climb[entry])
  steps_add_up(parents, climb[at], last - at + 1, climb[entry], at - entry, climb[at])
}

// Nothing leads back to a group from the rest of its climb, or from the groups seen before it.
proof fn is_off_the_loop(parents: [Int?], was_seen: [Bool], climb: [Int], top: Int?, at: Int) {
  require is_closed(parents, was_seen), is_climb(parents, climb, top), 0 <= at < climb.size
  require every group in climb { not was_seen[group] }
  require if top is some(group) {
    was_seen[group] or any i in at + 1..climb.size { climb[i] == group }
  }

  claim not is_own_ancestor(parents, climb[at])

  spec marks = range_list(0, parents.size)
    .map(group => was_seen.get(group) == true or climb[at + 1..].has(group))

  if parents[climb[at]] is some(parent) {
    prove every steps: Steps {
      if leads_to(parents, parent, steps.count - 1, climb[at]) { false }
    } by {
      stays_marked(parents, marks, parent, steps.count - 1, climb[at])
    }
  }
}

// Whether each parent has all its children's members.
spec fn are_inherited(parents: [Int?], members: [Set<Int>]) -> Bool {
  members.size == parents.size and every child, given in parents {
    if given is some(parent) {
      0 <= parent < members.size and every id in members[child] { members[parent].has(id) }
    }
  }
}

spec fn are_only_listed(listed: [List<Int>], parents: [Int?], members: [Set<Int>]) -> Bool {
  every outer, ids in members {
    every id in ids { is_listed_within(listed, parents, outer, id) }
  }
}

// Whether no member is lost, and only `id` is gained, by a group or its ancestors.
spec fn only_gains(parents: [Int?], was: [Set<Int>], now: [Set<Int>], id: Int, group: Int) -> Bool {
  now.size == was.size and every outer in 0..now.size {
    (every other in was[outer] { now[outer].has(other) }) and every other in now[outer] {
      was[outer].has(other) or (other == id and is_within(parents, group, outer))
    }
  }
}

proof fn ancestors_inherit(
  parents: [Int?],
  members: [Set<Int>],
  id: Int,
  group: Int,
  count: Int,
  outer: Int,
) {
  about are_inherited(parents, members),
    members[group].has(id),
    leads_to(parents, group, count, outer)

  require are_inherited(parents, members), 0 <= group < parents.size, members[group].has(id)
  require leads_to(parents, group, count, outer)

  claim 0 <= outer < parents.size and members[outer].has(id)

  if count > 0 and parents[group] is some(parent) {
    ancestors_inherit(parents, members, id, parent, count - 1, outer)
  }
}
