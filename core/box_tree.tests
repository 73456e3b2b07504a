import random
import ./plane { vec }

fn random_segment(edit rng: random.Rng) -> Segment {
  from = vec(F64(rng.below(100)), F64(rng.below(100)))
  Segment { from, to: from + vec(F64(rng.below(41) - 20), F64(rng.below(41) - 20)) }
}

test "a tree finds the same boxes as looking at each one" (seed: u32, count: u8) {
  var rng = random.new(seed)
  boxes = List.filled_by(count, _ => random_segment(edit rng).bounds())
  ids = List.filled_by(count, id => id)
  tree = BoxTree(boxes)
  segment = random_segment(edit rng)
  area = segment.bounds()
  expect tree.meeting(area).sorted() == ids.filter(id => boxes[id].meets(area))

  var along = List<Int>()
  tree.each_along(segment, 3.0, (id, _) => along.push(id))
  expect along.sorted() == ids.filter(id => segment.meets(boxes[id].grown(3.0)))
  expect (tree.bounds() is none) == boxes.is_empty()
}

test "a tree finds as near a box as looking at each one" (seed: u32, count: u8) {
  var rng = random.new(seed)
  boxes = List.filled_by(count, _ => random_segment(edit rng).bounds())
  point = random_segment(edit rng).from

  // Every third box isn't wanted.
  distances = List.filled_by(count, id => if id % 3 == 0 {
    F64.infinity()
  } else {
    boxes[id].distance(point)
  })

  found = BoxTree(boxes).nearest(box => box.distance(point), id => distances[id])
  expect found.map(id => distances[id]) == distances.filter(each => each.is_finite()).min()
}
