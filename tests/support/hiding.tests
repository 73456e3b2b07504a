// Two measures of whether one line hides another, for a margin of 12 and a step of 2.
//
// `hidden_spot` is rule 6 as it's worded: within a quarter of a step, for over two margins. It
// searches whole outlines, so it suits boards that have room everywhere.
//
// `longest_overlap` is for crowded boards, where lines may rightly be squeezed to under a quarter
// of a step apart, or meet where two neighbors partly overlap. So it only looks beside the shared
// item, and only counts lines that all but coincide. In return it gives a length, which tests hold
// to one margin or less. Neither measure finds all that the other does.
import outlines { Outline, Point, Rect }
import ./boards { flipped }
import ./geometry { distance_to, rings, sides }
import ./measuring { flipped_rings, lines_at }

// A place where a ring has stayed within a quarter of a step of some others for over two margins.
pub fn hidden_spot(ring: [Point], others: [List<Point>]) -> Point? {
  var length_near = 0.0

  // A stretch may pass the ring's first point, so the walk goes on until it's clear of the others.
  for i, side in sides(ring) + sides(ring) {
    if i >= ring.size and length_near == 0.0 { break }
    (dx, dy) = (side.b.x - side.a.x, side.b.y - side.a.y)
    var along = 0.0
    while along < dx.hypot(dy) {
      share = along / dx.hypot(dy)
      spot = Point { x: side.a.x + share * dx, y: side.a.y + share * dy }
      distance = others.map(other => distance_to(other, spot)).min() else F64.infinity()
      stride = max(distance - 0.5, 0.5)
      length_near = if distance <= 0.5 {
        length_near + min(stride, dx.hypot(dy) - along)
      } else {
        0.0
      }

      if length_near > 24.0 { return spot }
      along += stride
    }
  }

  none
}

test "the measure sees lines that stay together for over two margins, and not ones that cross" {
  square = [(0.0, 0.0), (99.0, 0.0), (99.0, 99.0), (0.0, 99.0)].map(((x, y)) => Point { x, y })
  (width, gap) = each((26.0, 0.4), (26.0, 0.6), (22.0, 0.4), (26.0, -30.0))
  above = [(9.0, -50.0), (9.0 + width, -50.0), (9.0 + width, -gap), (9.0, -gap)].map(
    ((x, y)) => Point { x, y }
  )

  expect (hidden_spot(square, [above]) is not none) == (width > 24.0 and gap == 0.4)
}

// The longest stretch beside an item over which two lines are within a tenth of a step. Lines may
// cross, so it needn't be 0. Those that are over `farthest` out are following a route.
pub fn longest_overlap(item: Rect, drawn: [Outline], farthest: F64 = 48.0) -> Int {
  var longest = 0
  for side in reaches_around(item, drawn) {
    for b in 0..drawn.size {
      for a in 0..b {
        var length = 0
        for reach in side {
          length = if reach[a] < farthest and reach[a].is_near(reach[b], 0.2) {
            length + 1
          } else {
            0
          }

          longest = max(longest, length)
        }
      }
    }
  }

  longest
}

// Walks along each side of an item, a unit at a time. For each place, this has how far out each
// group's first line is.
pub fn reaches_around(item: Rect, drawn: [Outline]) -> List<List<List<F64>>> {
  lines = drawn.map(outline => rings(outline))
  reaches_across(item, lines)
    + reaches_across(flipped(item), lines.map(each => flipped_rings(each)))
}

fn reaches_across(item: Rect, groups: [List<List<Point>>]) -> List<List<List<F64>>> {
  rows = List.filled_by(item.height.to_int_clamped(), i => {
    groups.map(own => lines_at(own, item.y + F64(i)))
  })

  [
    rows.map(row => row.map(lines => least_positive(lines.map(x => item.x - x)))),
    rows.map(row => row.map(lines => least_positive(lines.map(x => x - item.x - item.width)))),
  ]
}

fn least_positive(numbers: [F64]) -> F64 {
  numbers.filter(number => number > 0.0).min() else panic("the item is inside the outline")
}
