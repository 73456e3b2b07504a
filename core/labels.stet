// Finds a spot on each outline for its group's name.
import ./border { Border }
import ./box_tree { BoxTree }
import ./plane { Bounds, Segment, Vec, vec }

// `at` is on the outline, and `box` is just outside it.
pub data Spot { at: Vec, box: Bounds }

// Whether a point is some fraction of the way along a side.
pub spec fn is_along(point: Vec, side: Segment) -> Bool {
  any fraction: F64 {
    0.0 <= fraction <= 1.0 and identical(point, side.from.mix(side.to, fraction))
  }
}

// Whether a point is on one of a polygon's sides.
pub spec fn is_on(point: Vec, edge: [Vec]) -> Bool {
  any i in 0..edge.size {
    is_along(point, Segment { from: edge[i], to: edge[(i + 1) % edge.size] })
  }
}

// Knows what a label shouldn't cover: the items, the outlines and the labels placed so far.
pub type Labeler { items: read BoxTree, outlines: Border, margin: F64, placed: List<Bounds> }

pub fn Labeler.new(items: read BoxTree, take outlines: Border, margin: F64) -> Labeler {
  Labeler { items, outlines, margin, placed: [] }
}

// Lower ranks are preferred.
type Candidate { spot: Spot, rank: (Bool, F64) }

// Picks the least cluttered spot for a label of some size along a clockwise edge.
pub fn Labeler.place(edit self, edge: [Vec], size: Vec) -> Spot {
  claim is_on(result.at, edge)

  sides = border.sides(edge)
  candidates = sides.flat_map(side => @candidates_on(side, size)).sorted_by(each => each.rank)
  prove every candidate in candidates { is_on(candidate.spot.at, edge) }
  var area = candidates[0].spot.box
  for candidate in candidates { area = area.union(candidate.spot.box) }
  labels = BoxTree(@placed.filter(box => box.meets(area)))

  var best = candidates[0].spot, least = (Int.max_value(), 0, false)
  for candidate in candidates {
    // Hiding another name is worst, and lying across a line does the least harm.
    box = candidate.spot.box
    clutter = (labels.meeting(box).size, @items.meeting(box).size, @outlines.touches(box))

    // A box can reach across a narrow slit, and end up inside the outline that it names.
    if clutter < least and not border.holds(sides, box) {
      (best, least) = (candidate.spot, clutter)
    }

    if least == (0, 0, false) { break }
  }

  @placed.push(best.box)
  best
}

// Spots along one side. Those that face up come first, and then the highest, with a bonus for
// being on a long side and near its middle.
fn Labeler.candidates_on(self, side: Segment, size: Vec) -> List<Candidate> {
  claim every candidate in result { is_along(candidate.spot.at, side) }

  outward = -side.direction().perpendicular()

  // The box stands squarely on a side that's nearly level or upright, and otherwise on its corner.
  lean = (outward * 4.0).max(vec(-1.0, -1.0)).min(vec(1.0, 1.0))
  count = 2 * (side.length() / max(2.0 * @margin, 4.0)).to_int_clamped() + 1
  List.filled_by(count, i => {
    along = middle_of_part(i, count)
    at = side.from.mix(side.to, along)
    center = at + outward * (@margin / 4.0) + lean.times(size) / 2
    Candidate {
      spot: Spot { at, box: Bounds { low: center - size / 2, high: center + size / 2 } },
      rank: (outward.y > -0.9, at.y - min(side.length(), 2.0 * @margin) + (along - 0.5).abs()),
    }
  })
}

// How far along a side the middle of one of its equal parts is.
fn middle_of_part(part: Int, count: Int) -> F64 {
  require 0 <= part < count <= 1 << 48

  claim 0.0 <= result <= 1.0

  (F64(part) + 0.5) / F64(count)
}
