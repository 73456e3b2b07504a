// Points, upright boxes and line segments. As on a screen, y grows downward.
import vectors

pub type Vec = vectors.Vec2<F64>

pub fn vec(x: F64, y: F64) -> Vec { vectors.vec2(x, y) }

// How far a side or a corner can move, in steps, on its way from or to the caller's units.
pub const rounding = 1e-6

// An upright box, including its border. It may have no width or no height.
pub data Bounds { low: Vec, high: Vec }

pub fn Bounds.grown(self, by: F64) -> Bounds {
  Bounds { low: @low - vec(by, by), high: @high + vec(by, by) }
}

// Like `covers`, but it says nothing of a side that isn't a number. Such a box meets nothing.
pub spec fn Bounds.is_around(self, other: Bounds) -> Bool {
  (other.low.x.is_nan() or @low.x <= other.low.x)
    and (other.low.y.is_nan() or @low.y <= other.low.y)
    and (other.high.x.is_nan() or other.high.x <= @high.x)
    and (other.high.y.is_nan() or other.high.y <= @high.y)
}

pub fn Bounds.union(self, other: Bounds) -> Bounds {
  claim result.is_around(self) and result.is_around(other)

  Bounds {
    low: vec(@low.x.min_ignoring_nan(other.low.x), @low.y.min_ignoring_nan(other.low.y)),
    high: vec(@high.x.max_ignoring_nan(other.high.x), @high.y.max_ignoring_nan(other.high.y)),
  }
}

pub fn Bounds.size(self) -> Vec { @high - @low }

// The width plus the height, which is greater for a box than for any other that it covers.
pub fn Bounds.girth(self) -> F64 { @size().x + @size().y }

pub fn Bounds.center(self) -> Vec { (@low + @high) / 2 }

pub spec fn Bounds.has(self, point: Vec) -> Bool {
  @low.x <= point.x <= @high.x and @low.y <= point.y <= @high.y
}

pub fn Bounds.meets(self, other: Bounds) -> Bool {
  @low.x <= other.high.x
    and other.low.x <= @high.x
    and @low.y <= other.high.y
    and other.low.y <= @high.y
}

pub fn Bounds.covers(self, other: Bounds) -> Bool {
  @low.x <= other.low.x
    and other.high.x <= @high.x
    and @low.y <= other.low.y
    and other.high.y <= @high.y
}

// Like `covers`, but sides that were flush before they were rounded still count as flush.
pub fn Bounds.holds(self, other: Bounds) -> Bool { @grown(rounding).covers(other) }

// The point of the box that's nearest to `point`.
pub fn Bounds.nearest(self, point: Vec) -> Vec { point.max(@low).min(@high) }

pub fn Bounds.distance(self, point: Vec) -> F64 { (point - @nearest(point)).length() }

// The space between two boxes, across and down. Either is 0 where they overlap that way.
pub fn Bounds.separation(self, other: Bounds) -> Vec {
  (other.low - @high).max(@low - other.high).max(vec(0.0, 0.0))
}

// The shortest distance between two boxes.
pub fn Bounds.gap(self, other: Bounds) -> F64 { @separation(other).length() }

pub data Segment { from: Vec, to: Vec }

pub fn Segment.length(self) -> F64 { (@to - @from).length() }

pub fn Segment.direction(self) -> Vec { (@to - @from).normalize_or_zero() }

// Whether two segments are within about 25 degrees of parallel.
pub fn Segment.is_aligned_with(self, other: Segment) -> Bool {
  @direction().dot(other.direction()).abs() >= 0.9
}

pub fn Segment.bounds(self) -> Bounds { Bounds { low: @from.min(@to), high: @from.max(@to) } }

// The point of the segment that's nearest to `point`.
pub fn Segment.nearest(self, point: Vec) -> Vec {
  // It's never off the segment, so `distance` can't make a far point seem near.
  claim identical(result, @from) or identical(result, @to) or any fraction: F64 {
    not (fraction < 0.0 or fraction > 1.0) and identical(result, @from + (@to - @from) * fraction)
  }

  along = @to - @from
  progress = (point - @from).dot(along)
  if progress <= 0.0 { return @from }
  if progress >= along.length_squared() { return @to }
  @from + along * (progress / along.length_squared())
}

pub fn Segment.distance(self, point: Vec) -> F64 { (point - @nearest(point)).length() }

pub fn Segment.meets(self, box: Bounds) -> Bool {
  if not @bounds().meets(box) { return false }

  // They're now only apart if the whole box is on one side of the segment's line.
  along = @to - @from
  half = box.size() / 2
  along.cross(box.center() - @from).abs() <= along.x.abs() * half.y + along.y.abs() * half.x
}

// The shortest distance between the segment and the box.
pub fn Segment.gap(self, box: Bounds) -> F64 {
  if @meets(box) { return 0.0 }
  var gap = min(box.distance(@from), box.distance(@to))
  for corner in [box.low, box.high, vec(box.low.x, box.high.y), vec(box.high.x, box.low.y)] {
    gap = min(gap, @distance(corner))
  }

  gap
}

// The shortest distance between two segments.
pub fn Segment.gap_to(self, other: Segment) -> F64 {
  if @divides(other) and other.divides(self) and @bounds().meets(other.bounds()) { return 0.0 }
  min(
    min(@distance(other.from), @distance(other.to)),
    min(other.distance(@from), other.distance(@to)),
  )
}

// Whether another segment's ends are on opposite sides of this one's line.
fn Segment.divides(self, other: Segment) -> Bool {
  along = @to - @from
  along.cross(other.from - @from) * along.cross(other.to - @from) < 0.0
}

// The length of the part of the segment that's in the box.
pub fn Segment.length_within(self, box: Bounds) -> F64 {
  (enter, leave) = @span_within(box) else return 0.0
  (leave - enter) * @length()
}

// How much of the segment is within `width` of another. Segments that just cross don't count.
pub fn Segment.length_alongside(self, other: Segment, width: F64) -> F64 {
  if not @is_aligned_with(other) { return 0.0 }
  along = @direction()
  (from, to) = (other.from - @from, other.to - @from)
  turned = Segment {
    from: vec(along.dot(from), along.cross(from)),
    to: vec(along.dot(to), along.cross(to)),
  }

  turned.length_within(Bounds { low: vec(0.0, -width), high: vec(@length(), width) })
}

// How far along the segment it enters and leaves the box, as fractions of its length.
pub fn Segment.span_within(self, box: Bounds) -> (F64, F64)? {
  if not @meets(box) { return none }
  var enter = 0.0, leave = 1.0
  for axis in 0..2 {
    along = (@to - @from).component(axis)
    if along == 0.0 { continue }
    at_low = (box.low - @from).component(axis) / along
    at_high = (box.high - @from).component(axis) / along
    enter = max(enter, min(at_low, at_high))
    leave = min(leave, max(at_low, at_high))
  }

  (enter, leave)
}

// The segments of an open path.
pub fn legs(path: [Vec]) -> List<Segment> {
  List.filled_by(max(path.size - 1, 0), i => Segment { from: path[i], to: path[i + 1] })
}

// Drops those points of a path that it can lose without moving by more than `tolerance`. It keeps
// both ends.
pub fn thinned(path: [Vec], tolerance: F64) -> List<Vec> {
  needed_points(path, tolerance).map(i => path[i])
}

// Whether no point of a path between two others is over `tolerance` from the line that joins them.
pub spec fn can_skip(path: [Vec], first: Int, last: Int, tolerance: F64) -> Bool {
  0 <= first < last < path.size and every i in first + 1..last {
    not (Segment { from: path[first], to: path[last] }.distance(path[i]) > tolerance)
  }
}

// The positions of the points that a path has to keep, in order (Douglas and Peucker's method).
pub fn needed_points(path: [Vec], tolerance: F64) -> List<Int> {
  require path.size >= 2

  claim result.size >= 2 and result[0] == 0 and result[result.size - 1] == path.size - 1
  claim every i in result { 0 <= i < path.size }
  claim every k in 1..result.size { can_skip(path, result[k - 1], result[k], tolerance) }

  // On a long, wavy path the farthest point can be near one end each time, which takes quadratic
  // time. Once that's plainly happening, long stretches are split in the middle instead.
  var allowance = 64 * path.size
  var kept: List<Int> = [0], first = 0, ends: List<Int> = [path.size - 1]
  while ends.last() is some(last) {
    invariant kept.size >= 1 and kept[0] == 0 and kept[kept.size - 1] == first and first >= 0
    invariant if ends.is_empty() { first == path.size - 1 } else { ends[0] == path.size - 1 }
    invariant every i in kept { 0 <= i < path.size }
    invariant every end in ends { first < end < path.size }
    invariant every b in 0..ends.size {
      every a in 0..b { ends[a] > ends[b] }
    }

    invariant every k in 1..kept.size { can_skip(path, kept[k - 1], kept[k], tolerance) }

    if farthest_between(path, first, last, tolerance) is some(farthest) {
      allowance -= last - first
      ends.push(if allowance < 0 and last - first > 256 { (first + last) / 2 } else { farthest })
    } else {
      kept.push(last)
      first = last
      _ = ends.pop()
    }
  }

  kept
}

// The point between two others that's farthest from the line that joins them, if it's too far.
fn farthest_between(path: [Vec], first: Int, last: Int, tolerance: F64) -> Int? {
  require 0 <= first < last < path.size

  claim if result is some(i) { first < i < last } else { can_skip(path, first, last, tolerance) }

  chord = Segment { from: path[first], to: path[last] }
  var farthest: Int? = none, distance = tolerance
  for i in first + 1..last {
    invariant if farthest is some(found) {
      first < found < last
    } else {
      identical(distance, tolerance)
        and every j in first + 1..i { not (chord.distance(path[j]) > tolerance) }
    }

    here = chord.distance(path[i])
    if here > distance { (farthest, distance) = (i, here) }
  }

  farthest
}
