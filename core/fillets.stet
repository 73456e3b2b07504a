// Rounds the joints between a group's shapes, by rolling a disc around the outside of them all.
// Whatever the disc can't reach is filled in. That rounds corners and closes slits, and adds
// nothing where the edge is straight or curves away.
import ./plane { Bounds, Vec, vec }
import ./region { Core }

// A node that's over this far from the edge has no neighbor on the other side, so its depth needn't
// be exact.
pub const band = 1.5

// The disc may overlap the shapes by this much in all, to allow for rounding. If each shape had its
// own allowance, a slit could be open along its middle and shut at its sides. It isn't a round
// number, so that no likely gap is on the very limit.
const slack = 1.0 / 8191.0

// A shape as it is near some point, which is `excess` beyond its edge.
pub data Surface { core: Core, radius: F64, excess: F64 }

// How far a point is beyond the edge.
fn Surface.distance(self, point: Vec) -> F64 { @core.distance(point) - @radius }

// A shape whose edge is farther than this from a point has no part in its depth. It can't touch a
// disc that's near the point, or one that meets that disc from the other side of a gap.
pub fn reach(fillet: F64) -> F64 { 3.0 * fillet + 2.0 }

// About how far inside some surfaces a point is, once their joints are rounded to a radius of
// `fillet`.
pub fn depth(point: Vec, surfaces: [Surface], fillet: F64) -> F64 {
  nearest = surfaces.min_by(surface => surface.excess) else return -1.0
  unrounded = -nearest.excess
  is_near_edge = -fillet < unrounded < min(band, nearest.radius)
  if not is_near_edge or surfaces.size == 1 { return unrounded }

  // Along most of the edge, nothing stops the disc from resting on the nearest shape.
  disc = Disc { radius: fillet, surfaces }
  outward = (point - nearest.core.nearest(point)).normalize_or_zero()
  if disc.overlap(surfaces, point + outward * (fillet + unrounded)) <= slack { return unrounded }

  // In a gap that stays open, the edge can be half as far again from a disc's center as its rim is.
  center = disc.nearest_fit(point, 1.5 * fillet + band) else return band
  rounded = (center - point).length() - fillet
  if rounded <= -band or not disc.is_met_from_beyond(center) { return rounded }

  // A name makes a joint on one side of the gap, which is rounded as if the other weren't there.
  if not surfaces.any(surface => surface.core is :name(_)) { return unrounded }
  this_side = surfaces.filter(surface => surface.excess < fillet)

  // allow(may-not-terminate): each call has fewer surfaces than its caller.
  if this_side.size < surfaces.size { depth(point, this_side, fillet) } else { unrounded }
}

// A disc that has to stay outside some surfaces.
type Disc { radius: F64, surfaces: [Surface] }

// How far the disc reaches into some surfaces, in all.
fn Disc.overlap(self, some_surfaces: [Surface], center: Vec) -> F64 {
  var overlap = 0.0
  for surface in some_surfaces {
    if is_within(center, surface.core.nearest(center), surface.radius + @radius) {
      overlap += @radius - surface.distance(center)
    }
  }

  overlap
}

fn is_within(a: Vec, b: Vec, limit: F64) -> Bool { (a - b).length_squared() < limit * limit }

// The nearest center at which the disc fits, if there's one within `limit` of a point. Unless it's
// the point itself, it's the nearest spot on one track, or where two cross.
fn Disc.nearest_fit(self, point: Vec, limit: F64) -> Vec? {
  var met = List<Surface>()
  var unmet = @surfaces.filter(each => each.distance(point) < limit + @radius)
  var tracks = List<Track>(), centers = List<Vec>(), best = point

  // Most shapes never get in the way, so each pass adds just the one that's most in the way of the
  // best center so far.
  while @overlap(met, best) + @overlap(unmet, best) > slack {
    worst = unmet.find_min_by(surface => surface.distance(best))
      else panic("every center clears the shapes that were met")

    blocker = unmet.swap_remove(worst)
    met.push(blocker)
    earlier = tracks.size
    blocker.each_track(@radius, track => {
      if not is_within(track.nearest(point), point, limit) { return }
      centers.push(track.nearest(point))
      for other in tracks[..earlier] {
        track.each_crossing(other, at => if is_within(at, point, limit) { centers.push(at) })
      }

      tracks.push(track)
    })

    centers.retain(center => @overlap(met, center) <= slack)
    best = try centers.min_by(center => (center - point).length_squared())
  }

  best
}

// Whether the disc is stuck in a gap, and one that came from the other side would get within a
// quarter of a radius of it. Filling between them would leave two spikes or a thread, so such a gap
// stays open.
fn Disc.is_met_from_beyond(self, center: Vec) -> Bool {
  var ahead = vec(0.0, 0.0)
  for surface in @surfaces {
    if surface.distance(center) < @radius + slack {
      ahead += (surface.core.nearest(center) - center).normalize_or_zero()
    }
  }

  // Between parallel sides, nothing is ahead. Otherwise the search stops just short of `center`.
  direction = ahead.normalize() else return false
  beyond = center + direction * (1.3 * @radius)
  other = @nearest_fit(beyond, 1.25 * @radius) else return false
  is_within(other, center, 2.25 * @radius)
}

// What the disc's center follows, as it rolls along a side or around a corner.
type Track = line(Line) | circle(Circle)

// `normal` has a length of 1.
type Line { through: Vec, normal: Vec }
type Circle { center: Vec, radius: F64 }

// Visits whole lines and circles. Their spare parts do no harm, since each center is tested.
fn Surface.each_track(self, disc_radius: F64, visit: fn(Track)) {
  (offset, corners) = (@radius + disc_radius, corners_of(@core))
  if corners[0] == corners[2] {
    visit(:circle(Circle { center: corners[0], radius: offset }))
  }

  for i, corner in corners {
    normal = (corner - corners[(i + 1) % 4]).perpendicular().normalize() else continue
    visit(:circle(Circle { center: corner, radius: offset }))
    visit(:line(Line { through: corner + normal * offset, normal }))
  }
}

// The corners in clockwise order. A leg counts as a box with no width. Only a point has its first
// and third in one place, and it has no sides.
fn corners_of(core: Core) -> [Vec; 4] {
  if core is :leg(leg) { return [leg.from, leg.to, leg.to, leg.from] }
  Bounds { low, high } = core.bounds()
  [low, vec(high.x, low.y), high, vec(low.x, high.y)]
}

fn Track.nearest(self, point: Vec) -> Vec {
  match self {
    :line(line) => line.nearest(point)
    :circle(circle) => circle.center + (point - circle.center).normalize_or_zero() * circle.radius
  }
}

fn Line.nearest(self, point: Vec) -> Vec { point + @normal * @normal.dot(@through - point) }

fn Track.each_crossing(self, other: Track, visit: fn(Vec)) {
  match (self, other) {
    (:line(a), :line(b)) => {
      along = a.normal.perpendicular()
      slope = b.normal.dot(along)
      if slope != 0.0 {
        visit(a.through + along * (b.normal.dot(b.through - a.through) / slope))
      }
    }
    (:line(line), :circle(circle)) | (:circle(circle), :line(line)) => circle.each_on(line, visit)
    (:circle(a), :circle(b)) => {
      // Two circles cross on a line that's square to the one between their centers.
      apart = (b.center - a.center).length()
      if apart == 0.0 { return }
      normal = (b.center - a.center) / apart
      along = (apart + (a.radius - b.radius) * (a.radius + b.radius) / apart) / 2.0
      a.each_on(Line { through: a.center + normal * along, normal }, visit)
    }
  }
}

// Visits the points where a line crosses the circle.
fn Circle.each_on(self, line: Line, visit: fn(Vec)) {
  middle = line.nearest(@center)
  half_squared = @radius * @radius - (middle - @center).length_squared()
  if half_squared < 0.0 { return }
  half = line.normal.perpendicular() * half_squared.sqrt()
  visit(middle + half)
  visit(middle - half)
}
