// Finds a spot on each outline for its group's name.
import ./border { Border }
import ./box_tree { BoxTree }
import ./family { Family }
import ./forecast { Forecast }
import ./measures { Measures }
import ./plane { Bounds, Segment, Vec, vec }
import ./scene { Board, Scene }

// `at` is on the outline, and `box` is just outside it.
pub data Spot { at: Vec, box: Bounds }

// Whether a point is some fraction of the way along a side.
pub spec fn is_along(point: Vec, side: Segment) -> Bool {
  any fraction: F64 {
    0.0 <= fraction <= 1.0 and identical(point, side.from.mix(side.to, fraction))
  }
}

// Whether a point is on one of a polygon's sides.
pub spec fn is_on(point: Vec, edge: [Vec]) -> Bool {
  any i in 0..edge.size {
    is_along(point, Segment { from: edge[i], to: edge[(i + 1) % edge.size] })
  }
}

// The box with the space between it and its spot.
pub fn Spot.span(self) -> Bounds { @box.union(Bounds { low: @at, high: @at }) }

// The least that a parent's line is from a child's name. It would bend too sharply at the name's
// corners if it were as close as it is to a route.
pub fn swell_radius(margin: F64) -> F64 { 0.75 * margin }

// Knows what a label shouldn't cover: the items, the outlines and the labels placed so far.
// `outlines` has a border for each generation that's been traced, and `forecast` has the rest.
pub type Labeler {
  board: read Board,
  scenes: [Scene],
  family: read Family,
  measures: read Measures,
  forecast: read Forecast,
  outlines: List<Border>,
  placed: List<Bounds>,
}

pub fn Labeler.new(
  board: read Board,
  scenes: [Scene],
  family: read Family,
  measures: read Measures,
  forecast: read Forecast,
) -> Labeler {
  Labeler { board, scenes, family, measures, forecast, outlines: [], placed: [] }
}

pub fn Labeler.add_generation(edit self, take outlines: Border) { @outlines.push(outlines) }

// Lower ranks are preferred.
type Candidate { spot: Spot, rank: (Bool, F64) }

// What's wrong with a box, from the worst harm to the least. `is_on_own_edge` only counts for a
// parent, whose name would look like a child's, and `is_cramped` only counts for a child.
type Clutter { labels: Int, is_on_own_edge: Bool, items: Int, is_cramped: Bool, is_on_line: Bool }

Clutter is Ordered

const no_clutter = Clutter {
  labels: 0,
  is_on_own_edge: false,
  items: 0,
  is_cramped: false,
  is_on_line: false,
}

// Whether a child's name is on nothing but lines, and its parent can swell around it.
fn Clutter.has_room(self) -> Bool { Clutter { ..self, is_on_line: false } == no_clutter }

// The edge that's being labeled. `labels` has those that are near it, and `own` has the edge itself
// if its group has children.
type Site { group: Int, size: Vec, sides: List<Segment>, labels: BoxTree, own: Border }

// Picks the least cluttered spot for a group's label of some size along a clockwise edge.
pub fn Labeler.place(edit self, group: Int, edge: [Vec], size: Vec) -> Spot {
  claim is_on(result.at, edge)

  sides = border.sides(edge)
  candidates = sides.flat_map(side => @candidates_on(side, size))
  prove every candidate in candidates { is_on(candidate.spot.at, edge) }
  var area = candidates[0].spot.box
  for candidate in candidates { area = area.union(candidate.spot.box) }
  labels = BoxTree(@placed.filter(box => box.meets(area.grown(@stride()))))
  own = Border(if @family.heights[group] > 0 { [edge] } else { [] })
  site = Site { group, size, sides, labels, own }

  var best = @least_cluttered(candidates, site)
  if @family.parents[group] is some(parent) and not best.clutter.has_room() {
    // There may still be room between two of those spots.
    openings = sides.flat_map(side => @openings_on(side, site, @scenes[parent]))
    if not openings.is_empty() {
      other = @least_cluttered(openings, site)
      if other.clutter < best.clutter { best = other }
    }
  }

  @placed.push(best.spot.box)
  best.spot
}

type Choice { spot: Spot, clutter: Clutter }

fn Labeler.least_cluttered(self, candidates: [Candidate], site: Site) -> Choice {
  claim any candidate in candidates { identical(result.spot, candidate.spot) }

  ranked = candidates.sorted_by(each => each.rank)
  var best = Choice {
    spot: ranked[0].spot,
    clutter: Clutter { ..no_clutter, labels: Int.max_value() },
  }

  for candidate in ranked {
    // A box can reach across a narrow slit, and end up inside the outline that it names.
    clutter = @clutter(candidate.spot.box, site)
    if clutter < best.clutter and not border.holds(site.sides, candidate.spot.box) {
      best = Choice { spot: candidate.spot, clutter }
    }

    if best.clutter == no_clutter { break }
  }

  best
}

fn Labeler.clutter(self, box: Bounds, site: Site) -> Clutter {
  items = @board.tree.meeting(box)
  var clutter = Clutter {
    labels: site.labels.meeting(box).size,
    is_on_own_edge: site.own.touches(box),
    items: items.size,
    is_cramped: false,
    is_on_line: @outlines.any(outlines => outlines.touches(box)),
  }

  if @family.parents[site.group] is some(parent) {
    // A child's name has room if it misses the items themselves, however narrowly.
    clutter.items = items.count(id => @board.items[id].box.meets(box))
    clutter.is_cramped = not @has_room(box, @scenes[parent])
    clutter.is_on_line = clutter.is_on_line or @may_be_crossed(box, site)
  }

  clutter
}

// Whether a line that's still to be traced is likely to cross a child's name. Its own ancestors'
// won't, since they swell, but they may swell across another name that's close by.
fn Labeler.may_be_crossed(self, box: Bounds, site: Site) -> Bool {
  not site.labels.meeting(box.grown(swell_radius(@measures.margin))).is_empty()
    or @forecast.reaches(box, other => {
      @family.heights[other] >= @outlines.size and not @family.is_ancestor(other, of: site.group)
    })
}

// Whether a parent can swell around a box without coming near its obstacles.
pub fn Labeler.has_room(self, box: Bounds, parent: Scene) -> Bool {
  clearance = @name_clearance()
  not parent.obstacles_in(box.grown(clearance)).any(item => item.box.grown(clearance).meets(box))
}

// The room that a name needs, across or down. On the slant it's still under three margins, unless
// the steps are so coarse that it takes more to keep the name's nodes apart from an obstacle's.
fn Labeler.name_clearance(self) -> F64 { max(2.0 * @measures.margin, @measures.margin / 4.0 + 2.0) }

// No two of a side's candidates are farther apart than this.
fn Labeler.stride(self) -> F64 { max(2.0 * @measures.margin, 4.0) }

// Spots that are spread evenly along one side.
fn Labeler.candidates_on(self, side: Segment, size: Vec) -> List<Candidate> {
  claim every candidate in result { is_along(candidate.spot.at, side) }

  count = 2 * (side.length() / @stride()).to_int_clamped() + 1
  List.filled_by(count, i => @candidate_at(side, middle_of_part(i, count), size))
}

// The middle of each stretch of a side along which a child's name has room.
fn Labeler.openings_on(self, side: Segment, site: Site, parent: Scene) -> List<Candidate> {
  claim every candidate in result { is_along(candidate.spot.at, side) }

  size = site.size
  track = Segment {
    from: @candidate_at(side, 0.0, size).spot.box.center(),
    to: @candidate_at(side, 1.0, size).spot.box.center(),
  }

  var taken = List<Bounds>()
  reach = size.max_abs_component() / 2.0 + @name_clearance()
  site.labels.each_along(track, reach, (_, box) => taken.push(box))
  @board.tree.each_along(track, reach, (id, _) => {
    item = @board.items[id]
    taken.push(if parent.is_obstacle(item) { item.box.grown(@name_clearance()) } else { item.box })
  })

  blocked = taken.filter_map(box => {
    track.span_within(Bounds { low: box.low - size / 2, high: box.high + size / 2 })
  })

  var openings = List<Candidate>(), start = 0.0
  for (enter, leave) in blocked.sorted() + [(1.0, 1.0)] {
    middle = (start + enter) / 2.0
    if 0.0 <= start < middle < 1.0 { openings.push(@candidate_at(side, middle, size)) }
    start = max(start, leave)
  }

  openings
}

// The spot at some fraction of the way along a side. Those that face up come first, and then the
// highest, with a bonus for being on a long side and near its middle.
fn Labeler.candidate_at(self, side: Segment, along: F64, size: Vec) -> Candidate {
  claim identical(result.spot.at, side.from.mix(side.to, along))

  outward = -side.direction().perpendicular()

  // The box stands squarely on a side that's nearly level or upright, and otherwise on its corner.
  lean = (outward * 4.0).max(vec(-1.0, -1.0)).min(vec(1.0, 1.0))
  at = side.from.mix(side.to, along)
  center = at + outward * (@measures.margin / 4.0) + lean.times(size) / 2
  Candidate {
    spot: Spot { at, box: Bounds { low: center - size / 2, high: center + size / 2 } },
    rank: (
      outward.y > -0.9,
      at.y - min(side.length(), 2.0 * @measures.margin) + (along - 0.5).abs(),
    ),
  }
}

// How far along a side the middle of one of its equal parts is.
fn middle_of_part(part: Int, count: Int) -> F64 {
  require 0 <= part < count <= 1 << 48

  claim 0.0 <= result <= 1.0

  (F64(part) + 0.5) / F64(count)
}
