// The shapes by which parents go around their descendants' names.
//
// Names are placed after the layers are settled, so a swell has no layer of its own. Instead it
// widens if its edge would run along the line of a stranger, which is a group that's
// neither an ancestor nor a descendant.
import ./border
import ./family { Family }
import ./forecast { Forecast }
import ./labels
import ./measures { Measures }
import ./plane { Bounds, Vec, vec }
import ./region { Layer, Shape, Sketch }
import ./scene { Scene }

// A swell may widen by up to this many eighths of the spacing.
const most_eighths = 32

// What widening by a whole spacing takes off a swell's score, which is 1 if it's clear of all
// lines.
const widening_cost = 0.15

// Lines run together if they're near at this many probes in a row.
const probes_in_run = 4

// `by_group` has the swells so far.
pub type Swells {
  scenes: [Scene],
  family: read Family,
  measures: read Measures,
  forecast: read Forecast,
  by_group: Map<Int, List<Shape>>,
}

// `scenes` has each group's.
pub fn Swells.new(
  scenes: [Scene],
  family: read Family,
  measures: read Measures,
  forecast: read Forecast,
) -> Swells {
  Swells { scenes, family, measures, forecast, by_group: Map() }
}

pub fn Swells.of(self, group: Int) -> [Shape] { @by_group.get(group) else [] }

// Has a parent go around its child's swells, and the boxes of its names.
pub fn Swells.add(edit self, parent: Int, child: Int, names: [Bounds]) {
  spacing = @measures.spacing
  inherited = @of(child).map(swell => {
    Shape(swell.core, Layer { ..swell.plain, radius: swell.radius + spacing })
  })

  // Each of the parent's ancestors will add a layer.
  radius = labels.swell_radius(@measures.margin)
  outermost = radius + spacing * F64(@family.depths[parent])
  direct = names.map(box => Shape(:name(box), Layer { radius, innermost: radius, outermost }))

  rivals = @by_group.keys().filter(other => not @family.are_in_line(parent, other))
  for swell in inherited + direct {
    fitted = @kept_apart(parent, swell, rivals)
    @by_group.get_or_insert(parent, []).push(fitted)
  }
}

// The swell at the width that best keeps its edge off strangers' lines. `rivals` are the strangers
// that have swells.
fn Swells.kept_apart(self, group: Int, swell: Shape, rivals: [Int]) -> Shape {
  spacing = @measures.spacing
  area = swell.core.bounds().grown(swell.radius + spacing * (F64(most_eighths) / 8.0 + 1.0))
  near = @shapes_near(area, [group] + rivals)
  strangers = near.filter_map((other, shapes) => {
    if @family.are_in_line(group, other) { none } else { Sketch(@scenes[other], shapes, area) }
  })

  if strangers.is_empty() or spacing == 0.0 { return swell }
  own = Sketch(@scenes[group], near.get(group) else [], area)
  var best = copy swell, best_score = -F64.infinity()
  for eighths in 0..=most_eighths {
    (extra, cost) = (spacing * F64(eighths) / 8.0, widening_cost * F64(eighths) / 8.0)
    if 1.0 - cost <= best_score { break }
    (radius, outermost) = (swell.radius + extra, swell.outermost + extra)
    wider = Shape(swell.core, Layer { ..swell.plain, radius, outermost })
    probes = @probes_around(wider, Sketch(@scenes[group], [wider], area))

    // Getting off a line at all counts for more than getting a whole spacing from it.
    score = (@separation(probes, own, strangers) / spacing).sqrt() - cost
    if score > best_score { (best, best_score) = (wider, score) }
  }

  best
}

// Each group's members and routes that reach into an area, and those of the swells of `swollen`.
fn Swells.shapes_near(self, area: Bounds, swollen: [Int]) -> Map<Int, List<Shape>> {
  var near = @forecast.shapes_near(area)
  for group in swollen {
    for swell in @of(group) {
      if swell.reaches(area) { near.get_or_insert(group, []).push(swell) }
    }
  }

  near
}

// Points all around a swell's edge, in order and about half a margin apart. `alone` has just the
// swell.
fn Swells.probes_around(self, swell: Shape, alone: Sketch) -> List<Vec> {
  Bounds { low, high } = swell.core.bounds().grown(swell.radius)
  border.sides([low, vec(high.x, low.y), high, vec(low.x, high.y)]).flat_map(side => {
    count = (side.length() / max(@measures.margin / 2.0, 1.0)).ceil().to_int_clamped(low: 1)
    List.filled_by(count, i => {
      point = side.from.mix(side.to, F64(i) / F64(count))
      point - (point - swell.core.nearest(point)).normalize_or_zero() * alone.excess_at(point)
    })
  })
}

// How near a stranger's line stays to a whole run of probes, or the spacing if that's less. A probe
// that's inside the group's other shapes isn't on its line, and doesn't count.
fn Swells.separation(self, probes: [Vec], own: Sketch, strangers: [Sketch]) -> F64 {
  spacing = @measures.spacing
  is_covered = probes.map(probe => own.excess_at(probe) < 0.0)
  var least = spacing
  for stranger in strangers {
    gaps = List.filled_by(probes.size, i => {
      if is_covered[i] { spacing } else { stranger.excess_at(probes[i]).abs() }
    })

    for first in 0..gaps.size {
      var widest = 0.0
      for i in first..first + probes_in_run { widest = max(widest, gaps[i % gaps.size]) }
      least = min(least, widest)
    }
  }

  least
}
