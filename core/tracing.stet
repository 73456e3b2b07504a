// Turns a group's shapes into polygons, and finds the outsiders that they couldn't leave out.
import ./border { Border }
import ./contour { Crossing, Ring }
import ./footprint { Footprint }
import ./islands { Island, is_partition, sort_into_islands }
import ./measures { Measures }
import ./plane { Vec, rounding }
import ./region { Shape }
import ./scene { Scene, is_rising }
import ./smoothing { polygon_of }
import ./sparing { Spared }

// Around a corner whose radius is under this many steps, smoothing could cost a group a tenth of a
// step of its own margin.
const tight_radius = 6.0

// One connected part of a group's outline. `members` are the items' ids.
pub data Patch { edge: List<Vec>, holes: List<List<Vec>>, members: List<Int> }

pub spec fn Patch.has_clear_corners(self, scene: Scene) -> Bool {
  (every corner in @edge { scene.is_clear_at(corner) }) and every hole in @holes {
    every corner in hole { scene.is_clear_at(corner) }
  }
}

pub spec fn are_patches_of(patches: [Patch], scene: Scene) -> Bool {
  is_partition(patches.map(patch => patch.members), scene.members)
    and every patch in patches { patch.has_clear_corners(scene) }
}

// The islands of a group's region, which surround `inner`. Their rings are smooth.
pub fn islands_of(
  scene: Scene,
  shapes: [Shape],
  inner: Footprint,
  spared: Spared,
  measures: Measures,
  group: Int,
) -> List<Island> {
  claim is_partition(result.map(island => island.members), range_list(0, scene.members.size))
  claim every island in result { is_allowed_island(scene, island) }

  rings = region.trace_region(scene, shapes, inner.rows(), measures.margin)
  obstacles = if contour.bounds_of(rings) is some(area) { scene.obstacles_in(area) } else { [] }
  islands = sort_into_islands(
    rings,
    scene.member_items().map(item => item.block.middle()),
    obstacles.map(item => item.block.middle()) + spared.corners(),
  )

  prove every island in islands { is_allowed_island(scene, island) }

  is_tight = has_tight_corners(measures, group)
  islands.map(island => Island {
    edge: finished(island.edge, is_tight, inner, spared, scene),
    holes: island.holes.map(hole => finished(hole, is_tight, inner, spared, scene)),
    members: island.members,
  })
}

// Whether a group's rings are only smoothed outward, to keep its margin around corners (rule 14).
//
// The board's margin is left out on purpose. It's only this tight on a coarser grid than the
// default, where that rule doesn't apply, and where the outlines of boards that give no margins
// mustn't move from how they've always been drawn. It goes by the margin's value, since giving the
// board's is the same as giving none (rule 15).
fn has_tight_corners(measures: Measures, group: Int) -> Bool {
  not measures.has_boards_margin(group) and measures.own_margins[group] < tight_radius
}

fn finished(ring: Ring, is_tight: Bool, inner: Footprint, spared: Spared, scene: Scene) -> Ring {
  claim if is_allowed(scene, ring) { is_allowed(scene, result) }

  var smooth = if is_tight { smoothing.smoothed_outward(ring) } else { smoothing.smoothed(ring) }
  inner.push_out(edit smooth, scene)
  spared.draw_back(edit smooth)
  smooth
}

pub fn patches_of(scene: Scene, islands: [Island]) -> List<Patch> {
  proved require is_partition(
    islands.map(island => island.members),
    range_list(0, scene.members.size),
  )
  proved require every island in islands { is_allowed_island(scene, island) }

  claim are_patches_of(result, scene)

  islands.map(island => Patch {
    edge: polygon_of(island.edge),
    holes: island.holes.map(hole => polygon_of(hole)),
    members: island.members.map(position => scene.members[position]),
  })
}

pub spec fn is_allowed_island(scene: Scene, island: Island) -> Bool {
  is_allowed(scene, island.edge) and every hole in island.holes { is_allowed(scene, hole) }
}

spec fn is_allowed(scene: Scene, ring: Ring) -> Bool {
  every crossing in ring { scene.allows(crossing.exit) }
}

proof fn allowed_ring_is_clear(scene: Scene, ring: Ring, point: Vec) {
  about is_allowed(scene, ring), smoothing.is_on_exit_of(ring, point)

  claim if is_allowed(scene, ring) and smoothing.is_on_exit_of(ring, point) {
    scene.is_clear_at(point)
  }

  prove every crossing: Crossing {
    if scene.allows(crossing.exit) { scene.is_clear_at(crossing.position()) }
  } by {
    prove every id, item in scene.board.items {
      if item.box.has(crossing.position()) { crossing.exit.is_within(item.block) }
    } by {
      contour.is_in_box_only_between_its_nodes(crossing, item.box, item.block)
    }
  }
}

pub fn polygons(patches: [Patch]) -> List<List<Vec>> {
  patches.flat_map(patch => [patch.edge] + patch.holes)
}

// The outsiders that are wholly or partly inside the patches.
pub fn enclosed(scene: Scene, patches: [Patch]) -> List<Int> {
  claim is_rising(result) and every id in result { scene.is_crowding(id) }

  crowding = scene.crowding_outsiders()
  if crowding.is_empty() { return [] }
  border = Border(polygons(patches))
  crowding.filter(id => {
    // One that's all but touching counts too, since the outline still has to be scaled back.
    box = scene.board.items[id].box
    border.touches(box.grown(rounding)) or border.surrounds(box.low)
  })
}
