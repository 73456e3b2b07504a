// Turns a group's shapes into polygons, and finds the outsiders that they couldn't leave out.
import ./border { Border }
import ./nesting
import ./plane { Vec }
import ./region { Shape }
import ./scene { Scene, is_rising }
import ./smoothing { polygon_of }

// An outsider this near an outline counts as touching it, since scaling back to the caller's units
// rounds a little.
const rounding = 1e-6

// One connected part of a group's outline. `members` are the items' ids.
pub data Patch { edge: List<Vec>, holes: List<List<Vec>>, members: List<Int> }

pub fn patches_of(scene: Scene, shapes: [Shape], margin: F64) -> List<Patch> {
  claim nesting.is_partition(result.map(patch => patch.members), scene.members)

  islands = nesting.islands(
    region.trace_region(scene, shapes, margin),
    scene.member_items().map(item => item.block.middle()),
    scene.obstacle_nodes(),
  )

  islands.map(island => Patch {
    edge: polygon_of(island.edge),
    holes: island.holes.map(hole => polygon_of(hole)),
    members: island.members.map(position => scene.members[position]),
  })
}

pub fn polygons(patches: [Patch]) -> List<List<Vec>> {
  patches.flat_map(patch => [patch.edge] + patch.holes)
}

// The outsiders that are wholly or partly inside the patches.
pub fn enclosed(scene: Scene, patches: [Patch]) -> List<Int> {
  claim is_rising(result) and every id in result { scene.is_crowding(id) }

  crowding = scene.crowding_outsiders()
  if crowding.is_empty() { return [] }
  border = Border(polygons(patches))
  crowding.filter(id => {
    box = scene.board.items[id].box
    border.touches(box.grown(rounding)) or border.surrounds(box.low)
  })
}
