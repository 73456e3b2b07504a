// Finished outlines, indexed to say quickly what they touch.
import ./box_tree { BoxTree }
import ./plane { Bounds, Segment, Vec, vec }

// The sides of a closed polygon.
pub fn sides(polygon: [Vec]) -> List<Segment> {
  List.filled_by(polygon.size, i => Segment {
    from: polygon[i],
    to: polygon[(i + 1) % polygon.size],
  })
}

pub type Border { sides: List<Segment>, tree: BoxTree }

pub fn Border.new(polygons: [List<Vec>]) -> Border {
  all = polygons.flat_map(polygon => sides(polygon))
  Border { tree: BoxTree(all.map(side => side.bounds())), sides: all }
}

pub fn Border.touches(self, box: Bounds) -> Bool {
  @tree.meeting(box).any(id => @sides[id].meets(box))
}

// Whether an odd number of the polygons lie around a point.
pub fn Border.surrounds(self, point: Vec) -> Bool {
  ray = Bounds { low: point, high: vec(F64.infinity(), point.y) }
  @tree.meeting(ray).count(id => is_right_of(@sides[id], point)) % 2 == 1
}

// Whether a box is wholly inside one polygon. This looks at every side, so it needs no index.
pub fn holds(edge: [Segment], box: Bounds) -> Bool {
  edge.count(side => is_right_of(side, box.low)) % 2 == 1 and not edge.any(side => side.meets(box))
}

// Whether a side crosses the level line that runs to the right from a point.
fn is_right_of(side: Segment, point: Vec) -> Bool {
  along = side.to - side.from
  (side.from.y > point.y) != (side.to.y > point.y)
    and (along.cross(point - side.from) > 0.0) == (along.y > 0.0)
}
