// Finished outlines, indexed to say quickly what they touch.
import ./box_tree { BoxTree }
import ./plane { Bounds, Segment, Vec, vec }

// The sides of a closed polygon.
pub fn sides(polygon: [Vec]) -> List<Segment> {
  List.filled_by(polygon.size, i => Segment {
    from: polygon[i],
    to: polygon[(i + 1) % polygon.size],
  })
}

pub type Border { sides: List<Segment>, tree: BoxTree }

pub fn Border.new(polygons: [List<Vec>]) -> Border {
  all = polygons.flat_map(polygon => sides(polygon))
  Border { tree: BoxTree(all.map(side => side.bounds())), sides: all }
}

pub fn Border.touches(self, box: Bounds) -> Bool {
  @tree.meeting(box).any(id => @sides[id].meets(box))
}

// Whether an odd number of the polygons lie around a point.
pub fn Border.surrounds(self, point: Vec) -> Bool {
  ray = Bounds { low: point, high: vec(F64.infinity(), point.y) }
  crossed = @tree.meeting(ray).count(id => {
    side = @sides[id]
    along = side.to - side.from
    (side.from.y > point.y) != (side.to.y > point.y)
      and (along.cross(point - side.from) > 0.0) == (along.y > 0.0)
  })

  crossed % 2 == 1
}
