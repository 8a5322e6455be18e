// A rectangle of the picture. Fur is slow to paint, so only the area that has changed is repainted.
import ./camera { Point }

pub data Area { left: F64, top: F64, right: F64, bottom: F64 }

pub const everywhere = Area { left: -1e4, top: -1e4, right: 1e4, bottom: 1e4 }

// This is inside out, so it overlaps nothing, and adds nothing to an area that it's joined with.
pub const nowhere = Area { left: 1e9, top: 1e9, right: -1e9, bottom: -1e9 }

pub fn around(point: Point, margin: F64) -> Area {
  Area {
    left: point.x - margin,
    top: point.y - margin,
    right: point.x + margin,
    bottom: point.y + margin,
  }
}

pub fn around_all(points: [Point], margin: F64) -> Area {
  var area = nowhere
  for point in points { area = area.joined(around(point, margin)) }
  area
}

pub fn Area.joined(self, other: Area) -> Area {
  Area {
    left: min(@left, other.left),
    top: min(@top, other.top),
    right: max(@right, other.right),
    bottom: max(@bottom, other.bottom),
  }
}

pub fn Area.overlaps(self, other: Area) -> Bool {
  @left < other.right and other.left < @right and @top < other.bottom and other.top < @bottom
}

expect nowhere.joined(around(Point {}, 1.0)) == around(Point {}, 1.0)
expect not nowhere.overlaps(everywhere)
expect around(Point {}, 2.0).overlaps(around(Point { x: 3.0 }, 2.0))
expect not around(Point {}, 2.0).overlaps(around(Point { y: 5.0 }, 2.0))
