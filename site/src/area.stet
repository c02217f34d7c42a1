import ./rules/vector { Vector }

// A rectangle on the screen, in pixels.
pub data Area { left: F64 = 0.0, top: F64 = 0.0, right: F64 = 0.0, bottom: F64 = 0.0 }

pub fn around(center: Vector, half: Vector) -> Area {
  Area {
    left: center.x - half.x,
    top: center.y - half.y,
    right: center.x + half.x,
    bottom: center.y + half.y,
  }
}

// The smallest area that has all the points.
pub fn holding(points: [Vector]) -> Area {
  require not points.is_empty()

  var low = points[0], high = points[0]
  for point in points {
    low = Vector(min(low.x, point.x), min(low.y, point.y))
    high = Vector(max(high.x, point.x), max(high.y, point.y))
  }

  Area { left: low.x, top: low.y, right: high.x, bottom: high.y }
}

pub fn Area.center(self) -> Vector { Vector(@left + @right, @top + @bottom) * 0.5 }
pub fn Area.half(self) -> Vector { Vector(@right - @left, @bottom - @top) * 0.5 }

pub fn Area.is_clear_of(self, other: Area) -> Bool {
  @right < other.left or other.right < @left or @bottom < other.top or other.bottom < @top
}

pub fn Area.is_within(self, outer: Area) -> Bool {
  outer.left <= @left and @right <= outer.right and outer.top <= @top and @bottom <= outer.bottom
}

pub fn Area.grown_by(self, margin: F64) -> Area {
  around(@center(), @half() + Vector(margin, margin))
}

pub fn Area.nearest_to(self, point: Vector) -> Vector {
  Vector(max(@left, min(point.x, @right)), max(@top, min(point.y, @bottom)))
}
