// A rectangle of the window, in whole CSS pixels from its top left corner.

pub data Area { left: Int, top: Int, right: Int, bottom: Int }

// Its edges count.
pub fn Area.has(self, x: Int, y: Int) -> Bool { @left <= x <= @right and @top <= y <= @bottom }

// The part that's also in the other. If there's none, the result has no point in it.
pub fn Area.within(self, other: Area) -> Area {
  Area {
    left: max(@left, other.left),
    top: max(@top, other.top),
    right: min(@right, other.right),
    bottom: min(@bottom, other.bottom),
  }
}

spec fn Area.has_pixel(self, x: Int, y: Int) -> Bool { @left <= x < @right and @top <= y < @bottom }

// Two that only touch don't overlap.
pub fn Area.overlaps(self, other: Area) -> Bool {
  claim every x: Int, y: Int {
    if @has_pixel(x, y) and other.has_pixel(x, y) { result }
  }

  @left < other.right and other.left < @right and @top < other.bottom and other.top < @bottom
}

pub fn Area.holds(self, other: Area) -> Bool {
  claim every x: Int, y: Int {
    if result and other.has_pixel(x, y) { @has_pixel(x, y) }
  }

  @has(other.left, other.top) and @has(other.right, other.bottom)
}
