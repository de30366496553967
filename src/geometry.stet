// Positions on the plate's top face, in millimetres.

pub data Point { x: F64, y: F64 }

pub data Line { from: Point, to: Point }

// Where a point lies, measured along a line from its start, and square to it.
pub data Offset { along: F64, across: F64 }

pub fn Line.length(self) -> F64 {
  (run, rise) = (@to.x - @from.x, @to.y - @from.y)
  (run * run + rise * rise).sqrt()
}

pub fn Line.middle(self) -> Point {
  Point { x: (@from.x + @to.x) / 2.0, y: (@from.y + @to.y) / 2.0 }
}

// The point that's this share of the way along the line.
pub fn Line.point_at(self, share: F64) -> Point {
  Point { x: @from.x + share * (@to.x - @from.x), y: @from.y + share * (@to.y - @from.y) }
}

// The line must have a length.
pub fn Line.offset_of(self, point: Point) -> Offset {
  (run, rise) = (@to.x - @from.x, @to.y - @from.y)
  (x, y) = (point.x - @from.x, point.y - @from.y)
  length = @length()
  Offset { along: (x * run + y * rise) / length, across: (y * run - x * rise) / length }
}

// The same line, carried on by `overrun` past both ends. It must have a length.
pub fn Line.extended(self, overrun: F64) -> Line {
  (x, y) = (overrun * (@to.x - @from.x) / @length(), overrun * (@to.y - @from.y) / @length())
  Line { from: Point { x: @from.x - x, y: @from.y - y }, to: Point { x: @to.x + x, y: @to.y + y } }
}

test "a sloping line is measured and extended" {
  line = Line { from: Point { x: 1.0, y: 1.0 }, to: Point { x: 4.0, y: 5.0 } }
  expect line.length() == 5.0
  expect line.middle() == Point { x: 2.5, y: 3.0 }
  expect line.offset_of(line.to) == Offset { along: 5.0, across: 0.0 }
  expect line.offset_of(Point { x: -6.0, y: 0.0 }) == Offset { along: -5.0, across: 5.0 }
  expect line.extended(10.0)
    == Line { from: Point { x: -5.0, y: -7.0 }, to: Point { x: 10.0, y: 13.0 } }
}
