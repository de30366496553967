import ./fixtures { level_line, short_pass }

fn points_on(line: Line, spacing: Spacing) -> List<Point> {
  Pass { ..short_pass(0.0, 0.0, 250.0), line, spacing }.check_points()
}

fn point_count(length: F64, spacing: Spacing) -> Int {
  points_on(level_line(0.0, length), spacing).size
}

test point_count {
  400.0, 0.0      => 1
  400.0, 100.0    => 5
  400.0, 99.0     => 6
  400.0039, 100.0 => 5
  400.0041, 100.0 => 6
  25.0, 12.5      => 3
  0.0001, 10.0    => 2
  400.0, 10_000.0 => 2
}

type Tenths = Int where 100 <= it <= 100_000
type Parts = Int where 1 <= it <= 40

test "a part may be exactly 0.001 mm longer than the spacing, wherever the line is" (
  tenths: Tenths,
  parts: Parts,
  start: i16,
) {
  from = Point { x: F64(start) / 10.0, y: 0.0 }
  end = 100 * Int(start) + parts * (100 * tenths + 1)  // In thousandths.
  counts = [end, end + 1].map(x => {
    points_on(Line { from, to: Point { x: F64(x) / 1000.0, y: 0.0 } }, F64(tenths) / 10.0).size
  })

  expect counts == [parts + 1, parts + 2]
}

test "the check points cut any line into the fewest equal parts that are short enough" (
  from: (i16, i16),
  to: (i16, i16),
  tenths: Tenths,
) {
  line = Line {
    from: Point { x: F64(from.0), y: F64(from.1) },
    to: Point { x: F64(to.0) + 0.3, y: F64(to.1) },
  }

  spacing = F64(tenths) / 10.0
  points = points_on(line, spacing)
  part = line.length() / F64(points.size - 1)
  expect part <= spacing + 0.001 < line.length() / F64(points.size - 2)
  for at, point in points {
    offset = line.offset_of(point)
    expect offset.along.is_near(F64(at) * part, 1e-6) and offset.across.is_near(0.0, 1e-6)
  }
}
