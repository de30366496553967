import ./fixtures { is_within, level_line, steel }
import ./plain_heat

// 1 kJ/mm at 10 mm/s, which passes x = 500 at 50 s.
const long_arc = Source {
  tool: :arc,
  line: level_line(0.0, 1000.0),
  start: 0.0,
  duration: 100.0,
  watts: 10_000.0,
}

const middle = Point { x: 500.0, y: 0.0 }

test "a thick plate cools as Rosenthal's formula says" {
  age = each(20.0, 60.0, 200.0)
  plate = Plate { ..steel(500.0), surface_loss: 0.0 }
  expect is_within(0.02, plate.rise(long_arc, middle, 50.0 + age), 1000.0 / (tau * 0.041 * age))
}

test "a thin plate cools as Rosenthal's formula says" {
  age = each(20.0, 60.0, 200.0)
  plate = Plate { ..steel(4.0), surface_loss: 0.0 }
  expected = 1000.0 / (4.0 * (4.0 * pi * 0.041 * 0.0045 * age).sqrt())
  expect is_within(0.01, plate.rise(long_arc, middle, 50.0 + age), expected)
}

test "the plate holds all the heat that the air hasn't taken" {
  plate = steel(10.0)
  source = Source {
    tool: each(Tool.all),
    line: level_line(0.0, 100.0),
    start: 0.0,
    duration: 20.0,
    watts: 5000.0,
  }

  var joules = 0.0
  for x in -600..=700 by 20 {
    for y in -600..=600 by 20 {
      joules += plate.rise(source, Point { x: F64(x), y: F64(y) }, 610.0) * 20.0 * 20.0 * 10.0
        * 0.0045
    }
  }

  // The air takes 2 × 15e-6 / (0.0045 × 10) of it each second, which is one part in 1,500.
  expect is_within(0.001, joules, 100_000.0 * (-600.0 / 1500.0).exp())
}

test "a torch that's left on a long line reaches the steady state of a cooling fin" {
  plate = steel(10.0)
  torch = Source {
    tool: :torch,
    line: level_line(0.0, 4000.0),
    start: 0.0,
    duration: 1e5,
    watts: 4000.0,
  }

  // A watt in each millimetre, seen from 200 mm away. The torch's width makes it 2% more.
  falloff = (2.0 * 15e-6 / (0.041 * 10.0)).sqrt()
  fin = (-falloff * 200.0).exp() / (2.0 * 0.041 * 10.0 * falloff)
  expected = fin * (falloff * falloff * 25.0 * 25.0 / 2.0).exp()
  expect is_within(0.001, plate.rise(torch, Point { x: 2000.0, y: 200.0 }, 1e5), expected)
}

test "a source does nothing before it starts" {
  expect steel(10.0).rise(long_arc, long_arc.line.from, each(-5.0, 0.0)) == 0.0
}

type Nearby = Int where -100 <= it <= 100
type Small = Int where 1 <= it <= 60

test "a rise agrees with the plain model, while a source burns and after it" (
  tool: Tool,
  thickness: Small,
  end: (Small, Nearby),
  duration: Small,
  place: (Nearby, Nearby),
  time: (Small, Small),
) {
  plate = steel(F64(thickness))
  line = Line { from: Point { x: -5.0, y: 3.0 }, to: Point { x: F64(end.0), y: F64(end.1) } }
  source = Source { tool, line, start: 2.0, duration: F64(duration), watts: 4000.0 }
  point = Point { x: F64(place.0), y: F64(place.1) }
  seconds = F64(time.0 * time.1) / 2.0
  expected = plain_heat.rise(plate, source, point, seconds, if tool is :arc { 5000 } else { 200 })
  expect plate.rise(source, point, seconds).is_near(expected, 0.001 + expected / 5000.0)
}

test "a rise agrees with the plain model far beyond the end of a torch's line" {
  line = Line { from: Point { x: -5.0, y: 3.0 }, to: Point { x: 1.0, y: -95.0 } }
  source = Source { tool: :torch, line, start: 2.0, duration: 4.0, watts: 4000.0 }
  point = Point { x: 0.0, y: 53.0 }
  expected = plain_heat.rise(steel(1.0), source, point, 6.0, 200)
  expect is_within(0.0002, steel(1.0).rise(source, point, 6.0), expected)
}

// The searches skip ahead on the strength of these three limits.
test "a rise never cools faster than its limits say" (
  tool: Tool,
  thickness: (Small, Small),
  length: Small,
  duration: Small,
  place: (Nearby, Nearby),
) {
  plate = steel(F64(thickness.0 * thickness.1) / 10.0)
  line = level_line(0.0, F64(length))
  source = Source { tool, line, start: 0.0, duration: F64(duration), watts: 4000.0 }
  for point in [line.from, line.to, Point { x: F64(place.0), y: F64(place.1) }] {
    for age in [-0.5, 0.0, 0.1, 1.0, 10.0, 100.0, 1000.0, 10_000.0] {
      now = plate.effect(source, point, source.duration + age)
      for seconds in [0.01, 1.0, 30.0, 1000.0] {
        // The limits are exact for the integral, and the model's slices may be off by this much.
        after = plate.effect(source, point, source.duration + age + seconds)
        later = after.rise + 0.001
        expect later >= now.rise - seconds * now.fastest_fall
        expect later >= now.rise / plate.most_shrinkage(max(age, 0.0), seconds)

        // The model leaves out heat that has all but gone, so its fall needs an allowance too.
        fall = after.fastest_fall + 1e-6
        expect later >= now.rise - plate.most_lost(fall, age + seconds, seconds)
      }
    }
  }
}
