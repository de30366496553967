// What has to be welded, and how.
import ./geometry { Line, Point }
import ./heat { Plate }

// The temperatures at which a pass may start, in °C. Both ends count as inside.
pub data Window { min: F64, max: F64 }

pub fn Window.has(self, celsius: F64) -> Bool { @min <= celsius <= @max }

// The millimetres between a pass's check points, or 0 if only its starting point is held.
pub type Spacing = F64 where it == 0.0 or 10.0 <= it <= 10_000.0, "must be 0, or from 10 to 10000"

// Check points may be this much further apart, so that a rounded length doesn't add one. The second
// term covers the floats' own rounding, for a part that's exactly 0.001 mm too long.
const spacing_tolerance = 0.001 + 1e-9

// `seconds` is how long the arc takes to travel along `line`, and `watts` is its power.
pub data Pass { line: Line, seconds: F64, watts: F64, window: Window, spacing: Spacing = 0.0 }

pub fn Pass.is_checked(self) -> Bool { @spacing > 0.0 }

// The points that have to be inside the window when the pass starts.
pub fn Pass.check_points(self) -> List<Point> {
  claim not result.is_empty() and identical(result[0], @line.from)
  claim if @spacing != 0.0 {
    identical(result[result.size - 1], @line.to)
  } else {
    result.size == 1
  }

  if not @is_checked() { return [@line.from] }

  parts = (@line.length() / (@spacing + spacing_tolerance)).ceil().to_int(0)
    else panic("a line has a finite length")
  var points: List<Point> = [@line.from]
  for cut in 1..parts { points.push(@line.point_at(F64(cut) / F64(parts))) }
  points.push(@line.to)
  points
}

// The passes are in the order in which they have to be welded.
pub data Seam { name: Text, passes: List<Pass> }

pub type Changeover = Int where 0 <= it <= 86_400

// The percent between the notches of the torch's valve, or 0 if it can be set to any flame.
pub type FlameStep = Int where 0 <= it <= 100, "must be a whole number from 0 to 100"

pub data Job {
  plate: Plate,
  seams: List<Seam>,
  changeover: Changeover,  // The seconds that it takes to clean a pass and move on.
  torch_watts: F64,        // What a full flame puts into the plate, or 0 if there's no torch.
  flame_step: FlameStep = 0,
}

// Waiting or reheating for longer than this many seconds changes nothing more.
pub fn Job.longest_delay(self) -> Int {
  @plate.settling_time().ceil().to_int(0) else panic("a plate loses heat")
}
