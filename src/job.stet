// What has to be welded, and how.
import ./geometry { Line }
import ./heat { Plate }

// The temperatures at which a pass may start, in °C. Both ends count as inside.
pub data Window { min: F64, max: F64 }

pub fn Window.has(self, celsius: F64) -> Bool { @min <= celsius <= @max }

// `seconds` is how long the arc takes to travel along `line`, and `watts` is its power.
pub data Pass { line: Line, seconds: F64, watts: F64, window: Window }

// The passes are in the order in which they have to be welded.
pub data Seam { name: Text, passes: List<Pass> }

pub type Changeover = Int where 0 <= it <= 86_400

pub data Job {
  plate: Plate,
  seams: List<Seam>,
  changeover: Changeover,  // The seconds that it takes to clean a pass and move on.
  torch_watts: F64,        // What a full flame puts into the plate, or 0 if there's no torch.
}

// Waiting or reheating for longer than this many seconds changes nothing more.
pub fn Job.longest_delay(self) -> Int {
  @plate.settling_time().ceil().to_int(0) else panic("a plate loses heat")
}
