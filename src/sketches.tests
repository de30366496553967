// Small jobs for tests to draw.
import ./fixtures { steel }
import ./geometry { Line, Point }
import ./job { FlameStep, Job, Pass, Seam, Window }

// Generated seams lie on a small grid, so that they often touch, cross and overlap.
pub type Cell = Int where 0 <= it <= 3
pub type Few = Int where 1 <= it <= 3

pub data Sketch {
  from: (Cell, Cell),
  run: Few,
  rise: Cell,
  passes: Few,
  heat: Few,
  min: Cell,
  width: Few,
}

fn Sketch.seam(self) -> Seam {
  from = Point { x: 40.0 * F64(@from.0), y: 40.0 * F64(@from.1) }
  to = Point { x: from.x + 40.0 * F64(@run), y: from.y - 40.0 * F64(@rise) }
  window = Window { min: 40.0 * F64(@min), max: 40.0 * F64(@min) + 25.0 * F64(@width * @width) }
  passes = List.filled_by(@passes, number => Pass {
    line: if number % 2 == 0 { Line { from, to } } else { Line { from: to, to: from } },
    seconds: 12.5 * F64(@run + number),
    watts: 2000.0 * F64(@heat),
    window,
  })

  Seam { name: "seam", passes }
}

// All of a job but its seams.
pub data Shop { thickness: Few, changeover: Cell }

pub fn Shop.job(self, sketches: [Sketch]) -> Job {
  Job {
    plate: steel(4.0 * F64(@thickness * @thickness)),
    seams: sketches.map(sketch => sketch.seam()),
    changeover: 10 * @changeover,
    torch_watts: 5000.0,
  }
}

pub type Sketches = List<Sketch> where it.size <= 5

pub data Drawing { sketches: Sketches, shop: Shop }

// A slow test can take just the first few seams.
pub fn Drawing.job(self, max_seams: Size = 5) -> Job { @shop.job(@sketches.first_items(max_seams)) }

pub type NotchedStep = FlameStep where it > 0

pub table Check | spacing: F64 {
  close         | 45.0
  ends_only     | 500.0
  unchecked     | 0.0
  wide          | 70.0
}

pub type Checks = [Check; 3]

// The same job, with its passes taking these checks in turn.
pub fn with_checks(take job: Job, checks: Checks) -> Job {
  for at, edit seam in job.seams {
    for number, edit pass in seam.passes { pass.spacing = checks[(at + number) % 3].spacing }
  }

  job
}
