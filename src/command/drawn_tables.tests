// Tables and options for tests to draw, with the job that they stand for.
import ../fixtures { steel }
import ../geometry { Line, Point }
import ../heat { Plate }
import ../job { Job, Pass, Seam, Window }
import ../sketches { Cell, Few }

// A row of the table. With few names and a small grid, rows often share a seam or cross.
pub data DrawnRow {
  name: Few,
  from: (Cell, Cell),
  run: Few,
  rise: Cell,
  is_doubled: Bool,
  speed: Few,
  heat: Cell,
  min: Cell,
  width: Few,
}

pub type DrawnRows = List<DrawnRow> where 1 <= it.size <= 4

pub data DrawnOptions {
  thickness: Few,
  ambient: Cell,
  changeover: Cell,
  torch: Few,
  is_lossy: Bool,
}

pub fn DrawnRow.seam_name(self) -> Text { "seam {@name}" }

pub fn DrawnRow.passes(self) -> Size {
  if @is_doubled { 2 } else { 1 }
}

fn DrawnRow.line(self) -> Line {
  from = Point { x: 40.0 * F64(@from.0), y: 40.0 * F64(@from.1) }
  Line { from, to: Point { x: from.x + 30.0 * F64(@run), y: from.y - 30.0 * F64(@rise) } }
}

fn DrawnRow.mm_per_second(self) -> F64 { 3.0 * F64(@speed) }

// The weakest doesn't reach 800 °C.
fn DrawnRow.kj_per_mm(self) -> F64 { [1.5, 0.75, 2.5, 0.03][@heat] }

pub fn DrawnRow.window(self) -> Window {
  Window { min: 40.0 * F64(@min), max: 40.0 * F64(@min) + 25.0 * F64(@width * @width) }
}

pub fn DrawnRow.text(self, window: Window) -> Text {
  Line { from, to } = @line()
  "{@seam_name()},{from.x},{from.y},{to.x},{to.y},{@passes()},{60.0 * @mm_per_second()},"
    + "{@kj_per_mm()},{window.min},{window.max}"
}

// The job and the command line that asks for it. The job doesn't come from the program's reader.
pub fn drawn_job(rows: [DrawnRow], options: DrawnOptions) -> (Job, Text) {
  efficiency = if options.is_lossy { 0.8 } else { 1.0 }
  var seams = Map<Text, Seam>()
  for row in rows {
    pass = Pass {
      line: row.line(),
      seconds: row.line().length() / row.mm_per_second(),
      watts: 1000.0 * efficiency * row.kj_per_mm() * row.mm_per_second(),
      window: row.window(),
    }

    edit seam = seams.get_or_insert(row.seam_name(), Seam { name: row.seam_name(), passes: [] })
    seam.passes.grow_by(row.passes(), pass)
  }

  (thickness, ambient) = (3 + 3 * options.thickness * options.thickness, 20 - 10 * options.ambient)
  (changeover, torch) = (10 * options.changeover, [60, 20, 8][options.torch - 1])
  job = Job {
    plate: Plate { ..steel(F64(thickness)), ambient: F64(ambient) },
    seams: seams.values(),
    changeover,
    torch_watts: 1000.0 * F64(torch),
  }

  arguments = "-t {thickness} --ambient {ambient} --changeover {changeover} --torch {torch} "
    + "--efficiency {efficiency} --trials 10"
  (job, arguments)
}
