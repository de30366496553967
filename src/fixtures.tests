// Values that several modules' tests start from.
import ./effort { Effort }
import ./geometry { Line, Point }
import ./heat { Plate }
import ./job { Job, Pass, Window }
import ./seam_table
import ./sequencer { Plan }

pub fn steel(thickness: F64) -> Plate {
  Plate {
    thickness,
    conductivity: 0.041,
    heat_capacity: 0.0045,
    surface_loss: 15e-6,
    ambient: 20.0,
  }
}

// A line that starts on the y axis and runs to the right.
pub fn level_line(y: F64, length: F64) -> Line {
  Line { from: Point { x: 0.0, y }, to: Point { x: length, y } }
}

// 100 mm at 1.5 kJ/mm.
pub fn short_pass(y: F64, min: F64, max: F64) -> Pass {
  Pass { line: level_line(y, 100.0), seconds: 25.0, watts: 6000.0, window: Window { min, max } }
}

pub fn is_within(share: F64, actual: F64, expected: F64) -> Bool {
  (actual - expected).abs() <= share * expected.abs()
}

// A table of seams, with its header.
pub fn table_of(rows: [Str]) -> Text {
  "seam,x1_mm,y1_mm,x2_mm,y2_mm,passes,speed_mm_min,heat_kj_mm,min_c,max_c\n{rows.join("\n")}\n"
}

// The same, for rows that end with cells for these further columns.
pub fn wider_table_of(columns: Str, rows: [Str]) -> Text {
  table_of(rows).replace("max_c", "max_c,{columns}")
}

pub fn checked_table_of(rows: [Str]) -> Text { wider_table_of("check_mm", rows) }

// These rows, on a 10 mm plate.
pub fn job_of(rows: [Str]) -> Job {
  Job {
    plate: steel(10.0),
    seams: seam_table.parse(table_of(rows)).seams,
    changeover: 20,
    torch_watts: 3000.0,
  }
}

// Four seams that heat each other, so that their order matters.
pub fn crowded_joint() -> Job {
  job_of([
    "chord,-200,0,200,0,2,260,1.6,75,200",
    "post,0,30,0,220,2,260,1.6,75,200",
    "left,-50,40,-180,170,2,260,1.6,75,200",
    "right,50,40,180,170,1,260,1.6,75,200",
  ])
}

// The plan for so many trials, with no limit on their work.
pub fn plan_of(job: Job, trials: Size) -> Plan { sequencer.plan(job, Effort { trials }) }
