// A pass that has been given its time, and the temperatures that such steps leave in the plate.
// Times are whole seconds from the start of the job.
import ./geometry { Point }
import ./heat { Plate, Source }
import ./job { Pass }

// When the arc is struck, and the temperature of the starting point just then.
pub data Start { time: Int, celsius: F64 }

pub data Step {
  seam: Size,    // The seam's position in the job.
  number: Size,  // The pass's position in its seam.
  pass: Pass,
  ready: Int,  // When the welder is ready for this pass.
  start: Start,
}

pub fn Step.wait(self) -> Int { @start.time - @ready }

pub fn Step.arc_seconds(self) -> Int {
  @pass.seconds.ceil().to_int(0) else panic("a pass takes a finite time")
}

pub fn Step.end(self) -> Int { @start.time + @arc_seconds() }

fn Step.rise(self, plate: Plate, point: Point, time: F64) -> F64 {
  arc = Source {
    tool: :arc,
    line: @pass.line,
    start: F64(@start.time),
    duration: @pass.seconds,
    watts: @pass.watts,
  }

  plate.rise(arc, point, time)
}

// The top face's temperature in °C, with the heat of all these steps.
pub fn temperature(plate: Plate, steps: [Step], point: Point, time: F64) -> F64 {
  var total = plate.ambient
  for step in steps { total += step.rise(plate, point, time) }
  total
}
