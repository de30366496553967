// A slow, plain version of the heat model, which calls none of its code. It cuts a source into many
// equal bursts, and reflects each between the plate's faces.
import math { pi }
import ./geometry { Line, Point }
import ./heat { Plate, Source }

// The share of some heat that's in each millimetre, at `distance` from its centre.
fn bell(distance: F64, variance: F64) -> F64 {
  (-distance * distance / (2.0 * variance)).exp() / (2.0 * pi * variance).sqrt()
}

fn share_at_top_face(thickness: F64, variance: F64) -> F64 {
  if variance > 4.0 * thickness * thickness { return 1.0 / thickness }

  var share = 0.0
  for image in -6..=6 { share += 2.0 * bell(2.0 * F64(image) * thickness, variance) }
  share
}

// The share of some heat that's in each square millimetre at `point`, if it's centred on the spot
// that's the share `done` of the way along the line.
fn share_around(line: Line, done: F64, point: Point, variance: F64) -> F64 {
  bell(line.from.x + (line.to.x - line.from.x) * done - point.x, variance)
    * bell(line.from.y + (line.to.y - line.from.y) * done - point.y, variance)
}

const torch_spots = 200

pub fn rise(plate: Plate, source: Source, point: Point, time: F64, bursts: Int) -> F64 {
  burned = min(source.duration, time - source.start)
  if burned <= 0.0 { return 0.0 }

  var total = 0.0
  for burst in 0..bursts {
    since_start = burned * (F64(burst) + 0.5) / F64(bursts)
    age = time - source.start - since_start
    spread = 2.0 * age * plate.conductivity / plate.heat_capacity
    var share = 0.0
    match source.tool {
      :arc => {
        share = share_around(source.line, since_start / source.duration, point, 4.0 + spread)
          * share_at_top_face(plate.thickness, 4.0 + spread)
      }
      :torch => for spot in 0..torch_spots {
        done = (F64(spot) + 0.5) / F64(torch_spots)
        share += share_around(source.line, done, point, 625.0 + spread) / F64(torch_spots)
          / plate.thickness
      }
    }

    kept = (-2.0 * plate.surface_loss * age / (plate.heat_capacity * plate.thickness)).exp()
    total += source.watts * burned / F64(bursts) * kept * share / plate.heat_capacity
  }

  total
}

// The temperature under all these sources. Fresh heat is sharper, so it's cut into more bursts.
pub fn temperature(plate: Plate, sources: [Source], point: Point, time: F64) -> F64 {
  plate.ambient + sources.sum(source => {
    age = max(time - source.start - source.duration, 0.0)
    burst_seconds = if source.tool is :arc { 0.01 + age / 100.0 } else { 0.3 + age / 40.0 }
    bursts = (source.duration / burst_seconds).ceil().to_int_clamped(1)
    rise(plate, source, point, time, if source.tool is :arc { max(bursts, 50) } else { bursts })
  })
}
