// A slow, plain version of the heat model, which calls none of its code. It cuts a source into many
// equal bursts, and reflects each between the plate's faces.
import math { pi }
import ./geometry { Point }
import ./heat { Plate, Source }

// The share of some heat that's in each millimetre, at `distance` from its centre.
fn bell(distance: F64, variance: F64) -> F64 {
  (-distance * distance / (2.0 * variance)).exp() / (2.0 * pi * variance).sqrt()
}

fn share_at_top_face(thickness: F64, variance: F64) -> F64 {
  if variance > 4.0 * thickness * thickness { return 1.0 / thickness }

  var share = 0.0
  for image in -6..=6 { share += 2.0 * bell(2.0 * F64(image) * thickness, variance) }
  share
}

pub fn rise(plate: Plate, source: Source, point: Point, time: F64, bursts: Int) -> F64 {
  (from, to) = (source.line.from, source.line.to)
  burned = min(source.duration, time - source.start)
  if burned <= 0.0 { return 0.0 }

  var total = 0.0
  for burst in 0..bursts {
    since_start = burned * (F64(burst) + 0.5) / F64(bursts)
    age = time - source.start - since_start
    done = since_start / source.duration
    variance = 4.0 + 2.0 * age * plate.conductivity / plate.heat_capacity
    kept = (-2.0 * plate.surface_loss * age / (plate.heat_capacity * plate.thickness)).exp()
    share = bell(from.x + (to.x - from.x) * done - point.x, variance)
      * bell(from.y + (to.y - from.y) * done - point.y, variance)
      * share_at_top_face(plate.thickness, variance)
    total += source.watts * burned / F64(bursts) * kept * share / plate.heat_capacity
  }

  total
}
