// How heat spreads through a wide, flat plate that loses it to the air from both faces.
//
// A joule that's put in at one spot spreads out as a Gaussian, which is known exactly. The plate's
// properties are taken as constant, so the effects of all such joules add up, and a moving source
// is their integral over the time that it burned. Units are mm, s, J and K.
import math { pi, tau }
import ./geometry { Line, Offset, Point }

pub data Plate {
  thickness: F64,
  conductivity: F64,   // W/(mm K)
  heat_capacity: F64,  // J/(mm³ K)
  surface_loss: F64,   // W/(mm² K), from each face
  ambient: F64,        // °C
}

// An arc travels steadily from one end of its line to the other. A torch is played evenly over all
// of it. `radius` is the standard deviation of the heat about its centre, as it goes in.
pub table Tool | radius: F64 {
  arc          | 2.0
  torch        | 25.0
}

pub data Source { tool: Tool, line: Line, start: F64, duration: F64, watts: F64 }

// How much a source has raised a temperature, and a rate in K/s that limits its cooling:
// any number of seconds later, it has lost no more than that many times `fastest_fall`.
// `slices` is how many slices of time were added up, which is what it cost to work out.
pub data Effect { rise: F64, fastest_fall: F64, slices: Int }

// Heat is left out once distance and cooling have thinned it by e to this power, which is 10^13.
const negligible_decay = 30.0

// The three-point Gauss-Legendre rule on 0 to 1, as positions and weights.
const quadrature = [
  (0.1127016653792583, 5.0 / 18.0),
  (0.5, 8.0 / 18.0),
  (0.8872983346207417, 5.0 / 18.0),
]

fn Plate.diffusivity(self) -> F64 { @conductivity / @heat_capacity }

// The share of the plate's heat that the air takes each second.
fn Plate.loss_rate(self) -> F64 { 2.0 * @surface_loss / (@heat_capacity * @thickness) }

// The seconds after which nothing more will change: the air has taken all but 3 parts in 10 million
// of any heat.
pub fn Plate.settling_time(self) -> F64 { 15.0 / @loss_rate() }

// The variance of heat that was put in `age` seconds ago, in each direction.
fn Plate.variance(self, tool: Tool, age: F64) -> F64 {
  tool.radius * tool.radius + 2.0 * @diffusivity() * age
}

// Heat cools fastest right under its source, where it thins as its variance to the power of 3/2.
// So this is the largest share of itself that a rise can lose each second, from this age on.
fn Plate.fastest_cooling(self, tool: Tool, age: F64) -> F64 {
  3.0 * @diffusivity() / @variance(tool, age) + @loss_rate()
}

// For the same reason, a rise that's at least `age` old can't shrink by more than this factor in
// the next `seconds`. An arc's heat is the narrowest, so the limit holds for a torch too.
pub fn Plate.most_shrinkage(self, age: F64, seconds: F64) -> F64 {
  spread = @variance(:arc, age + seconds) / @variance(:arc, age)
  spread * spread.sqrt() * (@loss_rate() * seconds).exp()
}

// The most that a rise can have lost in the last `seconds`, if it's at least `age` old and has this
// `fastest_fall` now. The share of itself that it lost is at most `seconds` times its fastest
// cooling now, and it can't have been larger than its shrinkage allows.
pub fn Plate.most_lost(self, fastest_fall: F64, age: F64, seconds: F64) -> F64 {
  seconds * fastest_fall * @most_shrinkage(max(age - seconds, 0.0), seconds)
}

// How much hotter the top face is than the mean through the thickness, as a ratio. The heat
// reflects between the faces, and each of the two series for that needs few terms on its side of 1.
fn Plate.surface_factor(self, variance: F64) -> F64 {
  evenness = pi * pi * variance / (2.0 * @thickness * @thickness)
  if evenness > negligible_decay { return 1.0 }
  if evenness < 1.0 {
    return (pi / evenness).sqrt() * (1.0 + 2.0 * (-pi * pi / evenness).exp())
  }

  mode = (-evenness).exp()
  1.0 + 2.0 * (mode + mode.powi(4) + mode.powi(9))
}

// The rise at `offset` for each joule that the tool put in `age` seconds ago, when it had done the
// share `progress` of its work on a line of this length.
fn Plate.rise_per_joule(
  self,
  tool: Tool,
  length: F64,
  offset: Offset,
  age: F64,
  progress: F64,
) -> F64 {
  variance = @variance(tool, age)
  decay = offset.across * offset.across / (2.0 * variance) + @loss_rate() * age
  share_per_area = match tool {
    :arc => {
      along = offset.along - length * progress
      @surface_factor(variance) * (-decay - along * along / (2.0 * variance)).exp()
        / (tau * variance)
    }
    // There's no surface factor here, since a hot skin over cold steel isn't preheat.
    :torch => {
      scale = (2.0 * variance).sqrt()
      covered = ((offset.along / scale).erf() + ((length - offset.along) / scale).erf()) / 2.0
      covered / length * (-decay).exp() / (tau * variance).sqrt()
    }
  }

  share_per_area / (@heat_capacity * @thickness)
}

// How much `source` has raised the top face's temperature at `point` by `time`.
pub fn Plate.rise(self, source: Source, point: Point, time: F64) -> F64 {
  @effect(source, point, time).rise
}

pub fn Plate.effect(self, source: Source, point: Point, time: F64) -> Effect {
  elapsed = time - source.start
  if elapsed <= 0.0 { return Effect { rise: 0.0, fastest_fall: 0.0, slices: 0 } }

  length = source.line.length()
  offset = source.line.offset_of(point)
  past_end = max(max(-offset.along, offset.along - length), 0.0)
  distance_decay =
    (past_end * past_end + offset.across * offset.across) / (2.0 * @variance(source.tool, elapsed))

  // Older heat is smoother, so the slices of time grow with age. In each, the heat's variance grows
  // by at most half, the air takes only part of it, and an arc moves by one standard deviation.
  var total = 0.0, fall = 0.0, slices = 0, age = max(elapsed - source.duration, 0.0)
  while age < elapsed and distance_decay + @loss_rate() * age < negligible_decay {
    variance = @variance(source.tool, age)
    var slice = min(variance / (4.0 * @diffusivity()), 1.0 / @loss_rate())
    if source.tool is :arc {
      slice = min(slice, variance.sqrt() * source.duration / length)
    }

    end = min(age + slice, elapsed)
    cooling = @fastest_cooling(source.tool, age)
    for (position, weight) in quadrature {
      sample_age = age + (end - age) * position
      progress = (elapsed - sample_age) / source.duration
      sample = @rise_per_joule(source.tool, length, offset, sample_age, progress)
      total += weight * (end - age) * sample
      fall += weight * (end - age) * sample * cooling
    }

    age = end
    slices += 1
  }

  Effect { rise: source.watts * total, fastest_fall: source.watts * fall, slices }
}
