// What a look costs, in a budget's slices. These prices decide where the default limit on work
// stops a search, so a change to them changes some plans.
import ./look { Verdict }
import ./step { Reading, Start }

// The cost of taking these readings, judging them and finding how long any obstacle lasts. The
// torch's lifts and the ceilings aren't counted one by one, and the factors for them are fitted to
// timings.
pub fn look_cost(unaided: [Reading], verdict: Verdict) -> Int {
  readings = unaided.sum(spot => spot.slices)
  if verdict is :ready(Start { reheat: none, .. }) | :too_hot { return readings }

  readings + 40 * (unaided.size + 2) + 8 * unaided[0].slices
}
