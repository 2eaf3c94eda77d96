// Finds every place where a route turns too far to be one stretch.
import ./route { Leg, Route, widest_stretch }

// A stretch that begins before `from` ends by `to`. These are two corners, or one sharp one.
pub data Turnaround { from: F64, to: F64 }

// Returns them in order, leaving out any that has another inside it. This is one pass, since
// looking along the route from each corner would take hours on a long one.
pub fn find_turnarounds(route: Route) -> List<Turnaround> {
  var found = List<Turnaround>(), start = 0.0

  // The legs whose headings are below those of all the legs since, and the ones that are above. A
  // leg that's too far around from any other is too far from one of these, which is no earlier.
  var lows = Deque<Leg>(), highs = Deque<Leg>()
  for leg in route.legs {
    var from = start
    while lows.first() is some(low) and leg.heading > low.heading + widest_stretch {
      from = max(from, low.end)
      lows.pop_front()
    }

    while highs.first() is some(high) and high.heading > leg.heading + widest_stretch {
      from = max(from, high.end)
      highs.pop_front()
    }

    if from > start { found.push(Turnaround { from, to: leg.start }) }
    start = from

    while lows.last() is some(low) and low.heading >= leg.heading { lows.pop_back() }
    while highs.last() is some(high) and high.heading <= leg.heading { highs.pop_back() }
    lows.push_back(leg)
    highs.push_back(leg)
  }

  found
}
