// How fast a vehicle may be asked to go, given the speed limits on its route.
import ./itinerary { Itinerary }
import ./route { Route }
import ./settings { Limits }
import ./tracker { Tracker }

// Returns the most that may be asked for in this update.
pub fn top_speed(itinerary: Itinerary, tracker: Tracker, limits: Limits) -> F64 {
  if itinerary.is_plain() { return limits.max_speed }
  limit_at(itinerary, tracker.route, tracker.progress, limits.max_speed)
}

// Returns the lowest of a speed and the limits at a place. A limit holds at both ends of its leg,
// which are one place if the leg was merged away.
fn limit_at(itinerary: Itinerary, route: Route, along: F64, speed: F64) -> F64 {
  var lowest = speed
  for index in first_leg_at(route, along)..route.marks.size - 1 {
    if route.marks[index] > along { break }
    if itinerary.speed_limit(index) is some(limit) and limit < lowest { lowest = limit }
  }

  lowest
}

// Returns the first waypoint whose leg doesn't end before a place.
fn first_leg_at(route: Route, along: F64) -> Int {
  max(route.marks.partition_point(mark => mark < along) - 1, 0)
}
