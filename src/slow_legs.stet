// How fast a vehicle may be asked to go, given the speed limits on its route. What a caller knows
// as a slow leg runs between two of their own waypoints, so here it's a segment and not a Leg.
import ./geometry { Point }
import ./itinerary { Itinerary }
import ./lag { settling_time }
import ./route { Route }
import ./settings { Limits }
import ./speed_plan { approach_speed, most_winding }
import ./tracker { Fix, Tracker }

// Returns the most that may be asked for in this update. `coasting` is how far the vehicle's lag
// would carry it if it were told to stop.
pub fn top_speed(
  itinerary: Itinerary,
  tracker: Tracker,
  position: Point,
  fix: Fix,
  coasting: F64,
  seconds: F64,
  limits: Limits,
) -> F64 {
  claim allows(itinerary, tracker.route, tracker.progress, result)

  if itinerary.is_plain() { return limits.max_speed }
  var speed = braking_speed(itinerary, tracker, position, fix, coasting, seconds, limits)
  if tracker.look_back(position, fix) is some(behind) {
    speed =
      min(speed, braking_speed(itinerary, tracker, position, behind, coasting, seconds, limits))
  }

  limit_at(itinerary, tracker.route, tracker.progress, speed)
}

// Returns the fastest speed that the limits at a fix, and those ahead of it, allow.
fn braking_speed(
  itinerary: Itinerary,
  tracker: Tracker,
  position: Point,
  fix: Fix,
  coasting: F64,
  seconds: F64,
  limits: Limits,
) -> F64 {
  // Only a vehicle that lags can still be rolling when its wait at a station is over.
  route = tracker.route
  end = if limits.lag > 0.0 { route.end_at(none) } else { tracker.end() }
  var speed = limits.max_speed, lowest = speed
  for index in first_to_check(route, fix.along)..end.waypoint + 1 {
    // Progress moves to a segment as soon as that's the nearest. At a cut corner that's early, so
    // what counts is how much further away the segment is than the vehicle's own. However the route
    // winds, that's no less than this.
    ahead = route.marks[index - 1] - fix.along
    least_gap = ahead / most_winding - 2.0 * fix.offset

    // If there's room to stop before this segment, neither it nor any later one matters yet.
    least_room = least_gap - lead(speed, coasting, limits)
    if entry_speed(least_room, 0.0, seconds, limits) >= speed { break }

    // Cutting a corner can take the vehicle across a short segment, so those on the way count too.
    if itinerary.segment_limit(index) is some(limit) { lowest = min(lowest, limit) }
    if lowest >= speed { continue }
    gap = max(route.segment(index).distance_to(position) - fix.offset, least_gap)
    room = min(gap, ahead) - lead(lowest, coasting, limits)
    speed = min(speed, entry_speed(room, lowest, seconds, limits))
  }

  speed
}

// Returns how far before a segment its limit has to be asked for. Noise or merging can bring it
// closer by the tolerance, and a vehicle that lags needs time to settle.
fn lead(limit: F64, coasting: F64, limits: Limits) -> F64 {
  limits.tolerance + coasting + limit * settling_time(limits.max_speed, limit, limits.lag)
}

// A gap can close twice as fast as the vehicle moves. The spare half of its braking allows for
// that, along with a second update.
fn entry_speed(room: F64, limit: F64, seconds: F64, limits: Limits) -> F64 {
  approach_speed(room, limit, 2.0 * seconds, limits)
}

// Returns the lowest of a speed and the limits at a place. A limit holds at both ends of its
// segment, which are one place if the segment was merged away.
fn limit_at(itinerary: Itinerary, route: Route, along: F64, speed: F64) -> F64 {
  claim allows(itinerary, route, along, result)

  var lowest = speed
  for index in first_to_check(route, along)..route.marks.size {
    if route.marks[index - 1] > along { break }
    if itinerary.segment_limit(index) is some(limit) and limit < lowest { lowest = limit }
  }

  lowest
}

// Returns the first segment whose limit matters from a place on. Segment 0 never has one.
fn first_to_check(route: Route, along: F64) -> Int { max(route.first_segment_at(along), 1) }

// Whether a speed is within the limit of each segment that a place is on.
pub spec fn allows(itinerary: Itinerary, route: Route, along: F64, speed: F64) -> Bool {
  every index in 0..route.marks.size - 1 {
    if route.marks[index] <= along <= route.marks[index + 1]
        and itinerary.speed_limit(index) is some(limit) {
      not (speed > limit)
    }
  }
}
