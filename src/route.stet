// A route as a chain of straight legs. A place on it is given by its distance from the start, which
// is called `along`.
import ./geometry { Point, direction_of, distance, heading_of, is_in_range, turn_between }

pub type BadRoute = no_waypoints | bad_waypoint(Int)

pub BadRoute is Shown {
  fn text(self) -> Text {
    match self {
      :no_waypoints => "a route needs at least one waypoint"
      :bad_waypoint(index) => "waypoint {index} must have coordinates from -1e12 to 1e12"
    }
  }
}

pub data Leg {
  from: Point,
  direction: Point,
  // This isn't wrapped. It keeps growing around a loop, so the difference between two legs'
  // headings is how far the route turns between them.
  heading: F64,
  start: F64,
  end: F64,
}

pub fn Leg.point_at(self, along: F64) -> Point { @from + @direction * (along - @start) }

pub type Route {
  pub readonly legs: List<Leg>,
  // How far along the route each of the caller's waypoints is.
  pub readonly marks: List<F64>,
}

// Waypoints that are within `tolerance` of each other share one corner. Otherwise the jitter in a
// recorded track would become tiny legs that point in every direction.
pub fn Route.new(waypoints: [Point], tolerance: F64) -> Route {
  if waypoints.is_empty() { fail BadRoute.no_waypoints }
  if waypoints.find_where(waypoint => not is_in_range(waypoint)) is some(index) {
    fail BadRoute.bad_waypoint(index)
  }

  is_corner = choose_corners(waypoints, tolerance)
  var legs = List<Leg>(), marks = List<F64>(), corner: Point? = none
  for index, waypoint in waypoints {
    if not is_corner[index] { continue }
    if corner is some(from) { legs.push(leg_after(legs.last(), from, waypoint)) }
    corner = waypoint
    marks.grow_to(index + 1, legs.last()?.end else 0.0)
  }

  // A route with just one corner is a leg of no length.
  if legs.is_empty() {
    legs.push(leg_after(none, waypoints[waypoints.size - 1], waypoints[waypoints.size - 1]))
  }

  Route { legs, marks }
}

// This works back from the last waypoint, so that the route ends exactly there, and a waypoint
// that's merged is never passed early.
fn choose_corners(waypoints: [Point], tolerance: F64) -> List<Bool> {
  var is_corner = List.filled(waypoints.size, false), next_corner: Point? = none
  for index, waypoint in reverse waypoints {
    if next_corner is some(corner) and distance(waypoint, corner) <= tolerance { continue }
    is_corner[index] = true
    next_corner = waypoint
  }

  is_corner
}

fn leg_after(previous: Leg?, from: Point, to: Point) -> Leg {
  start = previous?.end else 0.0
  heading_before = previous?.heading else 0.0
  length = distance(from, to)
  Leg {
    from,
    direction: if length > 0.0 { (to - from) / length } else { direction_of(0.0) },
    heading: heading_before + turn_between(heading_before, heading_of(to - from)),
    start,
    end: start + length,
  }
}

pub fn Route.length(self) -> F64 { @legs[@legs.size - 1].end }

// Returns the index of the leg that a place is on. A corner belongs to the leg that starts there.
pub fn Route.leg_at(self, along: F64) -> Int {
  max(@legs.partition_point(leg => leg.start <= along) - 1, 0)
}

// Before the start or past the end, this returns that end of the route.
pub fn Route.point_at(self, along: F64) -> Point {
  leg = @legs[@leg_at(along)]
  leg.point_at(along.clamp(leg.start, leg.end))
}
