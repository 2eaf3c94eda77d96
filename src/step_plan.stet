// How fast a vehicle may go so that its progress can keep up with it. In one update, progress stays
// on one stretch and within its reach, so a vehicle that went further would be lost.
import ./aim { steady_speed }
import ./geometry { Point, distance }
import ./route { End, Route }
import ./settings { Limits }
import ./speed_plan { approach_speed, most_winding, room_before }
import ./turnarounds { find_turnarounds }

// Why a vehicle has to take short steps at a corner.
type Reason =
  // A turnaround begins there, and ends this far away.
  | turnaround(F64)
  // The route there is over twice as long as the way across it.
  | zigzag

data Hurdle { along: F64, position: Point, reason: Reason }

// The hurdles are in order along the route.
pub type StepPlan { hurdles: List<Hurdle> }

pub fn StepPlan.new(route: Route, limits: Limits) -> StepPlan {
  var hurdles = find_turnarounds(route).map(turnaround => {
    position = route.point_at(turnaround.from)
    width = distance(position, route.point_at(turnaround.to))
    Hurdle { along: turnaround.from, position, reason: :turnaround(width) }
  })

  span = 2.5 * limits.allowed_distance
  for leg in route.legs[1..] {
    if distance(route.point_at(leg.start - span), route.point_at(leg.start + span)) < span {
      hurdles.push(Hurdle { along: leg.start, position: leg.from, reason: :zigzag })
    }
  }

  hurdles.sort_by(hurdle => hurdle.along)
  StepPlan { hurdles }
}

// Returns the fastest speed that the hurdles ahead allow, with the given time between updates.
pub fn StepPlan.speed_at(
  self,
  position: Point,
  along: F64,
  seconds: F64,
  limits: Limits,
  end: End,
) -> F64 {
  var speed = limits.max_speed

  // A vehicle that's this slow needn't look at them.
  if speed <= Reason.turnaround(0.0).top_speed(seconds, limits) { return speed }

  for hurdle in @hurdles[@hurdles.partition_point(hurdle => hurdle.along <= along)..] {
    if end.hides_turn_at(hurdle.along) { break }
    ahead = hurdle.along - along
    if approach_speed(ahead / most_winding, 0.0, seconds, limits) >= speed { break }
    room = room_before(hurdle.position, ahead, position)
    speed =
      min(speed, approach_speed(room, hurdle.reason.top_speed(seconds, limits), seconds, limits))
  }

  speed
}

fn Reason.top_speed(self, seconds: F64, limits: Limits) -> F64 {
  match self {
    // The aim waits at its far end. A vehicle may go a little beyond that, and still be found.
    :turnaround(width) => steady_speed(max(width, limits.allowed_distance), seconds)

    // Its progress has to be within the tracker's reach, however much the route winds.
    :zigzag => (2.0 * limits.max_speed + 5.0 * limits.allowed_distance / seconds) / most_winding
  }
}
