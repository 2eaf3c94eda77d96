// Looks at where steering would take the vehicle, so that it's kept within the allowed distance.
import math { pi }
import ./aim { Aim }
import ./geometry { Point, Pose, distance }
import ./route { Route }
import ./settings { Limits }
import ./steering { Course }
import ./tracker { Fix, Tracker }

// Whether the arc to the aim would swing too near the edge, or the next step would. A vehicle that
// faces its aim is never cramped, so turning always frees it.
pub fn is_cramped(
  route: Route,
  pose: Pose,
  fix: Fix,
  aim: Aim,
  course: Course,
  step: F64,
  limits: Limits,
) -> Bool {
  if fix.is_outlying(route, limits) and course.bearing.abs() > 0.1 { return true }
  widest = limits.narrowed_by(route.shift).widest_swing(fix.offset)

  // This is the usual case, in which the arc can't get far enough from the straight line to matter.
  swing = distance(pose.position, aim.position) * course.bearing.abs()
  if max(fix.offset, aim.miss) + swing <= widest { return false }

  places = [
    pose.ahead(step),
    course.place_at(pose, 0.25),
    course.place_at(pose, 0.5),
    course.place_at(pose, 0.75),
  ]
  places.any(place => route.offset_of(place, fix.along, aim.along) > widest)
}

// Whether a vehicle that's braking as hard as it can has room to do that straight ahead, and would
// use the room up by making a turn. A cart also needs room for its circle afterward.
pub fn must_brake_first(
  tracker: Tracker,
  pose: Pose,
  speed: F64,
  turn: F64,
  seconds: F64,
  limits: Limits,
) -> Bool {
  // Each speed is held until the next update, which is like beginning to brake half of one sooner.
  braking = limits.max_acceleration
  length = (speed + braking * seconds / 2.0).powi(2) / (2.0 * braking)
  room = limits.allowed_distance - 2.0 * limits.min_turn_radius
  straight = places_ahead(pose, length)
  if not straight.all(place => tracker.is_near(place, room)) { return false }

  narrowed = limits.narrowed_by(tracker.route.shift)
  widest = min(narrowed.widest_swing(tracker.widest_offset(straight)), narrowed.allowed_distance)

  // It moves while it turns, so the heading halfway through the turn counts too.
  [pose.turned(turn / 2.0), pose.turned(turn)].any(turned => {
    tracker.widest_offset(places_ahead(turned, length)) > widest
  })
}

// Returns places along a straight run, leaving aside where it starts.
fn places_ahead(pose: Pose, length: F64) -> List<Point> {
  end = pose.ahead(length)
  List.filled_by(8, i => pose.position.mix(end, F64(i + 1) / 8.0))
}

// Whether a cart with its aim behind it only has room to turn around the long way.
pub fn must_turn_away(tracker: Tracker, pose: Pose, course: Course, limits: Limits) -> Bool {
  if limits.min_turn_radius == 0.0 or course.bearing.abs() <= pi / 2.0 { return false }
  side = course.bearing.sign()
  not circle_fits(tracker, pose, side, limits) and circle_fits(tracker, pose, -side, limits)
}

// `side` is 1 for the tightest circle to the left, and -1 for the one to the right. One that
// grazes the edge doesn't count, since no cart holds its circle that exactly.
fn circle_fits(tracker: Tracker, pose: Pose, side: F64, limits: Limits) -> Bool {
  center = pose.turned(side * pi / 2.0).ahead(limits.min_turn_radius)
  tracker.is_near(center, 0.98 * limits.allowed_distance - limits.min_turn_radius)
}
