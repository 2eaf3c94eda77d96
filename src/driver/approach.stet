// How a vehicle gets to its aim, given the current and the room that there is.
part of driver

data Approach {
  // This leads from the vehicle to the aim.
  way: Point,
  // The fastest speed over the ground at which it's steered often enough on the way.
  steady: F64,
  crab: Crab,
  course: Course,
}

// `ground_speed` is how fast the route lets the vehicle near its aim, and `top_speed` is the most
// that its speed limits let it be asked for.
fn Driver.approach(self, now: Situation, aim: Aim, ground_speed: F64, top_speed: F64) -> Approach {
  proved require now.seconds >= 0.0 and 0.0 <= @speed <= now.settings.limits.max_speed

  way = aim.position - now.pose.position
  steady = steady_speed(way.length(), now.seconds)
  crab = now.crab(way, min(ground_speed, steady), top_speed)
  Approach { way, steady, crab, course: @course(now, aim, crab) }
}

// Returns how to go along a way at a speed over the ground.
fn Situation.crab(self, way: Point, speed: F64, top_speed: F64) -> Crab {
  // On a slow leg, the vehicle points into the current as a slower one would.
  var current = @learning.current()
  if top_speed < @settings.limits.max_speed { current *= share_made_up(current, top_speed) }
  if @tracker.progress < @tracker.end().along or current.length() == 0.0 {
    return Crab.new(way, speed, current, may_hover: false, top_speed)
  }

  // A vehicle that has been carried wide of its goal could dash past it again and again. So it
  // faces into the current, and closes in slowly enough for its steering to keep up.
  time = max(@learning.lookahead_scale() * @settings.lookahead_time, 2.0 * @settings.limits.lag)
  Crab.new(way, min(speed, way.length() / time), current, may_hover: true, top_speed)
}

// Returns the way to the aim, given the room that there is.
fn Driver.course(self, now: Situation, aim: Aim, crab: Crab) -> Course {
  proved require now.seconds >= 0.0 and 0.0 <= @speed <= now.settings.limits.max_speed

  Situation { pose, fix, seconds, tracker, .. } = now
  limits = now.settings.limits
  var course = Course.new(pose.position, pose.heading - crab.angle, aim.position).kept_to(@bearing)
  course.curvature *= crab.headway
  if must_turn_away(tracker, pose, course, limits) { return course.turned_away() }
  step = next_speed(@speed, min(course.top_speed(limits), crab.speed), seconds, limits) * seconds

  // It's the arc over the ground that needs the room.
  moving = carried(pose, crab.speed, now.learning.current())
  arc = Course.new(moving.position, moving.heading, aim.position)
  Course { ..course, is_cramped: is_cramped(tracker.route, moving, fix, aim, arc, step, limits) }
}

// With no room to ease into a turn, it's made as quickly as the updates allow.
fn Approach.is_hurried(self, now: Situation) -> Bool { @course.is_cramped and now.seconds > 0.0 }

// Returns the speed to ask for, leaving aside the acceleration and the speed limits.
fn Approach.speed(self, now: Situation) -> F64 {
  limits = now.settings.limits

  // A cart that's hurried goes slowly enough to stay on its tightest circle to the end of the turn.
  arc = limits.min_turn_radius * min(@course.bearing.abs(), 1.0)
  for_hurry = if @is_hurried(now) { steady_speed(arc, now.seconds) } else { F64.infinity() }
  for_turn = min(@course.top_speed(limits), for_hurry)

  // Standing still to turn is only safe where there's no current.
  for_current = holding_speed(now.pose.heading, @way, now.learning.current())
  min(max(for_turn, for_current), @crab.speed)
}

// Returns the turn rate to ask for with a speed. `is_braking` says that the speed is still higher
// than was wanted.
fn Approach.turn_rate(self, now: Situation, speed: F64, is_braking: Bool) -> F64 {
  limits = now.settings.limits
  toward_aim = @course.turn_rate(speed, @pivot_time(now)) * @easing(speed)
  steered = if is_braking and now.must_hold_line(speed, toward_aim) { 0.0 } else { toward_aim }
  possible_turn_rate(steered - now.learning.bias().pull * speed, speed, limits)
}

// Returns how long a turn on the spot should take. A current mustn't carry the vehicle far in that.
fn Approach.pivot_time(self, now: Situation) -> F64 {
  quickest = 2.0 * now.seconds
  if @is_hurried(now) { return quickest }
  for_drift = 0.1 * now.settings.limits.allowed_distance / now.learning.current().length()
  max(now.learning.lookahead_scale() * min(now.settings.lookahead_time / 2.0, for_drift), quickest)
}

// Returns the share of the course's turn to make. An aim can come close faster than the vehicle can
// slow down, and the arc to it would then swing the vehicle far around in one step. So it steers as
// if the aim were as far ahead as its speed needs, and no further to the side.
fn Approach.easing(self, speed: F64) -> F64 {
  ground_speed = speed * @crab.headway
  if ground_speed > @steady { (@steady / ground_speed).powi(2) } else { 1.0 }
}

// Whether a vehicle that's braking would use up its room by turning at a rate.
fn Situation.must_hold_line(self, speed: F64, turn_rate: F64) -> Bool {
  limits = @settings.limits
  turn = possible_turn_rate(turn_rate, speed, limits) * @seconds
  moving = carried(@pose, speed, @learning.current())
  must_brake_first(@tracker, moving, speed, turn, @seconds, limits)
}
