// Works out the speed and the turn rate for a vehicle that's on its route. This file chooses how
// fast it should go and where it should aim, and its part says how it gets there.
part driver/approach

import ./aim { Aim, steady_speed }
import ./corridor { is_cramped, must_brake_first, must_turn_away }
import ./crab { Crab, carried, holding_speed }
import ./current { share_made_up }
import ./geometry { Point, Pose, direction_of, distance }
import ./itinerary { Itinerary }
import ./lag { coasting_after }
import ./learning { Learning }
import ./plans { Plans }
import ./settings { Limits, Settings }
import ./slow_legs
import ./speed_plan { approach_speed, room_before, straying_speed }
import ./steering { Course, next_speed, possible_turn_rate }
import ./tracker { Fix, Tracker }

// What one update's command is worked out from.
pub data Situation {
  // The heading is the way that the vehicle really drives, leaving aside any current.
  pose: Pose,
  fix: Fix,
  // The time between updates.
  seconds: F64,
  settings: read Settings,
  itinerary: read Itinerary,
  tracker: read Tracker,
  plans: read Plans,
  learning: read Learning,
}

// What's remembered of the commands so far.
pub type Driver {
  // These are from the last one.
  pub readonly speed: F64 = 0.0,
  pub readonly turn_rate: F64 = 0.0,
  bearing: F64 = 0.0,
  // If that was a stop, this is what one more update like it would let the vehicle speed up to. The
  // next may come after a long wait, and a vehicle gains no speed while it stands.
  restart_speed: F64? = none,
  // How far the vehicle's stated lag would carry it if it were told to stop now.
  coasting: F64 = 0.0,
}

pub fn Driver.new() -> Driver { Driver {} }

// Takes the time for which the last command has been obeyed. It needs this in every update.
pub fn Driver.follow(edit self, seconds: F64, limits: Limits) {
  @coasting = coasting_after(@coasting, @speed, seconds, limits.lag)
}

pub fn Driver.stop(edit self, seconds: F64, limits: Limits) {
  self = Driver { restart_speed: limits.max_acceleration * seconds, coasting: @coasting }
}

// Sets the speed and the turn rate, and returns the aim.
pub fn Driver.drive(edit self, now: Situation) -> Point {
  proved require now.seconds >= 0.0 and 0.0 <= @speed <= now.settings.limits.max_speed
  proved require 0.0 <= now.fix.along <= now.tracker.end().along and not (now.fix.offset < 0.0)

  claim is_within(now.settings.limits, @speed, @turn_rate)
  claim is_within_acceleration(now.settings.limits, old @speed, @speed, now.seconds)
  claim slow_legs.allows(now.itinerary, now.tracker.route, now.tracker.progress, @speed)
    or is_full_braking(now.settings.limits, old @speed, @speed, now.seconds)

  limits = now.settings.limits
  top_speed = slow_legs.top_speed(
    now.itinerary, now.tracker, now.pose.position, now.fix, @coasting, now.seconds, limits,
  )

  // This holds down both the speed over the ground and the speed that's asked for.
  ceiling = min(top_speed, @restart_speed.take() else top_speed)

  ground_speed = min(@route_speed(now), ceiling)
  aim = @aim(now, ground_speed)
  approach = @approach(now, aim, ground_speed, top_speed)
  wanted = min(approach.speed(now), ceiling)

  @speed = next_speed(@speed, wanted, now.seconds, limits)
  @turn_rate = approach.turn_rate(now, @speed, is_braking: @speed > wanted)
  @bearing = approach.course.bearing
  aim.position
}

// Returns the fastest speed over the ground that the route ahead, the final stop and the room to
// the side allow.
inline fn Driver.route_speed(self, now: Situation) -> F64 {
  Situation { pose, fix, seconds, .. } = now
  limits = now.settings.limits
  end = now.tracker.end()

  // A vehicle that needs a longer lookahead is slow to obey, so it has to brake sooner too.
  delay = now.learning.lookahead_scale() * now.settings.lookahead_time / 4.0
  planned = now.plans.speed_at(pose.position, fix.along, seconds, delay, limits, end)

  // The place where a vehicle would come to rest moves at just the speed that's asked for, however
  // much it lags. So that place is what's brought to the goal. Speed that only goes to hold the
  // vehicle against a current doesn't carry it on.
  tail_current = now.learning.current().dot(direction_of(pose.heading))
  coasting = max(@coasting + limits.lag * tail_current, 0.0)
  room = room_before(end.position, end.along - fix.along, pose.position)
  to_go = max(room, distance(pose.position, end.position)) - coasting
  for_goal = approach_speed(to_go, 0.0, seconds, limits)

  speed = min(planned, min(for_goal, straying_speed(fix.offset, limits)))
  if not fix.is_outlying(now.tracker.route, limits) { return speed }

  // It's heading straight at its leg, and mustn't shoot across.
  min(speed, approach_speed(fix.offset, 0.0, seconds, limits))
}

// The aim has to suit the speed that's about to be asked for, which may be well above the last, and
// what a current may add to that.
inline fn Driver.aim(self, now: Situation, ground_speed: F64) -> Aim {
  proved require now.seconds >= 0.0 and 0.0 <= @speed <= now.settings.limits.max_speed
  proved require 0.0 <= now.fix.along <= now.tracker.end().along and not (now.fix.offset < 0.0)

  Situation { pose, fix, seconds, settings, tracker, learning, .. } = now
  asked = next_speed(@speed, ground_speed, seconds, settings.limits)
  with_current = min(asked + learning.current().length(), ground_speed)
  speed = if with_current > asked { with_current } else { asked }
  lookahead = learning.lookahead(tracker.route, fix.along, speed, seconds, settings)
  Aim.new(tracker, pose.position, fix, lookahead, settings.limits)
}

// These define terms for claims.

pub spec fn is_within(limits: Limits, speed: F64, turn_rate: F64) -> Bool {
  0.0 <= speed <= limits.max_speed
    and turn_rate.abs() <= limits.max_turn_rate
    and (limits.min_turn_radius == 0.0 or turn_rate.abs() <= speed / limits.min_turn_radius)
}

pub spec fn is_within_acceleration(limits: Limits, before: F64, after: F64, seconds: F64) -> Bool {
  change = limits.max_acceleration * seconds
  before - change <= after <= before + change
}

pub spec fn is_full_braking(limits: Limits, before: F64, after: F64, seconds: F64) -> Bool {
  after == before - limits.max_acceleration * seconds
}
