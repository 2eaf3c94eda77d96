// Turns the point that a vehicle aims at into a speed and a turn rate that are within its limits.
import math { pi }
import ./geometry { Point, Pose, distance, heading_of, not_nan, turn_between }
import ./settings { Limits }

// The way to the aim.
pub data Course {
  // The turn that would face it.
  bearing: F64,
  // The curvature of the arc that leads there.
  curvature: F64,
  // Whether there's no room for that arc.
  is_cramped: Bool = false,
}

pub fn Course.new(position: Point, heading: F64, aim: Point) -> Course {
  apart = distance(position, aim)
  if apart == 0.0 { return Course { bearing: 0.0, curvature: 0.0 } }

  // The arc to a point that's behind gets ever wider, so steer as if it were straight to the side.
  bearing = turn_between(heading, heading_of(aim - position))
  Course { bearing, curvature: 2.0 * bearing.clamp(-pi / 2.0, pi / 2.0).sin() / apart }
}

// Returns where the vehicle would be after a share of the arc, which mustn't be straight.
pub fn Course.place_at(self, pose: Pose, share: F64) -> Point {
  turn = share * @bearing.clamp(-pi / 2.0, pi / 2.0)
  pose.turned(turn).ahead(2.0 * turn.sin() / @curvature)
}

// With the aim about straight behind, an error in the position can put it on either side in turn.
// So a vehicle that has begun to turn around keeps to that way. `last` is its last bearing.
pub fn Course.kept_to(self, last: F64) -> Course {
  is_behind = min(@bearing.abs(), last.abs()) > (150.0).to_radians()
  if not is_behind or @bearing * last > 0.0 { return self }
  Course { ..self, bearing: -@bearing, curvature: -@curvature }
}

// Returns the course that turns the other way, as tightly as it can.
pub fn Course.turned_away(self) -> Course {
  Course { bearing: -@bearing, curvature: -@curvature, is_cramped: true }
}

// An arc to an aim that's far to the side would swing wide, so the vehicle turns as tightly as it
// can instead. This is how much it does so, from 0 at 30 degrees to 1 at 75, or when it's cramped.
fn Course.pivot_share(self) -> F64 {
  if @is_cramped { return 1.0 }
  ((@bearing.abs().to_degrees() - 30.0) / 45.0).clamp(0.0, 1.0)
}

// Returns the fastest speed at which the course can be held.
pub fn Course.top_speed(self, limits: Limits) -> F64 {
  tightest = 1.0 / limits.min_turn_radius  // This is infinite if it can turn on the spot.
  on_arc = limits.speed_for(min(@curvature.abs(), tightest))
  on_arc + @pivot_share() * (limits.speed_for(tightest) - on_arc)
}

// `pivot_time` is how long the vehicle should take to face an aim that's far to the side.
pub fn Course.turn_rate(self, speed: F64, pivot_time: F64) -> F64 {
  speed * @curvature + @pivot_share() * @bearing / pivot_time
}

// Returns the speed that's nearest to the wanted one, of those that can be reached in the time.
pub fn next_speed(current: F64, wanted: F64, seconds: F64, limits: Limits) -> F64 {
  require seconds >= 0.0, limits.max_acceleration > 0.0
  require 0.0 <= current <= limits.max_speed

  claim 0.0 <= result <= limits.max_speed
  claim if limits.max_acceleration.is_finite() and limits.max_speed.is_finite() {
    most = limits.max_acceleration * seconds
    current - most <= result <= current + most
  }

  change = limits.max_acceleration * seconds
  not_nan(wanted).clamp(current - change, current + change).clamp(0.0, limits.max_speed)
}

// Returns the turn rate that's nearest to the wanted one, of those that the vehicle can manage.
pub fn possible_turn_rate(wanted: F64, speed: F64, limits: Limits) -> F64 {
  var most = limits.max_turn_rate
  if limits.min_turn_radius > 0.0 { most = min(most, speed / limits.min_turn_radius) }
  not_nan(wanted).clamp(-most, most)
}
