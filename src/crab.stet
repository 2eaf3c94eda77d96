// Makes up for a current, by pointing the vehicle into it so that it still moves toward its aim.
import ./geometry { Point, Pose, direction_of }

pub data Crab {
  // The turn from the way to the aim to the way that the vehicle has to point.
  angle: F64,
  // The speed that it has to be asked for.
  speed: F64,
  // How fast it then nears the aim, for each unit of that speed.
  headway: F64,
}

// `way` leads to the aim, and `ground_speed` is how fast the vehicle should near it. Unless it may
// hover, it keeps going at half the current's speed or more, both over the ground and through the
// current. Any slower, it would be hard to steer, or would have to turn around.
pub fn Crab.new(
  way: Point,
  ground_speed: F64,
  current: Point,
  may_hover: Bool,
  top_speed: F64,
) -> Crab {
  if current.length() == 0.0 {
    return Crab { angle: 0.0, speed: ground_speed, headway: 1.0 }
  }

  direction = way.normalize_or_zero()
  along = direction.dot(current)
  across = direction.cross(current)
  least = current.length() / 2.0
  var forward = min(ground_speed - along, (top_speed.powi(2) - across * across).sqrt())
  if not may_hover { forward = max(forward, max(least, least - along)) }
  speed = forward.hypot(across)
  Crab { angle: (-across).atan2(forward), speed, headway: (forward + along) / max(speed, least) }
}

// Returns the speed at which a vehicle that has yet to finish turning loses the least to a current.
// That keeps it on the line to its aim, if it can be, and at least stops it from drifting backward.
pub fn holding_speed(heading: F64, way: Point, current: Point) -> F64 {
  if current.length() == 0.0 { return 0.0 }
  forward = direction_of(heading)
  against = -current.dot(forward)
  if way.dot(forward) <= 0.0 or way.cross(forward) == 0.0 { return against }
  max(against, -way.cross(current) / way.cross(forward))
}

// Returns the pose with the heading that it moves along, at a speed and in a current.
pub fn carried(pose: Pose, speed: F64, current: Point) -> Pose {
  if current.length() == 0.0 { return pose }
  forward = direction_of(pose.heading)
  pose.turned(forward.cross(current).atan2(speed + forward.dot(current)))
}
