// The vehicles and routes that tests share.
import ../demo/vehicle { Faults }
import ./geometry { Point, Pose, point }
import ./settings { Limits }

// The mower and the cart are README.md's.
pub const mower = Limits {
  max_speed: 1.0,
  max_turn_rate: 2.0,
  max_acceleration: 1.0,
  allowed_distance: 1.0,
  tolerance: 0.1,
}

pub const cart = Limits {
  max_speed: 1.5,
  max_turn_rate: 1.5,
  max_acceleration: 0.8,
  min_turn_radius: 0.8,
  allowed_distance: 2.1,
  tolerance: 0.1,
}

// This one has no room to turn around.
pub const cramped_cart = Limits { ..cart, allowed_distance: 0.6 }

pub const small_cart = Limits { ..mower, min_turn_radius: 0.5, allowed_distance: 2.0 }

pub const character = Limits {
  max_speed: 5.0,
  max_turn_rate: 10.0,
  max_acceleration: 20.0,
  allowed_distance: 1.0,
  tolerance: 0.05,
}

// A game character, whose lookahead at top speed is 16 times its allowed distance.
pub const runner = Limits {
  max_speed: 8.0,
  max_turn_rate: 10.0,
  max_acceleration: 50.0,
  allowed_distance: 0.5,
  tolerance: 0.1,
}

// A game character whose distances are in pixels.
pub const sprite = Limits {
  max_speed: 60.0,
  max_turn_rate: 6.0,
  max_acceleration: 240.0,
  allowed_distance: 16.0,
  tolerance: 2.0,
}

pub const worn = Faults { pull: 0.15, slip_angle: 0.08, grip: 0.85, lag: 0.15, noise: 0.01 }

// It faces along the x axis.
pub fn pose(x: F64, y: F64) -> Pose { Pose { position: point(x, y), heading: 0.0 } }

pub fn points(places: [(F64, F64)]) -> List<Point> { places.map(((x, y)) => point(x, y)) }

pub fn line(length: F64) -> List<Point> { [point(0.0, 0.0), point(length, 0.0)] }

// Rows that run along the x axis, out and back in turn.
pub fn lawn(rows: Size, length: F64, gap: F64) -> List<Point> {
  List.filled_by(2 * rows, i => point(F64((i + 1) / 2 % 2) * length, F64(i / 2) * gap))
}
