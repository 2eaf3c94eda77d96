import ./geometry { Point, point }
import ./settings { Limits }

pub const mower = Limits {
  max_speed: 1.0,
  max_turn_rate: 2.0,
  max_acceleration: 1.0,
  allowed_distance: 1.0,
  tolerance: 0.1,
}

pub const cart = Limits {
  max_speed: 1.5,
  max_turn_rate: 1.5,
  max_acceleration: 0.8,
  min_turn_radius: 0.8,
  allowed_distance: 0.6,
  tolerance: 0.1,
}

pub const character = Limits {
  max_speed: 5.0,
  max_turn_rate: 10.0,
  max_acceleration: 20.0,
  allowed_distance: 1.0,
  tolerance: 0.05,
}

// A game character, whose lookahead at top speed is 16 times its allowed distance.
pub const runner = Limits {
  max_speed: 8.0,
  max_turn_rate: 10.0,
  max_acceleration: 50.0,
  allowed_distance: 0.5,
  tolerance: 0.1,
}

pub fn points(places: [(F64, F64)]) -> List<Point> { places.map(((x, y)) => point(x, y)) }
