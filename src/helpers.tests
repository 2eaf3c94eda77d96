import ./geometry { Point, point }
import ./settings { Limits }

pub const mower = Limits {
  max_speed: 1.0,
  max_turn_rate: 2.0,
  max_acceleration: 1.0,
  allowed_distance: 1.0,
  tolerance: 0.1,
}

pub fn points(places: [(F64, F64)]) -> List<Point> { places.map(((x, y)) => point(x, y)) }
