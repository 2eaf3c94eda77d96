// Plans long routes of several shapes, with settings that take in far more of a route than usual.
// None of them may make the time grow faster than the route does.
import math { tau }
import pursuit { Follower, Limits, Point, Tuning, point }

const waypoint_count = 200_000

// Each takes a second or so at most, which leaves room for a slow machine.
const time_limit = 15s

const usual = Limits {
  max_speed: 3.0,
  max_turn_rate: 2.0,
  max_acceleration: 1.0,
  allowed_distance: 1.0,
  tolerance: 0.1,
}

type Shape = wave | circle | rows

fn Shape.waypoint(self, index: Int) -> Point {
  x = F64(index)
  match self {
    :wave => point(x / 8.0, 3.0 * (x / 40.0).sin())
    :circle => {
      angle = tau * x / F64(waypoint_count)
      point(angle.cos(), angle.sin()) * 5000.0
    }
    :rows => point(F64((index + 1) / 2 % 2) * 8.0, F64(index / 2))
  }
}

type Wide = allowed_distance | max_speed | min_turn_radius | lookahead_time

fn Wide.settings(self) -> (Limits, Tuning) {
  match self {
    :allowed_distance => (Limits { ..usual, allowed_distance: 1e12 }, Tuning {})
    :max_speed => (Limits { ..usual, max_speed: 1e4 }, Tuning {})
    :min_turn_radius => (Limits { ..usual, min_turn_radius: 1e4 }, Tuning {})
    :lookahead_time => (usual, Tuning { lookahead_time: 1e4 })
  }
}

fn main() -> u8 {
  for shape in Shape.all {
    route = List.filled_by(waypoint_count, index => shape.waypoint(index))
    for wide in Wide.all {
      (limits, tuning) = wide.settings()
      start = Clock.monotonic()
      _ = Follower.new(route, limits, tuning)
      time = Clock.monotonic() - start
      Console.print("{shape.name}, with a large {wide.name}: {time}")
      if time > time_limit { return 1 }
    }
  }

  0
}
