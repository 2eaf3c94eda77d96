// Plans long routes of several shapes, with settings that take in far more of a route than usual.
// None of them may make the time grow faster than the route does.
import math { tau }
import pursuit { Follower, Limits, Point, Tuning, point }
import ./shared/long_trip { position_of }

type Shape = wave | circle | rows

fn Shape.waypoint(self, index: Int, count: Int) -> Point {
  x = F64(index)
  match self {
    :wave => position_of(index)
    :circle => {
      angle = tau * x / F64(count)
      point(angle.cos(), angle.sin()) * (F64(count) / 40.0)
    }
    :rows => point(F64((index + 1) / 2 % 2) * 8.0, F64(index / 2))
  }
}

type Wide = allowed_distance | max_speed | min_turn_radius | lookahead_time

fn Wide.settings(self) -> (Limits, Tuning) {
  usual = long_trip.limits
  match self {
    :allowed_distance => (Limits { ..usual, allowed_distance: 1e12 }, Tuning {})
    :max_speed => (Limits { ..usual, max_speed: 1e4 }, Tuning {})
    :min_turn_radius => (Limits { ..usual, min_turn_radius: 1e4 }, Tuning {})
    :lookahead_time => (usual, Tuning { lookahead_time: 1e4 })
  }
}

fn planning_time(shape: Shape, count: Size, wide: Wide) -> Duration {
  route = List.filled_by(count, index => shape.waypoint(index, count))
  (limits, tuning) = wide.settings()
  start = Clock.monotonic()
  _ = Follower.new(route, limits, tuning)
  Clock.monotonic() - start
}

fn main() -> u8 {
  for shape in Shape.all {
    for wide in Wide.all {
      short = planning_time(shape, 20_000, wide)
      long = planning_time(shape, 100_000, wide)
      Console.print("{shape.name}, with a large {wide.name}: {short}, and then {long}")

      // That should be about 5 times as long, and would be 25 if it grew by the square.
      if long > short * 12 + 4s { return 1 }
    }
  }

  0
}
