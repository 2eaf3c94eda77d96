// Plans a long route for a caller who never wants to be told `off_route`.
import pursuit { Follower, Limits, point }

const waypoint_count = 200_000

// Planning takes a fraction of a second, so this leaves room for a slow machine.
const time_limit = 15s

fn main() -> u8 {
  route = List.filled_by(waypoint_count, i => point(F64(i) / 8.0, 3.0 * (F64(i) / 40.0).sin()))
  limits = Limits {
    max_speed: 3.0,
    max_turn_rate: 2.0,
    max_acceleration: 1.0,
    allowed_distance: 1e12,
    tolerance: 0.1,
  }

  start = Clock.monotonic()
  _ = Follower.new(route, limits)
  time = Clock.monotonic() - start
  Console.print("Planned in {time}")
  if time <= time_limit { 0 } else { 1 }
}
