// Follows a winding route of a million waypoints that comes in twenty pieces, the last of them with
// a station. An addition mustn't take much longer than a switch to the whole route.
import pursuit { Follower, Limits, Pose, Waypoint, point }
import ../demo/vehicle { Faults, Vehicle }

const waypoint_count = 1_000_000
const piece_size = 50_000
const period = 100ms

fn main() -> u8 {
  route = List.filled_by(waypoint_count, i => point(F64(i) / 8.0, 3.0 * (F64(i) / 40.0).sin()))
  limits = Limits {
    max_speed: 3.0,
    max_turn_rate: 2.0,
    max_acceleration: 1.0,
    allowed_distance: 1.0,
    tolerance: 0.1,
  }

  var follower = Follower.new(route[..1], limits)
  start = Clock.monotonic()
  follower.switch_route(route)
  switch_time = Clock.monotonic() - start
  follower.switch_route(route[..piece_size])

  var vehicle = Vehicle.new(Pose { position: route[0], heading: 0.5 }, Faults { pull: 0.05 })
  var reported = 0, waits = 0, slowest = 0s
  for _ in 1..2_000_000 {
    given = follower.waypoint_count()
    if given < waypoint_count and reported > given - 100 {
      before = Clock.monotonic()
      piece = route[given..given + piece_size]
      if given + piece_size < waypoint_count {
        follower.add_points(piece)
      } else {
        var last_piece = piece.map(position => Waypoint { position })
        last_piece[0].wait = :timed(period)
        follower.add_waypoints(last_piece)
      }

      slowest = max(slowest, Clock.monotonic() - before)
    }

    command = follower.update(vehicle.measure(), period)
    vehicle.drive(command, period)
    reported += command.passed.size
    if command.status is :waiting { waits += 1 }
    if command.status is :following | :waiting { continue }

    Console.print("Switched in {switch_time}, and the slowest addition took {slowest}")
    is_complete = command.status is :arrived and reported == waypoint_count and waits == 1
    return if is_complete and slowest <= switch_time * 3 + 4s { 0 } else { 1 }
  }

  1
}
