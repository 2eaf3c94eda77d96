// Follows a winding route of a million waypoints to its end. An update that looked at the whole
// route would make this take hours.
import pursuit { Follower, Limits, Pose, point }
import ../demo/vehicle { Faults, Vehicle }

const waypoint_count = 1_000_000
const period = 100ms

fn main() -> u8 {
  route = List.filled_by(waypoint_count, i => point(F64(i) / 8.0, 3.0 * (F64(i) / 40.0).sin()))
  limits = Limits {
    max_speed: 3.0,
    max_turn_rate: 2.0,
    max_acceleration: 1.0,
    allowed_distance: 1.0,
    tolerance: 0.1,
  }

  start = Clock.monotonic()
  var follower = Follower.new(route, limits)
  planned = Clock.monotonic()

  var vehicle =
    Vehicle.new(Pose { position: route[0], heading: 0.5 }, Faults { pull: 0.05, lag: 0.1 })
  var reported = 0
  for updates in 1..2_000_000 {
    command = follower.update(vehicle.measure(), period)
    vehicle.drive(command, period)
    reported += command.passed.size
    if command.status is :following { continue }

    Console.print(
      "Planned in {planned - start}, and made {updates} updates in {Clock.monotonic() - planned}"
    )
    return if command.status is :arrived and reported == waypoint_count { 0 } else { 1 }
  }

  1
}
