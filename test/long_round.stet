// Follows a winding route of a million waypoints, with a speed limit on each and a thousand
// stations. An update that looked at all of those would make this take hours.
import pursuit { Follower, Limits, Pose, Waypoint, point }
import ../demo/vehicle { Faults, Vehicle }

const waypoint_count = 1_000_000
const period = 100ms

fn waypoint(index: Int) -> Waypoint {
  Waypoint {
    position: point(F64(index) / 8.0, 3.0 * (F64(index) / 40.0).sin()),
    speed_limit: if index % 400 < 20 { 1.0 } else { 2.5 },
    wait: if index % 1000 == 0 { :timed(period) } else { none },
  }
}

fn main() -> u8 {
  route = List.filled_by(waypoint_count, waypoint)
  limits = Limits {
    max_speed: 3.0,
    max_turn_rate: 2.0,
    max_acceleration: 1.0,
    allowed_distance: 1.0,
    tolerance: 0.1,
    lag: 0.1,
  }

  start = Clock.monotonic()
  var follower = Follower.from_waypoints(route, limits)
  planned = Clock.monotonic()

  var vehicle =
    Vehicle.new(Pose { position: route[0].position, heading: 0.5 }, Faults { pull: 0.05, lag: 0.1 })
  var reported = 0, waits = 0
  for updates in 1..2_000_000 {
    command = follower.update(vehicle.measure(), period)
    vehicle.drive(command, period)
    reported += command.passed.size
    if command.status is :waiting { waits += 1 }
    if command.status is :following | :waiting { continue }

    Console.print(
      "Planned in {planned - start}, and made {updates} updates in {Clock.monotonic() - planned}"
    )
    return if command.status is :arrived and reported == waypoint_count and waits == 1000 {
      0
    } else {
      1
    }
  }

  1
}
