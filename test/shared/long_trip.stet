// The trip that the long_ scripts make, along a winding route of a million waypoints.
import pursuit { Follower, Limits, Point, Pose, point }
import /demo/vehicle { Faults, Vehicle }

pub const waypoint_count = 1_000_000
pub const period = 100ms

pub const limits = Limits {
  max_speed: 3.0,
  max_turn_rate: 2.0,
  max_acceleration: 1.0,
  allowed_distance: 1.0,
  tolerance: 0.1,
}

pub fn position_of(index: Int) -> Point { point(F64(index) / 8.0, 3.0 * (F64(index) / 40.0).sin()) }

// Drives until there's a stop other than a wait, and calls `before_update` each time around.
// Returns whether the vehicle arrived, having heard of every waypoint and `waiting` so many times.
pub fn drive(
  edit follower: Follower,
  faults: Faults,
  expected_waits: Int,
  before_update: fn(edit Follower) fails pursuit.BadRoute,
) -> Bool {
  start = Clock.monotonic()
  var vehicle = Vehicle.new(Pose { position: position_of(0), heading: 0.5 }, faults)
  var reported = 0, waits = 0
  for updates in 1..2_000_000 {
    before_update(edit follower)
    command = follower.update(vehicle.measure(), period)
    vehicle.drive(command, period)
    reported += command.passed.size
    if command.status is :waiting { waits += 1 }
    if command.status is :following | :waiting { continue }

    Console.print("Made {updates} updates in {Clock.monotonic() - start}")
    return command.status is :arrived and reported == waypoint_count and waits == expected_waits
  }

  false
}
