// Drives a worn mower around a route that crosses itself. For a real vehicle, put your own sensors
// and motors in place of `measure` and `drive`.
import pursuit { Follower, Limits, Pose, point }
import ./vehicle { Faults, Vehicle }

const period = 50ms

// These are in meters, seconds and radians.
const limits = Limits {
  max_speed: 1.0,
  max_turn_rate: 2.0,
  max_acceleration: 1.0,
  allowed_distance: 1.0,
  tolerance: 0.1,
}

fn main() -> u8 {
  route = [
    point(0.0, 0.0),
    point(20.0, 0.0),
    point(20.0, 6.0),
    point(12.0, 6.0),
    point(12.0, -6.0),
    point(0.0, -6.0),
  ]
  var follower = Follower.new(route, limits)

  faults = Faults { pull: 0.2, slip_angle: 0.1, grip: 0.9, lag: 0.2, noise: 0.01 }
  var mower = Vehicle.new(Pose { position: route[0], heading: 0.0 }, faults), time = 0s
  loop {
    command = follower.update(mower.measure(), period)
    mower.drive(command, period)
    for index in command.passed {
      Console.print("{time.float_seconds().to_fixed(1)} s: passed waypoint {index}")
    }

    if command.status is not :following {
      bias = follower.bias()
      Console.print("Stopped: {command.status.name}")
      Console.print(
        "Learned a pull of {bias.pull.to_fixed(2)} and a slip angle of {bias.slip_angle.to_fixed(2)}"
      )
      return if command.status is :arrived { 0 } else { 1 }
    }

    time += period
  }
}
