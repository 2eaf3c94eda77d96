import pursuit { Limits, Pose, point }
import ../demo/vehicle { Faults }
import ../src/helpers { line, mower, points }
import ./trips { Trip, distance_from, drive }

const straight = line(60.0)

test "a pull and a slip are told apart, and both are steered out" {
  faults = Faults { pull: each(0.0, 0.4, -0.1), slip_angle: each(0.0, 0.2, -0.3) }
  trip = drive(straight, mower, faults)
  expect trip.is_complete(straight)
  expect trip.follower.bias().pull.is_near(faults.pull, 0.005)
  expect trip.follower.bias().slip_angle.is_near(faults.slip_angle, 0.005)
  expect trip.most(30.0, 60.0, tick => tick.pose.position.y.abs()) < 0.005
}

test "a bias is learned through noise, lag and poor grip" {
  faults = Faults { pull: 0.3, slip_angle: 0.15, grip: 0.7, lag: 0.2, noise: 0.02 }
  trip = drive(straight, Limits { ..mower, min_turn_radius: each(0.0, 0.5) }, faults)
  expect trip.is_complete(straight)
  expect trip.most(30.0, 60.0, tick => tick.pose.position.y.abs()) < 0.05
}

test "a bias is learned on a route that's never straight" {
  circles =
    List.filled_by(400, i => point((F64(i) / 20.0).sin(), 1.0 - (F64(i) / 20.0).cos()) * 4.0)
  trip = drive(circles, mower, Faults { pull: 0.3, slip_angle: 0.1 })
  expect trip.most(60.0, 78.0, tick => distance_from(circles, tick.pose.position)) < 0.02
}

test "corners don't teach a bias to a vehicle that only lags" {
  square = points([(0.0, 0.0), (6.0, 0.0), (6.0, 6.0), (0.0, 6.0)])
  var trip = Trip.new(square + square + square, mower, Faults { lag: 0.2 })
  for _ in 0..70 {
    trip.run(1s)
    expect trip.follower.bias().pull.abs() < 0.05 and trip.follower.bias().slip_angle.abs() < 0.01
  }
}

test "a stuck vehicle learns nothing, however long it's told to turn" {
  var trip = Trip.new(straight, mower, Faults { grip: 0.0, noise: 0.01 })
  trip.vehicle.pose.position = point(5.0, 0.3)
  trip.run(2m)
  expect trip.last_command().turn_rate < -0.1
  expect trip.follower.bias().pull == 0.0 and trip.follower.bias().slip_angle == 0.0
}

test "being carried back to the route teaches nothing" {
  var trip = Trip.new(straight, mower)
  trip.run(5s)
  trip.vehicle.pose.position.y = 3.0
  trip.run()
  expect trip.last_command().status == :off_route
  trip.vehicle.pose.position.y = 0.3
  trip.run(2s)
  expect trip.follower.bias().slip_angle.abs() < 0.001
}

test "a mower that was jammed while turning on the spot learns no pull from it" {
  var trip = Trip.new(straight, mower)
  backward = Pose { position: point(0.0, 0.0), heading: 2.0 }
  for _ in 0..2000 { _ = trip.follower.update(backward, 50ms) }
  trip.vehicle.pose = backward
  trip.run(4s)
  expect trip.follower.bias().pull.abs() < 0.01
}
