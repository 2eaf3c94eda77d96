// Quick vehicles that don't face along their route when they get it.
import pursuit { Follower, Limits, Point, Pose, point }
import ../demo/vehicle { Faults }
import ../src/helpers { line, mower, points, runner }
import ./trips { Trip }

const corridor: List<Point> = line(20.0)

fn facing(degrees: Int, x: F64 = 0.0, y: F64 = 0.0) -> Pose {
  Pose { position: point(x, y), heading: F64(degrees).to_radians() }
}

// Drives from rest, for no longer than the given time.
fn run_from(pose: Pose, route: [Point], limits: Limits, time: Duration) -> Trip {
  var trip = Trip.new(route, limits, Faults {}, 16ms)
  trip.vehicle.pose = pose
  trip.run(time)
  trip
}

test "a runner turns and runs down a corridor, whichever way it faces" {
  trip = run_from(facing(10 * each(0..36)), corridor, runner, 5s)
  expect trip.is_complete(corridor) and trip.keeps_to(runner)
}

test "a runner that starts near the wall turns without touching it" {
  trip = run_from(facing(10 * each(0..36), 0.0, each(0.4, 0.5)), corridor, runner, 6s)
  expect trip.is_complete(corridor) and trip.keeps_to(runner)
}

test "a sprite that faces the wall turns and runs, in pixels" {
  limits = Limits {
    ..runner,
    max_speed: 250.0,
    max_acceleration: 2000.0,
    allowed_distance: 16.0,
    tolerance: 2.0,
  }

  route = line(640.0)
  trip = run_from(facing(90), route, limits, 5s)
  expect trip.is_complete(route) and trip.keeps_to(limits)
}

test "a runner that's sent another way at top speed brakes and turns" {
  limits = Limits { ..runner, max_acceleration: 100.0 }
  var trip = run_from(facing(0), line(100.0), limits, 2s)
  expect trip.last_command().speed == 8.0

  here = trip.vehicle.pose.position
  angle = F64(10 * each(0..=18)).to_radians()
  route = [here, here + point(angle.cos(), angle.sin()) * 20.0]
  trip.switch_route(route)
  trip.run()
  expect trip.is_complete(route) and trip.keeps_to(limits)
}

test "a runner that's lined up is brisk" {
  trip = run_from(facing(0), corridor, runner, 2800ms)
  expect trip.is_complete(corridor) and trip.most(0.0, 20.0, tick => tick.command.speed) == 8.0
}

test "the README's mower is brisk" {
  route = points([(0.0, 0.0), (10.0, 0.0), (10.0, 5.0)])
  var trip = Trip.new(route, mower)
  trip.run(17500ms)
  expect trip.is_complete(route)
}

test "a runner that's measured beyond the wall is stopped, until it's measured inside" {
  var trip = Trip.new(corridor, runner)
  expect trip.follower.update(facing(0), 16ms).status == :following
  stop = trip.follower.update(facing(0, 1.0, 0.51), 16ms)
  expect stop.status == :off_route and stop.speed == 0.0 and stop.turn_rate == 0.0
  expect trip.follower.update(facing(0, 1.0, 0.1), 16ms).status == :following
}

test "a cart beside the wall turns around on the side where there's room" {
  limits = Limits { ..runner, min_turn_radius: 0.2 }
  trip = run_from(facing(140, 5.0, 0.3), corridor, limits, 6s)
  expect trip.is_complete(corridor) and trip.keeps_to(limits)
}

test "a mower keeps turning the same way while its aim is about straight behind" {
  var follower = Follower.new(corridor, mower)
  for (degrees, turn_rate) in [(170, -2.0), (190, -2.0), (220, 2.0)] {
    command = follower.update(facing(degrees), 50ms)
    expect command.status == :following and command.speed == 0.0 and command.turn_rate == turn_rate
  }
}

test "a stop makes a mower forget which way it was turning" {
  var follower = Follower.new(corridor, mower)
  expect follower.update(facing(170), 50ms).turn_rate == -2.0
  expect follower.update(facing(170, 0.0, 1.05), 50ms).status == :off_route
  expect follower.update(facing(190), 50ms).turn_rate == 2.0
}
