// Something moves the vehicle even while it's told to stand, and nobody has stated it.
import math { tau }
import pursuit { Limits, Point, Pose, Tuning, point }
import random
import ../demo/vehicle { Faults }
import ../src/helpers { character, lawn, line, mower, points, pose, small_cart, worn }
import ./dials { Build, Dial, Flow, Knobs, evenly, flowing, room_for_current }
import ./trips { Cells, Spacing, Trip, drive, grid_route }

const straight = line(10.0)
const out_and_back: List<Point> = points([(0.0, 0.0), (10.0, 0.0), (0.0, 0.0)])
const rows = lawn(3, 10.0, 0.5)

test "a current doesn't hold a mower short of its goal" {
  faults = Faults { current: flowing(0.3, each(0..24)) }
  expect drive(straight, mower, faults).arrives(straight, 30s)
}

test "a current doesn't strand a mower at the end of a row" {
  faults = Faults { current: flowing(0.3, each(0..24)) }
  expect drive(out_and_back, mower, faults).arrives(out_and_back, 60s)
  expect drive(rows, mower, faults).arrives(rows, 90s)
}

test "a current doesn't carry a character off as it turns around" {
  faults = Faults { current: flowing(1.0, each(0..24)) }
  expect drive(out_and_back, character, faults).arrives(out_and_back, 20s)
}

test "a vehicle that turns on the spot and has room arrives, on any route and in any current" (
  build: Build,
  knobs: Knobs,
  flow: Flow,
  heading: Dial,
  cells: Cells,
  spacing: Spacing,
) {
  set_time_limit(120s)
  room = room_for_current(build.limits(), build.interval())
  limits = Limits { ..build.limits(), allowed_distance: room }
  route = grid_route(cells, spacing).map(waypoint => waypoint * room)
  faults = Faults { current: flow.current(limits) }
  var trip = Trip.new(route, limits, faults, build.interval(), knobs.tuning())
  trip.vehicle.pose.heading = evenly(heading, 0.0, tau)
  trip.run(3h)
  expect trip.is_complete(route) and trip.keeps_to(limits)
}

// It may only go as fast as its aim is far, so the aim has to allow for the current's speed too.
test "a current from behind doesn't keep a vehicle that aims close from speeding up" {
  route = line(500.0)
  limits = Limits { ..mower, max_speed: 10.0, allowed_distance: 10.0, tolerance: 0.05 }
  faults = Faults { current: point(0.5, 0.0) }
  var trip = Trip.new(route, limits, faults, 100ms, Tuning { lookahead_time: 0.05 })
  trip.run(90s)
  expect trip.is_complete(route)
}

test "a mower completes any route in a current, even if it's worn" (
  flow: Flow,
  cells: Cells,
  spacing: Spacing,
  is_worn: Bool,
) {
  route = grid_route(cells, spacing)
  faults = if is_worn { worn } else { Faults {} }
  var trip = Trip.new(route, mower, Faults { ..faults, current: flow.current(mower) })
  trip.run()
  expect trip.is_complete(route) and trip.keeps_to(mower)
  expect trip.reports_within(route, mower.allowed_distance + mower.tolerance)
}

test "a cart with room for its circle makes up for a current" {
  faults = Faults { ..each(Faults {}, worn), current: flowing(0.3, each(0..24)) }
  route = each(straight, out_and_back, rows)
  expect drive(route, small_cart, faults).arrives(route, 90s)
}

test "a mower that lags arrives in a current, whatever lag is stated" {
  faults = Faults { lag: 0.5, current: flowing(0.3, each(0..24)) }
  route = each(straight, rows)
  expect drive(route, Limits { ..mower, lag: each(0.0, 0.5, 2.0) }, faults).arrives(route, 90s)
}

test "a mower whose lag is far overstated doesn't weave short of its goal for good" {
  route = points([(0.0, 0.0), (2.4, 2.89), (2.4, 1.46)])
  faults = Faults { lag: each(0.93, 1.0), current: point(0.065, 0.293) }
  var trip = Trip.new(route, Limits { ..mower, lag: 9.15 }, faults)
  trip.vehicle.pose.heading = (2.89).atan2(2.4)
  trip.run(2m)
  expect trip.is_complete(route)
}

// Its lag in the turns teaches it a slight pull, which it has to unlearn as it hovers by its goal.
test "a character that lags doesn't hover beside its goal for good" {
  cells =
    points([(0.0, 0.0), (4.0, 4.0), (3.0, 4.0), (2.0, 3.0), (1.0, 3.0), (4.0, 2.0), (2.0, 2.0)])
  faults = Faults { lag: 0.09, current: flowing(1.5, each(0..24)) }
  limits = Limits { ..character, allowed_distance: 1.6, tolerance: 0.02 }
  route = cells.map(cell => cell * 1.085)
  expect drive(route, limits, faults).arrives(route, 60s)
}

test "a mower arrives when a current begins or ends on the way" {
  current = flowing(0.3, each(0..24))
  (first, second) = each((point(0.0, 0.0), current), (current, point(0.0, 0.0)))
  var trip = Trip.new(rows, mower, Faults { ..each(Faults {}, worn), current: first })
  trip.run(each(5s, 20s))
  trip.vehicle.faults.current = second
  trip.run(90s)
  expect trip.is_complete(rows)
}

test "a mower that gets a new route in every update arrives in a current" {
  var trip = Trip.new(straight, mower, Faults { current: flowing(0.3, each(0..24)) })
  for _ in 0..600 {
    trip.run(50ms)
    if trip.last_command().status is not :following { break }
    trip.switch_route([trip.vehicle.pose.position, straight[1]])
  }

  expect trip.ticks.last()?.command.status == :arrived
}

test "a mower that's updated unevenly arrives in a current" {
  var trip = Trip.new(out_and_back, mower, Faults { current: flowing(0.3, each(0..24)) })
  var rng = random.new(1), elapsed = 50ms
  for _ in 0..600 {
    command = trip.follower.update(trip.vehicle.pose, elapsed)
    expect command.status is :following | :arrived
    elapsed = 10ms + 1ms * rng.below(200)
    if command.status is :following { trip.vehicle.drive(command, elapsed) }
  }

  expect trip.follower.update(trip.vehicle.pose, elapsed).status == :arrived
}

test "a wild measurement doesn't put a mower off its line in a current" {
  var trip = Trip.new(straight, mower, Faults { current: flowing(0.3, each(0..24)) })
  trip.run(4s)
  _ = trip.step(Pose { ..trip.vehicle.pose, position: straight[1] })
  trip.run()
  expect trip.is_complete(straight)
    and trip.most(6.0, 10.0, tick => tick.pose.position.y.abs()) < 0.05
}

test "a mower in a current is still told to stop, and sets off gently after it has waited" {
  var trip = Trip.new(straight, mower, Faults { current: point(-0.3, 0.0) })
  trip.run(5s)
  stop = trip.follower.update(pose(3.0, 2.0), 50ms)
  expect stop.status == :off_route and stop.speed == 0.0 and stop.turn_rate == 0.0
  expect 0.0 < trip.follower.update(trip.vehicle.pose, 1m).speed <= 0.05
}

test "a stuck mower is driven within its limits, and carries on once it's free" {
  var trip = Trip.new(rows, mower, each(Faults {}, worn))
  trip.run(each(0s, 5s, 11s, 13s))
  grip = replace(edit trip.vehicle.faults.grip, 0.0)
  trip.run(each(2s, 1m))
  trip.vehicle.faults.grip = grip
  trip.run(90s)
  expect trip.is_complete(rows) and trip.keeps_to(mower)
}

// Each time and distance is a twentieth over that of a follower that never makes up for a current.
test "watching for a current doesn't slow a mower that meets none, or take it wide of its route" {
  (faults, time, offset) = each(
    (Faults {}, 37400ms, 0.103),
    (worn, 44200ms, 0.143),
    (Faults { slip_angle: -0.3, noise: 0.03 }, 37600ms, 0.312),
    (Faults { pull: 0.3, grip: 0.7 }, 53100ms, 0.129),
    (Faults { lag: 1.0 }, 42600ms, 0.263),
  )
  var trip = Trip.new(rows, mower, faults)
  trip.run(time)
  expect trip.is_complete(rows)
  expect trip.furthest_from(rows) <= offset
}
