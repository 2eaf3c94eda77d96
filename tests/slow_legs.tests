// A waypoint may limit the speed from there to the next.
import math { tau }
import pursuit { BadRoute, Follower, Limits, Point, Tuning, Waypoint, point }
import ../demo/vehicle { Faults }
import ../src/helpers { cramped_cart, line, mower, pose }
import ./dials {
  Build, Dial, Flow, Knobs, Shares, by_ratio, evenly, flowing, limited, lowest_limit,
  room_for_current, toward,
}
import ./trips { Cells, Spacing, Trip, drive, grid_route, plain, positions, slow }

test "a speed limit that's out of range is refused, even on the last waypoint" {
  bad = slow(5.0, 0.0, each(0.0, F64.nan(), -1.0, 9e-13, 1.1e12, F64.infinity()))
  route = [plain(0.0, 0.0), bad, plain(9.0, 0.0)]
  expect Follower.from_waypoints(route[..each(2, 3)], mower) fails :bad_speed_limit(1)
}

test "waypoints are refused as plain points are, and the first bad one is named" {
  expect Follower.from_waypoints([], mower) fails :no_waypoints
  route = [plain(0.0, 0.0), plain(F64.nan(), 0.0), slow(5.0, 0.0, 0.0)]
  expect Follower.from_waypoints(route, mower) fails :bad_waypoint(1)
}

test "a waypoint is refused for its position before its limit, and for its limit before its wait" {
  (x, message) = each(
    (F64.nan(), "waypoint 1 must have coordinates from -1e12 to 1e12"),
    (5.0, "waypoint 1 must have a speed limit from 1e-12 to 1e12"),
  )
  route = [plain(0.0, 0.0), Waypoint { ..slow(x, 0.0, 0.0), wait: :timed(-1s) }]
  expect Follower.from_waypoints(route, mower) fails BadRoute(refusal) and "{refusal}" == message
}

test "a limit on the last waypoint, or above the top speed, has no effect" (
  cells: Cells,
  spacing: Spacing,
  is_worn: Bool,
) {
  points = grid_route(cells, spacing)
  var route = points.map(position => Waypoint { position, speed_limit: 1.01 })
  route[route.size - 1].speed_limit = 0.01
  faults = if is_worn {
    Faults { lag: 0.2, noise: 0.01, current: points[0] / 30.0 }
  } else {
    Faults {}
  }

  limits = Limits { ..mower, lag: faults.lag }
  var trip = Trip.from_waypoints(route, limits, faults)
  trip.run()
  expect trip.ticks == drive(points, limits, faults).ticks
}

test "a vehicle that's switched to a slow leg slows as hard as it can" {
  var trip = Trip.new(line(99.0), mower)
  trip.run(5s)
  x = trip.vehicle.pose.position.x
  route = [slow(x, 0.0, 0.25), plain(x + 10.0, 0.0)]
  trip.follower.switch_to_waypoints(route)
  trip.ticks.clear()
  trip.run()
  for index, tick in trip.ticks[..15] {
    expect tick.command.speed.is_near(0.95 - 0.05 * F64(index), 1e-9)
  }

  expect trip.ticks[14..].all(tick => tick.command.speed <= 0.25)
  expect trip.is_complete(positions(route))
}

test "a switch drops the old limits, unless it's refused" {
  var trip = Trip.from_waypoints([slow(0.0, 0.0, 0.25), plain(20.0, 0.0)], mower)
  expect trip.follower.switch_to_waypoints([slow(0.0, 0.0, 0.0)]) fails :bad_speed_limit(0)
  trip.run(3s)
  expect trip.last_command().speed == 0.25
  trip.switch_route(line(20.0))
  trip.run(3s)
  expect trip.last_command().speed == 1.0
}

const doorway: List<Waypoint> = [
  plain(0.0, 0.0),
  slow(10.0, 0.0, 0.25),
  plain(15.0, 0.0),
  plain(25.0, 0.0),
]

// Returns the speeds that were asked for while x was from one value up to another.
fn Trip.speeds_between(self, from: F64, to: F64) -> List<F64> {
  speeds = @ticks.filter(tick => from <= tick.pose.position.x < to).map(tick => tick.command.speed)
  expect not speeds.is_empty()
  speeds
}

test "a mower brakes before a slow leg, and speeds up after it" {
  var trip = Trip.from_waypoints(doorway, mower)
  trip.run(45s)
  expect trip.is_complete(positions(doorway)) and trip.keeps_to(mower)
  expect trip.speeds_between(10.0, 15.0).all(speed => speed == 0.25)
  expect (trip.speeds_between(6.9, 7.1) + trip.speeds_between(16.9, 17.1)).all(
    speed => speed == 1.0
  )
}

test "a mower that's pushed back onto a slow leg, or to before it, keeps to its limit again" {
  var trip = Trip.from_waypoints(doorway, mower)
  while trip.vehicle.pose.position.x < 15.5 { trip.run(50ms) }
  (x, slowed_by) = each((13.0, 14.0), (5.0, 10.0))
  trip.vehicle.pose.position = point(x, 0.0)
  pushed = trip.ticks.size
  trip.run()
  expect trip.is_complete(positions(doorway)) and trip.keeps_to(mower)
  trip.ticks.remove_range(0, pushed)
  expect trip.speeds_between(slowed_by, 15.0).all(speed => speed <= 0.25)
}

test "a mower that's pushed back from a slow leg keeps to the limit that its progress is on" {
  var trip = Trip.from_waypoints(doorway, mower)
  while trip.vehicle.pose.position.x < 11.0 { trip.run(50ms) }
  trip.vehicle.pose.position = point(5.0, 0.0)
  trip.ticks.clear()
  trip.run()
  expect trip.speeds_between(5.0, 15.0).all(speed => speed <= 0.25)
}

test "a limit doesn't make a long step into a jump" {
  var follower = Follower.from_waypoints([slow(0.0, 0.0, 0.01), plain(9.0, 0.0)], mower)
  for x in [0.0, 2.9] { _ = follower.update(pose(x, 0.0), 1s) }

  expect follower.progress() == 2.9
}

test "a cart is steered for the speed that it's limited to" {
  route = [
    plain(0.0, 0.0),
    slow(10.0, 0.0, 0.3),
    slow(14.0, 0.0, 0.3),
    slow(14.0, 4.0, 0.3),
    plain(20.0, 4.0),
  ]
  var trip = Trip.from_waypoints(route, cramped_cart)
  trip.run(60s)
  expect trip.is_complete(positions(route)) and trip.keeps_to(cramped_cart)
  entry = trip.ticks.find_where(tick => tick.command.passed.has(1)) else panic("it's complete")
  expect trip.ticks[entry..].all(tick => tick.command.speed <= 0.3)
  expect trip.furthest_from(positions(route)) <= 0.35
}

test "a slow leg that's merged away slows a mower there, and not all along its neighbors" {
  route = [plain(0.0, 0.0), slow(10.0, 0.0, 0.2), plain(10.05, 0.0), plain(20.0, 0.0)]
  var trip = Trip.from_waypoints(route, mower)
  trip.run(26s)
  expect trip.is_complete(positions(route))
  expect trip.speeds_between(10.0, 10.05).all(speed => speed <= 0.2)
  expect (trip.speeds_between(8.0, 8.5) + trip.speeds_between(11.0, 12.0)).all(
    speed => speed == 1.0
  )
}

test "a mower that cuts a corner still slows for a short leg there" {
  route = [plain(0.0, 0.0), slow(10.0, 0.0, 0.05), plain(10.0, 0.05), plain(5.0, 7.0)]
  var trip = Trip.from_waypoints(route, Limits { ..mower, max_turn_rate: 10.0, tolerance: 0.06 })
  trip.run(30s)
  expect trip.is_complete(positions(route))
  expect trip.keeps_to_legs(route, index => trip.ticks[index].command.speed)
}

test "a slow leg in the next row doesn't slow a mower in its own" {
  route = [plain(0.0, 0.0), plain(20.0, 0.0), slow(20.0, 0.2, 0.1), plain(0.0, 0.2)]
  var trip = Trip.from_waypoints(route, mower)
  trip.run(20s)
  expect trip.speeds_between(1.0, 15.0).all(speed => speed == 1.0)
}

test "a vehicle that starts at rest enters each leg within its limit, and arrives" (
  build: Build,
  knobs: Knobs,
  heading: Dial,
  cells: Cells,
  spacing: Spacing,
  scale: Dial,
  shares: Shares,
) {
  set_time_limit(120s)
  limits = build.limits()
  points = grid_route(cells, spacing).map(place => place * by_ratio(scale, 1.0, 8.0))
  route = limited(points, shares, limits)
  var trip = Trip.from_waypoints(route, limits, Faults {}, build.interval(), knobs.tuning())
  trip.vehicle.pose.heading = evenly(heading, 0.0, tau)
  trip.run(10h)
  expect trip.is_complete(points) and trip.keeps_to(limits)
  expect trip.keeps_to_legs(route, index => trip.ticks[index].command.speed)
}

test "a mower whose lag is stated has really slowed by the time that it's on a slow leg" {
  var trip = Trip.from_waypoints(doorway, Limits { ..mower, lag: 1.0 }, Faults { lag: 1.0 })
  trip.run(55s)
  expect trip.is_complete(positions(doorway))
  expect trip.ticks.all(
    tick => tick.real_speed <= 0.275 or not (10.0 <= tick.pose.position.x < 15.0)
  )
}

test "a vehicle that lags no more than is stated is at most a tenth over each limit" (
  build: Build,
  knobs: Knobs,
  lag: Dial,
  true_share: Dial,
  lengths: List<Dial>,
  shares: Shares,
) {
  set_time_limit(120s)
  limits = Limits { ..build.limits(), lag: by_ratio(lag, 0.01, 5.0) }
  faults = Faults { lag: limits.lag * evenly(true_share, 1.0, 0.0) }
  var points: List<Point> = [point(0.0, 0.0)]
  for length in lengths.first_items(6) {
    points.push(points[points.size - 1] + point(by_ratio(length, 0.02, 100.0), 0.0))
  }

  route = limited(points, shares, limits)
  var trip = Trip.from_waypoints(route, limits, faults, build.interval(), knobs.tuning())
  trip.run(10h)
  expect trip.is_complete(points) and trip.keeps_to(limits)
  expect trip.keeps_to_legs(route, index => trip.ticks[index].real_speed / 1.1)
}

test "a mower whose lag is stated is at most a tenth over a limit that begins at any corner" (
  lag: Dial,
  bend: Dial,
  limit: Dial,
) {
  limits = Limits { ..mower, allowed_distance: 2.0, lag: evenly(lag, 1.0, 0.05) }
  corner = slow(15.0, 0.0, by_ratio(limit, 0.05, 1.0))
  end = Waypoint { position: corner.position + toward(evenly(bend, 0.0, tau)) * 5.0 }
  route = [plain(0.0, 0.0), corner, end]
  var trip = Trip.from_waypoints(route, limits, Faults { lag: limits.lag })
  trip.run()
  expect trip.is_complete(positions(route))
  expect trip.keeps_to_legs(route, index => trip.ticks[index].real_speed / 1.1)
}

test "a limit caps the speed that's asked for, even in a current that's stronger" {
  route = [slow(0.0, 0.0, 0.25), plain(10.0, 0.0)]
  var trip = Trip.from_waypoints(route, mower, Faults { current: flowing(0.3, each(0..24)) })
  trip.run(1m)
  expect trip.ticks.all(tick => tick.command.speed <= 0.25)
}

test "a mower gets through a doorway in a current of 0.3 of its limit" {
  var trip = Trip.from_waypoints(doorway, mower, Faults { current: flowing(0.075, each(0..24)) })
  trip.run(1m)
  expect trip.is_complete(positions(doorway))
  expect trip.speeds_between(10.0, 15.0).all(speed => speed <= 0.25)
}

test "a vehicle that's nearest to a leg that it has left still brakes for the one ahead" {
  limits = Limits {
    ..mower,
    max_speed: 60.0,
    max_turn_rate: 1.0,
    max_acceleration: 400.0,
    allowed_distance: 75.47,
    tolerance: 0.05,
  }

  route = [
    plain(0.0, 0.0),
    plain(7.547, 15.094),
    plain(0.0, 0.0),
    slow(15.094, 0.0, 3.0),
    plain(15.094, 22.641),
  ]
  faults = Faults { current: flowing(0.9, 5) }
  var trip = Trip.from_waypoints(route, limits, faults, 10ms, Tuning { lookahead_time: 6.085 })
  trip.run()
  expect trip.is_complete(positions(route))
  expect trip.keeps_to_legs(route, index => trip.ticks[index].command.speed)
}

test "a vehicle that turns on the spot and has room arrives, in 0.3 of its lowest limit" (
  build: Build,
  knobs: Knobs,
  flow: Flow,
  heading: Dial,
  cells: Cells,
  spacing: Spacing,
  shares: Shares,
) {
  set_time_limit(120s)
  room = room_for_current(build.limits(), build.interval())
  limits = Limits { ..build.limits(), allowed_distance: room }
  points = grid_route(cells, spacing).map(waypoint => waypoint * room)
  route = limited(points, shares, limits)
  faults = Faults {
    current: flow.current(Limits { ..limits, max_speed: lowest_limit(route, limits) }),
  }

  var trip = Trip.from_waypoints(route, limits, faults, build.interval(), knobs.tuning())
  trip.vehicle.pose.heading = evenly(heading, 0.0, tau)
  trip.run(10h)
  expect trip.is_complete(points) and trip.keeps_to(limits)
  expect trip.keeps_to_legs(route, index => trip.ticks[index].command.speed)
}
