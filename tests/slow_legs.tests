// A waypoint may limit the speed from there to the next.
import pursuit { Follower, Limits, Waypoint }
import ../demo/vehicle { Faults }
import ../src/helpers { mower }
import ./trips { Cells, Spacing, Trip, drive, grid_route, plain, positions, slow }

test "a speed limit that's out of range is refused, even on the last waypoint" {
  bad = slow(5.0, 0.0, each(0.0, F64.nan(), -1.0, 9e-13, 1.1e12, F64.infinity()))
  route = [plain(0.0, 0.0), bad, plain(9.0, 0.0)]
  expect Follower.from_waypoints(route[..each(2, 3)], mower) fails :bad_speed_limit(1)
}

test "waypoints are refused as plain points are, and the first bad one is named" {
  expect Follower.from_waypoints([], mower) fails :no_waypoints
  route = [plain(0.0, 0.0), plain(F64.nan(), 0.0), slow(5.0, 0.0, 0.0)]
  expect Follower.from_waypoints(route, mower) fails :bad_waypoint(1)
}

test "a limit on the last waypoint, or above the top speed, has no effect" (
  cells: Cells,
  spacing: Spacing,
  is_worn: Bool,
) {
  points = grid_route(cells, spacing)
  var route = points.map(position => Waypoint { position, speed_limit: 1.01 })
  route[route.size - 1].speed_limit = 0.01
  faults = if is_worn {
    Faults { lag: 0.2, noise: 0.01, current: points[0] / 30.0 }
  } else {
    Faults {}
  }

  limits = Limits { ..mower, lag: faults.lag }
  var trip = Trip.from_waypoints(route, limits, faults)
  trip.run()
  expect trip.ticks == drive(points, limits, faults).ticks
}

test "a vehicle that's switched to a slow leg slows as hard as it can" {
  var trip = Trip.new(positions([plain(0.0, 0.0), plain(99.0, 0.0)]), mower)
  trip.run(5s)
  x = trip.vehicle.pose.position.x
  route = [slow(x, 0.0, 0.25), plain(x + 10.0, 0.0)]
  trip.follower.switch_to_waypoints(route)
  trip.ticks.clear()
  trip.run()
  for index, tick in trip.ticks[..15] {
    expect tick.command.speed.is_near(0.95 - 0.05 * F64(index), 1e-9)
  }

  expect trip.ticks[14..].all(tick => tick.command.speed <= 0.25)
  expect trip.is_complete(positions(route))
}

test "a switch drops the old limits, unless it's refused" {
  var trip = Trip.from_waypoints([slow(0.0, 0.0, 0.25), plain(20.0, 0.0)], mower)
  expect trip.follower.switch_to_waypoints([slow(0.0, 0.0, 0.0)]) fails :bad_speed_limit(0)
  trip.run(3s)
  expect trip.last_command().speed == 0.25
  trip.switch_route(positions([plain(0.0, 0.0), plain(20.0, 0.0)]))
  trip.run(3s)
  expect trip.last_command().speed == 1.0
}
