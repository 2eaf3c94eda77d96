// Routes that come in many pieces, and what happens where the pieces join.
import pursuit { point }
import random
import ../src/helpers { character, cramped_cart, line, mower }
import ./dials { flowing }
import ./trips { Trip, drive, plain, positions, slow }

test "a piece that begins about where the last one ended is driven on to at full speed" {
  limits = each(mower, cramped_cart, character)
  again = point(20.0, 0.0) + flowing(each(0.0, 0.3, 0.9) * limits.tolerance, 3 * each(0..8))
  route = [point(0.0, 0.0), point(20.0, 0.0), again, point(40.0, 0.0)]
  var trip = Trip.new(route[..2], limits)
  trip.run(3s)
  trip.follower.add_points(route[2..])
  trip.run()
  expect trip.is_complete(route)
  expect trip.most(17.0, 23.0, tick => limits.max_speed - tick.command.speed) == 0.0
}

test "a late piece may begin where the vehicle stands" {
  var trip = Trip.new(line(10.0), each(mower, cramped_cart))
  trip.run()
  added_at = trip.ticks.size
  trip.follower.add_points([trip.vehicle.pose.position, point(20.0, 0.0)])
  trip.run()
  expect trip.last_command().status == :arrived and trip.follower.route_length() == 20.0
  expect trip.ticks[added_at..].all(tick => tick.command.turn_rate == 0.0)
}

test "a limit on the old goal holds up to a new waypoint that's within the tolerance" {
  route = [plain(0.0, 0.0), slow(10.0, 0.0, 0.05), plain(10.09, 0.0), plain(20.0, 0.0)]
  var trip = Trip.from_waypoints(route[..2], mower)
  trip.run(3s)
  trip.follower.add_waypoints(route[2..])
  trip.run(25s)
  expect trip.is_complete(positions(route))
  for tick in trip.ticks {
    if 10.0 <= tick.pose.position.x <= 10.09 { expect tick.command.speed <= 0.05 }
  }
}

test "a recorded track that's added a point at a time is followed as briskly as a whole one" {
  var rng = random.new(each(0..3))
  track = List.filled_by(800, i => {
    point(F64(i) / 40.0 + 0.015 * rng.normal(), 0.015 * rng.normal())
  })

  limits = each(mower, cramped_cart)
  var trip = Trip.new(track[..1], limits)
  for index in 1..track.size {
    trip.follower.add_points([track[index]])
    if index >= 160 and index % 4 == 0 { _ = trip.step(trip.vehicle.pose) }
  }

  trip.run()
  expect trip.is_complete(track)
  expect F64(trip.ticks.size) <= 1.05 * F64(drive(track, limits).ticks.size)
}
