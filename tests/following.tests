import pursuit { Follower, Limits, Pose, Waypoint, point }
import ../demo/vehicle { Faults }
import ../src/helpers { cart, line, mower, points, pose }
import ./trips { Trip, distance_from, drive }

test "a vehicle sets off from rest, aiming its least lookahead along the route" {
  (limits, aim, speed) = each((mower, 0.4, 0.05), (cart, 1.2, 0.04))
  var follower = Follower.new(line(20.0), limits)
  first = follower.update(pose(0.0, 0.0), 0s)
  expect first.status == :following and first.speed == 0.0 and first.turn_rate == 0.0
  expect first.passed == [0]
  expect first.aim is some(place) and (place - point(aim, 0.0)).length() < 1e-12

  second = follower.update(pose(0.0, 0.0), 50ms)
  expect second.speed.is_near(speed, 1e-12) and second.passed == []
}

test "a mower slows for a corner, and comes gently to the goal" {
  route = points([(0.0, 0.0), (10.0, 0.0), (10.0, 10.0)])
  trip = drive(route, mower)
  expect trip.is_complete(route)
  expect trip.most(0.0, 20.0, tick => distance_from(route, tick.pose.position)) < 0.2
  expect trip.most(3.0, 7.0, tick => tick.command.speed) == 1.0
  expect trip.most(9.5, 10.5, tick => tick.command.speed) < 0.7
  expect trip.most(19.85, 20.0, tick => tick.command.speed) < 0.4
  expect (trip.vehicle.pose.position - route[2]).length() <= mower.tolerance
}

test "beyond the allowed distance the answer is to stop, until the vehicle is brought back" {
  var follower = Follower.new(points([(0.0, 0.0), (2.0, 0.0), (10.0, 0.0)]), mower)
  expect follower.update(pose(0.0, 0.0), 1s).speed == 1.0
  stop = follower.update(pose(3.0, 1.1), 100ms)
  expect stop.status == :off_route and stop.speed == 0.0 and stop.turn_rate == 0.0
  expect stop.passed == [] and follower.progress() == 0.0

  resume = follower.update(pose(3.0, 0.1), 100ms)
  expect resume.status == :following and resume.speed == 0.1 and resume.passed == [1]
}

test "a merged waypoint neither widens nor narrows the allowed distance" {
  sidestep = points([(0.0, 0.0), (10.0, 0.0), (10.0, 0.2), (20.0, 0.2)])
  var outside = Follower.new(sidestep, Limits { ..mower, tolerance: 0.25 })
  expect outside.update(pose(9.0, 1.15), 50ms).status == :off_route

  var inside = Follower.new(points([(0.0, 0.0), (0.09, 0.0), (10.0, 0.0)]), mower)
  expect inside.update(pose(-0.95, 0.0), 50ms).status == :following
}

// Adding up the legs would put the goal further from the last waypoint than the tolerance is.
test "the goal is the last waypoint itself" {
  route = points([(-1e12, 0.0), (0.0, 0.0), (0.3, 0.0)])
  var follower = Follower.new(route, Limits { ..mower, tolerance: 1e-6 })
  expect follower.update(pose(0.3, 0.0), 50ms).status == :arrived
}

test "arriving is final" {
  var follower = Follower.new(points([(0.0, 0.0)]), mower)
  expect follower.update(pose(0.05, 0.0), 0s).passed == [0]
  later = follower.update(pose(each(0.5, 50.0), 0.0), 1s)
  expect later.status == :arrived and later.speed == 0.0 and later.passed == []
}

test "a mower that draws level with the goal turns to it, and a cart reports the miss" {
  route = line(5.0)
  radius = each(0.0, 1.0)
  var trip = Trip.new(route, Limits { ..mower, min_turn_radius: radius })
  trip.vehicle.pose = pose(5.0, 0.8)
  trip.run()
  expect trip.last_command().status == if radius == 0.0 { :arrived } else { :missed_goal }
}

test "a bad measurement is refused" {
  var follower = Follower.new(line(5.0), mower)
  bad = each(F64.nan(), F64.infinity(), -2e12)
  expect follower.update(pose(1.0, bad), 1s) fails :position
  expect follower.update(Pose { position: point(1.0, 0.0), heading: bad }, 1s) fails :heading
  expect follower.update(pose(1.0, 0.0), -1ms) fails :elapsed
  expect follower.progress() == 0.0
}

test "a bad measurement is still refused after arriving, for the first thing that's wrong with it" {
  var follower = Follower.new([point(0.0, 0.0)], mower)
  expect follower.update(pose(0.0, 0.0), 50ms).status == :arrived
  for (x, heading, message) in [
    (F64.nan(), F64.nan(), "a position must have coordinates from -1e12 to 1e12"),
    (0.0, F64.nan(), "a heading must be from -1e12 to 1e12"),
    (0.0, 0.0, "the elapsed time can't be negative"),
  ] {
    measured = Pose { position: point(x, 0.0), heading }
    expect follower.update(measured, -1s) fails refusal and "{refusal}" == message
  }

  next = follower.update(pose(0.0, 0.0), 50ms)
  expect next.status == :arrived and next.passed == []
}

test "a bad setting is refused before a bad route" {
  route = points(each<List<(F64, F64)>>([], [(F64.nan(), 0.0)]))
  limits = Limits { ..mower, max_speed: 0.0 }
  waypoints = route.map(position => Waypoint { position })
  expect Follower.new(route, limits) fails :max_speed
  expect Follower.from_waypoints(waypoints, limits) fails :max_speed
}

test "a cart that will pass within the tolerance of the goal hasn't missed it" {
  var follower = Follower.new(line(5.0), Limits { ..mower, min_turn_radius: 1.0 })
  expect follower.update(pose(4.92, 0.08), 50ms).status == :following
  expect follower.update(pose(4.96, 0.08), 50ms).status == :arrived
}

test "a new route keeps the vehicle's speed and what was learned" {
  var trip = Trip.new(line(99.0), mower, Faults { pull: 0.3 })
  trip.run(30s)
  route = [trip.vehicle.pose.position, point(40.0, 0.0), point(40.0, 5.0)]
  expect trip.follower.switch_route([]) fails :no_waypoints
  trip.follower.switch_route(route)
  expect trip.follower.progress() == 0.0 and trip.follower.bias().pull.is_near(0.3, 0.01)

  trip.ticks.clear()
  trip.run()
  expect trip.ticks[0].command.speed == 1.0 and trip.is_complete(route)

  // It can set off again after it has arrived, too.
  back = route.reversed()
  trip.follower.switch_route(back)
  trip.ticks.clear()
  trip.run()
  expect trip.is_complete(back)
}

test "a vehicle that has waited after a stop sets off gently" {
  route = line(1000.0)
  var follower = Follower.new(route, Limits { ..mower, max_speed: 5.0 })
  expect follower.update(pose(0.0, 2.0), 100ms).status == :off_route
  expect follower.update(pose(0.0, 0.0), 1m).speed == 0.1
  expect follower.update(pose(0.01, 0.0), 100ms).speed == 0.2
}
