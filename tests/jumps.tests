// A measurement that's further from the one before it than the vehicle could have gone.
import pursuit { Follower, Point, Pose, point }
import ../src/helpers { mower, points }
import ./trips { Trip }

const line: List<Point> = points([(0.0, 0.0), (10.0, 0.0)])

fn pose(x: F64, y: F64) -> Pose { Pose { position: point(x, y), heading: 0.0 } }

test "one wild measurement at the end of a row neither skips the row nor ends the trip" {
  route = line + points(each<List<(F64, F64)>>([(0.0, 0.0)], []))
  var trip = Trip.new(route, mower)
  while trip.vehicle.pose.position.x < 6.0 { trip.run(50ms) }
  progress = trip.follower.progress()
  answer = trip.step(Pose { ..trip.vehicle.pose, position: line[1] })
  expect answer.status == :following and answer.passed == []
  expect trip.follower.progress() == progress

  trip.run()
  expect trip.is_complete(route)
  expect trip.ticks.any(tick => (tick.pose.position - line[1]).length() <= 0.15)
  expect (trip.vehicle.pose.position - route[route.size - 1]).length() <= 0.1
}

test "a real move is believed one update later, and a jump can still be off the route" {
  var follower = Follower.new(line, mower)
  for (x, y, progress) in [(0.0, 0.0, 0.0), (1.0, 0.0, 1.0), (4.0, 0.0, 1.0), (4.0, 0.0, 4.0)] {
    expect follower.update(pose(x, y), 50ms).status == :following
    expect follower.progress() == progress
  }

  stop = follower.update(pose(4.0, 3.0), 50ms)
  expect stop.status == :off_route and stop.speed == 0.0 and stop.turn_rate == 0.0
  expect follower.progress() == 4.0
}
