// A leader's trail is added a few points at a time, and progress waits for the vehicle.
import pursuit { Point, point }
import ../src/helpers { mower }
import ./trips { Trip }

// The trip has the trail's first point, and gets some more before each update. The vehicle stays
// where it is unless it may drive.
fn Trip.trail(edit self, trail: [Point], at_a_time: Size, may_drive: Bool) {
  start = @vehicle.pose
  while @follower.waypoint_count() < trail.size {
    @follower.add_points(trail[@follower.waypoint_count()..].first_items(at_a_time))
    _ = @step(@vehicle.measure())
    if not may_drive { @vehicle.pose = start }
  }
}

// Returns the furthest that the vehicle was from a waypoint when it heard of it.
fn Trip.furthest_heard(self, trail: [Point]) -> F64 {
  distances = @ticks.flat_map(tick => {
    tick.command.passed.map(index => (trail[index] - tick.pose.position).length())
  })

  distances.max() else 0.0
}

test "a trail of small laps is driven, and not skipped" {
  laps = List.filled_by(201, i => point((F64(i) / 10.0).sin(), 1.0 - (F64(i) / 10.0).cos()) * 0.5)
  var trip = Trip.new(laps[..1], mower)
  trip.trail(laps, 1, may_drive: true)
  trip.run()
  expect trip.is_complete(laps) and trip.seconds() <= 20.0 and trip.furthest_heard(laps) <= 0.3
  expect trip.ticks.all(tick => tick.command.status is not :off_route)
  expect trip.ticks.sum(tick => tick.command.speed * 0.05) >= 8.5
  expect (trip.vehicle.pose.position - laps[200]).length() <= mower.tolerance
}

test "a vehicle that stands still doesn't follow a trail until it drives" {
  trail = List.filled_by(22, i => point(0.05 * F64(i), 0.0))
  var trip = Trip.new(trail[..1], mower)
  trip.trail(trail, 1, may_drive: false)
  expect trip.follower.progress() <= 0.2 and trip.follower.passed_count() <= 5
  trip.run()
  expect trip.is_complete(trail)
  expect (trip.vehicle.pose.position - trail[21]).length() <= mower.tolerance
}
