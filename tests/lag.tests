// A vehicle whose lag has been stated comes to rest at its goal.
import pursuit { Follower, Limits, Point }
import ../demo/vehicle { Faults }
import ../src/helpers { mower, points }
import ./trips { Trip }

const line: List<Point> = points([(0.0, 0.0), (30.0, 0.0)])

// Obeys the stop until there's no speed left to speak of, and returns how far the goal is then.
fn Trip.roll_out(edit self, goal: Point, lag: F64) -> F64 {
  updates = 30.0 * lag / @period.float_seconds()
  for _ in 0..=updates.to_int_clamped(0, 100_000) { @vehicle.drive(@last_command(), @period) }
  (@vehicle.pose.position - goal).length()
}

test "a vehicle that lags doesn't roll through its goal" {
  (limits, time) = each(
    (Limits { ..mower, max_speed: 5.0, max_turn_rate: 5.0, max_acceleration: 10.0, lag: 0.3 }, 10s),
    (Limits { ..mower, lag: 1.0 }, 38s),
    (
      Limits { ..mower, max_speed: 2.0, max_acceleration: 2.0, min_turn_radius: 0.8, lag: 0.5 },
      21s,
    ),
  )
  var trip = Trip.new(line, limits, Faults { lag: limits.lag })
  trip.run(time)
  expect trip.is_complete(line) and trip.keeps_to(limits)
  expect trip.roll_out(line[1], limits.lag) <= 0.1
}

test "a mower with no lag is as brisk as ever, and arrives later if one is stated" {
  (lag, time) = each((0.0, 31500ms), (1.0, 45s))
  var trip = Trip.new(line, Limits { ..mower, lag })
  trip.run(time)
  expect trip.is_complete(line)
}

test "a lag that's negative or isn't a number is refused" {
  expect Follower.new(line, Limits { ..mower, lag: each(-1.0, F64.nan()) }) fails :lag
}
