// A vehicle whose lag has been stated comes to rest at its goal.
import math { tau }
import pursuit { Follower, Limits, Point, point }
import ../demo/vehicle { Faults }
import ../src/helpers { line, mower }
import ./dials { Build, Dial, Knobs, by_ratio, evenly, toward }
import ./trips { Trip }

const straight = line(30.0)

// Obeys the stop until there's no speed left to speak of, and returns how far the goal is then.
fn Trip.roll_out(edit self, goal: Point, lag: F64) -> F64 {
  updates = 30.0 * lag / @period.float_seconds()
  for _ in 0..=updates.to_int_clamped(0, 100_000) { @vehicle.drive(@last_command(), @period) }
  (@vehicle.pose.position - goal).length()
}

test "a vehicle that lags doesn't roll through its goal" {
  (limits, time) = each(
    (Limits { ..mower, max_speed: 5.0, max_turn_rate: 5.0, max_acceleration: 10.0, lag: 0.3 }, 10s),
    (Limits { ..mower, lag: 1.0 }, 38s),
    (
      Limits { ..mower, max_speed: 2.0, max_acceleration: 2.0, min_turn_radius: 0.8, lag: 0.5 },
      21s,
    ),
  )
  var trip = Trip.new(straight, limits, Faults { lag: limits.lag })
  trip.run(time)
  expect trip.is_complete(straight) and trip.keeps_to(limits)
  expect trip.roll_out(straight[1], limits.lag) <= 0.1
}

test "a mower with no lag brakes briskly for its goal, and arrives later if one is stated" {
  (lag, time) = each((0.0, 31500ms), (1.0, 45s))
  var trip = Trip.new(straight, Limits { ..mower, lag })
  trip.run(time)
  expect trip.is_complete(straight)
}

test "a lag that's negative or isn't a number is refused" {
  expect Follower.new(straight, Limits { ..mower, lag: each(-1.0, F64.nan()) }) fails :lag
}

test "a vehicle that comes straight at its goal rests there, if it lags no more than is stated" (
  build: Build,
  knobs: Knobs,
  radius: Dial?,
  lag: Dial,
  true_share: Dial,
  length: Dial,
) {
  limits = Limits {
    ..build.limits(),
    min_turn_radius: radius.map(dial => evenly(dial, 0.02, 3.0)) else 0.0,
    lag: by_ratio(lag, 0.01, 5.0),
  }

  faults = Faults { lag: limits.lag * evenly(true_share, 1.0, 0.0) }
  route = [point(0.0, 0.0), point(by_ratio(length, 0.6, 100.0), 0.0)]
  var trip = Trip.new(route, limits, faults, build.interval(), knobs.tuning())
  trip.run()
  expect trip.is_complete(route) and trip.keeps_to(limits)
  expect trip.roll_out(route[1], faults.lag) <= limits.tolerance
}

test "a mower or a cart rests at a goal that's on a straight after any corner" (
  is_cart: Bool,
  lag: Dial,
  bend: Dial,
) {
  limits = Limits {
    ..mower,
    min_turn_radius: if is_cart { 0.5 } else { 0.0 },
    allowed_distance: 2.0,
    lag: evenly(lag, 1.0, 0.05),
  }

  route = [straight[0], straight[1], straight[1] + toward(evenly(bend, 0.0, tau)) * 30.0]
  var trip = Trip.new(route, limits, Faults { lag: limits.lag })
  trip.run()
  expect trip.is_complete(route) and trip.roll_out(route[2], limits.lag) <= limits.tolerance
}

test "the speed that a vehicle had on its last route counts too" {
  limits = Limits { ..mower, lag: 1.0 }
  var trip = Trip.new(straight, limits, Faults { lag: 1.0 })
  trip.run(10s)
  route = [trip.vehicle.pose.position, trip.vehicle.pose.ahead(2.0)]
  trip.switch_route(route)
  trip.run()
  expect trip.is_complete(route) and trip.roll_out(route[1], 1.0) <= limits.tolerance
}

test "a lag that's a hundredth of the stated one isn't taken for a current" {
  build = Build { speed: 0, turn_rate: 0, acceleration: 0, tolerance: 0, period: 1 }
  limits = Limits { ..build.limits(), lag: 5.0 }
  faults = Faults { lag: 5.0 / 96.0 }
  route = [point(0.0, 0.0), point(by_ratio(95, 0.6, 100.0), 0.0)]
  tuning = Knobs { lookahead_time: 0, min_lookahead: none }.tuning()
  var trip = Trip.new(route, limits, faults, build.interval(), tuning)
  trip.run()
  expect trip.is_complete(route) and trip.roll_out(route[1], faults.lag) <= limits.tolerance
}
