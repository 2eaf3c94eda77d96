import pursuit { Limits, Point, Tuning, point }
import ../demo/vehicle { Faults }
import ../src/helpers { line, mower }
import ./trips { Trip, distance_from, drive }

const straight = line(100.0)
const stairs: List<Point> = List.filled_by(20, i => point(F64((i + 1) / 2), F64(i / 2)) * 6.0)

fn start_beside_line(faults: Faults) -> Trip {
  var trip = Trip.new(straight, mower, faults)
  trip.vehicle.pose.position.y = 0.3
  trip
}

test "a faster vehicle aims further ahead" {
  speed = each(0.5, 1.0, 3.0)
  trip = drive(straight, Limits { ..mower, max_speed: speed })
  ahead = trip.most(40.0, 60.0, tick => (tick.command.aim?.x else 0.0) - tick.pose.position.x)
  expect ahead.is_near(speed, 1e-9)
}

test "the tuning sets how far ahead it aims, on a new route too" {
  (tuning, expected) = each(
    (Tuning { lookahead_time: 2.5 }, 2.5),
    (Tuning { lookahead_time: 0.1 }, 0.4),
    (Tuning { lookahead_time: 0.2, min_lookahead: 0.15 }, 0.2),
    (Tuning { min_lookahead: 3.0 }, 3.0),
  )
  var trip = Trip.new(straight, mower, tuning: tuning)
  for _ in 0..2 {
    trip.run(10s)
    tick = trip.ticks[trip.ticks.size - 1]
    expect ((tick.command.aim?.x else 0.0) - tick.pose.position.x).is_near(expected, 1e-9)
    trip.switch_route(straight)
  }
}

test "a longer lookahead time keeps a slow vehicle from weaving in the first place" {
  var trip = Trip.new(straight, mower, Faults { lag: 1.2 }, tuning: Tuning { lookahead_time: 4.0 })
  trip.vehicle.pose.position.y = 0.3
  trip.run()
  expect trip.is_complete(straight) and trip.most(0.0, 100.0, tick => tick.scale) == 1.0
}

// With a lag of a second or more, the weaving would grow if the lookahead stayed as it was.
test "a vehicle that weaves looks further ahead, and settles" {
  var trip = start_beside_line(Faults { lag: each(0.7, 1.0, 1.2) })
  trip.run()
  expect trip.is_complete(straight) and trip.follower.lookahead_scale() > 1.5
  expect trip.most(70.0, 99.0, tick => tick.pose.position.y.abs()) < 0.01
}

test "weaving around a curve isn't mistaken for cutting it" {
  circles =
    List.filled_by(500, i => point((F64(i) / 20.0).sin(), 1.0 - (F64(i) / 20.0).cos()) * 5.0)
  trip = drive(circles, mower, Faults { lag: 1.2 })
  expect trip.follower.lookahead_scale() > 1.5
  expect trip.most(90.0, 120.0, tick => distance_from(circles, tick.pose.position)) < 0.02
}

test "a vehicle that cuts corners looks closer, and cuts less" {
  agile = Limits {
    ..mower,
    max_speed: 2.0,
    max_turn_rate: 4.0,
    max_acceleration: 5.0,
    allowed_distance: 2.0,
  }

  trip = drive(stairs, agile)
  first = trip.most(0.0, 9.0, tick => distance_from(stairs, tick.pose.position))
  last = trip.most(90.0, 114.0, tick => distance_from(stairs, tick.pose.position))
  expect trip.is_complete(stairs) and trip.follower.lookahead_scale() < 0.6 and last < 0.6 * first
}

test "joining the route, noise and a slalom aren't weaving" {
  var joining = start_beside_line(Faults { lag: 0.2, noise: 0.02 })
  joining.run()
  expect joining.follower.lookahead_scale() == 1.0

  slalom = List.filled_by(500, i => point(F64(i) / 7.0, 1.0 - (F64(i) / 7.0).cos()))
  expect drive(slalom, mower, Faults { lag: each(0.0, 0.3) }).follower.lookahead_scale() == 1.0
}

test "a long lookahead fades once the weaving has stopped" {
  var trip = start_beside_line(Faults { lag: 0.7 })
  trip.run(40s)
  raised = trip.follower.lookahead_scale()
  trip.run()
  expect 1.0 < trip.follower.lookahead_scale() < raised
}

test "a long lookahead doesn't lead a vehicle off the route at corners" {
  trip = drive(stairs, mower, Faults { lag: 1.1 })
  expect trip.is_complete(stairs) and trip.most(0.0, 114.0, tick => tick.scale) > 3.0
  expect trip.most(80.0, 114.0, tick => distance_from(stairs, tick.pose.position)) < 0.5
}

test "a vehicle that's seldom steered goes slowly enough to stay on the route" {
  expect drive(stairs, mower, period: each(10ms, 500ms, 1s, 3s)).is_complete(stairs)
}
