// Whole trips, on routes that are awkward to follow.
import math { tau }
import pursuit { Limits, Point, Tuning, point }
import random
import ../demo/vehicle { Faults }
import ../src/helpers { lawn, line, mower, points, small_cart, worn }
import ./trips { Cells, Spacing, Trip, drive, grid_route }

type Degrees = Int where 0 <= it < 360

test "two laps of a figure of eight are both driven" {
  route = List.filled_by(201, i => {
    angle = tau * F64(i) / 100.0
    point(4.0 * angle.sin(), 2.0 * (2.0 * angle).sin())
  })

  trip = drive(route, each(mower, small_cart), each(Faults {}, worn))
  expect trip.is_complete(route) and trip.visits_in_order(route, 0.5)
}

test "a loop that's smaller than the allowed distance isn't skipped" {
  curl = List.filled_by(
    21,
    i => point(5.0 + 0.4 * (tau * F64(i) / 20.0).sin(), 0.4 - 0.4 * (tau * F64(i) / 20.0).cos()),
  )
  route = [point(0.0, 0.0)] + curl + [point(10.0, 0.0)]
  trip = drive(route, mower, each(Faults {}, worn))
  expect trip.is_complete(route) and trip.visits_in_order(route, 0.2)
}

test "a route that goes back over itself is driven to each end" {
  route = points([(0.0, 0.0), (6.0, 0.0), (0.0, 0.0), (6.0, 0.0), (3.0, 0.0)])
  trip = drive(route, each(mower, small_cart), each(Faults {}, worn))
  expect trip.is_complete(route) and trip.visits_in_order(route, 0.25)
}

test "rows that are closer than the allowed distance are all mown" {
  rows = lawn(8, 8.0, 0.3)
  trip = drive(rows, mower, each(Faults {}, worn))
  expect trip.is_complete(rows) and trip.visits_in_order(rows, 0.2)
}

// After the fourth waypoint, its turn takes it nearer to the last leg than to its own.
test "a cart that swings wide still goes on to its next waypoint" {
  route = points([(4.5, 8.9), (6.7, 2.2), (8.9, 8.9), (4.5, 2.2), (4.5, 8.9), (0.0, 4.5)])
  limits = Limits {
    max_speed: 3.9,
    max_turn_rate: 7.4,
    max_acceleration: 3.6,
    min_turn_radius: 1.35,
    allowed_distance: 3.5,
    tolerance: 0.18,
  }

  var trip = Trip.new(route, limits)
  trip.vehicle.pose.heading = (route[1].y - route[0].y).atan2(route[1].x - route[0].x)
  trip.run()
  expect trip.is_complete(route) and trip.visits_in_order(route, 1.0)
  expect trip.reports_within(route, 1.0)
  for i in 1..trip.ticks.size {
    expect trip.ticks[i].progress - trip.ticks[i - 1].progress < 2.0
  }
}

test "a recorded track is followed briskly, despite its jitter and a pause" {
  var rng = random.new(each(0..5)), route = List<Point>()
  for i in 0..1000 {
    x = F64(i - (i - 400).clamp(0, 200)) / 40.0
    route.push(point(x + 0.015 * rng.normal(), 0.015 * rng.normal()))
  }

  var trip = Trip.new(route, mower)
  trip.run(25s)  // It's 20 long.
  expect trip.is_complete(route)
}

test "a vehicle that starts facing the wrong way turns around" {
  route = points([(0.0, 0.0), (-6.0, 0.0)])
  expect drive(route, each(mower, small_cart), each(Faults {}, worn)).is_complete(route)
}

test "a cart that can't turn within the allowed distance is stopped" {
  trip = drive(points([(0.0, 0.0), (-6.0, 0.0)]), Limits { ..mower, min_turn_radius: 2.0 })
  expect trip.last_command().status == :off_route
}

test "a game's pixels and far-off map coordinates work as well as meters" {
  (unit, origin) = each((300.0, 0.0), (0.001, 0.0), (1.0, 5e6))
  limits = Limits {
    max_speed: unit,
    max_turn_rate: 2.0,
    max_acceleration: unit,
    allowed_distance: unit,
    tolerance: 0.1 * unit,
  }

  square = points([(0.0, 0.0), (5.0, 0.0), (5.0, 5.0), (0.0, 5.0), (0.0, 0.0)])
  route = square.map(corner => corner * unit + point(origin, origin))
  trip = drive(route, limits)
  expect trip.is_complete(route) and (trip.ticks.size - drive(square, mower).ticks.size).abs() <= 2
}

test "a mower completes any route" (cells: Cells, spacing: Spacing, is_worn: Bool) {
  route = grid_route(cells, spacing)
  trip = drive(route, mower, if is_worn { worn } else { Faults {} })
  expect trip.is_complete(route) and trip.visits_in_order(route, 0.6)
  expect trip.furthest_from(route) < 0.5
  expect trip.reports_within(route, mower.allowed_distance + mower.tolerance)
    and trip.keeps_to(mower)
}

test "a worn mower completes a winding route with other tunings" {
  route = points([(0.0, 0.0), (8.0, 0.0), (8.0, 3.0), (4.0, 3.0), (4.0, -3.0), (5.0, 2.0)])
  tuning = Tuning { lookahead_time: each(0.5, 2.0, 5.0), min_lookahead: each(0.2, 1.0, 3.0) }
  trip = drive(route, mower, worn, tuning: tuning)
  expect trip.is_complete(route) and trip.keeps_to(mower)
  expect trip.reports_within(route, mower.allowed_distance + mower.tolerance)
}

test "a cart with room to turn gets to the end of any route" (
  cells: Cells,
  spacing: Spacing,
  is_worn: Bool,
) {
  route = grid_route(cells, spacing)
  trip = drive(route, small_cart, if is_worn { worn } else { Faults {} })
  expect trip.reported_all(route) and trip.keeps_to(small_cart)
  expect trip.reports_within(route, small_cart.allowed_distance + small_cart.tolerance)

  // It may only miss a goal that comes too soon after a turn for it to line up.
  last_leg = (route[route.size - 1] - route[max(route.size - 2, 0)]).length()
  if trip.last_command().status is not :arrived {
    expect trip.last_command().status == :missed_goal
      and last_leg < 6.0 * small_cart.min_turn_radius
  }
}

test "a cart arrives on any route that ends in a straight" (
  cells: Cells,
  spacing: Spacing,
  degrees: Degrees,
  is_worn: Bool,
) {
  var route = grid_route(cells, spacing)
  heading = F64(degrees).to_radians()
  route.push(
    route[route.size - 1] + point(heading.cos(), heading.sin()) * (6.0 * small_cart.min_turn_radius)
  )
  trip = drive(route, small_cart, if is_worn { worn } else { Faults {} })
  expect trip.is_complete(route)
    and trip.reports_within(route, small_cart.allowed_distance + small_cart.tolerance)
}

// On shorter legs, it can still be turning from one corner when it's near enough to the next.
test "a cart with time to line up comes close to each waypoint" (cells: Cells, is_worn: Bool) {
  route = grid_route(cells, 20).map(waypoint => waypoint * 6.0)
  trip = drive(route, small_cart, if is_worn { worn } else { Faults {} })
  expect trip.is_complete(route) and trip.visits_in_order(route, 1.5 * small_cart.min_turn_radius)
}

// At full speed its aim would be too far off to bring it back in time.
test "a fast vehicle that drifts toward the edge slows down, and stays on the route" {
  route = line(40.0)
  limits = Limits { ..mower, max_speed: 5.0, max_acceleration: 4.0, allowed_distance: 0.6 }
  trip = drive(route, limits, Faults { pull: 0.05, slip_angle: 0.09, lag: 0.2 })
  expect trip.is_complete(route) and trip.most(0.0, 40.0, tick => tick.command.speed) == 5.0
}

const sprinter = Limits { ..mower, max_speed: 20.0, max_turn_rate: 5.0, max_acceleration: 20.0 }

test "a fast vehicle slows for a short step back" {
  route = points([(0.0, 0.0), (20.0, 0.0), (19.7, 0.0), (40.0, 0.0)])
  expect drive(route, sprinter, period: 16ms).is_complete(route)
}

test "a fast vehicle slows for a zigzag that looks straight from afar" {
  teeth = List.filled_by(17, i => point(10.0 + 2.0 * F64(i), 4.0 * F64(i % 2)))
  route = [point(0.0, 0.0)] + teeth
  expect drive(route, sprinter, period: 16ms).is_complete(route)
}

// The way along these teeth is 2.7 times as long as the way across them.
test "a fast vehicle that drives across a zigzag slows in time for the goal or a turn" {
  teeth = List.filled_by(2401, i => point(0.1 * F64(i), 0.25 * F64(i % 2)))
  route = teeth + points(each<List<(F64, F64)>>([], [(240.0, -20.0)]))
  trip = drive(route, Limits { ..sprinter, max_acceleration: 3.0 }, period: 16ms)
  expect trip.is_complete(route) and trip.ticks[trip.ticks.size - 2].command.speed < 1.0
}

// Up one side of the bump and down the other is a turn of 180 degrees, which ends a stretch.
test "a vehicle that could clear a bump between two updates isn't told that it's off the route" {
  x = 200.0 + F64(each(0..10)) / 2.0
  route = points([(0.0, 0.0), (x, 0.0), (x, 0.2), (x + 1.5, 0.2), (x + 1.5, 0.0), (400.0, 0.0)])
  limits = Limits { ..sprinter, max_acceleration: 3.0 }
  expect drive(route, limits, period: each(250ms, 500ms)).is_complete(route)
}

test "a vehicle that takes long steps across a zigzag isn't told that it's off the route" {
  teeth = List.filled_by(4001, i => point(0.1 * F64(i), 0.25 * F64(i % 2)))
  limits = Limits { ..sprinter, max_speed: 60.0, max_acceleration: 400.0 }
  trip = drive(teeth, limits, period: 250ms, tuning: Tuning { lookahead_time: 3.0 })
  expect trip.is_complete(teeth)
}

// A tooth pulls its aim in to less than one step away, when it's going at 17.
test "a fast vehicle doesn't swerve off a zigzag when its aim comes close" {
  teeth = List.filled_by(300, i => point(1.31863 * F64(i), 0.6603 * F64(i % 2)))
  limits = Limits {
    max_speed: 39.654,
    max_turn_rate: 13.367,
    max_acceleration: 19.668,
    allowed_distance: 1.0,
    tolerance: 0.1158,
  }

  var trip = Trip.new(teeth, limits, period: 140ms)
  trip.vehicle.pose.heading = 4.6843
  trip.run()
  expect trip.is_complete(teeth)
}
