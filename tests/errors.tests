// Small errors in the measurements don't spoil a trip.
import math { pi, tau }
import pursuit { Follower, Limits, Point, Pose, Tuning, point }
import random
import ../src/helpers { cart, lawn, line, mower, sprite }
import ./dials { Build, Dial, by_ratio, evenly, toward }
import ./outings { Outing }
import ./trips { Cells, Spacing, Trip, grid_route }

fn shifted(pose: Pose, error: Point) -> Pose { Pose { ..pose, position: pose.position + error } }

fn rounded(pose: Pose, per_unit: F64) -> Pose {
  Point { x, y } = pose.position * per_unit
  Pose { ..pose, position: point(x.round(), y.round()) / per_unit }
}

// Noise that has been through a receiver's filter twice over.
data Smoother {
  share: F64,
  once: Point = Point { x: 0.0, y: 0.0 },
  twice: Point = Point { x: 0.0, y: 0.0 },
}

fn Smoother.next(edit self, noise: Point) -> Point {
  @once = @once.mix(noise, @share)
  @twice = @twice.mix(@once, @share)
  @twice
}

test "a position that sways isn't steered off a straight line" {
  (limits, time) = each((mower, 64s), (cart, 45s))
  sway = each(0.02, 0.005)
  period = 0.3 + 0.05 * F64(each(0..15))
  var trip = Trip.new(line(60.0), limits)
  trip.run_measured(time, (vehicle, t) => {
    shifted(vehicle.pose, point(0.0, sway * (tau * t / period).sin()))
  })

  expect trip.is_complete(line(60.0))
  expect trip.ticks.all(tick => tick.pose.position.y.abs() <= 0.1)
}

test "a lawn is mown despite a receiver that smooths its noise" {
  set_time_limit(120s)
  route = lawn(10, 30.0, 1.0)
  var trip = Trip.new(route, mower), rng = random.new(each(0..20))
  var smoother = Smoother { share: 0.3 }
  trip.run_measured(340s, (vehicle, _) => {
    shifted(vehicle.pose, smoother.next(point(rng.normal(), rng.normal()) * 0.04))
  })

  expect trip.is_complete(route)
}

// The mower moves as in README.md's first example, and is updated every 10 ms.
fn arrives_by_centimeters(route: [Point], time: Duration) -> Bool {
  var follower = Follower.new(route, mower), pose = Pose { position: route[0], heading: 0.0 }
  for _ in 0..time.ms() / 10 {
    command = follower.update(rounded(pose, 100.0), 10ms)
    if command.status is not :following { return command.status is :arrived }
    pose.heading += command.turn_rate * 0.01
    pose.position += toward(pose.heading) * (command.speed * 0.01)
  }

  false
}

test "positions in whole centimeters aren't steered off a row" {
  expect arrives_by_centimeters(lawn(2, 40.0, 1.0), 87s)
}

test "a large lawn is mown by positions in whole centimeters" {
  set_time_limit(120s)
  expect arrives_by_centimeters(lawn(20, 5.0 * F64(each(2..=10)), 0.5), 20m)
}

test "positions in whole pixels aren't steered off a row" {
  route = lawn(2, F64(each(730..=750)), 64.0)
  var trip = Trip.new(route, sprite, period: 16ms)
  trip.run_measured(31s, (vehicle, _) => rounded(vehicle.pose, 1.0))
  expect trip.is_complete(route)
}

type Pattern = sway(Sway) | smoothed(Dial, u16) | rounding

// The antenna swings along a line, or around an ellipse.
data Sway { period: Dial, phase: Dial, direction: Dial, roundness: Dial }

// An error in the positions, of up to half the tolerance.
data Flaw { pattern: Pattern, size: Dial }

fn Trip.run_flawed(edit self, flaw: Flaw, time: Duration) {
  size = by_ratio(flaw.size, 0.5, 0.02) * @follower.limits().tolerance
  match flaw.pattern {
    :sway(Sway { period, phase, direction, roundness }) => {
      heading = evenly(direction, pi / 2.0, pi / 2.0 + tau)
      across = toward(heading + pi / 2.0) * evenly(roundness, 0.0, 1.0)
      @run_measured(time, (vehicle, t) => {
        angle = tau * t / by_ratio(period, 0.15, 20.0) + evenly(phase, 0.0, tau)
        shifted(vehicle.pose, (toward(heading) * angle.sin() + across * angle.cos()) * size)
      })
    }
    :smoothed(share, seed) => {
      var smoother = Smoother { share: by_ratio(share, 0.6, 0.02) }, rng = random.new(seed)
      spread = size / smoother.share.sqrt()
      @run_measured(time, (vehicle, _) => {
        error = smoother.next(point(rng.normal(), rng.normal()) * spread)
        shifted(vehicle.pose, error * min(size / error.length(), 1.0))
      })
    }
    :rounding => @run_measured(time, (vehicle, _) => rounded(vehicle.pose, 0.5 / size))
  }
}

test "errors of up to half the tolerance cost next to no time" (outing: Outing, flaw: Flaw) {
  set_time_limit(120s)
  var trip = outing.trip()
  trip.run_flawed(flaw, outing.time_allowed())
  expect trip.is_complete(outing.route())
}

// Its faults carry it from where its commands would have put it, as a current would.
test "errors of up to half the tolerance don't spoil a worn vehicle's trip" (
  outing: Outing,
  flaw: Flaw,
) {
  set_time_limit(120s)
  var trip = outing.trip(is_worn: true)
  trip.run_flawed(flaw, outing.time_allowed(is_worn: true))
  expect trip.is_complete(outing.route())
}

test "errors of up to half the tolerance never steer a vehicle with room to spare off its route" (
  build: Build,
  lookahead_time: Dial,
  flaw: Flaw,
  heading: Dial,
  cells: Cells,
  spacing: Spacing,
) {
  set_time_limit(120s)
  limits = Limits { ..build.limits(), allowed_distance: max(5.0 * build.limits().tolerance, 1.0) }
  route = grid_route(cells, spacing).map(waypoint => waypoint * (3.0 * limits.allowed_distance))
  tuning = Tuning { lookahead_time: by_ratio(lookahead_time, 0.05, 10.0) }
  var trip = Trip.new(route, limits, period: build.interval(), tuning: tuning)
  trip.vehicle.pose.heading = evenly(heading, 0.0, tau)
  trip.run_flawed(flaw, 3h)
  expect trip.is_complete(route) and trip.keeps_to(limits)
}

test "a noisy compass doesn't slow a vehicle whose positions are exact" {
  (limits, time) = each((mower, 315s), (cart, 212s))
  noise = each(0.02, 0.05)
  var trip = Trip.new(line(300.0), limits), rng = random.new(each(1..=2))
  trip.run_measured(time, (vehicle, _) => vehicle.pose.turned(noise * rng.normal()))
  expect trip.is_complete(line(300.0))
}

test "noise in the heading costs next to no time, however good the positions are" (
  outing: Outing,
  is_worn: Bool,
  heading_noise: Dial,
  position_noise: Dial?,
  seed: u16,
) {
  set_time_limit(120s)
  in_heading = by_ratio(heading_noise, 0.07, 0.005)
  in_position =
    (position_noise.map(dial => by_ratio(dial, 0.001, 0.2)) else 0.0) * outing.limits().tolerance
  var trip = outing.trip(is_worn), rng = random.new(seed)
  trip.run_measured(outing.time_allowed(is_worn), (vehicle, _) => Pose {
    position: vehicle.pose.position + point(rng.normal(), rng.normal()) * in_position,
    heading: vehicle.pose.heading + rng.normal() * in_heading,
  })

  expect trip.is_complete(outing.route())
}

test "a position that shakes from side to side doesn't keep a vehicle from turning around" {
  route = [point(0.0, 0.0), point(10.0, 0.0), point(0.0, 0.0)]
  var trip = Trip.new(route, each(mower, cart))
  trip.run_measured(40s, (vehicle, t) => {
    shifted(vehicle.pose, point(0.0, 0.05 * (tau * t / 0.1).cos()))
  })

  expect trip.is_complete(route)
}

type Cycle = List<Dial> where 2 <= it.size <= 4

test "a vehicle turns around despite errors that repeat every few updates" (
  outing: Outing,
  cycle: Cycle,
  heading: Dial,
  starts_backward: Bool,
) {
  set_time_limit(120s)
  limits = outing.limits()
  route = line(4.0 * limits.allowed_distance) + [point(0.0, 0.0)]
  var trip = Trip.new(route, limits, period: outing.trip().period), tick = 0
  if starts_backward { trip.vehicle.pose.heading = pi + evenly(heading, 0.0, 0.2) }
  trip.run_measured(1m, (vehicle, _) => {
    tick += 1
    error = evenly(cycle[tick % cycle.size], -0.5, 0.5) * limits.tolerance
    shifted(vehicle.pose, point(0.0, error))
  })

  expect trip.is_complete(route)
}
