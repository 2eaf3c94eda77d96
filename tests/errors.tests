// Small errors in the measurements don't spoil a trip.
import math { tau }
import pursuit { Point, Pose, point }
import random
import ../src/helpers { mower }
import ./dials { Dial, by_ratio }
import ./outings { Outing, lawn, line, roomy_cart }
import ./trips { Trip }

fn shifted(pose: Pose, error: Point) -> Pose { Pose { ..pose, position: pose.position + error } }

// Noise that has been through a receiver's filter twice over.
data Smoother {
  share: F64,
  once: Point = Point { x: 0.0, y: 0.0 },
  twice: Point = Point { x: 0.0, y: 0.0 },
}

fn Smoother.next(edit self, noise: Point) -> Point {
  @once = @once.mix(noise, @share)
  @twice = @twice.mix(@once, @share)
  @twice
}

test "a position that sways isn't steered off a straight line" {
  (limits, time) = each((mower, 64s), (roomy_cart, 45s))
  sway = each(0.02, 0.005)
  period = 0.3 + 0.05 * F64(each(0..15))
  var trip = Trip.new(line(60.0), limits)
  trip.run_measured(time, (pose, t) => shifted(pose, point(0.0, sway * (tau * t / period).sin())))
  expect trip.is_complete(line(60.0))
  expect trip.ticks.all(tick => tick.pose.position.y.abs() <= 0.1)
}

test "a lawn is mown despite a receiver that smooths its noise" {
  set_time_limit(120s)
  route = lawn(10, 30.0, 1.0)
  var trip = Trip.new(route, mower), rng = random.new(each(0..20))
  var smoother = Smoother { share: 0.3 }
  trip.run_measured(340s, (pose, _) => {
    shifted(pose, smoother.next(point(rng.normal(), rng.normal()) * 0.04))
  })

  expect trip.is_complete(route)
}

test "a noisy compass doesn't slow a vehicle whose positions are exact" {
  (limits, time) = each((mower, 315s), (roomy_cart, 212s))
  noise = each(0.02, 0.05)
  var trip = Trip.new(line(300.0), limits), rng = random.new(each(1..=2))
  trip.run_measured(time, (pose, _) => pose.turned(noise * rng.normal()))
  expect trip.is_complete(line(300.0))
}

test "noise in the heading costs next to no time, however good the positions are" (
  outing: Outing,
  is_worn: Bool,
  heading_noise: Dial,
  position_noise: Dial?,
  seed: u16,
) {
  set_time_limit(120s)
  in_heading = by_ratio(heading_noise, 0.07, 0.005)
  in_position =
    (position_noise.map(dial => by_ratio(dial, 0.001, 0.2)) else 0.0) * outing.limits().tolerance
  var trip = outing.trip(is_worn), rng = random.new(seed)
  trip.run_measured(outing.time_allowed(is_worn), (pose, _) => Pose {
    position: pose.position + point(rng.normal(), rng.normal()) * in_position,
    heading: pose.heading + rng.normal() * in_heading,
  })

  expect trip.is_complete(outing.route())
}
