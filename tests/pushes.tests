// A push that's over doesn't spoil the rest of the trip.
import math { tau }
import pursuit { Point, Pose, point }
import random
import ../src/helpers { cart, line, mower }
import ./dials { Dial, by_ratio, evenly, toward }
import ./outings { Outing }
import ./trips { Trip }

data Push { start: Duration, time: Duration, velocity: Point }

// Drives until the time is up or there's a stop. The noise in each coordinate is a share of the
// tolerance, and that in the heading is a tenth as many radians.
fn Trip.run_pushed(edit self, push: Push, noise: F64, seed: Int, time: Duration) {
  var rng = random.new(seed)
  in_position = noise * @follower.limits().tolerance
  (start, end) = (push.start.float_seconds(), (push.start + push.time).float_seconds())
  @run_measured(time, (vehicle, t) => {
    vehicle.faults.current = if start <= t < end { push.velocity } else { point(0.0, 0.0) }
    Pose {
      position: vehicle.pose.position + point(rng.normal(), rng.normal()) * in_position,
      heading: vehicle.pose.heading + rng.normal() * noise / 10.0,
    }
  })
}

test "a vehicle that's pushed aside returns to its line, and arrives in good time" {
  set_time_limit(120s)
  (limits, velocity, time) = each((mower, point(0.0, 0.8), 315s), (cart, point(0.4, 0.7), 220s))
  second = each(3..=29)
  var trip = Trip.new(line(300.0), limits)
  trip.run_pushed(Push { start: 1s * second, time: 500ms, velocity }, 0.1, second, time)
  expect trip.is_complete(line(300.0))
}

// It comes in the first half of the trip, so a cart has room to line up on its goal again.
test "a push from any side costs no more than a few seconds" (
  outing: Outing,
  start: Dial,
  time: Dial,
  direction: Dial,
  length: Dial,
  noise: Dial?,
  seed: u16,
) {
  set_time_limit(120s)
  limits = outing.limits()
  time_allowed = outing.time_allowed()
  push_time = 1ms * evenly(time, 200.0, 1000.0).to_int_clamped(200, 1000)
  moved = toward(evenly(direction, 0.0, tau)) * (by_ratio(length, 4.0, 1.0) * limits.tolerance)
  push = Push {
    start: (time_allowed - 3s) * start / 192,
    time: push_time,
    velocity: moved / push_time.float_seconds(),
  }

  var trip = outing.trip()
  trip.run_pushed(push, noise.map(dial => by_ratio(dial, 0.1, 0.01)) else 0.0, seed, time_allowed)
  expect trip.is_complete(outing.route())
}
