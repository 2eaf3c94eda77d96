// A push that's over doesn't spoil the rest of the trip.
import pursuit { Point, Pose, point }
import random
import ../src/helpers { mower }
import ./outings { line, roomy_cart }
import ./trips { Trip }

data Push { start: Duration, time: Duration, velocity: Point }

// Drives until the time is up or there's a stop, with noise in each coordinate and the heading.
fn Trip.run_pushed(edit self, push: Push, noise: F64, seed: Int, time: Duration) {
  var rng = random.new(seed)
  for tick in 0..time.ms() / @period.ms() {
    is_pushed = push.start <= @period * tick < push.start + push.time
    @vehicle.faults.current = if is_pushed { push.velocity } else { point(0.0, 0.0) }
    measured = Pose {
      position: @vehicle.pose.position + point(rng.normal(), rng.normal()) * noise,
      heading: @vehicle.pose.heading + rng.normal() * noise,
    }

    if @step(measured).status is not :following { return }
  }
}

test "a vehicle that's pushed aside returns to its line, and arrives in good time" {
  set_time_limit(120s)
  (limits, velocity, time) =
    each((mower, point(0.0, 0.8), 315s), (roomy_cart, point(0.4, 0.7), 220s))
  second = each(3..=29)
  var trip = Trip.new(line(300.0), limits)
  trip.run_pushed(Push { start: 1s * second, time: 500ms, velocity }, 0.01, second, time)
  expect trip.is_complete(line(300.0))
}
