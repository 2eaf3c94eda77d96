// Small errors in the measurements don't spoil a trip.
import pursuit { Limits, Point, point }
import random
import ../src/helpers { cart, mower }
import ./trips { Trip }

// This is README.md's cart, which has room to turn around.
const roomy_cart = Limits { ..cart, allowed_distance: 2.1 }

fn line(length: F64) -> List<Point> { [point(0.0, 0.0), point(length, 0.0)] }

test "a noisy compass doesn't slow a vehicle whose positions are exact" {
  (limits, time) = each((mower, 315s), (roomy_cart, 212s))
  noise = each(0.02, 0.05)
  var trip = Trip.new(line(300.0), limits), rng = random.new(each(1..=2))
  trip.run_measured(time, (pose, _) => pose.turned(noise * rng.normal()))
  expect trip.is_complete(line(300.0))
}
