// Small errors in the measurements don't spoil a trip.
import pursuit { Pose, point }
import random
import ../src/helpers { mower }
import ./dials { Dial, by_ratio }
import ./outings { Outing, line, roomy_cart }
import ./trips { Trip }

test "a noisy compass doesn't slow a vehicle whose positions are exact" {
  (limits, time) = each((mower, 315s), (roomy_cart, 212s))
  noise = each(0.02, 0.05)
  var trip = Trip.new(line(300.0), limits), rng = random.new(each(1..=2))
  trip.run_measured(time, (pose, _) => pose.turned(noise * rng.normal()))
  expect trip.is_complete(line(300.0))
}

test "noise in the heading costs next to no time, however good the positions are" (
  outing: Outing,
  is_worn: Bool,
  heading_noise: Dial,
  position_noise: Dial?,
  seed: u16,
) {
  set_time_limit(120s)
  in_heading = by_ratio(heading_noise, 0.07, 0.005)
  in_position =
    (position_noise.map(dial => by_ratio(dial, 0.001, 0.2)) else 0.0) * outing.limits().tolerance
  var trip = outing.trip(is_worn), rng = random.new(seed)
  trip.run_measured(outing.time_allowed(is_worn), (pose, _) => Pose {
    position: pose.position + point(rng.normal(), rng.normal()) * in_position,
    heading: pose.heading + rng.normal() * in_heading,
  })

  expect trip.is_complete(outing.route())
}
