import ./geometry { Point, direction_of }
import ./helpers { mower, points }

const fast = Limits { ..mower, max_speed: 4.0 }

fn planned_speed(waypoints: [Point], along: F64, limits: Limits = fast) -> F64 {
  route = Route.new(waypoints, limits.tolerance)
  plan = SpeedPlan.new(route, Settings.new(limits))
  plan.speed_at(route.point_at(along), along, 0.0, limits, route.end_at(none))
}

// A route that turns by an angle, 50 from its start.
fn bent_by(angle: F64) -> List<Point> {
  corner = Point { x: 50.0, y: 0.0 }
  [Point.zero(), corner, corner + direction_of(angle) * 50.0]
}

test "a sharper corner is taken more slowly" {
  speeds = [0.0, 0.5, 1.0, 1.5, 3.1].map(angle => planned_speed(bent_by(angle), 50.0))
  expect speeds[0] == 4.0
  for i in 1..speeds.size { expect 0.0 < speeds[i] < speeds[i - 1] }
}

test "the speed falls gradually before a corner, and is free again after it" {
  route = bent_by(1.5)
  expect planned_speed(route, 20.0) == 4.0 and planned_speed(route, 51.0) == 4.0
  for i in 20..50 {
    here = planned_speed(route, F64(i))
    further = planned_speed(route, F64(i + 1))
    expect 0.0 <= (here * here - further * further) / 2.0 <= fast.max_acceleration / 2.0 + 1e-9
  }
}

test "a gentle corner doesn't hide a sharp one behind it" {
  route = points([(0.0, 0.0), (50.0, 0.0), (53.0, 1.0), (53.0, -50.0)])
  expect planned_speed(route, 49.0) < 2.1

  // The gentle one allows 3.1 by itself, and speeds are tried in steps of a tenth.
  expect 0.9 * 3.1 <= planned_speed(route[..3], 49.0) <= 3.1
}

test "a circle's speed doesn't depend on how finely it's drawn" {
  count = each(40, 400, 4000)
  circle = List.filled_by(count, i => direction_of(6.0 * F64(i) / F64(count)) * 4.0)
  expect 1.75 <= planned_speed(circle, 8.0) <= 2.05  // The sideways pull allows 2.
}

test "a narrow corridor slows a corner that the vehicle could otherwise hold" {
  agile = Limits { ..fast, max_acceleration: 100.0 }
  expect planned_speed(bent_by(1.0), 50.0, Limits { ..agile, allowed_distance: 9.0 }) == 4.0
  expect planned_speed(bent_by(1.0), 50.0, agile) < 2.2
}

test "a vehicle that's steered less often slows sooner" {
  speed = approach_speed(3.0, 0.0, 1.0, mower)
  expect speed < approach_speed(3.0, 0.0, 0.0, mower)
  expect (speed * 1.0 + speed * speed / mower.max_acceleration).is_near(3.0, 1e-12)
}
