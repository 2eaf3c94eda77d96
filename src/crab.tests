import ./geometry { point }
import ./helpers { mower }

const east = Point { x: 5.0, y: 0.0 }

fn Crab.over_ground(self, current: Point) -> Point { direction_of(@angle) * @speed + current }

test "a vehicle that crabs moves straight at its aim, within its top speed" {
  current = direction_of(F64(each(0..12)) / 2.0) * 0.3
  crab = Crab.new(east, each(0.05, 0.5, 1.0), current, each(false, true), mower.max_speed)
  velocity = crab.over_ground(current)
  expect velocity.x > 0.0 and velocity.y.abs() < 1e-12 and crab.speed <= mower.max_speed + 1e-12
}

test "only a vehicle that may hover turns around to go slower than the current" {
  current = point(0.3, 0.0)
  expect Crab.new(east, 0.1, current, true, mower.max_speed)
    .over_ground(current).x
    .is_near(0.1, 1e-12)
  expect Crab.new(east, 0.1, current, false, mower.max_speed).angle == 0.0
}

test "a vehicle that's still turning holds its line, or at least its ground" {
  current = point(0.0, -0.3)
  expect (direction_of(0.5) * holding_speed(0.5, east, current) + current).y.abs() < 1e-12
  expect holding_speed(2.0, east, current).is_near(0.3 * (2.0).sin(), 1e-12)
  expect holding_speed(-0.5, east, current) < 0.0
}

test "a current turns the way that a vehicle moves" {
  pose = Pose { position: east, heading: 0.0 }
  expect carried(pose, 0.3, point(0.0, 0.3)).heading.to_degrees().is_near(45.0, 1e-9)
}
