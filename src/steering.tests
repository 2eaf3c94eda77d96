import ./geometry { point }
import ./helpers { mower }

const wide_cart = Limits { ..mower, min_turn_radius: 2.0 }

fn course_to(x: F64, y: F64) -> Course { Course.new(point(0.0, 0.0), 0.0, point(x, y)) }

test "the arc to the aim is the circle through it" {
  side = each(1.0, -1.0)
  course = course_to(3.0, side)  // This is on a circle of radius 5.
  expect course.turn_rate(2.0, 1.0).is_near(side * 2.0 / 5.0, 1e-12)
  expect course.top_speed(mower) == 1.0
}

test "with the aim behind, a mower turns on the spot and a cart drives around" {
  course = course_to(-1.0, -0.01)
  expect course.top_speed(mower) == 0.0
  expect possible_turn_rate(course.turn_rate(0.0, 1.0), 0.0, mower) == -2.0
  expect course.top_speed(wide_cart) == 1.0
  expect possible_turn_rate(course.turn_rate(1.0, 1.0), 1.0, wide_cart) == -0.5
}

test "standing on the aim is no reason to turn" {
  expect course_to(0.0, 0.0).turn_rate(1.0, 1.0) == 0.0
}

test "the speed changes no faster than the acceleration allows" {
  expect next_speed(0.5, 9.0, 0.25, mower) == 0.75 and next_speed(0.5, 0.0, 0.25, mower) == 0.25
  expect next_speed(0.5, 0.6, 0.25, mower) == 0.6 and next_speed(0.5, 9.0, 60.0, mower) == 1.0
}

test "the places on the arc lie on its circle, and lead to the aim" {
  course = course_to(5.0, 5.0)
  pose = Pose { position: point(0.0, 0.0), heading: 0.0 }
  expect distance(course.place_at(pose, each(0.25, 0.5)), point(0.0, 5.0)).is_near(5.0, 1e-12)
  expect distance(course.place_at(pose, 1.0), point(5.0, 5.0)) < 1e-12
}
