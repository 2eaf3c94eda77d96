import math { tau }
import random
import ../demo/vehicle { Faults, Vehicle }
import ./helpers { mower }

// A vehicle that's driven without a route, and what has been learned from it.
data Trial { vehicle: Vehicle, learner: CurrentLearner, most_believed: F64 = 0.0 }

fn Trial.new(faults: Faults) -> Trial {
  vehicle = Vehicle.new(Pose { position: point(0.0, 0.0), heading: 0.0 }, faults)
  Trial { vehicle, learner: CurrentLearner.new(mower) }
}

fn Trial.drive(edit self, speed: F64, turn_rate: F64, time: Duration) {
  for _ in 0..time.ms() / 50 {
    @vehicle.drive_at(speed, turn_rate, 50ms)
    @learner.follow(speed, 0.05, mower)
    @learner.observe(@vehicle.measure(), 0.05, mower)
    @most_believed = max(@most_believed, @learner.current.length())
  }
}

fn Trial.drive_square(edit self) {
  for _ in 0..4 {
    @drive(1.0, 0.0, 5s)
    @drive(0.3, 1.5, 1s)
  }
}

const badly_worn = Faults { pull: 0.15, slip_angle: 0.2, grip: 0.8, lag: 0.3, noise: 0.02 }

test "a vehicle that drifts as it stands shows its current within half a second" {
  current = direction_of(F64(each(0..6))) * 0.3
  var trial = Trial.new(Faults { current })
  trial.drive(0.0, 0.0, 500ms)
  expect (trial.learner.current - current).length() < 0.01
}

test "a current is told apart from slip, and is scaled up for poor grip" {
  current = direction_of(F64(each(0..6))) * 0.2
  var trial = Trial.new(Faults { ..badly_worn, current })
  trial.drive_square()
  expect (trial.learner.current - current / badly_worn.grip).length() < 0.06
  expect trial.learner.slip_angle().is_near(badly_worn.slip_angle, 0.05)
}

test "no other fault is taken for a current" {
  var trial = Trial.new(each(Faults {}, badly_worn, Faults { lag: 1.0 }, Faults { noise: 0.1 }))
  trial.drive_square()
  expect trial.most_believed == 0.0
}

test "an hour on a straight line doesn't turn noise into a current" {
  var trial = Trial.new(Faults { ..badly_worn, pull: 0.0 })
  trial.drive(1.0, 0.0, 1h)
  expect trial.most_believed == 0.0
}

test "a shove isn't a current" {
  var trial = Trial.new(Faults {})
  trial.drive(1.0, 0.0, 5s)
  trial.vehicle.pose.position += direction_of(F64(each(0..6))) * 0.5
  trial.drive_square()
  expect trial.most_believed == 0.0
}

test "one measurement that's well out isn't a current, however early it comes" {
  var trial = Trial.new(Faults {})
  trial.drive(0.5, 0.0, 50ms * each(0..30))
  error = direction_of(F64(each(0..6))) * each(0.3, 0.9)
  for shift in [error, -error] {
    trial.vehicle.pose.position += shift
    trial.drive(0.5, 0.0, 50ms)
  }

  trial.drive_square()
  expect trial.most_believed == 0.0
}

test "a sway of half the tolerance is never taken for a current, however slow it is" {
  period = each(0.3, 1.0, 3.0, 10.0)
  sway = direction_of(F64(each(0..3))) * (mower.tolerance / 2.0)
  var trial = Trial.new(Faults {}), last_error = point(0.0, 0.0)
  for tick in 0..600 {
    error = sway * (tau * 0.05 * F64(tick) / period).sin()
    trial.vehicle.pose.position += error - replace(edit last_error, error)
    trial.drive(min(0.05 * F64(tick), 1.0), 0.0, 50ms)
  }

  expect trial.most_believed == 0.0
}

test "a current that has ended is forgotten" {
  var trial = Trial.new(Faults { current: point(0.0, 0.3) })
  trial.drive_square()
  trial.vehicle.faults.current = point(0.0, 0.0)
  trial.drive_square()
  expect trial.most_believed > 0.29 and trial.learner.current == point(0.0, 0.0)
}

test "a stuck vehicle is taken to be in a head current that it could still beat" {
  var trial = Trial.new(Faults { grip: 0.0 })
  trial.drive(1.0, 0.0, 20s)
  expect (trial.learner.current - point(-0.5, 0.0)).length() < 1e-9 and trial.learner.seems_stuck
}

// The vehicle does all its turning at the start of a step, in the middle or at the end.
test "a current, turns and uneven updates aren't taken for errors, and a faint sway is" {
  share_before = each(0.0, 0.5, 1.0)
  sway = each(0.0, 0.002)
  var learner = CurrentLearner.new(mower), rng = random.new(1), time = 0.0
  var pose = Pose { position: point(0.0, 0.0), heading: 0.0 }
  for i in 0..200 {
    (seconds, speed) = (0.01 + 0.1 * rng.float(), min(time, 1.0))
    turn = F64(i / 20 % 3) * seconds
    pose.position = pose.turned(share_before * turn).ahead(speed * seconds)
    pose.position += point(0.2, 0.1) * seconds
    pose.heading += turn
    time += seconds
    learner.follow(speed, seconds, mower)
    measured = Pose { ..pose, position: pose.position + point(0.0, sway * (3.0 * time).sin()) }
    learner.observe(measured, seconds, mower)
  }

  expect learner.is_exact == (sway == 0.0)
}
