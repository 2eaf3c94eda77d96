import ./geometry { point }

test "a measurement is weighed against what was known" {
  var estimate = Estimate.new()
  estimate.shift(:x, 4.0)
  estimate.blur(:x, 1.0)
  estimate.see_zero(:x, 3.0, are_faults_frozen: false)
  expect estimate.mean(:x) == 3.0 and estimate.variance(:x) == 0.75
}

// The position is moved by the current and by the grip, and is found to be 3 along.
fn after_one_step(are_faults_frozen: Bool) -> Estimate {
  var estimate = Estimate.new()
  estimate.blur(:current_x, 2.0)
  estimate.blur(:grip, 1.0)
  estimate.move_by(point(1.0, 0.0), :current_x)
  estimate.move_by(point(1.0, 0.0), :grip)
  estimate.shift(:x, -3.0)
  estimate.see_zero(:x, 0.0, are_faults_frozen)
  estimate
}

test "what can't be told apart is shared by how doubtful each cause was" {
  estimate = after_one_step(are_faults_frozen: false)
  expect estimate.mean(:current_x) == 2.0 and estimate.mean(:grip) == 1.0
}

test "an unknown that's left alone still takes its share of the doubt" {
  estimate = after_one_step(are_faults_frozen: true)
  expect estimate.mean(:current_x) == 2.0
  expect estimate.mean(:grip) == 0.0 and estimate.variance(:grip) == 1.0
}

test "raising one cause lowers the other" {
  var estimate = after_one_step(are_faults_frozen: false)
  estimate.keep_above(:grip, 0.5)
  expect estimate.mean(:grip) == 1.0
  estimate.keep_above(:grip, 2.5)
  expect estimate.mean(:grip) == 2.5 and estimate.mean(:current_x).is_near(0.5, 1e-12)
}

test "a vector that's only doubtful one way is significant the other way" {
  (y, expected) = each((1.0, 0.14), (-1.0, 14.14))
  var estimate = Estimate.new()
  for axis in [Unknown.x, :y] { estimate.reset(axis, 0.01) }
  estimate.blur_along(point(7.0, 7.0))
  estimate.shift(:x, 1.0)
  estimate.shift(:y, y)
  expect estimate.significance(position_axes).is_near(expected, 0.01)
}
