// Something moves the vehicle even while it's told to stand, and nobody has stated it.
import pursuit { Limits, Point }
import ../demo/vehicle { Faults }
import ../src/helpers { mower, points }
import ./dials { toward }
import ./trips { Trip }

const character = Limits {
  max_speed: 5.0,
  max_turn_rate: 10.0,
  max_acceleration: 20.0,
  allowed_distance: 1.0,
  tolerance: 0.05,
}

const line: List<Point> = points([(0.0, 0.0), (10.0, 0.0)])
const out_and_back: List<Point> = points([(0.0, 0.0), (10.0, 0.0), (0.0, 0.0)])

const rows: List<Point> =
  points([(0.0, 0.0), (10.0, 0.0), (10.0, 0.5), (0.0, 0.5), (0.0, 1.0), (10.0, 1.0)])

// The direction is in steps of 15 degrees.
fn flowing(speed: F64, direction: Int) -> Point { toward(F64(15 * direction).to_radians()) * speed }

fn arrives(route: [Point], limits: Limits, faults: Faults, time: Duration) -> Bool {
  var trip = Trip.new(route, limits, faults)
  trip.run(time)
  trip.is_complete(route) and trip.keeps_to(limits)
}

test "a current doesn't hold a mower short of its goal" {
  expect arrives(line, mower, Faults { current: flowing(0.3, each(0..24)) }, 30s)
}

test "a current doesn't strand a mower at the end of a row" {
  faults = Faults { current: flowing(0.3, each(0..24)) }
  expect arrives(out_and_back, mower, faults, 60s) and arrives(rows, mower, faults, 90s)
}

test "a current doesn't carry a character off as it turns around" {
  expect arrives(out_and_back, character, Faults { current: flowing(1.0, each(0..24)) }, 20s)
}
