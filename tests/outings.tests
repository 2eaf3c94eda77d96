// Everyday trips for tests to draw, and to compare with the same trip undisturbed.
import pursuit { Limits, Point }
import ../demo/vehicle { Faults }
import ../src/helpers { cart, character, lawn, mower, sprite, worn }
import ./dials { Dial, by_ratio }
import ./trips { Trip }

table Model | limits: Limits | longest_period: F64 {
  mower     | mower          | 200.0
  cart      | cart           | 200.0
  character | character      | 50.0
  sprite    | sprite         | 50.0
}

// A lawn that's sized to the allowed distance. With one row, it's a straight line.
pub data Outing {
  model: Model,
  period: Dial,
  rows: Int where 1 <= it <= 3,
  length: Dial,
  gap: Dial,
}

pub fn Outing.limits(self) -> Limits { @model.limits }

pub fn Outing.route(self) -> List<Point> {
  unit = @limits().allowed_distance
  lawn(@rows, unit * by_ratio(@length, 40.0, 10.0), unit * by_ratio(@gap, 0.5, 4.0))
}

// A worn vehicle is measured exactly, unless the test says otherwise.
pub fn Outing.trip(self, is_worn: Bool = false) -> Trip {
  Limits { max_speed, allowed_distance, .. } = @limits()
  worn_to_scale = Faults {
    ..worn,
    pull: 0.1 / allowed_distance,
    lag: worn.lag * min(allowed_distance / max_speed, 1.0),
    noise: 0.0,
  }

  period = 1ms * by_ratio(@period, @model.longest_period, 10.0).to_int_clamped(10, 200)
  Trip.new(@route(), @limits(), if is_worn { worn_to_scale } else { Faults {} }, period)
}

// Returns how long the trip may take, which is a little more than it does undisturbed.
pub fn Outing.time_allowed(self, is_worn: Bool = false) -> Duration {
  var trip = @trip(is_worn)
  trip.run()
  trip.period * trip.ticks.size * 21 / 20 + 3s
}
