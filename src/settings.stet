// What the caller says about the vehicle, and the checked form of it that the other modules use.
import ./geometry { largest, smallest }

// Distances may be in any one unit. Times are in seconds, and angles are in radians.
pub data Limits {
  max_speed: F64,
  max_turn_rate: F64,
  // How fast the speed may rise or fall. Bends are planned to pull sideways no harder than this.
  max_acceleration: F64,
  // The tightest circle that the vehicle can drive, or 0 if it can turn on the spot.
  min_turn_radius: F64 = 0.0,
  // Further than this from the route, the vehicle is told to stop.
  allowed_distance: F64,
  // How near is near enough, to the goal or to a corner. It should be twice the errors in the
  // measured positions and cover the waypoints' scatter, and has to be under the allowed distance.
  tolerance: F64,
  // How slow the vehicle is to obey. Its speed and turn rate close on those that are asked for, at
  // a rate of the gap divided by this. Stops and slow legs allow for it.
  lag: F64 = 0.0,
}

// Where the lookahead starts from, before it's adapted to weaving and cut corners.
pub data Tuning {
  // The vehicle aims as far ahead as it would drive in this many seconds.
  lookahead_time: F64 = 1.0,
  // It aims this far ahead when it's slow. By default that's 4 times the tolerance, but at most
  // half the allowed distance, or 1.5 times the turning radius if that's more.
  min_lookahead: F64? = none,
}

// Names a field of Limits or Tuning whose value can't be used.
pub type BadSetting =
  | max_speed
  | max_turn_rate
  | max_acceleration
  | min_turn_radius
  | allowed_distance
  | tolerance
  | lag
  | lookahead_time
  | min_lookahead

pub BadSetting is Shown {
  fn text(self) -> Text {
    match self {
      :min_turn_radius | :lag => "{@name} must be 0, or from 1e-12 to 1e12"
      :tolerance => "tolerance must be at least 1e-12, and less than allowed_distance"
      else => "{@name} must be from 1e-12 to 1e12"
    }
  }
}

pub fn is_positive(number: F64) -> Bool { smallest <= number <= largest }

pub fn Limits.bad_setting(self) -> BadSetting? {
  if not is_positive(@max_speed) { return :max_speed }
  if not is_positive(@max_turn_rate) { return :max_turn_rate }
  if not is_positive(@max_acceleration) { return :max_acceleration }
  if not (@min_turn_radius == 0.0 or is_positive(@min_turn_radius)) { return :min_turn_radius }
  if not is_positive(@allowed_distance) { return :allowed_distance }
  if not (is_positive(@tolerance) and @tolerance < @allowed_distance) { return :tolerance }
  if not (@lag == 0.0 or is_positive(@lag)) { return :lag }
  none
}

pub type Settings {
  pub readonly limits: Limits,
  pub readonly lookahead_time: F64,
  pub readonly min_lookahead: F64,
}
  claim @limits.bad_setting() is none

pub fn Settings.new(limits: Limits, tuning: Tuning = Tuning {}) -> Settings {
  if limits.bad_setting() is some(setting) { fail setting }
  if not is_positive(tuning.lookahead_time) { fail BadSetting.lookahead_time }
  if tuning.min_lookahead is some(given) and not is_positive(given) {
    fail BadSetting.min_lookahead
  }

  for_accuracy = min(4.0 * limits.tolerance, limits.allowed_distance / 2.0)
  min_lookahead = tuning.min_lookahead else max(for_accuracy, 1.5 * limits.min_turn_radius)
  Settings { limits, lookahead_time: tuning.lookahead_time, min_lookahead }
}

// Returns how far ahead to aim at a speed, before any adapting.
pub fn Settings.lookahead_at(self, speed: F64) -> F64 {
  max(@min_lookahead, speed * @lookahead_time)
}

// Returns the fastest speed for a curve, whose curvature is 1 over its radius. It leaves some of
// the turn rate spare, for corrections.
pub fn Limits.speed_for(self, curvature: F64) -> F64 {
  radius = 1.0 / curvature.abs()
  min(@max_speed, min(0.8 * @max_turn_rate * radius, (@max_acceleration * radius).sqrt()))
}

// Returns the limits for steering along legs that are up to `shift` from the caller's own line.
pub fn Limits.narrowed_by(self, shift: F64) -> Limits {
  Limits { ..self, allowed_distance: max(@allowed_distance - shift, 0.0) }
}

// How far the line to the aim may stray from the route. The rest of the allowed distance is left
// for slipping and drift.
pub fn Limits.deepest_cut(self) -> F64 { @allowed_distance / 2.0 }

// How far from the route a course may lead. A vehicle that's already further out may get no
// further.
pub fn Limits.widest_swing(self, offset: F64) -> F64 { max(offset, 0.8 * @allowed_distance) }
