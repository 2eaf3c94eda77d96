// What the caller says about the vehicle, and the checked form of it that the other modules use.
import ./geometry { largest }

// Distances may be in any one unit. Times are in seconds, and angles are in radians.
pub data Limits {
  max_speed: F64,
  max_turn_rate: F64,
  // How fast the speed may rise or fall. Bends are planned to pull sideways no harder than this.
  max_acceleration: F64,
  // The tightest circle that the vehicle can drive, or 0 if it can turn on the spot.
  min_turn_radius: F64 = 0.0,
  // Further than this from the route, the vehicle is told to stop.
  allowed_distance: F64,
  // How near is near enough, to the goal or to a corner. It should be larger than the noise in the
  // measured positions and the waypoints, and has to be less than the allowed distance.
  tolerance: F64,
}

// Names a field of Limits whose value can't be used.
pub type BadSetting =
  | max_speed
  | max_turn_rate
  | max_acceleration
  | min_turn_radius
  | allowed_distance
  | tolerance

pub BadSetting is Shown {
  fn text(self) -> Text {
    match self {
      :min_turn_radius => "min_turn_radius must be 0, or from 1e-12 to 1e12"
      :tolerance => "tolerance must be at least 1e-12, and less than allowed_distance"
      else => "{@name} must be from 1e-12 to 1e12"
    }
  }
}

// Settings are divided by, so they can't be too small either.
fn is_positive(number: F64) -> Bool { 1e-12 <= number <= largest }

fn Limits.bad_setting(self) -> BadSetting? {
  if not is_positive(@max_speed) { return :max_speed }
  if not is_positive(@max_turn_rate) { return :max_turn_rate }
  if not is_positive(@max_acceleration) { return :max_acceleration }
  if not (@min_turn_radius == 0.0 or is_positive(@min_turn_radius)) { return :min_turn_radius }
  if not is_positive(@allowed_distance) { return :allowed_distance }
  if not (is_positive(@tolerance) and @tolerance < @allowed_distance) { return :tolerance }
  none
}

pub type Settings { pub readonly limits: Limits }
  claim @limits.bad_setting() is none

pub fn Settings.new(limits: Limits) -> Settings {
  if limits.bad_setting() is some(setting) { fail setting }
  Settings { limits }
}
