import ./helpers { mower }

test "each limit that's out of range is named" {
  bad = each(F64.nan(), F64.infinity(), -1.0, 1e-13, 2e12)
  expect Settings.new(Limits { ..mower, max_speed: bad }) fails :max_speed
  expect Settings.new(Limits { ..mower, max_turn_rate: bad }) fails :max_turn_rate
  expect Settings.new(Limits { ..mower, max_acceleration: bad }) fails :max_acceleration
  expect Settings.new(Limits { ..mower, min_turn_radius: bad }) fails :min_turn_radius
  expect Settings.new(Limits { ..mower, allowed_distance: bad }) fails :allowed_distance
  expect Settings.new(Limits { ..mower, tolerance: bad }) fails :tolerance
}

test "only the turning radius may be 0" {
  expect Settings.new(mower).limits.min_turn_radius == 0.0
  expect Settings.new(Limits { ..mower, max_speed: 0.0 }) fails :max_speed
}

test "the tolerance has to be less than the allowed distance" {
  expect Settings.new(Limits { ..mower, tolerance: 1.0 }) fails :tolerance
}

expect "{BadSetting.max_speed}" == "max_speed must be from 1e-12 to 1e12"
