import ./helpers { mower }

test "each limit that's out of range is named" {
  bad = each(F64.nan(), F64.infinity(), -1.0, 1e-13, 2e12)
  expect Settings.new(Limits { ..mower, max_speed: bad }) fails :max_speed
  expect Settings.new(Limits { ..mower, max_turn_rate: bad }) fails :max_turn_rate
  expect Settings.new(Limits { ..mower, max_acceleration: bad }) fails :max_acceleration
  expect Settings.new(Limits { ..mower, min_turn_radius: bad }) fails :min_turn_radius
  expect Settings.new(Limits { ..mower, allowed_distance: bad }) fails :allowed_distance
  expect Settings.new(Limits { ..mower, tolerance: bad }) fails :tolerance
  expect Settings.new(Limits { ..mower, lag: bad }) fails :lag
  expect Settings.new(mower, Tuning { lookahead_time: bad }) fails :lookahead_time
  expect Settings.new(mower, Tuning { min_lookahead: bad }) fails :min_lookahead
}

test "only the turning radius and the lag may be 0" {
  expect Settings.new(mower).limits.min_turn_radius == 0.0 and Settings.new(mower).limits.lag == 0.0
  expect Settings.new(Limits { ..mower, max_speed: 0.0 }) fails :max_speed
}

test "the tolerance has to be less than the allowed distance" {
  expect Settings.new(Limits { ..mower, tolerance: 1.0 }) fails :tolerance
}

expect "{BadSetting.max_speed}" == "max_speed must be from 1e-12 to 1e12"
expect "{BadSetting.lag}" == "lag must be 0, or from 1e-12 to 1e12"

test "the lookahead grows with speed, from a floor that suits the vehicle" {
  expect Settings.new(mower).lookahead_at(0.0) == 0.4
    and Settings.new(mower).lookahead_at(0.9) == 0.9
  expect Settings.new(Limits { ..mower, tolerance: 0.5 }).lookahead_at(0.0) == 0.5
  expect Settings.new(Limits { ..mower, min_turn_radius: 2.0 }).lookahead_at(0.0) == 3.0
  expect Settings.new(mower, Tuning { min_lookahead: 0.7 }).lookahead_at(0.0) == 0.7
}

test "a curve's speed is held down by the sideways pull or the turn rate" {
  expect mower.speed_for(0.0) == 1.0
  expect mower.speed_for(-2.0).is_near((0.5).sqrt(), 1e-12)
  expect mower.speed_for(10.0).is_near(0.16, 1e-12)
}
