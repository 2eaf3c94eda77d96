// Vehicles, tunings, currents and speed limits for tests to draw.
import math { tau }
import pursuit { Limits, Point, Tuning, Waypoint, point }

// A place in a range, from its low end to its high one.
pub type Dial = Int where 0 <= it <= 96

pub fn evenly(dial: Dial, low: F64, high: F64) -> F64 { low + (high - low) * F64(dial) / 96.0 }

pub fn by_ratio(dial: Dial, low: F64, high: F64) -> F64 { low * (high / low).pow(F64(dial) / 96.0) }

pub fn toward(heading: F64) -> Point { point(heading.cos(), heading.sin()) }

// The allowed distance is 1, so this runs from a sluggish mower to a sprite in a tight corridor.
pub data Build { speed: Dial, turn_rate: Dial, acceleration: Dial, tolerance: Dial, period: Dial }

pub fn Build.limits(self) -> Limits {
  Limits {
    max_speed: by_ratio(@speed, 60.0, 1.0),
    max_turn_rate: by_ratio(@turn_rate, 1.0, 30.0),
    max_acceleration: by_ratio(@acceleration, 400.0, 0.5),
    allowed_distance: 1.0,
    tolerance: by_ratio(@tolerance, 0.05, 0.5),
  }
}

pub fn Build.interval(self) -> Duration { 10ms + 3ms * @period }

pub data Knobs { lookahead_time: Dial, min_lookahead: Dial? }

pub fn Knobs.tuning(self) -> Tuning {
  Tuning {
    lookahead_time: by_ratio(@lookahead_time, 0.05, 10.0),
    min_lookahead: @min_lookahead.map(dial => by_ratio(dial, 10.0, 0.02)),
  }
}

// The direction is in steps of 15 degrees.
pub fn flowing(speed: F64, direction: Int) -> Point {
  toward(F64(15 * direction).to_radians()) * speed
}

// A current of up to 0.3 of the top speed. A faint one can hold a vehicle short of its goal too.
pub data Flow { strength: Dial, direction: Dial }

pub fn Flow.current(self, limits: Limits) -> Point {
  toward(evenly(@direction, 0.0, tau)) * (by_ratio(@strength, 0.3, 0.003) * limits.max_speed)
}

// This is what README.md says is enough.
pub fn room_for_current(limits: Limits, period: Duration) -> F64 {
  current = 0.3 * limits.max_speed
  turning = 4.0 / limits.max_turn_rate + 10.0 * period.float_seconds()
  current * (turning + 2.0 * current / limits.max_acceleration) + limits.tolerance
}

// The limits that a route's waypoints take in turn, from a twentieth of the top speed to over it.
pub type Shares = List<Dial?> where 1 <= it.size <= 5

pub fn limited(route: [Point], shares: Shares, limits: Limits) -> List<Waypoint> {
  List.filled_by(route.size, index => {
    share = shares[index % shares.size].map(dial => by_ratio(dial, 0.05, 1.2))
    Waypoint { position: route[index], speed_limit: share.map(value => value * limits.max_speed) }
  })
}

pub fn lowest_limit(route: [Waypoint], limits: Limits) -> F64 {
  min(
    route.filter_map(waypoint => waypoint.speed_limit).min() else limits.max_speed,
    limits.max_speed,
  )
}
