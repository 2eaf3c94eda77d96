// Vehicles and tunings for tests to draw.
import pursuit { Limits, Point, Tuning, point }

// A place in a range, from its low end to its high one.
pub type Dial = Int where 0 <= it <= 96

pub fn evenly(dial: Dial, low: F64, high: F64) -> F64 { low + (high - low) * F64(dial) / 96.0 }

pub fn by_ratio(dial: Dial, low: F64, high: F64) -> F64 { low * (high / low).pow(F64(dial) / 96.0) }

pub fn toward(heading: F64) -> Point { point(heading.cos(), heading.sin()) }

// The allowed distance is 1, so this runs from a sluggish mower to a sprite in a tight corridor.
pub data Build { speed: Dial, turn_rate: Dial, acceleration: Dial, tolerance: Dial, period: Dial }

pub fn Build.limits(self) -> Limits {
  Limits {
    max_speed: by_ratio(@speed, 60.0, 1.0),
    max_turn_rate: by_ratio(@turn_rate, 1.0, 30.0),
    max_acceleration: by_ratio(@acceleration, 400.0, 0.5),
    allowed_distance: 1.0,
    tolerance: by_ratio(@tolerance, 0.05, 0.5),
  }
}

pub fn Build.interval(self) -> Duration { 10ms + 3ms * @period }

pub data Knobs { lookahead_time: Dial, min_lookahead: Dial? }

pub fn Knobs.tuning(self) -> Tuning {
  Tuning {
    lookahead_time: by_ratio(@lookahead_time, 0.05, 10.0),
    min_lookahead: @min_lookahead.map(dial => by_ratio(dial, 10.0, 0.02)),
  }
}
