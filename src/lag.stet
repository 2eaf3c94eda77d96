// Follows a vehicle whose speed closes on the one that's asked for, at a rate of the gap divided by
// its lag.

// A vehicle that's told to stop coasts on by its speed times its lag. Returns how far that is,
// once a speed has been asked of it for a time.
pub fn coasting_after(coasting: F64, asked_speed: F64, seconds: F64, lag: F64) -> F64 {
  if lag == 0.0 { return 0.0 }
  coasting - (-seconds / lag).expm1() * (asked_speed * lag - coasting)
}

expect coasting_after(0.0, 3.0, 100.0, 0.5) == 1.5
expect coasting_after(1.5, 0.0, 0.5, 0.5).is_near(1.5 / (1.0).exp(), 1e-12)

// Returns how long a speed has to be asked for, until a vehicle that was going as fast as `from` is
// no more than a tenth over it.
pub fn settling_time(from: F64, asked_speed: F64, lag: F64) -> F64 {
  if lag == 0.0 { return 0.0 }
  lag * (10.0 * from / asked_speed).ln()
}
