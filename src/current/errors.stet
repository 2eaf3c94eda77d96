// How far the measurements can be trusted. Some errors show as jitter, which is measured. Others
// are too smooth for that, and are allowed for once there's any sign that the vehicle isn't exact.
part of current

// Measures the noise in the poses. How far a vehicle turns, and what it moves beyond what it was
// asked to, hardly change from one step to the next. So any jitter in those is noise.
data Jitter { position_mean: F64 = 0.0, samples: F64 = 0.0, turn_variance: F64 = 0.0 }

// Counts the jitter between two steps, and returns whether they're alike enough to learn from.
// `noise` is the variance that's expected in a position.
fn Jitter.count(edit self, step: Step, last: Step, noise: F64, limits: Limits) -> Bool {
  @turn_variance += 0.1 * ((step.half_turn - last.half_turn).powi(2) - @turn_variance)

  // On each of two axes, the jitter is made of three measurements with weights of 1, -2 and 1. A
  // wild one only counts for so much, and no noise at all would make rounding a surprise.
  sample = (step.extra - last.extra).length_squared() / 12.0
  most = max(16.0 * noise, limits.tolerance.powi(2) / 12.0)
  least = (limits.tolerance / 1000.0).powi(2)
  @samples += 1.0
  @position_mean += max(1.0 / @samples, 0.02) * (sample.clamp(least, most) - @position_mean)
  sample <= most
}

// This errs on the high side while there have been few samples.
fn Jitter.position_variance(self, limits: Limits) -> F64 {
  first_guess = limits.tolerance.powi(2) * (-2.0 * @samples).exp2()
  @position_mean * (1.0 + 8.0 / max(@samples, 1.0)) + first_guess
}

// Whether an obedient vehicle, exactly measured in a steady current, could have made both steps.
fn Step.follows_exactly(self, last: Step, limits: Limits) -> Bool {
  // It may do its turning at either end of a step, and not in an even arc.
  swerve = direction_of(@heading) * (@half_turn * @asked)
  last_swerve = direction_of(last.heading) * (last.half_turn * last.asked)
  pace = @seconds / last.seconds
  unexplained = (@extra - last.extra * pace).length() - 2.0 * (swerve - last_swerve * pace).length()

  // Even a sway that takes half a minute bends the path by more than this.
  unexplained <= 0.01 * limits.tolerance * @seconds.powi(2)
}

// What's allowed for beyond the jitter. This is all that being exact changes. An exact vehicle gets
// no margins, so that its current is believed at once, since it may have no room to drift in.
data Margins {
  // The noise in a position is taken to have at least this variance.
  least_noise: F64 = 0.0,
  // A measured turn may be out by this many standard deviations of the jitter in the turns.
  turn_deviations: F64 = 0.0,
  // No current is believed until the discrepancy is over this.
  least_discrepancy: F64? = none,
}

// `seconds` is the time between measurements.
fn Margins.new(is_exact: Bool, seconds: F64, limits: Limits) -> Margins {
  if is_exact { return Margins {} }

  // Allowing for more would keep a real current from being believed in time, above all where
  // there's little room. Smooth errors don't average out, so more than 20 measurements a second
  // tell no more.
  smooth_error = min(limits.tolerance / 6.0, limits.allowed_distance / 60.0)
  Margins {
    least_noise: smooth_error.powi(2) * max(0.05 / seconds, 1.0),
    turn_deviations: 3.0,
    least_discrepancy: limits.tolerance,
  }
}
