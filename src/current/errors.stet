// How far the measurements can be trusted. Some errors show as jitter, which is measured. Others
// are too smooth for that, and are allowed for once there's any sign that the vehicle isn't exact.
part of current

// Measures the noise in the poses. How far a vehicle turns, and what it moves beyond what it was
// asked to, hardly change from one step to the next. So any jitter in those is noise.
data Jitter { position_mean: F64 = 0.0, samples: F64 = 0.0, turn_variance: F64 = 0.0 }

// How much of each running average one step replaces, once there have been many.
const turn_share = 0.1
const position_share = 0.02

// On each of two axes, a step's jitter is made of three measurements with weights of 1, -2 and 1.
// So its square is this many times the variance of one.
const jitter_gain = 12.0

// A sample that's this many times the expected variance is wild, unless it's within the tolerance.
const wild = 16.0

// No noise at all would make rounding a surprise, so there's at least the tolerance over this.
const finest_noise_ratio = 1000.0

// After this many samples, the variance is still taken to be twice their mean.
const few_samples = 8.0

// Counts the jitter between two steps, and returns whether they're alike enough to learn from.
// `noise` is the variance that's expected in a position.
fn Jitter.count(edit self, step: Step, last: Step, noise: F64, limits: Limits) -> Bool {
  @turn_variance += turn_share * ((step.half_turn - last.half_turn).powi(2) - @turn_variance)

  // A wild sample only counts for so much.
  sample = (step.extra - last.extra).length_squared() / jitter_gain
  most = max(wild * noise, limits.tolerance.powi(2) / jitter_gain)
  least = (limits.tolerance / finest_noise_ratio).powi(2)
  @samples += 1.0
  share = max(1.0 / @samples, position_share)
  @position_mean += share * (sample.clamp(least, most) - @position_mean)
  sample <= most
}

// This errs on the high side while there have been few samples.
fn Jitter.position_variance(self, limits: Limits) -> F64 {
  first_guess = limits.tolerance.powi(2) * (-2.0 * @samples).exp2()
  @position_mean * (1.0 + few_samples / max(@samples, 1.0)) + first_guess
}

// Even a sway that takes half a minute bends the path by more than this, in tolerances per second
// squared.
const faintest_sway = 0.01

// Whether an obedient vehicle, exactly measured in a steady current, could have made both steps.
fn Step.follows_exactly(self, last: Step, limits: Limits) -> Bool {
  // It may do its turning at either end of a step, and not in an even arc.
  swerve = direction_of(@heading) * (@half_turn * @asked)
  last_swerve = direction_of(last.heading) * (last.half_turn * last.asked)
  pace = @seconds / last.seconds
  unexplained = (@extra - last.extra * pace).length() - 2.0 * (swerve - last_swerve * pace).length()
  unexplained <= faintest_sway * limits.tolerance * @seconds.powi(2)
}

// What's allowed for beyond the jitter. This is all that being exact changes. An exact vehicle gets
// no margins, so that its current is believed at once, since it may have no room to drift in.
data Margins {
  // The noise in a position is taken to have at least this variance.
  least_noise: F64 = 0.0,
  // A measured turn may be out by this many standard deviations of the jitter in the turns.
  turn_deviations: F64 = 0.0,
  // No current is believed until the discrepancy is over this.
  least_discrepancy: F64? = none,
}

// Smooth errors are taken to be the tolerance or the allowed distance over these, whichever is
// less. Allowing for more would keep a real current from being believed in time, above all where
// there's little room.
const tolerance_per_error = 6.0
const room_per_error = 60.0

// Smooth errors don't average out, so measuring more often than this tells no more.
const shortest_useful_seconds = 0.05

// `seconds` is the time between measurements.
fn Margins.new(is_exact: Bool, seconds: F64, limits: Limits) -> Margins {
  if is_exact { return Margins {} }
  smooth_error =
    min(limits.tolerance / tolerance_per_error, limits.allowed_distance / room_per_error)
  Margins {
    least_noise: smooth_error.powi(2) * max(shortest_useful_seconds / seconds, 1.0),
    turn_deviations: 3.0,
    least_discrepancy: limits.tolerance,
  }
}
