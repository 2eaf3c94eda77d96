// Adapts how far ahead a vehicle aims, by watching how it strays from the route. Aiming further
// calms a vehicle that weaves, and aiming closer keeps it from cutting corners.

const least_scale = 0.5
const most_scale = 4.0

// What one step shows. Left is positive, for both the side and the bend.
pub data Step {
  // How far the vehicle is to the side of the route.
  side: F64,
  // How far the route turns there, across the lookahead.
  bend: F64,
  lookahead: F64,
  distance: F64,
}

// One excursion to one side of the route, as it was at its widest.
data Swing { peak: F64, cause: Cause }

// A vehicle goes inside a bend, and then a little outside it, without weaving.
type Cause = cut | overshoot | unexplained

pub type LookaheadScale {
  // The lookahead for the speed is multiplied by this.
  pub readonly value: F64 = 1.0,
  smoothed_side: F64 = 0.0,
  recent_bend: F64 = 0.0,
  swing: Swing? = none,
  // The peak of the swing before this one, or 0 if a bend explained that one.
  last_peak: F64 = 0.0,
  lookaheads_since_last: F64 = 0.0,
}

pub fn LookaheadScale.new() -> LookaheadScale { LookaheadScale {} }

// Everything here is measured in lookaheads, so it works alike at any size, speed and update rate.
pub fn LookaheadScale.observe(edit self, step: Step, tolerance: F64) {
  lookaheads = step.distance / step.lookahead
  @lookaheads_since_last += lookaheads

  // The ground and the load change, so an old lesson fades.
  @value += share_over(lookaheads, 200.0) * (1.0 - @value)

  @recent_bend = max(step.bend.abs(), @recent_bend * (1.0 - share_over(lookaheads, 2.0)))

  // The smoothing and the dead band keep noise from counting as swings.
  @smoothed_side += share_over(lookaheads, 0.2) * (step.side - @smoothed_side)
  side = @smoothed_side
  dead_band = 0.03 * step.lookahead

  if @swing is some(swing) and side * swing.peak.sign() < dead_band / 2.0 {
    @finish(swing, tolerance)
  }

  if side.abs() > max(dead_band, (@swing?.peak else 0.0).abs()) {
    @swing = Swing { peak: side, cause: @cause_of(side, step) }
  }
}

// Forgets the swings so far. A jump in the vehicle's place or its route isn't weaving.
pub fn LookaheadScale.interrupt(edit self) { self = LookaheadScale { value: @value } }

// A bend only takes a vehicle so far from the route. Anything wider has another cause.
fn LookaheadScale.cause_of(self, side: F64, step: Step) -> Cause {
  width = side.abs() / step.lookahead
  if side * step.bend > 0.0 and width <= step.bend.abs() / 4.0 { return :cut }
  if width <= @recent_bend / 8.0 { :overshoot } else { :unexplained }
}

fn LookaheadScale.finish(edit self, swing: Swing, tolerance: F64) {
  match swing.cause {
    :cut if swing.peak.abs() > tolerance => @value = max(@value * 0.85, least_scale)
    :unexplained if @is_weaving(swing) => @value = min(@value * 1.25, most_scale)
    else => {}
  }

  @last_peak = if swing.cause is :unexplained { swing.peak } else { 0.0 }
  @lookaheads_since_last = 0.0
  @swing = none
}

// A well-behaved vehicle overshoots too, but only by a little. One that weaves comes straight back
// from one side, and swings at least a third as far to the other.
fn LookaheadScale.is_weaving(self, swing: Swing) -> Bool {
  swing.peak * @last_peak < 0.0
    and swing.peak.abs() >= @last_peak.abs() / 3.0
    and @lookaheads_since_last <= 8.0
}

// Returns how much of a running average one step replaces, if the average reaches back over `span`.
fn share_over(step: F64, span: F64) -> F64 { step / (step + span) }
