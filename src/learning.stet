// All that's learned from how a vehicle drives: its bias, the current, and how far ahead to aim.
import ./aim { fit_lookahead, open_lookahead }
import ./bias { Bias, BiasLearner }
import ./current { CurrentLearner }
import ./geometry { Point, Pose }
import ./lookahead { LookaheadScale, Step }
import ./route { Route }
import ./settings { Limits, Settings }

pub type Learning {
  bias_learner: BiasLearner = BiasLearner.new(),
  current_learner: CurrentLearner,
  scale: LookaheadScale = LookaheadScale.new(),
}

pub fn Learning.new(limits: Limits) -> Learning {
  Learning { current_learner: CurrentLearner.new(limits) }
}

pub fn Learning.bias(self) -> Bias { @bias_learner.bias }

pub fn Learning.current(self) -> Point { @current_learner.current }

pub fn Learning.lookahead_scale(self) -> F64 { @scale.value }

// Returns how far ahead to aim from a place, at a speed and with the given time between updates.
pub fn Learning.lookahead(
  self,
  route: Route,
  along: F64,
  speed: F64,
  seconds: F64,
  settings: Settings,
) -> F64 {
  fit_lookahead(route, along, open_lookahead(speed, @scale.value, seconds, settings), settings)
}

// Returns the pose with the heading that the vehicle really drives along, leaving aside any
// current. A current is only right together with the slip that it was told apart from.
pub fn Learning.slipped(self, pose: Pose) -> Pose {
  has_current = @current().length() > 0.0
  pose.turned(if has_current { @current_learner.slip_angle() } else { @bias().slip_angle })
}

// Takes the speed that has been asked for since the last measurement. It needs this in every
// update, including those that it isn't to learn from.
pub fn Learning.follow(edit self, speed: F64, seconds: F64, limits: Limits) {
  @current_learner.follow(speed, seconds, limits)
}

// How a command turned out. The vehicle was measured at `pose`, level with `along` on its route.
pub data Outcome { speed: F64, turn_rate: F64, seconds: F64, pose: Pose, along: F64 }

pub fn Learning.observe(edit self, outcome: Outcome, route: Route, settings: Settings) {
  Outcome { speed, turn_rate, seconds, pose, along } = outcome
  lookahead = @lookahead(route, along, speed, seconds, settings)
  distance = speed * seconds
  side = route.side_of(pose.position, along)
  step = Step { side, bend: route.bend_at(along, lookahead), lookahead, distance }
  @scale.observe(step, settings.limits.tolerance)
  @current_learner.observe(pose, seconds, settings.limits)

  // Once the drift was taken off, a stuck vehicle would seem to drive but not to steer.
  if @current_learner.seems_stuck { @bias_learner.interrupt() }
  drift = @current() * seconds
  @bias_learner.observe(pose, distance, turn_rate * seconds, drift, settings.lookahead_at(speed))
}

// Keeps the learners from comparing where the vehicle is next measured with where it was before.
pub fn Learning.interrupt(edit self) {
  @bias_learner.interrupt()
  @current_learner.interrupt()
  @scale.interrupt()
}

// Only the lookahead is learned from where the vehicle is on its route.
pub fn Learning.switch_route(edit self) { @scale.interrupt() }
