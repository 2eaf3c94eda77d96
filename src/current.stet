// Learns the current, which is whatever moves a vehicle even while it's told to stand.
//
// At a steady speed and heading, a current looks just like slip or poor grip, and while the speed
// changes it looks like lag. So they're all estimated together, and a current is only believed once
// the others can't explain how the vehicle has moved. Until then, nothing is made up for.
// Errors in the positions can look like a current too, but can't seem to carry a vehicle far.
part current/motion, current/errors

import ./estimate { Estimate, Unknown, current_axes, drive_axes, position_axes }
import ./geometry { Point, Pose, direction_of, heading_of, point, turn_between }
import ./lag { coasting_after }
import ./settings { Limits }

// A current is believed once it's this many standard deviations from none, and until it's back
// within the second number.
const sure = 4.5
const unsure = 3.0

// A vehicle may lag by this much even if that hasn't been stated.
const usual_lag = 1.0

fn allowed_lag(limits: Limits) -> F64 { max(limits.lag, usual_lag) }

// A vehicle that seems to have less grip than this is taken to be in a head current, even if it's
// really stuck.
const least_grip = 0.5

// Making up for no more than this share of the top speed leaves the rest to make headway and steer
// with, even for a vehicle that was only stuck.
const strongest = 0.5

// The ground and the weather change. In each second, the current's variance grows by this share of
// the square of the vehicle's pace.
const current_change = 3e-4

// A miss is a surprise if its square is this many times its variance.
const surprise = 25.0

// A cruise is long once it has lasted for this many lags.
const long_cruise = 20.0

// A discrepancy is worn away at this share of the estimated current's speed.
const wearing_share = 0.25

// Returns the share of a current that's made up for at a top speed.
pub fn share_made_up(current: Point, top_speed: F64) -> F64 {
  min(strongest * top_speed / current.length(), 1.0)
}

// Returns how far an unknown is likely to be from its first guess. The grip's has to be under
// `least_grip` / `sure`, or a current that holds a vehicle still might never be believed.
fn first_doubt(unknown: Unknown, limits: Limits) -> F64 {
  match unknown {
    :x | :y => limits.tolerance
    :current_x | :current_y => 0.2 * limits.max_speed
    :grip => 0.1
    :slip => 0.15
    :lag_share => 0.5
  }
}

pub type CurrentLearner {
  // The velocity to make up for. A vehicle with poor grip has to be asked for more than the current
  // really is, and this includes that.
  pub readonly current: Point = Point { x: 0.0, y: 0.0 },
  // Whether the current seems stronger than any that's made up for.
  pub readonly seems_stuck: Bool = false,
  estimate: Estimate,
  jitter: Jitter = Jitter {},
  // Whether each step so far has followed exactly from the last. This never comes back, since
  // rounded positions can look exact for a whole row.
  is_exact: Bool = true,
  margins: Margins = Margins {},
  response: Response = Response {},
  cruise: Cruise = Cruise {},
  last_pose: Pose? = none,
  last_step: Step? = none,
  // How far the vehicle has lately got from where its commands would have put it, by any cause.
  discrepancy: Point = Point { x: 0.0, y: 0.0 },
}

pub fn CurrentLearner.new(limits: Limits) -> CurrentLearner {
  var estimate = Estimate.new()
  estimate.shift(:grip, 1.0)
  for unknown in Unknown.all { estimate.blur(unknown, first_doubt(unknown, limits).powi(2)) }
  CurrentLearner { estimate }
}

// Takes the speed that has been asked for since the last measurement. It needs this in every
// update, including those that it isn't to learn from.
pub fn CurrentLearner.follow(edit self, speed: F64, seconds: F64, limits: Limits) {
  @response = @response.after(speed, seconds, allowed_lag(limits))
}

// Takes the pose that the vehicle reached in the step that `follow` was just told of.
pub fn CurrentLearner.observe(edit self, pose: Pose, seconds: F64, limits: Limits) {
  last = replace(edit @last_pose, pose)
  if last is some(start) and seconds > 0.0 {
    step = Step.new(start, pose, @response.speed, seconds)
    @cruise = @cruise.after(pose.heading, @response.speed, seconds)
    @add_discrepancy(step, limits)
    if @compare_with_last(step, limits) {
      @predict(step, limits)
      @correct(seconds, limits)
      return @decide(limits)
    }
  }

  // There's no step to learn from, so the next is measured from here.
  for axis in [Unknown.x, :y] { @estimate.reset(axis, @noise(limits)) }
}

pub fn CurrentLearner.slip_angle(self) -> F64 { heading_of(@estimate.vector(drive_axes)) }

// Forgets where the vehicle was, but not what has been learned.
pub fn CurrentLearner.interrupt(edit self) {
  @last_pose = none
  @last_step = none
}

// Learns about the errors from a step, and returns whether it's enough like the one before to learn
// about the current from.
fn CurrentLearner.compare_with_last(edit self, step: Step, limits: Limits) -> Bool {
  last = replace(edit @last_step, step) else return false
  @is_exact = @is_exact and step.follows_exactly(last, limits)
  @margins = Margins.new(@is_exact, step.seconds, limits)
  noise = @noise(limits)
  @jitter.count(step, last, noise, limits)
}

// Returns the variance of the errors in a measured position.
fn CurrentLearner.noise(self, limits: Limits) -> F64 {
  max(@jitter.position_variance(limits), @margins.least_noise)
}

// Errors of up to half the tolerance never add up to a discrepancy beyond it. One also has to keep
// up with a fair share of the estimated current, so that of a push that's over is soon worn away.
fn CurrentLearner.add_discrepancy(edit self, step: Step, limits: Limits) {
  total = @discrepancy + step.extra
  worn_away = wearing_share * @estimate.vector(current_axes).length() * step.seconds
  length = (total.length() - worn_away).clamp(0.0, limits.allowed_distance)
  @discrepancy = total.normalize_or_zero() * length
}

// Moves the estimated position on by one step, less the step that was measured.
fn CurrentLearner.predict(edit self, step: Step, limits: Limits) {
  Step { seconds, moved, heading, half_turn, asked, .. } = step

  // Lag acts along the way that it really drives, and so can't pass for a current from the side.
  forward = direction_of(heading + @slip_angle())

  // Going by the vehicle's own pace lets a slow one be sure of a current that's far below its top
  // speed, which could still hold it short of its goal.
  edit estimate = @estimate
  pace = max(@response.speed, min(moved.length() / seconds, limits.max_speed))
  change = current_change * pace * pace * seconds
  for axis in [Unknown.current_x, :current_y] { estimate.blur(axis, change) }

  // What each cause does to the step mustn't depend on what's been guessed of it. Otherwise a
  // change of guess would seem to tell it from a current, even on a straight line.
  ahead = direction_of(heading)
  left = point(-ahead.y, ahead.x)
  estimate.move_by(point(seconds, 0.0), :current_x)
  estimate.move_by(point(0.0, seconds), :current_y)
  estimate.move_by(ahead * asked, :grip)
  estimate.move_by(left * asked, :slip)
  estimate.move_by(forward * -@response.shortfall, :lag_share)
  estimate.shift(:x, -moved.x)
  estimate.shift(:y, -moved.y)

  // A share of one lag only roughly stands for a shorter one, whose effect all comes sooner. That's
  // why the doubt goes by the root of the share. A stated lag is doubted in full, since a false
  // current would spoil the final stop.
  doubted = if limits.lag > 0.0 { 1.0 } else { estimate.mean(:lag_share).abs().sqrt() }
  estimate.blur_along(forward * (doubted * @response.doubt))

  // A turn needn't have been an even arc.
  estimate.blur_along(left * (half_turn * asked))

  // Nor need it have happened. A vehicle that doesn't follow the noise in its measured heading
  // would seem to have no grip, and to be carried along by a current.
  turn_error = @margins.turn_deviations * @jitter.turn_variance.sqrt()
  estimate.blur_along(left * (turn_error * asked))
}

// Learns from how far that position is from the measured one.
fn CurrentLearner.correct(edit self, seconds: F64, limits: Limits) {
  noise = @noise(limits)
  edit estimate = @estimate
  miss = estimate.vector(position_axes).length_squared()

  // After a surprise, the next steps tell whether something has changed, and what.
  if miss > surprise * (estimate.variance(:x) + estimate.variance(:y) + 2.0 * noise) {
    @cruise.seconds = 0.0
    for axis in [Unknown.x, :y] { estimate.blur(axis, miss) }
    share = min(miss / (first_doubt(:current_x, limits) * seconds).powi(2), 1.0)
    for cause in [Unknown.current_x, :current_y, :grip, :slip] {
      learned = first_doubt(cause, limits).powi(2) - estimate.variance(cause)
      estimate.blur(cause, share * max(learned, 0.0))
    }
  }

  // A long cruise can't tell the faults from a current, and noise would slowly lead them astray.
  is_long_cruise = @cruise.seconds > long_cruise * allowed_lag(limits)
  for axis in [Unknown.x, :y] {
    estimate.see_zero(axis, noise, are_faults_frozen: is_long_cruise)
  }

  estimate.keep_above(:lag_share, 0.0)
  estimate.keep_above(:grip, least_grip)
}

fn CurrentLearner.decide(edit self, limits: Limits) {
  significance = @estimate.significance(current_axes)
  current = @estimate.vector(current_axes) / @estimate.vector(drive_axes).length()

  // Steps of wildly different sizes can round the estimate to nonsense, and then it starts again.
  if not (significance.is_finite() and current.length().is_finite() and @slip_angle().is_finite()) {
    self = CurrentLearner { ..CurrentLearner.new(limits), response: @response }
    return
  }

  has_strayed = if @margins.least_discrepancy is some(least) {
    @discrepancy.length() > least
  } else {
    true
  }

  is_believed = has_strayed and significance > if @current.length() > 0.0 { unsure } else { sure }
  share = share_made_up(current, limits.max_speed)
  @current = if is_believed { current * share } else { point(0.0, 0.0) }
  @seems_stuck = is_believed and share < 1.0
}
