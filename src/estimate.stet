// A Kalman filter: the best guess at some unknown numbers, and how far each could be from it.
import ./geometry { Point, point }

// What's unknown about how a vehicle moves, and whether that's a fault of the vehicle's own.
pub table Unknown | is_fault: Bool {
  // Where it is, from where it was last measured.
  x               | false
  y               | false
  current_x       | false
  current_y       | false
  // The shares of the speed that's asked for that move it ahead, and to its left.
  grip            | true
  slip            | true
  // How much it lags, as a share of the lag that's allowed for.
  lag_share       | true
}

const count = 7

claim Unknown.all.size == count

// The unknowns that make up a vector.
pub data Axes { x: Unknown, y: Unknown }

pub const position_axes = Axes { x: :x, y: :y }
pub const current_axes = Axes { x: :current_x, y: :current_y }
pub const drive_axes = Axes { x: :grip, y: :slip }

pub type Estimate { means: [F64; count], covariances: [[F64; count]; count] }

// Each unknown is certain to be 0, until it's shifted or blurred.
pub fn Estimate.new() -> Estimate {
  Estimate { means: [0.0; count], covariances: [[0.0; count]; count] }
}

pub fn Estimate.mean(self, unknown: Unknown) -> F64 { @means[Int(unknown)] }

pub fn Estimate.vector(self, axes: Axes) -> Point { point(@mean(axes.x), @mean(axes.y)) }

pub fn Estimate.variance(self, unknown: Unknown) -> F64 { @covariances[Int(unknown)][Int(unknown)] }

// Returns how many standard deviations a vector is from zero. Rounding can make this NaN.
pub fn Estimate.significance(self, axes: Axes) -> F64 {
  (x, y) = (@mean(axes.x), @mean(axes.y))
  (xx, yy) = (@variance(axes.x), @variance(axes.y))
  xy = @covariances[Int(axes.x)][Int(axes.y)]
  ((x * x * yy - 2.0 * x * y * xy + y * y * xx) / (xx * yy - xy * xy)).sqrt()
}

// Adds a known amount to an unknown.
pub fn Estimate.shift(edit self, unknown: Unknown, amount: F64) { @means[Int(unknown)] += amount }

// Adds a random amount to an unknown.
pub fn Estimate.blur(edit self, unknown: Unknown, variance: F64) {
  @covariances[Int(unknown)][Int(unknown)] += variance
}

// Moves the position by a random multiple of a vector, with a standard deviation of 1.
pub fn Estimate.blur_along(edit self, way: Point) {
  @blur(:x, way.x * way.x)
  @blur(:y, way.y * way.y)
  @covariances[Int(Unknown.x)][Int(Unknown.y)] += way.x * way.y
  @covariances[Int(Unknown.y)][Int(Unknown.x)] += way.x * way.y
}

// Moves the position by a vector times an unknown.
pub fn Estimate.move_by(edit self, way: Point, unknown: Unknown) {
  @add(:x, way.x, unknown)
  @add(:y, way.y, unknown)
}

// Forgets what was known of an unknown, which is now 0 give or take a variance.
pub fn Estimate.reset(edit self, unknown: Unknown, variance: F64) {
  @add(unknown, -1.0, unknown)
  @blur(unknown, variance)
}

// Learns from measuring an unknown as 0, with the given variance of noise. Faults that are frozen
// are allowed for, but left as they are.
pub fn Estimate.see_zero(edit self, unknown: Unknown, noise: F64, are_faults_frozen: Bool) {
  links = @covariances[Int(unknown)]
  total = @variance(unknown) + noise
  miss = @mean(unknown)
  for i, learned in Unknown.all {
    gain = links[i] / total
    is_frozen = are_faults_frozen and learned.is_fault
    if not is_frozen { @means[i] -= gain * miss }
    for j, other in Unknown.all {
      if not (is_frozen and other.is_fault) { @covariances[i][j] -= gain * links[j] }
    }
  }
}

// Raises an unknown that's below its least value, and moves the others to fit.
pub fn Estimate.keep_above(edit self, unknown: Unknown, least: F64) {
  short = least - @mean(unknown)
  if short <= 0.0 { return }
  for i, link in @covariances[Int(unknown)] { @means[i] += short * link / @variance(unknown) }
}

// Adds a multiple of one unknown to another.
fn Estimate.add(edit self, target: Unknown, factor: F64, source: Unknown) {
  (to, from) = (Int(target), Int(source))
  @means[to] += factor * @means[from]
  for i in 0..count { @covariances[to][i] += factor * @covariances[from][i] }
  for i in 0..count { @covariances[i][to] += factor * @covariances[i][from] }
}
