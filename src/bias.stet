// Learns how a vehicle's motion differs from what it's told, by comparing the two over short
// drives. It doesn't look at the route, so being far from the route can't be mistaken for a bias.
import math { pi }
import ./geometry { Point, Pose, direction_of, heading_of, turn_between }

pub data Bias {
  // How far the vehicle turns by itself for each unit of distance, as it does with uneven wheels or
  // steering that's off center.
  pull: F64 = 0.0,
  // The turn from its measured heading to the way that it really moves, as on a side slope or with
  // a compass that's mounted askew.
  slip_angle: F64 = 0.0,
}

// How much of the estimate one straight drive replaces.
const learning_share = 0.2

// A vehicle that moves further sideways than forward is being pushed, and isn't slipping.
const widest_slip = pi / 4.0

// Likewise, one whose turn is out by more than this over one drive was jammed or spun.
const widest_extra_turn = pi / 2.0

// One step is too short to tell a bias from noise, so steps are added up into a drive.
data Drive {
  start: Point,
  heading: F64,
  asked_distance: F64 = 0.0,
  asked_turn: F64 = 0.0,
  turned: F64 = 0.0,
  // Where the asked speeds and the measured headings would have led, from the start.
  expected: Point = Point { x: 0.0, y: 0.0 },
  drift: Point = Point { x: 0.0, y: 0.0 },
}

fn Drive.new(pose: Pose) -> Drive { Drive { start: pose.position, heading: pose.heading } }

pub type BiasLearner { pub readonly bias: Bias = Bias {}, drive: Drive? = none }

pub fn BiasLearner.new() -> BiasLearner { BiasLearner {} }

// Takes the pose that the vehicle reached after it was asked to go a distance and make a turn.
// `drift` is how far a current carried it meanwhile.
pub fn BiasLearner.observe(
  edit self,
  pose: Pose,
  distance: F64,
  turn: F64,
  drift: Point,
  drive_length: F64,
) {
  var drive = @drive else {
    @drive = Drive.new(pose)
    return
  }

  turned = turn_between(drive.heading, pose.heading)
  drive.expected += direction_of(drive.heading + turned / 2.0) * distance
  drive.drift += drift
  drive.heading = pose.heading
  drive.turned += turned
  drive.asked_distance += distance
  drive.asked_turn += turn
  if drive.asked_distance >= drive_length {
    @learn(drive, pose.position - drive.start - drive.drift)
    drive = Drive.new(pose)
  }

  @drive = drive
}

// Forgets the drive so far, since a stopped vehicle may be moved by hand.
pub fn BiasLearner.interrupt(edit self) { @drive = none }

fn BiasLearner.learn(edit self, drive: Drive, moved: Point) {
  // A vehicle that's stuck or shoved says nothing about its steering.
  slip_angle = turn_between(heading_of(drive.expected), heading_of(moved))
  covered = moved.length() / drive.asked_distance
  extra_turn = drive.turned - drive.asked_turn
  if not (0.3 <= covered <= 2.0 and slip_angle.abs() <= widest_slip) { return }
  if extra_turn.abs() > widest_extra_turn { return }

  // In a turn, lag and skidding look like a bias, so the straighter a drive is the more it counts.
  share = learning_share / (1.0 + (drive.turned / 0.2).powi(2))
  pull = extra_turn / drive.asked_distance
  @bias.pull += share * (pull - @bias.pull)
  @bias.slip_angle += share * (slip_angle - @bias.slip_angle)
}
