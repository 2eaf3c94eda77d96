// A pretend vehicle with the faults of a real one, for the demo and the tests.
import pursuit { Command, Point, Pose, point }
import random

pub data Faults {
  // How far it turns by itself for each unit of distance.
  pull: F64 = 0.0,
  // The angle between where it points and where it goes.
  slip_angle: F64 = 0.0,
  // The share of its wheels' motion that moves it.
  grip: F64 = 1.0,
  // About how many seconds it takes to obey.
  lag: F64 = 0.0,
  // The standard deviation of each measured coordinate, and of the measured heading.
  noise: F64 = 0.0,
  // The velocity at which wind, a slope or a conveyor moves it, whatever it's told.
  current: Point = Point { x: 0.0, y: 0.0 },
}

pub type Vehicle {
  pub pose: Pose,
  pub faults: Faults,
  pub readonly speed: F64 = 0.0,
  turn_rate: F64 = 0.0,
  rng: random.Rng,
}

pub fn Vehicle.new(pose: Pose, faults: Faults) -> Vehicle {
  Vehicle { pose, faults, rng: random.new(1) }
}

pub fn Vehicle.measure(edit self) -> Pose {
  error = point(@rng.normal(), @rng.normal()) * @faults.noise
  Pose { position: @pose.position + error, heading: @pose.heading + @rng.normal() * @faults.noise }
}

pub fn Vehicle.drive(edit self, command: Command, time: Duration) {
  @drive_at(command.speed, command.turn_rate, time)
}

pub fn Vehicle.drive_at(edit self, speed: F64, turn_rate: F64, time: Duration) {
  step = time.float_seconds() / 5.0
  response = if @faults.lag > 0.0 { 1.0 - (-step / @faults.lag).exp() } else { 1.0 }
  for _ in 0..5 {
    @speed += response * (speed - @speed)
    @turn_rate += response * (turn_rate - @turn_rate)
    turn = (@turn_rate + @faults.pull * @speed) * @faults.grip * step
    direction = @pose.heading + turn / 2.0 + @faults.slip_angle
    @pose.position += point(direction.cos(), direction.sin()) * (@speed * @faults.grip * step)
    @pose.position += @faults.current * step
    @pose.heading += turn
  }
}
