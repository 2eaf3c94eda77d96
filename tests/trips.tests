// Drives a pretend vehicle with a follower, as a user of the package would.
import pursuit { Command, Follower, Limits, Point, Pose, Tuning, Waypoint, point }
import ../demo/vehicle { Faults, Vehicle }

// Where the vehicle really was, where it was measured, and what it was told there.
pub data Tick {
  pose: Pose,
  real_speed: F64,
  measured: Pose,
  command: Command,
  progress: F64,
  scale: F64,
}

pub data Trip {
  follower: Follower,
  vehicle: Vehicle,
  period: Duration,
  ticks: List<Tick> = [],
  // The speed that was asked for before the first tick.
  speed_before: F64 = 0.0,
}

// The vehicle starts on the first waypoint, facing along the x axis.
pub fn Trip.new(
  route: [Point],
  limits: Limits,
  faults: Faults = Faults {},
  period: Duration = 50ms,
  tuning: Tuning = Tuning {},
) -> Trip {
  vehicle = Vehicle.new(Pose { position: route[0], heading: 0.0 }, faults)
  Trip { follower: Follower.new(route, limits, tuning), vehicle, period }
}

pub fn Trip.from_waypoints(
  route: [Waypoint],
  limits: Limits,
  faults: Faults = Faults {},
  period: Duration = 50ms,
  tuning: Tuning = Tuning {},
) -> Trip {
  vehicle = Vehicle.new(Pose { position: route[0].position, heading: 0.0 }, faults)
  Trip { follower: Follower.from_waypoints(route, limits, tuning), vehicle, period }
}

pub fn plain(x: F64, y: F64) -> Waypoint { Waypoint { position: point(x, y) } }

pub fn slow(x: F64, y: F64, speed_limit: F64) -> Waypoint {
  Waypoint { position: point(x, y), speed_limit }
}

// With no time, the wait lasts until it's released.
pub fn station(x: F64, y: F64, time: Duration?) -> Waypoint {
  Waypoint {
    position: point(x, y),
    wait: if time is some(given) { :timed(given) } else { :until_released },
  }
}

pub fn positions(route: [Waypoint]) -> List<Point> { route.map(waypoint => waypoint.position) }

// Drives until the vehicle is told to stop, or the time is up.
pub fn Trip.run(edit self, time: Duration = 20m) {
  @run_measured(time, (vehicle, _) => vehicle.measure())
}

// This is `run` with the test's own sensor. `measure` takes the vehicle, which it may also disturb,
// and the seconds so far.
pub fn Trip.run_measured(edit self, time: Duration, measure: fn(edit Vehicle, F64) -> Pose) {
  for _ in 0..time.ms() / @period.ms() {
    seconds = @seconds()
    measured = measure(edit @vehicle, seconds)
    if @step(measured).status is not :following { return }
  }
}

pub fn Trip.seconds(self) -> F64 { (@period * @ticks.size).float_seconds() }

// Obeys every command, including those to wait, until there's another stop or the time is up.
pub fn Trip.run_round(edit self, time: Duration = 20m) {
  for _ in 0..time.ms() / @period.ms() {
    command = @step(@vehicle.measure())
    if command.status is :waiting {
      @vehicle.drive(command, @period)
    } else if command.status is not :following {
      return
    }
  }
}

// Updates, whatever the answers are, until something is so.
pub fn Trip.run_until(edit self, is_done: fn(Trip) -> Bool) {
  for _ in 0..(20m).ms() / @period.ms() {
    if is_done(self) { return }
    _ = @step(@vehicle.measure())
  }

  panic("it never got there")
}

// Returns the station that each `waiting` named.
pub fn Trip.waits(self) -> List<Int> {
  @ticks.filter(tick => tick.command.status is :waiting).filter_map(tick => tick.command.station)
}

// Makes one update, and drives until the next unless the answer is to stop.
pub fn Trip.step(edit self, measured: Pose) -> Command {
  command = @follower.update(measured, @period)
  @ticks.push(Tick {
    pose: @vehicle.pose,
    real_speed: @vehicle.speed,
    measured,
    command,
    progress: @follower.progress(),
    scale: @follower.lookahead_scale(),
  })

  if command.status is :following { @vehicle.drive(command, @period) }
  command
}

// Only the ticks on the new route are kept.
pub fn Trip.switch_route(edit self, route: [Point]) {
  @follower.switch_route(route)
  @speed_before = @last_command().speed
  @ticks.clear()
}

pub fn drive(
  route: [Point],
  limits: Limits,
  faults: Faults = Faults {},
  period: Duration = 50ms,
  tuning: Tuning = Tuning {},
) -> Trip {
  var trip = Trip.new(route, limits, faults, period, tuning)
  trip.run()
  trip
}

pub fn Trip.last_command(self) -> Command { @ticks[@ticks.size - 1].command }

// Whether it was told of each waypoint once and in order.
pub fn Trip.reported_all(self, route: [Point]) -> Bool {
  @ticks.flat_map(tick => tick.command.passed) == List.filled_by(route.size, index => index)
}

pub fn Trip.is_complete(self, route: [Point]) -> Bool {
  @last_command().status is :arrived and @reported_all(route)
}

// Whether it was complete within a time from the start, and ended at the last waypoint. It mustn't
// have been off the route, or been told to exceed its limits.
pub fn Trip.arrives(self, route: [Point], time: Duration = 20m) -> Bool {
  limits = @follower.limits()
  end = @ticks[@ticks.size - 1].measured.position
  @is_complete(route)
    and @period * @ticks.size <= time
    and (end - route[route.size - 1]).length() <= limits.tolerance
    and @ticks.all(tick => tick.command.status is not :off_route)
    and @keeps_to(limits)
}

// Whether it arrived, after it had stood at each station in turn for just as long as it should.
pub fn Trip.made_round(self, route: [Waypoint], limits: Limits) -> Bool {
  var expected = List<Int>()
  for index, waypoint in route {
    some(:timed(time)) = waypoint.wait else continue
    expected.grow_by(max(time.ms().ceil_div(@period.ms()), 1), index)
    first = @ticks.first_where(tick => tick.command.station == index) else return false
    if (first.measured.position - waypoint.position).length() > limits.tolerance { return false }
  }

  @waits() == expected and @is_complete(positions(route)) and @keeps_to(limits)
}

pub fn Trip.furthest_from(self, route: [Point]) -> F64 {
  @ticks.map(tick => distance_from(route, tick.pose.position)).max() else panic("it has set off")
}

pub fn Trip.stays_within(self, route: [Point], limits: Limits) -> Bool {
  @furthest_from(route) <= limits.allowed_distance
}

// Whether the vehicle really came near each waypoint, in order. A skipped loop would fail this,
// whatever the follower reported.
pub fn Trip.visits_in_order(self, route: [Point], within: F64) -> Bool {
  var next = 0
  for tick in @ticks {
    while next < route.size and (tick.pose.position - route[next]).length() <= within { next += 1 }
  }

  next == route.size
}

// Whether each command to drive kept to the speed, turning and acceleration limits.
pub fn Trip.keeps_to(self, limits: Limits) -> Bool {
  change = limits.max_acceleration * @period.float_seconds() * (1.0 + 1e-9)
  var speed = @speed_before
  for tick in @ticks {
    command = tick.command
    if command.status is :waiting | :arrived | :missed_goal { speed = 0.0 }
    if command.status is not :following { continue }
    if not (0.0 <= command.speed <= limits.max_speed and (command.speed - speed).abs() <= change) {
      return false
    }

    if not (command.turn_rate.abs() <= limits.max_turn_rate) { return false }
    speed = command.speed
  }

  true
}

// Whether a speed was within the limit of each leg that the vehicle was on. This goes by the
// waypoints that it heard of, and so includes a leg that it crossed between two updates.
pub fn Trip.keeps_to_legs(self, route: [Waypoint], speed_of: fn(Int) -> F64) -> Bool {
  var leg = 0
  for index, tick in @ticks {
    for passed in tick.command.passed {
      leg = passed
      if index > 0 and is_over(route, leg, speed_of(index - 1)) { return false }
    }

    if is_over(route, leg, speed_of(index)) { return false }
  }

  true
}

fn is_over(route: [Waypoint], leg: Int, speed: F64) -> Bool {
  leg < route.size - 1 and route[leg].speed_limit is some(limit) and speed > limit
}

// Whether each waypoint after the start was reported with the vehicle measured this near to it,
// give or take the step that it had just made.
pub fn Trip.reports_within(self, route: [Point], within: F64) -> Bool {
  for i in 1..@ticks.size {
    here = @ticks[i].measured.position
    step = (here - @ticks[i - 1].measured.position).length()
    if @ticks[i].command.passed.any(index => (route[index] - here).length() > within + step) {
      return false
    }
  }

  true
}

// Returns the largest value of a measure, over the ticks whose progress is in a range.
pub fn Trip.most(self, from: F64, to: F64, measure: fn(Tick) -> F64) -> F64 {
  @ticks.filter(tick => from <= tick.progress <= to).map(measure).max()
    else panic("it never got there")
}

// This looks at every segment, and uses none of the package's geometry.
pub fn distance_from(route: [Point], position: Point) -> F64 {
  var least = (position - route[0]).length()
  for i in 1..route.size {
    segment = route[i] - route[i - 1]
    if segment.length() == 0.0 { continue }
    share = ((position - route[i - 1]).dot(segment) / segment.length_squared()).clamp(0.0, 1.0)
    least = min(least, (position - route[i - 1].mix(route[i], share)).length())
  }

  least
}

// A small grid makes routes that cross, overlap and repeat points.
pub type Cell = Int where 0 <= it <= 4
pub type Cells = List<(Cell, Cell)> where 1 <= it.size <= 10
pub type Spacing = Int where 1 <= it <= 40

pub fn grid_route(cells: Cells, spacing: Spacing) -> List<Point> {
  cells.map(((x, y)) => point(F64(x), F64(y)) * (F64(spacing) / 20.0))
}
