// Steers a vehicle along a route of waypoints, by aiming at a point further along it.
//
// Make a Follower, and give each measurement to its `update`, which says how to drive until the
// next. Distances may be in any one unit. Speeds and turn rates are per second. Angles are in
// radians, and grow from the x axis toward the y axis.

pub module

part src/claims/follower, src/claims/update

import ./src/bias
import ./src/driver { Driver, Situation, is_full_braking, is_within, is_within_acceleration }
import ./src/geometry
import ./src/halt { Halt }
import ./src/itinerary { Itinerary, as_waypoints }
import ./src/learning { Learning, Outcome }
import ./src/plans { Plans }
import ./src/route
import ./src/settings { Settings }
import ./src/slow_legs
import ./src/tracker { Fix, Tracker }

pub type Point = geometry.Point
pub type Pose = geometry.Pose
pub type Waypoint = itinerary.Waypoint
pub type Wait = halt.Wait
pub type Limits = settings.Limits
pub type Tuning = settings.Tuning
pub type Bias = bias.Bias
pub type BadRoute = route.BadRoute
pub type BadSetting = settings.BadSetting

pub fn point(x: F64, y: F64) -> Point { geometry.point(x, y) }

pub type Status =
  | following
  // The vehicle is beyond the allowed distance. It carries on if it's brought back.
  | off_route
  // It came within the tolerance of the last waypoint. This is final, unless more are added.
  | arrived
  // It went by the last waypoint too far to the side, and can't turn on the spot. This is final
  // too.
  | missed_goal
  // It came within the tolerance of a station, whose wait isn't over.
  | waiting
  // It went by a station as it might miss a goal. This lasts until it's released, or is measured
  // within the tolerance, which begins the wait.
  | missed_station

pub fn Status.is_final(self) -> Bool { self is :arrived | :missed_goal }

// How to drive until the next update. Unless the status is `following`, that's to stop.
pub data Command {
  status: Status,
  speed: F64,
  turn_rate: F64,
  // The indexes of the waypoints that have been passed since the last update.
  passed: List<Int>,
  // The point on the route that the vehicle is steering toward.
  aim: Point?,
  // The index of the station, if the status is `waiting` or `missed_station`.
  station: Int? = none,
}

pub type BadMeasurement = position | heading | elapsed

pub BadMeasurement is Shown {
  fn text(self) -> Text {
    match self {
      :position => "a position must have coordinates from -1e12 to 1e12"
      :heading => "a heading must be from -1e12 to 1e12"
      :elapsed => "the elapsed time can't be negative"
    }
  }
}

pub type Follower {
  settings: Settings,
  itinerary: Itinerary,
  tracker: Tracker,
  // This is none until the vehicle has got to the tracker's station.
  halt: Halt? = none,
  plans: Plans,
  learning: Learning,
  driver: Driver = Driver.new(),
  // Where the vehicle was last measured since it got this route, whether or not that was believed.
  last_measured: Point? = none,
  // This is from the last command.
  status: Status = :following,
}
  claim if @status.is_final() {
    @passed_count() == @waypoint_count() and @tracker.station is none
  }
  claim @itinerary.is_plain() or @itinerary.waypoints.size == @waypoint_count()
  claim if @tracker.station is some(index) { @itinerary.wait(index) is not none }
  claim if @halt is not none { @tracker.station is not none }

  // Progress doesn't go beyond a station whose wait isn't over, and no later waypoint is reported.
  // This follows from the tracker's claim. The methods claim when a station stops being pending.
  claim every index in 0..@waypoint_count() {
    if @is_pending(index) {
      @progress() <= @tracker.route.marks[index] and @passed_count() <= index + 1
    }
  }

  claim 0.0 <= @driver.speed <= @limits().max_speed

// The vehicle should start at rest, near the route's first stretch.
pub fn Follower.new(waypoints: [Point], limits: Limits, tuning: Tuning = Tuning {}) -> Follower
    fails route.BadRoute | settings.BadSetting {
  claim never panics except [route.Leg.checked]
  claim if succeeds { result.has_waypoints(waypoints) and result.is_at_start() }
  claim if succeeds {
    result.itinerary.is_plain() and result.tracker.station is none
  }

  claim if succeeds {
    identical(result.limits(), limits) and result.driver.speed == 0.0
  }

  Follower.start(Settings.new(limits, tuning), waypoints, Itinerary.plain())
}

// This is `new` for waypoints that may have speed limits, or be stations.
pub fn Follower.from_waypoints(
  waypoints: [Waypoint],
  limits: Limits,
  tuning: Tuning = Tuning {},
) -> Follower fails route.BadRoute | settings.BadSetting {
  claim never panics except [route.Leg.checked]
  claim if succeeds { result.has_itinerary(waypoints) and result.is_at_start() }
  claim if succeeds {
    identical(result.limits(), limits) and result.driver.speed == 0.0
  }

  claim if succeeds { waypoints.all(waypoint => waypoint.is_valid()) }

  Follower.start(Settings.new(limits, tuning), positions_of(waypoints), Itinerary.new(waypoints))
}

fn Follower.start(checked: Settings, positions: [Point], take asked: Itinerary) -> Follower {
  proved require asked.is_plain() or asked.waypoints.size == positions.size

  path = asked.route(positions, checked.limits.tolerance)
  Follower {
    plans: Plans.new(path, checked),
    tracker: Tracker.new(path, asked.next_station(0)),
    itinerary: asked,
    learning: Learning.new(checked.limits),
    settings: checked,
  }
}

fn positions_of(waypoints: [Waypoint]) -> List<Point> {
  waypoints.map(waypoint => waypoint.position)
}

// Starts on another route, as after replanning. The vehicle keeps its speed, and what has been
// learned about it.
pub fn Follower.switch_route(edit self, waypoints: [Point]) fails BadRoute {
  claim never panics except [route.Leg.checked]
  claim fails == (waypoints.is_empty() or not waypoints.all(geometry.is_in_range))
  claim if fails { identical(self, old self) }
  claim if succeeds { @has_waypoints(waypoints) and @is_at_start() }
  claim if succeeds { @itinerary.is_plain() and @tracker.station is none }
  claim identical(@limits(), (old self).limits()) and @driver.speed == old @driver.speed

  @switch_to(waypoints, Itinerary.plain())
}

// This is `switch_route` for waypoints that may have speed limits, or be stations.
pub fn Follower.switch_to_waypoints(edit self, waypoints: [Waypoint]) fails BadRoute {
  claim never panics except [route.Leg.checked]
  claim fails == (waypoints.is_empty() or not waypoints.all(waypoint => waypoint.is_valid()))
  claim if fails { identical(self, old self) }
  claim if succeeds { @has_itinerary(waypoints) and @is_at_start() }
  claim identical(@limits(), (old self).limits()) and @driver.speed == old @driver.speed

  @switch_to(positions_of(waypoints), Itinerary.new(waypoints))
}

fn Follower.switch_to(edit self, positions: [Point], take asked: Itinerary) {
  proved require asked.is_plain() or asked.waypoints.size == positions.size

  path = asked.route(positions, @limits().tolerance)
  @plans = Plans.new(path, @settings)
  @tracker = Tracker.new(path, asked.next_station(0))
  @halt = none
  @itinerary = asked
  @last_measured = none
  @status = :following
  @learning.switch_route()
}

// Adds waypoints to the end of the route, numbered on from its last. Unless there are none, that
// reopens a trip that has ended. It takes about as long as a switch to the whole route.
pub fn Follower.add_points(edit self, added: [Point]) fails BadRoute {
  claim never panics except [route.Leg.checked]
  claim fails == not added.all(geometry.is_in_range)
  claim if fails refusal {
    names_one_of(refusal, as_waypoints(added), @waypoint_count())
  }

  claim if fails or added.is_empty() { identical(self, old self) }
  claim if succeeds and not added.is_empty() {
    @goes_on_from(old self, added.size) and every index, position in added {
      @has_new_waypoint((old self).waypoint_count() + index, Waypoint { position })
    }
  }

  // Plain points stay as cheap as they were.
  claim @itinerary.is_plain() == (old self).itinerary.is_plain()

  if added.is_empty() { return }
  if @itinerary.is_plain() {
    @extend(added, Itinerary.plain())
  } else {
    @add_waypoints(as_waypoints(added))
  }
}

// This is `add_points` for waypoints that may have speed limits, or be stations.
pub fn Follower.add_waypoints(edit self, added: [Waypoint]) fails BadRoute {
  claim never panics except [route.Leg.checked]
  claim fails == not added.all(waypoint => waypoint.is_valid())
  claim if fails refusal { names_one_of(refusal, added, @waypoint_count()) }
  claim if fails or added.is_empty() { identical(self, old self) }
  claim if succeeds and not added.is_empty() {
    @goes_on_from(old self, added.size) and every index, waypoint in added {
      @has_new_waypoint((old self).waypoint_count() + index, waypoint)
    }
  }

  if added.is_empty() { return }
  @extend(positions_of(added), @itinerary.extended(@tracker.route.waypoints, added))
}

// `asked` is for the old waypoints too.
fn Follower.extend(edit self, added: [Point], take asked: Itinerary) {
  proved require not added.is_empty()
  proved require asked.is_plain() or asked.waypoints.size == @waypoint_count() + added.size
  proved require every index in 0..@waypoint_count() { asked.wait(index) == @itinerary.wait(index) }

  path = @tracker.route.extended(added, @progress(), @limits().tolerance, asked.stations())
  added_station = asked.next_station(@waypoint_count())
  @plans = Plans.new(path, @settings)
  @tracker.extend(path, added_station)
  @itinerary = asked
  if @status.is_final() { @status = :following }
}

// Ends a wait, even a timed one, or a missed station. At other times it does nothing.
pub fn Follower.release(edit self) {
  spec before = old self

  claim never panics
  claim if before.halt is none { identical(self, before) }
  claim if before.halt is not none {
    identical(self, Follower {
      ..before,
      halt: none,
      tracker: before.tracker.with_station(before.station_after()),
    })
  }

  // It ends one wait, and skips no other station.
  claim every index in 0..@waypoint_count() {
    @is_pending(index)
      == (before.is_pending(index)
        and not (before.halt is not none and before.tracker.station == index))
  }

  if @halt is none { return }
  @halt = none
  @tracker.open_to(@itinerary.next_station(@tracker.end().waypoint + 1))
}

// How far along the route the vehicle has got.
pub fn Follower.progress(self) -> F64 { @tracker.progress }

pub fn Follower.route_length(self) -> F64 { @tracker.route.length() }

// Returns the point that's a distance along the route, or the nearer end if that's out of range.
pub fn Follower.point_at(self, along: F64) -> Point { @tracker.route.point_at(along) }

pub fn Follower.waypoint_count(self) -> Size { @tracker.route.marks.size }

// How many waypoints have been reported, which is also the index of the next one.
pub fn Follower.passed_count(self) -> Size { @tracker.passed_count }

pub fn Follower.limits(self) -> Limits { @settings.limits }

// What has been learned so far. Commands already make up for it.
pub fn Follower.bias(self) -> Bias { @learning.bias() }

// What the lookahead for the speed is multiplied by. Weaving takes this from 1 up to as much as 4,
// and cut corners down to 0.5.
pub fn Follower.lookahead_scale(self) -> F64 { @learning.lookahead_scale() }

// Takes a measurement, and the time since the last one. The next is expected after about as long.
pub fn Follower.update(edit self, pose: Pose, elapsed: Duration) -> Command fails BadMeasurement {
  // src/claims/update.stet spells out each rule that's named here.
  spec before = old self
  spec given = Update { before, position: pose.position, elapsed }

  claim never panics except [geometry.not_nan]

  // Only a bad measurement is refused, and that changes nothing. Nothing changes the route.
  claim succeeds == is_valid_measurement(pose, elapsed)
  claim if fails { identical(self, before) }
  claim identical(@tracker.route, before.tracker.route) and identical(@limits(), before.limits())
  claim identical(@itinerary, before.itinerary)

  // Progress
  claim @keeps_to_its_branch(given)
  claim if succeeds { @stays_within_reach(given) }
  claim if succeeds { @keeps_up(given, result) }
  claim if succeeds { @notes_a_sighting(given, result) }
  claim if succeeds { @waits_while_unseen(given, result) }
  claim if succeeds { @watches_the_goal(given) }

  // Jumps
  claim if succeeds { @ignores_a_jump(given, result) }
  claim if succeeds { @remembers_measurement(given) }

  // Waypoints and the end
  claim @passed_count() >= before.passed_count()
  claim if succeeds { @reports_in_order(given, result) }
  claim if succeeds { @reports_on_time(given, result) }
  claim if succeeds { @arrives_at_goal(given, result) }
  claim if succeeds { @misses_only_as_a_cart(given, result) }
  claim if before.status.is_final() { @status == before.status }

  // Stations
  claim if succeeds { @skips_no_station(given) }
  claim if succeeds { @counts_the_wait(given) }
  claim if succeeds { @halts_at_station(given, result) }
  claim if succeeds { @tells_of_halt(result) }
  claim if succeeds { @names_the_station(result) }

  // Commands
  claim if succeeds { @stops_off_route(given, result) }
  claim if succeeds { @keeps_to_limits(given, result) }
  claim if succeeds { @keeps_to_slow_leg(given, result) }
  claim if succeeds { @status == result.status and @driver.speed == result.speed }

  if not geometry.is_in_range(pose.position) { fail :position }
  if not (pose.heading.abs() <= geometry.largest) { fail :heading }
  if elapsed < 0s { fail :elapsed }
  proof reach_is_not_negative(given)
  seconds = elapsed.float_seconds()
  is_jump = @is_jump(pose.position, seconds)
  prove is_jump == given.jumps()
  @last_measured = pose.position
  @driver.follow(seconds, @limits())
  @learning.follow(@driver.speed, seconds, @limits())
  if @status.is_final() {
    @tracker.watch_goal(pose.position, is_jump, seconds, @settings.limits)
    return @stop(@status, [], seconds)
  }

  @count_wait(elapsed, is_jump)

  // From here on, the proof can forget how the wait was counted.
  prove identical(@tracker, given.opened()) and @counts_the_wait(given)
  prove if given.ends_wait() { @halt is none }
  prove identical(@tracker.travel_after(seconds, @limits()), given.travel())

  fix = @tracker.locate(pose.position, is_jump, seconds, @settings.limits)
    else return @stop(:off_route, [], seconds)
  var passed = List<Int>()
  if not is_jump {
    passed = @tracker.pass_waypoints()
    if @ending(pose) is some(status) {
      if @tracker.station is none { return @stop(status, passed, seconds) }
      @halt_at_station(status)
    }
  }

  if @halt is some(reason) {
    status: Status = if reason is :missed { :missed_station } else { :waiting }
    return Command { ..@stop(status, passed, seconds), station: @tracker.station }
  }

  if is_jump { @learning.interrupt() } else { @learn(pose, fix, seconds) }
  @drive(pose, fix, passed, seconds)
}

// Counts time toward a timed wait. A jump's time counts, but it takes a later update to end it.
fn Follower.count_wait(edit self, elapsed: Duration, is_jump: Bool) {
  later = (@halt else return).after(elapsed)
  @halt = later
  if later.is_over() and not is_jump { @release() }
}

// Takes the status that the trip would have ended with, if the station were its goal.
fn Follower.halt_at_station(edit self, ending: Status) {
  proved require @tracker.station is not none

  if @halt is some(:waiting(_)) { return }
  wait = @itinerary.wait(@tracker.end().waypoint) else panic("a station has a wait")
  @halt = if ending is :arrived { Halt.waiting(wait) } else { Halt.missed }
}

// Whether a measurement is too far from the one before it to be believed until another agrees.
fn Follower.is_jump(self, position: Point, seconds: F64) -> Bool {
  last = @last_measured else return false
  limits = @settings.limits
  geometry.distance(last, position) > limits.allowed_distance + 2.0 * limits.max_speed * seconds
}

// Learns from how the last command turned out.
fn Follower.learn(edit self, pose: Pose, fix: Fix, seconds: F64) {
  outcome = Outcome {
    speed: @driver.speed,
    turn_rate: @driver.turn_rate,
    seconds,
    pose,
    along: fix.along,
  }

  @learning.observe(outcome, @tracker.route, @settings)
}

fn Follower.drive(
  edit self,
  pose: Pose,
  fix: Fix,
  take passed: List<Int>,
  seconds: F64,
) -> Command {
  proved require seconds >= 0.0 and 0.0 <= fix.along <= @tracker.end().along
  proved require not (fix.offset < 0.0)

  aim = @driver.drive(Situation {
    pose: @learning.slipped(pose),
    fix,
    seconds,
    settings: @settings,
    itinerary: @itinerary,
    tracker: @tracker,
    plans: @plans,
    learning: @learning,
  })

  @status = :following
  Command { status: :following, speed: @driver.speed, turn_rate: @driver.turn_rate, passed, aim }
}

fn Follower.stop(edit self, status: Status, take passed: List<Int>, seconds: F64) -> Command {
  proved require if status.is_final() {
    @passed_count() == @waypoint_count() and @tracker.station is none
  }

  @status = status
  @driver.stop(seconds, @limits())
  @learning.interrupt()
  Command { status, speed: 0.0, turn_rate: 0.0, passed, aim: none }
}

fn Follower.goal_distance(self, position: Point) -> F64 {
  geometry.distance(position, @tracker.end().position)
}

// Returns how the run to the goal or the next station has ended, if it has.
fn Follower.ending(self, pose: Pose) -> Status? {
  claim (result is some(:arrived))
    == if @tracker.station is none {
      @progress() == @route_length() and @is_at_goal(pose.position)
    } else {
      @is_at_station(pose.position)
    }

  if @progress() < @tracker.end().along { return none }
  if @goal_distance(pose.position) <= @settings.limits.tolerance { return :arrived }

  // Circling back to the goal could take the vehicle off the route, or go on forever.
  forward = geometry.direction_of(@learning.slipped(pose).heading)
  is_behind = (@tracker.end().position - pose.position).dot(forward) <= 0.0
  if is_behind and @settings.limits.min_turn_radius > 0.0 { :missed_goal } else { none }
}
