// Steers a vehicle along a route of waypoints, by aiming at a point further along it.
//
// Make a Follower, and give each measurement to its `update`, which says how to drive until the
// next. Distances may be in any one unit. Speeds and turn rates are per second. Angles are in
// radians, and grow from the x axis toward the y axis.

pub module

import ./src/bias
import ./src/driver { Driver, Situation, is_full_braking, is_within, is_within_acceleration }
import ./src/geometry
import ./src/halt { Halt }
import ./src/itinerary { Itinerary, as_waypoints }
import ./src/learning { Learning, Outcome }
import ./src/plans { Plans }
import ./src/route
import ./src/settings { Settings }
import ./src/slow_legs
import ./src/tracker { Fix, Tracker }

pub type Point = geometry.Point
pub type Pose = geometry.Pose
pub type Waypoint = itinerary.Waypoint
pub type Wait = halt.Wait
pub type Limits = settings.Limits
pub type Tuning = settings.Tuning
pub type Bias = bias.Bias
pub type BadRoute = route.BadRoute
pub type BadSetting = settings.BadSetting

pub fn point(x: F64, y: F64) -> Point { geometry.point(x, y) }

pub type Status =
  | following
  // The vehicle is beyond the allowed distance. It carries on if it's brought back.
  | off_route
  // It came within the tolerance of the last waypoint. This is final, unless more are added.
  | arrived
  // It went by the last waypoint too far to the side, and can't turn on the spot. This is final
  // too.
  | missed_goal
  // It came within the tolerance of a station, whose wait isn't over.
  | waiting
  // It went by a station as it might miss a goal. This lasts until it's released, or is measured
  // within the tolerance, which begins the wait.
  | missed_station

pub fn Status.is_final(self) -> Bool { self is :arrived | :missed_goal }

// How to drive until the next update. Unless the status is `following`, that's to stop.
pub data Command {
  status: Status,
  speed: F64,
  turn_rate: F64,
  // The indexes of the waypoints that have been passed since the last update.
  passed: List<Int>,
  // The point on the route that the vehicle is steering toward.
  aim: Point?,
  // The index of the station, if the status is `waiting` or `missed_station`.
  station: Int? = none,
}

pub type BadMeasurement = position | heading | elapsed

pub BadMeasurement is Shown {
  fn text(self) -> Text {
    match self {
      :position => "a position must have coordinates from -1e12 to 1e12"
      :heading => "a heading must be from -1e12 to 1e12"
      :elapsed => "the elapsed time can't be negative"
    }
  }
}

pub type Follower {
  settings: Settings,
  itinerary: Itinerary,
  tracker: Tracker,
  // This is none until the vehicle has got to the tracker's station.
  halt: Halt? = none,
  plans: Plans,
  learning: Learning,
  driver: Driver = Driver.new(),
  // Where the vehicle was last measured since it got this route, whether or not that was believed.
  last_measured: Point? = none,
  // This is from the last command.
  status: Status = :following,
}
  claim if @status.is_final() {
    @passed_count() == @waypoint_count() and @tracker.station is none
  }
  claim @itinerary.is_plain() or @itinerary.waypoints.size == @waypoint_count()
  claim if @tracker.station is some(index) { @itinerary.wait(index) is not none }
  claim if @halt is not none { @tracker.station is not none }

  // Progress doesn't go beyond a station whose wait isn't over, and no later waypoint is reported.
  // This follows from the tracker's claim. The methods claim when a station stops being pending.
  claim every index in 0..@waypoint_count() {
    if @is_pending(index) {
      @progress() <= @tracker.route.marks[index] and @passed_count() <= index + 1
    }
  }

  claim 0.0 <= @driver.speed <= @limits().max_speed

// The vehicle should start at rest, near the route's first stretch.
pub fn Follower.new(waypoints: [Point], limits: Limits, tuning: Tuning = Tuning {}) -> Follower
    fails route.BadRoute | settings.BadSetting {
  claim never panics except [route.Leg.checked]
  claim if succeeds { result.has_waypoints(waypoints) and result.is_at_start() }
  claim if succeeds {
    result.itinerary.is_plain() and result.tracker.station is none
  }

  claim if succeeds {
    identical(result.limits(), limits) and result.driver.speed == 0.0
  }

  Follower.start(Settings.new(limits, tuning), waypoints, Itinerary.plain())
}

// This is `new` for waypoints that may have speed limits, or be stations.
pub fn Follower.from_waypoints(
  waypoints: [Waypoint],
  limits: Limits,
  tuning: Tuning = Tuning {},
) -> Follower fails route.BadRoute | settings.BadSetting {
  claim never panics except [route.Leg.checked]
  claim if succeeds { result.has_itinerary(waypoints) and result.is_at_start() }
  claim if succeeds {
    identical(result.limits(), limits) and result.driver.speed == 0.0
  }

  claim if succeeds { waypoints.all(waypoint => waypoint.is_valid()) }

  Follower.start(Settings.new(limits, tuning), positions_of(waypoints), Itinerary.new(waypoints))
}

fn Follower.start(checked: Settings, positions: [Point], take asked: Itinerary) -> Follower {
  proved require asked.is_plain() or asked.waypoints.size == positions.size

  path = asked.route(positions, checked.limits.tolerance)
  Follower {
    plans: Plans.new(path, checked),
    tracker: Tracker.new(path, asked.next_station(0)),
    itinerary: asked,
    learning: Learning.new(checked.limits),
    settings: checked,
  }
}

fn positions_of(waypoints: [Waypoint]) -> List<Point> {
  waypoints.map(waypoint => waypoint.position)
}

// Starts on another route, as after replanning. The vehicle keeps its speed, and what has been
// learned about it.
pub fn Follower.switch_route(edit self, waypoints: [Point]) fails BadRoute {
  claim never panics except [route.Leg.checked]
  claim fails == (waypoints.is_empty() or not waypoints.all(geometry.is_in_range))
  claim if fails { identical(self, old self) }
  claim if succeeds { @has_waypoints(waypoints) and @is_at_start() }
  claim if succeeds { @itinerary.is_plain() and @tracker.station is none }
  claim identical(@limits(), (old self).limits()) and @driver.speed == old @driver.speed

  @switch_to(waypoints, Itinerary.plain())
}

// This is `switch_route` for waypoints that may have speed limits, or be stations.
pub fn Follower.switch_to_waypoints(edit self, waypoints: [Waypoint]) fails BadRoute {
  claim never panics except [route.Leg.checked]
  claim fails == (waypoints.is_empty() or not waypoints.all(waypoint => waypoint.is_valid()))
  claim if fails { identical(self, old self) }
  claim if succeeds { @has_itinerary(waypoints) and @is_at_start() }
  claim identical(@limits(), (old self).limits()) and @driver.speed == old @driver.speed

  @switch_to(positions_of(waypoints), Itinerary.new(waypoints))
}

fn Follower.switch_to(edit self, positions: [Point], take asked: Itinerary) {
  proved require asked.is_plain() or asked.waypoints.size == positions.size

  path = asked.route(positions, @limits().tolerance)
  @plans = Plans.new(path, @settings)
  @tracker = Tracker.new(path, asked.next_station(0))
  @halt = none
  @itinerary = asked
  @last_measured = none
  @status = :following
  @learning.switch_route()
}

// Adds waypoints to the end of the route, numbered on from its last. Unless there are none, that
// reopens a trip that has ended. It takes about as long as a switch to the whole route.
pub fn Follower.add_points(edit self, added: [Point]) fails BadRoute {
  claim never panics except [route.Leg.checked]
  claim fails == not added.all(geometry.is_in_range)
  claim if fails refusal {
    names_one_of(refusal, as_waypoints(added), @waypoint_count())
  }

  claim if fails or added.is_empty() { identical(self, old self) }
  claim if succeeds and not added.is_empty() {
    @goes_on_from(old self, added.size) and every index, position in added {
      @has_new_waypoint((old self).waypoint_count() + index, Waypoint { position })
    }
  }

  // Plain points stay as cheap as they were.
  claim @itinerary.is_plain() == (old self).itinerary.is_plain()

  if added.is_empty() { return }
  if @itinerary.is_plain() {
    @extend(added, Itinerary.plain())
  } else {
    @add_waypoints(as_waypoints(added))
  }
}

// This is `add_points` for waypoints that may have speed limits, or be stations.
pub fn Follower.add_waypoints(edit self, added: [Waypoint]) fails BadRoute {
  claim never panics except [route.Leg.checked]
  claim fails == not added.all(waypoint => waypoint.is_valid())
  claim if fails refusal { names_one_of(refusal, added, @waypoint_count()) }
  claim if fails or added.is_empty() { identical(self, old self) }
  claim if succeeds and not added.is_empty() {
    @goes_on_from(old self, added.size) and every index, waypoint in added {
      @has_new_waypoint((old self).waypoint_count() + index, waypoint)
    }
  }

  if added.is_empty() { return }
  @extend(positions_of(added), @itinerary.extended(@tracker.route.waypoints, added))
}

// `asked` is for the old waypoints too.
fn Follower.extend(edit self, added: [Point], take asked: Itinerary) {
  proved require not added.is_empty()
  proved require asked.is_plain() or asked.waypoints.size == @waypoint_count() + added.size
  proved require every index in 0..@waypoint_count() { asked.wait(index) == @itinerary.wait(index) }

  path = @tracker.route.extended(added, @progress(), @limits().tolerance, asked.stations())
  added_station = asked.next_station(@waypoint_count())
  @plans = Plans.new(path, @settings)
  @tracker.extend(path, added_station)
  @itinerary = asked
  if @status.is_final() { @status = :following }
}

// Ends a wait, even a timed one, or a missed station. At other times it does nothing.
pub fn Follower.release(edit self) {
  spec before = old self

  claim never panics
  claim if before.halt is none { identical(self, before) }
  claim if before.halt is not none {
    identical(self, Follower {
      ..before,
      halt: none,
      tracker: before.tracker.with_station(before.station_after()),
    })
  }

  // It ends one wait, and skips no other station.
  claim every index in 0..@waypoint_count() {
    @is_pending(index)
      == (before.is_pending(index)
        and not (before.halt is not none and before.tracker.station == index))
  }

  if @halt is none { return }
  @halt = none
  @tracker.open_to(@itinerary.next_station(@tracker.end().waypoint + 1))
}

// How far along the route the vehicle has got.
pub fn Follower.progress(self) -> F64 { @tracker.progress }

pub fn Follower.route_length(self) -> F64 { @tracker.route.length() }

// Returns the point that's a distance along the route, or the nearer end if that's out of range.
pub fn Follower.point_at(self, along: F64) -> Point { @tracker.route.point_at(along) }

pub fn Follower.waypoint_count(self) -> Size { @tracker.route.marks.size }

// How many waypoints have been reported, which is also the index of the next one.
pub fn Follower.passed_count(self) -> Size { @tracker.passed_count }

pub fn Follower.limits(self) -> Limits { @settings.limits }

// What has been learned so far. Commands already make up for it.
pub fn Follower.bias(self) -> Bias { @learning.bias() }

// What the lookahead for the speed is multiplied by. Weaving takes this from 1 up to as much as 4,
// and cut corners down to 0.5.
pub fn Follower.lookahead_scale(self) -> F64 { @learning.lookahead_scale() }

// Takes a measurement, and the time since the last one. The next is expected after about as long.
pub fn Follower.update(edit self, pose: Pose, elapsed: Duration) -> Command fails BadMeasurement {
  spec before = old self
  spec is_under_way = not before.status.is_final()
  spec travel = before.tracker.travel_after(elapsed.float_seconds(), before.limits())
  spec jumps = before.last_measured is some(last)
    and geometry.distance(last, pose.position)
      > before.limits().allowed_distance + 2.0 * before.limits().max_speed * elapsed.float_seconds()

  // The route counts as ending at the next station whose wait isn't over, and a wait may end now.
  spec ends_wait = not jumps and before.halt is some(:waiting(:timed(left))) and left <= elapsed
  spec opened = if ends_wait {
    before.tracker.with_station(before.station_after())
  } else {
    before.tracker
  }

  claim never panics except [geometry.not_nan]

  // Only a bad measurement is refused, and that changes nothing.
  claim succeeds
    == (pose.position.x.abs() <= 1e12
      and pose.position.y.abs() <= 1e12
      and pose.heading.abs() <= 1e12
      and elapsed >= 0s)
  claim if fails { identical(self, before) }
  claim identical(@tracker.route, before.tracker.route) and identical(@limits(), before.limits())

  // Progress never goes backward, or further around than a route needs to meet itself.
  claim @progress() >= before.progress()
  claim @tracker.route.is_one_stretch(before.progress(), @progress())

  // It only gains what the vehicle could have driven since it was last on the route, and a cut
  // corner. It doesn't go beyond a waypoint that the vehicle has yet to come near.
  claim if succeeds {
    @progress() <= before.progress() + (travel + 5.0 * @limits().allowed_distance)
  }

  claim not before.tracker.skips_waypoint(pose.position, @progress(), @limits())
  claim if succeeds and result.status is :following | :waiting | :missed_station and not jumps {
    @tracker.has_just_seen(pose.position)
  }

  claim if succeeds and is_under_way and (result.status is :off_route or jumps) {
    identical(@tracker, opened.with_travel(travel))
  }

  // Once the trip has ended, the vehicle is only seen near its goal.
  claim if succeeds and not is_under_way {
    if not jumps and before.goal_distance(pose.position) <= @limits().allowed_distance {
      @tracker.has_just_seen(pose.position)
    } else {
      identical(@tracker, before.tracker.with_travel(travel))
    }
  }

  // A jump moves no progress, passes no waypoint, ends no trip and teaches nothing. Any measurement
  // that isn't refused is the one that the next is compared with.
  claim if succeeds and jumps {
    @progress() == before.progress()
      and result.passed.is_empty()
      and result.status.is_final() == before.status.is_final()
      and identical(@bias(), before.bias())
      and identical(@learning.current(), before.learning.current())
      and identical(@lookahead_scale(), before.lookahead_scale())
  }

  claim if succeeds {
    @last_measured is some(last) and identical(last, pose.position)
  }

  // A vehicle that's beside the stretch ahead is on the route, and progress keeps up with it
  // unless it jumps.
  claim if succeeds and is_under_way and opened.is_beside_reach(pose.position, travel, @limits()) {
    result.status is not :off_route
      and (jumps or opened.keeps_up(pose.position, @progress(), travel, @limits()))
  }

  // The waypoints that are reported are the next ones in order, and none is left out at the end.
  claim @passed_count() >= before.passed_count()
  claim if succeeds {
    result.passed == range_list(before.passed_count(), @passed_count())
  }

  claim if succeeds and result.status is :following | :waiting | :missed_station and not jumps {
    every i, mark in @tracker.route.marks {
      (i < @passed_count()) == (mark <= @progress() and i <= @tracker.end().waypoint)
    }
  }

  claim if succeeds and result.status.is_final() { @passed_count() == @waypoint_count() }

  // The vehicle only moves while it's near the route, and only as it's able to.
  claim if succeeds and result.status is :following | :waiting | :missed_station {
    opened.is_on_route(pose.position, travel, @limits())
  }

  claim if succeeds and result.status is not :following {
    result.speed == 0.0 and result.turn_rate == 0.0
  }

  claim if succeeds { is_within(@limits(), result.speed, result.turn_rate) }

  // Only a stop may be sudden.
  claim if succeeds { @driver.speed == result.speed }
  claim if succeeds and result.status is :following {
    is_within_acceleration(@limits(), before.driver.speed, result.speed, elapsed.float_seconds())
  }

  // The limit of the leg that the progress is on holds, unless the vehicle is braking all it can.
  claim if succeeds {
    @is_within_leg_limit(result.speed)
      or is_full_braking(@limits(), before.driver.speed, result.speed, elapsed.float_seconds())
  }

  // A trip ends once the progress is at the end and the vehicle is at the goal. Only a cart can
  // miss that, and either ending is final.
  claim if succeeds and is_under_way and result.status is not :off_route and not jumps {
    (result.status is :arrived)
      == (@tracker.station is none
        and @progress() == @route_length()
        and @is_at_goal(pose.position))
  }

  claim if succeeds and is_under_way and result.status is :missed_goal {
    @progress() == @route_length() and @limits().min_turn_radius > 0.0
  }

  // An update only ends a wait whose time is up, and skips no station.
  claim identical(@itinerary, before.itinerary)
  claim if succeeds {
    every index in 0..@waypoint_count() {
      @is_pending(index)
        == (before.is_pending(index) and not (ends_wait and before.tracker.station == index))
    }
  }

  // A wait goes on wherever the vehicle is, and all the time counts.
  claim if succeeds and not ends_wait and before.halt is some(:waiting(wait)) {
    @halt is some(:waiting(left)) and left == wait.less(elapsed)
  }

  // A wait begins, in full, exactly where the vehicle would have arrived. Only a cart can miss a
  // station, and that lasts until then. A jump begins neither.
  claim if succeeds and (ends_wait or before.halt is not some(:waiting(_))) {
    if result.status is not :off_route and not jumps and @is_at_station(pose.position) {
      @halt is some(:waiting(wait)) and @itinerary.wait(@tracker.end().waypoint) == wait
    } else if before.halt is some(:missed) {
      @halt is some(:missed)
    } else {
      @halt is none
        or (@halt is some(:missed)
          and not jumps
          and @progress() == @tracker.end().along
          and @limits().min_turn_radius > 0.0)
    }
  }

  // On the route, the vehicle hears of either, and which station it is.
  claim if succeeds and result.status is not :off_route {
    (result.status is :waiting) == (@halt is some(:waiting(_)))
      and (result.status is :missed_station) == (@halt is some(:missed))
  }

  claim if succeeds {
    result.station
      == if result.status is :waiting | :missed_station { @tracker.station } else { none }
  }

  claim if succeeds { @status == result.status }
  claim if not is_under_way { @status == before.status }

  if not geometry.is_in_range(pose.position) { fail :position }
  if not (pose.heading.abs() <= geometry.largest) { fail :heading }
  if elapsed < 0s { fail :elapsed }
  prove 0.0 <= elapsed.float_seconds()
  prove 0.0 < @limits().max_speed <= 1e12
  prove 2.0 * @limits().max_speed * elapsed.float_seconds() >= 0.0
  prove travel >= 0.0
  prove travel + 5.0 * @limits().allowed_distance >= 0.0
  prove @progress() <= @progress() + (travel + 5.0 * @limits().allowed_distance)
  seconds = elapsed.float_seconds()
  is_jump = @is_jump(pose.position, seconds)
  @last_measured = pose.position
  @driver.follow(seconds, @limits())
  @learning.follow(@driver.speed, seconds, @limits())
  if @status.is_final() {
    @tracker.watch_goal(pose.position, is_jump, seconds, @settings.limits)
    return @stop(@status, [], seconds)
  }

  @count_wait(elapsed, is_jump)
  fix = @tracker.locate(pose.position, is_jump, seconds, @settings.limits)
    else return @stop(:off_route, [], seconds)
  var passed = List<Int>()
  if not is_jump {
    passed = @tracker.pass_waypoints()
    if @ending(pose) is some(status) {
      if @tracker.station is none { return @stop(status, passed, seconds) }
      @halt_at_station(status)
    }
  }

  if @halt is some(reason) {
    status: Status = if reason is :missed { :missed_station } else { :waiting }
    return Command { ..@stop(status, passed, seconds), station: @tracker.station }
  }

  if is_jump { @learning.interrupt() } else { @learn(pose, fix, seconds) }
  @drive(pose, fix, passed, seconds)
}

// Counts time toward a timed wait. A jump's time counts, but it takes a later update to end it.
fn Follower.count_wait(edit self, elapsed: Duration, is_jump: Bool) {
  later = (@halt else return).after(elapsed)
  @halt = later
  if later.is_over() and not is_jump { @release() }
}

// Takes the status that the trip would have ended with, if the station were its goal.
fn Follower.halt_at_station(edit self, ending: Status) {
  proved require @tracker.station is not none

  if @halt is some(:waiting(_)) { return }
  wait = @itinerary.wait(@tracker.end().waypoint) else panic("a station has a wait")
  @halt = if ending is :arrived { Halt.waiting(wait) } else { Halt.missed }
}

// Whether a measurement is too far from the one before it to be believed until another agrees.
fn Follower.is_jump(self, position: Point, seconds: F64) -> Bool {
  last = @last_measured else return false
  limits = @settings.limits
  geometry.distance(last, position) > limits.allowed_distance + 2.0 * limits.max_speed * seconds
}

// Learns from how the last command turned out.
fn Follower.learn(edit self, pose: Pose, fix: Fix, seconds: F64) {
  outcome = Outcome {
    speed: @driver.speed,
    turn_rate: @driver.turn_rate,
    seconds,
    pose,
    along: fix.along,
  }

  @learning.observe(outcome, @tracker.route, @settings)
}

fn Follower.drive(
  edit self,
  pose: Pose,
  fix: Fix,
  take passed: List<Int>,
  seconds: F64,
) -> Command {
  proved require seconds >= 0.0 and 0.0 <= fix.along <= @tracker.end().along
  proved require not (fix.offset < 0.0)

  aim = @driver.drive(Situation {
    pose: @learning.slipped(pose),
    fix,
    seconds,
    settings: @settings,
    itinerary: @itinerary,
    tracker: @tracker,
    plans: @plans,
    learning: @learning,
  })

  @status = :following
  Command { status: :following, speed: @driver.speed, turn_rate: @driver.turn_rate, passed, aim }
}

fn Follower.stop(edit self, status: Status, take passed: List<Int>, seconds: F64) -> Command {
  proved require if status.is_final() {
    @passed_count() == @waypoint_count() and @tracker.station is none
  }

  @status = status
  @driver.stop(seconds, @limits())
  @learning.interrupt()
  Command { status, speed: 0.0, turn_rate: 0.0, passed, aim: none }
}

fn Follower.goal_distance(self, position: Point) -> F64 {
  geometry.distance(position, @tracker.end().position)
}

// Returns how the run to the goal or the next station has ended, if it has.
fn Follower.ending(self, pose: Pose) -> Status? {
  if @progress() < @tracker.end().along { return none }
  if @goal_distance(pose.position) <= @settings.limits.tolerance { return :arrived }

  // Circling back to the goal could take the vehicle off the route, or go on forever.
  forward = geometry.direction_of(@learning.slipped(pose).heading)
  is_behind = (@tracker.end().position - pose.position).dot(forward) <= 0.0
  if is_behind and @settings.limits.min_turn_radius > 0.0 { :missed_goal } else { none }
}

// These define terms for the claims above.

spec fn Follower.has_waypoints(self, waypoints: [Point]) -> Bool {
  identical(@tracker.route.waypoints[..], waypoints) and @waypoint_count() == waypoints.size
}

// It has just those waypoints, and each of their stations is still to be waited at.
spec fn Follower.has_itinerary(self, waypoints: [Waypoint]) -> Bool {
  identical(@itinerary.waypoints[..], waypoints)
    and @waypoint_count() == waypoints.size
    and every index, waypoint in waypoints {
      identical(@tracker.route.waypoints[index], waypoint.position)
        and @is_pending(index) == (waypoint.wait is not none)
    }
}

// The route has more waypoints, and the trip is open. The old waypoints, the way so far, any wait
// and the vehicle's speed are as they were.
spec fn Follower.goes_on_from(self, before: Follower, added_count: Int) -> Bool {
  @waypoint_count() == before.waypoint_count() + added_count
    and not @status.is_final()
    and @progress() == before.progress()
    and @passed_count() == before.passed_count()
    and @tracker.route.goes_on_from(before.tracker.route, @progress())
    and @tracker.has_seen_the_same_as(before.tracker)
    and @halt == before.halt
    and (before.tracker.station is none or @tracker.station == before.tracker.station)
    and identical(@limits(), before.limits())
    and identical(@driver, before.driver)
    and identical(@last_measured, before.last_measured)
    and every index, position in before.tracker.route.waypoints {
      identical(@tracker.route.waypoints[index], position)
        and identical(@itinerary.speed_limit(index), before.itinerary.speed_limit(index))
        and @itinerary.wait(index) == before.itinerary.wait(index)
        and @is_pending(index) == before.is_pending(index)
    }
}

// It has a waypoint at an index, which is still to be waited at if it's a station.
spec fn Follower.has_new_waypoint(self, index: Int, waypoint: Waypoint) -> Bool {
  0 <= index < @waypoint_count()
    and identical(@tracker.route.waypoints[index], waypoint.position)
    and identical(@itinerary.speed_limit(index), waypoint.speed_limit)
    and @itinerary.wait(index) == waypoint.wait
    and @is_pending(index) == (waypoint.wait is not none)
}

// Whether a refusal names a bad one of some waypoints, which are numbered from `first`.
spec fn names_one_of(refusal: BadRoute, waypoints: [Waypoint], first: Int) -> Bool {
  match refusal {
    :no_waypoints => false
    :bad_waypoint(index) | :bad_speed_limit(index) | :bad_wait(index) =>
      first <= index < first + waypoints.size and not waypoints[index - first].is_valid()
  }
}

// Whether a waypoint is a station whose wait isn't over.
pub spec fn Follower.is_pending(self, index: Int) -> Bool {
  @itinerary.wait(index) is not none and @tracker.station is some(next) and next <= index
}

pub spec fn Follower.has_goal(self, goal: Point) -> Bool {
  identical(@tracker.route.waypoints[@waypoint_count() - 1], goal)
}

pub spec fn Follower.has_arrived(self) -> Bool { @status is :arrived }

spec fn Follower.is_at_station(self, position: Point) -> Bool {
  @tracker.station is some(index)
    and @progress() == @tracker.route.marks[index]
    and geometry.distance(position, @tracker.route.waypoints[index]) <= @limits().tolerance
}

spec fn Follower.is_at_start(self) -> Bool {
  @progress() == 0.0
    and @passed_count() == 0
    and not @status.is_final()
    and @last_measured is none
    and @halt is none
}

spec fn Follower.station_after(self) -> Int? {
  @itinerary.next_station(@tracker.end().waypoint + 1)
}

spec fn Follower.is_at_goal(self, position: Point) -> Bool {
  waypoints = @tracker.route.waypoints
  geometry.distance(position, waypoints[waypoints.size - 1]) <= @limits().tolerance
}

spec fn Follower.is_within_leg_limit(self, speed: F64) -> Bool {
  slow_legs.allows(@itinerary, @tracker.route, @progress(), speed)
}
