// The rules for stations and additions, checked with measurements that no vehicle would give.
import pursuit { Follower, Limits, Pose, Status, Wait, Waypoint, point }
import ../src/helpers { mower, pose }
import ./trips { Cells, Spacing, grid_route, plain, positions }

type Tenths = Int where 0 <= it <= 4
type Stop = pass | stand(Tenths) | stand_until_released

fn Stop.wait(self) -> Wait? {
  match self {
    :pass => none
    :stand(tenths) => :timed(100ms * tenths)
    :stand_until_released => :until_released
  }
}

// Every place on a route this long is within reach, which the model knows nothing of.
const longest = 5.0

// A plain version of the rules, for a short route along the x axis and a vehicle that faces along
// it. It has the mower's top speed, allowed distance and tolerance.
data Model {
  route: List<Waypoint>,
  is_cart: Bool,
  progress: F64 = 0.0,
  heard: Int = 0,
  last_x: F64? = none,
  ending: Status? = none,
  finished: Set<Int> = Set(),
  waited: Duration? = none,
  has_missed: Bool = false,
}

fn Model.station(self) -> Int? {
  List
    .filled_by(@route.size, index => index)
    .find_where(index => @route[index].wait is not none and not @finished.has(index))
}

fn Model.release(edit self) {
  if @waited is none and not @has_missed { return }
  @finished.add(@station() else panic("it's at a station"))
  @waited = none
  @has_missed = false
}

// Adds waypoints, each some halves beyond the one before, and returns them.
fn Model.add(edit self, stops: [(Stop, Halves)]) -> List<Waypoint> {
  count = @route.size
  for (stop, halves) in stops {
    position = @route[@route.size - 1].position + point(F64(halves) / 2.0, 0.0)
    if position.x > longest { break }
    @route.push(Waypoint { position, wait: stop.wait() })
    @ending = none
  }

  @route[count..]
}

fn Model.update(edit self, x: F64, elapsed: Duration) -> Status {
  is_jump = @last_x is some(last) and (x - last).abs() > 1.0 + 2.0 * elapsed.float_seconds()
  @last_x = x
  if @ending is some(status) { return status }
  if @waited is some(so_far) and @station() is some(index) {
    @waited = so_far + elapsed
    if @route[index].wait is some(:timed(time)) and so_far + elapsed >= time and not is_jump {
      @release()
    }
  }

  last = @station() else (@route.size - 1)
  end = @route[last].position.x
  if x < -1.0 or x > end + 1.0 { return :off_route }
  if not is_jump {
    @progress = max(@progress, if x >= end - 0.1 { end } else { x })
    @heard = @route[..last + 1].count(waypoint => waypoint.position.x <= @progress)
    is_there = (x - end).abs() <= 0.1
    is_beyond = @is_cart and x > end
    if @station() is none {
      if is_there { @ending = :arrived } else if is_beyond { @ending = :missed_goal }
    } else if @waited is none {
      if is_there { @waited = 0s } else if is_beyond { @has_missed = true }
    }
  }

  if @waited is not none { return :waiting }
  if @has_missed { :missed_station } else { @ending else :following }
}

type Halves = Int where 0 <= it <= 2
type Stops = List<(Stop, Halves)> where 1 <= it.size <= 5
type Sixteenths = Int where -24 <= it <= 24

// Each place is given from a waypoint, so that many are at one.
type Event =
  | at(u8, Tenths)
  | near(u8, Sixteenths, Tenths)
  | stay(Tenths)
  | release
  | switch_route
  | add(List<(Stop, Halves)>)
  | add_with_a_bad_one(Stop)

test "wherever a vehicle is put, it hears what a plain version of the rules says" (
  stops: Stops,
  is_cart: Bool,
  events: List<Event>,
) {
  var route = List<Waypoint>(), next_x = 0.0
  for (stop, halves) in stops {
    route.push(Waypoint { position: point(next_x, 0.0), wait: stop.wait() })
    next_x += F64(halves) / 2.0
  }

  limits = Limits { ..mower, min_turn_radius: if is_cart { 0.3 } else { 0.0 } }
  var follower = Follower.from_waypoints(route, limits), model = Model { route, is_cart }
  for event in events {
    (x, tenths) = match event {
      :at(index, time) => (route[Int(index) % route.size].position.x, time)
      :near(index, by, time) => (route[Int(index) % route.size].position.x + F64(by) / 16.0, time)
      :stay(time) => (model.last_x else 0.0, time)
      :release => {
        follower.release()
        model.release()
        continue
      }
      :switch_route => {
        follower.switch_to_waypoints(route)
        model = Model { route, is_cart }
        continue
      }
      :add(more) => {
        added = model.add(more.first_items(2))
        if added.all(waypoint => waypoint.wait is none) {
          follower.add_points(positions(added))
        } else {
          follower.add_waypoints(added)
        }

        route = model.route
        expect follower.waypoint_count() == route.size
        expect follower.route_length() == route[route.size - 1].position.x
        continue
      }
      :add_with_a_bad_one(stop) => {
        added = [Waypoint { position: point(9.0, 0.0), wait: stop.wait() }, plain(2e12, 0.0)]
        expect follower.add_waypoints(added) fails :bad_waypoint(index) and index == route.size + 1
        continue
      }
    }

    heard = model.heard
    command = follower.update(pose(x, 0.0), 100ms * tenths)
    expect command.status == model.update(x, 100ms * tenths)
    expect follower.progress() == model.progress
    expect command.passed == List.filled_by(model.heard - heard, index => heard + index)
    expect command.station
      == if command.status is :waiting | :missed_station { model.station() } else { none }
  }
}

type Aside = Int where -30 <= it <= 30

test "until it gets to a station, a vehicle hears what it would on a route that ended there" (
  before: Cells,
  after: Cells,
  spacing: Spacing,
  places: List<(u8, Aside, Aside)>,
) {
  cut = grid_route(before, spacing)
  var route = (cut + grid_route(after, spacing)).map(position => Waypoint { position })
  route[cut.size - 1].wait = :until_released
  var follower = Follower.from_waypoints(route, mower), to_goal = Follower.new(cut, mower)
  for (index, x, y) in places {
    // This is off the grid, since rounding decides between two places that are equally near.
    aside = point(F64(x) + 0.0137, F64(y) + 0.0291) / 23.0
    position = route[Int(index) % route.size].position + aside
    command = follower.update(Pose { position, heading: 0.0 }, 1s)
    expected = to_goal.update(Pose { position, heading: 0.0 }, 1s)
    expect command.passed == expected.passed
      and follower.progress().is_near(to_goal.progress(), 1e-9)
    expect command.status == if expected.status is :arrived { :waiting } else { expected.status }
    if command.status is :waiting { return }
  }
}

test "a last leg that's as long as the tolerance is passed alike, to a station or to a goal" {
  cut = grid_route([(3, 3), (1, 2), (3, 1), (1, 1)], 1)
  var route = (cut + [point(0.0, 0.0)]).map(position => Waypoint { position })
  route[3].wait = :until_released
  var follower = each(Follower.from_waypoints(route, mower), Follower.new(cut, mower))
  for position in [cut[2] + point(0.044, 0.001), cut[0] + point(0.001, 0.001)] {
    _ = follower.update(Pose { position, heading: 0.0 }, 1s)
  }

  expect follower.passed_count() == 4
}
