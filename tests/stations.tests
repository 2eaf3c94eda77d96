// A vehicle stands at a station until its wait is over.
import math { tau }
import pursuit { BadRoute, Command, Follower, Limits, Point, Status, Waypoint, point }
import ../demo/vehicle { Faults }
import ../src/helpers { cart, character, cramped_cart, mower, points, pose, worn }
import ./dials {
  Build, Dial, Flow, Knobs, Shares, by_ratio, evenly, flowing, limited, lowest_limit,
  room_for_current, toward,
}
import ./rounds { Jitter, Waits, cart_round, jittered, with_stations }
import ./trips { Cells, Spacing, Trip, drive, grid_route, plain, positions, slow, station }

const bay: List<Waypoint> = [plain(0.0, 0.0), station(2.0, 0.0, none), plain(10.0, 0.0)]

fn Follower.see(edit self, x: F64, elapsed: Duration = 50ms) -> Command {
  @update(pose(x, 0.0), elapsed)
}

// Returns the status, the progress and the waypoints that were passed.
fn Follower.answer(edit self, x: F64, elapsed: Duration = 50ms) -> (Status, F64, List<Int>) {
  command = @see(x, elapsed)
  (command.status, @progress(), command.passed)
}

test "a mower stands at a station for its time, and then sets off gently" {
  route = [plain(0.0, 0.0), station(10.0, 0.0, 2s), plain(20.0, 0.0)]
  var trip = Trip.from_waypoints(route, mower)
  trip.run_round(26s)
  expect trip.is_complete(positions(route)) and trip.waits() == List.filled(40, 1)
  first = trip.ticks.find_where(tick => tick.command.status is :waiting) else panic("it waited")
  for tick in trip.ticks[first..first + 40] {
    expect tick.command.status == :waiting
      and tick.command.speed == 0.0
      and tick.command.turn_rate == 0.0
    expect (tick.pose.position - route[1].position).length() <= 0.1
  }

  next = trip.ticks[first + 40].command
  expect next.status == :following and 0.0 < next.speed <= 0.05 and next.station is none
}

test "a mower whose lag is stated comes to rest at a station" {
  route = [plain(0.0, 0.0), station(10.0, 0.0, 10s), plain(20.0, 0.0)]
  var trip = Trip.from_waypoints(route, Limits { ..mower, lag: 1.0 }, Faults { lag: 1.0 })
  trip.run_round()
  last = trip.ticks.find_last_where(tick => tick.command.status is :waiting) else panic("it waited")
  expect (trip.ticks[last + 1].pose.position - route[1].position).length() <= 0.1
  expect trip.is_complete(positions(route))
}

test "a station with no time to wait keeps a character from cutting its corner" {
  route = [plain(0.0, 0.0), station(10.0, 0.0, 0s), plain(10.0, 10.0)]
  var trip = Trip.from_waypoints(route, character)
  trip.run(7s)
  expect trip.waits() == [1] and (trip.vehicle.pose.position - route[1].position).length() <= 0.05
  trip.run_round(7s - 50ms * trip.ticks.size)
  expect trip.is_complete(positions(route)) and trip.waits() == [1]
}

test "the route ends at a station until it's released" {
  var follower = Follower.from_waypoints(bay, mower)
  expect follower.answer(0.0) == (:following, 0.0, [0])
  follower.release()
  expect follower.answer(0.5) == (:following, 0.5, [])
  expect follower.answer(2.0) == (:following, 0.5, [])
  expect follower.answer(2.0) == (:waiting, 2.0, [1])
  expect follower.answer(2.8, 1h) == (:waiting, 2.0, [])
  expect follower.answer(3.5) == (:off_route, 2.0, [])
  follower.release()
  expect follower.answer(3.5) == (:following, 3.5, [])
}

test "a first measurement can't be beyond a station" {
  var follower = Follower.from_waypoints(bay, mower)
  expect follower.answer(5.0) == (:off_route, 0.0, [])
}

test "a mower that starts just beyond a station drives back to it" {
  var trip = Trip.from_waypoints(bay, mower)
  trip.vehicle.pose.position = point(2.5, 0.0)
  trip.run()
  expect trip.waits() == [1] and (trip.vehicle.pose.position - bay[1].position).length() <= 0.1
  trip.follower.release()
  trip.run()
  expect trip.is_complete(positions(bay))
}

test "stations are waited at in turn, even at the ends of the route or in one place" {
  route = List.filled_by(5, index => station([0.0, 5.0, 5.0, 5.05, 10.0][index], 0.0, 1s))
  var trip = Trip.from_waypoints(route, mower)
  trip.run_round()
  expect trip.is_complete(positions(route)) and trip.waits() == List.filled_by(100, i => i / 20)
  var waited = 0
  for tick in trip.ticks {
    expect tick.command.passed.all(index => waited == 20 * index)
    if tick.command.status is :waiting { waited += 1 }
  }
}

test "a wait's time counts off the route and in a jump, but a jump doesn't end it" {
  var follower = Follower.from_waypoints([bay[0], station(2.0, 0.0, 200ms), bay[2]], mower)
  for x in [2.0, 2.9] { expect follower.see(x).status == :waiting }
  expect follower.see(3.1).status == :off_route
  for x in [0.0, 2.0, 0.0] { expect follower.see(x).station == 1 }
  expect follower.see(0.0, 0s).status == :following
}

test "a release ends a timed wait, and only that one" {
  var follower = Follower.from_waypoints([station(0.0, 0.0, 1h), station(0.0, 0.0, 1h)], mower)
  expect follower.see(0.0).station == 0
  for _ in 0..2 { follower.release() }
  expect follower.see(0.0).station == 1
  follower.release()
  expect follower.see(0.0).status == :arrived
}

test "a mower waits and arrives in a current" {
  route = [slow(0.0, 0.0, 0.5), station(10.0, 0.0, 1s), plain(10.0, 5.0)]
  var trip = Trip.from_waypoints(route, mower, Faults { current: flowing(0.15, each(0..24)) })
  trip.run_round(50s)
  expect trip.is_complete(positions(route)) and trip.waits() == List.filled(20, 1)
  first = trip.ticks.find_where(tick => tick.command.status is :waiting) else panic("it waited")
  expect trip.ticks[..first].all(tick => tick.command.speed <= 0.5)
}

test "a bad route is refused, and a wait only ends with a switch to a good one" {
  (waypoint, refusal) = each<(Waypoint, BadRoute)>(
    (slow(5.0, 0.0, 0.0), :bad_speed_limit(1)),
    (slow(5.0, 0.0, F64.nan()), :bad_speed_limit(1)),
    (station(5.0, 0.0, -1s), :bad_wait(1)),
  )
  var trip = Trip.from_waypoints(bay, mower)
  trip.run()
  trip.follower.switch_to_waypoints([bay[0], waypoint, bay[2]]) catch e {
    expect e == refusal and "{e}".starts_with("waypoint 1 ")
  }

  trip.run()
  expect trip.waits() == [1, 1]

  onward = points([(2.0, 0.0), (2.0, 5.0)])
  trip.switch_route(onward)
  trip.run()
  expect trip.is_complete(onward)
}

test "a negative wait is refused" {
  expect Follower.from_waypoints([bay[0], station(5.0, 0.0, -1s)], mower) fails :bad_wait(1)
}

fn cart_beyond(route: [Waypoint]) -> Trip {
  var trip = Trip.from_waypoints(route, cramped_cart)
  trip.vehicle.pose.position = point(2.4, 0.0)
  for _ in 0..50 {
    trip.run()
    stop = trip.last_command()
    expect stop.status == :missed_station and stop.station == 1 and stop.speed == 0.0
  }

  expect trip.follower.passed_count() == 2
  trip
}

test "a cart that has missed a station stands until it's released" {
  var trip = cart_beyond(bay)
  trip.follower.release()
  trip.run()
  expect trip.is_complete(positions(bay)) and trip.waits() == []
}

test "a cart that has missed a station waits there once it's been put right" {
  var follower = cart_beyond([bay[0], station(2.0, 0.0, 100ms), bay[2]]).follower
  for (x, status) in [(2.05, Status.waiting), (2.4, :waiting), (2.4, :following)] {
    expect follower.see(x).status == status
  }
}

test "a miss outlasts being off the route, being behind the station, and a jump to it" {
  var follower = cart_beyond(bay).follower
  expect follower.see(2.7).status == :off_route
  for x in [2.4, 1.8, 1.2, 2.0] { expect follower.see(x).status == :missed_station }
  expect follower.see(2.0).status == :waiting
}

test "a jump doesn't begin a miss" {
  var follower = Follower.from_waypoints(bay, cramped_cart)
  for x in [0.0, 2.4] { expect follower.see(x).status == :following }
  expect follower.see(2.4).status == :missed_station
}

test "a cart that's released from missing its last waypoint has missed its goal" {
  var follower = cart_beyond(bay[..2]).follower
  follower.release()
  expect follower.see(2.4).status == :missed_goal
}

test "a vehicle that drifts as it waits at its last waypoint drives back, unless it's a cart" {
  (limits, statuses) = each<(Limits, List<Status>)>(
    (mower, [:waiting, :waiting, :following, :arrived]),
    (cart, [:waiting, :waiting, :missed_goal, :missed_goal]),
  )
  var follower = Follower.from_waypoints([plain(0.0, 0.0), station(2.0, 0.0, 100ms)], limits)
  for index, x in [2.0, 2.5, 2.5, 2.05] { expect follower.see(x).status == statuses[index] }
}

test "a vehicle brakes for a station as it would for a goal, whatever comes after" {
  bay_end = Waypoint { ..station(10.0, 0.0, none), speed_limit: 0.01 }
  route = [plain(0.0, 0.0), bay_end, each(plain(20.0, 0.0), plain(10.0, 5.0), plain(0.0, 0.0))]
  (limits, period) = each((mower, 50ms), (character, 200ms))
  var trip = Trip.from_waypoints(route, limits, Faults {}, period)
  trip.run()
  to_goal = drive(positions(route[..2]), limits, Faults {}, period)
  expect trip.ticks.map(tick => tick.command.speed) == to_goal.ticks.map(tick => tick.command.speed)
}

test "a mower that lags doesn't roll through a short wait onto a slow leg too fast" {
  route = [
    plain(0.0, 0.0),
    Waypoint { ..station(10.0, 0.0, 0s), speed_limit: 0.05 },
    plain(11.0, 0.0),
  ]
  lag = each(0.1, 0.3, 1.0)
  var trip = Trip.from_waypoints(route, Limits { ..mower, lag }, Faults { lag })
  trip.run_round()
  expect trip.is_complete(positions(route))
  expect trip.ticks.all(tick => tick.progress < 10.0 or tick.real_speed <= 0.055)
}

test "a mower that's still on a slow leg keeps to its limit, with its progress some stations on" {
  first = Waypoint { ..station(0.0, 0.0, 0s), speed_limit: 0.01 }
  route = [
    first,
    station(0.04, 0.0, 0s),
    station(0.08, 0.0, 0s),
    station(0.12, 0.0, 0s),
    plain(5.0, 0.0),
  ]
  var trip = Trip.from_waypoints(route, mower)
  trip.run_round()
  expect trip.is_complete(positions(route))
  expect trip.ticks.all(tick => tick.pose.position.x >= 0.04 or tick.command.speed <= 0.01)
}

// The rest draw their rounds, and give them the room that README.md says they need.

test "a vehicle that turns on the spot makes any round, however close its stations are" (
  build: Build,
  knobs: Knobs,
  heading: Dial,
  cells: Cells,
  spacing: Spacing,
  jitters: List<Jitter>,
  shares: Shares,
  waits: Waits,
) {
  set_time_limit(120s)
  limits = build.limits()
  points = jittered(grid_route(cells, spacing), jitters, limits.tolerance)
  route = with_stations(limited(points, shares, limits), waits)
  var trip = Trip.from_waypoints(route, limits, Faults {}, build.interval(), knobs.tuning())
  trip.vehicle.pose.heading = evenly(heading, 0.0, tau)
  trip.run_round(10h)
  expect trip.made_round(route, limits)
  expect trip.stays_within(points, limits)
}

test "on a straight, a vehicle whose lag is stated stays at each station and keeps to each limit" (
  build: Build,
  lag: Dial,
  lengths: List<Dial>,
  shares: Shares,
  waits: Waits,
) {
  set_time_limit(120s)
  limits = Limits { ..build.limits(), lag: by_ratio(lag, 0.01, 3.0) }
  var points: List<Point> = [point(0.0, 0.0)]
  for length in lengths.first_items(5) {
    points.push(points[points.size - 1] + point(by_ratio(length, 0.02, 30.0), 0.0))
  }

  route = with_stations(limited(points, shares, limits), waits)
  var trip = Trip.from_waypoints(route, limits, Faults { lag: limits.lag }, build.interval())
  trip.run_round(10h)
  expect trip.made_round(route, limits)
  expect trip.keeps_to_legs(route, index => trip.ticks[index].command.speed)
  for tick in trip.ticks {
    // This goes by where it is, since a station is reported up to the tolerance early.
    leg = points[..points.size - 1].find_last_where(start => start.x <= tick.pose.position.x)
    if leg is some(index) and route[index].speed_limit is some(limit) {
      expect tick.real_speed <= 1.1 * limit
    }

    index = tick.command.station else continue
    expect (tick.pose.position - points[index]).length() <= limits.tolerance
  }
}

test "a worn mower makes any round" (cells: Cells, spacing: Spacing, shares: Shares, waits: Waits) {
  route = with_stations(limited(grid_route(cells, spacing), shares, mower), waits)
  var trip = Trip.from_waypoints(route, mower, worn)
  trip.run_round(2h)
  expect trip.made_round(route, mower)
}

test "in a current, a vehicle makes any round if it also has room to drift while it waits" (
  build: Build,
  knobs: Knobs,
  flow: Flow,
  heading: Dial,
  cells: Cells,
  spacing: Spacing,
  shares: Shares,
  waits: Waits,
) {
  set_time_limit(120s)
  points = grid_route(cells, spacing)
  lowest = lowest_limit(limited(points, shares, build.limits()), build.limits())
  slowest = Limits { ..build.limits(), max_speed: lowest }
  longest_wait = 10ms * (waits.filter_map(wait => wait).max() else 0)
  drift = flow.current(slowest).length() * (longest_wait + build.interval()).float_seconds()
  room = room_for_current(build.limits(), build.interval()) + drift

  limits = Limits { ..build.limits(), allowed_distance: room }
  route = with_stations(limited(points.map(place => place * room), shares, limits), waits)
  faults = Faults { current: flow.current(slowest) }
  var trip = Trip.from_waypoints(route, limits, faults, build.interval(), knobs.tuning())
  trip.vehicle.pose.heading = evenly(heading, 0.0, tau)
  trip.run_round(10h)
  expect trip.made_round(route, limits)
}

test "a cart with a straight before each station, and room for its circle, makes the round" (
  build: Build,
  radius: Dial,
  bends: [Dial; 2],
  length: Dial,
  shares: Shares,
  waits: Waits,
) {
  set_time_limit(120s)
  (limits, points) = cart_round(build, radius, bends, length)
  route = with_stations(limited(points, shares, limits), waits)
  var trip = Trip.from_waypoints(route, limits, Faults {}, build.interval())
  trip.run_round(10h)
  expect trip.made_round(route, limits)
}

test "a cart drives straight on from a station, despite jitter in the waypoints around it" (
  jitters: [Jitter; 4],
) {
  near = jittered(List.filled(4, point(8.0, 0.0)), jitters, cramped_cart.tolerance / 4.0)
  var route = [plain(0.0, 0.0)] + near.map(position => Waypoint { position }) + [plain(16.0, 0.0)]
  route[2].wait = :timed(1s)
  var trip = Trip.from_waypoints(route, cramped_cart)
  trip.run_round(20s)
  expect trip.made_round(route, cramped_cart)
}

test "the mower makes any round in a current of 0.3 of a limit that's far below its top speed" (
  direction: Dial,
  limit: Dial,
  cells: Cells,
  is_slow: List<Bool>,
  waits: Waits,
) {
  set_time_limit(120s)
  speed_limit = by_ratio(limit, 0.01, 0.5)
  var route = with_stations(grid_route(cells, 20).map(position => Waypoint { position }), waits)
  for index, edit waypoint in route {
    if is_slow.get(index) != false { waypoint.speed_limit = speed_limit }
  }

  faults = Faults { current: toward(evenly(direction, 0.0, tau)) * (0.3 * speed_limit) }
  var trip = Trip.from_waypoints(route, mower, faults)
  trip.run_round(10h)
  expect trip.made_round(route, mower)
}
