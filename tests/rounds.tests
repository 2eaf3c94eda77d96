// Drawn routes with stations and slow legs, and the room that README.md says they need.
import math { tau }
import pursuit { Limits, Point, Waypoint, point }
import ../demo/vehicle { Faults }
import ../src/helpers { cramped_cart, mower, worn }
import ./dials {
  Build, Dial, Flow, Knobs, Shares, by_ratio, evenly, limited, lowest_limit, room_for_current,
  toward,
}
import ./trips { Cells, Spacing, Trip, grid_route, plain, positions }

// The waits that a route's waypoints take in turn, in hundredths of a second.
type Waits = List<Dial?> where 1 <= it.size <= 4

fn with_stations(route: [Waypoint], waits: Waits) -> List<Waypoint> {
  List.filled_by(route.size, index => {
    var waypoint = route[index]
    if waits[index % waits.size] is some(dial) { waypoint.wait = :timed(10ms * dial) }
    waypoint
  })
}

// Whether it arrived, after it had stood at each station in turn for just as long as it should.
fn Trip.made_round(self, route: [Waypoint], limits: Limits) -> Bool {
  var expected = List<Int>()
  for index, waypoint in route {
    some(:timed(time)) = waypoint.wait else continue
    expected.grow_by(max(time.ms().ceil_div(@period.ms()), 1), index)
    first = @ticks.first_where(tick => tick.command.station == index) else return false
    if (first.measured.position - waypoint.position).length() > limits.tolerance { return false }
  }

  @waits() == expected and @is_complete(positions(route)) and @keeps_to(limits)
}

// It moves a waypoint by up to twice the tolerance, as in a recorded track.
data Jitter { heading: Dial, distance: Dial }

fn jittered(route: [Point], jitters: [Jitter], tolerance: F64) -> List<Point> {
  List.filled_by(route.size, index => {
    jitter = jitters.get(index) else return route[index]
    route[index]
      + toward(evenly(jitter.heading, 0.0, tau)) * evenly(jitter.distance, 0.0, 2.0 * tolerance)
  })
}

test "a vehicle that turns on the spot makes any round, however close its stations are" (
  build: Build,
  knobs: Knobs,
  heading: Dial,
  cells: Cells,
  spacing: Spacing,
  jitters: List<Jitter>,
  shares: Shares,
  waits: Waits,
) {
  set_time_limit(120s)
  limits = build.limits()
  points = jittered(grid_route(cells, spacing), jitters, limits.tolerance)
  route = with_stations(limited(points, shares, limits), waits)
  var trip = Trip.from_waypoints(route, limits, Faults {}, build.interval(), knobs.tuning())
  trip.vehicle.pose.heading = evenly(heading, 0.0, tau)
  trip.run_round(10h)
  expect trip.made_round(route, limits)
  expect trip.stays_within(points, limits)
}

test "on a straight, a vehicle whose lag is stated stays at each station and keeps to each limit" (
  build: Build,
  lag: Dial,
  lengths: List<Dial>,
  shares: Shares,
  waits: Waits,
) {
  set_time_limit(120s)
  limits = Limits { ..build.limits(), lag: by_ratio(lag, 0.01, 3.0) }
  var points: List<Point> = [point(0.0, 0.0)]
  for length in lengths.first_items(5) {
    points.push(points[points.size - 1] + point(by_ratio(length, 0.02, 30.0), 0.0))
  }

  route = with_stations(limited(points, shares, limits), waits)
  var trip = Trip.from_waypoints(route, limits, Faults { lag: limits.lag }, build.interval())
  trip.run_round(10h)
  expect trip.made_round(route, limits)
  expect trip.keeps_to_legs(route, index => trip.ticks[index].command.speed)
  for tick in trip.ticks {
    // This goes by where it is, since a station is reported up to the tolerance early.
    leg = points[..points.size - 1].find_last_where(start => start.x <= tick.pose.position.x)
    if leg is some(index) and route[index].speed_limit is some(limit) {
      expect tick.real_speed <= 1.1 * limit
    }

    index = tick.command.station else continue
    expect (tick.pose.position - points[index]).length() <= limits.tolerance
  }
}

test "a worn mower makes any round" (cells: Cells, spacing: Spacing, shares: Shares, waits: Waits) {
  route = with_stations(limited(grid_route(cells, spacing), shares, mower), waits)
  var trip = Trip.from_waypoints(route, mower, worn)
  trip.run_round(2h)
  expect trip.made_round(route, mower)
}

test "in a current, a vehicle makes any round if it also has room to drift while it waits" (
  build: Build,
  knobs: Knobs,
  flow: Flow,
  heading: Dial,
  cells: Cells,
  spacing: Spacing,
  shares: Shares,
  waits: Waits,
) {
  set_time_limit(120s)
  points = grid_route(cells, spacing)
  lowest = lowest_limit(limited(points, shares, build.limits()), build.limits())
  slowest = Limits { ..build.limits(), max_speed: lowest }
  longest_wait = 10ms * (waits.filter_map(wait => wait).max() else 0)
  drift = flow.current(slowest).length() * (longest_wait + build.interval()).float_seconds()
  room = room_for_current(build.limits(), build.interval()) + drift

  limits = Limits { ..build.limits(), allowed_distance: room }
  route = with_stations(limited(points.map(place => place * room), shares, limits), waits)
  faults = Faults { current: flow.current(slowest) }
  var trip = Trip.from_waypoints(route, limits, faults, build.interval(), knobs.tuning())
  trip.vehicle.pose.heading = evenly(heading, 0.0, tau)
  trip.run_round(10h)
  expect trip.made_round(route, limits)
}

// Returns a cart with room for its circle, and three straights that are long enough for it.
fn cart_round(build: Build, radius: Dial, bends: [Dial; 2], length: Dial) -> (Limits, List<Point>) {
  min_turn_radius = by_ratio(radius, 3.0, 0.1)
  allowed_distance = 2.5 * min_turn_radius + build.limits().tolerance
  limits = Limits { ..build.limits(), min_turn_radius, allowed_distance }
  shortest = 6.0 * min_turn_radius + 2.0 * limits.tolerance
  var points: List<Point> = [point(0.0, 0.0)]
  for bend in [0, bends[0], bends[1]] {
    straight = toward(evenly(bend, 0.0, tau)) * (shortest * by_ratio(length, 1.0, 4.0))
    points.push(points[points.size - 1] + straight)
  }

  (limits, points)
}

test "a cart with a straight before each station, and room for its circle, makes the round" (
  build: Build,
  radius: Dial,
  bends: [Dial; 2],
  length: Dial,
  shares: Shares,
  waits: Waits,
) {
  set_time_limit(120s)
  (limits, points) = cart_round(build, radius, bends, length)
  route = with_stations(limited(points, shares, limits), waits)
  var trip = Trip.from_waypoints(route, limits, Faults {}, build.interval())
  trip.run_round(10h)
  expect trip.made_round(route, limits)
}

test "a cart drives straight on from a station, despite jitter in the waypoints around it" (
  jitters: [Jitter; 4],
) {
  near = jittered(List.filled(4, point(8.0, 0.0)), jitters, cramped_cart.tolerance / 4.0)
  var route = [plain(0.0, 0.0)] + near.map(position => Waypoint { position }) + [plain(16.0, 0.0)]
  route[2].wait = :timed(1s)
  var trip = Trip.from_waypoints(route, cramped_cart)
  trip.run_round(20s)
  expect trip.made_round(route, cramped_cart)
}

test "the mower makes any round in a current of 0.3 of a limit that's far below its top speed" (
  direction: Dial,
  limit: Dial,
  cells: Cells,
  is_slow: List<Bool>,
  waits: Waits,
) {
  set_time_limit(120s)
  speed_limit = by_ratio(limit, 0.01, 0.5)
  var route = with_stations(grid_route(cells, 20).map(position => Waypoint { position }), waits)
  for index, edit waypoint in route {
    if is_slow.get(index) != false { waypoint.speed_limit = speed_limit }
  }

  faults = Faults { current: toward(evenly(direction, 0.0, tau)) * (0.3 * speed_limit) }
  var trip = Trip.from_waypoints(route, mower, faults)
  trip.run_round(10h)
  expect trip.made_round(route, mower)
}

// A piece is added once the route has this little left, or else once the trip has ended.
data Piece { size: Int where 1 <= it <= 3, left: Dial? }
type Pieces = List<Piece> where 1 <= it.size <= 4

// The trip has the route's first waypoint, and gets the rest in pieces, which are taken in turn.
fn Trip.run_in_pieces(edit self, route: [Waypoint], pieces: Pieces) {
  var given = 1, turn = 0
  while given < route.size {
    piece = pieces[turn % pieces.size]
    left = piece.left.map(dial => by_ratio(dial, 0.01, 20.0)) else -1.0
    while @follower.route_length() - @follower.progress() > left {
      measured = @vehicle.measure()
      command = @step(measured)
      expect command.status is not :off_route | :missed_station | :missed_goal
      expect @period * @ticks.size < 10h
      if command.status is not :following { @vehicle.drive(command, @period) }
      if command.status is :arrived {
        expect (measured.position - route[given - 1].position).length()
          <= @follower.limits().tolerance
        break
      }
    }

    added = route[given..].first_items(piece.size)
    @follower.add_waypoints(added)
    given += added.size
    turn += 1
  }

  @run_round(10h)
}

test "a vehicle that turns on the spot makes any round, however late its pieces come" (
  build: Build,
  knobs: Knobs,
  heading: Dial,
  cells: Cells,
  spacing: Spacing,
  jitters: List<Jitter>,
  shares: Shares,
  waits: Waits,
  pieces: Pieces,
) {
  set_time_limit(120s)
  limits = build.limits()
  points = jittered(grid_route(cells, spacing), jitters, limits.tolerance)
  route = with_stations(limited(points, shares, limits), waits)
  var trip = Trip.from_waypoints(route[..1], limits, Faults {}, build.interval(), knobs.tuning())
  trip.vehicle.pose.heading = evenly(heading, 0.0, tau)
  trip.run_in_pieces(route, pieces)
  expect trip.made_round(route, limits)
  expect trip.ticks.map(tick => tick.progress).is_sorted()
  expect trip.stays_within(points, limits)
}

test "a worn mower makes any round that comes in pieces" (
  cells: Cells,
  spacing: Spacing,
  jitters: List<Jitter>,
  shares: Shares,
  waits: Waits,
  pieces: Pieces,
) {
  points = jittered(grid_route(cells, spacing), jitters, mower.tolerance)
  route = with_stations(limited(points, shares, mower), waits)
  var trip = Trip.from_waypoints(route[..1], mower, worn)
  trip.run_in_pieces(route, pieces)
  expect trip.made_round(route, mower)
}

test "a cart with the room that a station needs makes a round whose pieces come late" (
  build: Build,
  radius: Dial,
  bends: [Dial; 2],
  length: Dial,
  shares: Shares,
  waits: Waits,
  pieces: Pieces,
) {
  set_time_limit(120s)
  (limits, points) = cart_round(build, radius, bends, length)
  route = with_stations(limited(points, shares, limits), waits)
  var trip = Trip.from_waypoints(route[..1], limits, Faults {}, build.interval())
  trip.run_in_pieces(route, pieces)
  expect trip.made_round(route, limits)
}

test "a cart gets to a station or a goal that's added within the tolerance of its old goal" (
  jitter: Jitter,
  wait: Dial?,
  left: Dial,
) {
  goal = point(8.0, 0.0)
  near = jittered([goal], [jitter], cramped_cart.tolerance / 2.0)[0]
  var route = [point(0.0, 0.0), goal, near].map(position => Waypoint { position })
  if wait is some(dial) {
    route[2].wait = :timed(10ms * dial)
    route.push(plain(16.0, 0.0))
  }

  var trip = Trip.from_waypoints(route[..2], cramped_cart)
  trip.run_until(so_far => so_far.follower.progress() >= evenly(left, 7.8, 0.0))
  trip.follower.add_waypoints(route[2..])
  trip.run_round(30s)
  expect trip.made_round(route, cramped_cart)
}

test "pieces that come before the start give the whole route's answers, if nothing is merged" (
  cells: Cells,
  shares: Shares,
  waits: Waits,
  sizes: List<Dial>,
) {
  route = with_stations(limited(grid_route(cells, 20), shares, mower), waits)
  var whole = Trip.from_waypoints(route, mower), pieced = Trip.from_waypoints(route[..1], mower)
  for size in sizes {
    pieced.follower.add_waypoints(route[pieced.follower.waypoint_count()..].first_items(size % 4))
  }

  pieced.follower.add_waypoints(route[pieced.follower.waypoint_count()..])
  whole.run_round(1m)
  pieced.run_round(1m)
  expect pieced.ticks == whole.ticks
}
