// Waypoints are added to the end of the route that a vehicle is on. trails.tests has the routes
// that grow in every update.
import math { tau }
import pursuit { Follower, Waypoint, point }
import ../demo/vehicle { Faults }
import ../src/helpers { character, cramped_cart, lawn, line, mower, points, pose, worn }
import ./dials { Build, Dial, Knobs, Shares, by_ratio, evenly, flowing, limited }
import ./rounds { Jitter, Waits, cart_round, jittered, with_stations }
import ./trips { Cells, Spacing, Trip, grid_route, plain, positions, slow, station }

const straight = line(10.0)

fn Trip.run_to_middle(edit self) { @run_until(trip => trip.vehicle.pose.position.x >= 5.0) }

test "a mower drives on through its old goal at full speed" {
  var trip = Trip.new(straight, mower)
  trip.run_to_middle()
  trip.follower.add_points([point(20.0, 0.0)])
  expect trip.follower.route_length() == 20.0 and trip.follower.waypoint_count() == 3
  trip.run()
  expect trip.arrives(straight + [point(20.0, 0.0)], 22s)
  for tick in trip.ticks {
    if 5.0 <= tick.pose.position.x <= 15.0 { expect tick.command.speed == 1.0 }
  }
}

test "a lawn is mown a row at a time" {
  rows = lawn(4, 10.0, 1.0)
  var trip = Trip.new(rows[..4], mower)
  for heard in [2, 4] {
    trip.run_until(so_far => so_far.follower.passed_count() > heard)
    trip.follower.add_points(rows[heard + 2..heard + 4])
  }

  trip.run()
  expect trip.arrives(rows, 50s)
  expect trip.ticks.count(tick => tick.command.status is not :following) == 1
}

test "a limit on the old goal holds, up to a station that's added" {
  route = [plain(0.0, 0.0), slow(10.0, 0.0, 0.25), station(12.0, 0.0, 1s), plain(15.0, 0.0)]
  var trip = Trip.from_waypoints(route[..2], mower)
  trip.run_to_middle()
  trip.follower.add_waypoints(route[2..])
  trip.run_round()
  expect trip.arrives(positions(route), 26s) and trip.waits() == List.filled(20, 2)
  for tick in trip.ticks {
    if 10.0 <= tick.pose.position.x <= 12.0 { expect tick.command.speed <= 0.25 }
  }
}

test "a limit on the old goal holds up to plain points that are added, and no further" {
  added = points([(12.0, 0.0), (20.0, 0.0)])
  var trip = Trip.from_waypoints([plain(0.0, 0.0), slow(10.0, 0.0, 0.25)], mower)
  trip.run(3s)
  trip.follower.add_points(added)
  trip.run()
  expect trip.arrives(straight + added, 30s)
  expect trip.ticks.any(tick => 12.0 < tick.pose.position.x < 16.0 and tick.command.speed == 1.0)
  for tick in trip.ticks {
    if 10.0 <= tick.pose.position.x <= 12.0 { expect tick.command.speed <= 0.25 }
  }
}

test "a switch drops the limits and stations that were added" {
  var follower = Follower.new(straight, mower)
  _ = follower.update(pose(0.0, 0.0), 50ms)
  bay = Waypoint { ..station(12.0, 0.0, none), speed_limit: 0.25 }
  follower.add_waypoints([bay, plain(20.0, 0.0)])
  follower.switch_route(line(20.0))
  command = follower.update(pose(15.0, 0.0), 50ms)
  expect command.status == :following and command.speed == 0.1 and command.passed == [0]
  expect follower.progress() == 15.0
}

test "a route's length and its points go on past a station, and take in what's added" {
  route = [plain(0.0, 0.0), station(10.0, 0.0, none), plain(10.0, 5.0)]
  var follower = Follower.from_waypoints(route, mower)
  expect follower.route_length() == 15.0
  expect [-1.0, 12.0, 99.0].map(along => follower.point_at(along))
    == points([(0.0, 0.0), (10.0, 2.0), (10.0, 5.0)])

  follower.add_points([point(0.0, 5.0)])
  expect follower.route_length() == 25.0
  expect [12.0, 20.0, 99.0].map(along => follower.point_at(along))
    == points([(10.0, 2.0), (5.0, 5.0), (0.0, 5.0)])
}

test "a station may be added to plain points" {
  added = [station(12.0, 0.0, 1s), plain(15.0, 0.0)]
  var trip = Trip.new(straight, mower)
  trip.run_to_middle()
  trip.follower.add_waypoints(added)
  trip.run_round()
  expect trip.arrives(straight + positions(added)) and trip.waits() == List.filled(20, 2)
}

test "a wait goes on as it was" {
  var trip = Trip.from_waypoints([plain(0.0, 0.0), station(10.0, 0.0, 2s)], mower)
  trip.run_until(so_far => so_far.waits().size == 10)
  added_at = trip.ticks.size
  trip.follower.add_points([point(20.0, 0.0)])
  trip.run_round()
  expect trip.arrives(straight + [point(20.0, 0.0)], 26s) and trip.waits() == List.filled(40, 1)
  expect trip.ticks[added_at..added_at + 30].all(tick => tick.command.status is :waiting)
  expect trip.ticks[added_at + 30].command.status == :following
}

test "a missed station goes on as it was" {
  route = [plain(0.0, 0.0), station(2.0, 0.0, 1s), plain(10.0, 0.0)]
  var trip = Trip.from_waypoints(route[..2], cramped_cart)
  trip.vehicle.pose.position = point(2.4, 0.0)
  trip.run()
  trip.follower.add_waypoints(route[2..])
  trip.run()
  expect trip.ticks.map(tick => tick.command.status) == [:missed_station, :missed_station]
  trip.follower.release()
  trip.run()
  expect trip.arrives(positions(route))
}

test "a station whose wait is over doesn't come back" {
  route = [station(0.0, 0.0, 100ms), plain(10.0, 0.0), station(12.0, 0.0, 100ms)]
  var trip = Trip.from_waypoints(route[..2], mower)
  trip.run_to_middle()
  trip.follower.add_waypoints(route[2..])
  trip.run_round()
  expect trip.arrives(positions(route)) and trip.waits() == [0, 0, 2, 2]
}

test "a bad addition is refused whole, by the number that its waypoint would have had" {
  route = points([(0.0, 0.0), (5.0, 0.0), (10.0, 0.0)])
  var trip = if each(true, false) {
    Trip.new(route, mower)
  } else {
    Trip.from_waypoints(route.map(position => Waypoint { position }), mower)
  }

  trip.run(2s)
  nowhere = [plain(20.0, 0.0), plain(F64.nan(), 0.0)]
  expect trip.follower.add_points(positions(nowhere)) fails :bad_waypoint(4)
  expect trip.follower.add_waypoints(nowhere) fails :bad_waypoint(4)
  expect trip.follower.add_waypoints([slow(20.0, 0.0, 0.0)]) fails :bad_speed_limit(3)
  expect trip.follower.add_waypoints([station(20.0, 0.0, -1s)]) fails :bad_wait(3)
  expect trip.follower.route_length() == 10.0 and trip.follower.waypoint_count() == 3
  trip.run()
  expect trip.arrives(route)
}

test "the measurement after an addition may be a jump" {
  var trip = Trip.new(straight, mower)
  trip.run_to_middle()
  progress = trip.follower.progress()
  trip.follower.add_points([point(20.0, 0.0)])
  _ = trip.step(pose(8.0, 0.0))
  expect trip.follower.progress() == progress
}

test "a piece that comes late reopens the trip, and an empty one doesn't" {
  var trip = Trip.new(straight, mower)
  trip.run()
  for _ in 0..200 { trip.run() }
  trip.follower.add_points([])
  trip.follower.add_waypoints([])
  expect trip.step(trip.vehicle.pose).status == :arrived

  trip.follower.add_points([point(10.0, 5.0)])
  next = trip.step(trip.vehicle.pose)
  expect next.status == :following and next.speed <= 0.05
  trip.run()
  expect trip.arrives(straight + [point(10.0, 5.0)], 30s)
}

test "a cart that has missed its goal drives on to a new one" {
  route = points([(0.0, 0.0), (2.0, 0.0), (10.0, 0.0)])
  var trip = Trip.new(route[..2], cramped_cart)
  trip.vehicle.pose.position = point(2.4, 0.0)
  expect trip.step(trip.vehicle.pose).status == :missed_goal
  trip.follower.add_points(route[2..])
  trip.run()
  expect trip.arrives(route, 9s)
}

test "a piece that ends where the vehicle has arrived is still driven" {
  lap = points([(12.0, 0.0), (12.0, 2.0), (10.0, 2.0), (10.0, 0.0)])
  var trip = Trip.new(straight, mower)
  trip.run()
  trip.follower.add_points(lap)
  trip.run()
  expect trip.arrives(straight + lap) and trip.visits_in_order(straight + lap, 0.5)
}

test "a mower sets off gently, even if it got no updates while its piece was late" {
  var trip = Trip.new(straight, mower)
  trip.run()
  trip.follower.add_points([point(20.0, 0.0)])
  expect trip.follower.update(trip.vehicle.pose, 2s).speed == 0.05
}

test "a mower that was carried away after it arrived is found along its new piece" {
  var trip = Trip.new(straight, mower)
  trip.run()
  for _ in 0..600 {
    trip.vehicle.pose.position.x += 0.015
    expect trip.step(trip.vehicle.pose).status == :arrived
  }

  trip.follower.add_points([point(30.0, 0.0)])
  trip.run()
  expect trip.arrives(straight + [point(30.0, 0.0)])
}

test "a long stand at the goal doesn't bring wild measurements within reach" {
  var trip = Trip.new(straight, mower)
  trip.run()
  for _ in 0..600 { trip.run() }
  trip.follower.add_points([point(30.0, 0.0)])
  for _ in 0..2 { expect trip.step(pose(19.0, 0.0)).status == :off_route }
}

// These look at where two pieces of a route join.

test "a piece that begins about where the last one ended is driven on to at full speed" {
  limits = each(mower, cramped_cart, character)
  again = point(20.0, 0.0) + flowing(each(0.0, 0.3, 0.9) * limits.tolerance, 3 * each(0..8))
  route = [point(0.0, 0.0), point(20.0, 0.0), again, point(40.0, 0.0)]
  var trip = Trip.new(route[..2], limits)
  trip.run(3s)
  trip.follower.add_points(route[2..])
  trip.run()
  expect trip.is_complete(route)
  expect trip.most(17.0, 23.0, tick => limits.max_speed - tick.command.speed) == 0.0
}

test "a late piece may begin where the vehicle stands" {
  var trip = Trip.new(line(10.0), each(mower, cramped_cart))
  trip.run()
  added_at = trip.ticks.size
  trip.follower.add_points([trip.vehicle.pose.position, point(20.0, 0.0)])
  trip.run()
  expect trip.last_command().status == :arrived and trip.follower.route_length() == 20.0
  expect trip.ticks[added_at..].all(tick => tick.command.turn_rate == 0.0)
}

test "a limit on the old goal holds up to a new waypoint that's within the tolerance" {
  route = [plain(0.0, 0.0), slow(10.0, 0.0, 0.05), plain(10.09, 0.0), plain(20.0, 0.0)]
  var trip = Trip.from_waypoints(route[..2], mower)
  trip.run(3s)
  trip.follower.add_waypoints(route[2..])
  trip.run(25s)
  expect trip.is_complete(positions(route))
  for tick in trip.ticks {
    if 10.0 <= tick.pose.position.x <= 10.09 { expect tick.command.speed <= 0.05 }
  }
}

// The rest draw a round, and the pieces that it comes in.

// A piece is added once the route has this little left, or else once the trip has ended.
data Piece { size: Int where 1 <= it <= 3, left: Dial? }
type Pieces = List<Piece> where 1 <= it.size <= 4

// The trip has the route's first waypoint, and gets the rest in pieces, which are taken in turn.
fn Trip.run_in_pieces(edit self, route: [Waypoint], pieces: Pieces) {
  var given = 1, turn = 0
  while given < route.size {
    piece = pieces[turn % pieces.size]
    left = piece.left.map(dial => by_ratio(dial, 0.01, 20.0)) else -1.0
    while @follower.route_length() - @follower.progress() > left {
      measured = @vehicle.measure()
      command = @step(measured)
      expect command.status is not :off_route | :missed_station | :missed_goal
      expect @period * @ticks.size < 10h
      if command.status is not :following { @vehicle.drive(command, @period) }
      if command.status is :arrived {
        expect (measured.position - route[given - 1].position).length()
          <= @follower.limits().tolerance
        break
      }
    }

    added = route[given..].first_items(piece.size)
    @follower.add_waypoints(added)
    given += added.size
    turn += 1
  }

  @run_round(10h)
}

test "a vehicle that turns on the spot makes any round, however late its pieces come" (
  build: Build,
  knobs: Knobs,
  heading: Dial,
  cells: Cells,
  spacing: Spacing,
  jitters: List<Jitter>,
  shares: Shares,
  waits: Waits,
  pieces: Pieces,
) {
  set_time_limit(120s)
  limits = build.limits()
  points = jittered(grid_route(cells, spacing), jitters, limits.tolerance)
  route = with_stations(limited(points, shares, limits), waits)
  var trip = Trip.from_waypoints(route[..1], limits, Faults {}, build.interval(), knobs.tuning())
  trip.vehicle.pose.heading = evenly(heading, 0.0, tau)
  trip.run_in_pieces(route, pieces)
  expect trip.made_round(route, limits)
  expect trip.ticks.map(tick => tick.progress).is_sorted()
  expect trip.stays_within(points, limits)
}

test "a worn mower makes any round that comes in pieces" (
  cells: Cells,
  spacing: Spacing,
  jitters: List<Jitter>,
  shares: Shares,
  waits: Waits,
  pieces: Pieces,
) {
  points = jittered(grid_route(cells, spacing), jitters, mower.tolerance)
  route = with_stations(limited(points, shares, mower), waits)
  var trip = Trip.from_waypoints(route[..1], mower, worn)
  trip.run_in_pieces(route, pieces)
  expect trip.made_round(route, mower)
}

test "a cart with the room that a station needs makes a round whose pieces come late" (
  build: Build,
  radius: Dial,
  bends: [Dial; 2],
  length: Dial,
  shares: Shares,
  waits: Waits,
  pieces: Pieces,
) {
  set_time_limit(120s)
  (limits, points) = cart_round(build, radius, bends, length)
  route = with_stations(limited(points, shares, limits), waits)
  var trip = Trip.from_waypoints(route[..1], limits, Faults {}, build.interval())
  trip.run_in_pieces(route, pieces)
  expect trip.made_round(route, limits)
}

test "a cart gets to a station or a goal that's added within the tolerance of its old goal" (
  jitter: Jitter,
  wait: Dial?,
  left: Dial,
) {
  goal = point(8.0, 0.0)
  near = jittered([goal], [jitter], cramped_cart.tolerance / 2.0)[0]
  var route = [point(0.0, 0.0), goal, near].map(position => Waypoint { position })
  if wait is some(dial) {
    route[2].wait = :timed(10ms * dial)
    route.push(plain(16.0, 0.0))
  }

  var trip = Trip.from_waypoints(route[..2], cramped_cart)
  trip.run_until(so_far => so_far.follower.progress() >= evenly(left, 7.8, 0.0))
  trip.follower.add_waypoints(route[2..])
  trip.run_round(30s)
  expect trip.made_round(route, cramped_cart)
}

test "pieces that come before the start give the whole route's answers, if nothing is merged" (
  cells: Cells,
  shares: Shares,
  waits: Waits,
  sizes: List<Dial>,
) {
  route = with_stations(limited(grid_route(cells, 20), shares, mower), waits)
  var whole = Trip.from_waypoints(route, mower), pieced = Trip.from_waypoints(route[..1], mower)
  for size in sizes {
    pieced.follower.add_waypoints(route[pieced.follower.waypoint_count()..].first_items(size % 4))
  }

  pieced.follower.add_waypoints(route[pieced.follower.waypoint_count()..])
  whole.run_round(1m)
  pieced.run_round(1m)
  expect pieced.ticks == whole.ticks
}
