// A measurement that's further from the one before it than the vehicle could have gone.
import pursuit { Follower, Point, Pose, point }
import ../src/helpers { line, mower, points, pose }
import ./trips { Cells, Trip, grid_route }

const straight = line(10.0)

test "one wild measurement at the end of a row neither skips the row nor ends the trip" {
  route = straight + points(each<List<(F64, F64)>>([(0.0, 0.0)], []))
  var trip = Trip.new(route, mower)
  while trip.vehicle.pose.position.x < 6.0 { trip.run(50ms) }
  progress = trip.follower.progress()
  answer = trip.step(Pose { ..trip.vehicle.pose, position: straight[1] })
  expect answer.status == :following and answer.passed == []
  expect trip.follower.progress() == progress

  trip.run()
  expect trip.is_complete(route)
  expect trip.ticks.any(tick => (tick.pose.position - straight[1]).length() <= 0.15)
  expect (trip.vehicle.pose.position - route[route.size - 1]).length() <= 0.1
}

test "a real move is believed one update later, and a jump can still be off the route" {
  var follower = Follower.new(straight, mower)
  for (x, y, progress) in [(0.0, 0.0, 0.0), (1.0, 0.0, 1.0), (4.0, 0.0, 1.0), (4.0, 0.0, 4.0)] {
    expect follower.update(pose(x, y), 50ms).status == :following
    expect follower.progress() == progress
  }

  stop = follower.update(pose(4.0, 3.0), 50ms)
  expect stop.status == :off_route and stop.speed == 0.0 and stop.turn_rate == 0.0
  expect follower.progress() == 4.0
}

// Anywhere on a route, or a little further than the allowed distance from it.
data Place { leg: u8, share: u8, aside: u8 }

fn Place.on(self, route: [Point]) -> Point {
  leg = Int(@leg) % route.size
  route[leg].mix(route[(leg + 1) % route.size], F64(@share) / 255.0)
    + point(F64(@aside).cos(), F64(@aside).sin()) * (F64(@aside) / 200.0)
}

type Tenths = Int where 0 <= it <= 30
type Event = measure(Place, Tenths) | refuse(Place) | switch_route

test "wherever a vehicle is put, a jump changes nothing until it's confirmed" (
  cells: Cells,
  events: List<Event>,
) {
  route = grid_route(cells, 40)
  var follower = Follower.new(route, mower), last: Point? = none, is_over = false
  for event in events {
    match event {
      :refuse(place) => {
        expect follower.update(Pose { position: place.on(route), heading: 0.0 }, -1s) fails :elapsed
      }
      :switch_route => {
        follower.switch_route(route)
        last = none
        is_over = false
      }
      :measure(place, tenths) => {
        measured = Pose { position: place.on(route), heading: F64(place.share) }
        before = copy follower
        command = follower.update(measured, 100ms * tenths)
        moved = (measured.position - (last else measured.position)).length()
        if moved > 1.0 + 0.2 * F64(tenths) + 1e-9 and not is_over {
          expect follower.progress() == before.progress() and command.passed == []
          expect not command.status.is_final()
          expect follower.bias() == before.bias()
            and follower.lookahead_scale() == before.lookahead_scale()

          // However soon it's confirmed, a place that was on the route still is.
          var confirmed = copy follower
          expect (confirmed.update(measured, 0s).status == :off_route)
            == (command.status == :off_route)
        }

        last = measured.position
        is_over = command.status.is_final()
      }
    }
  }
}

test "a mower drives all of any route, wherever one wild measurement puts it" (
  cells: Cells,
  updates: u8,
  wild: Place,
) {
  route = grid_route(cells, 40)
  var trip = Trip.new(route, mower)
  trip.run(50ms * (1 + Int(updates)))
  position = wild.on(route)
  if (position - trip.vehicle.pose.position).length() > 1.2 {
    _ = trip.step(Pose { ..trip.vehicle.pose, position })
  }

  trip.run()
  expect trip.is_complete(route) and trip.visits_in_order(route, 0.6)
  expect (trip.vehicle.pose.position - route[route.size - 1]).length() <= mower.tolerance
}

test "a move that's exactly as far as it may be isn't a jump" {
  (x, progress) = each((3.0, 3.0), ((3.0).nextafter(4.0), 0.0))
  var follower = Follower.new(straight, mower)
  _ = follower.update(pose(0.0, 0.0), 1s)
  expect follower.update(pose(x, 0.0), 1s).status == :following and follower.progress() == progress
}

test "an off-route measurement counts as the one before, and a refused one doesn't" {
  var follower = Follower.new(straight, mower)
  expect follower.update(pose(0.0, 5.0), 50ms).status == :off_route
  back = follower.update(pose(0.5, 0.0), 50ms)
  expect back.status == :following and back.passed == [] and follower.progress() == 0.0

  expect follower.update(pose(9.0, 0.0), -1s) fails :elapsed
  expect follower.update(pose(0.5, 0.0), 50ms).passed == [0] and follower.progress() == 0.5
}

test "the first measurement after a switch is believed" {
  var follower = Follower.new(straight, mower)
  _ = follower.update(pose(0.0, 0.0), 50ms)
  follower.switch_route(straight)
  expect follower.update(pose(10.0, 0.0), 50ms).status == :arrived
}

// Its new place is only within reach because of the time that went by before the jump.
test "a move that comes after a long wait is believed one update later too" {
  var follower = Follower.new(line(99.0), mower)
  _ = follower.update(pose(0.0, 0.0), 50ms)
  expect follower.update(pose(23.0, 0.0), 10s).status == :following and follower.progress() == 0.0
  expect follower.update(pose(23.0, 0.0), 50ms).status == :following and follower.progress() == 23.0
}
