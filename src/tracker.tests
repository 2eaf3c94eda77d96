import ./geometry { point }
import ./helpers { mower, points }

fn tracker_on(places: [(F64, F64)]) -> Tracker {
  Tracker.new(Route.new(points(places), mower.tolerance))
}

// Shows the tracker a vehicle, a second after the last time.
fn Tracker.see(edit self, x: F64, y: F64) -> Fix? { @locate(point(x, y), false, 1.0, mower) }

test "progress follows the vehicle forward, and holds when it's pushed back" {
  var tracker = tracker_on([(0.0, 0.0), (20.0, 0.0)])
  expect tracker.see(6.0, 0.5) == Fix { along: 6.0, offset: 0.5 } and tracker.progress == 6.0
  expect tracker.see(5.5, 0.0) == Fix { along: 6.0, offset: 0.5 } and tracker.progress == 6.0
  expect tracker.see(1.0, 0.5) == Fix { along: 1.0, offset: 0.5 } and tracker.progress == 6.0
}

test "the allowed distance itself is still on the route" {
  var tracker = tracker_on([(0.0, 0.0), (20.0, 0.0)])
  side = each(1.0, -1.0)
  expect tracker.see(2.0, side * 1.001) is none and tracker.progress == 0.0
  expect tracker.see(2.0, side) is not none and tracker.progress == 2.0
}

test "at a crossing, the other branch is ignored even when it's nearer" {
  var tracker = tracker_on([(0.0, 0.0), (2.5, 0.0), (2.5, 0.5), (2.0, 0.5), (2.0, -9.0)])
  for _ in 0..100 {
    expect tracker.see(2.0, -0.5) == Fix { along: 2.0, offset: 0.5 }
  }

  expect tracker.see(2.0, -3.0) is none and tracker.progress == 2.0
}

test "a vehicle that drifts toward the next row stays on its own" {
  var tracker = tracker_on([(0.0, 0.0), (9.0, 0.0), (9.0, 0.5), (0.0, 0.5)])
  expect tracker.see(7.0, 0.5) == Fix { along: 7.0, offset: 0.5 }
}

test "progress waits for a vehicle that swings wide, until it's near the corner" {
  var tracker = tracker_on([(0.0, 0.0), (9.0, 0.0), (4.0, 5.0)])
  for y in [0.0, 0.3, 0.6, 0.9] {
    expect tracker.see(7.5, y) is not none and tracker.progress == 7.5
  }

  expect tracker.see(8.25, 0.6) is not none and tracker.progress > 9.0
}

test "a vehicle that has left its leg for the next carries on from there" {
  var tracker = tracker_on([(0.0, 0.0), (9.0, 0.0), (4.0, 5.0)])
  for y in [0.0, 0.3, 0.6, 0.9, 1.2] { expect tracker.see(7.5, y) is not none }
  expect tracker.progress > 10.0
}

test "a long step across a corner isn't a swing" {
  var tracker = tracker_on([(0.0, 0.0), (9.0, 0.0), (4.0, 5.0)])
  _ = tracker.see(8.5, 0.0)
  expect tracker.see(8.0, 0.9) is not none and tracker.progress > 10.0
}

test "a closed route isn't finished as soon as it starts" {
  var tracker = tracker_on([(0.0, 0.0), (1.0, 0.0), (1.0, 1.0), (0.0, 1.0), (0.0, 0.0)])
  for _ in 0..100 {
    expect tracker.see(0.0, 0.2) is not none and tracker.progress == 0.0
  }
}

test "the way back begins only near the far end" {
  var tracker = tracker_on([(0.0, 0.0), (5.0, 0.0), (0.0, 0.0)])
  for x in [4.0, 4.75, 4.0] { _ = tracker.see(x, 0.0) }
  expect tracker.progress == 4.75
  expect tracker.see(4.95, 0.0) is not none and tracker.progress == 5.0
  expect tracker.see(4.0, 0.0) is not none and tracker.progress == 6.0
}

test "a stray measurement far ahead is off the route, but a detour to the same place isn't" {
  var tracker = tracker_on([(0.0, 0.0), (99.0, 0.0)])
  _ = tracker.see(0.0, 0.0)
  expect tracker.see(20.0, 0.0) is none
  for _ in 0..10 { expect tracker.see(10.0, 5.0) is none }
  expect tracker.see(20.0, 0.0) is not none and tracker.progress == 20.0
}

test "waypoints are passed once each and in order, even at a cut corner" {
  var tracker = tracker_on([(0.0, 0.0), (2.0, 0.0), (2.0, 0.0), (4.0, 0.0), (4.0, 4.0)])
  var reports = List<List<Int>>()
  for (x, y) in [
    (0.0, 0.0),
    (2.5, 0.0),
    (0.5, 0.0),
    (2.5, 0.0),
    (3.6, 0.5),
    (4.0, 3.95),
    (4.0, 4.0),
  ] {
    _ = tracker.see(x, y)
    reports.push(tracker.pass_waypoints())
  }

  expect reports == [[0], [1, 2], [], [], [3], [4], []]
}

test "until it's opened, the route ends at a station, even for waypoints in the same place" {
  places = points([(0.0, 0.0), (2.0, 0.0), (2.09, 0.0), (2.0, 0.0), (9.0, 0.0)])
  var tracker = Tracker.new(Route.new(places, mower.tolerance, [false, true]), 1)
  expect tracker.see(3.05, 0.0) is none and not tracker.is_near(point(3.05, 0.0), 1.0)
  expect tracker.see(2.5, 0.0) == Fix { along: 2.0, offset: 0.5 } and tracker.progress == 2.0
  expect tracker.pass_waypoints() == [0, 1]

  tracker.open_to(none)
  expect tracker.see(3.5, 0.0) is not none and tracker.progress == 3.5
  expect tracker.pass_waypoints() == [2, 3]
}
