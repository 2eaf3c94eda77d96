// A leader's trail is added a few points at a time, and progress waits for the vehicle.
import math { pi, tau }
import pursuit { Point, point }
import random
import ../demo/vehicle { Faults }
import ../src/helpers { cart, cramped_cart, mower, worn }
import ./dials { Dial, by_ratio, evenly, toward }
import ./trips { Trip, drive }

// The trip has the trail's first point, and gets some more before each update. The vehicle stays
// where it is unless it may drive.
fn Trip.trail(edit self, trail: [Point], at_a_time: Size, may_drive: Bool) {
  start = @vehicle.pose
  while @follower.waypoint_count() < trail.size {
    @follower.add_points(trail[@follower.waypoint_count()..].first_items(at_a_time))
    _ = @step(@vehicle.measure())
    if not may_drive { @vehicle.pose = start }
  }
}

// Returns the furthest that the vehicle was from a waypoint when it heard of it.
fn Trip.furthest_heard(self, trail: [Point]) -> F64 {
  distances = @ticks.flat_map(tick => {
    tick.command.passed.map(index => (trail[index] - tick.pose.position).length())
  })

  distances.max() else 0.0
}

test "a trail of small laps is driven, and not skipped" {
  laps = List.filled_by(201, i => point((F64(i) / 10.0).sin(), 1.0 - (F64(i) / 10.0).cos()) * 0.5)
  var trip = Trip.new(laps[..1], mower)
  trip.trail(laps, 1, may_drive: true)
  trip.run()
  expect trip.is_complete(laps) and trip.seconds() <= 20.0 and trip.furthest_heard(laps) <= 0.3
  expect trip.ticks.all(tick => tick.command.status is not :off_route)
  expect trip.ticks.sum(tick => tick.command.speed * 0.05) >= 8.5
  expect (trip.vehicle.pose.position - laps[200]).length() <= mower.tolerance
}

test "a vehicle that stands still doesn't follow a trail until it drives" {
  trail = List.filled_by(22, i => point(0.05 * F64(i), 0.0))
  var trip = Trip.new(trail[..1], mower)
  trip.trail(trail, 1, may_drive: false)
  expect trip.follower.progress() <= 0.2 and trip.follower.passed_count() <= 5
  trip.run()
  expect trip.is_complete(trail)
  expect (trip.vehicle.pose.position - trail[21]).length() <= mower.tolerance
}

test "a recorded track that's added a point at a time is followed as briskly as a whole one" {
  var rng = random.new(each(0..3))
  track = List.filled_by(800, i => {
    point(F64(i) / 40.0 + 0.015 * rng.normal(), 0.015 * rng.normal())
  })

  limits = each(mower, cramped_cart)
  var trip = Trip.new(track[..1], limits)
  for index in 1..track.size {
    trip.follower.add_points([track[index]])
    if index >= 160 and index % 4 == 0 { _ = trip.step(trip.vehicle.pose) }
  }

  trip.run()
  expect trip.is_complete(track)
  expect F64(trip.ticks.size) <= 1.05 * F64(drive(track, limits).ticks.size)
}

// A leader takes steps of up to twice the tolerance, and may curve, zigzag and be measured roughly.
data Leader {
  step: Dial,
  heading: Dial,
  curvature: Dial?,
  zigzag: Dial?,
  noise: Dial?,
  seed: u16,
  at_a_time: Int where 1 <= it <= 3,
}

fn Leader.trail(self, tightest_radius: F64) -> List<Point> {
  step = by_ratio(@step, 0.2, 0.002)
  turn = step * (@curvature.map(dial => by_ratio(dial, 1.0 / tightest_radius, 0.1)) else 0.0)
  zigzag = @zigzag.map(dial => by_ratio(dial, 0.045, 0.005)) else 0.0
  noise = @noise.map(dial => by_ratio(dial, 0.02, 0.002)) else 0.0
  var rng = random.new(@seed), place = point(0.0, 0.0), trail: List<Point> = [point(0.0, 0.0)]
  for index in 1..200 {
    heading = evenly(@heading, 0.0, tau) + turn * F64(index)
    place += toward(heading) * step
    aside = toward(heading + pi / 2.0) * (if index % 2 == 0 { zigzag } else { -zigzag })
    trail.push(place + aside + point(rng.normal(), rng.normal()) * noise)
  }

  trail
}

test "no trail leads the progress away from a vehicle that stands still" (
  leader: Leader,
  offset: Dial,
  side: Dial,
) {
  trail = leader.trail(0.2)
  position = toward(evenly(side, 0.0, tau)) * evenly(offset, 0.0, 0.9)
  var trip = Trip.new(trail[..1], mower)
  trip.vehicle.pose.position = position
  trip.trail(trail, leader.at_a_time, may_drive: false)
  var nearest = (trail[0] - position).length()
  for tick in trip.ticks {
    apart = (trip.follower.point_at(tick.progress) - position).length()
    nearest = min(nearest, apart)
    expect apart <= nearest + mower.tolerance + 1e-9
  }
}

test "a vehicle on a trail hears of each waypoint about as near as on the whole route" (
  leader: Leader,
  is_worn: Bool,
) {
  set_time_limit(120s)
  trail = leader.trail(0.2)
  faults = if is_worn { worn } else { Faults {} }
  var trip = Trip.new(trail[..1], mower, faults)
  trip.trail(trail, leader.at_a_time, may_drive: true)
  trip.run()
  expect trip.is_complete(trail) and trip.ticks.all(tick => tick.command.status is not :off_route)
  on_whole = drive(trail, mower, faults).furthest_heard(trail)
  expect trip.furthest_heard(trail) <= on_whole + 2.0 * mower.tolerance
}

// Returns the furthest that the vehicle had stayed from a waypoint, up to when it heard of it.
fn Trip.widest_miss(self, trail: [Point]) -> F64 {
  var widest = 0.0
  for now, tick in @ticks {
    for index in tick.command.passed {
      distances = @ticks[..=now].map(earlier => (trail[index] - earlier.pose.position).length())
      widest = max(widest, distances.min() else panic("there's a tick"))
    }
  }

  widest
}

// It may miss a goal that comes with no straight to line up on. It may also hear of a waypoint well
// after it has gone by, where jitter makes the route double back.
test "a cart follows a trail to its end" (leader: Leader) {
  set_time_limit(120s)
  trail = Leader { ..leader, heading: 0 }.trail(2.0)
  var trip = Trip.new(trail[..1], cart)
  trip.trail(trail, leader.at_a_time, may_drive: true)
  trip.run()
  expect trip.reported_all(trail) and trip.last_command().status.is_final()
  expect trip.ticks.all(tick => tick.command.status is not :off_route)

  // Together, these can scatter the points beyond the tolerance. A cart then circles, as README.md
  // says, at places that depend on how the points were merged.
  if leader.zigzag is not none and leader.noise is not none { return }
  on_whole = drive(trail, cart).widest_miss(trail)
  expect trip.widest_miss(trail) <= on_whole + 2.0 * cart.tolerance
}
