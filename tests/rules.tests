// The rules in NOTES.md, checked against plain geometry that shares nothing with the package.
import pursuit { Follower, Limits, Point, Pose, Tuning, point }
import random
import ../src/helpers { mower, points }
import ./trips { Cells, Spacing, distance_from, grid_route }

// The test moves the vehicle itself, so it knows which branch the vehicle is really on.
test "progress stays with a vehicle that's on its route, wherever that crosses" (
  cells: Cells,
  seed: u8,
) {
  route = grid_route(cells, 20)
  var follower = Follower.new(route, mower), rng = random.new(seed), leg_start = 0.0
  for i in 1..route.size {
    length = (route[i] - route[i - 1]).length()
    for step in 1..=50 {
      share = F64(step) / 50.0
      error = point(rng.float() - 0.5, rng.float() - 0.5) * 0.04
      command = follower.update(
        Pose { position: route[i - 1].mix(route[i], share) + error, heading: 0.0 },
        100ms,
      )
      expect command.status != :off_route
      expect follower.progress().is_near(leg_start + share * length, 3.0 * mower.tolerance)
    }

    leg_start += length
  }

  expect route.size == 1 or follower.passed_count() == route.size
}

type Coordinate = Int where -20 <= it <= 100

// The wider ones merge many of a grid's waypoints.
table Tolerance | value: F64 {
  usual         | 0.1
  wide          | 0.4
  widest        | 0.95
}

test "wherever a vehicle is put, it's only driven near the route" (
  cells: Cells,
  spacing: Spacing,
  tolerance: Tolerance,
  places: List<(Coordinate, Coordinate, u8)>,
) {
  route = grid_route(cells, spacing)
  var follower = Follower.new(route, Limits { ..mower, tolerance: tolerance.value }), speed = 0.0
  for (x, y, heading) in places {
    position = point(F64(x), F64(y)) / 20.0
    command = follower.update(Pose { position, heading: F64(heading) }, 100ms)
    if command.status is :following {
      expect distance_from(route, position) <= mower.allowed_distance + 1e-9
      expect (command.speed - speed).abs() <= 0.1 * mower.max_acceleration + 1e-12
    }

    speed = command.speed
  }
}

test "anywhere within the allowed distance of the first leg is on the route" (
  cells: Cells,
  spacing: Spacing,
  tolerance: Tolerance,
  x: Coordinate,
  y: Coordinate,
) {
  route = grid_route(cells, spacing)
  position = point(F64(x), F64(y)) / 20.0
  var follower = Follower.new(route, Limits { ..mower, tolerance: tolerance.value })
  status = follower.update(Pose { position, heading: 0.0 }, 0s).status
  if distance_from(route.first_items(2), position) < mower.allowed_distance - 1e-9 {
    expect status != :off_route
  }
}

// Merging moves each of these routes, and none of them turns far enough to end its first stretch.
test "the edge is where the caller's waypoints put it, even if some are merged" {
  route = points(
    each<List<(F64, F64)>>(
      [(0.0, 0.0), (10.0, 0.0), (10.0, 0.2), (20.0, 0.2)],
      [(0.0, 0.0), (0.09, 0.0), (10.0, 0.0)],
      [(0.0, 0.0), (10.2, 0.1), (9.9, -0.2), (10.0, 0.0)],
      [(0.0, 0.2), (-0.1, 0.0), (0.1, 0.0)],
    )
  )
  fresh = Follower.new(route, Limits { ..mower, tolerance: 0.25 })
  for x in -30..=230 {
    for y in -30..=30 {
      var follower = copy fresh
      position = point(F64(x), F64(y)) / 20.0
      beyond = distance_from(route, position) - mower.allowed_distance
      status = follower.update(Pose { position, heading: 0.0 }, 0s).status
      expect beyond.abs() < 1e-9 or (status == :off_route) == (beyond > 0.0)
    }
  }
}

// Returns the points at the ends of a part of a route, and the waypoints between them.
fn part_of(route: [Point], from: F64, to: F64) -> List<Point> {
  var part = List<Point>(), start = 0.0
  for i in 1..route.size {
    length = (route[i] - route[i - 1]).length()
    if length > 0.0 and start + length > from + 1e-9 and start < to - 1e-9 {
      if part.is_empty() {
        part.push(route[i - 1].mix(route[i], max(from - start, 0.0) / length))
      }

      part.push(route[i - 1].mix(route[i], min((to - start) / length, 1.0)))
    }

    start += length
  }

  part
}

// A line that crosses itself or doubles back has two points that are far closer than the way
// between them is long. Around the sharpest corner that may be cut, they're 0.37 of it apart.
fn is_direct(line: [Point]) -> Bool {
  for first in 0..line.size {
    var length = 0.0
    for last in first + 1..line.size {
      length += (line[last] - line[last - 1]).length()
      if (line[last] - line[first]).length() < 0.36 * length { return false }
    }
  }

  true
}

type Place = Int where 0 <= it <= 200

// The vehicle is put near the route, in any order, since anywhere else it would just be stopped.
test "wherever a vehicle is put, progress skips no loop and no far waypoint" (
  cells: Cells,
  places: List<(Place, Place, Coordinate)>,
) {
  route = grid_route(cells, 40)
  limits = Limits { ..mower, allowed_distance: 0.5 }
  var follower = Follower.new(route, limits), unseen_seconds = 0.0, last = route[0]
  _ = follower.update(Pose { position: route[0], heading: 0.0 }, 0s)
  for (index, share, aside) in places {
    on_route = route[index % route.size].mix(route[(index + 1) % route.size], F64(share) / 200.0)
    position = on_route + point(F64(aside).cos(), F64(aside).sin()) * (F64(aside) / 150.0)
    before = follower.progress()
    command = follower.update(Pose { position, heading: 0.0 }, 100ms)
    expect is_direct(part_of(route, before, follower.progress()))

    unseen_seconds += 0.1
    most = 2.0 * limits.max_speed * unseen_seconds + 5.0 * limits.allowed_distance + 1e-9
    expect follower.progress() - before <= most
    for passed in command.passed {
      expect (route[passed] - position).length() <= most + limits.allowed_distance
    }

    is_jump = (position - last).length() > limits.allowed_distance + 2.0 * limits.max_speed * 0.1
    if command.status is not :off_route and not is_jump { unseen_seconds = 0.0 }
    last = position
  }
}

type Slant = Int where -68 <= it <= 68
type Slants = List<(Slant, Spacing)> where 1 <= it.size <= 12

// These routes are each one stretch, however much they zigzag. The tracker only searches part of
// one, and this shows that it searches enough.
test "a vehicle is found at the nearest place, however roundabout the way there is" (
  slants: Slants,
  index: Place,
  x: Coordinate,
  y: Coordinate,
) {
  var route: List<Point> = [point(0.0, 0.0)]
  for (slant, spacing) in slants {
    heading = F64(slant).to_radians()
    route.push(route[route.size - 1] + point(heading.cos(), heading.sin()) * (F64(spacing) / 4.0))
  }

  position = route[index % route.size] + point(F64(x - 40), F64(y - 40)) / 50.0
  offset = distance_from(route, position)
  var follower = Follower.new(route, mower)
  status = follower.update(Pose { position, heading: 0.0 }, 0s).status
  expect offset.is_near(1.0, 1e-9) or (status == :off_route) == (offset > 1.0)

  // Within the tolerance of the end, the progress goes to the end.
  if status is not :off_route and follower.progress() < follower.route_length() {
    expect (follower.point_at(follower.progress()) - position).length().is_near(offset, 1e-9)
  }
}

table Magnitude | value: F64 {
  tiny          | 1e-12
  small         | 1e-3
  one           | 1.0
  large         | 1e6
  huge          | 1e12
}

type Extreme = Int where 0 <= it <= 6

fn coordinate(extreme: Extreme) -> F64 { [0.0, 1e-300, 1e-12, 1.0, -1.0, 1e12, -1e12][extreme] }

test "numbers at the ends of their ranges give a command, and no NaN" (
  sizes: [Magnitude; 6],
  radius: Magnitude?,
  waypoints: List<(Extreme, Extreme)>,
  measurements: List<(Extreme, Extreme, Extreme, u8)>,
) {
  limits = Limits {
    max_speed: sizes[0].value,
    max_turn_rate: sizes[1].value,
    max_acceleration: sizes[2].value,
    min_turn_radius: radius?.value else 0.0,
    allowed_distance: max(sizes[3].value, 2e-12),
    tolerance: max(min(sizes[4].value, sizes[3].value / 2.0), 1e-12),
  }

  route = [point(0.0, 0.0)] + waypoints.map(((x, y)) => point(coordinate(x), coordinate(y)))
  var follower = Follower.new(route, limits, Tuning { lookahead_time: sizes[5].value })
  for (x, y, heading, time) in measurements {
    pose = Pose { position: point(coordinate(x), coordinate(y)), heading: coordinate(heading) }
    command = follower.update(pose, [0s, 1us, 1s, 1_000_000h][time % 4])
    expect command.speed.is_finite() and command.turn_rate.is_finite()
    expect follower.bias().pull.is_finite() and 0.5 <= follower.lookahead_scale() <= 4.0
  }
}

type Stop = off_route | arrived | missed_goal
type Millis = Int where 1 <= it <= 1000

// A vehicle doesn't gain speed while it stands, so only the time since it set off counts.
test "however long a vehicle stands after a stop, it speeds up within its limit" (
  period: Millis,
  waits: List<(Stop, u16)>,
) {
  limits = Limits { ..mower, max_speed: 50.0, min_turn_radius: 0.1 }
  route = points([(0.0, 0.0), (1e6, 0.0)])
  step = Duration.from_ms(period)
  start = Pose { position: route[0], heading: 0.0 }
  var follower = Follower.new(route, limits)
  for (stop, wait) in waits {
    position = match stop {
      :off_route => point(0.0, 2.0)
      :arrived => route[1]
      :missed_goal => route[1] + point(0.5, 0.0)
    }

    follower.switch_route(route)
    status = follower.update(Pose { position, heading: 0.0 }, step).status
    expect status.name == stop.name
    if status.is_final() { follower.switch_route(route) }

    for count in 1..=3 {
      elapsed = if count == 1 { step + 100ms * Int(wait) } else { step }
      speed = follower.update(start, elapsed).speed
      expect speed.is_near(limits.max_acceleration * (step * count).float_seconds(), 1e-9)
    }
  }
}
