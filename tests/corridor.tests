// A vehicle that obeys exactly, and has the room that it needs, is never steered off its route.
import math { pi, tau }
import pursuit { Limits, Point, Pose, Tuning, point }
import ../demo/vehicle { Faults }
import ../src/helpers { runner }
import ./dials { Build, Dial, Knobs, by_ratio, evenly, toward }
import ./trips { Trip, distance_from }

// Drives a vehicle that's going at a speed when it gets its route.
fn drive_from(
  pose: Pose,
  speed: F64,
  route: [Point],
  limits: Limits,
  period: Duration,
  tuning: Tuning = Tuning {},
  time_limit: Duration = 20m,
) -> Trip {
  run_up = [pose.position, pose.position + toward(pose.heading) * 1e6]
  var trip = Trip.new(run_up, limits, Faults {}, period, tuning)
  trip.vehicle.pose = pose
  time = Duration.from_ms((1000.0 * speed / limits.max_acceleration).to_int_clamped(0, 1_000_000))
  trip.speed_before = trip.follower.update(pose, time).speed
  trip.follower.switch_route(route)
  trip.run(time_limit)
  trip
}

// A route of two legs, with a corner of any angle.
fn bent_route(bend: Dial) -> List<Point> {
  corner = point(12.0, 0.0)
  [point(0.0, 0.0), corner, corner + toward(evenly(bend, 0.0, tau)) * 8.0]
}

// Anywhere beside the first half of that route's first leg, facing any way.
data Start { along: Dial, offset: Dial, side: Dial, heading: Dial }

fn Start.pose(self) -> Pose {
  aside = toward(evenly(@side, 0.0, tau)) * evenly(@offset, 0.0, 0.9999)
  Pose {
    position: point(evenly(@along, 0.0, 6.0), 0.0) + aside,
    heading: evenly(@heading, 0.0, tau),
  }
}

// Returns the fastest speed from which braking straight ahead stays this near to the first leg.
fn brakable_speed(pose: Pose, route: [Point], within: F64, limits: Limits) -> F64 {
  var room = 0.0
  while distance_from(route[..2], pose.position + toward(pose.heading) * (room + 0.02)) <= within {
    room += 0.02
  }

  (2.0 * limits.max_acceleration * room).sqrt()
}

test "from rest, a vehicle that turns on the spot arrives from any start" (
  build: Build,
  start: Start,
  bend: Dial,
) {
  limits = build.limits()
  route = bent_route(bend)
  trip = drive_from(start.pose(), 0.0, route, limits, build.interval())
  expect trip.is_complete(route) and trip.stays_within(route, limits) and trip.keeps_to(limits)
}

test "on the move, it arrives from any start where it has room to brake" (
  build: Build,
  start: Start,
  bend: Dial,
  pace: Dial,
) {
  limits = build.limits()
  route = bent_route(bend)
  speed = brakable_speed(start.pose(), route, 1.0, limits) * evenly(pace, 1.0, 0.3)
  trip = drive_from(start.pose(), speed, route, limits, build.interval())
  expect trip.is_complete(route) and trip.stays_within(route, limits) and trip.keeps_to(limits)
}

// It's measured in the same place before and after it gets its route, though it was told to drive.
test "a vehicle that gets its route on the move isn't taken to be in a head current" {
  build = Build { speed: 0, turn_rate: 0, acceleration: 58, tolerance: 0, period: 75 }
  pose = Start { along: 0, offset: 0, side: 0, heading: 5 }.pose()
  route = bent_route(0)
  speed = brakable_speed(pose, route, 1.0, build.limits()) * evenly(34, 1.0, 0.3)
  expect drive_from(pose, speed, route, build.limits(), build.interval()).is_complete(route)
}

// Turning at once would take it through the wall.
test "a vehicle that's going fast the wrong way along its route arrives" (
  build: Build,
  slant: Dial,
) {
  limits = build.limits()
  route = bent_route(0)
  pose = Pose { position: point(10.0, 0.0), heading: pi + evenly(slant, -0.3, 0.3) }
  trip = drive_from(pose, brakable_speed(pose, route, 1.0, limits), route, limits, build.interval())
  expect trip.is_complete(route) and trip.stays_within(route, limits) and trip.keeps_to(limits)
}

test "a cart on the route whose circle fits arrives, whichever way it faces" (
  build: Build,
  radius: Dial,
  heading: Dial,
) {
  limits = Limits { ..build.limits(), min_turn_radius: evenly(radius, 0.48, 0.02) }
  route = bent_route(0)
  pose = Pose { position: route[0], heading: evenly(heading, 0.0, tau) }
  trip = drive_from(pose, 0.0, route, limits, build.interval())
  expect trip.is_complete(route) and trip.stays_within(route, limits) and trip.keeps_to(limits)
}

// A leg that's much shorter than a fast vehicle's lookahead. It's longer than any tolerance, so
// that no waypoint is merged.
data Jog { heading: Dial, length: Dial }
type Jogs = List<Jog> where 1 <= it.size <= 4
type Repeats = Int where 1 <= it <= 8

// Repeating the jogs makes zigzags, stairs and loops, which can look straight from afar.
fn jogging_route(jogs: Jogs, repeats: Repeats) -> List<Point> {
  var route = bent_route(0)
  for _ in 0..repeats {
    for jog in jogs {
      leg = toward(evenly(jog.heading, 0.0, tau)) * by_ratio(jog.length, 0.55, 6.0)
      route.push(route[route.size - 1] + leg)
    }
  }

  route + [route[route.size - 1] + point(20.0, 0.0)]
}

test "it arrives whatever turns lie between two straights" (
  build: Build,
  start: Start,
  jogs: Jogs,
  repeats: Repeats,
) {
  route = jogging_route(jogs, repeats)
  limits = build.limits()
  trip = drive_from(start.pose(), 0.0, route, limits, build.interval())
  expect trip.is_complete(route) and trip.stays_within(route, limits) and trip.keeps_to(limits)
}

// It's past the sidestep when its aim falls behind it, and it has room to brake if it holds its
// line.
test "a fast vehicle that grazes a sidestep doesn't swerve" {
  build = Build { speed: 1, turn_rate: 68, acceleration: 31, tolerance: 0, period: 18 }
  start = Start { along: 1, offset: 27, side: 6, heading: 3 }
  step = point(20.0, 0.0) + toward(evenly(65, 0.0, tau)) * by_ratio(2, 0.55, 6.0)
  route = bent_route(0) + [step, step + point(20.0, 0.0)]
  expect drive_from(start.pose(), 0.0, route, build.limits(), build.interval()).is_complete(route)
}

test "a cart arrives from any start where its circle fits on either side" (
  build: Build,
  radius: Dial,
  start: Start,
) {
  limits = Limits { ..build.limits(), min_turn_radius: evenly(radius, 0.48, 0.02) }
  route = bent_route(0)
  pose = start.pose()
  has_room = [pi / 2.0, -pi / 2.0].any(side => {
    center = pose.position + toward(pose.heading + side) * limits.min_turn_radius
    distance_from(route, center) + limits.min_turn_radius <= 0.97 * limits.allowed_distance
  })

  if not has_room { return }
  trip = drive_from(pose, 0.0, route, limits, build.interval())
  expect trip.is_complete(route) and trip.stays_within(route, limits) and trip.keeps_to(limits)
}

test "a cart whose circle barely fits still turns around" {
  (turn_rate, period, start) = each(
    (5, 86, Start { along: 0, offset: 4, side: 61, heading: 49 }),
    (13, 90, Start { along: 0, offset: 5, side: 41, heading: 46 }),
    (65, 13, Start { along: 0, offset: 12, side: 28, heading: 39 }),
  )
  build = Build { speed: 0, turn_rate, acceleration: 0, tolerance: 0, period }
  limits = Limits { ..build.limits(), min_turn_radius: 0.48 }
  route = bent_route(0)
  expect drive_from(start.pose(), 0.0, route, limits, build.interval()).is_complete(route)
}

// A waypoint that's within the tolerance of another, and so is merged into it.
data Stray { corner: Dial, heading: Dial, distance: Dial }
type Strays = List<Stray> where 1 <= it.size <= 6

fn with_strays(route: [Point], strays: Strays, tolerance: F64) -> List<Point> {
  var rough = List<Point>()
  for index, corner in route {
    for stray in strays.filter(stray => stray.corner % route.size == index) {
      rough.push(
        corner
          + toward(evenly(stray.heading, 0.0, tau)) * evenly(stray.distance, 0.99 * tolerance, 0.0)
      )
    }

    rough.push(corner)
  }

  rough
}

// The legs that it's steered along can be nearly the allowed distance from the caller's line.
test "it arrives from any start, however far merging moves the route" (
  build: Build,
  tolerance: Dial,
  start: Start,
  bend: Dial,
  strays: Strays,
) {
  limits = Limits { ..build.limits(), tolerance: by_ratio(tolerance, 0.95, 0.05) }
  route = with_strays(bent_route(bend), strays, limits.tolerance)

  // A start that's only beside the way back is on another branch, and is rightly stopped.
  corner = route.find(bent_route(bend)[1]) else panic("the corner is kept")
  if distance_from(route[..corner + 1], start.pose().position) > 0.9999 { return }
  trip = drive_from(start.pose(), 0.0, route, limits, build.interval())
  expect trip.is_complete(route) and trip.stays_within(route, limits) and trip.keeps_to(limits)
}

test "a vehicle that's only on the route thanks to a merged waypoint finds its way in" {
  limits = Limits { ..runner, allowed_distance: 1.0, tolerance: 0.5 }
  route = [point(-0.25, -0.4), point(0.0, 0.0), point(20.0, 0.0)]
  position = route[0] + toward(-evenly(8 * each(0..=12), 0.0, pi)) * 0.9999
  pose = Pose { position, heading: evenly(8 * each(0..12), 0.0, tau) }
  trip = drive_from(pose, 0.0, route, limits, 16ms)
  expect trip.is_complete(route) and trip.stays_within(route, limits)
}

test "a fast vehicle that's heading in from there doesn't shoot across" {
  limits = Limits {
    ..runner,
    max_speed: 34.0,
    max_turn_rate: 1.5,
    allowed_distance: 1.0,
    tolerance: 0.58,
  }

  route = [
    point(0.0, 0.0),
    point(11.87, 0.12),
    point(12.0, -0.55),
    point(12.0, 0.0),
    point(40.0, 0.0),
  ]
  pose = Pose { position: point(5.5, 0.98), heading: 4.96 }
  expect drive_from(pose, brakable_speed(pose, route, 1.0, limits), route, limits, 13ms)
    .is_complete(route)
}

// The leg runs from (0, 0) to (40, 0), but the caller's line is 0.4 to its left by the far end.
test "a fast vehicle has the room to brake that the caller's line gives it" {
  limits = Limits { ..runner, max_acceleration: 10.0, allowed_distance: 1.0, tolerance: 0.5 }
  route = [point(0.0, 0.0), point(40.0, 0.4), point(40.0, 0.0)]
  pose = Pose {
    position: point(30.0, each(-0.6, 0.3, 1.2)),
    heading: evenly(each(0..96), 0.0, tau),
  }

  trip = drive_from(pose, brakable_speed(pose, route, 1.0, limits), route, limits, 16ms)
  expect trip.is_complete(route) and trip.stays_within(route, limits)
}

test "it arrives with any tuning, from any start where it has room to brake" (
  build: Build,
  knobs: Knobs,
  start: Start,
  pace: Dial,
  jogs: Jogs,
) {
  limits = build.limits()
  route = jogging_route(jogs, 2)
  speed = brakable_speed(start.pose(), route, 1.0, limits) * evenly(pace, 1.0, 0.0)
  trip = drive_from(start.pose(), speed, route, limits, build.interval(), knobs.tuning())
  expect trip.is_complete(route) and trip.stays_within(route, limits) and trip.keeps_to(limits)
}

test "a cart whose circle fits arrives with any tuning" (
  build: Build,
  knobs: Knobs,
  radius: Dial,
  heading: Dial,
  bend: Dial,
) {
  limits = Limits { ..build.limits(), min_turn_radius: evenly(radius, 0.4, 0.02) }
  route = bent_route(bend) + [point(40.0, 0.0)]
  pose = Pose { position: route[0], heading: evenly(heading, 0.0, tau) }
  trip = drive_from(pose, 0.0, route, limits, build.interval(), knobs.tuning())
  expect trip.is_complete(route) and trip.stays_within(route, limits) and trip.keeps_to(limits)
}

test "a long minimum lookahead doesn't hide a sidestep from the speed plan" {
  build = Build { speed: 6, turn_rate: 14, acceleration: 30, tolerance: 0, period: 26 }
  start = Start { along: 0, offset: 22, side: 11, heading: 15 }
  jogs: Jogs = [
    Jog { heading: 7, length: 4 },
    Jog { heading: 4, length: 93 },
    Jog { heading: 24, length: 1 },
  ]
  route = jogging_route(jogs, 2)
  speed = brakable_speed(start.pose(), route, 1.0, build.limits()) * evenly(5, 1.0, 0.0)
  tuning = Tuning { lookahead_time: 0.05, min_lookahead: 10.0 }
  expect drive_from(start.pose(), speed, route, build.limits(), build.interval(), tuning)
    .is_complete(route)
}

// A straight, and then a zigzag that's shallow enough to be driven across. The straight lets a
// vehicle come to it at speed.
data Zigzag { run_up: Dial, slant: Dial, leg: Dial, length: Dial }

fn Zigzag.route(self, tolerance: F64) -> List<Point> {
  tooth = toward(evenly(@slant, 68.0, 45.0).to_radians()) * by_ratio(@leg, 1.01 * tolerance, 1.0)
  count = (by_ratio(@length, 200.0, 5.0) / tooth.x).to_int_clamped(2, 2000)
  [point(-by_ratio(@run_up, 1.0, 200.0), 0.0)]
    + List.filled_by(count, i => point(tooth.x * F64(i), tooth.y * F64(i % 2)))
}

// With a close aim, a sluggish vehicle stops to turn at each of hundreds of corners.
fn drive_along(route: [Point], build: Build, knobs: Knobs) -> Trip {
  start = Pose { position: route[0], heading: 0.0 }
  drive_from(start, 0.0, route, build.limits(), build.interval(), knobs.tuning(), 3h)
}

// No way to the goal is shorter than the straight line, and this one never turns away from it.
test "on a zigzag, it's never too fast to stop at the goal" (
  build: Build,
  knobs: Knobs,
  zigzag: Zigzag,
) {
  set_time_limit(120s)
  limits = build.limits()
  route = zigzag.route(limits.tolerance)
  trip = drive_along(route, build, knobs)
  expect trip.is_complete(route)
  for tick in trip.ticks {
    to_go = (route[route.size - 1] - tick.pose.position).length()
    expect tick.command.speed.powi(2) / (2.0 * limits.max_acceleration) <= to_go
  }
}

test "it makes any turn that comes after a zigzag" (
  build: Build,
  knobs: Knobs,
  zigzag: Zigzag,
  bend: Dial,
) {
  set_time_limit(120s)
  limits = build.limits()
  var route = zigzag.route(limits.tolerance)
  route.push(route[route.size - 1] + toward(pi + evenly(bend, 0.0, tau)) * 20.0)
  trip = drive_along(route, build, knobs)
  expect trip.is_complete(route) and trip.keeps_to(limits)
}

// A step to the side and a step back, each of which is shallow enough to be driven across.
data Bump { slant: Dial, depth: Dial, width: Dial, gap: Dial }
type Bumps = List<Bump> where 1 <= it.size <= 4

// The first straight is long enough for a vehicle with weak brakes to get up to speed.
fn bumpy_route(bumps: Bumps, repeats: Repeats, tolerance: F64) -> List<Point> {
  var route: List<Point> = [point(0.0, 0.0), point(300.0, 0.0)]
  for _ in 0..repeats {
    for bump in bumps {
      slant = evenly(bump.slant, 70.0, 130.0).to_radians()
      depth = by_ratio(bump.depth, 1.01 * tolerance, 1.0)
      for leg in [
        toward(slant) * depth,
        point(by_ratio(bump.width, 1.1, 10.0), 0.0),
        toward(-slant) * depth,
        point(by_ratio(bump.gap, 30.0, 0.55), 0.0),
      ] {
        route.push(route[route.size - 1] + leg)
      }
    }
  }

  route + [route[route.size - 1] + point(300.0, 0.0)]
}

test "however long its steps are, its progress keeps up with it" (
  build: Build,
  knobs: Knobs,
  period: Dial,
  bumps: Bumps,
  repeats: Repeats,
) {
  limits = Limits { ..build.limits(), max_acceleration: by_ratio(build.acceleration, 2.0, 400.0) }
  route = bumpy_route(bumps, repeats, limits.tolerance)
  start = Pose { position: route[0], heading: 0.0 }
  trip = drive_from(start, 0.0, route, limits, 1s - 10ms * period, knobs.tuning(), 3h)
  expect trip.is_complete(route) and trip.stays_within(route, limits)
  for tick in trip.ticks {
    behind = (tick.pose.position - trip.follower.point_at(tick.progress)).length()
    expect behind <= limits.allowed_distance + limits.tolerance
  }
}

// Teeth this deep keep pulling the aim in, faster than the vehicle can slow down for it.
test "one update never swings a vehicle far past its aim" (
  build: Build,
  knobs: Knobs,
  width: Dial,
  depth: Dial,
) {
  tooth = point(evenly(width, 0.5, 2.0), evenly(depth, 0.6, 1.0))
  route = List.filled_by(100, i => point(tooth.x * F64(i), tooth.y * F64(i % 2)))
  trip = drive_along(route, build, knobs)
  expect trip.is_complete(route) and trip.stays_within(route, build.limits())
  for tick in trip.ticks {
    to_aim = (tick.command.aim else continue) - tick.pose.position
    forward = toward(tick.pose.heading)
    bearing = forward.cross(to_aim).atan2(forward.dot(to_aim))
    turn = tick.command.turn_rate * build.interval().float_seconds()
    expect turn.abs() <= 1.5 * bearing.abs() + 0.02
  }
}
