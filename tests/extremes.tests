// Tries to make the package panic, hang or give a NaN, with numbers that it says it accepts.
import pursuit { Command, Follower, Limits, Point, Pose, Tuning, Waypoint, point }

// Sizes run from the smallest setting to the largest, by powers of 100.
type Power = Int where -6 <= it <= 6

fn size(power: Power) -> F64 { (100.0).powi(power).clamp(1e-12, 1e12) }

data Sizes {
  speed: Power,
  turn_rate: Power,
  acceleration: Power,
  radius: Power?,
  allowed: Power,
  tolerance: Power,
  lag: Power?,
  lookahead_time: Power,
  min_lookahead: Power?,
}

fn Sizes.follower(self, route: [Point], extras: [Extra]) -> Follower {
  allowed_distance = max(size(@allowed), 2e-12)
  limits = Limits {
    max_speed: size(@speed),
    max_turn_rate: size(@turn_rate),
    max_acceleration: size(@acceleration),
    min_turn_radius: @radius.map(size) else 0.0,
    allowed_distance,
    tolerance: min(size(@tolerance), allowed_distance.nextafter(0.0)),
    lag: @lag.map(size) else 0.0,
  }

  tuning = Tuning { lookahead_time: size(@lookahead_time), min_lookahead: @min_lookahead.map(size) }
  if extras.is_empty() { return Follower.new(route, limits, tuning) }
  Follower.from_waypoints(with_extras(route, extras), limits, tuning)
}

// Squaring one of the first two gives 0, or a number with hardly any digits.
table Length | value: F64 {
  least      | 5e-324
  subnormal  | 2e-162
  tiny       | 1e-12
  one        | 1.0
  large      | 1e6
  huge       | 1e12
}

type Count = Int where -2 <= it <= 2

// Steps of very different lengths make legs that vanish when they're added to the route's length.
data Step { x: Count, y: Count, length: Length }
type Steps = List<Step> where it.size <= 6

fn within_range(place: Point) -> Point { place.map(number => number.clamp(-1e12, 1e12)) }

fn Step.after(self, start: Point) -> Point {
  within_range(start + point(F64(@x), F64(@y)) * @length.value)
}

fn route_from(start: Point, steps: Steps) -> List<Point> {
  var route: List<Point> = [start]
  for step in steps { route.push(step.after(route[route.size - 1])) }
  route
}

table Wait | time: Duration {
  no_time  | 0s
  instant  | 1us
  usual    | 50ms
  long     | 1h
  longest  | Duration.from_ms(Int.max_value())
}

// What a route's waypoints carry, in turn.
data Extra { limit: Power?, wait: Wait?, needs_release: Bool }

fn with_extras(route: [Point], extras: [Extra]) -> List<Waypoint> {
  List.filled_by(route.size, index => {
    extra = extras[index % extras.size]
    var waypoint = Waypoint { position: route[index], speed_limit: extra.limit.map(size) }
    if extra.wait is some(wait) {
      waypoint.wait = if extra.needs_release { :until_released } else { :timed(wait.time) }
    }

    waypoint
  })
}

// A vehicle that's put just anywhere is nearly always off the route, and is then never steered. So
// these keep it near.
type Action =
  | obey(Wait)
  | nudge(Step, Wait)
  | go_to_aim(Step, Wait)
  | go_to_waypoint(u8, Step, Wait)
  | face(Count, Length)
  | switch_route(Steps)
  | add(Steps, List<Extra>)
  | release

fn is_sound(follower: Follower, command: Command) -> Bool {
  aim = command.aim else point(0.0, 0.0)
  bias = follower.bias()
  [command.speed, command.turn_rate, aim.x, aim.y, bias.pull, bias.slip_angle].all(
    number => number.is_finite()
  )
    and 0.5 <= follower.lookahead_scale() <= 4.0
    and 0.0 <= follower.progress() <= follower.route_length()
}

fn check_trip(sizes: Sizes, start: Step, steps: Steps, actions: [Action], extras: [Extra] = []) {
  var route = route_from(start.after(point(0.0, 0.0)), steps)
  var follower = sizes.follower(route, extras), pose = Pose { position: route[0], heading: 0.0 }
  var command = follower.update(pose, 50ms)
  expect command.status != :off_route and is_sound(follower, command)
  for action in actions {
    var wait = Wait.usual
    match action {
      :obey(given) => {
        wait = given
        seconds = wait.time.float_seconds()
        pose.heading = (pose.heading + command.turn_rate * seconds).clamp(-1e12, 1e12)
        forward = point(pose.heading.cos(), pose.heading.sin())
        pose.position = within_range(pose.position + forward * (command.speed * seconds))
      }
      :nudge(step, given) => {
        wait = given
        pose.position = step.after(pose.position)
      }
      :go_to_aim(step, given) => {
        wait = given
        pose.position = step.after(command.aim else pose.position)
      }
      :go_to_waypoint(index, step, given) => {
        wait = given
        pose.position = step.after(route[Int(index) % route.size])
      }
      :face(count, length) => pose.heading = (F64(count) * length.value).clamp(-1e12, 1e12)
      :switch_route(others) => {
        route = route_from(pose.position, others)
        if extras.is_empty() {
          follower.switch_route(route)
        } else {
          follower.switch_to_waypoints(with_extras(route, extras))
        }
      }
      :add(more, carried) => {
        added = route_from(route[route.size - 1], more)[1..]
        route.extend(added)
        if carried.is_empty() {
          follower.add_points(added)
        } else {
          follower.add_waypoints(with_extras(added, carried))
        }
      }
      :release => follower.release()
    }

    command = follower.update(pose, wait.time)
    expect is_sound(follower, command)
  }
}

test "a vehicle that stays near its route is steered, whatever the sizes" (
  sizes: Sizes,
  start: Step,
  steps: Steps,
  actions: List<Action>,
) {
  check_trip(sizes, start, steps, actions)
}

test "it's steered whatever the sizes of its limits and waits, too" (
  sizes: Sizes,
  start: Step,
  steps: Steps,
  actions: List<Action>,
  extras: List<Extra>,
) {
  check_trip(sizes, start, steps, actions, extras)
}

fn Step.new(x: Count, y: Count, length: Length) -> Step { Step { x, y, length } }

test "wild steps don't teach a slip angle that's too large to steer by" {
  sizes = Sizes {
    speed: 4,
    turn_rate: 0,
    acceleration: 5,
    radius: 4,
    allowed: 4,
    tolerance: -6,
    lag: 1,
    lookahead_time: 0,
    min_lookahead: none,
  }

  still = Step(0, 0, :one)
  steps: Steps = [Step(0, -1, :large), Step(1, -1, :large), Step(2, 1, :large), Step(1, 0, :large)]
  actions: List<Action> = [
    :face(1, :large),
    :nudge(Step(-1, 0, :huge), :long),
    :face(1, :tiny),
    :nudge(still, :longest),
    :switch_route([Step(1, 0, :huge)]),
    :face(0, :one),
    :nudge(Step(2, -1, :large), :long),
    :face(0, :one),
    :go_to_waypoint(1, still, :long),
    :face(2, :one),
    :nudge(still, :usual),
    :switch_route([]),
    :switch_route([Step(1, 1, :one)]),
    :go_to_waypoint(0, still, :usual),
    :switch_route([Step(0, 1, :large)]),
    :nudge(still, :no_time),
    :switch_route([Step(0, 1, :one)]),
    :nudge(still, :usual),
  ]
  check_trip(sizes, still, steps, actions)
}
