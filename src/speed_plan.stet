// How fast a vehicle may go at each place on a route, so that it slows in time for what's ahead.
import ./geometry { Point, distance }
import ./route { End, Route }
import ./settings { Limits, Settings }
import ./turnarounds { Turnaround, find_turnarounds }

// The turn begins when the aim reaches the corner, and takes as long again after it. So the speed
// holds for `span` on each side.
data Corner { along: F64, position: Point, speed: F64, span: F64 }

// This has the corners that can't be taken at full speed, in order along the route.
pub type SpeedPlan { corners: List<Corner>, longest_span: F64 }

pub fn SpeedPlan.new(route: Route, settings: Settings) -> SpeedPlan {
  var corners = List<Corner>(), longest_span = 0.0
  turnarounds = find_turnarounds(route)
  for leg in route.legs[1..] {
    close_up = close_up_speed(route, turnarounds, leg.start, settings)
    speed = min(corner_speed(route, leg.start, settings), close_up)
    if speed == settings.limits.max_speed { continue }
    span = settings.lookahead_at(speed)
    corners.push(Corner { along: leg.start, position: leg.from, speed, span })
    longest_span = max(longest_span, span)
  }

  SpeedPlan { corners, longest_span }
}

// Returns the fastest speed that the corners allow, if it will be held for the given time.
pub fn SpeedPlan.speed_at(
  self,
  position: Point,
  along: F64,
  seconds: F64,
  limits: Limits,
  end: End,
) -> F64 {
  var speed = limits.max_speed
  first = @corners.partition_point(corner => corner.along < along - @longest_span)
  for corner in @corners[first..] {
    if end.hides_turn_at(corner.along) { break }
    ahead = corner.along - along
    if ahead < -corner.span { continue }

    // If there's room to stop before this corner, neither it nor any later one matters yet.
    if approach_speed(ahead / most_winding - @longest_span, 0.0, seconds, limits) >= speed { break }
    room = room_before(corner.position, ahead, position) - corner.span
    speed = min(speed, approach_speed(room, corner.speed, seconds, limits))
  }

  speed
}

// A stretch is under this many times as long as the line between its ends.
pub const most_winding = 3.0

// Returns how far a vehicle has to brake in, before a place that's `ahead` of it along the route.
// That can be much less than `ahead`, since it may drive straight across a zigzag. A place that's
// closer still is on a later stretch, and the vehicle has to go around to it.
pub fn room_before(place: Point, ahead: F64, position: Point) -> F64 {
  min(ahead, max(distance(position, place), ahead / most_winding))
}

// Returns the fastest speed that can be held for the given time, and then brought down to
// `final_speed`, within a distance. It counts on only half the braking, so that a vehicle that lags
// can catch up.
pub fn approach_speed(room: F64, final_speed: F64, seconds: F64, limits: Limits) -> F64 {
  braking = limits.max_acceleration / 2.0
  delay = braking * seconds
  shed = 2.0 * braking * max(room, 0.0)
  max(final_speed, (delay * delay + final_speed * final_speed + shed).sqrt() - delay)
}

// Slowing down brings the aim closer, which turns a vehicle back before it runs out of room. This
// begins a quarter of the way out, and never stops the vehicle, since it has to drive to get back.
pub fn straying_speed(offset: F64, limits: Limits) -> F64 {
  room_left = 1.0 - offset / limits.allowed_distance
  limits.max_speed * (room_left / 0.75).clamp(0.2, 1.0)
}

// A slower vehicle aims closer, and so takes a corner more tightly. This looks for the fastest
// speed whose own turn it can hold, and that doesn't cut too deep.
fn corner_speed(route: Route, corner: F64, settings: Settings) -> F64 {
  limits = settings.limits
  var speed = limits.max_speed
  loop {
    lookahead = settings.lookahead_at(speed)
    if lookahead <= settings.min_lookahead { break }
    if speed <= turning_speed(route, corner, lookahead, limits)
        and not cuts_too_deep(route, corner, lookahead, limits) {
      return speed
    }

    speed *= 0.9
  }

  // However long the tuning's minimum is, the aim is brought closer where there's no room for it.
  var closest = settings.min_lookahead
  while cuts_too_deep(route, corner, closest, limits) { closest *= 0.9 }
  min(speed, turning_speed(route, corner, closest, limits))
}

fn turning_speed(route: Route, corner: F64, lookahead: F64, limits: Limits) -> F64 {
  limits.speed_for(route.bend_at(corner, lookahead) / lookahead)
}

fn cuts_too_deep(route: Route, corner: F64, lookahead: F64, limits: Limits) -> Bool {
  route.shortcut_gap(corner - lookahead / 2.0, corner + lookahead / 2.0) > limits.deepest_cut()
}

// From a long way off, a zigzag or a short step back can look straight. This looks at a corner from
// close by, and returns the fastest speed for what's too sharp or too deep to be driven across.
fn close_up_speed(route: Route, turnarounds: [Turnaround], corner: F64, settings: Settings) -> F64 {
  limits = settings.limits
  allowed = limits.allowed_distance

  // The vehicle turns around where a stretch ends, so it has to be able to stop there.
  so_far = turnarounds[..turnarounds.partition_point(turnaround => turnaround.to <= corner)]
  if so_far.last() is some(latest) and latest.from > corner - allowed {
    return approach_speed(allowed, 0.0, 0.0, limits)
  }

  // A shortcut misses by no more than its reach, so a shorter one than this needn't be tried.
  var reach = 1.25 * allowed
  while 2.0 * reach < settings.lookahead_at(limits.max_speed) {
    if route.shortcut_gap(corner - reach, corner + reach) > allowed {
      return limits.speed_for(route.bend_at(corner, reach) / (2.0 * reach))
    }

    reach *= 1.25
  }

  limits.max_speed
}
