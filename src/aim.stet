// Chooses the point on the route that a vehicle steers toward.
import ./geometry { Point, not_nan }
import ./route { Route }
import ./settings { Limits, Settings }
import ./tracker { Fix, Tracker }

// Steering is unstable if a vehicle gets most of the way to its aim between two updates.
const updates_per_lookahead = 2.5

// Returns how far to look at a speed, with the given time between updates.
pub fn open_lookahead(speed: F64, scale: F64, seconds: F64, settings: Settings) -> F64 {
  claim if speed >= 0.0 and seconds >= 0.0 { not (result < 0.0) }

  max(scale * settings.lookahead_at(speed), updates_per_lookahead * speed * seconds)
}

// Shortens a lookahead near a corner. However much a vehicle weaves, it needs a close aim there.
pub fn fit_lookahead(route: Route, along: F64, wanted: F64, settings: Settings) -> F64 {
  claim if not (wanted < 0.0) { not (result < 0.0) }

  var lookahead = wanted
  while lookahead > settings.min_lookahead
      and deepest_gap(route, along, lookahead) > settings.limits.deepest_cut() {
    lookahead *= 0.9
  }

  lookahead
}

// This looks behind as well as ahead, since a vehicle is still turning after it has passed a
// corner.
fn deepest_gap(route: Route, along: F64, lookahead: F64) -> F64 {
  behind = route.shortcut_gap(along - lookahead, along)
  around = route.shortcut_gap(along - lookahead / 2.0, along + lookahead / 2.0)
  max(max(behind, around), route.shortcut_gap(along, along + lookahead))
}

pub data Aim {
  position: Point,
  along: F64,
  // The most by which the straight line to it misses a corner on the way.
  miss: F64,
}

// The aim waits at a station or a sharp turn, or the vehicle would turn back before it got there.
// It's brought closer until there's room to drive straight at it. This doesn't look at the heading,
// so the aim holds still while a vehicle turns on the spot to face it.
pub fn Aim.new(tracker: Tracker, position: Point, fix: Fix, lookahead: F64, limits: Limits) -> Aim {
  proved require 0.0 <= fix.along <= tracker.end().along
    and not (fix.offset < 0.0 or lookahead < 0.0)

  claim never panics except [geometry.not_nan]

  route = tracker.route
  widest = limits.narrowed_by(route.shift).widest_swing(fix.offset)
  var reach = lookahead
  if fix.is_outlying(route, limits) { reach = min(reach, fix.offset / 4.0) }
  loop {
    invariant not (reach < 0.0)

    furthest = fix.along + not_nan(reach)
    along = tracker.stretch_end(fix.along, furthest) else furthest
    aim = route.point_at(along)
    miss = route.widest_miss(position, aim, fix.along, along)
    if miss <= widest { return Aim { position: aim, along, miss } }
    reach *= 0.9
  }
}

// Returns the fastest speed at which a vehicle is steered often enough over a distance.
pub fn steady_speed(length: F64, seconds: F64) -> F64 {
  if seconds == 0.0 { return F64.infinity() }
  length / (updates_per_lookahead * seconds)
}
