// Rounds for tests to draw, which are routes with stations and slow legs.
import math { tau }
import pursuit { Limits, Point, Waypoint, point }
import ./dials { Build, Dial, by_ratio, evenly, toward }

// The waits that a route's waypoints take in turn, in hundredths of a second.
pub type Waits = List<Dial?> where 1 <= it.size <= 4

pub fn with_stations(route: [Waypoint], waits: Waits) -> List<Waypoint> {
  List.filled_by(route.size, index => {
    var waypoint = route[index]
    if waits[index % waits.size] is some(dial) { waypoint.wait = :timed(10ms * dial) }
    waypoint
  })
}

// It moves a waypoint by up to twice the tolerance, as in a recorded track.
pub data Jitter { heading: Dial, distance: Dial }

pub fn jittered(route: [Point], jitters: [Jitter], tolerance: F64) -> List<Point> {
  List.filled_by(route.size, index => {
    jitter = jitters.get(index) else return route[index]
    route[index]
      + toward(evenly(jitter.heading, 0.0, tau)) * evenly(jitter.distance, 0.0, 2.0 * tolerance)
  })
}

// Returns a cart with room for its circle, and three straights that are long enough for it.
pub fn cart_round(
  build: Build,
  radius: Dial,
  bends: [Dial; 2],
  length: Dial,
) -> (Limits, List<Point>) {
  min_turn_radius = by_ratio(radius, 3.0, 0.1)
  allowed_distance = 2.5 * min_turn_radius + build.limits().tolerance
  limits = Limits { ..build.limits(), min_turn_radius, allowed_distance }
  shortest = 6.0 * min_turn_radius + 2.0 * limits.tolerance
  var points: List<Point> = [point(0.0, 0.0)]
  for bend in [0, bends[0], bends[1]] {
    straight = toward(evenly(bend, 0.0, tau)) * (shortest * by_ratio(length, 1.0, 4.0))
    points.push(points[points.size - 1] + straight)
  }

  (limits, points)
}
