// This file is only here for its proof, and the package's users can't import it.
import ./pursuit { Follower, Limits, Point, Pose }

// Whatever is measured over a whole trip, the waypoints that are reported are 0, 1, 2 and so on,
// and they're all there by the time that it ends.
pub fn report_trip(
  waypoints: [Point],
  limits: Limits,
  measurements: [(Pose, Duration)],
) -> (List<Int>, Bool) {
  claim if succeeds {
    result.0 == range_list(0, result.0.size) and result.0.size <= waypoints.size
  }

  claim if succeeds and result.1 { result.0.size == waypoints.size }

  var follower = Follower.new(waypoints, limits), reported = List<Int>()
  for (pose, elapsed) in measurements {
    invariant reported == range_list(0, follower.passed_count())

    command = follower.update(pose, elapsed) catch _ { continue }
    reported.extend(command.passed)
    if command.status.is_final() { return (reported, true) }
  }

  (reported, false)
}
