// This file is only here for its proof, and the package's users can't import it.
import ./pursuit { Follower, Limits, Point, Pose }
import ./src/geometry { distance }

// Whatever is measured over a whole trip, the waypoints that are reported are 0, 1, 2 and so on,
// and they're all there by the time that it ends.
pub fn report_trip(
  waypoints: [Point],
  limits: Limits,
  measurements: [(Pose, Duration)],
) -> (List<Int>, Bool) {
  claim if succeeds {
    result.0 == range_list(0, result.0.size) and result.0.size <= waypoints.size
  }

  claim if succeeds and result.1 { result.0.size == waypoints.size }

  var follower = Follower.new(waypoints, limits), reported = List<Int>()
  for (pose, elapsed) in measurements {
    invariant reported == range_list(0, follower.passed_count())

    command = follower.update(pose, elapsed) catch _ { continue }
    reported.extend(command.passed)
    if command.status.is_final() { return (reported, true) }
  }

  (reported, false)
}

// The same holds if waypoints are added along the way. The Bool is whether `arrived` was ever heard
// before the vehicle had been at the last waypoint so far, since that was given.
pub fn report_growing_trip(
  waypoints: [Point],
  limits: Limits,
  steps: [(List<Point>, Pose, Duration)],
) -> (List<Int>, Bool) {
  claim if succeeds { result.0 == range_list(0, result.0.size) and not result.1 }

  var follower = Follower.new(waypoints, limits), reported = List<Int>()
  var goal = waypoints[waypoints.size - 1], has_been_there = false
  for (added, pose, elapsed) in steps {
    invariant reported == range_list(0, follower.passed_count())
    invariant follower.has_goal(goal) and identical(follower.limits(), limits)
    invariant if follower.has_arrived() { has_been_there }

    {
      follower.add_points(added)
      if added.last() is some(last) {
        goal = last
        has_been_there = false
      }
    } catch _ {}

    command = follower.update(pose, elapsed) catch _ { continue }
    reported.extend(command.passed)
    if distance(pose.position, goal) <= limits.tolerance { has_been_there = true }
    is_done = has_been_there and reported.size == follower.waypoint_count()
    if command.status is :arrived and not is_done { return (reported, true) }
  }

  (reported, false)
}
