// Follows a winding route of a million waypoints, with a speed limit on each and a thousand
// stations. An update that looked at all of those would make this take hours.
import pursuit { Follower, Limits, Waypoint }
import ../demo/vehicle { Faults }
import ./shared/long_trip { drive, limits, period, position_of, waypoint_count }

fn waypoint(index: Int) -> Waypoint {
  Waypoint {
    position: position_of(index),
    speed_limit: if index % 400 < 20 { 1.0 } else { 2.5 },
    wait: if index % 1000 == 0 { :timed(period) } else { none },
  }
}

fn main() -> u8 {
  route = List.filled_by(waypoint_count, waypoint)
  start = Clock.monotonic()
  var follower = Follower.from_waypoints(route, Limits { ..limits, lag: 0.1 })
  Console.print("Planned in {Clock.monotonic() - start}")

  faults = Faults { pull: 0.05, lag: 0.1 }
  if drive(edit follower, faults, expected_waits: 1000, _ => {}) { 0 } else { 1 }
}
