// Follows a winding route of a million waypoints to its end. An update that looked at the whole
// route would make this take hours.
import pursuit { Follower }
import ../demo/vehicle { Faults }
import ./shared/long_trip { drive, limits, position_of, waypoint_count }

fn main() -> u8 {
  route = List.filled_by(waypoint_count, position_of)
  start = Clock.monotonic()
  var follower = Follower.new(route, limits)
  Console.print("Planned in {Clock.monotonic() - start}")

  faults = Faults { pull: 0.05, lag: 0.1 }
  if drive(edit follower, faults, expected_waits: 0, _ => {}) { 0 } else { 1 }
}
