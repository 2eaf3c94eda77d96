// Follows a winding route of a million waypoints that comes in twenty pieces, the last of them with
// a station. An addition mustn't take much longer than a switch to the whole route.
import pursuit { Follower, Point, Waypoint }
import ../demo/vehicle { Faults }
import ./shared/long_trip { drive, limits, period, position_of, waypoint_count }

const piece_size = 50_000

// Adds the route's next piece, if the vehicle is near the end of what it has.
fn add_when_due(edit follower: Follower, route: [Point]) {
  given = follower.waypoint_count()
  if given == waypoint_count or follower.passed_count() <= given - 100 { return }
  piece = route[given..given + piece_size]
  if given + piece_size < waypoint_count { return follower.add_points(piece) }

  var last_piece = piece.map(position => Waypoint { position })
  last_piece[0].wait = :timed(period)
  follower.add_waypoints(last_piece)
}

fn main() -> u8 {
  route = List.filled_by(waypoint_count, position_of)
  var follower = Follower.new(route[..1], limits)
  start = Clock.monotonic()
  follower.switch_route(route)
  switch_time = Clock.monotonic() - start
  follower.switch_route(route[..piece_size])

  var slowest = 0s
  is_complete = drive(edit follower, Faults { pull: 0.05 }, expected_waits: 1, under_way => {
    before = Clock.monotonic()
    add_when_due(edit under_way, route)
    slowest = max(slowest, Clock.monotonic() - before)
  })

  Console.print("Switched in {switch_time}, and the slowest addition took {slowest}")
  if is_complete and slowest <= switch_time * 3 + 4s { 0 } else { 1 }
}
