import ./geometry { Point, direction_of }
import ./helpers { points }

test "a turnaround is two right angles the same way, a bump or one sharp corner" {
  (places, from, to) = each<(List<(F64, F64)>, F64, F64)>(
    ([(0.0, 0.0), (5.0, 0.0), (5.0, 1.0), (0.0, 1.0)], 5.0, 6.0),
    ([(0.0, 0.0), (5.0, 0.0), (5.0, 1.0), (7.0, 1.0), (7.0, 0.0), (9.0, 0.0)], 6.0, 8.0),
    ([(0.0, 0.0), (5.0, 0.0), (0.0, 0.0)], 5.0, 5.0),
  )
  expect find_turnarounds(Route.new(points(places), 0.1)) == [Turnaround { from, to }]
}

type Turn = Int where -12 <= it <= 12

test "the next turnaround ends where the stretch does" (turns: List<Turn>) {
  var waypoints: List<Point> = [Point.zero()], heading = 0.0
  for turn in turns {
    heading += F64(15 * turn).to_radians()
    waypoints.push(waypoints[waypoints.size - 1] + direction_of(heading))
  }

  route = Route.new(waypoints, 0.1)
  found = find_turnarounds(route)
  for i in 1..found.size {
    expect found[i - 1].from < found[i].from and found[i - 1].to < found[i].to
  }

  for leg in route.legs {
    end = found.first_where(turnaround => turnaround.from > leg.start)?.to else route.length()
    expect route.stretch_end(leg.start, route.length()) == end
  }
}
