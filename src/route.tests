import math { pi }
import ./geometry { point }
import ./helpers { points }

fn route_through(places: [(F64, F64)]) -> Route { Route.new(points(places), 0.1) }

// This is `is_near` for a route with no station.
fn Route.is_near_part(self, position: Point, from: F64, to: F64, within: F64) -> Bool {
  @is_near(position, from, to, within, @end_at(none))
}

test "a place is found by its distance from the start" {
  route = route_through([(0.0, 0.0), (3.0, 0.0), (3.0, 4.0)])
  expect route.length() == 7.0 and route.marks == [0.0, 3.0, 7.0]
  expect route.point_at(1.0) == point(1.0, 0.0) and route.point_at(5.0) == point(3.0, 2.0)
  expect route.point_at(-1.0) == point(0.0, 0.0) and route.point_at(9.0) == point(3.0, 4.0)
  expect route.leg_at(2.9) == 0 and route.leg_at(3.0) == 1 and route.leg_at(7.0) == 1
}

test "headings keep growing around a loop" {
  route = route_through([(0.0, 0.0), (1.0, 0.0), (1.0, 1.0), (0.0, 1.0), (0.0, 0.0), (1.0, 0.0)])
  for index, leg in route.legs { expect leg.heading.is_near(F64(index) * pi / 2.0, 1e-12) }
}

test "waypoints within the tolerance share the last one's corner" {
  route = route_through([(0.0, 0.0), (0.0, 0.0), (2.05, 0.03), (2.0, 0.0), (4.05, 0.0), (4.0, 0.0)])
  expect route.legs.size == 2 and route.marks == [0.0, 0.0, 2.0, 2.0, 4.0, 4.0]
}

test "a station stays where it is, and takes in the waypoints just before it" {
  places = points([(0.0, 0.0), (1.9375, 0.0), (2.0, 0.0), (2.0625, 0.0), (4.0, 0.0)])
  route = Route.new(places, 0.1, [false, false, true, false, false])
  expect route.marks == [0.0, 2.0, 2.0, 2.0625, 4.0]
}

test "stations in one place have no leg between them" {
  places = points([(0.0, 2.0), (0.0, 0.0), (each(0.0, 2e-162, 1e-12), 0.0), (0.0, -2.0)])
  route = Route.new(places, 0.1, [false, true, true, false])
  expect route.legs.size == 2 and route.marks == [0.0, 2.0, 2.0, 4.0]
}

test "the shift is how far merging takes a leg from the caller's line" {
  expect route_through([(0.0, 0.0), (4.0, 0.06), (4.0, 0.0), (9.0, 0.02), (9.0, 0.0)]).shift == 0.06
  expect route_through([(0.0, 0.0), (3.95, 0.0), (4.0, 0.0), (4.0, 4.0)]).shift < 1e-12
}

test "closely spaced waypoints still make a route" {
  route = Route.new(List.filled_by(1001, i => point(F64(i) / 100.0, 0.0)), 0.1)
  expect route.length() >= 9.89 and route.marks.size == 1001
  for index, mark in route.marks {
    expect route.point_at(mark).x.is_near(F64(index) / 100.0 + 0.05, 0.0501)
  }
}

test "one waypoint is a route of no length" {
  route = route_through([(2.0, 3.0)])
  expect route.length() == 0.0 and route.marks == [0.0] and route.point_at(1.0) == point(2.0, 3.0)
}

test "a route needs waypoints that are in range" {
  expect route_through([]) fails :no_waypoints
  bad = each(F64.nan(), F64.infinity(), -2e12)
  expect route_through([(0.0, 0.0), (bad, 0.0)]) fails :bad_waypoint(1)
  expect route_through([(0.0, bad), (0.0, 0.0)]) fails :bad_waypoint(0)
}

test "a stretch goes around one right angle, but not two the same way" {
  rows = route_through([(0.0, 0.0), (5.0, 0.0), (5.0, 1.0), (0.0, 1.0)])
  expect rows.stretch_end(0.0, 99.0) == 6.0 and rows.stretch_end(0.0, 5.9) is none
  expect rows.stretch_end(5.0, 99.0) == 11.0
  expect rows.stretch_start(0.0, 9.0) == 5.0 and rows.stretch_start(7.0, 9.0) == 7.0

  stairs = route_through([(0.0, 0.0), (5.0, 0.0), (5.0, 1.0), (9.0, 1.0), (9.0, 2.0)])
  expect stairs.stretch_end(0.0, 99.0) == 11.0 and stairs.stretch_start(-9.0, 11.0) == 0.0
}

test "a stretch ends where the route doubles back" {
  route = route_through([(0.0, 0.0), (5.0, 0.0), (0.0, 0.0)])
  expect route.stretch_end(1.0, 99.0) == 5.0 and route.stretch_end(5.0, 99.0) == 10.0
  expect route.stretch_start(0.0, 5.0) == 0.0 and route.stretch_start(0.0, 6.0) == 5.0
}

test "the nearest place is only looked for in the given part" {
  route = route_through([(0.0, 0.0), (4.0, 0.0), (4.0, 4.0)])
  expect route.nearest(point(3.5, 1.0), 0.0, 8.0) == 5.0
  expect route.nearest(point(3.5, 1.0), 0.0, 4.0) == 3.5
  expect route.nearest(point(3.5, 1.0), 6.0, 8.0) == 6.0
  expect route.nearest(point(3.0, 1.0), 0.0, 8.0) == 3.0
}

test "only the segments between two places count as near" {
  route = route_through([(0.0, 0.0), (8.0, 0.05), (8.0, -0.05), (8.0, 0.0), (8.0, 8.0)])
  expect route.is_near_part(point(4.0, 0.0), 0.0, 3.1, 1.0)
    and not route.is_near_part(point(4.0, 0.0), 0.0, 2.9, 1.0)
  expect route.is_near_part(point(4.0, 0.0), 4.9, 9.0, 1.0)
    and not route.is_near_part(point(4.0, 0.0), 5.1, 9.0, 1.0)

  // The merged waypoints count at their corner, and the leg after it doesn't.
  expect route.is_near_part(point(8.0, -1.04), 8.0, 8.0, 1.0)
    and not route.is_near_part(point(8.0, -1.04), 8.01, 9.0, 1.0)
  expect not route.is_near_part(point(8.0, 1.06), 0.0, 8.0, 1.0)
}

type Small = Int where 0 <= it <= 12

test "each waypoint's place is within the tolerance of it, and a leg's is within the shift" (
  first: (Small, Small),
  others: List<(Small, Small)>,
) {
  waypoints = ([first] + others).map(((x, y)) => point(F64(x), F64(y)) * 0.03)
  route = Route.new(waypoints, 0.1)
  for index, mark in route.marks {
    expect distance(route.point_at(mark), waypoints[index]) <= 0.1 + 1e-9
  }

  expect route.shift <= 0.1 + 1e-9
  for step in 0..=50 {
    place = route.point_at(route.length() * F64(step) / 50.0)
    expect route.is_near_part(place, 0.0, route.length(), route.shift + 1e-9)
  }
}

test "a longer route is the one that all its waypoints would make, if none is merged" {
  all = points([(0.0, 0.0), (0.0, 3.0), (-4.0, 3.0), (-4.0, 0.0), (2.0, 0.0)])
  whole = Route.new(all, 0.1)
  count = each(1..all.size)
  route = Route.new(all[..count], 0.1)
  longer = route.extended(all[count..], route.length() * each(0.0, 0.5, 1.0), 0.1)
  expect longer == whole
}

test "an addition keeps the leg that progress is on, and merges what's beyond it afresh" {
  route = route_through([(0.0, 0.0), (2.0, 0.0), (4.0, 0.0)])
  added = points([(4.0625, 0.0)])
  expect route.extended(added, 2.0, 0.1).marks == [0.0, 2.0, 4.0625, 4.0625]
  expect route.extended(added, 2.5, 0.1).marks == [0.0, 2.0, 4.0, 4.0625]
}

test "waypoints just after the corner that's kept make no corner, unless they're a station" {
  route = route_through([(0.0, 0.0), (4.0, 0.0)])
  added = points([(3.9375, 0.0), (4.0625, 0.0), (4.03125, 0.0), (8.0, 0.0)])
  longer = route.extended(added, 1.0, 0.1)
  expect longer.legs.size == 2 and longer.marks == [0.0, 4.0, 4.0, 4.03125, 4.03125, 8.0]
  expect longer.shift == 0.0625

  with_station = route.extended(added, 1.0, 0.1, [false, false, false, false, true])
  expect with_station.legs.size == 3 and with_station.marks[2..] == [4.0, 4.03125, 4.03125, 8.0]
}

test "such a waypoint's place is within the tolerance of it, whichever side the others are on" {
  route = route_through([(0.0, 0.0), (4.0, 0.0)])
  longer = route.extended(points([(4.09, 0.0), (3.91, 0.0), (8.0, 0.0)]), 1.0, 0.1)
  expect longer.marks == [0.0, 4.0, 4.0, 4.0, 8.0]
}

test "a bad addition is named by its place in the whole route" {
  route = route_through([(0.0, 0.0), (2.0, 0.0)])
  expect route.extended(points([(3.0, 0.0), (F64.nan(), 0.0)]), 1.0, 0.1) fails :bad_waypoint(3)
}

test "however a route grows, it stays put behind the progress, and as close to its waypoints" (
  first: (Small, Small),
  pieces: List<(Small, (Small, Small), List<(Small, Small)>)>,
) {
  var route = Route.new([point(F64(first.0), F64(first.1)) * 0.03], 0.1), progress = 0.0
  for (share, next, others) in pieces.first_items(10) {
    progress = min(progress + (route.length() - progress) * F64(share) / 12.0, route.length())
    added = ([next] + others).map(((x, y)) => point(F64(x), F64(y)) * 0.03)
    longer = route.extended(added, progress, 0.1)
    for along in [progress / 2.0, progress] {
      expect distance(longer.point_at(along), route.point_at(along)) <= 1e-9
    }

    route = longer
  }

  for index, mark in route.marks {
    expect distance(route.point_at(mark), route.waypoints[index]) <= 0.1 + 1e-9
  }

  expect route.shift <= 0.1 + 1e-9
  for step in 0..=50 {
    place = route.point_at(route.length() * F64(step) / 50.0)
    expect route.is_near_part(place, 0.0, route.length(), route.shift + 1e-9)
  }
}

test "a bend is measured across a span" {
  route = route_through([(0.0, 0.0), (-4.0, 0.0), (-4.0, 4.0)])
  expect route.bend_at(4.0, 1.0).is_near(-pi / 2.0, 1e-12) and route.bend_at(2.0, 1.0) == 0.0
  expect route.bend_at(0.0, 1.0) == 0.0 and route.bend_at(8.0, 1.0) == 0.0
  expect route.shortcut_gap(3.0, 5.0).is_near((0.5).sqrt(), 1e-12)
  expect route.shortcut_gap(-3.0, 1.0) == 0.0
}

test "a straight line misses only the corners that are between its two places" {
  route = route_through([(0.0, 0.0), (4.0, 0.0), (4.0, 3.0), (9.0, 3.0)])
  expect route.widest_miss(point(0.0, 0.0), point(4.0, 3.0), 0.0, 7.0).is_near(2.4, 1e-12)
  expect route.widest_miss(point(0.0, 1.0), point(3.0, 0.0), 0.0, 3.0) == 0.0
}
