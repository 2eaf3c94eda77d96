// Builds a route from the caller's waypoints, and adds to one.
part of route

// Waypoints that are within `tolerance` of each other share one corner. Otherwise the jitter in a
// recorded track would become tiny legs that point in every direction. A station is always a
// corner. `is_station` may be empty if there are none.
pub fn Route.new(waypoints: [Point], tolerance: F64, is_station: [Bool] = []) -> Route {
  claim fails == (waypoints.is_empty() or not waypoints.all(is_in_range))
  claim if succeeds { identical(result.waypoints[..], waypoints) }

  check_positions(waypoints)
  Draft {}.finish(waypoints, tolerance, is_station)
}

// Returns the route with more waypoints at its end. `is_station` is for the old ones too.
//
// Merging works back from the last waypoint, so a new one can move every corner. That would move
// the place that `progress` stands for, so the route is kept up to the end of the leg there.
pub fn Route.extended(
  self,
  added: [Point],
  progress: F64,
  tolerance: F64,
  is_station: [Bool] = [],
) -> Route {
  proved require 0.0 <= progress <= @length() and not added.is_empty()

  claim fails == not added.all(is_in_range)
  claim if succeeds {
    identical(result.waypoints, @waypoints + added) and result.goes_on_from(self, progress)
  }

  waypoints = @waypoints + added
  check_positions(waypoints)
  @draft_through(progress).finish(waypoints, tolerance, is_station)
}

fn check_positions(waypoints: [Point]) {
  if waypoints.is_empty() { fail BadRoute.no_waypoints }
  if waypoints.find_where(waypoint => not is_in_range(waypoint)) is some(index) {
    fail BadRoute.bad_waypoint(index)
  }
}

// The first part of a route, and the corner that it ends at. The other fields are as in a Route.
type Draft { legs: List<Leg> = [], corner: Point? = none, marks: List<F64> = [], shift: F64 = 0.0 }
  claim are_joined(@legs) and are_in_order(@marks, @legs.last()?.end else 0.0)
  claim (@legs.last()?.end else 0.0) <= 1e40
  claim every leg in @legs { leg.has_true_heading() and is_in_range(leg.from) }
  claim if @corner is some(last) { is_in_range(last) }

fn Draft.length(self) -> F64 { @legs.last()?.end else 0.0 }

// Returns the part of the route up to the first corner that isn't before a place.
fn Route.draft_through(self, along: F64) -> Draft {
  proved require 0.0 <= along <= @length()

  claim result.corner is not none and along <= result.length()
  claim result.legs.size <= @legs.size and result.marks.size <= @marks.size
  claim every i, leg in @legs {
    if leg.start < along { i < result.legs.size and identical(result.legs[i], leg) }
  }

  claim every i, mark in @marks {
    if i < result.marks.size { identical(result.marks[i], mark) } else { mark > along }
  }

  legs = @legs[..@legs.partition_point(leg => leg.start < along)]
  end = legs.last()?.end else 0.0
  Draft {
    legs,
    corner: @legs.get(legs.size)?.from else @waypoints[@waypoints.size - 1],
    marks: @marks[..@marks.partition_point(mark => mark <= end)],
    shift: @shift,
  }
}

// Lays legs through the waypoints that have no place yet.
fn Draft.finish(
  take self,
  take waypoints: List<Point>,
  tolerance: F64,
  is_station: [Bool],
) -> Route {
  proved require @marks.size < waypoints.size and waypoints.all(is_in_range)

  spec kept = old self

  claim identical(result.waypoints, old waypoints)
  claim kept.is_start_of(result.legs, result.marks) and kept.length() <= result.length()

  first = @marks.size
  first_clear = @first_clear(waypoints, tolerance, is_station)
  is_corner = choose_corners(waypoints, first_clear, tolerance, is_station)
  shift = max(@shift, widest_shift(@corner, waypoints[first..], is_corner[first..]))

  var legs = take @legs, marks = take @marks, corner = @corner
  for index in first_clear..waypoints.size {
    // What the draft had stays as it was, and each new place is at its end or beyond.
    invariant kept.is_start_of(legs, marks) and kept.length() <= (legs.last()?.end else 0.0)
    invariant are_joined(legs) and are_in_order(marks, legs.last()?.end else 0.0)
    invariant marks.size <= index
    invariant if index > first_clear and is_corner[index - 1] { marks.size == index }
    invariant (legs.last()?.end else 0.0) <= 1e40
    invariant if corner is some(last) { is_in_range(last) }

    if not is_corner[index] { continue }
    waypoint = waypoints[index]
    match corner {
      none => corner = waypoint

      // Stations can be in one place, and a leg between them would have no direction.
      some(from) if distance(from, waypoint) <= smallest => {}
      some(from) => {
        leg = leg_after(legs.last(), from, waypoint).checked()

        // The waypoints that are close to the draft's corner lie along the first leg from it.
        if marks.size < first_clear {
          marks.append(leg.places_of(waypoints[marks.size..first_clear]))
        }

        legs.push(leg)
        corner = waypoint
      }
    }

    // This corner is the place of each waypoint that was merged into it.
    marks.grow_to(index + 1, legs.last()?.end else 0.0)
  }

  // A route with just one corner is a leg of no length.
  if legs.is_empty() {
    goal = waypoints[waypoints.size - 1]
    legs.push(leg_after(none, goal, goal).checked())
  }

  Route { legs, waypoints, marks, shift }
}

// Returns the first waypoint that may become a new corner. The draft's own corner can't move, so
// the waypoints that come close after it make none, unless they're a station or the goal.
fn Draft.first_clear(self, waypoints: [Point], tolerance: F64, is_station: [Bool]) -> Int {
  proved require @marks.size < waypoints.size

  claim @marks.size <= result < waypoints.size

  corner = @corner else return @marks.size
  for index in @marks.size..waypoints.size - 1 {
    is_close = distance(corner, waypoints[index]) <= tolerance
    if not is_close or is_station.get(index) == true { return index }
  }

  waypoints.size - 1
}

// Returns whether each waypoint is a corner, which none before `first` is. This works back from the
// last, so that the route ends exactly there, and a waypoint that's merged is never passed early.
fn choose_corners(
  waypoints: [Point],
  first: Int,
  tolerance: F64,
  is_station: [Bool],
) -> List<Bool> {
  proved require 0 <= first < waypoints.size

  claim result.size == waypoints.size and result[result.size - 1]

  var is_corner = List.filled(waypoints.size, false), next_corner: Point? = none
  for index in reverse first..waypoints.size {
    waypoint = waypoints[index]
    is_close = next_corner is some(corner) and distance(waypoint, corner) <= tolerance
    if is_close and is_station.get(index) != true { continue }
    is_corner[index] = true
    next_corner = waypoint
  }

  is_corner
}

// Returns the most by which a leg misses a waypoint that's between its corners. `corner_before` is
// the last one before these waypoints, if there is one.
fn widest_shift(corner_before: Point?, waypoints: [Point], is_corner: [Bool]) -> F64 {
  var widest = 0.0, last_corner = corner_before, first_between = 0
  for index, end in waypoints {
    if not is_corner[index] { continue }
    if last_corner is some(start) {
      for merged in waypoints[first_between..index] {
        widest = max(widest, distance(merged, start.mix(end, nearest_share(merged, start, end))))
      }
    }

    last_corner = end
    first_between = index + 1
  }

  widest
}

// Returns the place on the leg that's level with each waypoint. They have to be passed in order, so
// one that's further along than a later one gets that one's place.
fn Leg.places_of(self, waypoints: [Point]) -> List<F64> {
  proved require 0.0 <= @start <= @end

  claim result.size == waypoints.size and are_in_order(result, @end)
  claim every place in result { @start <= place }

  var places = List.filled(waypoints.size, @start), next = @end
  for index, waypoint in reverse waypoints {
    invariant places.size == waypoints.size and @start <= next <= @end
    invariant every i in index..places.size { next <= places[i] <= @end }

    level = @level_with(waypoint)
    if level < next { next = level }
    places[index] = next
  }

  places
}

// These define terms for claims.

// Whether the route is the same as a shorter one up to a place, with the same waypoints before it.
pub spec fn Route.goes_on_from(self, shorter: Route, along: F64) -> Bool {
  along <= @length()
    and shorter.marks.size <= @marks.size
    and (every i, leg in shorter.legs {
      if leg.start < along { i < @legs.size and identical(@legs[i], leg) }
    })
    and every i, mark in @marks {
      if i < shorter.marks.size and shorter.marks[i] <= along {
        identical(mark, shorter.marks[i])
      } else {
        mark >= along
      }
    }
}

spec fn Draft.is_start_of(self, legs: [Leg], marks: [F64]) -> Bool {
  @legs.size <= legs.size
    and @marks.size <= marks.size
    and (every i, leg in @legs { identical(legs[i], leg) })
    and every i, mark in marks {
      if i < @marks.size { identical(mark, @marks[i]) } else { mark >= @length() }
    }
}
