// Builds a route from the caller's waypoints, and adds to one.
part of route

// Waypoints that are within `tolerance` of each other share one corner. Otherwise the jitter in a
// recorded track would become tiny legs that point in every direction. A station is always a
// corner. `is_station` may be empty if there are none.
pub fn Route.new(waypoints: [Point], tolerance: F64, is_station: [Bool] = []) -> Route {
  claim fails == (waypoints.is_empty() or not waypoints.all(is_in_range))
  claim if succeeds { identical(result.waypoints[..], waypoints) }

  check_positions(waypoints)
  is_corner = choose_corners(waypoints, tolerance, is_station)
  Draft {}.finish(waypoints, is_corner, widest_shift(waypoints, is_corner))
}

// Returns the route with more waypoints at its end. `is_station` is for the old ones too.
//
// Merging works back from the last waypoint, so a new one can move every corner. That would move
// the place that `progress` stands for, so the route is kept up to the end of the leg there.
pub fn Route.extended(
  self,
  added: [Point],
  progress: F64,
  tolerance: F64,
  is_station: [Bool] = [],
) -> Route {
  proved require 0.0 <= progress <= @length() and not added.is_empty()

  claim fails == not added.all(is_in_range)
  claim if succeeds {
    identical(result.waypoints, @waypoints + added) and result.goes_on_from(self, progress)
  }

  waypoints = @waypoints + added
  check_positions(waypoints)

  kept = @draft_through(progress)
  first = kept.marks.size
  start_mark = kept.length()
  start = kept.corner else panic("a route has a corner")
  var is_corner = choose_corners(waypoints, tolerance, is_station)

  // That corner can't be merged into the waypoints that are close after it, so they give way.
  var after_close = first
  while after_close < waypoints.size - 1
      and distance(start, waypoints[after_close]) <= tolerance
      and is_station.get(after_close) != true {
    is_corner[after_close] = false
    after_close += 1
  }

  shift = widest_shift([start] + waypoints[first..], [true] + is_corner[first..])
  var longer = kept.finish(waypoints, is_corner, max(@shift, shift))
  longer.draw_back(first, after_close, start_mark)
  longer
}

// Whether the route is the same as a shorter one up to a place, with the same waypoints before it.
pub spec fn Route.goes_on_from(self, shorter: Route, along: F64) -> Bool {
  along <= @length()
    and shorter.marks.size <= @marks.size
    and (every i, leg in shorter.legs {
      if leg.start < along { i < @legs.size and identical(@legs[i], leg) }
    })
    and every i, mark in @marks {
      if i < shorter.marks.size and shorter.marks[i] <= along {
        identical(mark, shorter.marks[i])
      } else {
        mark >= along
      }
    }
}

// Moves the places of some waypoints from the end of the leg that begins at `corner`, back to where
// it's level with them, or with a later one that's further back.
fn Route.draw_back(edit self, first: Int, after_last: Int, corner: F64) {
  proved require 0 <= first <= after_last < @marks.size and corner >= 0.0
  proved require are_parted_at(@marks, first, corner)

  claim identical(@legs, old @legs) and identical(@waypoints, old @waypoints)
  claim are_parted_at(@marks, first, corner)
  claim every i in 0..first { identical(@marks[i], (old @marks)[i]) }

  leg = @legs[@leg_at(corner)]
  for index in reverse first..after_last {
    invariant @marks.size == (old @marks).size and are_parted_at(@marks, first, corner)
    invariant every mark in @marks { 0.0 <= mark <= @legs[@legs.size - 1].end }
    invariant every i in 0..index { identical(@marks[i], (old @marks)[i]) }
    invariant every j in index..@marks.size {
      every i in index..j { @marks[i] <= @marks[j] }
    }

    level = leg.level_with(@waypoints[index])
    @marks[index] = if level < @marks[index + 1] { max(corner, level) } else { @marks[index + 1] }
  }
}

spec fn are_parted_at(marks: [F64], first: Int, along: F64) -> Bool {
  every i, mark in marks {
    if i < first { mark <= along } else { mark >= along }
  }
}

fn check_positions(waypoints: [Point]) {
  if waypoints.is_empty() { fail BadRoute.no_waypoints }
  if waypoints.find_where(waypoint => not is_in_range(waypoint)) is some(index) {
    fail BadRoute.bad_waypoint(index)
  }
}

// The first part of a route: its legs, the corner that they end at, and its waypoints' places.
type Draft { legs: List<Leg> = [], corner: Point? = none, marks: List<F64> = [] }
  claim are_joined(@legs) and are_in_order(@marks, @legs.last()?.end else 0.0)
  claim (@legs.last()?.end else 0.0) <= 1e40
  claim every leg in @legs { leg.has_true_heading() and is_in_range(leg.from) }
  claim if @corner is some(last) { is_in_range(last) }

fn Draft.length(self) -> F64 { @legs.last()?.end else 0.0 }

// Returns the part of the route up to the first corner that isn't before a place.
fn Route.draft_through(self, along: F64) -> Draft {
  proved require 0.0 <= along <= @length()

  claim result.corner is not none and along <= result.length()
  claim result.legs.size <= @legs.size and result.marks.size <= @marks.size
  claim every i, leg in @legs {
    if leg.start < along { i < result.legs.size and identical(result.legs[i], leg) }
  }

  claim every i, mark in @marks {
    if i < result.marks.size { identical(result.marks[i], mark) } else { mark > along }
  }

  legs = @legs[..@legs.partition_point(leg => leg.start < along)]
  end = legs.last()?.end else 0.0
  Draft {
    legs,
    corner: @legs.get(legs.size)?.from else @waypoints[@waypoints.size - 1],
    marks: @marks[..@marks.partition_point(mark => mark <= end)],
  }
}

spec fn Draft.is_start_of(self, legs: [Leg], marks: [F64]) -> Bool {
  @legs.size <= legs.size
    and @marks.size <= marks.size
    and (every i, leg in @legs { identical(legs[i], leg) })
    and every i, mark in marks {
      if i < @marks.size { identical(mark, @marks[i]) } else { mark >= @length() }
    }
}

// Lays legs through the waypoints that have no place yet.
fn Draft.finish(take self, take waypoints: List<Point>, is_corner: [Bool], shift: F64) -> Route {
  proved require @marks.size < waypoints.size and waypoints.all(is_in_range)
  proved require is_corner.size == waypoints.size and is_corner[is_corner.size - 1]

  spec kept = old self

  claim identical(result.waypoints, old waypoints)
  claim kept.is_start_of(result.legs, result.marks) and kept.length() <= result.length()

  var legs = take @legs, marks = take @marks, corner = @corner
  for index in marks.size..waypoints.size {
    // What the draft had stays as it was, and each new place is at its end or beyond.
    invariant kept.is_start_of(legs, marks) and kept.length() <= (legs.last()?.end else 0.0)
    invariant are_joined(legs) and are_in_order(marks, legs.last()?.end else 0.0)
    invariant marks.size <= index
    invariant if index > kept.marks.size and is_corner[index - 1] { marks.size == index }
    invariant (legs.last()?.end else 0.0) <= 1e40
    invariant if corner is some(last) { is_in_range(last) }

    if not is_corner[index] { continue }
    waypoint = waypoints[index]
    match corner {
      none => corner = waypoint

      // Stations can be in one place, and a leg between them would have no direction.
      some(from) if distance(from, waypoint) <= smallest => {}
      some(from) => {
        legs.push(leg_after(legs.last(), from, waypoint).checked())
        corner = waypoint
      }
    }

    marks.grow_to(index + 1, legs.last()?.end else 0.0)
  }

  // A route with just one corner is a leg of no length.
  if legs.is_empty() {
    goal = waypoints[waypoints.size - 1]
    legs.push(leg_after(none, goal, goal).checked())
  }

  Route { legs, waypoints, marks, shift }
}

// This works back from the last waypoint, so that the route ends exactly there, and a waypoint
// that's merged is never passed early.
fn choose_corners(waypoints: [Point], tolerance: F64, is_station: [Bool]) -> List<Bool> {
  claim result.size == waypoints.size and (result.is_empty() or result[result.size - 1])

  var is_corner = List.filled(waypoints.size, false), next_corner: Point? = none
  for index, waypoint in reverse waypoints {
    invariant if next_corner is none {
      index == waypoints.size
    } else {
      is_corner[waypoints.size - 1]
    }

    is_close = next_corner is some(corner) and distance(waypoint, corner) <= tolerance
    if is_close and is_station.get(index) != true { continue }
    is_corner[index] = true
    next_corner = waypoint
  }

  is_corner
}

// Returns the most by which a leg misses a waypoint that was merged into its end.
fn widest_shift(waypoints: [Point], is_corner: [Bool]) -> F64 {
  var widest = 0.0, last_corner: Int? = none
  for index, end in waypoints {
    if not is_corner[index] { continue }
    if last_corner is some(first) {
      start = waypoints[first]
      for merged in waypoints[first + 1..index] {
        widest = max(widest, distance(merged, start.mix(end, nearest_share(merged, start, end))))
      }
    }

    last_corner = index
  }

  widest
}
