// A route as a chain of straight legs. A place on it is given by its distance from the start, which
// is called `along`.
//
// Waypoints that are close together share one corner, so the legs can be up to the tolerance from
// the lines between the caller's waypoints, which are called segments. A vehicle is steered along
// the legs, but the segments say whether it's within the allowed distance.
//
// This file answers questions about the legs.
part route/building, route/segments, proofs/route

import math { pi }
import ./geometry {
  Point, direction_of, distance, heading_of, is_in_range, nearest_share, smallest, turn_between,
}

// A stretch is a part of the route whose legs' headings are all within this angle of each other. A
// route has to turn by more than pi to meet itself, so a stretch never holds two branches.
pub const widest_stretch = 0.76 * pi

claim widest_stretch < pi

pub type BadRoute = no_waypoints | bad_waypoint(Int) | bad_speed_limit(Int) | bad_wait(Int)

pub BadRoute is Shown {
  fn text(self) -> Text {
    match self {
      :no_waypoints => "a route needs at least one waypoint"
      :bad_waypoint(index) => "waypoint {index} must have coordinates from -1e12 to 1e12"
      :bad_speed_limit(index) => "waypoint {index} must have a speed limit from 1e-12 to 1e12"
      :bad_wait(index) => "waypoint {index} can't have a negative wait"
    }
  }
}

pub data Leg {
  from: Point,
  direction: Point,
  // This isn't wrapped. It keeps growing around a loop, so the difference between two legs'
  // headings is how far the route turns between them.
  heading: F64,
  start: F64,
  end: F64,
}

fn leg_after(previous: Leg?, from: Point, to: Point) -> Leg {
  claim if is_in_range(from) and is_in_range(to) and result.start >= 0.0 {
    result.end >= result.start
  }

  // Once a route was this long, adding a leg would make no difference.
  claim if is_in_range(from) and is_in_range(to) and 0.0 <= result.start <= 1e40 {
    result.end <= 1e40
  }

  claim identical(result.start, previous?.end else 0.0)

  start = previous?.end else 0.0
  heading_before = previous?.heading else 0.0
  length = distance(from, to)
  prove if is_in_range(from) and is_in_range(to) { 0.0 <= length <= 3e12 }
  Leg {
    from,
    direction: if length > 0.0 { (to - from) / length } else { direction_of(0.0) },
    heading: heading_before + turn_between(heading_before, heading_of(to - from)),
    start,
    end: start + length,
  }
}

pub fn Leg.point_at(self, along: F64) -> Point { @from + @direction * (along - @start) }

// Whether the heading is within a tenth of a degree of the way that the leg really runs.
spec fn Leg.has_true_heading(self) -> Bool {
  not @heading.is_nan() and is_aligned(@heading, @direction)
}

spec fn is_aligned(heading: F64, direction: Point) -> Bool {
  opaque

  direction_of(heading).dot(direction) >= 0.999999
}

// Keeping to one branch rests on the headings, and the prover can't follow the trigonometry that
// gives them. So each is checked.
pub fn Leg.checked(self) -> Leg {
  claim identical(result, self) and result.has_true_heading()

  if @heading.is_nan() or not (direction_of(@heading).dot(@direction) >= 0.999999) {
    panic("a leg's heading was worked out wrongly")
  }

  self
}

// Returns the place on the leg that's level with a position, or the nearer end.
pub fn Leg.level_with(self, position: Point) -> F64 {
  (@start + (position - @from).dot(@direction)).clamp(@start, @end)
}

pub spec fn Leg.distance_to(self, position: Point) -> F64 {
  distance(position, @point_at(@level_with(position)))
}

pub type Route {
  pub readonly legs: List<Leg>,
  pub readonly waypoints: List<Point>,
  // How far along the route each waypoint is.
  pub readonly marks: List<F64>,
  // No point on a leg is further than this from the segments that the leg stands for.
  pub readonly shift: F64,
}
  claim @marks.size == @waypoints.size > 0
  claim @legs.size > 0 and are_joined(@legs)
  claim @legs[@legs.size - 1].end <= 1e40
  claim @waypoints.all(is_in_range)
  claim every leg in @legs { leg.has_true_heading() and is_in_range(leg.from) }
  claim are_in_order(@marks, @legs[@legs.size - 1].end)

// The legs cover each distance from 0 to the last one's end, without overlapping.
spec fn are_joined(legs: [Leg]) -> Bool {
  (every i, leg in legs {
    0.0 <= leg.start <= leg.end and leg.start == if i == 0 { 0.0 } else { legs[i - 1].end }
  })
    and every j in 0..legs.size {
      every i in 0..j { legs[i].end <= legs[j].start }
    }
}

spec fn are_in_order(marks: [F64], length: F64) -> Bool {
  (every mark in marks { 0.0 <= mark <= length }) and every j in 0..marks.size {
    every i in 0..j { marks[i] <= marks[j] }
  }
}

pub fn Route.length(self) -> F64 { @legs[@legs.size - 1].end }

// Where a route counts as ending. That's a station whose wait isn't over, or its last waypoint.
pub data End { waypoint: Int, along: F64, position: Point, is_station: Bool }

pub fn Route.end_at(self, station: Int?) -> End {
  waypoint = station else (@marks.size - 1)
  End {
    waypoint,
    along: if station is none { @length() } else { @marks[waypoint] },
    position: @waypoints[waypoint],
    is_station: station is not none,
  }
}

// A vehicle stops at a station, so it needn't also slow for a turn that's there or beyond.
pub fn End.hides_turn_at(self, along: F64) -> Bool { @is_station and along >= @along }

// Returns the index of the leg that a place is on. A corner belongs to the leg that starts there.
pub fn Route.leg_at(self, along: F64) -> Int {
  claim 0 <= result < @legs.size
  claim if along >= 0.0 {
    @legs[result].start <= along and every i in 0..result { @legs[i].end <= along }
  }

  claim if along >= 0.0 {
    every i in result + 1..@legs.size { along < @legs[i].start }
  }

  max(@legs.partition_point(leg => leg.start <= along) - 1, 0)
}

// Before the start or past the end, this returns that end of the route.
pub fn Route.point_at(self, along: F64) -> Point {
  leg = @legs[@leg_at(along)]
  leg.point_at(along.clamp(leg.start, leg.end))
}

// Whether all the legs that lie between two places have headings within `widest_stretch` of each
// other.
pub spec fn Route.is_one_stretch(self, from: F64, to: F64) -> Bool {
  every a in @legs {
    every b in @legs {
      if a.end > from and a.start < to and b.end > from and b.start < to {
        not (a.heading > b.heading + widest_stretch)
      }
    }
  }
}

// Returns where the stretch that begins at `from` ends, which is at a turn or at the route's end.
// Returns none if it goes on past `to`.
pub fn Route.stretch_end(self, from: F64, to: F64) -> F64? {
  require 0.0 <= from <= to, from <= @length()

  claim from <= (result else to) <= min(to, @length())
  claim @is_one_stretch(from, result else to)

  // It doesn't end a stretch early.
  claim if result is some(end) {
    every further: F64 {
      if end < further <= @length() { not @is_one_stretch(from, further) }
    }
  }

  first = @leg_at(from)
  var low = @legs[first].heading, high = low
  spec var lowest = first
  spec var highest = first
  for index in first + 1..@legs.size {
    // The headings so far lie from `low` to `high`, and those two are close enough.
    invariant every i in first..index { low <= @legs[i].heading <= high }
    invariant index == first + 1 or high <= low + widest_stretch
    invariant first <= lowest < index and @legs[lowest].heading == low
    invariant first <= highest < index and @legs[highest].heading == high

    leg = @legs[index]
    proof close_headings_make_a_stretch(self, from, min(to, leg.start), first, index, low, high)
    if leg.start > to { return none }
    spec lowest = if leg.heading < low { index } else { lowest }
    spec highest = if leg.heading > high { index } else { highest }
    low = min(low, leg.heading)
    high = max(high, leg.heading)
    if not (high <= low + widest_stretch) {
      prove every i in first..=index { @legs[i].end > from and @legs[i].start <= leg.start }
      proof distant_headings_end_a_stretch(self, from, leg.start, lowest, highest)
      return leg.start
    }
  }

  proof close_headings_make_a_stretch(self, from, min(to, @length()), first, @legs.size, low, high)
  if @length() <= to { @length() } else { none }
}

// Returns where the stretch that leads up to `to` begins, or `from` if it begins before that.
pub fn Route.stretch_start(self, from: F64, to: F64) -> F64 {
  claim if from <= to and to >= 0.0 { 0.0 <= result <= to and @is_one_stretch(result, to) }

  var low = F64.infinity(), high = -F64.infinity()
  count = @legs.partition_point(leg => leg.start < to)
  for index in reverse 0..count {
    // The headings so far lie from `low` to `high`.
    invariant every i in index..count { low <= @legs[i].heading <= high }
    invariant not low.is_nan() and not high.is_nan()

    leg = @legs[index]
    proof if from <= to and to >= 0.0 {
      close_headings_make_a_stretch(self, max(from, leg.end), to, index + 1, count, low, high)
    }

    if leg.end < from { return max(from, 0.0) }
    low = min(low, leg.heading)
    high = max(high, leg.heading)
    if not (high <= low + widest_stretch) { return min(leg.end, to) }
  }

  proof if from <= to and to >= 0.0 {
    close_headings_make_a_stretch(self, max(from, 0.0), to, 0, count, low, high)
  }

  max(from, 0.0)
}

// Returns the place from `from` to `to` that's nearest to a position. A tie goes to the earlier.
pub fn Route.nearest(self, position: Point, from: F64, to: F64) -> F64 {
  claim if from <= to { from <= result <= to }
  claim if 0.0 <= from <= to <= @length() {
    every leg in @legs {
      if from < leg.level_with(position) <= to and leg.distance_to(position) < F64.infinity() {
        @is_within(result, position, leg.distance_to(position))
      }
    }
  }

  var best = from, best_distance = F64.infinity()
  first = @leg_at(from)
  for index in first..@legs.size {
    invariant if from <= to { from <= best <= to }
    invariant not best_distance.is_nan()
    invariant if 0.0 <= from <= to <= @length() and best_distance < F64.infinity() {
      @is_within(best, position, best_distance)
    }

    invariant every i in first..index {
      if from < @legs[i].level_with(position) <= to {
        not (@legs[i].distance_to(position) < best_distance)
      }
    }

    leg = @legs[index]
    if leg.start > to { break }
    along = leg.level_with(position).clamp(from, to)
    apart = distance(position, leg.point_at(along))
    if apart < best_distance {
      best = along
      best_distance = apart
    }
  }

  best
}

// Whether a place is within a distance of a position.
pub spec fn Route.is_within(self, along: F64, position: Point, within: F64) -> Bool {
  any leg in @legs {
    leg.start <= along <= leg.end and distance(position, leg.point_at(along)) <= within
  }
}

// Returns how far a position is from the legs between two places.
pub fn Route.offset_of(self, position: Point, from: F64, to: F64) -> F64 {
  distance(position, @point_at(@nearest(position, from, to)))
}

// Returns how far the route turns at a place, as seen from `span` before it to `span` after it.
// Left is positive. Measuring over a span gives the same answer however a curve is cut into legs.
pub fn Route.bend_at(self, along: F64, span: F64) -> F64 {
  here = @point_at(along)
  before = here - @point_at(along - span)
  after = @point_at(along + span) - here
  across = before.cross(after)
  onward = before.dot(after)

  // At an end of the route both are 0, and atan2 would give pi if one were -0.
  if across == 0.0 and onward == 0.0 { 0.0 } else { across.atan2(onward) }
}

// Returns how far a straight line between two places misses the route, halfway between them.
pub fn Route.shortcut_gap(self, from: F64, to: F64) -> F64 {
  start = max(from, 0.0)
  end = min(to, @length())
  distance(@point_at((start + end) / 2.0), @point_at(start).mix(@point_at(end), 0.5))
}

// Returns the most by which the straight line from `start` to `end` misses a corner that's between
// two places. If the line's ends are that near to those places, all of it is that near the route.
pub fn Route.widest_miss(self, start: Point, end: Point, from: F64, to: F64) -> F64 {
  line = leg_after(none, start, end)
  var widest = 0.0
  for leg in @legs[@leg_at(from) + 1..] {
    if leg.start >= to { break }
    level = (leg.from - start).dot(line.direction).clamp(0.0, line.end)
    widest = max(widest, distance(leg.from, line.point_at(level)))
  }

  widest
}

// Returns how far a position is to the left of the leg at a place.
pub fn Route.side_of(self, position: Point, along: F64) -> F64 {
  leg = @legs[@leg_at(along)]
  leg.direction.cross(position - leg.from)
}
