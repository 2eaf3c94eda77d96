// A route as a chain of straight legs. A place on it is given by its distance from the start, which
// is called `along`.
//
// Waypoints that are close together share one corner, so the legs can be up to the tolerance from
// the lines between the caller's waypoints, which are called segments. A vehicle is steered along
// the legs, but the segments say whether it's within the allowed distance.
part proofs/route

import math { pi }
import ./geometry {
  Point, direction_of, distance, heading_of, is_in_range, nearest_share, smallest, turn_between,
}

// A stretch is a part of the route whose legs' headings are all within this angle of each other. A
// route has to turn by more than pi to meet itself, so a stretch never holds two branches.
pub const widest_stretch = 0.76 * pi

claim widest_stretch < pi

pub type BadRoute = no_waypoints | bad_waypoint(Int) | bad_speed_limit(Int) | bad_wait(Int)

pub BadRoute is Shown {
  fn text(self) -> Text {
    match self {
      :no_waypoints => "a route needs at least one waypoint"
      :bad_waypoint(index) => "waypoint {index} must have coordinates from -1e12 to 1e12"
      :bad_speed_limit(index) => "waypoint {index} must have a speed limit from 1e-12 to 1e12"
      :bad_wait(index) => "waypoint {index} can't have a negative wait"
    }
  }
}

pub data Leg {
  from: Point,
  direction: Point,
  // This isn't wrapped. It keeps growing around a loop, so the difference between two legs'
  // headings is how far the route turns between them.
  heading: F64,
  start: F64,
  end: F64,
}

pub fn Leg.point_at(self, along: F64) -> Point { @from + @direction * (along - @start) }

// Whether the heading is within a tenth of a degree of the way that the leg really runs.
spec fn Leg.has_true_heading(self) -> Bool {
  not @heading.is_nan() and is_aligned(@heading, @direction)
}

spec fn is_aligned(heading: F64, direction: Point) -> Bool {
  opaque

  direction_of(heading).dot(direction) >= 0.999999
}

// Keeping to one branch rests on the headings, and the prover can't follow the trigonometry that
// gives them. So each is checked.
pub fn Leg.checked(self) -> Leg {
  claim identical(result, self) and result.has_true_heading()

  if @heading.is_nan() or not (direction_of(@heading).dot(@direction) >= 0.999999) {
    panic("a leg's heading was worked out wrongly")
  }

  self
}

// Returns the place on the leg that's level with a position, or the nearer end.
pub fn Leg.level_with(self, position: Point) -> F64 {
  (@start + (position - @from).dot(@direction)).clamp(@start, @end)
}

pub spec fn Leg.distance_to(self, position: Point) -> F64 {
  distance(position, @point_at(@level_with(position)))
}

pub type Route {
  pub readonly legs: List<Leg>,
  pub readonly waypoints: List<Point>,
  // How far along the route each waypoint is.
  pub readonly marks: List<F64>,
  // No point on a leg is further than this from the segments that the leg stands for.
  pub readonly shift: F64,
}
  claim @marks.size == @waypoints.size > 0
  claim @legs.size > 0 and are_joined(@legs)
  claim @legs[@legs.size - 1].end <= 1e40
  claim @waypoints.all(is_in_range)
  claim every leg in @legs { leg.has_true_heading() and is_in_range(leg.from) }
  claim are_in_order(@marks, @legs[@legs.size - 1].end)

// The legs cover each distance from 0 to the last one's end, without overlapping.
spec fn are_joined(legs: [Leg]) -> Bool {
  (every i, leg in legs {
    0.0 <= leg.start <= leg.end and leg.start == if i == 0 { 0.0 } else { legs[i - 1].end }
  })
    and every j in 0..legs.size {
      every i in 0..j { legs[i].end <= legs[j].start }
    }
}

spec fn are_in_order(marks: [F64], length: F64) -> Bool {
  (every mark in marks { 0.0 <= mark <= length }) and every j in 0..marks.size {
    every i in 0..j { marks[i] <= marks[j] }
  }
}

// Waypoints that are within `tolerance` of each other share one corner. Otherwise the jitter in a
// recorded track would become tiny legs that point in every direction. A station is always a
// corner. `is_station` may be empty if there are none.
pub fn Route.new(waypoints: [Point], tolerance: F64, is_station: [Bool] = []) -> Route {
  claim fails == (waypoints.is_empty() or not waypoints.all(is_in_range))
  claim if succeeds { identical(result.waypoints[..], waypoints) }

  check_positions(waypoints)
  is_corner = choose_corners(waypoints, tolerance, is_station)
  Draft {}.finish(waypoints, is_corner, widest_shift(waypoints, is_corner))
}

// Returns the route with more waypoints at its end. `is_station` is for the old ones too.
//
// Merging works back from the last waypoint, so a new one can move every corner. That would move
// the place that `progress` stands for, so the route is kept up to the end of the leg there.
pub fn Route.extended(
  self,
  added: [Point],
  progress: F64,
  tolerance: F64,
  is_station: [Bool] = [],
) -> Route {
  proved require 0.0 <= progress <= @length() and not added.is_empty()

  claim fails == not added.all(is_in_range)
  claim if succeeds {
    identical(result.waypoints, @waypoints + added) and result.goes_on_from(self, progress)
  }

  waypoints = @waypoints + added
  check_positions(waypoints)

  kept = @draft_through(progress)
  first = kept.marks.size
  start_mark = kept.length()
  start = kept.corner else panic("a route has a corner")
  var is_corner = choose_corners(waypoints, tolerance, is_station)

  // That corner can't be merged into the waypoints that are close after it, so they give way.
  var after_close = first
  while after_close < waypoints.size - 1
      and distance(start, waypoints[after_close]) <= tolerance
      and is_station.get(after_close) != true {
    is_corner[after_close] = false
    after_close += 1
  }

  shift = widest_shift([start] + waypoints[first..], [true] + is_corner[first..])
  var longer = kept.finish(waypoints, is_corner, max(@shift, shift))
  longer.draw_back(first, after_close, start_mark)
  longer
}

// Whether the route is the same as a shorter one up to a place, with the same waypoints before it.
pub spec fn Route.goes_on_from(self, shorter: Route, along: F64) -> Bool {
  along <= @length()
    and shorter.marks.size <= @marks.size
    and (every i, leg in shorter.legs {
      if leg.start < along { i < @legs.size and identical(@legs[i], leg) }
    })
    and every i, mark in @marks {
      if i < shorter.marks.size and shorter.marks[i] <= along {
        identical(mark, shorter.marks[i])
      } else {
        mark >= along
      }
    }
}

// Moves the places of some waypoints from the end of the leg that begins at `corner`, back to where
// it's level with them, or with a later one that's further back.
fn Route.draw_back(edit self, first: Int, after_last: Int, corner: F64) {
  proved require 0 <= first <= after_last < @marks.size and corner >= 0.0
  proved require are_parted_at(@marks, first, corner)

  claim identical(@legs, old @legs) and identical(@waypoints, old @waypoints)
  claim are_parted_at(@marks, first, corner)
  claim every i in 0..first { identical(@marks[i], (old @marks)[i]) }

  leg = @legs[@leg_at(corner)]
  for index in reverse first..after_last {
    invariant @marks.size == (old @marks).size and are_parted_at(@marks, first, corner)
    invariant every mark in @marks { 0.0 <= mark <= @legs[@legs.size - 1].end }
    invariant every i in 0..index { identical(@marks[i], (old @marks)[i]) }
    invariant every j in index..@marks.size {
      every i in index..j { @marks[i] <= @marks[j] }
    }

    level = leg.level_with(@waypoints[index])
    @marks[index] = if level < @marks[index + 1] { max(corner, level) } else { @marks[index + 1] }
  }
}

spec fn are_parted_at(marks: [F64], first: Int, along: F64) -> Bool {
  every i, mark in marks {
    if i < first { mark <= along } else { mark >= along }
  }
}

fn check_positions(waypoints: [Point]) {
  if waypoints.is_empty() { fail BadRoute.no_waypoints }
  if waypoints.find_where(waypoint => not is_in_range(waypoint)) is some(index) {
    fail BadRoute.bad_waypoint(index)
  }
}

// The first part of a route: its legs, the corner that they end at, and its waypoints' places.
type Draft { legs: List<Leg> = [], corner: Point? = none, marks: List<F64> = [] }
  claim are_joined(@legs) and are_in_order(@marks, @legs.last()?.end else 0.0)
  claim (@legs.last()?.end else 0.0) <= 1e40
  claim every leg in @legs { leg.has_true_heading() and is_in_range(leg.from) }
  claim if @corner is some(last) { is_in_range(last) }

fn Draft.length(self) -> F64 { @legs.last()?.end else 0.0 }

// Returns the part of the route up to the first corner that isn't before a place.
fn Route.draft_through(self, along: F64) -> Draft {
  proved require 0.0 <= along <= @length()

  claim result.corner is not none and along <= result.length()
  claim result.legs.size <= @legs.size and result.marks.size <= @marks.size
  claim every i, leg in @legs {
    if leg.start < along { i < result.legs.size and identical(result.legs[i], leg) }
  }

  claim every i, mark in @marks {
    if i < result.marks.size { identical(result.marks[i], mark) } else { mark > along }
  }

  legs = @legs[..@legs.partition_point(leg => leg.start < along)]
  end = legs.last()?.end else 0.0
  Draft {
    legs,
    corner: @legs.get(legs.size)?.from else @waypoints[@waypoints.size - 1],
    marks: @marks[..@marks.partition_point(mark => mark <= end)],
  }
}

spec fn Draft.is_start_of(self, legs: [Leg], marks: [F64]) -> Bool {
  @legs.size <= legs.size
    and @marks.size <= marks.size
    and (every i, leg in @legs { identical(legs[i], leg) })
    and every i, mark in marks {
      if i < @marks.size { identical(mark, @marks[i]) } else { mark >= @length() }
    }
}

// Lays legs through the waypoints that have no place yet.
fn Draft.finish(take self, take waypoints: List<Point>, is_corner: [Bool], shift: F64) -> Route {
  proved require @marks.size < waypoints.size and waypoints.all(is_in_range)
  proved require is_corner.size == waypoints.size and is_corner[is_corner.size - 1]

  spec kept = old self

  claim identical(result.waypoints, old waypoints)
  claim kept.is_start_of(result.legs, result.marks) and kept.length() <= result.length()

  var legs = take @legs, marks = take @marks, corner = @corner
  for index in marks.size..waypoints.size {
    // What the draft had stays as it was, and each new place is at its end or beyond.
    invariant kept.is_start_of(legs, marks) and kept.length() <= (legs.last()?.end else 0.0)
    invariant are_joined(legs) and are_in_order(marks, legs.last()?.end else 0.0)
    invariant marks.size <= index
    invariant if index > kept.marks.size and is_corner[index - 1] { marks.size == index }
    invariant (legs.last()?.end else 0.0) <= 1e40
    invariant if corner is some(last) { is_in_range(last) }

    if not is_corner[index] { continue }
    waypoint = waypoints[index]
    match corner {
      none => corner = waypoint

      // Stations can be in one place, and a leg between them would have no direction.
      some(from) if distance(from, waypoint) <= smallest => {}
      some(from) => {
        legs.push(leg_after(legs.last(), from, waypoint).checked())
        corner = waypoint
      }
    }

    marks.grow_to(index + 1, legs.last()?.end else 0.0)
  }

  // A route with just one corner is a leg of no length.
  if legs.is_empty() {
    goal = waypoints[waypoints.size - 1]
    legs.push(leg_after(none, goal, goal).checked())
  }

  Route { legs, waypoints, marks, shift }
}

// This works back from the last waypoint, so that the route ends exactly there, and a waypoint
// that's merged is never passed early.
fn choose_corners(waypoints: [Point], tolerance: F64, is_station: [Bool]) -> List<Bool> {
  claim result.size == waypoints.size and (result.is_empty() or result[result.size - 1])

  var is_corner = List.filled(waypoints.size, false), next_corner: Point? = none
  for index, waypoint in reverse waypoints {
    invariant if next_corner is none {
      index == waypoints.size
    } else {
      is_corner[waypoints.size - 1]
    }

    is_close = next_corner is some(corner) and distance(waypoint, corner) <= tolerance
    if is_close and is_station.get(index) != true { continue }
    is_corner[index] = true
    next_corner = waypoint
  }

  is_corner
}

// Returns the most by which a leg misses a waypoint that was merged into its end.
fn widest_shift(waypoints: [Point], is_corner: [Bool]) -> F64 {
  var widest = 0.0, last_corner: Int? = none
  for index, end in waypoints {
    if not is_corner[index] { continue }
    if last_corner is some(first) {
      start = waypoints[first]
      for merged in waypoints[first + 1..index] {
        widest = max(widest, distance(merged, start.mix(end, nearest_share(merged, start, end))))
      }
    }

    last_corner = index
  }

  widest
}

fn leg_after(previous: Leg?, from: Point, to: Point) -> Leg {
  claim if is_in_range(from) and is_in_range(to) and result.start >= 0.0 {
    result.end >= result.start
  }

  // Once a route was this long, adding a leg would make no difference.
  claim if is_in_range(from) and is_in_range(to) and 0.0 <= result.start <= 1e40 {
    result.end <= 1e40
  }

  claim identical(result.start, previous?.end else 0.0)

  start = previous?.end else 0.0
  heading_before = previous?.heading else 0.0
  length = distance(from, to)
  prove if is_in_range(from) and is_in_range(to) { 0.0 <= length <= 3e12 }
  Leg {
    from,
    direction: if length > 0.0 { (to - from) / length } else { direction_of(0.0) },
    heading: heading_before + turn_between(heading_before, heading_of(to - from)),
    start,
    end: start + length,
  }
}

pub fn Route.length(self) -> F64 { @legs[@legs.size - 1].end }

// Returns the index of the leg that a place is on. A corner belongs to the leg that starts there.
pub fn Route.leg_at(self, along: F64) -> Int {
  claim 0 <= result < @legs.size
  claim if along >= 0.0 {
    @legs[result].start <= along and every i in 0..result { @legs[i].end <= along }
  }

  claim if along >= 0.0 {
    every i in result + 1..@legs.size { along < @legs[i].start }
  }

  max(@legs.partition_point(leg => leg.start <= along) - 1, 0)
}

// Before the start or past the end, this returns that end of the route.
pub fn Route.point_at(self, along: F64) -> Point {
  leg = @legs[@leg_at(along)]
  leg.point_at(along.clamp(leg.start, leg.end))
}

// Whether all the legs that lie between two places have headings within `widest_stretch` of each
// other.
pub spec fn Route.is_one_stretch(self, from: F64, to: F64) -> Bool {
  every a in @legs {
    every b in @legs {
      if a.end > from and a.start < to and b.end > from and b.start < to {
        not (a.heading > b.heading + widest_stretch)
      }
    }
  }
}

// Returns where the stretch that begins at `from` ends, which is at a turn or at the route's end.
// Returns none if it goes on past `to`.
pub fn Route.stretch_end(self, from: F64, to: F64) -> F64? {
  require 0.0 <= from <= to, from <= @length()

  claim from <= (result else to) <= min(to, @length())
  claim @is_one_stretch(from, result else to)

  // It doesn't end a stretch early.
  claim if result is some(end) {
    every further: F64 {
      if end < further <= @length() { not @is_one_stretch(from, further) }
    }
  }

  first = @leg_at(from)
  var low = @legs[first].heading, high = low
  spec var lowest = first
  spec var highest = first
  for index in first + 1..@legs.size {
    // The headings so far lie from `low` to `high`, and those two are close enough.
    invariant every i in first..index { low <= @legs[i].heading <= high }
    invariant index == first + 1 or high <= low + widest_stretch
    invariant first <= lowest < index and @legs[lowest].heading == low
    invariant first <= highest < index and @legs[highest].heading == high

    leg = @legs[index]
    proof close_headings_make_a_stretch(self, from, min(to, leg.start), first, index, low, high)
    if leg.start > to { return none }
    spec lowest = if leg.heading < low { index } else { lowest }
    spec highest = if leg.heading > high { index } else { highest }
    low = min(low, leg.heading)
    high = max(high, leg.heading)
    if not (high <= low + widest_stretch) {
      prove every i in first..=index { @legs[i].end > from and @legs[i].start <= leg.start }
      proof distant_headings_end_a_stretch(self, from, leg.start, lowest, highest)
      return leg.start
    }
  }

  proof close_headings_make_a_stretch(self, from, min(to, @length()), first, @legs.size, low, high)
  if @length() <= to { @length() } else { none }
}

// Returns where the stretch that leads up to `to` begins, or `from` if it begins before that.
pub fn Route.stretch_start(self, from: F64, to: F64) -> F64 {
  claim if from <= to and to >= 0.0 { 0.0 <= result <= to and @is_one_stretch(result, to) }

  var low = F64.infinity(), high = -F64.infinity()
  count = @legs.partition_point(leg => leg.start < to)
  for index in reverse 0..count {
    // The headings so far lie from `low` to `high`.
    invariant every i in index..count { low <= @legs[i].heading <= high }
    invariant not low.is_nan() and not high.is_nan()

    leg = @legs[index]
    proof if from <= to and to >= 0.0 {
      close_headings_make_a_stretch(self, max(from, leg.end), to, index + 1, count, low, high)
    }

    if leg.end < from { return max(from, 0.0) }
    low = min(low, leg.heading)
    high = max(high, leg.heading)
    if not (high <= low + widest_stretch) { return min(leg.end, to) }
  }

  proof if from <= to and to >= 0.0 {
    close_headings_make_a_stretch(self, max(from, 0.0), to, 0, count, low, high)
  }

  max(from, 0.0)
}

// Returns the place from `from` to `to` that's nearest to a position. A tie goes to the earlier.
pub fn Route.nearest(self, position: Point, from: F64, to: F64) -> F64 {
  claim if from <= to { from <= result <= to }
  claim if 0.0 <= from <= to <= @length() {
    every leg in @legs {
      if from < leg.level_with(position) <= to and leg.distance_to(position) < F64.infinity() {
        @is_within(result, position, leg.distance_to(position))
      }
    }
  }

  var best = from, best_distance = F64.infinity()
  first = @leg_at(from)
  for index in first..@legs.size {
    invariant if from <= to { from <= best <= to }
    invariant not best_distance.is_nan()
    invariant if 0.0 <= from <= to <= @length() and best_distance < F64.infinity() {
      @is_within(best, position, best_distance)
    }

    invariant every i in first..index {
      if from < @legs[i].level_with(position) <= to {
        not (@legs[i].distance_to(position) < best_distance)
      }
    }

    leg = @legs[index]
    if leg.start > to { break }
    along = leg.level_with(position).clamp(from, to)
    apart = distance(position, leg.point_at(along))
    if apart < best_distance {
      best = along
      best_distance = apart
    }
  }

  best
}

// Whether a place is within a distance of a position.
pub spec fn Route.is_within(self, along: F64, position: Point, within: F64) -> Bool {
  any leg in @legs {
    leg.start <= along <= leg.end and distance(position, leg.point_at(along)) <= within
  }
}

// Returns how far a position is from the legs between two places.
pub fn Route.offset_of(self, position: Point, from: F64, to: F64) -> F64 {
  distance(position, @point_at(@nearest(position, from, to)))
}

// Whether a position is within a distance of the segments between two places. Those after waypoint
// `last` don't count, even if they share its place.
pub fn Route.is_near(
  self,
  position: Point,
  from: F64,
  to: F64,
  within: F64,
  last: Int = Int.max_value(),
) -> Bool {
  claim if from <= to { result == @is_beside(position, from, to, within, last) }

  for index in @marks.partition_point(mark => mark < from)..@marks.size {
    segment = @segment(index)
    if segment.start > to or index > last { break }
    if segment.offset_of(position, from, to) <= within { return true }
  }

  false
}

// Returns the first place between `from` and `to` whose waypoint is further than `near` from a
// position, although the position is within `beside` of the segments that lead there.
pub fn Route.first_missed(
  self,
  position: Point,
  from: F64,
  to: F64,
  beside: F64,
  near: F64,
) -> F64? {
  claim if result is some(mark) { from < mark < to }
  claim if from <= to and result is some(mark) {
    any i in 0..@marks.size {
      @marks[i] == mark and @is_missed(i, position, from, beside, near)
    }
  }

  claim if from <= to {
    every i in 0..@marks.size {
      if @marks[i] < (result else to) { not @is_missed(i, position, from, beside, near) }
    }
  }

  var is_beside = false
  first = @marks.partition_point(mark => mark < from)
  for index in first..@marks.size {
    invariant is_beside
      or every i in 0..index { not @segment(i).is_beside(position, from, @marks[i], beside) }
    invariant if is_beside and from <= to {
      any i in 0..index { @segment(i).is_beside(position, from, @marks[i], beside) }
    }

    invariant every i in 0..index { not @is_missed(i, position, from, beside, near) }

    segment = @segment(index)
    if not (segment.end < to) { break }
    is_beside = is_beside or segment.offset_of(position, from, segment.end) <= beside
    if is_beside and segment.end > from and distance(position, segment.to) > near {
      return segment.end
    }
  }

  none
}

pub spec fn Route.is_beside(
  self,
  position: Point,
  from: F64,
  to: F64,
  within: F64,
  last: Int,
) -> Bool {
  any i in 0..@marks.size {
    i <= last and @segment(i).is_beside(position, from, to, within)
  }
}

// Whether a waypoint that's after `from` is further than `near` from a position, although the
// position is within `beside` of the segments that lead there.
pub spec fn Route.is_missed(
  self,
  index: Int,
  position: Point,
  from: F64,
  beside: F64,
  near: F64,
) -> Bool {
  0 <= index < @marks.size
    and @marks[index] > from
    and distance(position, @waypoints[index]) > near
    and any i in 0..=index { @segment(i).is_beside(position, from, @marks[i], beside) }
}

pub spec fn Segment.is_beside(self, position: Point, from: F64, to: F64, within: F64) -> Bool {
  @end >= from and @start <= to and @offset_of(position, from, to) <= within
}

// The line between two of the caller's waypoints, and the places that they're at. Those are the
// same if the waypoints share a corner.
pub data Segment { from: Point, to: Point, start: F64, end: F64 }

// Returns the segment that leads to a waypoint. The first waypoint's has no length.
pub fn Route.segment(self, index: Int) -> Segment {
  before = max(index - 1, 0)
  Segment {
    from: @waypoints[before],
    to: @waypoints[index],
    start: @marks[before],
    end: @marks[index],
  }
}

// Returns the place on the segment that's level with a position, or the nearer end.
pub fn Segment.level_with(self, position: Point) -> F64 {
  (@start + nearest_share(position, @from, @to) * (@end - @start)).clamp(@start, @end)
}

// Returns how far a position is from the whole segment.
pub fn Segment.distance_to(self, position: Point) -> F64 {
  distance(position, @from.mix(@to, nearest_share(position, @from, @to)))
}

// Returns how far a position is from the part of the segment that's between two places.
pub fn Segment.offset_of(self, position: Point, from: F64, to: F64) -> F64 {
  level = @level_with(position)
  if from <= level <= to { return @distance_to(position) }
  distance(position, @from.mix(@to, (level.clamp(from, to) - @start) / (@end - @start)))
}

// Returns how far the route turns at a place, as seen from `span` before it to `span` after it.
// Left is positive. Measuring over a span gives the same answer however a curve is cut into legs.
pub fn Route.bend_at(self, along: F64, span: F64) -> F64 {
  here = @point_at(along)
  before = here - @point_at(along - span)
  after = @point_at(along + span) - here
  across = before.cross(after)
  onward = before.dot(after)

  // At an end of the route both are 0, and atan2 would give pi if one were -0.
  if across == 0.0 and onward == 0.0 { 0.0 } else { across.atan2(onward) }
}

// Returns how far a straight line between two places misses the route, halfway between them.
pub fn Route.shortcut_gap(self, from: F64, to: F64) -> F64 {
  start = max(from, 0.0)
  end = min(to, @length())
  distance(@point_at((start + end) / 2.0), @point_at(start).mix(@point_at(end), 0.5))
}

// Returns the most by which the straight line from `start` to `end` misses a corner that's between
// two places. If the line's ends are that near to those places, all of it is that near the route.
pub fn Route.widest_miss(self, start: Point, end: Point, from: F64, to: F64) -> F64 {
  line = leg_after(none, start, end)
  var widest = 0.0
  for leg in @legs[@leg_at(from) + 1..] {
    if leg.start >= to { break }
    level = (leg.from - start).dot(line.direction).clamp(0.0, line.end)
    widest = max(widest, distance(leg.from, line.point_at(level)))
  }

  widest
}

// Returns how far a position is to the left of the leg at a place.
pub fn Route.side_of(self, position: Point, along: F64) -> F64 {
  leg = @legs[@leg_at(along)]
  leg.direction.cross(position - leg.from)
}
