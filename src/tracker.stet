// Works out how far along its route a vehicle has got, and which waypoints it has passed.
import ./geometry { Point, distance, not_nan }
import ./route { End, Leg, Route }
import ./settings { Limits }

// Where a vehicle is in relation to the route.
pub data Fix {
  // The nearest place on its stretch. This is behind its progress if it has been pushed back.
  along: F64,
  // Its distance from that place. Since that's on a leg, this can be over the allowed distance.
  offset: F64,
}

// Whether the vehicle is so far from the legs that whether it's on the route depends on where the
// merged waypoints are. Out there the edge needn't run alongside the leg, so the only safe way is
// straight back.
pub fn Fix.is_outlying(self, route: Route, limits: Limits) -> Bool {
  @offset > limits.narrowed_by(route.shift).allowed_distance
}

// Where a vehicle was last seen on the route, and how far it could have gone since. Until it's
// first seen, it could be anywhere.
data Sighting { position: Point? = none, travel_since: F64 = F64.infinity() }

// A slope or a push may take a vehicle faster than it was asked to go.
fn Sighting.after(self, seconds: F64, limits: Limits) -> Sighting {
  Sighting { ..self, travel_since: @travel_since + 2.0 * limits.max_speed * seconds }
}

fn Sighting.at(position: Point) -> Sighting { Sighting { position, travel_since: 0.0 } }

pub type Tracker {
  pub readonly route: Route,
  // The next station whose wait isn't over. Until it is, the route counts as ending there.
  pub readonly station: Int?,
  pub readonly progress: F64 = 0.0,
  pub readonly passed_count: Size = 0,
  last_seen: Sighting = Sighting {},
  // The place that the vehicle has really got to, which its progress may be a little beyond.
  real_place: Point? = none,
}
  claim 0.0 <= @progress <= @route.length() and @passed_count <= @route.marks.size
  claim @last_seen.travel_since >= 0.0

  // No waypoint is passed before the progress reaches it.
  claim every i in 0..@passed_count { @route.marks[i] <= @progress }

  // Nothing goes beyond the station.
  claim if @station is some(index) {
    0 <= index < @route.marks.size
      and @progress <= @route.marks[index]
      and @passed_count <= index + 1
  }

pub fn Tracker.new(take route: Route, station: Int? = none) -> Tracker {
  proved require if station is some(index) { 0 <= index < route.marks.size }

  Tracker { route, station }
}

// Lets the route run on to a later station, or to its end.
pub fn Tracker.open_to(edit self, station: Int?) {
  proved require if station is some(index) { @end().waypoint < index < @route.marks.size }

  @station = station
}

// Takes a route that goes on from this one, and the first station that was added to it.
pub fn Tracker.extend(edit self, take longer: Route, added_station: Int?) {
  proved require longer.goes_on_from(@route, @progress)
  proved require if added_station is some(index) { @route.marks.size <= index < longer.marks.size }

  self = Tracker { ..self, route: longer, station: @station else added_station }
}

pub fn Tracker.end(self) -> End { @route.end_at(@station) }

// Finds a vehicle on the route, and moves the progress up to it. Returns none, and leaves the
// progress alone, if it's beyond the allowed distance from the stretches ahead and behind.
//
// A jump is looked for in the same way, but doesn't count as having seen the vehicle. So if the
// next measurement confirms it, the place is still within reach.
pub fn Tracker.locate(
  edit self,
  position: Point,
  is_jump: Bool,
  seconds: F64,
  limits: Limits,
) -> Fix? {
  proved require seconds >= 0.0 and limits.bad_setting() is none

  spec before = old self
  spec travel = before.travel_after(seconds, limits)

  claim identical(@route, old @route) and @passed_count == old @passed_count
  claim @station == old @station
  claim @progress >= old @progress and @route.is_one_stretch(old @progress, @progress)
  claim @progress <= old @progress + (travel + 5.0 * limits.allowed_distance)
  claim not before.skips_waypoint(position, @progress, limits)
  claim if before.is_beside_reach(position, travel, limits) {
    result is not none and (is_jump or before.keeps_up(position, @progress, travel, limits))
  }

  claim if result is some(fix) { 0.0 <= fix.along <= @end().along and not (fix.offset < 0.0) }

  claim if result is not none { before.is_on_route(position, travel, limits) }
  claim if result is none or is_jump {
    identical(self, before.with_travel(travel))
  } else {
    @has_just_seen(position)
  }

  @last_seen = @last_seen.after(seconds, limits)
  (to, is_turn) = @reach(position, limits)
  prove every along: F64 {
    before.is_within_reach(along, position, travel, limits)
      == @is_within_reach(along, position, @last_seen.travel_since, limits)
  }

  fix = if @route.is_near(position, @progress, to, limits.allowed_distance, @end()) {
    prove @route.is_beside(position, @progress, to, limits.allowed_distance, @end().waypoint)
    prove before.is_on_route(position, travel, limits)
    if is_jump { return @fix_between(position, @progress, to) }
    spec waiting = self
    ahead = @advance(position, to, is_turn, limits)
    prove before.keeps_up(position, @progress, travel, limits) by {
      prove every leg in @route.legs {
        if before.is_within_reach(leg.level_with(position), position, travel, limits) {
          not before.lags_behind(leg, position, @progress, limits)
        }
      } by {
        prove leg.level_with(position) <= @route.length()
        prove leg.level_with(position) <= to
        prove not waiting.lags_behind(leg, position, @progress, limits)
      }
    }

    ahead
  } else {
    prove not before.is_beside_reach(position, travel, limits)
    behind = try @fix_behind(position, limits)
    prove before.is_on_route(position, travel, limits)
    behind
  }

  if not is_jump { @last_seen = Sighting.at(position) }
  fix
}

// Finds a vehicle that has been pushed back along its stretch.
fn Tracker.fix_behind(self, position: Point, limits: Limits) -> Fix? {
  proved require limits.bad_setting() is none

  claim if result is some(fix) {
    0.0 <= fix.along <= @progress and not (fix.offset < 0.0) and any from: F64 {
      from <= @progress
        and @route.is_one_stretch(from, @progress)
        and @route.is_beside(position, from, @progress, limits.allowed_distance, @end().waypoint)
    }
  }

  search = @search_distance(position) + limits.tolerance
  prove search >= 0.0
  prove @progress - search <= @progress
  from = @route.stretch_start(@progress - search, @progress)
  prove from <= @progress and @route.is_one_stretch(from, @progress)
  if not @route.is_near(position, from, @progress, limits.allowed_distance, @end()) { return none }
  prove @route.is_beside(position, from, @progress, limits.allowed_distance, @end().waypoint)
  @fix_between(position, from, @progress)
}

// Takes the place of `locate` once the trip has ended, so that the reach is right if it's reopened.
// This only looks at the goal, since the vehicle may have been taken far away.
pub fn Tracker.watch_goal(edit self, position: Point, is_jump: Bool, seconds: F64, limits: Limits) {
  proved require seconds >= 0.0 and limits.bad_setting() is none

  claim if not is_jump and distance(position, @end().position) <= limits.allowed_distance {
    @has_just_seen(position)
  } else {
    identical(self, (old self).with_travel((old self).travel_after(seconds, limits)))
  }

  is_seen = not is_jump and distance(position, @end().position) <= limits.allowed_distance
  @last_seen = if is_seen { Sighting.at(position) } else { @last_seen.after(seconds, limits) }
}

// Returns the furthest that the progress may go in this update, and whether its stretch ends there.
fn Tracker.reach(self, position: Point, limits: Limits) -> (F64, Bool) {
  proved require limits.bad_setting() is none

  claim @progress <= result.0 <= @end().along and @route.is_one_stretch(@progress, result.0)
  claim result.0 <= @progress + (@last_seen.travel_since + 5.0 * limits.allowed_distance)
  claim every along: F64 {
    if along <= @route.length()
        and @is_within_reach(along, position, @last_seen.travel_since, limits) {
      along <= result.0
    }
  }

  // A stray measurement mustn't carry the progress off, but a cut corner does skip some route.
  most = @last_seen.travel_since + 5.0 * limits.allowed_distance
  search = @search_distance(position) + limits.tolerance
  prove most >= 0.0 and search >= 0.0
  reach = min(@progress + search, @progress + most)
  prove @progress <= reach <= @progress + most
  prove search == 6.0 * distance(position, @route.point_at(@progress)) + limits.tolerance
  prove every along: F64 {
    if @is_within_reach(along, position, @last_seen.travel_since, limits) { along <= reach }
  }

  turn = @stretch_end(@progress, reach)
  (turn else reach, turn is not none)
}

// This is `Route.stretch_end` for a route that ends at the station.
pub fn Tracker.stretch_end(self, from: F64, to: F64) -> F64? {
  proved require 0.0 <= from <= to and from <= @end().along

  end = @end().along
  if to < end { return @route.stretch_end(from, to) }
  @route.stretch_end(from, end) else end
}

// Moves the progress up to a vehicle that's beside the route between there and `to`.
fn Tracker.advance(edit self, position: Point, to: F64, is_turn: Bool, limits: Limits) -> Fix {
  proved require @progress <= to <= @end().along

  claim identical(self, Tracker { ..old self, progress: @progress, real_place: @real_place })
  claim old @progress <= @progress <= to
  claim old @progress <= result.along <= to and not (result.offset < 0.0)
  claim not (old self).skips_waypoint(position, @progress, limits)
  claim every leg in @route.legs {
    if leg.level_with(position) <= to {
      not (old self).lags_behind(leg, position, @progress, limits)
    }
  }

  fix = @fix_between(position, @progress, to)
  if not (@real_place is some(place) and distance(position, place) < fix.offset) {
    @real_place = @route.point_at(fix.along)
  }

  // A vehicle slows as it comes to a sharp turn or the end, and may never draw quite level with it.
  is_almost_level = is_turn and to - fix.along <= limits.tolerance
  next = if is_almost_level and @has_come_to(to, position, limits) { to } else { fix.along }

  // One that swings wide can be nearer to a later leg while it's still beside its own, and mustn't
  // skip the waypoints between them. It may have gone by one since it was last seen, though.
  if @last_seen.position is some(last) {
    near = limits.allowed_distance + limits.tolerance + distance(last, position)
    if @route.first_missed(position, @progress, next, limits.allowed_distance, near) is some(mark) {
      held = @fix_between(position, @progress, mark)
      @progress = held.along
      return held
    }
  }

  @progress = next
  fix
}

// Whether the vehicle, or the place that it has really got to, is within the tolerance of a place.
// Progress is no guide to that. Turns and ends can be close together, and it would skip from each
// to the next while the vehicle stood still.
fn Tracker.has_come_to(self, along: F64, position: Point, limits: Limits) -> Bool {
  place = @route.point_at(along)

  // On a grid, two corners may be just the tolerance apart, and rounding mustn't decide.
  within = 1.000001 * limits.tolerance
  distance(position, place) <= within or distance(@real_place else position, place) <= within
}

// A vehicle that's only a little behind its progress is located there. This returns the place
// behind that it's nearer to, if there is one.
pub fn Tracker.look_back(self, position: Point, fix: Fix) -> Fix? {
  if fix.along > @progress { return none }
  from = @route.stretch_start(@progress - @search_distance(position), @progress)
  behind = @fix_between(position, from, @progress)
  if behind.offset < fix.offset { behind } else { none }
}

// Whether a position is within a distance of the segments, on the stretches ahead and behind.
pub fn Tracker.is_near(self, position: Point, within: F64) -> Bool {
  (from, to) = @stretches_near(position)
  @route.is_near(position, from, to, within, @end())
}

// Returns how far the furthest of some positions is from the legs of those stretches.
pub fn Tracker.widest_offset(self, positions: [Point]) -> F64 {
  var widest = 0.0
  for position in positions {
    (from, to) = @stretches_near(position)
    widest = max(widest, @route.offset_of(position, from, to))
  }

  widest
}

// Returns the ends of the part of the stretches ahead and behind that a position could be near.
fn Tracker.stretches_near(self, position: Point) -> (F64, F64) {
  search = @search_distance(position)
  from = @route.stretch_start(@progress - search, @progress)
  (from, @stretch_end(@progress, @progress + search) else (@progress + search))
}

// Returns how far from the progress to look for the place that's nearest to a position. A stretch
// is under 3 times as long as the line between its ends, and a place that's nearer than the current
// one is under twice as far from it as the position is. So this hides no place.
fn Tracker.search_distance(self, position: Point) -> F64 {
  claim result >= 0.0 and identical(result, 6.0 * distance(position, @route.point_at(@progress)))

  not_nan(6.0 * distance(position, @route.point_at(@progress)))
}

fn Tracker.fix_between(self, position: Point, from: F64, to: F64) -> Fix {
  along = @route.nearest(position, from, to)
  Fix { along, offset: distance(position, @route.point_at(along)) }
}

// Returns the indexes of the waypoints that the progress has reached since the last call.
pub fn Tracker.pass_waypoints(edit self) -> List<Int> {
  claim identical(self, Tracker { ..old self, passed_count: @passed_count })
  claim @passed_count >= old @passed_count
    and result == range_list(old @passed_count, @passed_count)
  claim every i, mark in @route.marks {
    (i < @passed_count) == (mark <= @progress and i <= @end().waypoint)
  }

  last = @end().waypoint
  var passed = List<Int>()
  while @passed_count <= last and @route.marks[@passed_count] <= @progress {
    passed.push(@passed_count)
    @passed_count += 1
  }

  passed
}

// These define terms for claims.

// Twice what the top speed would have covered since the vehicle was last on the route.
pub spec fn Tracker.travel_after(self, seconds: F64, limits: Limits) -> F64 {
  @last_seen.travel_since + 2.0 * limits.max_speed * seconds
}

pub spec fn Tracker.with_travel(self, travel: F64) -> Tracker {
  travel_since = if travel >= 0.0 { travel } else { 0.0 }
  Tracker { ..self, last_seen: Sighting { ..@last_seen, travel_since } }
}

// A station that isn't further on changes nothing, so that the tracker's claims hold for any.
pub spec fn Tracker.with_station(self, station: Int?) -> Tracker {
  Tracker {
    ..self,
    station: if station is some(index) and not (@end().waypoint < index < @route.marks.size) {
      @station
    } else {
      station
    },
  }
}

pub spec fn Tracker.has_just_seen(self, position: Point) -> Bool {
  @last_seen.travel_since == 0.0 and @last_seen.position is some(last) and identical(last, position)
}

pub spec fn Tracker.has_seen_the_same_as(self, other: Tracker) -> Bool {
  identical(@last_seen, other.last_seen) and identical(@real_place, other.real_place)
}

// Whether a position is within the allowed distance of a part of the route that the vehicle has
// reached. That's one stretch which has the progress in it, and doesn't go too far ahead.
pub spec fn Tracker.is_on_route(self, position: Point, travel: F64, limits: Limits) -> Bool {
  opaque

  any from: F64 {
    any to: F64 {
      from <= @progress <= to <= @progress + (travel + 5.0 * limits.allowed_distance)
        and to <= @end().along
        and @route.is_one_stretch(from, to)
        and @route.is_beside(position, from, to, limits.allowed_distance, @end().waypoint)
    }
  }
}

// Whether a place is on the stretch ahead, and near enough for the progress to get to in one
// update.
pub spec fn Tracker.is_within_reach(
  self,
  along: F64,
  position: Point,
  travel: F64,
  limits: Limits,
) -> Bool {
  @progress <= along
    and (@station is none or along <= @end().along)
    and @route.is_one_stretch(@progress, along)
    and along <= @progress + (travel + 5.0 * limits.allowed_distance)
    and along
      <= @progress + (6.0 * distance(position, @route.point_at(@progress)) + limits.tolerance)
}

// Whether a position is within the allowed distance of a segment, level with such a place.
pub spec fn Tracker.is_beside_reach(self, position: Point, travel: F64, limits: Limits) -> Bool {
  opaque

  any i in 0..@route.marks.size {
    i <= @end().waypoint
      and @route.segment(i).distance_to(position) <= limits.allowed_distance
      and @is_within_reach(@route.segment(i).level_with(position), position, travel, limits)
  }
}

// Whether moving the progress to `next` would take it beyond a waypoint that's far from the
// vehicle, while the vehicle is still beside the route that leads to that waypoint.
pub spec fn Tracker.skips_waypoint(self, position: Point, next: F64, limits: Limits) -> Bool {
  last = @last_seen.position else return false
  near = limits.allowed_distance + limits.tolerance + distance(last, position)
  any i in 0..@route.marks.size {
    @route.marks[i] < next
      and @route.is_missed(i, position, @progress, limits.allowed_distance, near)
  }
}

// Whether progress that stopped at `next` would have gone as far as it should.
pub spec fn Tracker.keeps_up(
  self,
  position: Point,
  next: F64,
  travel: F64,
  limits: Limits,
) -> Bool {
  opaque

  every leg in @route.legs {
    if @is_within_reach(leg.level_with(position), position, travel, limits) {
      not @lags_behind(leg, position, next, limits)
    }
  }
}

// Whether the vehicle is nearer to a place on a leg that's beyond `next`, with no waypoint to wait
// for on the way.
pub spec fn Tracker.lags_behind(
  self,
  leg: Leg,
  position: Point,
  next: F64,
  limits: Limits,
) -> Bool {
  leg.level_with(position) > next
    and leg.distance_to(position) < F64.infinity()
    and not @route.is_within(next, position, leg.distance_to(position))
    and not @skips_waypoint(position, leg.level_with(position), limits)
}
