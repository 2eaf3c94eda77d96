// Answers questions about the lines between the caller's own waypoints.
part of route

// The line between two of the caller's waypoints, and the places that they're at. Those are the
// same if the waypoints share a corner.
pub data Segment { from: Point, to: Point, start: F64, end: F64 }

// Returns the segment that leads to a waypoint. The first waypoint's has no length.
pub fn Route.segment(self, index: Int) -> Segment {
  before = max(index - 1, 0)
  Segment {
    from: @waypoints[before],
    to: @waypoints[index],
    start: @marks[before],
    end: @marks[index],
  }
}

// Returns the index of the first segment that doesn't end before a place.
pub fn Route.first_segment_at(self, along: F64) -> Int {
  @marks.partition_point(mark => mark < along)
}

// Returns the place on the segment that's level with a position, or the nearer end.
pub fn Segment.level_with(self, position: Point) -> F64 {
  (@start + nearest_share(position, @from, @to) * (@end - @start)).clamp(@start, @end)
}

// Returns how far a position is from the whole segment.
pub fn Segment.distance_to(self, position: Point) -> F64 {
  distance(position, @from.mix(@to, nearest_share(position, @from, @to)))
}

// Returns how far a position is from the part of the segment that's between two places.
pub fn Segment.offset_of(self, position: Point, from: F64, to: F64) -> F64 {
  level = @level_with(position)
  if from <= level <= to { return @distance_to(position) }
  distance(position, @from.mix(@to, (level.clamp(from, to) - @start) / (@end - @start)))
}

// Whether a position is within a distance of the segments between two places. Those after the end
// don't count, even if they share its place.
pub fn Route.is_near(self, position: Point, from: F64, to: F64, within: F64, end: End) -> Bool {
  claim if from <= to {
    result == @is_beside(position, from, to, within, end.waypoint)
  }

  for index in @first_segment_at(from)..@marks.size {
    segment = @segment(index)
    if segment.start > to or index > end.waypoint { break }
    if segment.offset_of(position, from, to) <= within { return true }
  }

  false
}

// Returns the first place between `from` and `to` whose waypoint is further than `near` from a
// position, although the position is within `beside` of the segments that lead there.
pub fn Route.first_missed(
  self,
  position: Point,
  from: F64,
  to: F64,
  beside: F64,
  near: F64,
) -> F64? {
  claim if result is some(mark) { from < mark < to }
  claim if from <= to and result is some(mark) {
    any i in 0..@marks.size {
      @marks[i] == mark and @is_missed(i, position, from, beside, near)
    }
  }

  claim if from <= to {
    every i in 0..@marks.size {
      if @marks[i] < (result else to) { not @is_missed(i, position, from, beside, near) }
    }
  }

  var is_beside = false
  first = @first_segment_at(from)
  for index in first..@marks.size {
    invariant is_beside
      or every i in 0..index { not @segment(i).is_beside(position, from, @marks[i], beside) }
    invariant if is_beside and from <= to {
      any i in 0..index { @segment(i).is_beside(position, from, @marks[i], beside) }
    }

    invariant every i in 0..index { not @is_missed(i, position, from, beside, near) }

    segment = @segment(index)
    if not (segment.end < to) { break }
    is_beside = is_beside or segment.offset_of(position, from, segment.end) <= beside
    if is_beside and segment.end > from and distance(position, segment.to) > near {
      return segment.end
    }
  }

  none
}

// These define terms for claims.

pub spec fn Route.is_beside(
  self,
  position: Point,
  from: F64,
  to: F64,
  within: F64,
  last: Int,
) -> Bool {
  any i in 0..@marks.size {
    i <= last and @segment(i).is_beside(position, from, to, within)
  }
}

// Whether a waypoint that's after `from` is further than `near` from a position, although the
// position is within `beside` of the segments that lead there.
pub spec fn Route.is_missed(
  self,
  index: Int,
  position: Point,
  from: F64,
  beside: F64,
  near: F64,
) -> Bool {
  0 <= index < @marks.size
    and @marks[index] > from
    and distance(position, @waypoints[index]) > near
    and any i in 0..=index { @segment(i).is_beside(position, from, @marks[i], beside) }
}

pub spec fn Segment.is_beside(self, position: Point, from: F64, to: F64, within: F64) -> Bool {
  @end >= from and @start <= to and @offset_of(position, from, to) <= within
}
