// What a caller's waypoints ask for, besides where to go.
import ./geometry { Point, is_in_range }
import ./halt { Wait }
import ./route { BadRoute, Route }
import ./settings { is_positive }

pub data Waypoint {
  position: Point,
  // The fastest speed that's asked for from here to the next waypoint.
  speed_limit: F64? = none,
  // This makes the waypoint a station, where the vehicle stands until the wait is over.
  wait: Wait? = none,
}

pub spec fn Waypoint.is_valid(self) -> Bool {
  is_in_range(@position)
    and (if @speed_limit is some(limit) { 1e-12 <= limit <= 1e12 } else { true })
    and not (@wait is some(:timed(time)) and time < 0s)
}

// A route of plain points has no entries here, so that it costs nothing.
pub type Itinerary { pub readonly waypoints: List<Waypoint> = [] }
  claim every waypoint in @waypoints { waypoint.is_valid() }

pub fn Itinerary.plain() -> Itinerary { Itinerary {} }

pub fn Itinerary.new(waypoints: [Waypoint]) -> Itinerary {
  claim succeeds == waypoints.all(waypoint => waypoint.is_valid())
  claim if succeeds { identical(result.waypoints[..], waypoints) }

  for index, waypoint in waypoints {
    if not is_in_range(waypoint.position) { fail BadRoute.bad_waypoint(index) }
    if waypoint.speed_limit is some(limit) and not is_positive(limit) {
      fail BadRoute.bad_speed_limit(index)
    }

    if waypoint.wait is some(:timed(time)) and time < 0s { fail BadRoute.bad_wait(index) }
  }

  Itinerary { waypoints }
}

// Returns the itinerary with more waypoints at its end. `positions` are those of the old ones.
pub fn Itinerary.extended(self, positions: [Point], added: [Waypoint]) -> Itinerary {
  Itinerary.new(if @is_plain() { as_waypoints(positions) + added } else { @waypoints + added })
}

pub fn as_waypoints(positions: [Point]) -> List<Waypoint> {
  positions.map(position => Waypoint { position })
}

pub fn Itinerary.is_plain(self) -> Bool { @waypoints.is_empty() }

// Returns the limit from a waypoint to the next.
pub fn Itinerary.speed_limit(self, index: Int) -> F64? {
  claim if 0 <= index < @waypoints.size { identical(result, @waypoints[index].speed_limit) }

  (try @waypoints.get(index)).speed_limit
}

// A segment has the index of the waypoint that it leads to, and the limit of the one before.
pub fn Itinerary.segment_limit(self, segment: Int) -> F64? { @speed_limit(segment - 1) }

pub fn Itinerary.wait(self, index: Int) -> Wait? {
  claim if 0 <= index < @waypoints.size { result == @waypoints[index].wait }

  (try @waypoints.get(index)).wait
}

// Returns the first station from a waypoint on.
pub fn Itinerary.next_station(self, from: Size) -> Int? {
  claim if result is some(index) { from <= index < @waypoints.size and @wait(index) is not none }
  claim every index in from..(result else @waypoints.size) { @wait(index) is none }

  for index in from..@waypoints.size {
    if @waypoints[index].wait is not none { return index }
  }

  none
}

// Returns the route through the waypoints' positions.
pub fn Itinerary.route(self, positions: [Point], tolerance: F64) -> Route {
  Route.new(positions, tolerance, @stations())
}

// Returns whether each waypoint is a station.
pub fn Itinerary.stations(self) -> List<Bool> {
  @waypoints.map(waypoint => waypoint.wait is not none)
}
