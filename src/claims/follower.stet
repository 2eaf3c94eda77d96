// The terms that a follower's claims use, for its route and its stations.
part of pursuit

spec fn Follower.has_waypoints(self, waypoints: [Point]) -> Bool {
  identical(@tracker.route.waypoints[..], waypoints) and @waypoint_count() == waypoints.size
}

// It has just those waypoints, and each of their stations is still to be waited at.
spec fn Follower.has_itinerary(self, waypoints: [Waypoint]) -> Bool {
  identical(@itinerary.waypoints[..], waypoints)
    and @waypoint_count() == waypoints.size
    and every index, waypoint in waypoints {
      identical(@tracker.route.waypoints[index], waypoint.position)
        and @is_pending(index) == (waypoint.wait is not none)
    }
}

// The route has more waypoints, and the trip is open. The old waypoints, the way so far, any wait
// and the vehicle's speed are as they were.
spec fn Follower.goes_on_from(self, before: Follower, added_count: Int) -> Bool {
  @waypoint_count() == before.waypoint_count() + added_count
    and not @status.is_final()
    and @progress() == before.progress()
    and @passed_count() == before.passed_count()
    and @tracker.route.goes_on_from(before.tracker.route, @progress())
    and @tracker.has_seen_the_same_as(before.tracker)
    and @halt == before.halt
    and (before.tracker.station is none or @tracker.station == before.tracker.station)
    and identical(@limits(), before.limits())
    and identical(@driver, before.driver)
    and identical(@last_measured, before.last_measured)
    and every index, position in before.tracker.route.waypoints {
      identical(@tracker.route.waypoints[index], position)
        and identical(@itinerary.speed_limit(index), before.itinerary.speed_limit(index))
        and @itinerary.wait(index) == before.itinerary.wait(index)
        and @is_pending(index) == before.is_pending(index)
    }
}

// It has a waypoint at an index, which is still to be waited at if it's a station.
spec fn Follower.has_new_waypoint(self, index: Int, waypoint: Waypoint) -> Bool {
  0 <= index < @waypoint_count()
    and identical(@tracker.route.waypoints[index], waypoint.position)
    and identical(@itinerary.speed_limit(index), waypoint.speed_limit)
    and @itinerary.wait(index) == waypoint.wait
    and @is_pending(index) == (waypoint.wait is not none)
}

// Whether a refusal names a bad one of some waypoints, which are numbered from `first`.
spec fn names_one_of(refusal: BadRoute, waypoints: [Waypoint], first: Int) -> Bool {
  match refusal {
    :no_waypoints => false
    :bad_waypoint(index) | :bad_speed_limit(index) | :bad_wait(index) =>
      first <= index < first + waypoints.size and not waypoints[index - first].is_valid()
  }
}

// Whether a waypoint is a station whose wait isn't over.
pub spec fn Follower.is_pending(self, index: Int) -> Bool {
  @itinerary.wait(index) is not none and @tracker.station is some(next) and next <= index
}

pub spec fn Follower.has_goal(self, goal: Point) -> Bool {
  identical(@tracker.route.waypoints[@waypoint_count() - 1], goal)
}

pub spec fn Follower.has_arrived(self) -> Bool { @status is :arrived }

spec fn Follower.is_at_start(self) -> Bool {
  @progress() == 0.0
    and @passed_count() == 0
    and not @status.is_final()
    and @last_measured is none
    and @halt is none
}

spec fn Follower.station_after(self) -> Int? {
  @itinerary.next_station(@tracker.end().waypoint + 1)
}
