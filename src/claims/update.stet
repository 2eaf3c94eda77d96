// The rules that `update` claims, by subject. Each is about the follower after an update.
part of pursuit

spec fn is_valid_measurement(pose: Pose, elapsed: Duration) -> Bool {
  pose.position.x.abs() <= 1e12
    and pose.position.y.abs() <= 1e12
    and pose.heading.abs() <= 1e12
    and elapsed >= 0s
}

// What an update was given, and the follower as it was before.
spec data Update { before: Follower, position: Point, elapsed: Duration }

spec fn Update.seconds(self) -> F64 { @elapsed.float_seconds() }

spec fn Update.is_under_way(self) -> Bool { not @before.status.is_final() }

spec fn Update.travel(self) -> F64 { @before.tracker.travel_after(@seconds(), @before.limits()) }

spec fn Update.jumps(self) -> Bool {
  limits = @before.limits()
  @before.last_measured is some(last)
    and geometry.distance(last, @position)
      > limits.allowed_distance + 2.0 * limits.max_speed * @seconds()
}

spec fn Update.ends_wait(self) -> Bool {
  not @jumps() and @before.halt is some(:waiting(:timed(left))) and left <= @elapsed
}

// The route counts as ending at the next station whose wait isn't over, and a wait may end now.
spec fn Update.opened(self) -> Tracker {
  if @ends_wait() { @before.tracker.with_station(@before.station_after()) } else { @before.tracker }
}

// Whether the vehicle was found on the route, in a trip that goes on.
spec fn is_found(status: Status) -> Bool { status is :following | :waiting | :missed_station }

proof fn reach_is_not_negative(given: Update) {
  require given.elapsed >= 0s

  spec limits = given.before.limits()
  spec progress = given.before.progress()

  claim given.seconds() >= 0.0 and given.travel() >= 0.0
  claim progress <= progress + (given.travel() + 5.0 * limits.allowed_distance)

  prove 0.0 <= given.seconds()
  prove 0.0 < limits.max_speed <= 1e12
  prove 2.0 * limits.max_speed * given.seconds() >= 0.0
  prove given.travel() >= 0.0
  prove given.travel() + 5.0 * limits.allowed_distance >= 0.0
}

// Progress

// It never goes backward, or further around than a route needs to meet itself. Nor does it go
// beyond a waypoint that the vehicle has yet to come near.
spec fn Follower.keeps_to_its_branch(self, given: Update) -> Bool {
  @progress() >= given.before.progress()
    and @tracker.route.is_one_stretch(given.before.progress(), @progress())
    and not given.before.tracker.skips_waypoint(given.position, @progress(), @limits())
}

// It only gains what the vehicle could have driven since it was last on the route, and a cut
// corner.
spec fn Follower.stays_within_reach(self, given: Update) -> Bool {
  @progress() <= given.before.progress() + (given.travel() + 5.0 * @limits().allowed_distance)
}

// A vehicle that's beside the stretch ahead is on the route, and progress keeps up with it unless
// it jumps.
spec fn Follower.keeps_up(self, given: Update, command: Command) -> Bool {
  opened = given.opened()
  if given.is_under_way() and opened.is_beside_reach(given.position, given.travel(), @limits()) {
    command.status is not :off_route
      and (given.jumps() or opened.keeps_up(given.position, @progress(), given.travel(), @limits()))
  }
}

// The reach starts again when the vehicle is seen.
spec fn Follower.notes_a_sighting(self, given: Update, command: Command) -> Bool {
  if is_found(command.status) and not given.jumps() { @tracker.has_just_seen(given.position) }
}

// While it isn't seen, the reach grows and the progress waits.
spec fn Follower.waits_while_unseen(self, given: Update, command: Command) -> Bool {
  if given.is_under_way() and (command.status is :off_route or given.jumps()) {
    identical(@tracker, given.opened().with_travel(given.travel()))
  }
}

// Once the trip has ended, the vehicle is only seen near its goal.
spec fn Follower.watches_the_goal(self, given: Update) -> Bool {
  before = given.before
  if not given.is_under_way() {
    if not given.jumps() and before.goal_distance(given.position) <= @limits().allowed_distance {
      @tracker.has_just_seen(given.position)
    } else {
      identical(@tracker, before.tracker.with_travel(given.travel()))
    }
  }
}

// Jumps

// A jump moves no progress, passes no waypoint, ends no trip and teaches nothing.
spec fn Follower.ignores_a_jump(self, given: Update, command: Command) -> Bool {
  before = given.before
  if given.jumps() {
    @progress() == before.progress()
      and command.passed.is_empty()
      and command.status.is_final() == before.status.is_final()
      and identical(@bias(), before.bias())
      and identical(@learning.current(), before.learning.current())
      and identical(@lookahead_scale(), before.lookahead_scale())
  }
}

// Any measurement that isn't refused is the one that the next is compared with.
spec fn Follower.remembers_measurement(self, given: Update) -> Bool {
  @last_measured is some(last) and identical(last, given.position)
}

// Waypoints and the end

// The waypoints that are reported are the next ones in order, and none is left out at the end.
spec fn Follower.reports_in_order(self, given: Update, command: Command) -> Bool {
  command.passed == range_list(given.before.passed_count(), @passed_count())
    and if command.status.is_final() { @passed_count() == @waypoint_count() }
}

// Each is reported as soon as progress gets to it.
spec fn Follower.reports_on_time(self, given: Update, command: Command) -> Bool {
  if is_found(command.status) and not given.jumps() {
    every i, mark in @tracker.route.marks {
      (i < @passed_count()) == (mark <= @progress() and i <= @tracker.end().waypoint)
    }
  }
}

// The vehicle arrives once the progress is at the end and it's at the goal.
spec fn Follower.arrives_at_goal(self, given: Update, command: Command) -> Bool {
  if given.is_under_way() and command.status is not :off_route and not given.jumps() {
    (command.status is :arrived)
      == (@tracker.station is none
        and @progress() == @route_length()
        and @is_at_goal(given.position))
  }
}

// Only a cart can miss its goal, and only with its progress at the end.
spec fn Follower.misses_only_as_a_cart(self, given: Update, command: Command) -> Bool {
  if given.is_under_way() and command.status is :missed_goal {
    @progress() == @route_length() and @limits().min_turn_radius > 0.0
  }
}

spec fn Follower.is_at_goal(self, position: Point) -> Bool {
  waypoints = @tracker.route.waypoints
  geometry.distance(position, waypoints[waypoints.size - 1]) <= @limits().tolerance
}

// Stations

// An update only ends a wait whose time is up, and skips no station.
spec fn Follower.skips_no_station(self, given: Update) -> Bool {
  before = given.before
  every index in 0..@waypoint_count() {
    @is_pending(index)
      == (before.is_pending(index) and not (given.ends_wait() and before.tracker.station == index))
  }
}

// A wait goes on wherever the vehicle is, and all the time counts.
spec fn Follower.counts_the_wait(self, given: Update) -> Bool {
  if not given.ends_wait() and given.before.halt is some(:waiting(wait)) {
    @halt is some(:waiting(left)) and left == wait.less(given.elapsed)
  }
}

// A wait begins, in full, exactly where the vehicle would have arrived. Only a cart can miss a
// station, and that lasts until then. A jump begins neither.
spec fn Follower.halts_at_station(self, given: Update, command: Command) -> Bool {
  if given.ends_wait() or given.before.halt is not some(:waiting(_)) {
    if command.status is not :off_route and not given.jumps() and @is_at_station(given.position) {
      @halt is some(:waiting(wait)) and @itinerary.wait(@tracker.end().waypoint) == wait
    } else if given.before.halt is some(:missed) {
      @halt is some(:missed)
    } else {
      @halt is none
        or (@halt is some(:missed)
          and not given.jumps()
          and @progress() == @tracker.end().along
          and @limits().min_turn_radius > 0.0)
    }
  }
}

spec fn Follower.is_at_station(self, position: Point) -> Bool {
  @tracker.station is some(index)
    and @progress() == @tracker.route.marks[index]
    and geometry.distance(position, @tracker.route.waypoints[index]) <= @limits().tolerance
}

// On the route, the vehicle hears of a wait or a miss.
spec fn Follower.tells_of_halt(self, command: Command) -> Bool {
  if command.status is not :off_route {
    (command.status is :waiting) == (@halt is some(:waiting(_)))
      and (command.status is :missed_station) == (@halt is some(:missed))
  }
}

spec fn Follower.names_the_station(self, command: Command) -> Bool {
  command.station
    == if command.status is :waiting | :missed_station { @tracker.station } else { none }
}

// Commands

// The vehicle only moves while it's near the route.
spec fn Follower.stops_off_route(self, given: Update, command: Command) -> Bool {
  is_near = given.opened().is_on_route(given.position, given.travel(), @limits())
  is_stop = command.speed == 0.0 and command.turn_rate == 0.0
  (is_near or not is_found(command.status)) and (is_stop or command.status is :following)
}

// It's only asked for what it can do, except that a stop may be sudden.
spec fn Follower.keeps_to_limits(self, given: Update, command: Command) -> Bool {
  is_within(@limits(), command.speed, command.turn_rate)
    and if command.status is :following {
      is_within_acceleration(@limits(), given.before.driver.speed, command.speed, given.seconds())
    }
}

// The limit of the leg that the progress is on holds, unless the vehicle is braking all it can.
spec fn Follower.keeps_to_slow_leg(self, given: Update, command: Command) -> Bool {
  slow_legs.allows(@itinerary, @tracker.route, @progress(), command.speed)
    or is_full_braking(@limits(), given.before.driver.speed, command.speed, given.seconds())
}
