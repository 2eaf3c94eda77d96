# pursuit
This Stet package steers a mower, a cart or a game character along a route of waypoints. You give it each measured position and heading, and it gives you a speed and a turn rate.

It aims at a point further along the route, and slows for bends and for the final stop. It looks further ahead when the vehicle is fast or weaves, and closer when it cuts corners. It also learns to make up for steering that pulls to one side, for sideways slip and for a current.

## Following a route
Add the package to your project with `stet add PATH/TO/THIS/FOLDER nav/pursuit`. Make a `Follower`, and call its `update` with each measurement and the time since the last one. This program drives a pretend mower around a corner:

```stet
import nav/pursuit { Follower, Limits, Pose, point }

fn main() {
  route = [point(0.0, 0.0), point(10.0, 0.0), point(10.0, 5.0)]
  limits = Limits {
    max_speed: 1.0,
    max_turn_rate: 2.0,
    max_acceleration: 1.0,
    allowed_distance: 1.0,
    tolerance: 0.1,
  }

  var follower = Follower.new(route, limits)
  var pose = Pose { position: route[0], heading: 0.0 }
  loop {
    command = follower.update(pose, 50ms)
    for index in command.passed { Console.print("passed waypoint {index}") }

    // Obey every command, since the last one is what stops the vehicle.
    pose.heading += command.turn_rate * 0.05
    pose.position += point(pose.heading.cos(), pose.heading.sin()) * (command.speed * 0.05)
    if command.status is not :following {
      Console.print(command.status.name)
      return
    }
  }
}
```

It prints:

```text
passed waypoint 0
passed waypoint 1
passed waypoint 2
arrived
```

Distances may be in any one unit. Angles are in radians, and grow from the x axis toward the y axis. For a mower that slips, lags and pulls to one side, see demo/main.stet.

| Limit | Meaning |
|-|-|
| `max_speed`, `max_turn_rate` | These are the most that a command asks for, per second. |
| `max_acceleration` | The speed rises and falls no faster than this, and bends are planned to pull sideways no harder. |
| `min_turn_radius` | This is the radius of the tightest circle. With the default of 0 the vehicle turns on the spot, and otherwise it's called a *cart*. |
| `allowed_distance` | Further than this from the part of the route that it has reached, the vehicle is told to stop. |
| `tolerance` | This is how near is near enough, to the goal or a corner. It has to be less than the allowed distance. |
| `lag` | This is how slow the vehicle is to obey, in seconds, and is 0 by default. Its speed and turn rate close on those asked for, at a rate of the gap divided by the lag. |

| Status | Meaning |
|-|-|
| `following` | Drive as the command says. With any other status, the command is to stop. |
| `off_route` | The vehicle is beyond the allowed distance. **It sets off by itself as soon as it's back,** so stop updating if someone may be holding it. |
| `arrived` | It came within the tolerance of the last waypoint. This is final, unless you add waypoints or switch routes. |
| `missed_goal` | A cart is level with the last waypoint or beyond it, outside the tolerance and facing away. This is final too. |
| `waiting` | It came within the tolerance of a station whose wait isn't over. `command.station` is that waypoint's index. |
| `missed_station` | A cart missed a station as it might miss a goal, and `command.station` says which. This isn't final. |

`switch_route` starts another route. It keeps the speed and what was learned, and drops the old speed limits, stations and any wait. The methods `progress`, `route_length`, `bias` and `lookahead_scale` say how the trip is going.

A route needs at least one waypoint. Coordinates and headings may be from -1e12 to 1e12, and settings and speed limits from 1e-12 to 1e12, though the turning radius and the lag may also be 0. No time may be negative. Anything else is refused with `BadSetting`, `BadMeasurement` or a `BadRoute` that names the waypoint.

## Choosing the tolerance and the room
**Make the tolerance at least twice the errors in your positions,** and keep it well under the allowed distance. It also has to cover the whole scatter in your waypoints, which takes about 5 standard deviations where a recorded track pauses. Waypoints that are within the tolerance of each other are merged, and the vehicle loses as much room as that moves the route.

**Make the allowed distance large enough for all that applies to your vehicle.** One that turns on the spot, obeys exactly, is updated steadily and meets no current only needs room to brake. It may face any way when it gets its route. One that lags, slips or is measured with noise needs more.

| For | Allow |
|-|-|
| Braking | It takes a straight run of speed² / (2 × `max_acceleration`), plus the speed times any lag. That has to stay within the allowed distance, so slow down before a sharp switch of routes. The route behind a sharp turn that the vehicle has passed doesn't count as room. |
| A cart's turns | Once it has braked, its tightest circle has to fit on one side. 2.5 turning radii are about enough to turn around. Add the tolerance for a turn at a station or at the start of a late addition, since a cart can't cut that corner. |
| A cart's stops | It needs a straight of 6 turning radii plus twice the tolerance before a station or the goal, or it may miss. |
| Errors in the positions | Leave 5 tolerances beyond what it needs to brake and turn. Errors of up to half the tolerance then don't steer it off, whether they sway, are smoothed or come from rounding. |
| A current | With c as 0.3 × `max_speed`, allow c × (4 / `max_turn_rate` + 10 × the time between updates + 2 × c / `max_acceleration`) + `tolerance`. That's 1.03 for the mower above. |
| A wait in a current | Add the current's speed × (the longest wait + the time between updates). No room is enough for a wait with no end, so use a brake there. |

The room for a current is for a vehicle that starts at rest on its route, and obeys and is measured exactly. Any other needs more, since it has to drift by over the tolerance before a current is believed. So does a current that changes suddenly, and a cart needs room for its circle as well.

**The default tuning suits most vehicles,** but `Follower.new` also takes a `Tuning`. A vehicle weaves if its `lookahead_time`, which is 1 second by default, is shorter than its lag. Its `min_lookahead` should be well above the errors in its positions, as the default is. A long one lets it drift further before its pull has been learned, and one that's far below a fiftieth of the allowed distance makes it crawl around corners.

## Slow legs and stations
A `Waypoint` may have a speed limit, be a station to stand at, or both. Give a list of them to `Follower.from_waypoints` or `switch_to_waypoints`. This cart makes a delivery round:

```stet
import nav/pursuit { Follower, Limits, Pose, Waypoint, point }

fn main() {
  round = [
    Waypoint { position: point(0.0, 0.0), wait: :until_released },  // Load at the depot.
    Waypoint { position: point(8.0, 0.0), speed_limit: 0.3 },  // Creep through the doorway.
    Waypoint { position: point(10.0, 0.0) },
    Waypoint { position: point(16.0, 0.0), wait: :timed(20s) },  // Unload at two bays.
    Waypoint { position: point(16.0, 8.0), wait: :timed(20s) },
    Waypoint { position: point(0.0, 8.0) },
  ]
  limits = Limits {
    max_speed: 1.5,
    max_turn_rate: 1.5,
    max_acceleration: 0.8,
    min_turn_radius: 0.8,
    allowed_distance: 2.1,
    tolerance: 0.1,
  }

  var follower = Follower.from_waypoints(round, limits)
  var pose = Pose { position: round[0].position, heading: 0.0 }
  loop {
    command = follower.update(pose, 50ms)
    for index in command.passed { Console.print("got to waypoint {index}") }

    // Keep updating while it waits, since that's how the time is counted.
    pose.heading += command.turn_rate * 0.05
    pose.position += point(pose.heading.cos(), pose.heading.sin()) * (command.speed * 0.05)
    match command.status {
      :following => {}

      // A real cart would be released once it had been loaded.
      :waiting => if command.station == 0 { follower.release() }
      :missed_station | :off_route | :arrived | :missed_goal => {
        Console.print(command.status.name)
        return
      }
    }
  }
}
```

It prints `got to waypoint 0` and so on up to 5, and then `arrived`.

**A speed limit** holds from its waypoint to the next, however short that leg is. One on the last waypoint does nothing until you add another. The vehicle brakes beforehand, or as hard as it can if it's already too fast. If its `lag` is stated, its real speed is at most a tenth over by the start of the leg.

**A station** is never merged away, and the route counts as ending there until its wait is over.
- The vehicle hears `waiting` where it would have arrived, and goes on hearing that if it drifts. Beyond the allowed distance it hears `off_route`, but the time still counts, so a wait can run out while it's away.
- A timed wait ends at the first later update by which the elapsed times add up to it. That update is answered as usual.
- A cart that hears `missed_station` stands until it's released, or is measured within the tolerance, which begins the wait.
- `release` ends any wait or miss. At other times it does nothing, so you can't release a station ahead of time.

## Adding to the route
`add_points` puts plain points on the end of any route at any time, and `add_waypoints` takes ones with limits and waits. In the first example's loop, this gives the mower another row when it hears of waypoint 1:

```stet
if command.passed.has(1) {
  follower.add_points([point(0.0, 5.0), point(0.0, 6.0)])  // These are waypoints 3 and 4.
}
```

The vehicle drives on through the old last waypoint, unless that's a station. If the trip has ended, an addition reopens it. If one waypoint is bad, none is added.

- **Add a piece early if you can.** Until it comes, the vehicle brakes for the old goal, and not for a limit there or beyond. So after a late piece it may be too fast for a slow leg.
- **Add many waypoints in one call.** Each addition takes about as long as a switch to the whole route, so 20,000 single ones take over a minute in all.
- **You can follow a leader's trail** by adding its position before each update. Progress waits for the vehicle, however close together the points are. One that catches up hears `arrived`, so go on updating.

## Lag, currents and wild measurements
**A vehicle that lags** is still moving when it hears `arrived`, and may roll through its goal or miss it. State its `lag`, and one that comes straight at its goal or a station comes to rest within the tolerance, give or take the noise in its last position. If you're unsure, overstate it. Each second too many makes the trip up to about 2 × ln(the route's length / `tolerance`) seconds longer. The setting doesn't change the lookahead.

**A current** is whatever moves a vehicle even while it's told to stand, such as wind, a slope or a conveyor. You needn't state it. The follower learns it, points the vehicle into it and drives harder against it. A vehicle that turns on the spot and has room arrives in a steady current from any direction, of up to 0.3 of its top speed or of the route's lowest speed limit. A cart makes up for one as far as its circle allows. Nothing holds a vehicle in place after a stop.

**A jump** is a measurement whose distance from the one before it is more than the allowed distance plus twice what the top speed covers in the elapsed time. It's answered like any other, but it moves no progress, passes no waypoint, ends no trip and teaches nothing. Nor does it begin or end a wait or a miss. So a real move is believed one update later. The first measurement on a route is never a jump, even after a switch.

A few degrees of noise in the heading cost next to no time, and a push that's over costs a few seconds at most.

## Known limits
- **A wild first measurement is believed,** and can report every waypoint and end the trip. Two wild ones that agree are believed too, and can skip parts of two rows.
- **Progress can pass waypoints or a small loop while the vehicle stands still,** where rows are shorter than its distance from its own row. If it has to visit a waypoint, make that a station.
- **A late measurement lets the speed jump** by all that the acceleration allows in that time, since the next is expected after about as long. So does a first one with a long elapsed time.
- **A stuck vehicle may be driven harder,** within its limits, since it looks like one in a head current. So may one with under half its grip. A sudden change in slip or grip can also pass for a current until the next turns.
- **A long pause in a recorded track makes the vehicle circle there for minutes,** unless the tolerance covers the scatter. Widen it, or drop the points that were recorded while standing.
- **In a current, a tiny last leg can make a vehicle that turns slowly take minutes to arrive.** That's a leg of about the tolerance or less. Leave out the waypoint before the goal, or make the leg at least 5 tolerances long.
- **In gusts, a vehicle may go by its goal, or spin near it for an hour.** More room doesn't cure that. Make the tolerance wider than a gust carries the vehicle, or end the trip yourself once it's near enough.
- **A fast cart can swing off the route** at a bump that's nearly as deep as the allowed distance.
- **A vehicle that slips or has poor grip is harder to tell from one in a current.** Rarely, a slow sway of half the tolerance makes such a cart miss its goal, and a wider tolerance helps. Rarely too, a push as it sets off slows such a vehicle along its first straight.

## What's proved
These rules hold for any route, settings and measurements. They use a few terms:
- *Progress* is how far along the merged route the follower takes the vehicle to be.
- A *stretch* is a part of the route whose directions are all within 137 degrees of each other. A route has to turn further than that to meet itself, so a stretch never holds two branches.
- A vehicle is *seen* when it's measured on the route, other than by a jump. Once the trip has ended, it has to be within the allowed distance of the goal.
- Its *reach* is 5 allowed distances, plus twice what the top speed would have covered since it was last seen. Until it's first seen on a route, its reach has no limit.
- The *search* looks ahead of the progress by 6 times the vehicle's distance from there, plus the tolerance, but never beyond the reach.

**Progress**
- It never goes backward, unless you switch routes. In one update, it stays on one stretch and gains no more than the reach.
- Once the vehicle has been seen, progress doesn't go beyond a waypoint that's far from it, while it's still within the allowed distance of the route that leads there. Far is more than the allowed distance, plus the tolerance, plus how far the vehicle is from where it was last seen.
- It keeps up with a vehicle that's beside the stretch ahead. After an update, no later place on that stretch and within the search is nearer to the vehicle than its progress is. The exceptions are a jump, and a far waypoint on the way.
- A jump doesn't move it or end the trip. Nor does it change the bias, the learned current or the lookahead scale.

**Commands**
- The vehicle is only told to move or turn while it's measured within the allowed distance of a stretch that its progress is on, no further ahead than its reach. That distance is measured to the lines between your own waypoints.
- It isn't told `off_route` while it's measured within that distance of the stretch ahead, beside a place that's within the search.
- No command exceeds the top speed, the turn rate or the turning radius, or asks for reverse.
- While the status is `following`, the speed differs from the last command's by no more than the acceleration allows in the elapsed time, even across a switch.
- No command exceeds the speed limit of a leg that the progress is on, unless it's braking as hard as the acceleration allows.
- A measurement, a switch or an addition is refused exactly when it has a number that's out of range, or is a switch to an empty route, and then nothing changes. A refused addition names a bad waypoint by the number that it would have had.

**Waypoints and the end**
- Waypoints are reported in order and once each when progress gets to them, however you add to the route. All have been by the time that the status is final. A jump reports none.
- The vehicle first hears `arrived` exactly when it's seen within the tolerance of your last waypoint so far, with its progress at the end and no station left to wait at.
- Only a cart hears `missed_goal`, and only with its progress at the end. Both endings are final until you add waypoints or switch routes.
- Added waypoints are numbered on from the last, with the positions, limits and waits that you gave. Adding any reopens a trip that has ended, and adding none changes nothing.
- An addition leaves the old waypoints, the progress, the route behind it, the speed and any wait or miss as they were. It neither skips a station nor brings one back.

**Stations**
- Progress doesn't go beyond a station, and no later waypoint is reported, until its wait is over. A switch drops the old route's stations and any wait.
- A wait begins exactly when the vehicle is seen within the tolerance of the station, with its progress there.
- Short of a switch, it's only ended by a release, or by the first update that isn't a jump once the elapsed times add up to it. Either ends just that one, and for good. A release does nothing unless there's a wait or a miss.
- Only a cart misses a station, and that lasts until the wait begins or it's released.
- During a wait or a miss, the vehicle is told to stand, and hears which station it's at unless it's off the route.

**Where the proofs stop.** They only limit what one update can do, so it isn't proved that the vehicle has been where its progress has. The prover can't follow trigonometry, so two things are checked at run time: that each leg's heading matches its direction, and that the steering hasn't come out as NaN. A failed check is a panic. It's proved that making a follower, switching or adding to its route, `release` and `update` can't panic in any other way. The claims also share the code's plain geometry, which is only tested: building the legs from the waypoints, and measuring the distance to a point or a line.

## What's only tested
No real vehicle has been tried. The tests simulate mowers, carts and characters, and most of them draw the limits, the tuning, the time between updates and the route. They check these things:
- **A vehicle with the room that's given above stays on its route and arrives,** and comes near each waypoint despite slip, lag and noise. A cart may only miss a goal whose last leg is under 6 turning radii. An exact vehicle is tried with a `lookahead_time` from 0.05 to 10, and a `min_lookahead` from a fiftieth of the allowed distance to 10 times it.
- **Progress stays with the vehicle,** even on a trail, and one that's pushed back is still on the route. One that has left the route is told of no waypoint that's further off than its reach plus the allowed distance.
- **It arrives in a steady current.** Carts, lag, and currents that begin or end are only tried on a few chosen vehicles.
- **Small errors and pushes don't spoil a trip.** Noise in the heading is only tried on four vehicles, and so are pushes, which are of up to 4 tolerances while the vehicle obeys exactly.
- **A stated lag of up to 5 seconds is allowed for,** at the goal and on a slow leg. The real speed on a slow leg is tested with no current, on straights and for the mower at any corner.
- **It brakes in time for a slow leg, and gets to each station.** Just when a cart has missed a station or its goal is checked against a plain version of the rules, on straight routes.
- **It drives on through an old goal to a new one,** whether the addition comes early, late or after it has arrived. That's only tried with no current. The new length, and merging where pieces join, are only tested too.
- **It slows for bends and the goal, and sets off gently after a stop.** The lookahead adapts, and the bias and the current are learned.
- **The two run-time checks never fail, and every call ends,** with settings, steps and waits from the smallest to the largest.
- **A route of a million waypoints can be followed.** It takes about a second to plan and about 100 MB, and an update takes about 3 microseconds. With a limit on every waypoint and a thousand stations, that's about 180 MB and 6 microseconds. Adding to it takes about 240 MB. Planning and updates take longer if the lookahead spans hundreds of waypoints.
