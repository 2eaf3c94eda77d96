# pursuit
A Stet package that steers a mower, a cart or a game character along a route of waypoints. You give it each measured position and heading, and it gives you a speed and a turn rate.

It aims at a point further along the route. It looks further ahead when the vehicle is fast or weaves, and closer when it cuts corners. It slows for bends and for the final stop, turns before it drives when there's no room to do both, and learns to make up for steering that pulls to one side, for sideways slip and for a current. A route may have slow legs, and stations to stand at, and you can add to it while driving.

## Using it
Add it to your project with `stet add PATH/TO/THIS/FOLDER nav/pursuit`.

```stet
import nav/pursuit { Follower, Limits, Pose, point }

fn main() {
  route = [point(0.0, 0.0), point(10.0, 0.0), point(10.0, 5.0)]
  limits = Limits {
    max_speed: 1.0,
    max_turn_rate: 2.0,
    max_acceleration: 1.0,
    allowed_distance: 1.0,
    tolerance: 0.1,
  }

  var follower = Follower.new(route, limits)
  var pose = Pose { position: route[0], heading: 0.0 }
  loop {
    command = follower.update(pose, 50ms)
    for index in command.passed { Console.print("passed waypoint {index}") }

    // Obey every command, since the last one is what stops the vehicle.
    pose.heading += command.turn_rate * 0.05
    pose.position += point(pose.heading.cos(), pose.heading.sin()) * (command.speed * 0.05)
    if command.status is not :following {
      Console.print(command.status.name)
      return
    }
  }
}
```

Distances may be in any one unit. Angles are in radians, and grow from the x axis toward the y axis. `update` takes the time since the last measurement, and expects the next after about as long. So if one comes late while the vehicle is moving, the speed may jump by all that the acceleration allows in that time. demo/main.stet drives a mower that slips, lags and pulls to one side.

| Limit | Meaning |
|-|-|
| `max_speed`, `max_turn_rate` | The most that a command asks for, per second. |
| `max_acceleration` | How fast the speed may rise or fall. Bends are planned to pull sideways no harder. |
| `min_turn_radius` | The tightest circle. The default, 0, is a vehicle that can turn on the spot. |
| `allowed_distance` | Further than this from the part of the route that it has reached, the vehicle is told to stop. A cart needs about 2.5 times its turning radius to turn around. |
| `tolerance` | How near is near enough, to the goal or a corner. Make it at least twice the errors in your positions, wide enough to cover the scatter in your waypoints, and well under the allowed distance. Waypoints this close together are merged, and the vehicle loses as much room as that moves the route. |
| `lag` | How slow the vehicle is to obey, in seconds. Its speed and turn rate close on those asked for, at a rate of the gap divided by the lag. The default is 0. |

| Status | Meaning |
|-|-|
| `following` | Drive as the command says. With any other status, the command is to stop. |
| `off_route` | The vehicle is beyond the allowed distance. It carries on if it's brought back. |
| `arrived` | It came within the tolerance of the last waypoint. This is final, unless you add waypoints or switch routes. |
| `missed_goal` | It's level with the last waypoint or beyond it, outside the tolerance and facing away, and can't turn on the spot. This is final too. |
| `waiting` | It came within the tolerance of a station, whose wait isn't over. `command.station` is that waypoint's index. |
| `missed_station` | It missed a station as it might miss a goal, and `command.station` says which. This isn't final. |

`Follower.new` also takes a `Tuning`, with `lookahead_time` (1 second by default) and `min_lookahead`. `switch_route` starts another route and keeps what was learned. `progress`, `route_length`, `bias` and `lookahead_scale` say how it's going. A number that's out of range is refused with `BadSetting`, `BadRoute` or `BadMeasurement`.

## Slow legs and stations
A `Waypoint` may have a speed limit, be a station, or both. Give a list of them to `Follower.from_waypoints` or `switch_to_waypoints`. This cart makes a delivery round:

```stet
import nav/pursuit { Follower, Limits, Pose, Waypoint, point }

fn main() {
  round = [
    Waypoint { position: point(0.0, 0.0), wait: :until_released },  // Load at the depot.
    Waypoint { position: point(8.0, 0.0), speed_limit: 0.3 },  // Creep through the doorway.
    Waypoint { position: point(10.0, 0.0) },
    Waypoint { position: point(16.0, 0.0), wait: :timed(20s) },  // Unload at two bays.
    Waypoint { position: point(16.0, 8.0), wait: :timed(20s) },
    Waypoint { position: point(0.0, 8.0) },
  ]
  limits = Limits {
    max_speed: 1.5,
    max_turn_rate: 1.5,
    max_acceleration: 0.8,
    min_turn_radius: 0.8,
    allowed_distance: 2.1,
    tolerance: 0.1,
  }

  var follower = Follower.from_waypoints(round, limits)
  var pose = Pose { position: round[0].position, heading: 0.0 }
  loop {
    command = follower.update(pose, 50ms)
    for index in command.passed { Console.print("got to waypoint {index}") }

    // Keep updating while it waits, since that's how the time is counted.
    pose.heading += command.turn_rate * 0.05
    pose.position += point(pose.heading.cos(), pose.heading.sin()) * (command.speed * 0.05)
    match command.status {
      :following => {}

      // A real cart would be released once it had been loaded.
      :waiting => if command.station == 0 { follower.release() }
      :missed_station | :off_route | :arrived | :missed_goal => {
        Console.print(command.status.name)
        return
      }
    }
  }
}
```

**A speed limit** holds from its waypoint to the next, so one on the last waypoint does nothing until you add another. The vehicle brakes beforehand, and is steered for the speed that it's given. If its `lag` is stated, its real speed is at most a tenth over by then. One that's already too fast slows as hard as it can, and one that's pushed back onto a slow leg keeps to its limit. A slow leg that's shorter than the tolerance still slows the vehicle at that spot.

**A station** is never merged away. Until its wait is over, the route counts as ending there.
- The vehicle hears `waiting` where it would have arrived, and goes on hearing that if it drifts. Beyond the allowed distance it hears `off_route`, and the time still counts.
- A timed wait ends at the first later update by which the elapsed times add up to it. That update is answered as usual.
- A cart that hears `missed_station` stands until it's released, or is measured within the tolerance, which begins the wait.
- `release` ends any wait or miss. At other times it does nothing, so you can't release a station ahead of time.

A switch drops the old route's limits, stations and any wait. A limit outside 1e-12 to 1e12, or a negative wait, is refused with a `BadRoute` that names the waypoint.

**The room at a station**
- **A cart** needs a straight to line up on, of 6 turning radii plus twice the tolerance, or it may miss the station. It can't cut the corner there, and only begins to turn once it sets off. So where the route turns at a station, an `allowed_distance` of 2.5 turning radii plus the tolerance is enough for any turn.
- **A current** carries the vehicle off while it waits, since nothing holds it in place. Add the current's speed × (the longest wait + the time between updates) to the room that's given under Currents. For the mower above, a wait of 1 second in a current of 0.15 adds 0.16. No room is enough for a wait with no end, so use a brake there.

## Adding to the route
`add_points` puts plain points on the end of the route, and `add_waypoints` takes ones with limits and waits. Either works on any route, at any time. In the first example's loop, this gives the mower another row when it hears of waypoint 1:

```stet
if command.passed.has(1) {
  follower.add_points([point(0.0, 5.0), point(0.0, 6.0)])  // These are waypoints 3 and 4.
}
```

The vehicle drives on through the old last waypoint, unless that's a station, and any wait goes on as it was. If the trip has ended, adding a waypoint reopens it. A bad waypoint is refused with a `BadRoute` that names the number it would have had, and then none is added.

- **Add a piece early if you can.** Until it comes, the vehicle brakes for the old goal, and not for a limit there or beyond. So after a late piece it may be too fast for a slow leg, and a cart needs the room that it would at a station.
- **You can follow a leader's trail** by adding its position before each update. Progress waits for the vehicle, however close together the points are. One that catches up hears `arrived`, so go on updating.
- **Each addition takes about as long as a switch to the whole route,** so add many waypoints in one call.

## Small errors and pushes
Errors of up to half the tolerance in your positions don't steer a vehicle with room to spare off its route, whether they sway, are smoothed or come from rounding. Room to spare is an allowed distance of 5 tolerances or more, beyond what the vehicle needs to brake and turn, with a `min_lookahead` that's well above the errors, as the default is. A few degrees of noise in the heading cost next to no time, and a push that's over costs a few seconds at most.

A vehicle that also slips or has poor grip is harder to tell from one in a current. Rarely, a slow sway of half the tolerance makes such a cart miss its goal, and a push as it sets off slows such a vehicle along its first straight. A wider tolerance helps with the first.

## Wild measurements
A measurement is a *jump* if its distance from the one before it is more than the allowed distance plus twice what the top speed covers in the elapsed time. An off-route measurement counts as the one before, and a refused one doesn't. A jump is answered with `following` or `off_route` like any other, but it moves no progress, passes no waypoint, ends no trip and teaches nothing. So a real move is believed one update later. It neither begins nor ends a wait or a missed station, so it may also be answered with those, and its time counts toward a wait. Speed limits don't change what's a jump.

The first measurement on a route, also after a switch, is never a jump. **A wild first measurement, or two wild ones that agree, are still believed.**

## Lag
A vehicle that lags is still moving when it hears `arrived`. State its `lag`, and one that comes straight at its goal or a station comes to rest within the tolerance, give or take the noise in its last position. It needs room to brake, plus its speed times its lag. Without that setting it may roll through the goal, and a cart may hear `missed_goal`.

If you're unsure of the lag, overstate it. The vehicle still arrives, but later: each second too many costs up to about 2 × ln(the route's length / `tolerance`) seconds. The setting doesn't change the lookahead, so a vehicle that lags by over a second needs a longer `lookahead_time` too.

## The room that a vehicle needs
A vehicle may face any way when it gets a route, and the default tuning will do. If it turns on the spot, obeys exactly, is updated steadily, meets no current and has room to brake, it's kept within the allowed distance, and arrives. It can still end up `off_route` if:
- **It's too fast to stop in the room that's left.** Braking takes a straight run of speed² / (2 × `max_acceleration`), which has to stay within the allowed distance. A part of the route that's behind a sharp turn the vehicle has passed doesn't count as room. At speed 8 with an acceleration of 100 that's 0.32, so an allowed distance of 0.5 lets you switch to a route in any direction from where the vehicle is. With an acceleration of 50 it's 0.64, so slow down before a sharp switch.
- **Its turning circle doesn't fit.** Once it has braked, a cart needs room for its tightest circle on one side or the other, with a little to spare. A fast one can also swing off at a bump in the route that's nearly as deep as the allowed distance.

A vehicle that lags, slips or is measured with noise needs more room than that, and a tuning that suits it. It weaves if `lookahead_time` is shorter than its lag, and a long `min_lookahead` lets it drift further before its pull has been learned. An exact vehicle is tested with a `lookahead_time` from 0.05 to 10, and a `min_lookahead` from a fiftieth of the allowed distance to 10 times it. With a `min_lookahead` far below that, it crawls around corners.

## Currents
Wind, a slope or a conveyor may move a vehicle even while it's told to stand. You needn't state that. The follower learns it, points the vehicle into it, and drives harder against it.

A vehicle that turns on the spot arrives in a steady current of up to 0.3 of its top speed, from any direction, if it has room. It drifts while the current is learned, and while it turns and changes speed. With c as 0.3 × `max_speed`, this much `allowed_distance` is enough for one that starts at rest on its route and obeys exactly:

c × (4 / `max_turn_rate` + 10 × the time between updates + 2 × c / `max_acceleration`) + `tolerance`

That's 1.03 for the mower above, which in practice manages with 1. A vehicle that lags, slips or is measured with any error needs more, since it has to drift by over the tolerance before a current is believed. So does a current that changes suddenly.

- **A speed limit** caps the speed that's asked for, even in a current. So on a route with limits, the current may only be 0.3 of the lowest. Work out the room from `max_speed` all the same.
- **A cart** makes up for a current as far as its circle allows. It needs that room as well as its circle's, and a straight to line up on before the goal.
- **A stuck vehicle** looks like one in a head current, so it may be driven harder, within its limits. So may one with under half its grip. A sudden change in slip or grip can also pass for a current, until the next turns show what it was.
- **Nothing holds a vehicle in place after a stop,** so a current carries it off once it has heard any status but `following`.

## Known limits
- **A long pause in a recorded track makes the vehicle circle there,** unless the tolerance covers the whole scatter of its points. It has to be several times their standard deviation, and not merely larger. After a pause of 6,000 points, 5 times was enough, and at 4 times the cart lost minutes. So widen the tolerance, or drop the points that were recorded while standing.
- **In a current, a tiny last leg can make a vehicle that turns slowly take minutes to arrive.** That's a leg that's hardly longer than the tolerance, or no longer. Leave out the waypoint before the goal, or make the leg 5 tolerances long or more.
- **In gusts, a vehicle may go by its goal, or take very long to settle on it.** Only a steady current is learned. Make the tolerance wider than a gust carries the vehicle, or end the trip yourself once it's near enough. More room alone doesn't cure it.

## What's proved
These hold for any route, settings and measurements. They use a few terms:
- *Progress* is how far along the route the follower takes the vehicle to be. It's measured once waypoints within the tolerance of each other have been merged. Until a station's wait is over, the route counts as ending there.
- A *stretch* is a part of the route whose directions are all within 137 degrees of each other. A route has to turn further than that to meet itself, so a stretch never holds two branches.
- A vehicle is *seen* when it's measured on the route, other than by a jump. Once the trip has ended, it has to be within the allowed distance of the goal.
- Its *reach* is 5 allowed distances, plus twice what the top speed would have covered since it was last seen. Until it's first seen on a route, its reach has no limit.
- A *cart* is a vehicle whose `min_turn_radius` is above 0.

**It isn't proved that the vehicle has been where its progress has.** The rules only limit what one update can do, so over several, progress can pass waypoints or a small loop while the vehicle stands still. That happens where rows are shorter than the vehicle's distance from its own row. That adding points doesn't do it is only tested. If the vehicle has to visit a waypoint, make it a station.

**Progress**
- It never goes backward, unless you switch routes.
- In one update, it stays on one stretch, and gains no more than the reach.
- Once the vehicle has been seen, progress doesn't go beyond a waypoint that's far from it, while it's still within the allowed distance of the route that leads there. Far is more than the allowed distance, plus the tolerance, plus how far the vehicle is from where it was last seen.
- It keeps up with a vehicle that's beside the stretch ahead. After an update, no later place on that stretch and within reach is nearer to the vehicle than its progress is. The exceptions are a jump, and a far waypoint on the way.
- A jump doesn't move it or end the trip. Nor does it change the bias, the learned current or the lookahead scale.

**The allowed distance,** which is measured to the lines between your own waypoints
- The vehicle is only told to move or turn while it's measured within that distance of a stretch that its progress is on, no further ahead than its reach.
- It isn't told `off_route` while it's measured within that distance of the stretch ahead, beside a place that's within reach.

Where those rules say "within reach", the place also has to be where the follower searches. That goes as far ahead as 6 times the vehicle's distance from its progress, plus the tolerance.

**Waypoints and the end**
- Waypoints are reported in order and once each, when progress gets to them, and all have been by the time that the status is final. A jump reports none, not even the first.
- The vehicle first hears `arrived` exactly when it's seen within the tolerance of your last waypoint, with its progress at the end and no station left to wait at.
- Only a cart hears `missed_goal`, and only with its progress at the end. That it really has gone by the goal is only tested.
- Both are final, until you add waypoints or switch routes.

**Additions**
- Added waypoints are numbered on from the last, with the positions, limits and waits that you gave. Adding one or more reopens a trip that has ended, and adding none changes nothing.
- An addition leaves the old waypoints, the progress, the route behind it, the speed and any wait or miss as they were. It neither skips a station nor brings one back.
- However you add to a route, its waypoints are reported in order and once each. You only hear `arrived` once the vehicle has been measured within the tolerance of the last one so far, since you gave it.
- An addition is refused exactly when it has a position, limit or wait that's out of range, and then nothing changes. The refusal names such a waypoint by the number that it would have had.

**Stations**
- Progress doesn't go beyond a station, and no later waypoint is reported, until its wait is over. That holds for every station of a new route, and a switch drops the old route's stations and any wait.
- Otherwise a wait is only ended by a release, or by the first update that isn't a jump once the elapsed times add up to it. Either ends just that one, and for good. A release does nothing unless there's a wait or a miss.
- A wait begins exactly when the vehicle is seen within the tolerance of the station, with its progress there.
- Only a cart misses a station, and that lasts until the wait begins or it's released.
- During a wait or a miss, the vehicle is told to stand, and hears which station it's at unless it's off the route.

**Commands**
- No command exceeds the speed limit of a leg that the progress is on, unless it's braking as hard as the acceleration allows. That the vehicle has slowed by the time it gets there is only tested.
- No command exceeds the top speed, the turn rate or the turning radius, or asks for reverse.
- While the status is `following`, the speed differs from the last command's by no more than the acceleration allows in the elapsed time, even across a switch of routes.
- A measurement is refused exactly when it's out of range, and then nothing changes. So is a switch, if its route is empty or has a position, limit or wait that's out of range.

**Where the proofs stop.** The prover can't follow trigonometry, so two things are checked at run time: that each leg's heading matches its direction, as a route is planned, and that the steering hasn't come out as NaN, in each update. A failed check is a panic. It's proved that making a follower, switching or adding to its route, `release` and `update` can't panic in any other way. The claims also share the code's plain geometry, which is only tested: building the legs from the waypoints, and measuring the distance to a point or a line.

## What's only tested
- That the vehicle gets anywhere. The tests simulate mowers and carts on generated routes, with slip, lag and noise, and check that they come near each waypoint. In those, a cart may miss the goal only if its last leg is under 6 turning radii. No real vehicle has been tried.
- That a vehicle with room isn't steered off its route. The tests draw its limits, tuning, update period, starting place, heading and speed, and routes with short, sharp turns, long zigzags, bumps or merged waypoints.
- That a vehicle isn't sent further in one update than its progress can follow, that progress doesn't run ahead of it, that the search goes far enough, and that a vehicle that's pushed back is still on the route.
- How far off a waypoint can be when a vehicle that has left the route before it is told of it: no more than its reach plus the allowed distance.
- That a vehicle arrives in a current, and the room that takes. The tests draw its limits, tuning, update period, heading and route, and the current's strength and direction. Carts, lag, and currents that begin or end are only tried on a few chosen vehicles.
- That small errors and pushes don't spoil a trip. The tests draw sways, smoothed noise and rounding, for vehicles of many builds with room to spare, and for four everyday ones, exact and worn. For those four they also draw noise in the heading, and pushes of up to 4 tolerances while they obey exactly.
- That progress waits for a vehicle on a trail. The tests draw trails that curve, zigzag and jitter, for a vehicle that stands, a mower and a cart.
- That a vehicle whose lag is stated comes to rest at its goal. The tests draw lags of up to 5 seconds, stated exactly or overstated.
- That a vehicle brakes in time for a slow leg, also one that's merged away or that it's pushed back onto, and speeds up after it. That its real speed is at most a tenth over is tested with no current, on straights with lags of up to 5 seconds, and for the mower at any corner.
- That a vehicle gets to each station, and the room that takes. The tests draw rounds with limits and waits, for exact and worn vehicles, in currents and for carts. Just when a cart has missed a station is checked against a plain version of the rules, on straight routes.
- That a vehicle drives on through an old goal, and gets to the new one. The tests draw rounds whose pieces come early, late or after arrival, for exact and worn vehicles and for carts, with no current. The new length, and merging where pieces join, are only tested too.
- That limits, stations and additions change no answers on a route that doesn't use them. That was compared once as each was brought in, bit for bit, over 20,000 drawn trips.
- Slowing for bends and the goal, setting off gently after a wait, adapting the lookahead, and learning the bias and the current.
- That those two run-time checks never fail, and that every call ends. The tests draw trips with each setting, step and wait from the smallest to the largest.
- Size. A route of a million waypoints takes about a second to plan and about 100 MB, and an update on it takes about 3 microseconds. With a limit on every waypoint and a thousand stations, that's about 180 MB and 6 microseconds. Adding to a million waypoints takes about as long as planning them, and about 240 MB. Planning takes longer if the lookahead spans hundreds of waypoints.
