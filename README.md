# pursuit
A Stet package that steers a mower, a cart or a game character along a route of waypoints. You give it each measured position and heading, and it gives you a speed and a turn rate.

It aims at a point further along the route. It looks further ahead when the vehicle is fast or weaves, and closer when it cuts corners. It slows for bends and for the final stop, turns before it drives when there's no room to do both, and learns to make up for steering that pulls to one side and for sideways slip.

## Using it
Add it to your project with `stet add PATH/TO/THIS/FOLDER nav/pursuit`.

```stet
import nav/pursuit { Follower, Limits, Pose, point }

fn main() {
  route = [point(0.0, 0.0), point(10.0, 0.0), point(10.0, 5.0)]
  limits = Limits {
    max_speed: 1.0,
    max_turn_rate: 2.0,
    max_acceleration: 1.0,
    allowed_distance: 1.0,
    tolerance: 0.1,
  }

  var follower = Follower.new(route, limits)
  var pose = Pose { position: route[0], heading: 0.0 }
  loop {
    command = follower.update(pose, 50ms)
    for index in command.passed { Console.print("passed waypoint {index}") }

    // Obey every command, since the last one is what stops the vehicle.
    pose.heading += command.turn_rate * 0.05
    pose.position += point(pose.heading.cos(), pose.heading.sin()) * (command.speed * 0.05)
    if command.status is not :following {
      Console.print(command.status.name)
      return
    }
  }
}
```

Distances may be in any one unit. Angles are in radians, and grow from the x axis toward the y axis. `update` takes the time since the last measurement. demo/main.stet drives a mower that slips, lags and pulls to one side.

| Limit | Meaning |
|-|-|
| `max_speed`, `max_turn_rate` | The most that a command asks for, per second. |
| `max_acceleration` | How fast the speed may rise or fall. Bends are planned to pull sideways no harder. |
| `min_turn_radius` | The tightest circle. The default, 0, is a vehicle that can turn on the spot. |
| `allowed_distance` | Further than this from the part of the route that it has reached, the vehicle is told to stop. A cart needs about 2.5 times its turning radius to turn around. |
| `tolerance` | How near is near enough, to the goal or a corner. Make it larger than the noise in your positions and waypoints. |

| Status | Meaning |
|-|-|
| `following` | Drive as the command says. With any other status, the command is to stop. |
| `off_route` | The vehicle is beyond the allowed distance. It carries on if it's brought back. |
| `arrived` | It came within the tolerance of the last waypoint. This is final. |
| `missed_goal` | It went by the last waypoint too far to the side, and can't turn on the spot. This is final too. |

`Follower.new` also takes a `Tuning`, with `lookahead_time` (1 second by default) and `min_lookahead`. `switch_route` starts another route and keeps what was learned. `progress`, `route_length`, `bias` and `lookahead_scale` say how it's going. A number that's out of range is refused with `BadSetting`, `BadRoute` or `BadMeasurement`.

## The room that a vehicle needs
A vehicle may face any way when it gets a route, and the default tuning will do. If it turns on the spot, obeys exactly, is updated steadily and has room to brake, it's kept within the allowed distance, and arrives. It can still end up `off_route` if:
- **It's too fast to stop in the room that's left.** Braking takes a straight run of speed² / (2 × `max_acceleration`), which has to stay within the allowed distance. A part of the route that's behind a sharp turn the vehicle has passed doesn't count as room. At speed 8 with an acceleration of 100 that's 0.32, so an allowed distance of 0.5 lets you switch to a route in any direction from where the vehicle is. With an acceleration of 50 it's 0.64, so slow down before a sharp switch.
- **Its turning circle doesn't fit.** Once it has braked, a cart needs room for its tightest circle on one side or the other, with a little to spare.

A vehicle that lags, slips or is measured with noise needs more room than that.

## What's proved
These hold for any route and any measurements. "The route" is the one that's left once waypoints within the tolerance of each other have been merged.
- Progress never goes backward, unless you switch routes.
- In one update, progress only covers legs whose headings differ by less than a half turn. That's what keeps it from jumping to another branch, since a route has to turn further to meet itself. Working out the legs' headings is only tested.
- Waypoints are reported in order and once each, and all have been by the time that the status is final.
- The vehicle is only told to move or turn while it's within the allowed distance of a point on the route, and first hears `arrived` only within the tolerance of the route's end. Placing those points and measuring the distance are only tested.
- No command exceeds the top speed, the turn rate or the turning radius, or asks for reverse.
- A measurement is refused exactly when it's out of range, and then nothing changes.

## What's only tested
- That the vehicle gets anywhere: it's driven when it's on the route, progress keeps up with it, and it reaches the goal. The tests simulate mowers and carts on generated routes, with slip, lag and noise. No real vehicle has been tried.
- That a vehicle with room isn't steered off its route. The tests draw its limits, update period, starting place, heading and speed, and routes with short, sharp turns. They use the default tuning.
- Slowing for bends and the goal, the acceleration limit, adapting the lookahead, and learning the bias.
- That `update` doesn't panic. Indexes, and that the steering hasn't come out as NaN, are checked at run time.
- Size. A route of a million waypoints takes under a second to plan and under 100 MB, and an update on it takes about 3 microseconds.
