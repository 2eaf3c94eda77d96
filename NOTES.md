# Notes

## Open questions
None.

## Rules that must always hold
1. My progress along the route never goes backward, and never jumps to another branch where the route crosses itself or doubles back.
2. I'm told of each waypoint once and in order. I only hear `arrived` at the last one that I've given so far, and have been told of them all by then.
3. If I'm beyond the allowed distance from the part of my route that I've reached, I'm told to stop, even if I'm on another branch. If I'm within it, I'm not told that I'm off the route.
4. Until a station's wait is over or I've released it, the route ends there. My progress doesn't go beyond it, and I hear of no later waypoint.
5. I'm never told to go faster, to turn harder or, short of a stop, to change speed more sharply than my limits allow. Nor am I told to exceed the limit of the leg that my progress is on, unless I'm being slowed as hard as my acceleration allows.
6. A bad measurement or addition is refused, and changes nothing.
7. If my vehicle can drive the route, it gets to the end and stops there, even if it slips or pulls to one side. I may have to release it from a station. If it turns on the spot and has room, that holds despite a steady current of up to 0.3 of its top speed, or of the route's lowest speed limit if that's less.
8. If my vehicle turns on the spot, obeys exactly, is updated steadily and has room to brake, it's never steered beyond the allowed distance, whichever way it faces when it gets a route.
9. Errors of up to half the tolerance in my positions never steer a vehicle with room to spare off its route, whether they sway, are smoothed or come from rounding.
10. A jump never moves my progress, passes a waypoint or ends my trip.
11. A vehicle whose lag I've stated, and that comes straight at its goal or a station, comes to rest within the tolerance.
12. Adding points, however few at a time and however close together, doesn't let my progress run ahead of the vehicle.

## Other rules
README.md defines the terms, and gives the rules that aren't here.

**Merging**
- A waypoint that's within the tolerance of the next corner is merged into it and reported with it. The vehicle is steered along the merged route.
- If merging moves the route anywhere, the vehicle has that much less room all along it. One that's further out than that drives straight back before it goes on.
- An addition doesn't move the route up to the end of the leg that progress is on, and merges what's beyond afresh. Waypoints that come straight after that corner and are within the tolerance of it make no corner, unless they're a station or the goal, and are passed when progress draws level with them.
- Each last waypoint that progress gets to stays a corner. So a trail that's added at the vehicle's heels keeps its jitter, which counts in its length and in the progress.

**Progress**
- The first measurement may be anywhere beside the route's opening stretch, and the waypoints before that place are reported at once. So a cart that starts level with its goal or beyond it, facing away, hears `missed_goal` even if it has room to turn around.
- A waypoint is passed when progress draws level with it, even if its corner was cut. A vehicle that's beyond the allowed distance of its own leg, but within that of a later leg of its stretch, carries on from there.
- A corner of up to about 137 degrees may be rounded. At a sharper one, the vehicle drives until it's level with the corner, to within the tolerance, and then turns around.
- Progress only skips the last of the way to such a corner, a station or the goal if that's within the tolerance of the vehicle, or of the place on the route that it has really got to.
- A vehicle that's pushed back along its stretch drives on from there, and its progress waits for it.

**Jumps**
- A measurement that's off the route or comes before an addition counts as the one before the next, and a refused one doesn't. Speed limits don't change what's a jump.
- A jump that's answered with `following` is steered from where it was measured. Its time counts toward a wait.

**Speed and steering**
- A stop is asked for at once, whatever the acceleration limit. The vehicle is taken to be at rest after a stop, and at the start. However long it then waits, even for an addition, it sets off no faster than it could speed up in the elapsed time of the update that last told it to stop.
- A vehicle slows once it's a quarter of the allowed distance from the route, to a fifth of its top speed at the edge.
- If its course would take a vehicle beyond four fifths of the allowed distance, and further out than it already is, it brakes and turns as tightly as it can until there's room.
- A vehicle that's too fast for its turn brakes straight ahead first, if there's room for that and turning would use it up. One that's too fast to be updated 2.5 times on the way to its aim turns gently until it has slowed.
- A vehicle that has begun to turn around keeps to that side while its aim is within 30 degrees of straight behind. A cart turns around the long way if its circle only fits on that side.
- A fast vehicle may drive straight across a bump, a zigzag or a sidestep that's no deeper than the allowed distance. It slows for a deeper one, and wherever it has to turn around. It brakes as if it would drive straight to a corner or the goal.
- A vehicle that goes more than 0.4 allowed distances between updates slows where its progress couldn't keep up: at a narrow bump or U-turn, and on a steep zigzag.

**Slow legs and stations**
- A speed limit holds at both ends of its leg. So a station's own limit holds once progress is at the station, even before the wait.
- A vehicle is down to a slow leg's limit about a tolerance before it, and sooner if it's off to the side or its lag is stated. It's steered for the speed that it's given.
- A vehicle that's pushed back keeps to the limit where it is, as well as the one where its progress is.
- A vehicle whose lag is stated brakes for a slow leg that's just beyond a station, since it may still be rolling when a short wait ends.
- Once the wait at the last waypoint is over, the trip ends as on any route. So a vehicle that has drifted drives back first, and a cart may hear `missed_goal`.

**Currents**
- A current is only made up for once slip, poor grip and lag can't explain how the vehicle has moved. A vehicle that has to drift first must also keep drifting at a quarter of the current's speed.
- A current is remembered across stops and routes. No more than half the top speed is made up for, or half the limit on a slow leg.
- In a current, the planned speeds are over the ground. But a vehicle keeps going at half the current's speed or more, both over the ground and through the current. So one from behind can bring it to a corner or the goal at 1.5 times the current's speed. It may also be told to drive while it turns on the spot.
- A vehicle that a current has carried wide of its goal faces into the current, and closes in slowly.
