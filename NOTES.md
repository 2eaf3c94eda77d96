# Notes

## Open questions
None.

## Rules that must always hold
1. My progress along the route never goes backward.
2. My progress never jumps to another branch where the route crosses itself or doubles back.
3. I'm told of each waypoint once, in order, and of all of them by the time I arrive.
4. If I'm beyond the allowed distance from the part of my route that I've reached, I'm told to stop, even if I'm on another branch. If I'm within it, I'm not told that I'm off the route. Until a station's wait is over, the route ends there.
5. I'm never told to go faster, to turn harder or, short of a stop, to change speed more sharply than my limits allow.
6. A bad measurement is refused, and changes nothing.
7. If my vehicle can drive the route, it gets to the end and stops there, even if it slips or pulls to one side. I may have to release it from a station.
8. If my vehicle turns on the spot, obeys exactly, is updated steadily and has room to brake, it's never steered beyond the allowed distance, whichever way it faces when it gets a route. It arrives.
9. A jump never moves my progress, passes a waypoint or ends my trip. That's a measurement whose distance from the one before it is more than the allowed distance plus twice what the top speed covers in the elapsed time.
10. A vehicle whose lag I've stated, and that comes straight at its goal or a station, comes to rest within the tolerance.
11. If my vehicle turns on the spot and has room, it arrives, despite a steady current of up to 0.3 of its top speed, or of the route's lowest speed limit if that's less.
12. My progress never goes beyond a station, and I hear of no later waypoint, until its wait is over or I've released it.
13. I'm never told to go faster than the limit of the leg that my progress is on, unless I'm being slowed as hard as my acceleration allows.
14. I can give a route as plain points, and limits and stations then change neither its answers nor how quickly they come.
15. I only hear `arrived` at the last waypoint that I've given so far.
16. A refused addition changes nothing.
17. Being able to add to a route changes neither the answers on one that I never add to, nor how quickly they come. Like rule 14, this doesn't stop a fault from being cured.
18. Errors of up to half the tolerance in my positions never steer a vehicle with room to spare off its route, whether they sway, are smoothed or come from rounding.
19. Adding points, however few at a time and however close together, doesn't let my progress run ahead of the vehicle.

## Other rules
- Coordinates and headings are from -1e12 to 1e12, and settings from 1e-12 to 1e12, so that the arithmetic can't overflow. The turning radius and the lag may also be 0. The tolerance has to be less than the allowed distance.
- A route needs one waypoint or more. One that's within the tolerance of the next corner is merged into it, and is reported with it, unless it's a station. The vehicle is steered along the merged route, but the allowed distance is measured to the lines between the caller's own waypoints.
- If merging moves the route anywhere, the vehicle has that much less room to swing and cut corners, all along it. One that's further out than that drives straight back before it goes on.
- A waypoint is passed when progress draws level with it, even if its corner was cut. The first is reported by the first update on the route that isn't a jump.
- While the vehicle is still within the allowed distance of the route that leads to a waypoint, progress waits until it's near that waypoint, even if a later leg is nearer. Near is the allowed distance, plus the tolerance, plus how far it is from where it was last on the route. One that has left that part for a later part of its stretch carries on from there.
- A corner of up to about 137 degrees may be rounded. At a sharper one, the vehicle drives until it's level with the corner, to within the tolerance, and then turns around.
- Progress only skips the last of the way to such a corner, a station or the goal if that's within the tolerance of the vehicle, or of the place on the route that it has really got to.
- The first measurement may be anywhere beside the route's opening stretch, which lasts until the route has turned by 137 degrees. Waypoints before that place are reported at once.
- After that, progress gains no more than twice what the top speed would have covered since the vehicle was last on the route, plus 5 allowed distances. So a wild measurement that's further ahead than that is `off_route`, and a vehicle that rejoins further along its stretch after a detour carries on.
- A jump that's answered with `following` is steered from where it was measured. It doesn't count as having been on the route, for how far progress may go next.
- A vehicle that's pushed back along its stretch drives on from there, and its progress waits for it.
- A stop for straying isn't final. The vehicle sets off again once it's measured within the allowed distance, so a caller who wants a person to confirm has to stop calling.
- A stop is asked for at once, whatever the acceleration limit. The vehicle is taken to be at rest after a stop, and at the start. However long it then waits, it sets off no faster than it could speed up in the elapsed time of the update that last told it to stop.
- A vehicle slows once it's a quarter of the allowed distance from the route, to a fifth of its top speed at the edge.
- If its course would take a vehicle beyond four fifths of the allowed distance, and further out than it already is, it brakes and turns as tightly as it can until there's room.
- A vehicle that's too fast for its turn brakes straight ahead first, if there's room for that and turning would use it up.
- A vehicle that's too fast to be updated 2.5 times on the way to its aim turns gently until it has slowed.
- A vehicle that has begun to turn around keeps to that side while its aim is within 30 degrees of straight behind.
- A cart with its aim behind it turns around the long way, if its circle only fits on that side.
- A fast vehicle may drive straight across a zigzag or a sidestep that's no deeper than the allowed distance. It slows for a deeper one, and wherever it has to turn around. It brakes as if it would drive straight to a corner or the goal.
- A vehicle that goes more than 0.4 allowed distances between updates slows where its progress couldn't keep up: at a narrow bump or U-turn, and on a steep zigzag.
- A final status lasts until the route is switched or added to, wherever the vehicle is moved.
- A current is only made up for once slip, poor grip and lag can't explain how the vehicle has moved. Unless the vehicle has obeyed and been measured exactly so far, it also has to have drifted by more than the tolerance from where its commands would have put it, and to keep drifting at a quarter of the current's speed. A current is remembered across stops and routes. No more than half the top speed is made up for, or half the limit on a slow leg.
- In a current, the planned speeds are over the ground. But a vehicle keeps going at half the current's speed or more, both over the ground and through the current. So one from behind can bring it to a corner or the goal at 1.5 times the current's speed. It may also be told to drive while it turns on the spot.
- A vehicle that a current has carried wide of its goal faces into the current, and closes in slowly.
- A vehicle that cuts a corner so widely that it's beyond the allowed distance of its own leg, but within that of a later leg of the same stretch, carries on. It's told of the waypoint that it cut.
- A cart that starts level with its goal or beyond it, facing away, hears `missed_goal` at once, even if it has room to turn around.
- A measurement that comes late while the vehicle is moving, or a first one with a long elapsed time, lets the speed change by all that the acceleration allows in that time.
- Where rows are shorter than a vehicle's distance from its own row, its progress moves on a row in each update until it's on the nearest, even if the vehicle stands still.
- A vehicle doesn't slow for a bump or a zigzag that's nearly as deep as the allowed distance. That leaves it little room, and a fast cart can swing off the route there.
- A speed limit holds at both ends of its leg. So a station's own limit holds once progress is at the station, even before the wait.
- A vehicle is down to a slow leg's limit about a tolerance before it, and sooner if it's off to the side or its lag is stated.
- A vehicle that's pushed back keeps to the limit where it is, and to the limit where its progress is.
- A vehicle whose lag is stated brakes for a slow leg that's just beyond a station, since it may still be rolling when a short wait ends.
- A missed station lasts while the cart is off the route, or is turned to face the station. A release ends a wait or a miss even while the vehicle is off the route.
- Once the wait at the last waypoint is over, the trip ends as on any route. So a vehicle that has drifted drives back first, and a cart may hear `missed_goal`.
- If a timed wait's time runs out during a jump, the next update that isn't a jump ends it.
- A vehicle whose trip is reopened sets off as after any stop.
- An addition doesn't move the route up to the end of the leg that progress is on. Beyond that corner, waypoints are merged afresh. Those that come straight after it and are within the tolerance of it make no corner, unless they're a station or the goal, and are passed when progress draws level with them.
- Each last waypoint that progress gets to stays a corner. So a trail that's added at the vehicle's heels keeps its jitter, which counts in its length and in the progress.
- The first measurement after an addition may be a jump, unlike the first after a switch.
