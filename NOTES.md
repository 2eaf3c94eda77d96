# Notes

## Open questions
- **Which part of the route is the allowed distance measured from?** Here it's the part that the vehicle has got to. A vehicle that strays onto some other branch is told to stop, although it's on the route, because driving on would be the jump that the spec forbids.
- **Is a stop for straying final?** Here it isn't. The vehicle sets off again once it's measured within the allowed distance, so a caller who wants a person to confirm has to stop calling.

## Rules that must always hold
1. My progress along the route never goes backward.
2. My progress never jumps to another branch where the route crosses itself or doubles back.
3. I'm told of each waypoint once, in order, and of all of them by the time I arrive.
4. If I'm beyond the allowed distance from the route, I'm told to stop.
5. I'm never told to go faster, or to turn harder, than my limits allow.
6. A bad measurement is refused, and changes nothing.
7. If my vehicle can drive the route, it gets to the end and stops there, even if it slips or pulls to one side.
