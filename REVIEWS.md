# Reviews

## 2027-01-09, at ccbbe57
I drove 100,000 drawn trips through a caller that isn't committed. The routes were polylines, lawns, curves, jittered tracks, grid paths and near-duplicates, with limits and stations, given whole or in pieces. The vehicles were exact, worn, lagging, carts and in currents. The measurements were noisy, rounded, stale, uneven and wild. I also tried settings of 1e12, and the gaps that README.md and NOTES.md name. Nothing panicked. With exact measurements and no current, every exact vehicle that turns on the spot stayed on its route and arrived.

"The mower" is README.md's. Unless a case says otherwise, it has the default tuning, starts at rest on the first waypoint facing along the x axis, is updated every 50 ms and obeys exactly.

### Bugs, worst first
**1. Positions that are rounded to a centimeter steer the mower off a straight row.**
- Input: the route (0, 0), (40, 0), (40, 1), (0, 1), with an update every 10 ms. Move the mower as README.md's first example does, with 0.01 for 0.05. Measure each coordinate as `(x * 100.0).round() / 100.0`, and the heading exactly. There's no current, slip or lag.
- Right: it arrives, as it does in 83.3 s with unrounded positions (NOTES.md rule 7). The error is at most a twentieth of the tolerance, and receivers and games commonly round like this.
- Seen: it's steered sideways off the second row, and hears `off_route` at 53.5 s, at (29.91, 2.01). More room doesn't help. With an allowed distance of 3 it hears that at 56.8 s, at (27.76, 4.01).
- Which lawns fail depends on the last bits of the arithmetic, so test many. Of 41 lawns with 20 rows that are 0.5 apart and 10, 11, … 50 long, 20 failed at 10 ms, 9 at 20 ms and none at 50 ms. None failed unrounded. At 50 ms, some lawns with rows of 75 or more failed with demo/vehicle.stet.
- Whole pixels do it too. Take a top speed of 60, turn rate 6, acceleration 240, allowed distance 16 and tolerance 2, with demo/vehicle.stet updated every 16 ms. On (0, 0), (750, 0), (750, 64), (0, 64) it hears `off_route` at 25.5 s.

**2. If close points are added one at a time, progress runs ahead of the vehicle, and loops are skipped.** That's how a game character would follow a leader's trail.
- Input: point i is (0.5 sin(i / 10), 0.5 − 0.5 cos(i / 10)), for i from 0 to 200. That's 3.2 laps of a circle, at the mower's top speed. Start with point 0, and add the next before each update. The mower is demo/vehicle.stet with no faults.
- Right: it drives the laps. Given the same points whole, it drives 9.2 and goes around 3.15 times. README.md says that progress doesn't run ahead of the vehicle, and tests/routes.tests that a small loop isn't skipped.
- Seen: it drives 1.58 of the 10, goes 0.17 of the way around, and hears of all 201 waypoints and `arrived`, with no warning. It hears of some from 0.93 away, on the far side of the circle.
- More simply, start with (0, 0). For i from 1 to 21, add (0.05 i, 0) and update with the mower still measured at (0, 0). It hears of all 22 waypoints, and its progress is 1.05. Given whole, such a route leaves the progress at 0.
- In 4 drawn trips, a jittered trail that came this way left the progress so far ahead that a worn mower or a cart heard `off_route`.

**3. In a current, a tiny last leg makes the final approach take minutes.** The vehicle does arrive.
- Input: the mower with turn rate 0.5, tolerance 0.02 and allowed distance 2.8, which is the room that README.md asks for. It's demo/vehicle.stet in a current of (0.1, 0.1). Start with (0, 0), (10, 0), and add (9.99, 0) after 1 s.
- Right: it arrives in about 17.5 s, as it does given those three points whole.
- Seen: it arrives after 303 s.
- It needs no addition. In a current of (0, −0.3), the whole route (0, 0), (10, 0), (9.98, −0.02) takes 220 s, and 15 s without its middle point. One drawn vehicle hovered up to 4 from its goal, and took 887 s over a route of 10. With README.md's own turn rate and tolerance, no such route took over 18 s.

### Known gaps, for the owner to decide
- **A wild first measurement can end the trip.** On (0, 0), (50, 0), (50, 50), a first one at (50, 50) reports every waypoint and `arrived`.
- **Two wild measurements that agree can skip parts of two rows.** The rows are 20 long and 0.5 apart, and the mower is at (16, 0). After two measurements at (20, 0.5), it carries on from (16, 0.5), and 8 of the route is never mown.
- **Short rows are passed by a vehicle that stands still.** The rows are 0.3 long and 0.15 apart. A mower that's moved from the start to (0.15, 0.9) hears of 13 waypoints.
- **A mower that's put back on its route sets off by itself,** in the next update, while someone may still be holding it.
- **A timed wait runs out while the vehicle is away.** One that spent all of a 20 s wait 5 from its station heard `following` as soon as it was back.
- **A late measurement lets the speed jump.** A first update with 2 s elapsed asks a mower at rest for its top speed.
- **Adding a point at a time is slow on a long route,** as the ticket allows. 20,000 single additions took 83 s in all.

Two other gaps did no harm when I tried them: a late piece just before a slow leg, with the exact mower, and 243 fast carts at square bumps.
