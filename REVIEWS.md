# Reviews
Bugs 1, 2, 4, 5 and 7 below are fixed. The owner has settled the other findings as built, and README.md gives bugs 3 and 6 and the gusts under Known limits.

## 2027-01-09, at ccbbe57
I drove 100,000 drawn trips through a caller that isn't committed. The routes were polylines, lawns, curves, jittered tracks, grid paths and near-duplicates, with limits and stations, given whole or in pieces. The vehicles were exact, worn, lagging, carts and in currents. The measurements were noisy, rounded, stale, uneven and wild. I also tried settings of 1e12, and the gaps that README.md and NOTES.md name. Nothing panicked. With exact measurements and no current, every exact vehicle that turns on the spot stayed on its route and arrived.

"The mower" is README.md's. Unless a case says otherwise, it has the default tuning, starts at rest on the first waypoint facing along the x axis, is updated every 50 ms and obeys exactly.

### Bugs, worst first
**1. Positions that are rounded to a centimeter steer the mower off a straight row.**
- Input: the route (0, 0), (40, 0), (40, 1), (0, 1), with an update every 10 ms. Move the mower as README.md's first example does, with 0.01 for 0.05. Measure each coordinate as `(x * 100.0).round() / 100.0`, and the heading exactly. There's no current, slip or lag.
- Right: it arrives, as it does in 83.3 s with unrounded positions (NOTES.md rule 7). The error is at most a twentieth of the tolerance, and receivers and games commonly round like this.
- Seen: it's steered sideways off the second row, and hears `off_route` at 53.5 s, at (29.91, 2.01). More room doesn't help. With an allowed distance of 3 it hears that at 56.8 s, at (27.76, 4.01).
- Which lawns fail depends on the last bits of the arithmetic, so test many. Of 41 lawns with 20 rows that are 0.5 apart and 10, 11, … 50 long, 20 failed at 10 ms, 9 at 20 ms and none at 50 ms. None failed unrounded. At 50 ms, some lawns with rows of 75 or more failed with demo/vehicle.stet.
- Whole pixels do it too. Take a top speed of 60, turn rate 6, acceleration 240, allowed distance 16 and tolerance 2, with demo/vehicle.stet updated every 16 ms. On (0, 0), (750, 0), (750, 64), (0, 64) it hears `off_route` at 25.5 s.

**2. If close points are added one at a time, progress runs ahead of the vehicle, and loops are skipped.** That's how a game character would follow a leader's trail.
- Input: point i is (0.5 sin(i / 10), 0.5 − 0.5 cos(i / 10)), for i from 0 to 200. That's 3.2 laps of a circle, at the mower's top speed. Start with point 0, and add the next before each update. The mower is demo/vehicle.stet with no faults.
- Right: it drives the laps. Given the same points whole, it drives 9.2 and goes around 3.15 times. README.md says that progress doesn't run ahead of the vehicle, and tests/routes.tests that a small loop isn't skipped.
- Seen: it drives 1.58 of the 10, goes 0.17 of the way around, and hears of all 201 waypoints and `arrived`, with no warning. It hears of some from 0.93 away, on the far side of the circle.
- More simply, start with (0, 0). For i from 1 to 21, add (0.05 i, 0) and update with the mower still measured at (0, 0). It hears of all 22 waypoints, and its progress is 1.05. Given whole, such a route leaves the progress at 0.
- In 4 drawn trips, a jittered trail that came this way left the progress so far ahead that a worn mower or a cart heard `off_route`.

**3. In a current, a tiny last leg makes the final approach take minutes.** The vehicle does arrive.
- Input: the mower with turn rate 0.5, tolerance 0.02 and allowed distance 2.8, which is the room that README.md asks for. It's demo/vehicle.stet in a current of (0.1, 0.1). Start with (0, 0), (10, 0), and add (9.99, 0) after 1 s.
- Right: it arrives in about 17.5 s, as it does given those three points whole.
- Seen: it arrives after 303 s.
- It needs no addition. In a current of (0, −0.3), the whole route (0, 0), (10, 0), (9.98, −0.02) takes 220 s, and 15 s without its middle point. One drawn vehicle hovered up to 4 from its goal, and took 887 s over a route of 10. With README.md's own turn rate and tolerance, no such route took over 18 s.

### Known gaps, for the owner to decide
- **A wild first measurement can end the trip.** On (0, 0), (50, 0), (50, 50), a first one at (50, 50) reports every waypoint and `arrived`.
- **Two wild measurements that agree can skip parts of two rows.** The rows are 20 long and 0.5 apart, and the mower is at (16, 0). After two measurements at (20, 0.5), it carries on from (16, 0.5), and 8 of the route is never mown.
- **Short rows are passed by a vehicle that stands still.** The rows are 0.3 long and 0.15 apart. A mower that's moved from the start to (0.15, 0.9) hears of 13 waypoints.
- **A mower that's put back on its route sets off by itself,** in the next update, while someone may still be holding it.
- **A timed wait runs out while the vehicle is away.** One that spent all of a 20 s wait 5 from its station heard `following` as soon as it was back.
- **A late measurement lets the speed jump.** A first update with 2 s elapsed asks a mower at rest for its top speed.
- **Adding a point at a time is slow on a long route,** as the ticket allows. 20,000 single additions took 83 s in all.

Two other gaps did no harm when I tried them: a late piece just before a slow leg, with the exact mower, and 243 fast carts at square bumps.

## 2027-01-09 again, at 18baeb9
I looked where the review above didn't, with callers that aren't committed: measurement errors that are smooth or only in the heading, one-off pushes, gusts, and pauses in recorded tracks. Those gave four bugs.

The README's mower arrived in all of these: switching routes in every update, after arrival and with a teleport; mirrored and far-off routes; repeated updates with no time elapsed; pauses of up to a day; being stuck, in mud or briefly unmeasured; motors that are weak, strong, late or deaf to small commands; and an antenna that's off center. Dense routes of 100,000 points took under half a second to plan, and under a millisecond an update. Nothing panicked. The claim that `stet prove` calls empty (pursuit.stet:113) follows from the tracker's, as its comment says.

"The mower" and "the cart" are README.md's. Each is demo/vehicle.stet with no faults but those given, has the default tuning, starts at rest at (0, 0) facing along the x axis, and is updated every 50 ms. The first update is at t = 0.

### Bugs, worst first
**4. A measured position that sways by a centimeter or two steers the vehicle off a straight line.** An antenna on a mast does that, and so does a character's walk.
- Input: the route (0, 0), (60, 0). Add 0.02 sin(2π t / 0.5) to each measured y. The vehicle itself doesn't sway.
- Right: it arrives (NOTES.md rule 7). The error is a fifth of the tolerance, and with `noise: 0.05` in its place, both vehicles stay within 0.05 of the line and arrive.
- Seen: the cart hears `off_route` after 3.7 s, at (2.25, −2.13). The mower hears it after 84 s, at (60.64, 0.80), having gone by its goal. With a period of 0.7 s for 0.5, the mower hears it after 3.7 s. It failed at 14 of the 15 periods 0.3, 0.35, … 1.
- A sway of 0.005 is enough for the mower, and 0.01 for the cart. More room doesn't help: with an allowed distance of 10, the cart is steered 10 off the line in 10.2 s.
- Smoothed noise does it too, as from a receiver with a filter. I passed normal noise of 0.04 twice through `e += 0.3 * (input - e)`, which leaves 0.012, and added it to the positions. The mower heard `off_route` on 14 of 20 runs over 10 rows that are 30 long and 1 apart.
- This may share a cause with bug 1, so try a cure for either on both.

**5. One brief push can spoil the rest of the trip, if the measurements have a little noise.**
- Input: the route (0, 0), (300, 0), with `noise: 0.01`. Set `faults.current` for the 10 steps from t = T, and then back to none. That's a push of 0.4 in half a second.
- Right: it returns to the line and arrives. With no noise it does so for every T below, is never more than 0.33 off the line, and loses under a second. It also arrives with the noise and no push.
- Seen, for the cart with (0.4, 0.7) and T = 5: it hears `missed_goal` at 213.8 s, at (300.31, 0.53). That's three and a half minutes of straight line after the push. It missed for 9 of the 27 whole T from 3 to 29, and more room doesn't help. At T = 4 it arrives, but in 319 s and not 202.
- Seen, for the mower with (0, 0.8) and T = 4: it's pushed to the left, is steered off to the right, and hears `off_route` at 7.3 s, at (5.77, −1.01). That happened for 7 of the 27. At T = 3 it arrives, but in 415 s and not 301.

**6. A pause in a recorded track makes the vehicle circle there for minutes.**
- Input: the route is (0, 0), then 6,000 points at (5 + 0.03 a, 0.03 b), then (20, 0). For each point, a and then b are `rng.normal()` from `random.new(1)`. That's a recorder that stood for 5 minutes at 20 fixes a second.
- Right: it drives by, as it does with 0.02 for 0.03: the cart in 15.5 s, and the mower in 20.9 s. README.md only asks for a tolerance that's larger than the noise in the waypoints, and this one is over three times it. tests/routes.tests has a track followed "briskly, despite its jitter and a pause".
- Seen: the cart drives 36 circles, and arrives after 414 s. The mower spins, and takes 78 s. With 0.04 they take 2,032 s and 388 s. A pause of one minute at 0.03 costs the cart 7 circles.

**7. A noisy compass halves the speed on a straight, if the positions are good.**
- Input: the route (0, 0), (300, 0), with exact positions. Add 0.05 × `rng.normal()` from `random.new(1)` to each measured heading, which is about 3 degrees.
- Right: about 301 s for the mower and 202 s for the cart, which is what they take when `noise: 0.01` is added as well. Better positions shouldn't make a trip slower.
- Seen: 590 s and 395 s, though neither is ever more than 0.02 off the line. With 0.02 for 0.05, the mower takes 426 s. With 0.1, it takes 484 s even with `noise: 0.01`.

### A known gap, for the owner to decide
- **In gusts, the mower may spin near its goal for an hour.** README.md only promises a steady current, and says that a changing one needs more room. Take `noise: 0.01`, a current of (0, 0.2 sin(2π t / 4)), and the route (0, 0), (47, 0). With an allowed distance of 1.03, the mower goes by its goal and hears `off_route`. With 3, it turns around 298 times, and arrives after 4,094 s. Of the 40 whole lengths from 20 to 59, 4 failed the first way, and 3 took over 9 minutes the second way.

Two other changes of current did the mower no harm: crossing a conveyor of 0.3, and a current of 0.3 that ended or reversed during a stop.
