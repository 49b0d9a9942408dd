# Reviews
These are records of their day. Bugs 1 to 4 have since been fixed, with the gaps about copies of setups and
about traction control holding a car back. README.md and NOTES.md say what holds now.

## 2027-01-07, of commit a7cc6bf
I called the built library from C++, and found two bugs. Cases are at 60 ticks a second, from the
origin along x, with no other controls or aids than those given.

### Bug 1. Stability control spins the rally car on ice, when it's steady without it
- **Input.** Make the rally car at 30 m/s on level ice. Hold 0.75 of steering and 0.1 of throttle for
  720 ticks, with `stability` on.
- **Right answer.** It runs wide, and goes on pointing the way that it's going. With no aids, or with
  just anti-lock and traction control, it's never more than 2.3° off. Stability control is there to catch
  a tail that steps out, so it mustn't cause a spin.
- **What it did.** The tail swings out to 68°. By tick 561 all four wheels have stopped turning, at
  20.5 m/s, though the driver never braked and this aid turns anti-lock on. With 0.5 of steering it's
  33°, against 2.3°. It's much the same at 1,000 ticks a second. I didn't see it in the other two cars,
  or on tarmac or gravel.
- **Perhaps related.** From the same start and steering, hold the full brake for 1,200 ticks, with the
  automatic, anti-lock and traction control. It spins to 134°, against 4° with the automatic alone.

### Bug 2. A car that brakes to a halt on a hill can creep for ever
- **Input.** Make the coupe at 1 m/s, facing up a slope of 0.2, with ice under its left wheels and
  tarmac under its right. Hold the full handbrake. Wait 1,200 ticks, and then watch it for ten minutes.
- **Right answer.** It comes to rest and stays, since its brakes and tires can hold it. The same car,
  made standing at that place and heading, gives 3 microns and is then at rest. NOTES.md lets a car
  that's only just held give "a few microns", and creep only if the engine is stronger than a brake.
  Here the throttle is closed, and the right rear tire is using under 60% of its grip.
- **What it did.** It slid back a steady 1.1 mm/s, or 0.64 m in all, and `is_at_rest` was never true.
  It still creeps at 1,000 ticks a second, but not at 10,000. All three cars do it, and it doesn't
  need ice or the handbrake. Each of these also gives under 3 microns if it's made standing there:

  | Car | Ground | Controls | In ten minutes |
  |-|-|-|-|
  | Coupe, at 1 m/s | As above, but a slope of 0.1 | Full handbrake | 0.17 m |
  | Coupe, at 1 m/s | A slope of 0.2, all ice but for tarmac at the right rear | Full pedal | 0.41 m |
  | Rally car, at 2 m/s | All tarmac, with a slope of (-0.29, 0.21) | Full handbrake, -0.6 of steering | 0.54 m |

### Known gaps that could hurt, for the owner to decide
README.md or NOTES.md names each of these, so they aren't counted as bugs. The second and third are with
the automatic.
- **A downshift just before a hill overspeeds the engine.** The hatchback coasts on the level and gets
  first as soon as it may. If the road falls by 0.1 from the next tick, the engine reaches 6,564 rpm,
  and by 0.3, 6,740. The redline is 6,500.
- **Stability control lengthens a stop.** From 30 m/s with the left side on ice, the hatchback takes
  205 m, against 140 m with anti-lock alone.
- **Traction control can hold a car still.** On ice, with full throttle and 0.3 of the brake, the rally
  car goes nowhere in 10 s, against 37 m without it.
- **A wheel with no weight and no brake never stops.** It spun just as fast after ten minutes, so a
  game that waits for `is_at_rest` would wait for ever.
- **A forged save is believed.** With one number and the checksum changed, a restore moved a car 5 km.
- **In plain C, a bad setup aborts the game,** as a mass of 49 kg did, unless it uses the `try` form.

### What else I tried, and found nothing
- 46,000 cars from across the ranges and at their ends, with knocks, new masses and saves, for 8 million
  ticks. None aborted, gave a number that wasn't finite, or had a save that didn't load.
- 46,000 stops on level, mixed ground, with any aids and steering, and a throttle that the brakes could
  beat. All ended in exact rest.
- 150,000 tries at a downshift on level ground, in slides and with locked wheels. None passed the redline.
- 32,000 held cars, given a new mass at which they should still hold. The most that one gave was 9.5
  microns, on a hill with the throttle open, where NOTES.md says "a micron or so".
- Every flipped bit and every cut of one save, and 400,000 forgeries, of which 59,000 loaded and drove.
- Other rounding and flush-to-zero modes in the game, which gave the same saves. Another car used in
  a callback, and bad setups on four threads at once. A million gears and points of torque, which took
  0.1 ms a tick.
- Straight stops and starts of the three cars on each surface, at 1 to 10,000 ticks a second.

## 2027-01-07, a second review, of commit 128d50c
I looked where the review above didn't, again from C++, and found two more bugs. The code hasn't changed
since then, so bugs 1 and 2 still stand. Cases have the same defaults as above.

### Bug 3. With traction control, how hard a car pulls depends on the tick rate
- **Input.** Make the rally car at rest on level ground, with tarmac under its front wheels and ice under
  its rear ones. Hold full throttle for 5 s, with `traction` on. Change only `ticks_per_second`.
- **Right answer.** About the same distance at every rate, as it is with no aids. handling.stet says that
  "a car feels the same at any tick rate". README.md's Limits allow only for the limiter, and for a lock
  on light wheels, "by as much as 20%". Neither shows in these drives with the aid off.
- **What it did.** It went twice as far at 10,000 ticks a second as at 60. Even 144 differs from 120 and
  240, and can decide whether the car moves at all. These are meters along x, from rest at full throttle:

  | Drive | 60, 120 or 240 | 144 | 1,000 | 10,000 | No aids, at each rate |
  |-|-|-|-|-|-|
  | As above | 18.0 | 19.3 | 24.0 | 36.0 | 33.8 |
  | Coupe, with ice on the left and tarmac on the right, for 5 s | 10.2 | 10.7 | 12.7 | 15.9 | 14.9 |
  | Rally car, all on ice, with 0.2 of the brake, for 10 s | 0.0 | 7.9 | 22.2 | 57.6 | 43.8 to 43.9 |

  Facing up a slope of 0.2 for 10 s, the first drive rolls 16 m back at 60 ticks a second, and climbs
  49 m at 10,000. With no aids it climbs 37 m at both.

### Bug 4. A downshift in a tight turn overspeeds the engine, on level ground
- **Input.** Give the hatchback a final drive of 12, and make it at 8 m/s on level tarmac. Hold full
  steering with no pedals, and ask for first in every tick.
- **Right answer.** First is refused until the engine would be at or under 6,500 rpm when the clutch
  closes. SPEC.md says that the gearbox "refuses any downshift that would overspeed the engine", and rule 2
  in NOTES.md says that none does. There's no hill or knock here, and the controls never change.
- **What it did.** It gave first in tick 80. In tick 95, with the clutch closed, the engine was at 6,735 rpm.
  With a final drive of 9, from 9 m/s, with 0.6 of steering and 0.1 of the brake until the shift, it was
  6,512. I didn't see it with the stock gears, or in the other two cars.
- **For the owner.** Rule 2 also says that a shift that passes its three tests isn't refused. This one
  passes them, so the two halves of that rule can't both hold.

### Gaps that could hurt, for the owner to decide
These are documented at least in part, or could be meant, so they aren't counted as bugs.
- **Changing a stock car's gear ratio crashes the game.** README.md tunes a copy of `handling_coupe` by
  setting a field. Doing the same with `setup.gearbox.ratios.data[0] = 3.8` compiles, and ends in a
  segmentation fault. README.md doesn't say that the game needs an array of its own.
- **A copy of `car.setup()` shares the car's lists,** which only cpp/handling.hpp says. After
  `Setup s = car.setup()`, doing `car = Car(s)` twice, as for two respawns, read freed memory and threw
  for a torque out of range. Setting first gear to 4 in `s` made `car.setup()` report 4, while its save
  still had 3.4.
- **Traction control can send a car back down a hill.** With ice under its front wheels and tarmac under
  its rear ones, on a slope of 0.3, with the automatic and full throttle, the rally car rolls back 31 m
  in 10 s. Without that aid it climbs 21 m. NOTES.md says only that it acts "a little early".
- **The automatic with anti-lock spins the coupe on ice.** From 20 m/s, with the full brake and 0.02 of
  steering, it takes first gear and swings to 133°. With either aid alone, or with traction control as
  well, it stays within about 1°.
- **The automatic hunts on a steady hill.** From rest up a gravel slope of 0.2 at half throttle, the
  hatchback shifts between first and second 18 times in a minute, and keeps second for only 1.2 s. The
  test that it "never hunts" has only the coupe, on level ground.
- **Both pedals can make a car creep.** With both fully down on tarmac, the rally car moved 0.12 m in a
  minute, and the coupe 1 mm.
- **Smoothed steering makes ticks slower.** If a game multiplies the steering by 0.9 in each tick, it
  settles at 2e-323 and not at zero. The coupe's tick on a straight then took about 40 µs, against 8.

### What else I tried, and found nothing
- 900 drives turned to another heading, which all ended in the same place to within 2% and a centimeter.
- 225 stops on and across hills. Wherever the plain brakes stopped a car, so did anti-lock and stability control.
- 2,000 held cars, most of them on hills, with a new mass before every tick or a pumped throttle. None
  moved over 0.2 mm.
- 30,000 cars given tiny numbers, down to 5e-324, for their controls, ground and motion. None aborted,
  gave a speed that wasn't finite, or had a save that didn't load.
- 4,000 drives of the stock cars, a step at a time. No tire force shook, and no parked car left a skid mark.
  In 2,500 cars from karts to trucks, a force shook in four, each with both pedals down and traction control.
- 2,000 random drives, which gave the same saves as the commit before `set_mass`, byte for byte.
- A NaN, an infinity, -1 and 1e300 in each of a setup's real numbers, which were all refused.
- 600,000 rounds of copies, loads and refusals, and 1.7 million cars made on one thread and freed on
  another. Memory didn't grow.
