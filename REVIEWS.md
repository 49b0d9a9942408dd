# Reviews

## 2027-01-07, of commit a7cc6bf
I called the built library from C++, and found two bugs. Cases are at 60 ticks a second, from the
origin along x, with no other controls or aids than those given.

### Bug 1. Stability control spins the rally car on ice, when it's steady without it
- **Input.** Make the rally car at 30 m/s on level ice. Hold 0.75 of steering and 0.1 of throttle for
  720 ticks, with `stability` on.
- **Right answer.** It runs wide, and goes on pointing the way that it's going. With no aids, or with
  just anti-lock and traction control, it's never more than 2.3° off. Stability control is there to catch
  a tail that steps out, so it mustn't cause a spin.
- **What it did.** The tail swings out to 68°. By tick 561 all four wheels have stopped turning, at
  20.5 m/s, though the driver never braked and this aid turns anti-lock on. With 0.5 of steering it's
  33°, against 2.3°. It's much the same at 1,000 ticks a second. I didn't see it in the other two cars,
  or on tarmac or gravel.
- **Perhaps related.** From the same start and steering, hold the full brake for 1,200 ticks, with the
  automatic, anti-lock and traction control. It spins to 134°, against 4° with the automatic alone.

### Bug 2. A car that brakes to a halt on a hill can creep for ever
- **Input.** Make the coupe at 1 m/s, facing up a slope of 0.2, with ice under its left wheels and
  tarmac under its right. Hold the full handbrake. Wait 1,200 ticks, and then watch it for ten minutes.
- **Right answer.** It comes to rest and stays, since its brakes and tires can hold it. The same car,
  made standing at that place and heading, gives 3 microns and is then at rest. NOTES.md lets a car
  that's only just held give "a few microns", and creep only if the engine is stronger than a brake.
  Here the throttle is closed, and the right rear tire is using under 60% of its grip.
- **What it did.** It slid back a steady 1.1 mm/s, or 0.64 m in all, and `is_at_rest` was never true.
  It still creeps at 1,000 ticks a second, but not at 10,000. All three cars do it, and it doesn't
  need ice or the handbrake. Each of these also gives under 3 microns if it's made standing there:

  | Car | Ground | Controls | In ten minutes |
  |-|-|-|-|
  | Coupe, at 1 m/s | As above, but a slope of 0.1 | Full handbrake | 0.17 m |
  | Coupe, at 1 m/s | A slope of 0.2, all ice but for tarmac at the right rear | Full pedal | 0.41 m |
  | Rally car, at 2 m/s | All tarmac, with a slope of (-0.29, 0.21) | Full handbrake, -0.6 of steering | 0.54 m |

### Known gaps that could hurt, for the owner to decide
README.md or NOTES.md names each of these, so they aren't counted as bugs. The second and third are with
the automatic.
- **A downshift just before a hill overspeeds the engine.** The hatchback coasts on the level and gets
  first as soon as it may. If the road falls by 0.1 from the next tick, the engine reaches 6,564 rpm,
  and by 0.3, 6,740. The redline is 6,500.
- **Stability control lengthens a stop.** From 30 m/s with the left side on ice, the hatchback takes
  205 m, against 140 m with anti-lock alone.
- **Traction control can hold a car still.** On ice, with full throttle and 0.3 of the brake, the rally
  car goes nowhere in 10 s, against 37 m without it.
- **A wheel with no weight and no brake never stops.** It spun just as fast after ten minutes, so a
  game that waits for `is_at_rest` would wait for ever.
- **A forged save is believed.** With one number and the checksum changed, a restore moved a car 5 km.
- **In plain C, a bad setup aborts the game,** as a mass of 49 kg did, unless it uses the `try` form.

### What else I tried, and found nothing
- 46,000 cars from across the ranges and at their ends, with knocks, new masses and saves, for 8 million
  ticks. None aborted, gave a number that wasn't finite, or had a save that didn't load.
- 46,000 stops on level, mixed ground, with any aids and steering, and a throttle that the brakes could
  beat. All ended in exact rest.
- 150,000 tries at a downshift on level ground, in slides and with locked wheels. None passed the redline.
- 32,000 held cars, given a new mass at which they should still hold. The most that one gave was 9.5
  microns, on a hill with the throttle open, where NOTES.md says "a micron or so".
- Every flipped bit and every cut of one save, and 400,000 forgeries, of which 59,000 loaded and drove.
- Other rounding and flush-to-zero modes in the game, which gave the same saves. Another car used in
  a callback, and bad setups on four threads at once. A million gears and points of torque, which took
  0.1 ms a tick.
- Straight stops and starts of the three cars on each surface, at 1 to 10,000 ticks a second.
