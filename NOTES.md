# Notes

## Open questions
- May traction control firm up the differentials' locks? The owner has settled that a lock is softer at 60
  ticks a second than at 10,000, and also wants rule 17. The soft lock was most of why the pull differed. So
  a lock is now firm while traction control needs it, and as soft as ever otherwise.

## Rules that must always hold
1. A tire never pushes harder than its grip, with braking, driving and cornering taken together,
   whichever aids are on.
2. No downshift overspeeds my engine, counting the hill and the turn that I'm in. Five speeds are tested,
   and a shift that passes all five isn't refused for overspeed:
   - That at which the driven wheels turn.
   - That of the car over the ground, in any direction, since locked or sideways wheels soon roll
     again.
   - That of the driven wheels over the ground. It's each wheel's own speed, in any direction, counting
     the car's turning, averaged by their shares of the engine's torque.
   - The last two again when the clutch closes, if nothing but the slope pulled on the car until then.
     That's the slope and the turn in the tick that asks, for all of the clutch's ticks, with no credit
     for brakes, tires or air.

   This goes for the automatic too, and for the gear that a car is made in. Going into reverse, or into
   a gear from neutral or reverse, is tested in the same way.
3. After a shift, the gearbox waits the set number of ticks, whether I shift or it does. A wait of N
   leaves N whole ticks with no shift between two ticks that have one. A request in that time is
   refused, and isn't remembered.
4. Once I've braked to rest on level ground, my car stays exactly where it is. With the throttle
   closed, that's so whatever else I do, even if I let go of the brake. With it open, it's so as far
   as the brakes and tires can hold: an engine that's stronger than the brakes moves the car.
5. Nothing comes from nowhere: in every tick the wheels share just the weight of the car's present
   mass and just the engine's torque, and a car that coasts on level ground never gains energy. On
   level ground, in one gear with the clutch closed, my car with its wheels and flywheel gains no more
   energy than the engine gives it, to within 1%, at any tick rate. What a knock or a new mass adds or
   takes is my game's doing.
6. No setup, mass, driving or ground in the stated ranges makes the numbers blow up. Anything outside
   them is refused, and leaves my car as it was. A refused mass doesn't end my game, with or without
   the wrapper.
7. The same inputs always give the same drive, so that replays work.
8. On level tarmac, gravel or ice, if the brake is stronger than the engine at every driven wheel,
   the full pedal brings my car to rest, whichever aids are on. A wheel with no weight and no brake
   may spin on. The body still stops and stays still, and `is_at_rest` waits for the wheels.
9. Anti-lock never brakes harder than the pedal asks, and doesn't close my throttle.
10. A car that I copy, load or restore drives on exactly as the saved one would have, to the last bit.
    The same setup, start and calls give the same save, and a car that was just loaded or restored
    gives its save again. Every real save loads, within limits that are far beyond any race.
11. No bytes can end or hang my game, as they're loaded or in later ticks, even if they're forged. A
    refused save leaves my car as it was.
12. Along a restored drive, the gearbox still waits its ticks and refuses to overspeed, and a parked
    car stays still. Restoring isn't a shift, so rules 2 and 3 never refuse it, and it leaves nothing
    of the abandoned drive.
13. A car keeps its setup for life. A save whose setup differs in any number can't be restored into it.
    The mass that I set isn't part of the setup, which keeps the mass that the car was made with. A copy
    or a save has the present mass too, and a restore brings it back.
14. From the tick after I set its mass, my car drives as one that was made with that mass, until I set it
    again. Setting it isn't a tick: the motion, the wheels' spins, the gear, the wait, the clutch and the
    engine's speed stay as they are. A car whose mass I never change saves as it always has.
15. With the wrapper, a copy of a setup is my own, gears and torque curve included. I can change it without
    changing anything else, and it outlives its car.
16. A braked car that has slowed to a crawl comes to exact rest wherever the same car, made standing there,
    would hold, whichever aids are on.
17. With traction control, each of the three cars pulls alike at any tick rate, to within 5%, or half a meter
    in five seconds. That goes with the brake pressed too, and it still prevents wheelspin. README.md gives
    the limits.
18. Stability control doesn't spin a car that's steady without it. README.md says where its help ends.

## Other rules that a user would notice
- The clutch works itself. The engine never stalls, and a car in gear doesn't creep at idle.
- The flywheel counts in full at any speed and tick rate, forward and in reverse.
- While the clutch slips, the wheels get from none to all of the engine's torque, and never its
  reverse. The flywheel takes its part of that as the wheels speed up.
- The engine matches a new gear's speed by itself, even with the throttle closed, and the wheels
  don't pay for that. So with little engine braking, a car that shifts down coasts a bit further.
- A shift into reverse is allowed while rolling forward, if it wouldn't overspeed the engine.
- An upshift or a shift into neutral is never refused for overspeed. A hill, a knock or a tire that
  grips again can still drag the engine past its redline in the gear that it's in, and nothing breaks.
- The automatic never goes into or out of neutral or reverse. It shifts later the harder either
  pedal has been pressed in the last few seconds, and holds its gear in wheelspin. If a hill or a
  turn rules out the gear that it wants to shift down to, it takes the lowest one that's safe.
- A car that's made too fast for any gear starts in neutral.
- A differential's lock moves no more torque than would even out its two sides in one step. So with
  light wheels it's softer at 60 ticks a second than at 10,000. The owner has settled that it stays so.
- With traction control, the locks are firm at any tick rate, up to their set torque, while the clutch slips
  or the engine drives a tire with over about half of its grip, unless the brakes beat the engine at every
  driven wheel. It never brakes a wheel.
- The aids know the true surface and speed, so they do better than a real car's would.
- Traction control allows for the brakes that are asked for, the locks, rolling resistance and the car's
  acceleration. So with both pedals down, an engine that's stronger than the brakes pulls the car away.
- Stability control may ease brakes that the driver is pressing. A longer stop is better than a spin.
- Going forward at over a crawl, stability control lets go of the center differential's lock whenever the
  brakes that it or the pedal asks for are stronger than the engine's pull. The handbrake doesn't count.
- Anti-lock eases a wheel's brake only as far as keeps it from sliding under braking, at any
  throttle, forward or in reverse. It keeps more in hand at the rear, to hold the car straight.
- Anti-lock doesn't ease the four brakes so far that together they do less work than the engine,
  even if a locked differential then drags a wheel into a slide.
- If the engine spins a wheel against the car's travel, anti-lock lets it turn that way no faster
  than the road goes by, as far as the pedal can hold it.
- If a bug ever gave anti-lock a NaN, that wheel would get all of its pedal, and the game would go on.
- Anti-lock lets a wheel lock at a crawl, or when it's sliding nearly straight sideways.
- A car stays on a hill only if its brakes and tires can hold it. At the ends of the ranges it can
  take seconds to let go, or minutes if its wheels outweigh its body.
- A crawl, for rule 16, is under 0.1 m/s and 0.1 rad/s. A car that could only just stand there can take a
  minute or two to lose that.
- A car that's only just held, on a hill or by its handbrake against the engine, can give a few
  microns when a tire or a brake reaches its limit, before the others take up the load. If the
  engine is stronger than one wheel's brake, such a car can also creep.
- A new mass keeps the body's lean, so each wheel starts with the share of the weight that it had. The
  aids go by the tires' old forces for one more step. A car that's held against both a hill and its
  engine can give a micron or so as its mass changes.
- A wheel can lift, but a car never tips over. There's no downforce, tire wear or damage.
- The ground is asked about once a tick, where each wheel starts it. The car feels the mean of the
  four slopes, and all four have to be zero for the ground to be level.
- A frame's loads, grips and forces are those of the tick's last step, of which there are at least
  480 a second. A skid mark covers the whole tick.
- A tire marks any surface once it's past its best slip. What that looks like is up to the game.
- A save that's refused for more than one reason gets the first of damaged, unknown version and
  another setup. So a version that was changed by accident counts as damage.
- Setups are compared bit for bit, so one with 0.0 where the other has -0.0 is another setup.
- A forged save is refused as damaged if it has a force, a heading or a memory of the pedals that no
  real car could have, or is past the limits on speed. Any other is taken at its word.
