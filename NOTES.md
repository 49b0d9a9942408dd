# Notes

## Rules that must always hold
1. **Grip.** A tire never pushes harder than its grip, with braking, driving and cornering taken together,
   whichever aids are on.
2. **Overspeed.** No downshift overspeeds my engine, counting the hill and the turn that I'm in. Five speeds
   are tested, and a shift that passes all five isn't refused for overspeed:
   - That at which the driven wheels turn.
   - That of the car over the ground, in any direction, since locked or sideways wheels soon roll
     again.
   - That of the driven wheels over the ground. It's each wheel's own speed, in any direction, counting
     the car's turning, averaged by their shares of the engine's torque.
   - The last two again when the clutch closes, if nothing but the slope pulled on the car until then.
     That's the slope and the turn in the tick that asks, for all of the clutch's ticks, with no credit
     for brakes, tires or air.

   This goes for the automatic too, and for the gear that a car is made in. Going into reverse, or into
   a gear from neutral or reverse, is tested in the same way.
3. **Waiting.** After a shift, the gearbox waits the set number of ticks, whether I shift or it does. A wait
   of N leaves N whole ticks with no shift between two ticks that have one. A request in that time is
   refused, and isn't remembered.
4. **Rest.** My brakes bring my car to exact rest and keep it there, whichever aids are on.
   - On level tarmac, gravel or ice, the full pedal stops it if the brake is stronger than the engine at
     every driven wheel. A wheel with no weight and no brake may spin on.
   - Once a braked car has slowed to a crawl, which is under 0.1 m/s and 0.1 rad/s, it stops wherever the
     same car would hold if it were made standing there.
   - At rest on level ground with the throttle closed, it stays exactly where it is, even if I let go of the
     brake. With the throttle open, it stays as far as the brakes and tires can hold it against the engine.
5. **Nothing from nowhere.** In every tick the wheels share just the weight of the car's present mass and
   just the engine's torque, and a car that coasts on level ground never gains energy. On level ground, in
   one gear with the clutch closed, my car with its wheels and flywheel gains no more energy than the engine
   gives it, to within 1%, at any tick rate. What a knock or a new mass adds or takes is my game's doing.
6. **Refusal.** No setup, mass, driving or ground in the stated ranges makes the numbers blow up. Anything
   outside them is refused, and leaves my car as it was. A refused mass doesn't end my game, with or without
   the wrapper.
7. **Copies.** The same setup, start and calls always give the same drive and the same save. A car that I
   copy, load or restore drives on exactly as the saved one would have, to the last bit, with the mass that it
   had then, and it gives its save again. Every real save loads, within limits that are far beyond any race.
   A restore leaves nothing of the abandoned drive. It isn't a shift, so the gearbox never refuses it, and
   every rule here goes on holding along the restored drive.
8. **Bad saves.** No bytes can end or hang my game, as they're loaded or in later ticks, even if they're
   forged. A refused save leaves my car as it was.
9. **Settings.** A car keeps its setup for life, with the mass that it was made with. A save whose setup
   differs in any number can't be restored into it. With the wrapper, a copy of a setup is my own, gears and
   torque curve included. I can change it without changing anything else, and it outlives its car.
10. **Mass.** From the tick after I set its mass, my car drives as one that was made with that mass, until I
    set it again. Setting it isn't a tick: the motion, the wheels' spins, the gear, the wait, the clutch and
    the engine's speed stay as they are.
11. **Anti-lock** never brakes harder than the pedal asks, and doesn't close my throttle.
12. **Traction control** makes each of the three cars pull alike at any tick rate, to within 5%, or half a
    meter in five seconds. That goes with the brake pressed too, and it still prevents wheelspin. README.md
    gives the limits.
13. **Stability control** doesn't spin a car that's steady without it. README.md says where its help ends.

## Other rules that a user would notice

### The engine and the gearbox
- The clutch works itself. The engine never stalls, and a car in gear doesn't creep at idle.
- While the clutch slips, the wheels get from none to all of the engine's torque, and never its
  reverse. The flywheel takes its part of that as the wheels speed up.
- The engine matches a new gear's speed by itself, even with the throttle closed, and the wheels
  don't pay for that. So with little engine braking, a car that shifts down coasts a bit further.
- A shift into reverse is allowed while rolling forward, if it wouldn't overspeed the engine.
- An upshift or a shift into neutral is never refused for overspeed. A hill, a knock or a tire that
  grips again can still drag the engine past its redline in the gear that it's in, and nothing breaks.
- The automatic never goes into or out of neutral or reverse. It shifts later the harder either
  pedal has been pressed in the last few seconds, and holds its gear in wheelspin. If a hill or a
  turn rules out the gear that it wants to shift down to, it takes the lowest one that's safe.
- A car that's made too fast for any gear starts in neutral.

### The aids
- The aids know the true surface and speed, so they do better than a real car's would.
- Two aids change the differentials' locks. Traction control makes them firm at any tick rate, up to their set
  torque, while the clutch slips or the engine drives a tire with over about half of its grip, unless the brakes
  beat the engine at every driven wheel. Stability control lets go of the center lock whenever the brakes that
  it or the pedal asks for are stronger than the engine's pull, if the car is going forward fast enough for a
  locked wheel to slide. The handbrake doesn't count toward that.
- Traction control never brakes a wheel. It allows for the brakes that are asked for, the locks, rolling
  resistance and the car's acceleration. So with both pedals down, an engine that's stronger than the brakes
  pulls the car away.
- Stability control may ease brakes that the driver is pressing. A longer stop is better than a spin.
- Anti-lock eases a wheel's brake only as far as keeps it from sliding under braking, at any throttle, forward
  or in reverse. It keeps more in hand at the rear, to hold the car straight. It lets a wheel lock that's too
  slow to slide, or that's sliding nearly straight sideways.
- Anti-lock doesn't ease the four brakes so far that together they do less work than the engine,
  even if a locked differential then drags a wheel into a slide.
- If the engine spins a wheel against the car's travel, anti-lock lets it turn that way no faster
  than the road goes by, as far as the pedal can hold it.
- If a bug ever gave anti-lock a NaN, that wheel would get all of its pedal, and the game would go on.

### The body and the ground
- A car stays on a hill only if its brakes and tires can hold it. At the ends of the ranges it can take seconds
  to let go, or minutes if its wheels outweigh its body. One that could only just stand there can take a minute
  or two to stop from a crawl.
- A car that's only just held, on a hill or by its handbrake against the engine, can give a few microns before
  its other tires and brakes take up the load. That happens when one of them reaches its limit, or when the mass
  of a car that's held against both changes. If the engine is stronger than one wheel's brake, such a car can
  also creep.
- A new mass keeps the body's lean, so each wheel starts with the share of the weight that it had. The
  aids go by the tires' old forces for one more step.
- A wheel can lift, but a car never tips over. There's no downforce, tire wear or damage.
- The ground is asked about once a tick, where each wheel starts it. The car feels the mean of the
  four slopes, and all four have to be zero for the ground to be level.
- A frame's loads, grips and forces are those of the tick's last step. A skid mark covers the whole tick.
- A tire marks any surface once it's past its best slip. What that looks like is up to the game.

### Saves
- A save that's refused for more than one reason gets the first of damaged, unknown version and
  another setup. So a version that was changed by accident counts as damage.
- Setups are compared bit for bit, so one with 0.0 where the other has -0.0 is another setup.
- A forged save is refused as damaged if it has a force, a heading or a memory of the pedals that no
  real car could have, or is past the limits on speed. Any other is taken at its word.
