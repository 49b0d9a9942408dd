# Car handling for games
A library that a C++ game calls to drive a car, from the pedals through the gearbox and the
differentials to four slipping tires. It has weight transfer, automatic shifting, anti-lock brakes,
and traction and stability control. The game passes the controls and says what's under each wheel.
Every tick gives back the motion, the engine speed, the gear and the skid marks. A car's mass can change
as it races. It can be copied, or saved and brought back exactly, for rewinds, rollbacks and replays.

## Build it and try it
You need `make` and a C++20 compiler, gcc or clang.

    stet build --lib c handling.stet -o dist/c
    make
    dist/demo dist/laps.svg

The demo laps a track on tarmac, gravel and ice, and draws the skid marks. `sh test/hosts.sh` runs
the C++ tests. For a game that you ship, write `release` in place of `build`, which also checks the proofs.

## Call it
```cpp drive.cpp
#include <cstdio>
#include "handling.hpp"

int main() {
  handling::Setup setup = handling_coupe;  // Or handling_hatchback, or handling_rally_car.
  setup.differential.rear_lock = 300;
  handling::Car car(setup);

  auto ground_at = [](handling::Wheel, handling::Vector at) {
    return handling::Ground{.surface = at.x < 50 ? handling_tarmac : handling_ice};
  };

  for (int tick = 1; tick <= 8 * setup.ticks_per_second; tick++) {
    handling::Frame frame = car.tick({.throttle = 0.7, .aids = {.automatic = true}}, ground_at);
    if (tick % setup.ticks_per_second != 0) continue;
    std::printf("%5.1f m, gear %d, %4.0f rpm%s\n", frame.motion.position.x, int(frame.gear), frame.engine_rpm,
                frame.wheels.data[handling_Wheel_rear_left].skid_mark.is_some ? ", skidding" : "");
  }
}
```
```text drive.txt
  2.4 m, gear 1, 2720 rpm
  9.8 m, gear 1, 3932 rpm
 22.6 m, gear 2, 3610 rpm
 39.2 m, gear 2, 4618 rpm
 59.6 m, gear 3, 4945 rpm, skidding
 81.0 m, gear 3, 7196 rpm, skidding
102.7 m, gear 3, 7196 rpm, skidding
124.6 m, gear 3, 7196 rpm, skidding
```
Save that as game.cpp, and after the steps above:

    c++ -std=c++20 -Icpp -Idist/c game.cpp dist/*.o dist/c/libhandling.a -pthread -o dist/game
    dist/game

- dist/c/handling.h documents every field and its range. cpp/handling.hpp wraps it.
- Units are SI, angles are in radians, and positive steering turns left.
- The car moves in a plane. A slope pulls on it, but heights, jumps and collisions are the game's,
  which can knock the car with `set_motion`.
- A setup, a control, a motion, a mass or a ground that's out of range throws `handling::Error`, and
  leaves the car as it was. In plain C, a bad setup, first motion or kind of shift aborts the process
  unless you use the header's `try` forms. Clamp a gamepad's axes before you pass them.
- At 60 ticks a second, a tick takes about 12 µs, or 30 in a slide or with all the aids at work.
  Different cars can run on different threads.

## Change its gears and torque curve
```cpp tune.cpp
#include <cstdio>
#include "handling.hpp"

int main() {
  handling::Setup setup = handling_coupe;
  setup.gearbox.ratios.data[0] = 3.8;           // Change one number,
  setup.engine.torque_curve = {220, 390, 320};  // or a whole list.
  handling::Car car(setup);

  handling::Setup kept = car.setup();
  kept.gearbox.ratios = {4.0, 2.2, 1.4, 1.0};
  car = handling::Car(kept);  // Respawn it with those gears.
  std::printf("%zu gears\n", car.setup().gearbox.ratios.size);
}
```
```text tune.txt
4 gears
```
A `handling::Setup` owns its lists, and copies any that you assign to it. Changing it changes nothing
else, and it outlives its car. The same goes for a copy of its `gearbox` or its `engine`. Name the type, as
above: `auto setup = handling_coupe` gives the plain C struct.

That struct only points at its lists, and a stock setup's are read-only, so writing to them crashes.
Without the wrapper, point your copy at arrays of your own:
```c tune_in_c.c
#include <stdio.h>
#include "handling.h"

int main(void) {
  double ratios[] = {3.8, 2.2, 1.6, 1.25, 1.0, 0.85}, curve[] = {220, 390, 320};
  handling_Setup setup = handling_coupe;
  setup.gearbox.ratios = (handling_F64List){.data = ratios, .size = 6};
  setup.engine.torque_curve = (handling_F64List){.data = curve, .size = 3};

  handling_Motion start = {0};
  handling_Car car;
  handling_Car_new(&setup, &start, &car);  // The car copies both arrays.

  // These lists are yours to change, and to free once. A copy of the struct would share them.
  handling_Setup kept = handling_Car_setup(&car);
  handling_drop_Car(&car);
  kept.gearbox.ratios.data[0] = 4.0;
  kept.engine.torque_curve.data[0] = 240;
  handling_Car_new(&kept, &start, &car);
  printf("%zu gears\n", kept.gearbox.ratios.size);

  handling_drop_Setup(&kept);
  handling_drop_Car(&car);
}
```
```text tune_in_c.txt
6 gears
```

## Change its mass
```cpp refuel.cpp
#include <cstdio>
#include "handling.hpp"

int main() {
  handling::Car car(handling_coupe);
  double dry = car.setup().body.mass;  // The mass that it was made with, in kg.
  car.set_mass(dry + 80);              // A full tank.
  car.set_mass(car.mass() - 0.1);      // Burn some off.
  std::printf("%.1f kg\n", car.mass());
}
```
```text refuel.txt
1429.9 kg
```
- Set it whenever you like, even before every tick, to anything from 50 to 100,000 kg. It stays until
  you set it again. From the next tick on, the car drives as one that was made with that mass.
- Its motion, wheel spins, gear and engine speed stay as they are, so any energy that this adds or takes
  is your game's doing. The weight is spread as before.
- In plain C, call `handling_Car_set_mass` and `handling_Car_mass`. A mass that's out of range, or isn't
  a number, gives the result `handling_BadInput_mass`, and needs no `try` form.
- The setup keeps the mass that the car was made with. A copy or a save has the present mass too, so you
  can restore a car to before a pit stop, and it gets back the mass that it had then.

## Save it, and roll it back
```cpp rollback.cpp
#include <cstdio>
#include "handling.hpp"

int main() {
  auto ground_at = [](handling::Wheel, handling::Vector) { return handling::Ground{.surface = handling_gravel}; };
  auto drive = [&](handling::Car &car, double steering, int ticks) {
    for (int tick = 0; tick < ticks; tick++) {
      car.tick({.steering = steering, .throttle = 1, .aids = {.automatic = true}}, ground_at);
    }
  };
  auto show = [](const char *name, const handling::Car &car) {
    handling::Look look = car.look();
    std::printf("%-12s (%.2f, %.2f)\n", name, look.motion.position.x, look.motion.position.y);
  };

  // Another player's car, as both machines have it after the last tick whose input has arrived.
  handling::Car ours(handling_rally_car, {.velocity = {25, 0}});
  drive(ours, 0.3, 90);
  handling::Car theirs = ours;
  std::vector<uint8_t> confirmed = ours.save();

  // Their input is late, so we guess that they held the wheel. In fact they caught the slide.
  drive(ours, 0.3, 30);
  drive(theirs, -0.5, 30);
  show("guessed", ours);

  // When it comes, we go back, and make those ticks again.
  ours.restore(confirmed);
  drive(ours, -0.5, 30);
  show("rolled back", ours);
  std::puts(ours.save() == theirs.save() ? "in step" : "drifted apart");

  confirmed.pop_back();
  try {
    handling::Car loaded = handling::Car::load(confirmed);
  } catch (const handling::SaveError &error) {
    if (error.reason == handling::Refusal::damaged) std::puts(error.what());
  }
}
```
Built as above, that prints:
```text rollback.txt
guessed      (52.63, 9.39)
rolled back  (52.86, 9.43)
in step
the save is damaged
```

| | C++ | C, after `handling_Car_` |
|-|-|-|
| Make a second car that shares nothing with the first | `Car twin = car` | `clone` |
| Get its bytes, at any time | `car.save()` | `save`, and free it with `handling_drop_U8List` |
| Make a new car from the bytes alone | `Car::load(bytes)` | `load` |
| Take a car back or forward to a save with the same setup | `car.restore(bytes)` | `restore` |
| Get its motion, gear, engine speed, rest and wheels without a tick | `car.look()` | `look` |
| Get its setup | `car.setup()` | `setup`, and free it with `handling_drop_Setup` |

- A refused save throws `handling::SaveError`, and leaves the car as it was. Its `reason` is `damaged`,
  `unknown_version` or `another_setup`. In plain C that's the call's result, and needs no `try` form.
- Restoring isn't a shift. The wait and the open clutch have just the ticks left that they had.
- A save of one of the three cars is under 1,000 bytes. Saving takes about 1 µs, and restoring 2. More
  gears or points of torque take more bytes and time, so limit the size of what a stranger may send.
- **A save is no proof against cheating.** Its checksum catches accidents, and anyone can work out a
  new one. A forged save can't end the game, but it can put a car anywhere, at any speed within the
  limits below, and `load` takes whatever setup it has. To check a drive, replay its inputs.
- **For a drive to repeat on two machines,** they need the same release of this library, built by the
  same version of Stet. They need the same save, or the same setup and start. And they need the same
  controls, knocks, masses and answers about the ground, in the same ticks, to the last bit. The library
  has its own sines and sets its own rounding, but your game's sums for those inputs may differ between
  compilers and processors. Repeating has only been tested on x86-64.
- A later release can read today's saves, but if its physics differs, so will the drive from there.
- A release from before `set_mass` reads a save whose mass is its setup's. It refuses any other as
  `unknown_version`.

## Limits
- A save loads if each part of the car's velocity is within 1e9 m/s, its yaw rate within 1e9 rad/s and
  each wheel's spin within 1e12 rad/s. Past that it's refused as damaged. A fall with no drag would
  take three years to get there. Distance has no limit.
- A downshift allows for the slope that the car is on and the turn that it's in, but the gearbox can't
  know the road ahead. A steeper hill, a knock or a turn that tightens after the shift isn't allowed for,
  and nor is turning to face down the hill while the clutch is open. Those can still take the engine past
  its redline, and nothing breaks.
- A wheel with no weight and no brake may spin on. The brakes still stop the body and keep it still,
  but `is_at_rest` waits for the wheels, so it stays false.
- The flywheel counts in full for every car. If the gears make it thousands of times as hard to turn
  as a wheel, a single step's torque can be a little off, though the energy is still right to 1%.
- A differential's lock moves no more torque than would even out its two sides in one step. So on light
  wheels it's softer at 60 ticks a second than at 10,000. A hard start then differs by over 3% in about
  one of a hundred random karts and trucks, and by as much as 20%. Traction control firms the locks
  up as it needs them.
- With traction control, the three cars pull alike at any tick rate, to within 5%, or half a meter in five
  seconds. These are the limits of that:
  - About one random start in 900 differs by more, and by up to 2 m. In those the car can only just move, or
    is losing to a hill, or is turning with both pedals down while anti-lock eases a brake. In that last case
    a wheel may also slip a little past its best.
  - With the throttle closed, or brakes that beat the engine, there's no pull, and the locks are as soft as
    with no aids. So a car that rolls or slides down a hill can differ by more.
  - A shift's wait and open clutch are set in ticks, so scale them with the rate.
  - Other cars aren't tested for it. At the ends of the ranges, the limiter and very strong locks on light
    wheels can still make them differ.
- Stability control has only the front brakes and the throttle to work with, and only while the car goes
  forward. On one surface, with the steering held at up to 35 m/s, a turn that's steady without it stays
  under 20° of slide. Its help ends in these places:
  - It can't always catch a hard knock or a swerve at speed, least of all on ice, and it leaves the handbrake
    alone.
  - Under braking it keeps the wheels turning, so the car still steers. A swerve at 40 m/s can then slide
    by 40°, where locked wheels would have gone straight on.
  - With the outer wheels on ice and the inner ones gripping, it has little to brake with. The car can
    then slide further than it would with no aids.
- The limiter can also make a pull differ between tick rates. It eases any torque that would take the
  engine alone past its redline in one step. At the ends of the ranges, that weakens an engine with a
  tiny inertia, or with almost no room above idle.

## What's proved
These hold for every setup, and all controls and ground, in each call that returns. They're about the
library, and not the C++ wrapper. A tick is made of short *steps*, at least 480 a second.
- **Grip.** A tire's braking or driving force and its cornering force, taken together, never exceed
  the grip that the frame gives for it. That grip is at most the ground's friction, times the tire's
  compound, times its load in the frame. That the body feels no other tire force is only tested.
- **Overspeed.** No downshift, by the driver or the automatic, goes into a gear that would put the
  engine over its redline at any of five speeds. Three are from the start of the tick: that at which
  the driven wheels turn, the car's over the ground, and the driven wheels' over the ground, counting
  the car's turning and their shares of the torque. The other two are those over the ground when the
  clutch closes, if only that tick's slope pulled on the car until then. Once the wait is over, the
  driver gets any gear that the car has, unless it's such a downshift. The automatic never asks for one.
  The gear that a car is made in is only tested. So is the engine's real speed as the clutch closes,
  straight down a steady hill and in a steady turn.
- **Waiting.** At least the set number of ticks pass between two shifts, and no refused tick,
  `set_motion` or `set_mass` shortens that. After a restore, they're counted along the saved drive.
  With the automatic off, the gear changes only in a tick that asks.
- **Settings.** A car holds the setup that it was made with, and no call changes it. `set_motion`
  changes the motion and nothing else.
- **Mass.** A car starts with its setup's mass, and only `set_mass` or a restore changes that.
  `set_mass` takes any mass from 50 to 100,000 kg, and leaves the motion, the wheels, the engine and the
  gearbox alone. It refuses any other, leaving the car exactly as it was, and never ends the game. That
  the car then accelerates, turns and brakes as one of that mass is only tested.
- **Weight.** Each frame's four loads add up to the present mass's weight on that slope, to within a
  millionth of a newton. How the weight is spread and shifted among the wheels is only tested.
- **Refusal.** `tick` and `set_motion` refuse just the inputs that fail their range checks, and then
  leave the car exactly as it was. That those checks have the documented ranges is only tested.
- **Rest.** Once a car's body and all four wheels are still on level ground, it stays exactly where it
  is while the throttle is closed. With it open, the car stays through each step in which no wheel's
  drive is stronger than its brake. On any ground, a step that ends with the body still hasn't moved or
  turned it. That braking ends in exact rest, and which pedals and hills leave a car still, are only
  tested.
- **Anti-lock.** It gives each wheel from none to all of the braking that's asked for, and never ends
  the game. With stability control off, it leaves the throttle and the handbrake alone, and only the
  pedal asks for braking. With anti-lock off too, each wheel gets all of the pedal. How far anti-lock
  eases a brake is only tested, and so is all that stability control does.
- **Torque.** The four wheels' torques add up to the one that the differential gets, to within a
  millionth of a newton meter. With traction and stability control off, that's what the gearbox gives.
  That it's the right amount, how it's divided among the wheels, and what the flywheel then takes or
  gives back, are only tested. So is what those aids' firm locks move from one wheel to another in a step.
- **Copies.** A copy is the same as its car in every bit. So is a car that's loaded from its save, or
  restored from it with the same setup, if the save passes loading's checks on its numbers. All the rules
  here then go on holding for it. `set_mass` never makes a car fail those checks. That every real drive
  passes them, and that they have the documented limits, is only tested.
- **Bad saves.** Saving never fails, and loading and restoring never end or hang the game, whatever the
  bytes, short of running out of memory. A save that's cut short, lengthened or has one byte changed is
  refused as damaged. No car loads whose gear doesn't exist, or whose wait or open clutch is longer
  than its setup's. A save of another setup isn't restored, and a refused restore leaves the car exactly
  as it was. That a forged car survives its later ticks is only tested, as are the refusals of an
  unknown version and of a number that isn't finite.
- **Looking.** After a tick, a look matches the frame. A look at any other time is only tested.

Anti-lock, Torque, and Rest with the throttle open are proved of what one step asks of the engine and
the wheels. That a tick hands your controls to each step unchanged, and that a moving wheel answers
rightly to its brake and drive, are only tested.

## What's checked at run time
A setup and a car's first motion are checked against their ranges as the car is made, and a save as it's
read. It isn't proved that the numbers never blow up. Forces, loads, torques and spins are checked in
each step, so a bug that blew them up would abort the process.

## What's only tested
All the rest: how the cars feel, the engine, the automatic's choices, the aids, the skid marks and the
C++ wrapper. These are tested on random cars, drivers and ground:

| Cars | What's tested |
|-|-|
| From across the allowed ranges | The numbers stay finite, at any tick rate and with knocks. The body moves by just the frame's forces, the slope and the air, but for the last 5 mm/s of a stop. A coasting car gains no energy in neutral, and in one gear no more than its flywheel had. With the clutch closed, a car gains no more than its engine gives, to within 1%. The wheels get the engine's torque less all that the flywheel takes, and from none to all of it while the clutch slips. A drive repeats exactly. A brake that's stronger than the engine holds a parked car. A hill that's too steep for its tires moves it, and so does one that beats its rolling resistance with the brakes off |
| The same, with changes of mass | The numbers stay finite, a parked car stays still, and a car in neutral gains only the energy that the change gave it. One whose mass is set before its first tick drives exactly as one that was made with it |
| The same, saved before every tick | Each save loads and restores, gives the same bytes again, and drives on alike |
| The same, forged into any state that loads | Ticks give finite numbers, and no wheel spins at over twice a save's limit, where a step can take a thousand times |
| From across the ranges, from a speed that their brakes and tires should lose in 100 s | Such a brake brings the car to exact rest within 300 s, whichever aids are on, with tarmac, gravel or ice under each wheel |
| From karts to trucks | The same, from up to 80 m/s or a spin, at 1 to 1,000 ticks a second. The brakes stop it on a gentle hill, and hold it there. From a crawl, with any surface under each wheel and any brake, it comes to exact rest on a hill that's a fifth less steep than one it could stand on. A gentle pull moves it as one rigid mass with its wheels and flywheel, to within 3%, at 1 to 10,000 ticks a second |
| Like the three that come with it | In a straight stop, anti-lock eases only a tire that's nearing a slide, and lets go of one that slides. On any level ground, traction control lets the engine turn an unbraked wheel |
| Those three | Steering, shifting, the handbrake and the aids don't move a car that the full pedal holds on a hill with some grip and brake to spare. With traction control, they pull alike from rest at 30 to 10,000 ticks a second, with any ground, pedals and steering, and no wheel spins under both pedals. Stability control spins none in a turn that's steady without it |

Some faults in stopping have shown in only one random car in 10,000 or more, so after a change to the
solver or the aids, run `stet test tests/stopping.tests --for 10m`. That tries only some thousands of
stops. A test that loops over seeds, run with `--optimized`, tries about 20,000 a minute.

## Where things are
| | |
|-|-|
| handling.stet | The car and its tick, with the claims that a game relies on |
| envelope.stet | A save's header: its checksum, size and version |
| saved/ | Stet's record of the types in a save. After a change to those, run `stet accept`. If earlier releases couldn't read the new saves, raise the version in envelope.stet, and go on opening the old one |
| physics/ | One module for each part of the car and each aid, with its tests. setup.stet has the three cars |
| tests/ | Tests of whole drives |
| cpp/ | The wrapper, the demo and the C++ tests |
