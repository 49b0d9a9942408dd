# Car handling for games
This library drives a car for a C++ game. In every tick, your game passes the steering and the pedals, and
says what's under each wheel. It gets back the car's motion, its engine speed, its gear and any skid marks.
Tracks, collisions and graphics stay in your game.

The engine's torque goes through a gearbox and differentials to four tires that can slip, so a car feels
different on tarmac, gravel and ice. Automatic shifting, anti-lock brakes, traction control and stability
control are optional. Three cars come with the library, and you can tune them. A car can also be saved and
brought back exactly, for rollbacks and replays.

## Build it and drive a car
You need `stet`, `make` and a C++20 compiler, either gcc or clang. These commands build the library, and run a
demo that laps a track and draws its skid marks in dist/laps.svg:

    stet build --lib c handling.stet -o dist/c
    make
    dist/demo dist/laps.svg

This program drives the coupe for eight seconds, from tarmac onto ice. Save it in this folder as drive.cpp.
```cpp drive.cpp
#include <cstdio>
#include "handling.hpp"

int main() {
  handling::Car car(handling_coupe);  // Or handling_hatchback, or handling_rally_car.

  auto ground_at = [](handling::Wheel, handling::Vector at) {
    return handling::Ground{.surface = at.x < 50 ? handling_tarmac : handling_ice};
  };

  // These cars are set up for 60 ticks a second.
  for (int tick = 1; tick <= 8 * 60; tick++) {
    handling::Frame frame = car.tick({.throttle = 0.7, .aids = {.automatic = true}}, ground_at);
    if (tick % 120 != 0) continue;
    std::printf("%5.1f m, gear %d, %4.0f rpm%s\n", frame.motion.position.x, int(frame.gear), frame.engine_rpm,
                frame.wheels.data[handling_Wheel_rear_left].skid_mark.is_some ? ", skidding" : "");
  }
}
```
Build it and run it:
```sh drive.sh
c++ -std=c++20 -Icpp -Idist/c drive.cpp dist/*.o dist/c/libhandling.a -pthread -o dist/drive
dist/drive
```
It prints:
```text drive.txt
  9.8 m, gear 1, 3932 rpm
 39.2 m, gear 2, 4618 rpm
 81.0 m, gear 3, 7196 rpm, skidding
124.6 m, gear 3, 7196 rpm, skidding
```
For a game that you ship, write `stet release` in place of `stet build`, which also checks the proofs.

## What's proved
Stet's compiler proves these rules for every setup, and for all controls and ground, in each call that
returns. A tick is made of short *steps*, at least 480 a second.
- **Grip.** A tire's forward and sideways forces together never exceed its grip. That grip is at most the
  ground's friction, times the tire's compound, times its load.
- **Overspeed.** No downshift, by the driver or the automatic, takes a gear that would put the engine over
  its redline at any of the five speeds that NOTES.md lists. Once the wait is over, the driver gets any other
  gear that the car has.
- **Waiting.** At least the set number of ticks pass between two shifts. After a restore, they're counted
  along the saved drive. With the automatic off, a tick changes gear only when the driver asks.
- **Rest.** A car that's at rest on level ground stays exactly where it is while the throttle is closed. With
  it open, the car stays through each step in which no wheel's drive is stronger than its brake.
- **Weight and torque.** The four loads add up to the car's present weight on its slope. The four torques add
  up to the one that the differential gets, which is the gearbox's if traction and stability control are off.
  Both sums are right to within a millionth of a unit.
- **Anti-lock.** It gives each wheel from none to all of the braking that's asked for. With stability control
  off, it leaves the throttle and the handbrake alone.
- **Settings.** No call changes a car's setup. Only `set_mass` or a restore changes its mass, and `set_mass`
  leaves the motion, the wheels, the engine and the gearbox alone. `set_motion` changes only the motion.
- **Refusal.** `tick`, `set_motion` and `set_mass` refuse just the inputs that fail their range checks. A
  refused call, including a restore, leaves the car exactly as it was.
- **Copies.** A copy is the same as its car in every bit. So is a car that's loaded or restored from its save,
  if the save passes loading's checks on its numbers. After a tick, `look` matches the frame.
- **Bad saves.** Loading and restoring never end or hang the game, whatever the bytes, short of running out of
  memory. A save is refused if it's cut short, lengthened or has one byte changed, or if its gear, wait or
  open clutch doesn't fit its setup. A save of another setup isn't restored.

## What's only tested
Everything else is only tested, much of it on random cars, drivers and ground. That covers how the cars feel,
the engine, the automatic's choices, the skid marks and the C++ wrapper. It also covers these points, which
lie just beyond the proofs:
- Braking ends in exact rest, and a hill moves a car only if its brakes and tires can't hold it.
- The body feels only the tires, the slope and the air, and the car gains no energy from nowhere.
- A tick hands your controls to each step unchanged, and a moving wheel answers rightly to its brake and drive.
- The weight and the torque are rightly divided among the wheels, also when the aids firm up the locks.
- Anti-lock eases a brake by the right amount, and traction and stability control do their jobs.
- A car is made in a safe gear, and the engine's real speed is within its redline as the clutch closes.
- The range checks have the documented ranges, and a car with a new mass drives as one of that mass.
- Every real save passes loading's checks, and a forged one that passes them can be driven. A save with an
  unknown version, or with a number that isn't finite, is refused.
- The numbers never blow up. Each step also checks its forces, loads, torques and spins as it runs, so a bug
  that blew them up would abort the process.

## Calling it
- dist/c/handling.h documents every field and its range, and cpp/handling.hpp wraps it for C++.
- Units are SI, angles are in radians, and positive steering turns left.
- The car moves in a plane, where a slope pulls on it. After a jump or a collision, call `set_motion`.
- An input that's out of range throws `handling::Error`, so clamp a gamepad's axes. In plain C, a bad setup,
  first motion or kind of shift aborts the process, unless you use the header's `try` forms.
- At 60 ticks a second, a tick takes about 12 µs, or 30 in a slide or with all the aids at work. Different
  cars can run on different threads.

### Tune a setup
A `handling::Setup` is your own copy, lists and all, and it outlives its car. Name the type, since
`auto setup = handling_coupe` gives the plain C struct.
```cpp tune.cpp
#include <cstdio>
#include "handling.hpp"

int main() {
  handling::Setup setup = handling_coupe;
  setup.differential.rear_lock = 300;           // Change a number,
  setup.gearbox.ratios.data[0] = 3.8;           // one in a list,
  setup.engine.torque_curve = {220, 390, 320};  // or a whole list.
  handling::Car car(setup);

  handling::Setup kept = car.setup();
  kept.gearbox.ratios = {4.0, 2.2, 1.4, 1.0};
  car = handling::Car(kept);  // Respawn it with those gears.
  std::printf("%zu gears\n", car.setup().gearbox.ratios.size);
}
```
```text tune.txt
4 gears
```
The C struct only points at its lists, and writing to a stock setup's lists crashes. So without the wrapper,
point your copy at arrays of your own:
```c tune_in_c.c
#include <stdio.h>
#include "handling.h"

int main(void) {
  double ratios[] = {3.8, 2.2, 1.6, 1.25, 1.0, 0.85}, curve[] = {220, 390, 320};
  handling_Setup setup = handling_coupe;
  setup.gearbox.ratios = (handling_F64List){.data = ratios, .size = 6};
  setup.engine.torque_curve = (handling_F64List){.data = curve, .size = 3};

  handling_Motion start = {0};
  handling_Car car;
  handling_Car_new(&setup, &start, &car);  // The car copies both arrays.

  // These lists are yours to change, and to free once. A copy of the struct would share them.
  handling_Setup kept = handling_Car_setup(&car);
  handling_drop_Car(&car);
  kept.gearbox.ratios.data[0] = 4.0;
  kept.engine.torque_curve.data[0] = 240;
  handling_Car_new(&kept, &start, &car);
  printf("%zu gears\n", kept.gearbox.ratios.size);

  handling_drop_Setup(&kept);
  handling_drop_Car(&car);
}
```
```text tune_in_c.txt
6 gears
```

### Change the mass
You can set the mass before any tick, to anything from 50 to 100,000 kg. The car keeps its motion, and drives
on as one that was made with that mass. A copy or a save has the present mass.
```cpp refuel.cpp
#include <cstdio>
#include "handling.hpp"

int main() {
  handling::Car car(handling_coupe);
  double dry = car.setup().body.mass;  // The mass that it was made with, in kg.
  car.set_mass(dry + 80);              // A full tank.
  car.set_mass(car.mass() - 0.1);      // Burn some off.
  std::printf("%.1f kg\n", car.mass());
}
```
```text refuel.txt
1429.9 kg
```
In plain C, `handling_Car_set_mass` returns `handling_BadInput_mass` for a bad mass.

### Save it and roll it back
```cpp rollback.cpp
#include <cstdio>
#include "handling.hpp"

int main() {
  auto ground_at = [](handling::Wheel, handling::Vector) { return handling::Ground{.surface = handling_gravel}; };
  auto drive = [&](handling::Car &car, double steering, int ticks) {
    for (int tick = 0; tick < ticks; tick++) {
      car.tick({.steering = steering, .throttle = 1, .aids = {.automatic = true}}, ground_at);
    }
  };
  auto show = [](const char *name, const handling::Car &car) {
    handling::Look look = car.look();
    std::printf("%-12s (%.2f, %.2f)\n", name, look.motion.position.x, look.motion.position.y);
  };

  // Another player's car, as both machines have it after the last tick whose input has arrived.
  handling::Car ours(handling_rally_car, {.velocity = {25, 0}});
  drive(ours, 0.3, 90);
  handling::Car theirs = ours;
  std::vector<uint8_t> confirmed = ours.save();

  // Their input is late, so we guess that they held the wheel. In fact they caught the slide.
  drive(ours, 0.3, 30);
  drive(theirs, -0.5, 30);
  show("guessed", ours);

  // When it comes, we go back, and make those ticks again.
  ours.restore(confirmed);
  drive(ours, -0.5, 30);
  show("rolled back", ours);
  std::puts(ours.save() == theirs.save() ? "in step" : "drifted apart");

  confirmed.pop_back();
  try {
    handling::Car loaded = handling::Car::load(confirmed);
  } catch (const handling::SaveError &error) {
    if (error.reason == handling::Refusal::damaged) std::puts(error.what());
  }
}
```
```text rollback.txt
guessed      (52.63, 9.39)
rolled back  (52.86, 9.43)
in step
the save is damaged
```

| To | In C++ | In C, after `handling_Car_` |
|-|-|-|
| Copy a car | `Car twin = car` | `clone` |
| Get its bytes | `car.save()` | `save`, then `handling_drop_U8List` |
| Make a car from the bytes alone | `Car::load(bytes)` | `load` |
| Take a car to a save with the same setup | `car.restore(bytes)` | `restore` |
| See it without a tick | `car.look()` | `look` |

- A refused save throws `handling::SaveError`, whose `reason` is `damaged`, `unknown_version` or
  `another_setup`. In plain C, that's the call's result.
- A stock car's save is under 1,000 bytes, and saving or restoring takes 1 or 2 µs. More gears or points of
  torque take more of both, so limit the size of what a stranger may send.
- A save is no proof against cheating. A forged one can put a car anywhere, and `load` takes whatever setup
  it has. To check a drive, replay its inputs.
- For a drive to repeat on two machines, they need the same release, built by the same version of Stet, and
  the same inputs to the last bit. Your game's own sums may differ between compilers and processors.
  Repeating has only been tested on x86-64.
- A later release can read today's saves, though it may drive on differently. A release from before
  `set_mass` reads those whose mass is their setup's, and refuses any other as `unknown_version`.

## Limits
**Shifting**
- A downshift allows for the slope and the turn that the car is in, but not for what comes next. A steeper
  hill, a knock, a tighter turn or turning to face downhill can still take the engine past its redline.
  Nothing breaks.
- The automatic can hunt on a steady hill at part throttle. The hatchback shifts 18 times a minute up a gravel
  slope of 0.2 at half throttle.

**Stopping**
- A wheel with no weight and no brake may spin on. The body still stops, but `is_at_rest` stays false.
- Both pedals fully down creep the rally car 0.12 m a minute on tarmac.
- Braking in a bend on ice with anti-lock can spin the coupe or the rally car. Turn on stability control for
  that.

**Stability control** has only the front brakes and the throttle to work with, and only going forward. On one
surface, with the steering held at up to 35 m/s, a turn that's steady without it stays under 20° of slide.
- It can't always catch a hard knock or a swerve at speed, least of all on ice, and it leaves the handbrake
  alone.
- It can't always hold a car whose rear tires grip far less than its front ones, whether from the ground or
  the compound.
- It keeps braked wheels turning, so the car still steers. A swerve at 40 m/s can then slide by 40°, where
  locked wheels would have gone straight on.
- With the outer wheels on ice and the inner ones gripping, it has little to brake with. The car can then
  slide further than it would with no aids.

**Tick rates**
- A shift's wait and open clutch are set in ticks, so scale them with the rate.
- A differential's lock moves no more torque than would even out its two sides in one step, so on light wheels
  it's softer at 60 ticks a second than at 10,000. A hard start then differs by over 3% in about one of a
  hundred random karts and trucks, and by as much as 20%.
- With traction control, the three cars pull alike at any rate, to within 5%, or half a meter in five seconds.
  Other cars aren't tested for that, and very strong locks on light wheels can make them differ.
- About one in 900 of those pulls differs by more, and by up to 2 m. In those the car can only just move, is
  losing to a hill, or is turning with both pedals down while anti-lock eases a brake. In that last case a
  wheel may also slip a little past its best.
- With the throttle closed, or brakes that beat the engine, there's no pull and the locks stay soft. So a car
  that rolls or slides down a hill can differ by more, even with traction control.
- The limiter eases any torque that would take the engine alone past its redline in one step. At low rates
  that weakens an engine with a tiny inertia, or with almost no room above idle.

**Extreme numbers**
- Steering that's smoothed toward zero can settle at a tiny number, such as 2e-323, which makes a tick several
  times slower. Round it to zero.
- The flywheel counts in full at any speed and tick rate. If the gears make it thousands of times as hard to
  turn as a wheel, one step's torque can be a little off, though the energy is still right to 1%.
- A save is refused as damaged if a part of its velocity is past 1e9 m/s, its yaw rate past 1e9 rad/s or a
  wheel's spin past 1e12 rad/s. Distance has no limit.

## Working on the library
`stet prove` checks the proofs, and `stet test --scripts` runs the tests, including the C++ ones and this
page's examples. Some faults in stopping have shown in only one random car in 10,000. So after a change to the
solver or the aids, also run `stet test tests/stopping.tests --for 10m`. That tries only some thousands of
stops, where a test that loops over seeds, run with `--optimized`, tries about 20,000 a minute.

| Where | What's there |
|-|-|
| NOTES.md | The rules that must always hold, and the smaller ones that a player would notice |
| handling.stet | The car and its tick, with the claims that a game relies on |
| physics/ | A module for each part of the car and each aid. assists.stet says when the aids act, and setup.stet has the three cars |
| envelope.stet | A save's header. If earlier releases couldn't read new saves, raise the version there, and go on opening the old one |
| saved/ | Stet's record of the types in a save. After a change to those, run `stet accept` |
| tests/ | Tests of whole drives. Their shared helpers are in driving.tests, scenes.tests and wild.tests |
| cpp/ | The wrapper, the demo and the C++ tests |
