# Car handling for games
A library that a C++ game calls to drive a car, from the pedals through the gearbox and the
differentials to four slipping tires. It has weight transfer, automatic shifting, anti-lock brakes,
and traction and stability control. The game passes the controls and says what's under each wheel.
Every tick gives back the motion, the engine speed, the gear and the skid marks.

## Build it and try it
You need `make` and a C++20 compiler, gcc or clang.

    stet build --lib c handling.stet -o dist/c
    make
    dist/demo dist/laps.svg

The demo laps a track on tarmac, gravel and ice, and draws the skid marks. `dist/tests` runs the C++
tests. For a game that you ship, write `release` in place of `build`, which also checks the proofs.

## Call it
```cpp
#include <cstdio>
#include "handling.hpp"

int main() {
  handling::Setup setup = handling_coupe;  // Or handling_hatchback, or handling_rally_car.
  setup.differential.rear_lock = 300;
  handling::Car car(setup);

  auto ground_at = [](handling::Wheel, handling::Vector at) {
    return handling::Ground{.surface = at.x < 50 ? handling_tarmac : handling_ice};
  };

  for (int tick = 1; tick <= 8 * setup.ticks_per_second; tick++) {
    handling::Frame frame = car.tick({.throttle = 0.7, .aids = {.automatic = true}}, ground_at);
    if (tick % setup.ticks_per_second != 0) continue;
    std::printf("%5.1f m, gear %d, %4.0f rpm%s\n", frame.motion.position.x, int(frame.gear), frame.engine_rpm,
                frame.wheels.data[handling_Wheel_rear_left].skid_mark.is_some ? ", skidding" : "");
  }
}
```
Save that as game.cpp, and after the steps above:

    c++ -std=c++20 -Icpp -Idist/c game.cpp dist/*.o dist/c/libhandling.a -pthread -o dist/game
    dist/game

- dist/c/handling.h documents every field and its range. cpp/handling.hpp wraps it.
- Units are SI, angles are in radians, and positive steering turns left.
- The car moves in a plane. A slope pulls on it, but heights, jumps and collisions are the game's,
  which can knock the car with `set_motion`.
- A setup, a control, a motion or a ground that's out of range throws `handling::Error`, and leaves
  the car as it was. Clamp a gamepad's axes before you pass them.
- At 60 ticks a second, a tick takes about 20 µs. Different cars can run on different threads.

## What's proved
These hold for every setup, and all controls and ground, in each tick that returns.
- **Grip.** A tire's braking or driving force and its cornering force, taken together, never exceed
  the grip that the frame gives for it. That this grip follows from the surface and the load, and
  that only these forces grip the road, is tested.
- **Overspeed.** No downshift, by the driver or the automatic, goes into a gear that would put the
  engine over its redline, at the speed that the car or its driven wheels had as the tick began. A
  driver's `down` into a gear that's safe is carried out, once the wait is over.
- **Waiting.** After a shift, the gear stays the same for the set number of ticks.
- **Rest.** A car that's at rest on level ground, with the throttle closed, stays exactly where it
  is. That braking brings it to exact rest is tested.
- **Anti-lock.** The function that eases the brakes gives no wheel more than the pedal's torque that
  it's given. How far it eases them is only tested.
- **Sharing.** The function that shifts weight gives no wheel a negative load, and its four loads
  add up to the weight that it's given. The differential's four torques add up to the one that it's
  given. Both are to within a millionth of a unit, and what they're given is tested.

## What's only tested
All the rest: how the cars feel, the engine, the automatic's choices, the aids, the skid marks, the
refusal of bad input, and the C++ wrapper. Random cars, drivers and ground from across the allowed
ranges test that the numbers stay finite, that a coasting car gains no energy, and that a drive
repeats exactly. Forces are also checked at run time to be finite, so a bug that blew them up would
abort the process.

Random cars like the three that come with it test braking with the throttle open: that a brake which
is stronger than the engine stops the car and holds it, whichever aids are on, and that in a straight
stop anti-lock eases only a tire that's nearing a slide, and lets go of one that slides.

## Where things are
| | |
|-|-|
| handling.stet | The car and its tick, with the claims that a game relies on |
| physics/ | One module for each part of the car, with its tests. setup.stet has the three cars |
| tests/ | Tests of whole drives |
| cpp/ | The wrapper, the demo and the C++ tests |
