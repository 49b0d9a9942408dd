// Tests copies and saves of cars, as a game makes them.
#include <bit>
#include <cmath>
#include <cstdint>
#include <cstdio>
#include <thread>
#include <vector>

#include "handling.hpp"
#include "testing.hpp"

using namespace handling;

// The bits of every number in some frames. The structs have padding, so they can't just be compared.
using Trace = std::vector<uint64_t>;

static void add(Trace &trace, const Frame &frame) {
  auto put = [&](auto... numbers) { (trace.push_back(std::bit_cast<uint64_t>(double(numbers))), ...); };
  const auto &[position, heading, velocity, yaw_rate] = frame.motion;
  put(position.x, position.y, heading, velocity.x, velocity.y, yaw_rate);
  put(frame.is_at_rest, frame.engine_rpm, frame.gear, frame.shift);
  for (const auto &wheel : frame.wheels.data) {
    put(wheel.position.x, wheel.position.y, wheel.steer_angle, wheel.spin, wheel.load, wheel.grip);
    put(wheel.force.x, wheel.force.y, wheel.slip, wheel.skid_mark.is_some);
    if (!wheel.skid_mark.is_some) continue;
    const auto &[from, to, strength] = wheel.skid_mark.value;
    put(from.x, from.y, to.x, to.y, strength);
  }
}

static Ground on_gravel(Wheel, Vector) { return {.surface = handling_gravel}; }

static Trace slide(Car &car, int ticks) {
  Trace trace;
  for (int tick = 0; tick < ticks; tick++) {
    add(trace, car.tick({.steering = 0.3, .throttle = 1, .aids = {.automatic = true}}, on_gravel));
  }
  return trace;
}

static Car sideways_rally_car() {
  Car car(handling_rally_car, {.velocity = {25, 0}});
  slide(car, 90);
  return car;
}

static void copies_slide_on_alike_on_their_own_threads() {
  Car original = sideways_rally_car();
  std::vector<Car> copies(3, original);
  copies.emplace_back(handling_coupe) = original;
  Trace traces[4], expected;
  {
    std::vector<std::jthread> threads;
    for (int i = 0; i < 4; i++) threads.emplace_back([&, i] { traces[i] = slide(copies[i], 180); });
    expected = slide(original, 180);
    original = Car(handling_hatchback);
  }

  for (const Trace &trace : traces) EXPECT(trace == expected);
  Vector end = copies[0].motion().position;
  EXPECT(std::abs(end.x - 100.43) < 0.005 && std::abs(end.y - 40.36) < 0.005);
  EXPECT(copies[3].setup().gearbox.ratios.data[5] == 0.97);
}

int main() {
  copies_slide_on_alike_on_their_own_threads();
  std::puts("The C++ tests of saves passed.");
}
