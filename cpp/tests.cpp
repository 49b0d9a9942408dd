// Tests the built library as a game calls it.
#include <cmath>
#include <cstdio>
#include <cstdlib>
#include <string>

#include "handling.hpp"

using namespace handling;

#define EXPECT(condition)                                                \
  do {                                                                   \
    if (!(condition)) {                                                  \
      std::printf("%s:%d: failed: %s\n", __FILE__, __LINE__, #condition); \
      std::exit(1);                                                      \
    }                                                                    \
  } while (false)

static Ground on_tarmac(Wheel, Vector) { return {.surface = handling_tarmac}; }

// Returns the message of what the action throws.
template <class Action>
static std::string thrown_by(Action action) {
  try {
    action();
  } catch (const std::exception &error) {
    return error.what();
  }
  return "nothing";
}

static bool mentions(const std::string &text, const char *part) { return text.find(part) != text.npos; }

static void a_braked_car_stays_still() {
  Car car(handling_coupe, {.velocity = {30, 0}});
  Frame frame{};
  Controls braking = {.brake = 0.5, .shift = {.kind = handling_Shift_into, .into = handling_neutral_gear}};
  for (int tick = 0; tick < 300; tick++) frame = car.tick(braking, on_tarmac);
  Vector rest = frame.motion.position;
  // Half pedal locks no wheel. It's 9,690 N, and air and rolling add about 340, on 1,397 moving kg.
  EXPECT(frame.is_at_rest && std::abs(rest.x - 62.7) < 0.5);

  for (int tick = 0; tick < 60 * 600; tick++) frame = car.tick({.steering = 1}, on_tarmac);
  EXPECT(frame.is_at_rest && frame.motion.position.x == rest.x && frame.motion.position.y == rest.y);
}

static void the_callback_is_told_where_each_wheel_is() {
  Car car(handling_coupe, {.position = {100, 200}, .heading = M_PI / 2});
  Vector asked[4] = {};
  car.tick({}, [&](Wheel wheel, Vector at) {
    asked[wheel] = at;
    return on_tarmac(wheel, at);
  });

  Vector front_left = asked[handling_Wheel_front_left], rear_right = asked[handling_Wheel_rear_right];
  EXPECT(std::hypot(front_left.x - 99.225, front_left.y - 201.248) < 1e-9);
  EXPECT(std::hypot(rear_right.x - 100.775, rear_right.y - 198.648) < 1e-9);
}

static void a_refused_call_leaves_the_car_as_it_was() {
  Car car(handling_coupe, {.velocity = {10, 0}}), twin(handling_coupe, {.velocity = {10, 0}});
  auto missed_ray = [](Wheel, Vector) { return Ground{.surface = {.friction = NAN}}; };
  auto off_the_map = [](Wheel, Vector) -> Ground { throw std::out_of_range("off the map"); };
  EXPECT(thrown_by([&] { car.tick({.steering = -1.001}, on_tarmac); }) == "the controls are out of range");
  EXPECT(thrown_by([&] { car.tick({}, missed_ray); }) == "the ground under wheel 0 is out of range");
  EXPECT(thrown_by([&] { car.tick({}, off_the_map); }) == "off the map");
  EXPECT(thrown_by([&] { car.set_motion({.heading = NAN}); }) == "the motion is out of range");
  EXPECT(car.tick({}, on_tarmac).motion.position.x == twin.tick({}, on_tarmac).motion.position.x);
}

static void a_bad_setup_is_refused() {
  Setup setup = handling_coupe;
  setup.body.mass = 0;
  EXPECT(mentions(thrown_by([&] { Car car(setup); }), "BodySetup.mass"));
  EXPECT(mentions(thrown_by([&] { Car car(handling_coupe, {.heading = NAN}); }), "start.is_valid"));
}

int main() {
  a_braked_car_stays_still();
  the_callback_is_told_where_each_wheel_is();
  a_refused_call_leaves_the_car_as_it_was();
  a_bad_setup_is_refused();
  std::puts("The C++ tests passed.");
}
