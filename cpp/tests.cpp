// Tests the built library as a game calls it.
#include <cmath>
#include <cstddef>
#include <cstdio>
#include <random>
#include <string>
#include <thread>
#include <utility>
#include <vector>

#include "handling.hpp"
#include "testing.hpp"

using namespace handling;

// Returns the message of what the action throws.
template <class Action>
static std::string thrown_by(Action action) {
  try {
    action();
  } catch (const std::exception &error) {
    return error.what();
  }
  return "nothing";
}

static bool mentions(const std::string &text, const char *part) { return text.find(part) != text.npos; }

static void a_braked_car_stays_still() {
  Car car(handling_coupe, {.velocity = {30, 0}});
  Frame frame{};
  Controls braking = {.brake = 0.5, .shift = {.kind = handling_Shift_into, .into = handling_neutral_gear}};
  for (int tick = 0; tick < 300; tick++) frame = car.tick(braking, on_tarmac);
  Vector rest = frame.motion.position;
  // Half pedal locks no wheel. It's 9,690 N, and air and rolling add about 340, on 1,397 moving kg.
  EXPECT(frame.is_at_rest && std::abs(rest.x - 62.7) < 0.5);

  for (int tick = 0; tick < 60 * 600; tick++) frame = car.tick({.steering = 1}, on_tarmac);
  EXPECT(frame.is_at_rest && frame.motion.position.x == rest.x && frame.motion.position.y == rest.y);
}

static void the_callback_is_told_where_each_wheel_is() {
  Car car(handling_coupe, {.position = {100, 200}, .heading = M_PI / 2});
  Vector asked[4] = {};
  car.tick({}, [&](Wheel wheel, Vector at) {
    asked[wheel] = at;
    return on_tarmac(wheel, at);
  });

  Vector front_left = asked[handling_Wheel_front_left], rear_right = asked[handling_Wheel_rear_right];
  EXPECT(std::hypot(front_left.x - 99.225, front_left.y - 201.248) < 1e-9);
  EXPECT(std::hypot(rear_right.x - 100.775, rear_right.y - 198.648) < 1e-9);
}

static void a_refused_call_leaves_the_car_as_it_was() {
  Car car(handling_coupe, {.velocity = {10, 0}}), twin(handling_coupe, {.velocity = {10, 0}});
  auto missed_ray = [](Wheel, Vector) { return Ground{.surface = {.friction = NAN}}; };
  auto off_the_map = [](Wheel, Vector) -> Ground { throw std::out_of_range("off the map"); };
  EXPECT(thrown_by([&] { car.tick({.steering = -1.001}, on_tarmac); }) == "the controls are out of range");
  EXPECT(thrown_by([&] { car.tick({.shift = {.kind = 5}}, on_tarmac); }) == "the controls are out of range");
  EXPECT(thrown_by([&] { car.tick({}, missed_ray); }) == "the ground under wheel 0 is out of range");
  EXPECT(thrown_by([&] { car.tick({}, off_the_map); }) == "off the map");
  EXPECT(thrown_by([&] { car.set_motion({.heading = NAN}); }) == "the motion is out of range");
  EXPECT(thrown_by([&] { car.set_mass(NAN); }) == "the mass is out of range");
  EXPECT(car.tick({}, on_tarmac).motion.position.x == twin.tick({}, on_tarmac).motion.position.x);
}

// Whatever a damaged replay or packet holds, a call either works or throws, and the car lives on.
static void no_bytes_in_an_input_end_the_game() {
  Car car(handling_coupe, {.velocity = {10, 0}});
  auto with_each_byte = [](auto input, size_t size, auto call) {
    for (size_t at = 0; at < size; at++) {
      for (int byte = 0; byte < 256; byte++) {
        auto damaged = input;
        reinterpret_cast<unsigned char *>(&damaged)[at] = byte;
        std::string error = thrown_by([&] { call(damaged); });
        EXPECT(error == "nothing" || mentions(error, "out of range"));
      }
    }
  };

  // The aids come last. They're bools, which C++ itself requires to be 0 or 1.
  with_each_byte(Controls{}, offsetof(Controls, aids), [&](Controls given) { car.tick(given, on_tarmac); });
  with_each_byte(Ground{.surface = handling_tarmac}, sizeof(Ground),
                 [&](Ground given) { car.tick({}, [&](Wheel, Vector) { return given; }); });
  with_each_byte(Motion{}, sizeof(Motion), [&](Motion given) {
    car.set_motion(given);
    car.tick({}, on_tarmac);
  });

  with_each_byte(1350.0, sizeof(double), [&](double given) {
    car.set_mass(given);
    car.tick({}, on_tarmac);
  });

  for (int kind = 0; kind < 256; kind++) {
    Controls controls = {.shift = {.kind = uint8_t(kind)}};
    EXPECT((thrown_by([&] { car.tick(controls, on_tarmac); }) == "nothing") == (kind < 4));
  }
}

static void a_bad_mass_is_refused_without_the_wrapper() {
  const Motion start{};
  handling_Car car;
  handling_Car_new(&handling_rally_car, &start, &car);
  for (double bad : {49.9, 100000.1, 0.0, -1250.0, double(INFINITY), double(NAN)}) {
    auto result = handling_Car_set_mass(&car, bad);
    EXPECT(result.kind == handling_NothingOrBadInput_failed && result.failed.kind == handling_BadInput_mass);
    EXPECT(handling_Car_mass(&car) == 1250);
  }

  handling_drop_Car(&car);
}

static void a_bad_setup_is_refused() {
  Setup setup = handling_coupe;
  setup.body.mass = 0;
  EXPECT(mentions(thrown_by([&] { Car car(setup); }), "BodySetup.mass"));
  EXPECT(mentions(thrown_by([&] { Car car(handling_coupe, {.heading = NAN}); }), "start.is_valid"));
}

static void every_number_in_a_setup_is_checked() {
  Setup setup = handling_coupe;
  setup.gearbox.ratios = {2.0};
  setup.engine.torque_curve = {100.0, 200.0};
  auto is_refused = [&] { return thrown_by([&] { Car car(setup); }) != "nothing"; };
  auto refuses = [&](auto *field, auto bad) {
    auto good = std::exchange(*field, bad);
    bool refused = is_refused();
    *field = good;
    return refused && !is_refused();
  };

  for (double *field : real_numbers_in(setup)) {
    for (double bad : {double(NAN), -0.001, 100001.0}) EXPECT(refuses(field, bad));
  }

  EXPECT(refuses(&setup.ticks_per_second, 0) && refuses(&setup.ticks_per_second, 10001));
  EXPECT(refuses(&setup.gearbox.wait_ticks, -1) && refuses(&setup.gearbox.clutch_ticks, -1));
}

static void a_car_keeps_its_own_copy_of_the_gears() {
  double ratios[] = {2.0, 1.0};
  Setup setup = handling_coupe;
  setup.gearbox.ratios = {.data = ratios, .size = 2};
  Car first(setup, {.velocity = {10, 0}});
  setup.gearbox.ratios.data[0] = 0.5;
  EXPECT(mentions(thrown_by([&] { Car car(setup); }), "GearboxSetup"));

  Car car = std::move(first);
  EXPECT(std::abs(car.tick({}, on_tarmac).engine_rpm - 10 / 0.32 * 2.0 * 3.6 * 30 / M_PI) < 20);
  Controls third = {.shift = {.kind = handling_Shift_into, .into = 3}};
  EXPECT(car.tick(third, on_tarmac).shift == handling_ShiftResult_no_such_gear);
}

static void a_car_can_be_seen_without_a_tick() {
  Car car(handling_hatchback, {.velocity = {16, 0}});
  Look look = car.look();
  EXPECT(look.gear == 2 && std::abs(look.engine_rpm - 4171) < 0.5 && !look.is_at_rest);
  EXPECT(std::abs(look.wheels.data[handling_Wheel_front_left].position.y - 0.74) < 1e-9);

  const Setup &setup = car.setup();
  EXPECT(setup.body.mass == 1100 && setup.gearbox.ratios.size == 5 && setup.gearbox.ratios.data[4] == 0.88);
  EXPECT(Car(setup, look.motion).look().engine_rpm == look.engine_rpm);
}

// Drives at random for an hour, over stripes of each surface, and returns where the car ends up.
static Vector drive_for_an_hour(const Setup &setup) {
  const Surface stripes[] = {handling_tarmac, handling_gravel, handling_tarmac, handling_ice};
  auto ground_at = [&](Wheel, Vector at) { return Ground{.surface = stripes[std::lround(at.x / 20) & 3]}; };
  std::mt19937 random(1);
  auto pedal = [&] { return random() % 11 / 10.0; };

  Car car(setup);
  Controls controls{};
  Frame frame{};
  long last_shift = -1000, shifts = 0, marks = 0;
  for (long tick = 0; tick < 3600 * setup.ticks_per_second; tick++) {
    if (tick % 45 == 0) {
      controls = {.steering = (pedal() - 0.5) * pedal() * pedal(),
                  .throttle = pedal(),
                  .brake = random() % 6 ? 0 : pedal(),
                  .shift = {.kind = random() % 8 ? handling_Shift_stay : handling_Shift_into, .into = 1},
                  .aids = {.automatic = true, .stability = random() % 2 == 0}};
    }

    frame = car.tick(controls, ground_at);
    EXPECT(frame.engine_rpm <= 1.01 * setup.engine.redline_rpm);
    if (frame.shift == handling_ShiftResult_shifted) {
      EXPECT(tick - last_shift > setup.gearbox.wait_ticks);
      last_shift = tick;
      shifts++;
    }

    for (const auto &wheel : frame.wheels.data) {
      EXPECT(std::hypot(wheel.force.x, wheel.force.y) <= wheel.grip);
      marks += wheel.skid_mark.is_some;
    }
  }

  EXPECT(shifts > 100 && marks > 1000);
  return frame.motion.position;
}

static void long_drives_keep_the_rules_and_repeat_exactly_on_any_thread() {
  const Setup setups[] = {handling_coupe, handling_hatchback, handling_rally_car};
  Vector ends[6];
  {
    std::vector<std::jthread> threads;
    for (int i = 0; i < 6; i++) threads.emplace_back([&, i] { ends[i] = drive_for_an_hour(setups[i % 3]); });
  }

  for (int i = 0; i < 3; i++) EXPECT(ends[i].x == ends[i + 3].x && ends[i].y == ends[i + 3].y);
}

int main() {
  a_braked_car_stays_still();
  the_callback_is_told_where_each_wheel_is();
  no_bytes_in_an_input_end_the_game();
  a_refused_call_leaves_the_car_as_it_was();
  a_bad_mass_is_refused_without_the_wrapper();
  a_bad_setup_is_refused();
  every_number_in_a_setup_is_checked();
  a_car_keeps_its_own_copy_of_the_gears();
  a_car_can_be_seen_without_a_tick();
  long_drives_keep_the_rules_and_repeat_exactly_on_any_thread();
  std::puts("The C++ tests passed.");
}
