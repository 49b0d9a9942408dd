// Tests copies and saves of cars, as a game makes them. Run it as `save_tests write FILE` first, and
// then as `save_tests read FILE`, so that the tests have a save from another run.
#include <algorithm>
#include <bit>
#include <chrono>
#include <cmath>
#include <cstdint>
#include <cstdio>
#include <fstream>
#include <iterator>
#include <optional>
#include <string>
#include <thread>
#include <utility>
#include <vector>

#include "handling.hpp"
#include "testing.hpp"

using namespace handling;

// The bits of every number in some frames. The structs have padding, so they can't just be compared.
using Trace = std::vector<uint64_t>;

static void add(Trace &trace, const Frame &frame) {
  auto put = [&](auto... numbers) { (trace.push_back(std::bit_cast<uint64_t>(double(numbers))), ...); };
  const auto &[position, heading, velocity, yaw_rate] = frame.motion;
  put(position.x, position.y, heading, velocity.x, velocity.y, yaw_rate);
  put(frame.is_at_rest, frame.engine_rpm, frame.gear, frame.shift);
  for (const auto &wheel : frame.wheels.data) {
    put(wheel.position.x, wheel.position.y, wheel.steer_angle, wheel.spin, wheel.load, wheel.grip);
    put(wheel.force.x, wheel.force.y, wheel.slip, wheel.skid_mark.is_some);
    if (!wheel.skid_mark.is_some) continue;
    const auto &[from, to, strength] = wheel.skid_mark.value;
    put(from.x, from.y, to.x, to.y, strength);
  }
}

static Ground on_gravel(Wheel, Vector) { return {.surface = handling_gravel}; }

static Trace slide(Car &car, int ticks) {
  Trace trace;
  for (int tick = 0; tick < ticks; tick++) {
    add(trace, car.tick({.steering = 0.3, .throttle = 1, .aids = {.automatic = true}}, on_gravel));
  }
  return trace;
}

static Car sideways_rally_car() {
  Car car(handling_rally_car, {.velocity = {25, 0}});
  slide(car, 90);
  return car;
}

static void copies_slide_on_alike_on_their_own_threads() {
  Car original = sideways_rally_car();
  std::vector<Car> copies(3, original);
  copies.emplace_back(handling_coupe) = original;
  Trace traces[4], expected;
  {
    std::vector<std::jthread> threads;
    for (int i = 0; i < 4; i++) threads.emplace_back([&, i] { traces[i] = slide(copies[i], 180); });
    expected = slide(original, 180);
    original = Car(handling_hatchback);
  }

  for (const Trace &trace : traces) EXPECT(trace == expected);
  Vector end = copies[0].motion().position;
  EXPECT(std::abs(end.x - 100.43) < 0.005 && std::abs(end.y - 40.36) < 0.005);
  EXPECT(copies[3].setup().gearbox.ratios.data[5] == 0.97);
}

using Save = std::vector<uint8_t>;

static void a_save_from_another_run_slides_on_alike(const Save &save) {
  Car original = sideways_rally_car(), loaded = Car::load(save);
  EXPECT(original.save() == save && loaded.save() == save);

  Car copy = original;
  Trace expected = slide(copy, 180);
  EXPECT(slide(loaded, 180) == expected);

  original.set_motion({.position = original.motion().position});
  for (int tick = 0; tick < 8; tick++) original.tick({.brake = 1}, on_gravel);
  original.restore(save);
  EXPECT(slide(original, 180) == expected);
  EXPECT(loaded.save() == copy.save() && original.save() == copy.save());
}

static void a_changed_mass_is_copied_saved_and_restored() {
  Car car = sideways_rally_car();
  const Save heavy = car.save();
  car.set_mass(1170);
  Car copy = car, loaded = Car::load(car.save()), restored(handling_rally_car);
  restored.restore(car.save());
  Trace expected = slide(car, 180);
  for (Car *twin : {&copy, &loaded, &restored}) {
    EXPECT(twin->mass() == 1170 && twin->setup().body.mass == 1250 && slide(*twin, 180) == expected);
  }

  car.restore(heavy);
  EXPECT(car.mass() == 1250 && car.save() == heavy);
}

// The hatchback after tick 5, with 26 ticks of its wait left.
static Car in_mid_shift() {
  Car car(handling_hatchback, {.velocity = {16, 0}});
  for (int tick = 1; tick <= 5; tick++) car.tick({.throttle = 1, .shift = {.kind = handling_Shift_up}}, on_tarmac);
  return car;
}

template <class Action>
static std::optional<Refusal> refusal_of(Action action) {
  try {
    action();
  } catch (const SaveError &error) {
    return error.reason;
  }
  return {};
}

static void any_damage_is_refused() {
  const Save save = in_mid_shift().save();
  Car car(handling_hatchback);
  const Save before = car.save();
  auto expect_damaged = [&](const Save &bytes) {
    EXPECT(refusal_of([&] { Car::load(bytes); }) == Refusal::damaged);
    EXPECT(refusal_of([&] { car.restore(bytes); }) == Refusal::damaged);
    EXPECT(car.save() == before);
  };

  for (size_t size = 0; size < save.size(); size++) expect_damaged(Save(save.begin(), save.begin() + size));

  Save changed = save;
  for (uint8_t &byte : changed) {
    for (uint8_t was = byte++; byte != was; byte++) expect_damaged(changed);
  }

  changed.push_back(0);
  expect_damaged(changed);
}

static void a_setup_that_differs_in_any_number_is_another_setup() {
  Setup setup = handling_rally_car;
  setup.gearbox.ratios = {2.0, 1.0};
  setup.engine.torque_curve = {100.0, 200.0};
  const Save save = Car(setup, {.velocity = {10, 0}}).save();
  auto refuses = [&](auto *field, auto other) {
    auto same = std::exchange(*field, other);
    Car car(setup);
    *field = same;
    const Save before = car.save();
    return refusal_of([&] { car.restore(save); }) == Refusal::another_setup && car.save() == before;
  };

  for (double *field : real_numbers_in(setup)) EXPECT(refuses(field, std::nextafter(*field, 0.0)));
  EXPECT(refuses(&setup.ticks_per_second, 61) && refuses(&setup.gearbox.ratios.size, 1));
  EXPECT(refuses(&setup.gearbox.wait_ticks, 11) && refuses(&setup.gearbox.clutch_ticks, 2));
  EXPECT(!refusal_of([&] { Car(setup).restore(save); }));
}

// In microseconds. It's the best of many batches, since the machine may be busy.
template <class Action>
static double time_of(Action action) {
  double best = INFINITY;
  for (int batch = 0; batch < 100; batch++) {
    auto start = std::chrono::steady_clock::now();
    for (int i = 0; i < 20; i++) action();
    best = std::min(best, std::chrono::duration<double, std::micro>(std::chrono::steady_clock::now() - start).count());
  }
  return best / 20;
}

static void saving_and_restoring_are_quick() {
  for (Setup setup : {handling_coupe, handling_hatchback, handling_rally_car}) {
    Car car(setup, {.velocity = {25, 0}});
    slide(car, 90);
    Save save;
    double saving = time_of([&] { save = car.save(); }), restoring = time_of([&] { car.restore(save); });
    std::printf("%zu bytes, saved in %.1f µs and restored in %.1f\n", save.size(), saving, restoring);
    EXPECT(saving <= 20 && restoring <= 20);
  }
}

int main(int count, char **arguments) {
  EXPECT(count == 3);
  if (arguments[1] == std::string("write")) {
    Save save = sideways_rally_car().save();
    std::ofstream(arguments[2], std::ios::binary) << std::string(save.begin(), save.end());
    return 0;
  }

  std::ifstream file(arguments[2], std::ios::binary);
  a_save_from_another_run_slides_on_alike(Save(std::istreambuf_iterator<char>(file), {}));
  copies_slide_on_alike_on_their_own_threads();
  a_changed_mass_is_copied_saved_and_restored();
  any_damage_is_refused();
  a_setup_that_differs_in_any_number_is_another_setup();
  saving_and_restoring_are_quick();
  std::puts("The C++ tests of saves passed.");
}
