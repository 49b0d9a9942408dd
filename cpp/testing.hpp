// What the C++ tests share.
#pragma once

#include <cstdio>
#include <cstdlib>
#include <vector>

#include "handling.hpp"

#define EXPECT(condition)                                                \
  do {                                                                   \
    if (!(condition)) {                                                  \
      std::printf("%s:%d: failed: %s\n", __FILE__, __LINE__, #condition); \
      std::exit(1);                                                      \
    }                                                                    \
  } while (false)

inline handling::Ground on_tarmac(handling::Wheel, handling::Vector) { return {.surface = handling_tarmac}; }

// Points at each real number in a setup, with those in its two lists.
inline std::vector<double *> real_numbers_in(handling::Setup &setup) {
  auto &[rate, body, wheels, controls, engine, gearbox, split] = setup;
  std::vector<double *> numbers = {
      &body.mass, &body.gyration_radius, &body.wheelbase, &body.track, &body.center_height,
      &body.front_weight, &body.front_roll, &body.drag_area,
      &wheels.radius, &wheels.inertia, &wheels.front_compound, &wheels.rear_compound,
      &controls.steering_lock, &controls.front_brake, &controls.rear_brake, &controls.handbrake,
      &engine.idle_rpm, &engine.launch_rpm, &engine.redline_rpm, &engine.braking, &engine.inertia,
      &gearbox.reverse_ratio, &gearbox.final_drive,
      &split.front_share, &split.front_lock, &split.rear_lock, &split.center_lock};
  for (handling::List *list : {&engine.torque_curve, &gearbox.ratios}) {
    for (size_t at = 0; at < list->size; at++) numbers.push_back(&list->data[at]);
  }
  return numbers;
}
