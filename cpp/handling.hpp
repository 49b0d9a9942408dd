// A C++20 face for the generated handling.h, which documents every field. It frees cars, takes a
// lambda for the ground, and throws handling::Error where the C interface gives a status.
#pragma once

#include <cstdint>
#include <exception>
#include <limits>
#include <memory>
#include <span>
#include <stdexcept>
#include <string>
#include <utility>
#include <vector>

// Otherwise the C types are hidden, and gcc warns about each class that holds one.
#ifndef STET_HIDES_NOTHING
#define STET_HIDES_NOTHING
#endif
#include "handling.h"

namespace handling {

using Controls = handling_Controls;
using Frame = handling_Frame;
using Ground = handling_Ground;
using Look = handling_Look;
using Motion = handling_Motion;
using Surface = handling_Surface;
using Vector = handling_Vec2F64;
using Wheel = handling_Wheel;

// The gears or the torque curve, at `data[0]` to `data[size - 1]`. It copies whatever it's given.
class List : public handling_F64List {
 public:
  List() : handling_F64List{} {}
  List(const handling_F64List &other) : List() { *this = other; }
  List(const List &other) : List() { *this = other; }

  List &operator=(const handling_F64List &other) { return hold({other.data, other.data + other.size}); }
  List &operator=(const List &other) { return hold({other.data, other.data + other.size}); }

  template <size_t count>
  List &operator=(const double (&items)[count]) {
    return hold({items, items + count});
  }

 private:
  List &hold(std::vector<double> items) {
    items_ = std::move(items);
    data = items_.data();
    size = items_.size();
    return *this;
  }

  std::vector<double> items_;
};

// These three have the fields of the C types, but own their lists. So a copy of one shares nothing, and
// outlives what it was copied from. A `view()` is for the C interface, and points into its owner.
struct EngineSetup {
  double idle_rpm = 0, launch_rpm = 0, redline_rpm = 0;
  List torque_curve;
  double braking = 0, inertia = 0;

  EngineSetup() = default;
  EngineSetup(const handling_EngineSetup &from)
      : idle_rpm(from.idle_rpm), launch_rpm(from.launch_rpm), redline_rpm(from.redline_rpm),
        torque_curve(from.torque_curve), braking(from.braking), inertia(from.inertia) {}

  handling_EngineSetup view() const { return {idle_rpm, launch_rpm, redline_rpm, torque_curve, braking, inertia}; }
};

struct GearboxSetup {
  List ratios;
  double reverse_ratio = 0, final_drive = 0;
  int64_t wait_ticks = 0, clutch_ticks = 0;

  GearboxSetup() = default;
  GearboxSetup(const handling_GearboxSetup &from)
      : ratios(from.ratios), reverse_ratio(from.reverse_ratio), final_drive(from.final_drive),
        wait_ticks(from.wait_ticks), clutch_ticks(from.clutch_ticks) {}

  handling_GearboxSetup view() const { return {ratios, reverse_ratio, final_drive, wait_ticks, clutch_ticks}; }
};

struct Setup {
  int64_t ticks_per_second = 0;
  handling_BodySetup body{};
  handling_WheelSetup wheels{};
  handling_ControlSetup controls{};
  EngineSetup engine;
  GearboxSetup gearbox;
  handling_DifferentialSetup differential{};

  Setup() = default;
  Setup(const handling_Setup &from)
      : ticks_per_second(from.ticks_per_second), body(from.body), wheels(from.wheels), controls(from.controls),
        engine(from.engine), gearbox(from.gearbox), differential(from.differential) {}

  handling_Setup view() const {
    return {ticks_per_second, body, wheels, controls, engine.view(), gearbox.view(), differential};
  }
};

struct Error : std::runtime_error {
  using std::runtime_error::runtime_error;
};

enum class Refusal {
  damaged = handling_Refusal_damaged,
  unknown_version = handling_Refusal_unknown_version,
  another_setup = handling_Refusal_another_setup,
};

// What `load` and `restore` throw.
struct SaveError : Error {
  explicit SaveError(Refusal why)
      : Error(why == Refusal::damaged           ? "the save is damaged"
              : why == Refusal::unknown_version ? "the save has an unknown version"
                                                : "the save is of a car with another setup"),
        reason(why) {}

  Refusal reason;
};

// A copy of a car goes on just as the original would, and shares nothing with it. Different cars can
// be used on different threads at once.
class Car {
 public:
  // The car keeps its own copy of the setup.
  explicit Car(const Setup &setup, const Motion &start = {}) : Car(setup.view(), start) {}
  explicit Car(const handling_Setup &setup, const Motion &start = {}) {
    held_ = std::make_unique<Held>([&](handling_Car *made) {
      if (handling_try_Car_new(nullptr, &setup, &start, made) != handling_RETURNED) {
        throw Error(handling_stopped());
      }
    });
  }

  Car(const Car &other)
      : held_(std::make_unique<Held>([&](handling_Car *made) { handling_Car_clone(&other.held_->car, made); })) {}
  Car(Car &&) = default;

  // This ends the car's life, and puts another in its place, with that one's setup.
  Car &operator=(Car other) noexcept {
    held_.swap(other.held_);
    return *this;
  }

  std::vector<uint8_t> save() const {
    handling_U8List bytes = handling_Car_save(&held_->car);
    std::unique_ptr<handling_U8List, void (*)(handling_U8List *)> drop(&bytes, handling_drop_U8List);
    return {bytes.data, bytes.data + bytes.size};
  }

  // Makes a car that goes on just as the saved one would have, or throws SaveError.
  static Car load(std::span<const uint8_t> save) {
    return Car(std::make_unique<Held>([&](handling_Car *made) {
      auto result = handling_Car_load({.data = save.data(), .size = save.size()});
      if (result.kind == handling_CarOrRefusal_failed) throw SaveError(Refusal(result.failed));
      *made = result.ok;
    }));
  }

  // Makes this car go on just as the saved one would have. If it throws SaveError, the car is left as
  // it was.
  void restore(std::span<const uint8_t> save) {
    auto result = handling_Car_restore(&held_->car, {.data = save.data(), .size = save.size()});
    if (result.kind == handling_NothingOrRefusal_failed) throw SaveError(Refusal(result.failed));
  }

  // A copy of the setup that the car was made with.
  Setup setup() const {
    handling_Setup made = handling_Car_setup(&held_->car);
    std::unique_ptr<handling_Setup, void (*)(handling_Setup *)> drop(&made, handling_drop_Setup);
    return made;
  }

  Look look() const { return handling_Car_look(&held_->car); }

  Motion motion() const { return handling_Car_motion(&held_->car); }

  void set_motion(const Motion &motion) {
    auto result = handling_Car_set_motion(&held_->car, &motion);
    if (result.kind == handling_NothingOrBadInput_failed) throw error(result.failed);
  }

  // In kg. `setup()` keeps the mass that the car was made with.
  double mass() const { return handling_Car_mass(&held_->car); }

  void set_mass(double mass) {
    auto result = handling_Car_set_mass(&held_->car, mass);
    if (result.kind == handling_NothingOrBadInput_failed) throw error(result.failed);
  }

  // `ground_at(Wheel, Vector)` returns the Ground there, and mustn't use this car. If it throws, or
  // an input is out of range, the car is left as it was.
  template <class GroundAt>
  Frame tick(const Controls &controls, GroundAt &&ground_at) {
    // The C interface would abort the process on a kind that it doesn't know.
    if (controls.shift.kind > handling_Shift_into) throw error({.kind = handling_BadInput_controls});

    struct Call {
      GroundAt &ground_at;
      std::exception_ptr thrown;
    } call{ground_at, nullptr};

    // An exception that passed through the library would lose the car. So it's held here, and an
    // impossible answer makes the tick fail cleanly.
    auto ask = [](void *context, Wheel wheel, const Vector *at) noexcept -> Ground {
      auto &call = *static_cast<Call *>(context);
      try {
        if (!call.thrown) return call.ground_at(wheel, *at);
      } catch (...) {
        call.thrown = std::current_exception();
      }
      return {.surface = {}, .slope = {std::numeric_limits<double>::quiet_NaN(), 0}};
    };

    auto result = handling_Car_tick(&held_->car, &controls, ask, &call);
    if (call.thrown) std::rethrow_exception(call.thrown);
    if (result.kind == handling_FrameOrBadInput_failed) throw error(result.failed);
    return result.ok;
  }

 private:
  static Error error(const handling_BadInput &bad) {
    if (bad.kind == handling_BadInput_controls) return Error("the controls are out of range");
    if (bad.kind == handling_BadInput_motion) return Error("the motion is out of range");
    if (bad.kind == handling_BadInput_mass) return Error("the mass is out of range");
    return Error("the ground under wheel " + std::to_string(bad.ground) + " is out of range");
  }

  // What the library made, and has to free.
  struct Held {
    handling_Car car;

    template <class Make>
    explicit Held(Make make) {
      make(&car);
    }

    Held(const Held &) = delete;

    ~Held() { handling_drop_Car(&car); }
  };

  explicit Car(std::unique_ptr<Held> held) : held_(std::move(held)) {}

  std::unique_ptr<Held> held_;
};

}  // namespace handling
