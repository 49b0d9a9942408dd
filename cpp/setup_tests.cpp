// Tests that a copy of a setup is the game's own.
#include <cstdio>
#include <optional>
#include <random>
#include <utility>
#include <vector>

#include "handling.hpp"
#include "testing.hpp"

using namespace handling;

static bool starts_with(const Setup &setup, double ratio, double torque) {
  return setup.gearbox.ratios.data[0] == ratio && setup.engine.torque_curve.data[0] == torque;
}

static void a_copy_of_a_stock_setup_can_be_tuned() {
  Setup setup = handling_coupe;
  setup.gearbox.ratios.data[0] = 3.8;
  setup.engine.torque_curve.data[0] = 220;
  Car tuned(setup), loaded = Car::load(tuned.save()), stock(handling_coupe);
  EXPECT(starts_with(tuned.setup(), 3.8, 220) && starts_with(loaded.setup(), 3.8, 220));
  EXPECT(starts_with(stock.setup(), 3.4, 200));
}

static void a_car_can_be_respawned_from_a_copy_of_its_setup() {
  Car car(handling_coupe);
  Setup setup = car.setup();
  setup.gearbox.ratios.data[0] = 4;
  EXPECT(starts_with(car.setup(), 3.4, 200));

  std::vector<uint8_t> first;
  for (int life = 0; life < 3; life++) {
    car = Car(setup);
    if (life == 0) first = car.save();
    EXPECT(starts_with(car.setup(), 4, 200) && car.save() == first);
  }
}

// A setup's two lists, as plain values that can't share anything.
struct Model {
  std::vector<double> ratios, curve;

  bool operator==(const Model &) const = default;
};

template <class AnySetup>
static Model model_of(const AnySetup &setup) {
  auto items = [](const auto &list) { return std::vector<double>(list.data, list.data + list.size); };
  return {items(setup.gearbox.ratios), items(setup.engine.torque_curve)};
}

// Copies, moves, changes and drops setups and their parts at random, as it does their models.
static void no_setup_is_changed_by_what_happens_to_another() {
  const handling_Setup *stock[] = {&handling_coupe, &handling_hatchback, &handling_rally_car};
  std::vector<Setup> setups(4, handling_coupe);
  std::vector<Model> models(4, model_of(handling_coupe));
  std::optional<Car> car(handling_coupe);
  Model cars_model = models[0];
  std::mt19937 random(1);
  for (int step = 0; step < 20000; step++) {
    size_t to = random() % 4, from = random() % 4;
    auto take_a_part = [&](const auto &source, Model model) {
      switch (random() % 5) {
        case 0: setups[to] = source, models[to] = model; break;
        case 1: setups[to].gearbox = source.gearbox, models[to].ratios = model.ratios; break;
        case 2: setups[to].engine = source.engine, models[to].curve = model.curve; break;
        case 3: setups[to].gearbox.ratios = source.gearbox.ratios, models[to].ratios = model.ratios; break;
        case 4: setups[to].engine.torque_curve = source.engine.torque_curve, models[to].curve = model.curve; break;
      }
    };

    switch (random() % 8) {
      case 0: take_a_part(setups[from], models[from]); break;
      case 1: take_a_part(*stock[from % 3], model_of(*stock[from % 3])); break;
      case 2: take_a_part(car->setup(), cars_model); break;
      case 3: car.emplace(setups[from]), cars_model = models[from]; break;
      case 4: std::swap(setups[to], setups[from]), std::swap(models[to], models[from]); break;
      case 5: setups = std::vector<Setup>(setups); break;
      case 6: setups[to].gearbox.ratios.data[0] = models[to].ratios[0] = 4 + random() % 16; break;
      case 7: setups[to].engine.torque_curve.data[1] = models[to].curve[1] = random() % 1000; break;
    }

    for (size_t at = 0; at < 4; at++) EXPECT(model_of(setups[at]) == models[at]);
    EXPECT(model_of(car->setup()) == cars_model);
  }
}

int main() {
  no_setup_is_changed_by_what_happens_to_another();
  a_copy_of_a_stock_setup_can_be_tuned();
  a_car_can_be_respawned_from_a_copy_of_its_setup();
  std::puts("The C++ tests of setups passed.");
}
