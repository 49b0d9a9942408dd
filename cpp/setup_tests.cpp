// Tests that a copy of a setup is the game's own.
#include <cstdio>

#include "handling.hpp"
#include "testing.hpp"

using namespace handling;

static bool starts_with(const Setup &setup, double ratio, double torque) {
  return setup.gearbox.ratios.data[0] == ratio && setup.engine.torque_curve.data[0] == torque;
}

static void a_copy_of_a_stock_setup_can_be_tuned() {
  Setup setup = handling_coupe;
  setup.gearbox.ratios.data[0] = 3.8;
  setup.engine.torque_curve.data[0] = 220;
  Car tuned(setup), loaded = Car::load(tuned.save()), stock(handling_coupe);
  EXPECT(starts_with(tuned.setup(), 3.8, 220) && starts_with(loaded.setup(), 3.8, 220));
  EXPECT(starts_with(stock.setup(), 3.4, 200));
}

static void a_car_can_be_respawned_from_a_copy_of_its_setup() {
  Car car(handling_coupe);
  Setup setup = car.setup();
  setup.gearbox.ratios.data[0] = 4;
  EXPECT(starts_with(car.setup(), 3.4, 200));

  std::vector<uint8_t> first;
  for (int life = 0; life < 3; life++) {
    car = Car(setup);
    if (life == 0) first = car.save();
    EXPECT(starts_with(car.setup(), 4, 200) && car.save() == first);
  }
}

int main() {
  a_copy_of_a_stock_setup_can_be_tuned();
  a_car_can_be_respawned_from_a_copy_of_its_setup();
  std::puts("The C++ tests of setups passed.");
}
