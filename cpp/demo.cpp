// A tiny game: a computer driver laps one track on tarmac, gravel and ice. It prints how each lap
// went, and draws the car and its skid marks.
//
//   demo PICTURE.svg
#include <algorithm>
#include <cmath>
#include <cstdio>
#include <fstream>

#include "handling.hpp"

using namespace handling;

struct Stage {
  const char *name, *color;
  Surface surface;
  double daring;  // The share of the surface's friction that the driver counts on.
  bool has_stability_control;
};

static const Stage stages[] = {
    {"tarmac", "#999", handling_tarmac, 0.85, true},
    {"gravel", "#cdb38b", handling_gravel, 0.88, false},
    {"ice", "#cfe8f5", handling_ice, 0.75, true},
};

// The track is the game's own. It's a figure of eight, and `along` goes from 0 to 2 pi in a lap.
static Vector track(double along) { return {90 * std::sin(along), 32 * std::sin(2 * along)}; }

static double distance(Vector a, Vector b) { return std::hypot(a.x - b.x, a.y - b.y); }
static double direction(Vector from, Vector to) { return std::atan2(to.y - from.y, to.x - from.x); }
static double turn(double from, double to) { return std::remainder(to - from, 2 * M_PI); }
static double speed(const Motion &motion) { return distance({}, motion.velocity); }

// The fastest that the car can go here, and still slow down for each bend ahead.
static double safe_speed(double along, double grip) {
  double safe = INFINITY, gap = 0;
  for (double at = along; at < along + 2; at += 0.02) {
    Vector a = track(at), b = track(at + 0.02), c = track(at + 0.04);
    double radius = distance(a, b) / std::abs(turn(direction(a, b), direction(b, c)));
    safe = std::min(safe, std::sqrt(grip * (radius + gap)));
    gap += distance(a, b);
  }
  return safe;
}

// Steers for a point up the road, and drives a little harder than is tidy.
static Controls driver(const Motion &car, double along, const Stage &stage) {
  double ahead = along;
  while (distance(car.position, track(ahead)) < 8 + 0.3 * speed(car)) ahead += 0.005;
  double error = turn(car.heading, direction(car.position, track(ahead)));
  double spare_speed = safe_speed(along, stage.daring * stage.surface.friction * 9.81) - speed(car);
  return {
      .steering = std::clamp(0.7 * error, -1.0, 1.0),
      .throttle = std::clamp(spare_speed / 2, 0.0, 1.0),
      .brake = std::clamp(-spare_speed / 2, 0.0, 1.0),
      .aids = {.automatic = true, .anti_lock = true, .stability = stage.has_stability_control},
  };
}

static std::ostream &operator<<(std::ostream &out, Vector at) { return out << at.x << ',' << at.y << ' '; }

static void draw(std::ostream &svg, const Frame &frame, bool shows_car) {
  const auto &wheels = frame.wheels.data;
  for (const auto &wheel : wheels) {
    if (!wheel.skid_mark.is_some) continue;
    const auto &mark = wheel.skid_mark.value;
    svg << "<polyline points='" << mark.from << mark.to << "' stroke='black' stroke-width='0.4' opacity='"
        << 0.2 + 0.6 * mark.strength << "'/>\n";
  }

  if (!shows_car) return;
  svg << "<polygon points='" << wheels[0].position << wheels[1].position << wheels[3].position
      << wheels[2].position << "' fill='#d22' stroke='#d22' stroke-width='0.5'/>\n";
}

// Returns whether the car got round.
static bool lap(std::ostream &svg, const Stage &stage) {
  const Setup setup = handling_rally_car;
  Car car(setup, {.position = track(0), .heading = direction(track(0), track(0.01))});
  double along = 0, top_speed = 0, top_rpm = 0;
  int ticks = 0, skidding = 0, top_gear = 0;
  for (; along < 2 * M_PI && ticks < 300 * setup.ticks_per_second; ticks++) {
    Frame frame = car.tick(driver(car.motion(), along, stage),
                           [&](Wheel, Vector) { return Ground{.surface = stage.surface}; });

    Vector at = frame.motion.position;
    while (distance(at, track(along + 0.002)) < distance(at, track(along))) along += 0.002;
    top_speed = std::max(top_speed, speed(frame.motion));
    top_rpm = std::max(top_rpm, frame.engine_rpm);
    top_gear = std::max(top_gear, int(frame.gear));
    skidding += std::ranges::any_of(frame.wheels.data, [](auto &wheel) { return wheel.skid_mark.is_some; });
    draw(svg, frame, ticks % setup.ticks_per_second == 0);
  }

  std::printf("%-6s %5.1f s, up to %3.0f km/h, gear %d and %4.0f rpm, skidding %2d%% of the time\n", stage.name,
              double(ticks) / setup.ticks_per_second, top_speed * 3.6, top_gear, top_rpm, 100 * skidding / ticks);
  return along >= 2 * M_PI;
}

int main(int count, char **args) {
  if (count != 2) {
    std::fputs("usage: demo PICTURE.svg\n", stderr);
    return 2;
  }

  std::ofstream svg(args[1]);
  svg << "<svg xmlns='http://www.w3.org/2000/svg' viewBox='0 0 220 285' style='background:#eef3e6'>\n";
  bool all_finished = true;
  int row = 0;
  for (const auto &stage : stages) {
    int middle = 50 + 92 * row++;
    svg << "<text x='110' y='" << middle - 26 << "' text-anchor='middle' font-family='sans-serif' font-size='6'>"
        << stage.name << "</text>\n<g transform='translate(110 " << middle << ") scale(1 -1)'>\n<polygon points='";
    for (double along = 0; along < 2 * M_PI; along += 0.02) svg << track(along);
    svg << "' fill='none' stroke-width='14' stroke='" << stage.color << "'/>\n";
    all_finished &= lap(svg, stage);
    svg << "</g>\n";
  }

  if (!(svg << "</svg>\n" << std::flush)) {
    std::fprintf(stderr, "can't write %s\n", args[1]);
    return 1;
  }
  return all_finished ? 0 : 1;
}
