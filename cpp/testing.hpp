// What the C++ tests share.
#pragma once

#include <cstdio>
#include <cstdlib>

#include "handling.hpp"

#define EXPECT(condition)                                                \
  do {                                                                   \
    if (!(condition)) {                                                  \
      std::printf("%s:%d: failed: %s\n", __FILE__, __LINE__, #condition); \
      std::exit(1);                                                      \
    }                                                                    \
  } while (false)

inline handling::Ground on_tarmac(handling::Wheel, handling::Vector) { return {.surface = handling_tarmac}; }
