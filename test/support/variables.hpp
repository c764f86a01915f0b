// Reads the environment variables that tell a preloaded library what to do.
#pragma once

#include <climits>
#include <cstdlib>
#include <string_view>

// There's no limit if the variable isn't set.
inline long allowance(const char *name) {
  const char *value = std::getenv(name);
  return value ? std::atol(value) : LONG_MAX;
}

inline bool is_set_to(const char *name, std::string_view wanted) {
  const char *value = std::getenv(name);
  return value && value == wanted;
}
