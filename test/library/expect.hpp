// Checks for the tests of the library. The first that fails ends the program.
#pragma once

#include <cstdio>
#include <cstdlib>
#include <optional>

#define EXPECT(...) expect((__VA_ARGS__), __FILE__, __LINE__, #__VA_ARGS__)

inline void expect(bool holds, const char *file, int line, const char *text) {
  if (holds) return;
  std::fprintf(stderr, "%s:%d: failed: %s\n", file, line, text);
  std::exit(1);
}

template <class Error>
std::optional<Error> thrown_by(auto call) {
  try {
    call();
  } catch (const Error &error) {
    return error;
  }
  return std::nullopt;
}
