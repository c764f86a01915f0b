// Reads the whole numbers in options and lists. They're decimal, can begin with -, and fit in 64 bits.
#pragma once

#include <charconv>
#include <cstdint>
#include <optional>
#include <stdexcept>
#include <string>
#include <string_view>

namespace numbers {

inline std::optional<std::int64_t> try_parse(std::string_view text) {
  std::int64_t number;
  const char *end = text.data() + text.size();
  const auto [stop, error] = std::from_chars(text.data(), end, number);
  if (error != std::errc() || stop != end) return std::nullopt;
  return number;
}

inline std::int64_t parse(const std::string &text) {
  if (const auto number = try_parse(text)) return *number;
  throw std::runtime_error("bad number: " + text);
}

}  // namespace numbers
