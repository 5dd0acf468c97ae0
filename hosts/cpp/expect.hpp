// What the C++ tests share.
#pragma once

#include <cstdio>
#include <cstdlib>
#include <optional>
#include <string>

#include "callcenter.hpp"

// Unlike assert, this isn't turned off by NDEBUG.
#define EXPECT(...) expect((__VA_ARGS__), #__VA_ARGS__, __FILE__, __LINE__)

inline void expect(bool holds, const char *text, const char *file, int line) {
  if (holds) return;
  std::fprintf(stderr, "%s:%d: failed: %s\n", file, line, text);
  std::exit(1);
}

template <class Exception, class Work>
bool throws(Work work) {
  try {
    work();
  } catch (const Exception &) {
    return true;
  }
  return false;
}

// It's empty if the scenario is accepted.
inline std::optional<callcenter::InvalidScenario> refusal_of(const callcenter::Scenario &scenario) {
  try {
    callcenter::Run run(scenario);
    return std::nullopt;
  } catch (const callcenter::InvalidScenario &invalid) {
    return invalid;
  }
}

// Returns the refusal's message, or "accepted".
inline std::string verdict_on(const callcenter::Scenario &scenario) {
  const auto refusal = refusal_of(scenario);
  return refusal ? refusal->what() : "accepted";
}
