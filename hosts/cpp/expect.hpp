// The tests' one assertion. Unlike assert, it isn't turned off by NDEBUG.
#pragma once

#include <cstdio>
#include <cstdlib>

#define EXPECT(...) expect((__VA_ARGS__), #__VA_ARGS__, __FILE__, __LINE__)

inline void expect(bool holds, const char *text, const char *file, int line) {
  if (holds) return;
  std::fprintf(stderr, "%s:%d: failed: %s\n", file, line, text);
  std::exit(1);
}

template <class Exception, class Work>
bool throws(Work work) {
  try {
    work();
  } catch (const Exception &) {
    return true;
  }
  return false;
}
