// An assertion for the C++ tests, which no build flag turns off.
#pragma once

#include <cstdio>
#include <cstdlib>

#define CHECK(condition) ((condition) ? (void)0 : fail(__LINE__, #condition))

[[noreturn]] inline void fail(int line, const char *what) {
  std::fprintf(stderr, "line %d failed: %s\n", line, what);
  std::exit(1);
}
