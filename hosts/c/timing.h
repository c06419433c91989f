// What the callers that time large models share: numbered names, and a clock.
#ifndef TIMING_H
#define TIMING_H

// These callers do their work inside `assert`, so it mustn't be compiled out.
#undef NDEBUG
#include <assert.h>
#include <stdio.h>
#include <stdlib.h>
#include <string.h>
#include <time.h>

#include "literals.h"

// A lap that's held to this limit takes under a second, unless something has become quadratic.
enum { MAX_SECONDS = 10 };

// Returns `count` names, each the prefix and then its position. One `free` releases them all.
static inline stockflow_Text *numbered_names(const char *prefix, size_t count) {
  size_t width = strlen(prefix) + sizeof "18446744073709551615";
  stockflow_Text *names = calloc(count, sizeof *names + width);
  assert(names);

  char *next = (char *)(names + count);
  for (size_t n = 0; n < count; n++, next += width) {
    names[n] = (stockflow_Text){.data = next, .size = sprintf(next, "%s%zu", prefix, n)};
  }
  return names;
}

// A definition takes a name as a Text, and the calls that read or edit a model take it as a Str.
static inline stockflow_Str borrowed(stockflow_Text text) {
  return (stockflow_Str){.data = text.data, .size = text.size};
}

static clock_t lap_start;

static inline void start_lap(void) { lap_start = clock(); }

// Reports the seconds since the lap began, returns them, and starts the next lap.
static inline double end_lap(const char *label) {
  double seconds = (double)(clock() - lap_start) / CLOCKS_PER_SEC;
  fprintf(stderr, "%-24s %9.1f ms\n", label, 1000 * seconds);
  start_lap();
  return seconds;
}

#endif
