// Shorthand for writing a model out in C source. An application that builds its models from cells
// fills the same structs from its own arrays, and doesn't need this file.
#ifndef LITERALS_H
#define LITERALS_H

#include "stockflow.h"

#define STR(literal) ((stockflow_Str){.data = literal, .size = sizeof literal - 1})

// These leave `capacity` 0, which tells the library that the memory is the caller's.
#define TEXT(literal) {.data = literal, .size = sizeof literal - 1}
#define LIST(type, ...) \
  {.data = (type[]){__VA_ARGS__}, .size = sizeof((type[]){__VA_ARGS__}) / sizeof(type)}

#endif
