// Shorthand for writing a model out in C source. An application that builds its models from cells
// fills the same structs from its own arrays, and doesn't need this file.
#ifndef LITERALS_H
#define LITERALS_H

#include "stockflow.h"

#define STR(literal) ((stockflow_Str){.data = literal, .size = sizeof literal - 1})

// These leave `capacity` 0, which tells the library that the memory is the caller's.
#define TEXT(literal) {.data = literal, .size = sizeof literal - 1}
#define LIST(type, ...) \
  {.data = (type[]){__VA_ARGS__}, .size = sizeof((type[]){__VA_ARGS__}) / sizeof(type)}
#define SHIFT(input) {.is_some = true, .value = TEXT(input)}

#define FORMULA(...) LIST(stockflow_Term, __VA_ARGS__)
#define NUMBER(value) {.kind = stockflow_Term_number, .number = value}
#define INPUT(name) {.kind = stockflow_Term_input, .input = TEXT(name)}
#define LEVEL(stock) {.kind = stockflow_Term_level, .level = TEXT(stock)}
#define IN_TRANSIT(flow) {.kind = stockflow_Term_in_transit, .in_transit = TEXT(flow)}
#define LOOKUP(curve) {.kind = stockflow_Term_lookup, .lookup = TEXT(curve)}
#define APPLY(name) {.kind = stockflow_Term_apply, .apply = stockflow_Operator_##name}

#endif
