// Small helpers for any program that calls the library.
#ifndef CATCHPACK_HELPERS_H
#define CATCHPACK_HELPERS_H

#include <stdio.h>

#include "catchpack.h"

#define COUNT(array) (sizeof(array) / sizeof((array)[0]))

// Lends an array to the library as a list. A capacity of 0 says that the memory stays ours.
#define LIST(array) {.data = (array), .size = COUNT(array), .capacity = 0}

// Prints a text from the library to standard error, and frees it.
static inline void complain(const char *who, catchpack_Text text) {
  fprintf(stderr, "%s: %.*s\n", who, (int)text.size, text.data);
  catchpack_drop_Text(&text);
}

#endif
