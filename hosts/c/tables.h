// The tables that the boat and the office share. These are samples, and not any office's real ones.
#ifndef TABLES_H
#define TABLES_H

#include "catchpack.h"

#define COUNT(array) (sizeof(array) / sizeof((array)[0]))

// Lends an array to the library as a list. A capacity of 0 says that the memory stays ours.
#define LIST(array) {.data = (array), .size = COUNT(array), .capacity = 0}

extern const catchpack_Definition sample_definition;

// Returns the sample tables, for the caller to free with catchpack_drop_Tables.
catchpack_Tables load_tables(void);

// Prints a text from the library to standard error, and frees it.
void complain(const char *who, catchpack_Text text);

#endif
