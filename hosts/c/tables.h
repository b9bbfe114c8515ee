// The tables that the boat and the office share. These are samples, and not any office's real ones.
#ifndef TABLES_H
#define TABLES_H

#include "catchpack.h"
#include "helpers.h"

extern const catchpack_Definition sample_definition;

// Returns the sample tables, for the caller to free with catchpack_drop_Tables.
catchpack_Tables load_tables(void);

#endif
