#include "tables.h"

#include <stdlib.h>

static int64_t areas[] = {
    312, 313, 314, 315, 316, 317, 318, 319, 320, 321, 322, 323, 324, 362, 363, 364,
    373, 374, 412, 413, 423, 424, 462, 463, 473, 474, 511, 512, 521, 522, 523, 524,
    561, 562, 571, 572, 573, 574, 612, 613, 621, 622, 623, 624, 668, 669, 672, 673,
};

// Longline, gillnet, handline, Danish seine, bottom trawl, midwater trawl and purse seine.
static int64_t gears[] = {1, 2, 3, 5, 6, 7, 10};

static catchpack_Species species[] = {
    {.code = 1, .kg = {.min = 1, .max = 60000}},     // cod
    {.code = 2, .kg = {.min = 1, .max = 40000}},     // haddock
    {.code = 3, .kg = {.min = 1, .max = 60000}},     // saithe
    {.code = 4, .kg = {.min = 1, .max = 5000}},      // whiting
    {.code = 5, .kg = {.min = 1, .max = 60000}},     // redfish
    {.code = 6, .kg = {.min = 1, .max = 10000}},     // ling
    {.code = 7, .kg = {.min = 1, .max = 10000}},     // blue ling
    {.code = 8, .kg = {.min = 1, .max = 10000}},     // tusk
    {.code = 9, .kg = {.min = 1, .max = 20000}},     // wolffish
    {.code = 14, .kg = {.min = 1, .max = 2000}},     // monkfish
    {.code = 21, .kg = {.min = 1, .max = 500}},      // halibut
    {.code = 22, .kg = {.min = 1, .max = 30000}},    // Greenland halibut
    {.code = 23, .kg = {.min = 1, .max = 10000}},    // plaice
    {.code = 24, .kg = {.min = 1, .max = 2000}},     // lemon sole
    {.code = 30, .kg = {.min = 1, .max = 1500000}},  // herring
    {.code = 31, .kg = {.min = 1, .max = 2000000}},  // capelin
    {.code = 34, .kg = {.min = 1, .max = 1000000}},  // blue whiting
    {.code = 36, .kg = {.min = 1, .max = 800000}},   // mackerel
};

const catchpack_Definition sample_definition = {
    .version = 1,  // Change this with anything else in the file.
    .vessels = {.min = 1, .max = 9999},
    .days = {.min = 20697, .max = 22522},  // Days since 1970, from 2026-09-01 to 2031-08-31.
    .max_hauls = 99,
    .areas = LIST(areas),
    .gears = LIST(gears),
    .species = LIST(species),
};

catchpack_Tables load_tables(void) {
  catchpack_TablesOrBadTables made = catchpack_Tables_new(&sample_definition);
  if (made.kind == catchpack_TablesOrBadTables_failed) {
    complain("tables", catchpack_BadTables_describe(&made.failed));
    exit(1);
  }
  return made.ok;
}
