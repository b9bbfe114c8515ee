// Tests the library through its C interface.
#include <pthread.h>
#include <stdio.h>
#include <stdlib.h>
#include <string.h>
#include <time.h>

#include "tables.h"

#define EXPECT(condition)                                                     \
  do {                                                                        \
    if (!(condition)) {                                                       \
      fprintf(stderr, "%s:%d: FAILED: %s\n", __FILE__, __LINE__, #condition); \
      exit(1);                                                                \
    }                                                                         \
  } while (0)

// Returns a number below `limit`. A seed always gives the same series.
static size_t below(uint64_t *seed, size_t limit) {
  *seed = *seed * 6364136223846793005u + 1442695040888963407u;
  return (size_t)(*seed >> 32) % limit;
}

static int64_t random_in(uint64_t *seed, catchpack_Range range) {
  return range.min + (int64_t)below(seed, (size_t)range.max - range.min + 1);
}

// Returns a report in which each haul has about `percent` in 100 of the species, in their order.
static catchpack_Report random_report(uint64_t *seed, const catchpack_Definition *definition,
                                      size_t haul_count, size_t percent) {
  catchpack_Haul *hauls = calloc(haul_count + 1, sizeof *hauls);
  EXPECT(hauls);
  for (size_t i = 0; i < haul_count; i++) {
    hauls[i].area = definition->areas.data[below(seed, definition->areas.size)];
    hauls[i].gear = definition->gears.data[below(seed, definition->gears.size)];
    catchpack_CatchList *catches = &hauls[i].catches;
    catches->data = calloc(definition->species.size, sizeof *catches->data);
    EXPECT(catches->data);
    for (size_t k = 0; k < definition->species.size; k++) {
      if (below(seed, 100) >= percent) continue;
      catchpack_Species entry = definition->species.data[k];
      int64_t kg = random_in(seed, entry.kg);
      catches->data[catches->size++] = (catchpack_Catch){.species = entry.code, .kg = kg};
    }
  }
  return (catchpack_Report){.vessel = definition->vessels.max,
                            .day = definition->days.max,
                            .hauls = {.data = hauls, .size = haul_count}};
}

static void free_report(catchpack_Report *report) {
  for (size_t i = 0; i < report->hauls.size; i++) free(report->hauls.data[i].catches.data);
  free(report->hauls.data);
}

static bool is_same_haul(catchpack_Haul a, catchpack_Haul b) {
  if (a.area != b.area || a.gear != b.gear || a.catches.size != b.catches.size) return false;
  return !a.catches.size || !memcmp(a.catches.data, b.catches.data, a.catches.size * sizeof(catchpack_Catch));
}

static catchpack_RecordOrUnreadable unpack(const catchpack_Tables *tables, const uint8_t *bytes, size_t size) {
  return catchpack_unpack(tables, (catchpack_Bytes){.data = bytes, .size = size});
}

// Packs a report, and reads its messages from the last to the first.
static void expect_round_trip(const catchpack_Tables *tables, const catchpack_Report *report, int64_t max_size) {
  catchpack_U8ListListOrRefusal packed = catchpack_pack(tables, report, max_size);
  EXPECT(packed.kind == catchpack_U8ListListOrRefusal_ok);

  size_t end = report->hauls.size;
  for (size_t m = packed.ok.size; m-- > 0;) {
    catchpack_U8List message = packed.ok.data[m];
    EXPECT((int64_t)message.size <= max_size);
    catchpack_RecordOrUnreadable read = unpack(tables, message.data, message.size);
    EXPECT(read.kind == catchpack_RecordOrUnreadable_ok);

    catchpack_Header header = read.ok.header;
    EXPECT(header.vessel == report->vessel && header.day == report->day);
    EXPECT(header.revision == report->revision);
    EXPECT((size_t)header.haul_count == report->hauls.size);
    EXPECT((size_t)header.first_haul + read.ok.hauls.size == end);
    end = (size_t)header.first_haul;
    for (size_t i = 0; i < read.ok.hauls.size; i++) {
      EXPECT(is_same_haul(read.ok.hauls.data[i], report->hauls.data[end + i]));
    }
    catchpack_drop_Record(&read.ok);
  }

  EXPECT(end == 0);
  catchpack_drop_U8ListList(&packed.ok);
}

// Sends a report and loses every other message. Then it sends again just what the office says is missing.
static void expect_recovery(const catchpack_Tables *tables, const catchpack_Report *report, int64_t max_size) {
  catchpack_U8ListListOrRefusal sent = catchpack_pack(tables, report, max_size);
  EXPECT(sent.kind == catchpack_U8ListListOrRefusal_ok);
  catchpack_U8List pile[99];
  size_t size = 0;
  for (size_t m = 0; m < sent.ok.size; m += 2) pile[size++] = sent.ok.data[m];

  catchpack_Gathered before = catchpack_gather(tables, (catchpack_U8ListSlice){.data = pile, .size = size});
  EXPECT(before.entries.size == 1);
  catchpack_Status status = before.entries.data[0].status;
  EXPECT(status.kind == (sent.ok.size == 1 ? catchpack_Status_complete : catchpack_Status_incomplete));
  int64_t positions[99];
  size_t asked = 0;
  for (size_t i = 0; status.kind == catchpack_Status_incomplete && i < status.incomplete.missing.size; i++) {
    catchpack_Run run = status.incomplete.missing.data[i];
    for (int64_t position = run.first; position <= run.last; position++) positions[asked++] = position;
  }

  catchpack_U8ListListOrRefusal resent =
      catchpack_pack_only(tables, report, max_size, (catchpack_IntSlice){.data = positions, .size = asked});
  EXPECT(resent.kind == catchpack_U8ListListOrRefusal_ok && size + resent.ok.size == sent.ok.size);
  for (size_t m = 0; m < resent.ok.size; m++) pile[size++] = resent.ok.data[m];

  catchpack_Gathered after = catchpack_gather(tables, (catchpack_U8ListSlice){.data = pile, .size = size});
  EXPECT(after.entries.size == 1 && after.entries.data[0].revision == report->revision);
  EXPECT(after.entries.data[0].status.kind == catchpack_Status_complete);
  catchpack_HaulList hauls = after.entries.data[0].status.complete.hauls;
  EXPECT(hauls.size == report->hauls.size);
  for (size_t i = 0; i < hauls.size; i++) EXPECT(is_same_haul(hauls.data[i], report->hauls.data[i]));

  catchpack_drop_Gathered(&after);
  catchpack_drop_U8ListList(&resent.ok);
  catchpack_drop_Gathered(&before);
  catchpack_drop_U8ListList(&sent.ok);
}

// Each boat has its own seed, so that one thread's data can't pass for another's.
typedef struct {
  pthread_t thread;
  const catchpack_Tables *tables;
  uint64_t seed;
} Boat;

static void *send_random_days(void *boat) {
  const catchpack_Tables *tables = ((Boat *)boat)->tables;
  uint64_t seed = ((Boat *)boat)->seed;
  for (size_t haul_count = 0; haul_count <= sample_definition.max_hauls; haul_count++) {
    catchpack_Report report = random_report(&seed, &sample_definition, haul_count, below(&seed, 101));
    if (haul_count % 2) report.revision = (int64_t)haul_count;
    int64_t max_size = 50 + (int64_t)below(&seed, 291) + (report.revision ? 2 : 0);
    expect_recovery(tables, &report, max_size);
    expect_round_trip(tables, &report, max_size);
    free_report(&report);
  }
  return NULL;
}

static void test_threads_share_tables(catchpack_Tables *tables) {
  Boat boats[4];
  for (size_t i = 0; i < COUNT(boats); i++) {
    boats[i] = (Boat){.tables = tables, .seed = 1 + i};
    EXPECT(!pthread_create(&boats[i].thread, NULL, send_random_days, &boats[i]));
  }
  for (size_t i = 0; i < COUNT(boats); i++) EXPECT(!pthread_join(boats[i].thread, NULL));
}

static void test_fullest_day(const catchpack_Tables *tables) {
  int64_t sizes[] = {50, 340, 1960, INT64_MAX};
  for (size_t i = 0; i < COUNT(sizes); i++) {
    uint64_t seed = i;
    catchpack_Report report = random_report(&seed, &sample_definition, 99, 100);
    expect_round_trip(tables, &report, sizes[i]);
    free_report(&report);
  }
}

static void test_large_tables(void) {
  static catchpack_Species species[13000];
  for (size_t i = 0; i < COUNT(species); i++) {
    species[i] = (catchpack_Species){.code = (int64_t)i, .kg = {.min = 0, .max = UINT32_MAX}};
  }

  catchpack_Definition definition = sample_definition;
  definition.species = (catchpack_SpeciesList)LIST(species);
  catchpack_TablesOrBadTables made = catchpack_Tables_new(&definition);
  EXPECT(made.kind == catchpack_TablesOrBadTables_ok);

  uint64_t seed = 2;
  catchpack_Report with_lists = random_report(&seed, &definition, 99, 1);
  catchpack_Report with_masks = random_report(&seed, &definition, 3, 10);
  expect_round_trip(&made.ok, &with_lists, 1960);
  expect_round_trip(&made.ok, &with_masks, 10000);
  free_report(&with_masks);
  free_report(&with_lists);
  catchpack_drop_Tables(&made.ok);
}

static void test_refused_weight(const catchpack_Tables *tables) {
  catchpack_Catch catches[] = {{.species = 21, .kg = 501}, {.species = 1, .kg = 7}};
  catchpack_Haul hauls[] = {{.area = 522, .gear = 6}, {.area = 522, .gear = 6, .catches = LIST(catches)}};
  catchpack_Report report = {.vessel = 1277, .day = 20825, .hauls = LIST(hauls)};

  catchpack_U8ListListOrRefusal packed = catchpack_pack(tables, &report, 340);
  EXPECT(packed.kind == catchpack_U8ListListOrRefusal_failed);
  EXPECT(packed.failed.kind == catchpack_Refusal_bad_haul && packed.failed.bad_haul.position == 1);
  catchpack_HaulProblem problem = packed.failed.bad_haul.problem;
  EXPECT(problem.kind == catchpack_HaulProblem_weight_out_of_range);
  EXPECT(problem.weight_out_of_range.species == 21 && problem.weight_out_of_range.kg == 501);

  // Once it's corrected it's packed, and the library sorts its own copy of the catches.
  catches[0].kg = 500;
  packed = catchpack_pack(tables, &report, 340);
  EXPECT(packed.kind == catchpack_U8ListListOrRefusal_ok && catches[0].species == 21);
  catchpack_drop_U8ListList(&packed.ok);
}

static void test_bad_tables(void) {
  int64_t gears[] = {6, 1, 6};
  catchpack_Definition definition = sample_definition;
  definition.gears = (catchpack_IntList)LIST(gears);
  catchpack_TablesOrBadTables made = catchpack_Tables_new(&definition);
  EXPECT(made.kind == catchpack_TablesOrBadTables_failed);

  const char expected[] = "gear 6 is listed twice";
  catchpack_Text text = catchpack_BadTables_describe(&made.failed);
  EXPECT(text.size == strlen(expected) && !memcmp(text.data, expected, text.size));
  catchpack_drop_Text(&text);
}

// Makes tables, packs a day, reads it back and frees it all, as README.md says to with a heap.
// Returns false if the heap ran out, which frees all that was made with it.
static bool fits_in_heap(const catchpack_Report *report, size_t limit) {
  catchpack_Heap heap = {.limit = limit};
  catchpack_TablesOrBadTables made;
  catchpack_U8ListListOrRefusal packed;
  catchpack_RecordOrUnreadable read;

#define TRY(call)                                            \
  do {                                                       \
    catchpack_TryStatus status = catchpack_TRY(&heap, call); \
    if (status == catchpack_OUT_OF_MEMORY) return false;     \
    EXPECT(status == catchpack_RETURNED);                    \
  } while (0)

  TRY(made = catchpack_Tables_new(&sample_definition));
  EXPECT(made.kind == catchpack_TablesOrBadTables_ok);
  TRY(packed = catchpack_pack(&made.ok, report, INT64_MAX));
  EXPECT(packed.kind == catchpack_U8ListListOrRefusal_ok);
  TRY(read = unpack(&made.ok, packed.ok.data[0].data, packed.ok.data[0].size));
  EXPECT(read.kind == catchpack_RecordOrUnreadable_ok && read.ok.hauls.size == report->hauls.size);
  for (size_t i = 0; i < report->hauls.size; i++) EXPECT(is_same_haul(read.ok.hauls.data[i], report->hauls.data[i]));

  TRY(catchpack_drop_Record(&read.ok));
  TRY(catchpack_drop_U8ListList(&packed.ok));
  TRY(catchpack_drop_Tables(&made.ok));
  return true;
#undef TRY
}

static void test_out_of_memory(void) {
  uint64_t seed = 5;
  catchpack_Report report = random_report(&seed, &sample_definition, 99, 100);
  size_t limit = 1;
  for (; !fits_in_heap(&report, limit); limit += 256) EXPECT(limit < 1 << 20);
  EXPECT(limit > 1);
  free_report(&report);
}

static void test_other_versions(const catchpack_Tables *tables) {
  for (uint8_t version = 2; version < 128; version++) {
    uint8_t message[] = {version, 0x2d, 0xff, 0x47, 0xc4};
    catchpack_RecordOrUnreadable read = unpack(tables, message, sizeof message);
    EXPECT(read.kind == catchpack_RecordOrUnreadable_failed);
    EXPECT(read.failed.kind == catchpack_Unreadable_other_version && read.failed.other_version == version);
  }
}

static bool is_read(const catchpack_Tables *tables, const uint8_t *bytes, size_t size) {
  catchpack_RecordOrUnreadable read = unpack(tables, bytes, size);
  if (read.kind == catchpack_RecordOrUnreadable_failed) return false;
  catchpack_drop_Record(&read.ok);
  return true;
}

static void test_empty_message(const catchpack_Tables *tables) { EXPECT(!is_read(tables, NULL, 0)); }

static void test_huge_message(const catchpack_Tables *tables) {
  static uint8_t huge[1 << 20];
  memset(huge, 1, sizeof huge);
  EXPECT(!is_read(tables, huge, sizeof huge));
}

typedef struct {
  size_t tried, read;
} Tally;

typedef struct {
  Tally cuts, pads, flips, last_flips;
} Damage;

static void count(Tally *tally, bool was_read) {
  tally->tried++;
  tally->read += was_read;
}

static size_t read_in_1000(Tally tally) { return (2000 * tally.read + tally.tried) / (2 * tally.tried); }

static bool is_read_flipped(const catchpack_Tables *tables, catchpack_U8List message, size_t at, int bit) {
  message.data[at] ^= 1 << bit;
  bool was_read = is_read(tables, message.data, message.size);
  message.data[at] ^= 1 << bit;
  return was_read;
}

// Tries every way to cut a message short or to flip one bit. It also adds up to eight zero bytes at the end, as a
// link with packets of a fixed size would. Damage to the version's byte never gets through, so it isn't counted.
static void try_damage(const catchpack_Tables *tables, catchpack_U8List message, Damage *damage) {
  uint8_t *padded = calloc(message.size + 8, 1);
  EXPECT(padded);
  memcpy(padded, message.data, message.size);
  for (size_t zeros = 1; zeros <= 8; zeros++) count(&damage->pads, is_read(tables, padded, message.size + zeros));
  free(padded);

  EXPECT(!is_read(tables, message.data, 0));
  for (int bit = 0; bit < 8; bit++) EXPECT(!is_read_flipped(tables, message, 0, bit));

  for (size_t at = 1; at < message.size; at++) {
    count(&damage->cuts, is_read(tables, message.data, at));
    for (int bit = 0; bit < 8; bit++) {
      bool was_read = is_read_flipped(tables, message, at, bit);
      count(&damage->flips, was_read);
      if (at >= message.size - 2) count(&damage->last_flips, was_read);
    }
  }
}

// A kind of day. Its hauls have the gears in `choices`, and about `percent` in 100 of the species there.
typedef struct {
  const catchpack_Definition *choices;
  size_t percent, least_hauls, most_hauls;
  int64_t max_size;
} Fishing;

static Damage damage_days(const catchpack_Tables *tables, Fishing fishing) {
  uint64_t seed = 4;
  Damage damage = {0};
  for (int day = 0; day < 1000; day++) {
    size_t haul_count = fishing.least_hauls + below(&seed, fishing.most_hauls - fishing.least_hauls + 1);
    catchpack_Report report = random_report(&seed, fishing.choices, haul_count, fishing.percent);
    report.vessel = random_in(&seed, fishing.choices->vessels);
    report.day = random_in(&seed, fishing.choices->days);
    catchpack_U8ListListOrRefusal packed = catchpack_pack(tables, &report, fishing.max_size);
    EXPECT(packed.kind == catchpack_U8ListListOrRefusal_ok);
    for (size_t m = 0; m < packed.ok.size; m++) try_damage(tables, packed.ok.data[m], &damage);
    catchpack_drop_U8ListList(&packed.ok);
    free_report(&report);
  }
  return damage;
}

// There's no checksum, so some damage gets through, and more in shorter messages. These are the rows of
// README.md's table.
static void test_damage(const catchpack_Tables *tables) {
  int64_t trawl[] = {6};
  catchpack_Definition trawler = sample_definition;
  trawler.gears = (catchpack_IntList)LIST(trawl);
  trawler.species.size = 9;

  struct {
    Fishing fishing;
    size_t cuts, pads, flips, last_flips;
  } rows[] = {
      {{&trawler, 33, 4, 8, 340}, 3, 1, 54, 1000},
      {{&trawler, 33, 4, 8, 30}, 6, 4, 132, 1000},
      {{&trawler, 33, 1, 1, 30}, 5, 4, 233, 1000},
      {{&trawler, 33, 0, 0, 30}, 0, 13, 732, 1000},
      {{&sample_definition, 20, 1, 8, 340}, 3, 2, 60, 1000},
  };

  for (size_t i = 0; i < COUNT(rows); i++) {
    Damage damage = damage_days(tables, rows[i].fishing);
    size_t cuts = read_in_1000(damage.cuts), pads = read_in_1000(damage.pads);
    size_t flips = read_in_1000(damage.flips), last_flips = read_in_1000(damage.last_flips);
    printf("row %zu, read in 1000: %zu cuts, %zu pads, %zu flips, %zu in the last two bytes\n", i + 1, cuts, pads,
           flips, last_flips);
    EXPECT(cuts == rows[i].cuts && pads == rows[i].pads);
    EXPECT(flips == rows[i].flips && last_flips == rows[i].last_flips);
  }
}

// A thousand vessels each send the sample day on 100 days, in two messages that each arrive in 1 or 2 copies.
static void test_large_pile(const catchpack_Tables *tables, size_t copies) {
  const int64_t first_day = 20800;
  catchpack_Catch first[] = {{1, 4210}, {2, 960}, {21, 38}}, second[] = {{2, 1475}, {1, 3890}};
  catchpack_Catch last[] = {{1, 12040}, {2, 310}, {3, 2200}, {5, 7350}, {6, 95}, {8, 41}, {9, 160}};
  catchpack_Haul hauls[] = {{522, 6, LIST(first)}, {522, 6, LIST(second)}, {523, 6, {0}}, {573, 6, LIST(last)}};
  catchpack_Total totals[] = {{1, 20140}, {2, 2745}, {3, 2200}, {5, 7350}, {6, 95}, {8, 41}, {9, 160}, {21, 38}};

  static catchpack_U8ListList sent[100000];
  static catchpack_U8List pile[4 * COUNT(sent)];
  size_t size = 0;
  for (size_t i = 0; i < COUNT(sent); i++) {
    int64_t vessel = 1 + (int64_t)i / 100, day = first_day + (int64_t)i % 100;
    catchpack_Report report = {.vessel = vessel, .day = day, .hauls = LIST(hauls)};
    catchpack_U8ListListOrRefusal packed = catchpack_pack(tables, &report, 30);
    EXPECT(packed.kind == catchpack_U8ListListOrRefusal_ok && packed.ok.size == 2);
    sent[i] = packed.ok;
    for (size_t k = 0; k < 2 * copies; k++) {
      pile[size++] = (catchpack_U8List){.data = sent[i].data[k % 2].data, .size = sent[i].data[k % 2].size};
    }
  }

  uint64_t seed = 6;
  for (size_t i = size - 1; i > 0; i--) {
    size_t other = below(&seed, i + 1);
    catchpack_U8List message = pile[i];
    pile[i] = pile[other];
    pile[other] = message;
  }

  // This counts the processor's time, so that other work on the machine doesn't fail the test.
  clock_t start = clock();
  catchpack_Gathered gathered = catchpack_gather(tables, (catchpack_U8ListSlice){.data = pile, .size = size});
  double seconds = (double)(clock() - start) / CLOCKS_PER_SEC;
  printf("%zu messages were gathered in %.1f s\n", size, seconds);
  EXPECT(seconds < 10);

  EXPECT(gathered.unreadable.size == 0 && gathered.entries.size == COUNT(sent));
  for (size_t i = 0; i < COUNT(sent); i++) {
    catchpack_Entry entry = gathered.entries.data[i];
    EXPECT(entry.vessel == 1 + (int64_t)i / 100 && entry.day == first_day + (int64_t)i % 100 && entry.revision == 0);
    EXPECT(entry.status.kind == catchpack_Status_complete);
    catchpack_CompleteDay day = entry.status.complete;
    EXPECT(day.hauls.size == COUNT(hauls) && day.totals.size == COUNT(totals));
    EXPECT(!memcmp(day.totals.data, totals, sizeof totals));
    EXPECT(entry.traffic.messages == 2 && entry.traffic.bytes == 43 && entry.traffic.superseded == 0);
    catchpack_drop_U8ListList(&sent[i]);
  }
  catchpack_drop_Gathered(&gathered);
}

static void test_unreadable_in_pile(const catchpack_Tables *tables) {
  uint8_t no_hauls[] = {0x01, 0x6c, 0xe7, 0x72, 0x29}, other_version[] = {0x02, 0x2d}, damaged[] = {0x01};
  catchpack_U8List pile[] = {LIST(no_hauls), LIST(other_version), LIST(damaged)};
  catchpack_Gathered gathered = catchpack_gather(tables, (catchpack_U8ListSlice){.data = pile, .size = COUNT(pile)});
  EXPECT(gathered.entries.size == 1 && gathered.unreadable.size == 2);

  catchpack_BadMessage *bad = gathered.unreadable.data;
  EXPECT(bad[0].place == 1 && bad[0].reason.kind == catchpack_Unreadable_other_version);
  EXPECT(bad[0].reason.other_version == 2);
  EXPECT(bad[1].place == 2 && bad[1].reason.kind == catchpack_Unreadable_damaged);
  catchpack_drop_Gathered(&gathered);
}

// Returns the message that these hex digits spell, for the caller to free.
static catchpack_U8List from_hex(const char *hex) {
  catchpack_U8List message = {.data = malloc(strlen(hex) / 2), .size = strlen(hex) / 2};
  EXPECT(message.data);
  for (size_t i = 0; i < message.size; i++) EXPECT(sscanf(hex + 2 * i, "%2hhx", &message.data[i]) == 1);
  return message;
}

// README.md warns of this. The sample day is sent under version 1 of the tables, and corrected under version 2.
static void test_day_under_two_versions(void) {
  catchpack_U8List pile[] = {
      from_hex("013d43b06bb0cbd76ca4cc1d334861ab8295b5eeb4"),
      from_hex("012dff47c41568c75415953367075a620a778ad3ab9c"),
      from_hex("0200013d43b06bb0cbd76ca4cc1d623420b91189e1eeb4"),
      from_hex("0200012dff47c41568c75415953367075a620a778ad3ab9c"),
  };
  struct {
    uint64_t version, other_version, cod_kg;
    int64_t revision, bytes, first_unreadable;
  } offices[] = {
      {.version = 1, .revision = 0, .cod_kg = 20140, .bytes = 43, .first_unreadable = 2, .other_version = 2},
      {.version = 2, .revision = 1, .cod_kg = 20230, .bytes = 47, .first_unreadable = 0, .other_version = 1},
  };

  for (size_t i = 0; i < COUNT(offices); i++) {
    catchpack_Definition definition = sample_definition;
    definition.version = offices[i].version;
    catchpack_TablesOrBadTables made = catchpack_Tables_new(&definition);
    EXPECT(made.kind == catchpack_TablesOrBadTables_ok);
    catchpack_Gathered gathered =
        catchpack_gather(&made.ok, (catchpack_U8ListSlice){.data = pile, .size = COUNT(pile)});
    EXPECT(gathered.entries.size == 1 && gathered.unreadable.size == 2);

    catchpack_Entry entry = gathered.entries.data[0];
    EXPECT(entry.vessel == 1277 && entry.day == 20825 && entry.revision == offices[i].revision);
    EXPECT(entry.status.kind == catchpack_Status_complete);
    catchpack_Total cod = entry.status.complete.totals.data[0];
    EXPECT(cod.species == 1 && cod.kg == offices[i].cod_kg);
    EXPECT(entry.traffic.messages == 2 && entry.traffic.bytes == offices[i].bytes && entry.traffic.superseded == 0);

    for (size_t k = 0; k < gathered.unreadable.size; k++) {
      catchpack_BadMessage bad = gathered.unreadable.data[k];
      EXPECT(bad.place == offices[i].first_unreadable + (int64_t)k);
      EXPECT(bad.reason.kind == catchpack_Unreadable_other_version);
      EXPECT(bad.reason.other_version == offices[i].other_version);
    }
    catchpack_drop_Gathered(&gathered);
    catchpack_drop_Tables(&made.ok);
  }
  for (size_t i = 0; i < COUNT(pile); i++) free(pile[i].data);
}

int main(void) {
  catchpack_Tables tables = load_tables();
  test_threads_share_tables(&tables);
  test_fullest_day(&tables);
  test_large_tables();
  test_refused_weight(&tables);
  test_bad_tables();
  test_out_of_memory();
  test_other_versions(&tables);
  test_empty_message(&tables);
  test_huge_message(&tables);
  test_damage(&tables);
  test_large_pile(&tables, 1);
  test_large_pile(&tables, 2);
  test_unreadable_in_pile(&tables);
  test_day_under_two_versions();
  catchpack_drop_Tables(&tables);
}
