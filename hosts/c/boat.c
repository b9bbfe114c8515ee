// The program aboard. It reads a day's hauls, one on each line as `AREA GEAR SPECIES:KG ...`, or the line
// `none` if there weren't any. It prints each message in hex, where a real one would hand it to the modem.
#include <errno.h>
#include <stdio.h>
#include <stdlib.h>
#include <string.h>
#include <unistd.h>

#include "input.h"
#include "tables.h"

// Unlike the office, the boat doesn't count a form feed or a vertical tab as blank.
static const char blanks[] = " \t\r\n";

static const char usage[] = "usage: boat VESSEL DAY MAX_BYTES [--revision N] [--only LIST] < HAULS";

static void give_up(const char *why, const char *word) {
  fprintf(stderr, "boat: %s%s\n", why, word);
  exit(2);
}

static void out_of_memory(void) { give_up("out of memory", ""); }

static int64_t parse_number(const char *word) {
  if (!word) give_up("a haul needs an area and a gear", "");
  char *end;
  errno = 0;
  long long number = strtoll(word, &end, 10);
  if (errno || end == word || *end) give_up("can't read this as a whole number: ", word);
  return number;
}

static catchpack_Haul parse_haul(char *line) {
  catchpack_Haul haul = {0};
  haul.area = parse_number(strtok(line, blanks));
  haul.gear = parse_number(strtok(NULL, blanks));

  catchpack_CatchList *catches = &haul.catches;
  for (char *word; (word = strtok(NULL, blanks));) {
    char *colon = strchr(word, ':');
    if (!colon) give_up("can't read this as SPECIES:KG: ", word);
    *colon = 0;
    catches->data = resized(catches->data, catches->size + 1, sizeof *catches->data);
    catches->data[catches->size++] =
        (catchpack_Catch){.species = parse_number(word), .kg = parse_number(colon + 1)};
  }
  return haul;
}

typedef struct {
  Line *data;
  size_t size;
} Lines;

// Returns the lines that aren't blank, once the whole input has arrived. A line with no newline may have
// lost any part of its end, such as a weight's last digit, so it's refused.
static Lines read_lines(void) {
  Lines lines = {0};
  Reader reader = {.blanks = blanks};
  for (Line line; next_line(&reader, &line);) {
    if (line.is_cut_short) give_up("the last line is cut short", "");
    line.text = memcpy(resized(NULL, line.size + 1, 1), line.text, line.size + 1);
    lines.data = resized(lines.data, lines.size + 1, sizeof *lines.data);
    lines.data[lines.size++] = line;
  }
  if (reader.error) give_up("can't read the hauls: ", strerror(reader.error));
  free(reader.buffer);
  return lines;
}

static bool says_none(Line line) {
  size_t start = strspn(line.text, blanks);
  return line.size - start == 4 && !strcmp(line.text + start, "none");
}

// A day with no hauls has to be stated, or a file that's missing would wipe out the day's catch.
static catchpack_HaulList parse_day(Lines lines) {
  catchpack_HaulList hauls = {0};
  if (lines.size == 0) give_up("the input is empty; write none for a day with no hauls", "");
  if (lines.size == 1 && says_none(lines.data[0])) return hauls;
  for (size_t i = 0; i < lines.size; i++) {
    if (says_none(lines.data[i])) give_up("none must be the only line", "");
  }

  for (size_t i = 0; i < lines.size; i++) {
    Line line = lines.data[i];
    if (strlen(line.text) != line.size) give_up("a line has a zero byte", "");
    hauls.data = resized(hauls.data, hauls.size + 1, sizeof *hauls.data);
    hauls.data[hauls.size++] = parse_haul(line.text);
  }
  return hauls;
}

static catchpack_HaulList read_hauls(void) {
  Lines lines = read_lines();
  catchpack_HaulList hauls = parse_day(lines);
  for (size_t i = 0; i < lines.size; i++) free(lines.data[i].text);
  free(lines.data);
  return hauls;
}

// Turns a list such as `1,3-4` into positions, which count from 0. A run stops at the first haul that
// the report lacks, which is enough for the library to refuse it.
static catchpack_IntList parse_positions(char *list, size_t haul_count) {
  catchpack_IntList positions = {0};
  if (!*list) return positions;
  for (char *run; (run = strsep(&list, ","));) {
    int64_t first = parse_number(strsep(&run, "-"));
    int64_t last = run ? parse_number(run) : first;
    if (last < first) give_up("this run goes backward, to ", run);
    for (int64_t haul = first; haul <= last; haul++) {
      positions.data = resized(positions.data, positions.size + 1, sizeof *positions.data);
      positions.data[positions.size++] = haul - 1;
      if (haul > (int64_t)haul_count) break;
    }
  }
  return positions;
}

static catchpack_U8ListListOrRefusal pack_listed(const catchpack_Tables *tables, const catchpack_Report *report,
                                                 int64_t max_size, char *list) {
  catchpack_IntList positions = parse_positions(list, report->hauls.size);
  catchpack_IntSlice asked = {.data = positions.data, .size = positions.size};
  catchpack_U8ListListOrRefusal packed = catchpack_pack_only(tables, report, max_size, asked);
  free(positions.data);
  return packed;
}

// The line goes out in one write, so that another boat that appends to the same pile can't get inside it.
// stdio would split it wherever its buffer filled.
static void send_message(catchpack_U8List message) {
  size_t size = 2 * message.size + 1;
  char *line = resized(NULL, size, 1);
  for (size_t i = 0; i < message.size; i++) snprintf(line + 2 * i, 3, "%02x", message.data[i]);
  line[size - 1] = '\n';

  for (size_t sent = 0; sent < size;) {
    ssize_t count = write(STDOUT_FILENO, line + sent, size - sent);
    if (count <= 0) give_up("can't write the messages", "");
    sent += count;
  }
  free(line);
}

// What follows each option's name, or NULL if it wasn't given.
typedef struct {
  char *revision, *only;
} Options;

static Options read_options(int argc, char **argv) {
  if (argc < 4 || argc % 2) give_up(usage, "");
  Options options = {0};
  for (int i = 4; i < argc; i += 2) {
    if (!strcmp(argv[i], "--revision") && !options.revision) {
      options.revision = argv[i + 1];
    } else if (!strcmp(argv[i], "--only") && !options.only) {
      options.only = argv[i + 1];
    } else {
      give_up(usage, "");
    }
  }
  return options;
}

int main(int argc, char **argv) {
  Options options = read_options(argc, argv);
  catchpack_Report report = {.vessel = parse_number(argv[1]), .day = parse_number(argv[2])};
  int64_t max_size = parse_number(argv[3]);
  if (options.revision) report.revision = parse_number(options.revision);
  report.hauls = read_hauls();

  catchpack_Tables tables = load_tables();
  catchpack_U8ListListOrRefusal packed = options.only ? pack_listed(&tables, &report, max_size, options.only)
                                                      : catchpack_pack(&tables, &report, max_size);
  bool is_packed = packed.kind == catchpack_U8ListListOrRefusal_ok;
  if (is_packed) {
    for (size_t i = 0; i < packed.ok.size; i++) send_message(packed.ok.data[i]);
    catchpack_drop_U8ListList(&packed.ok);
  } else {
    complain("boat", catchpack_Refusal_describe(&packed.failed));
  }

  catchpack_drop_Tables(&tables);
  for (size_t i = 0; i < report.hauls.size; i++) free(report.hauls.data[i].catches.data);
  free(report.hauls.data);
  return is_packed ? 0 : 1;
}
