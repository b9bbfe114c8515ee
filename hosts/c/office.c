// The program ashore. It reads messages in hex, one on each line and in any order, and prints their
// hauls. A message that it can't read is reported, and doesn't stop the others.
#include <ctype.h>
#include <errno.h>
#include <inttypes.h>
#include <stdio.h>
#include <stdlib.h>
#include <string.h>

#include "tables.h"

// Replaces hex digits with the bytes that they spell. Returns false if they don't spell any.
static bool from_hex(char *line, size_t size) {
  if (size % 2) return false;
  for (size_t i = 0; i < size; i += 2) {
    char pair[] = {line[i], line[i + 1], 0};
    if (!isxdigit((unsigned char)pair[0]) || !isxdigit((unsigned char)pair[1])) return false;
    line[i / 2] = (char)strtol(pair, NULL, 16);
  }
  return true;
}

// Prints a haul and its place in the report, and ends the line.
static void print_haul(int64_t position, int64_t haul_count, catchpack_Haul haul) {
  printf("haul %" PRId64 " of %" PRId64 ": %" PRId64 " %" PRId64, position + 1, haul_count, haul.area, haul.gear);
  for (size_t k = 0; k < haul.catches.size; k++) {
    printf(" %" PRId64 ":%" PRId64, haul.catches.data[k].species, haul.catches.data[k].kg);
  }
  putchar('\n');
}

static void print_header(catchpack_Header header) {
  printf("vessel %" PRId64 ", day %" PRId64 ", ", header.vessel, header.day);
  if (header.revision > 0) printf("revision %" PRId64 ", ", header.revision);
}

static void print_record(const catchpack_Record *record) {
  catchpack_Header header = record->header;
  if (header.haul_count == 0) {
    print_header(header);
    puts("no hauls");
  }

  for (size_t i = 0; i < record->hauls.size; i++) {
    print_header(header);
    print_haul(header.first_haul + (int64_t)i, header.haul_count, record->hauls.data[i]);
  }
}

// Returns whether the line was a message that could be read.
static bool receive(const catchpack_Tables *tables, const char *where, char *line, size_t size) {
  if (!from_hex(line, size)) {
    fprintf(stderr, "%s: this isn't hex\n", where);
    return false;
  }

  catchpack_Bytes message = {.data = (const uint8_t *)line, .size = size / 2};
  catchpack_RecordOrUnreadable read = catchpack_unpack(tables, message);
  if (read.kind == catchpack_RecordOrUnreadable_failed) {
    complain(where, catchpack_Unreadable_describe(&read.failed));
    return false;
  }

  print_record(&read.ok);
  catchpack_drop_Record(&read.ok);
  return true;
}

int main(void) {
  catchpack_Tables tables = load_tables();
  int status = 0;
  char *line = NULL, where[48];
  size_t room = 0, line_number = 0;
  for (ssize_t size; (size = getline(&line, &room, stdin)) >= 0;) {
    snprintf(where, sizeof where, "office: line %zu", ++line_number);
    while (size > 0 && isspace((unsigned char)line[size - 1])) size--;
    if (size > 0 && !receive(&tables, where, line, (size_t)size)) status = 1;

    // The link won't deliver a message again, so its hauls go out before we take the next.
    if (fflush(stdout) || ferror(stdout)) {
      fprintf(stderr, "%s: can't write its hauls: %s\n", where, strerror(errno));
      exit(2);
    }
  }

  if (!feof(stdin)) {
    perror("office");
    status = 2;
  }

  free(line);
  catchpack_drop_Tables(&tables);
  return status;
}
