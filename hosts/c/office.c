// The program ashore. It reads messages in hex, one on each line and in any order, and prints their
// hauls. With --days, it instead prints each boat's day when its input ends, and --traffic adds what
// each took to send. A message that it can't read is reported, and doesn't stop the others.
#include <ctype.h>
#include <errno.h>
#include <inttypes.h>
#include <stdio.h>
#include <stdlib.h>
#include <string.h>

#include "input.h"
#include "tables.h"

// Unlike the boat, the office also counts a form feed and a vertical tab as blank.
static const char blanks[] = " \t\r\n\f\v";

static void out_of_memory(void) {
  perror("office");
  exit(2);
}

// Replaces hex digits with the bytes that they spell. Returns false if they don't spell any.
static bool from_hex(char *line, size_t size) {
  if (size % 2) return false;
  for (size_t i = 0; i < size; i += 2) {
    char pair[] = {line[i], line[i + 1], 0};
    if (!isxdigit((unsigned char)pair[0]) || !isxdigit((unsigned char)pair[1])) return false;
    line[i / 2] = (char)strtol(pair, NULL, 16);
  }
  return true;
}

// Prints a haul and its place in the report, and ends the line.
static void print_haul(int64_t position, int64_t haul_count, catchpack_Haul haul) {
  printf("haul %" PRId64 " of %" PRId64 ": %" PRId64 " %" PRId64, position + 1, haul_count, haul.area, haul.gear);
  for (size_t k = 0; k < haul.catches.size; k++) {
    printf(" %" PRId64 ":%" PRId64, haul.catches.data[k].species, haul.catches.data[k].kg);
  }
  putchar('\n');
}

static void print_header(catchpack_Header header) {
  printf("vessel %" PRId64 ", day %" PRId64 ", ", header.vessel, header.day);
  if (header.revision > 0) printf("revision %" PRId64 ", ", header.revision);
}

static void print_record(const catchpack_Record *record) {
  catchpack_Header header = record->header;
  if (header.haul_count == 0) {
    print_header(header);
    puts("no hauls");
  }

  for (size_t i = 0; i < record->hauls.size; i++) {
    print_header(header);
    print_haul(header.first_haul + (int64_t)i, header.haul_count, record->hauls.data[i]);
  }
}

static void print_complete(catchpack_CompleteDay day) {
  puts("complete");
  for (size_t i = 0; i < day.hauls.size; i++) {
    printf("  ");
    print_haul((int64_t)i, (int64_t)day.hauls.size, day.hauls.data[i]);
  }

  printf("  total:");
  for (size_t i = 0; i < day.totals.size; i++) {
    printf(" %" PRId64 ":%" PRIu64, day.totals.data[i].species, day.totals.data[i].kg);
  }
  putchar('\n');
}

// The missing hauls are spelled as the boat's --only takes them.
static void print_incomplete(catchpack_IncompleteDay day) {
  for (size_t i = 0; i < day.missing.size; i++) {
    catchpack_Run run = day.missing.data[i];
    printf("%s%" PRId64, i ? "," : "missing ", run.first + 1);
    if (run.last > run.first) printf("-%" PRId64, run.last + 1);
  }
  putchar('\n');

  for (size_t i = 0; i < day.arrived.size; i++) {
    printf("  ");
    print_haul(day.arrived.data[i].position, day.haul_count, day.arrived.data[i].haul);
  }
}

static void print_entry(const catchpack_Entry *entry) {
  printf("vessel %" PRId64 ", day %" PRId64 ", revision %" PRId64 ": ", entry->vessel, entry->day, entry->revision);
  switch (entry->status.kind) {
    case catchpack_Status_complete: print_complete(entry->status.complete); break;
    case catchpack_Status_incomplete: print_incomplete(entry->status.incomplete); break;
    case catchpack_Status_in_conflict: puts("in conflict"); break;
  }
}

static void print_traffic(catchpack_Traffic traffic) {
  printf("  traffic: messages %" PRId64 ", bytes %" PRId64 ", superseded %" PRId64 "\n", traffic.messages,
         traffic.bytes, traffic.superseded);
}

// The messages that are kept for --days.
typedef struct {
  catchpack_U8List *messages;
  size_t size, room;
} Pile;

static void keep(Pile *pile, catchpack_Bytes message) {
  if (pile->size == pile->room) {
    pile->room = 2 * pile->room + 1;
    pile->messages = resized(pile->messages, pile->room, sizeof *pile->messages);
  }
  uint8_t *bytes = memcpy(resized(NULL, message.size, 1), message.data, message.size);
  pile->messages[pile->size++] = (catchpack_U8List){.data = bytes, .size = message.size};
}

// Prints the pile's entries, and frees it. Its messages have all been read once, so none is unreadable.
static void print_days(const catchpack_Tables *tables, Pile *pile, bool wants_traffic) {
  catchpack_Gathered gathered =
      catchpack_gather(tables, (catchpack_U8ListSlice){.data = pile->messages, .size = pile->size});
  for (size_t i = 0; i < gathered.entries.size; i++) {
    print_entry(&gathered.entries.data[i]);
    if (wants_traffic) print_traffic(gathered.entries.data[i].traffic);
  }
  if (fflush(stdout) || ferror(stdout)) {
    perror("office: can't write the days");
    exit(2);
  }

  catchpack_drop_Gathered(&gathered);
  for (size_t i = 0; i < pile->size; i++) free(pile->messages[i].data);
  free(pile->messages);
}

// A message's bytes, which stay in the line that spelled them, and what it says.
typedef struct {
  catchpack_Bytes bytes;
  catchpack_Record record;
} Message;

// Returns whether the line has a message that can be read, and says why if it hasn't. The caller frees the record.
static bool read_message(const catchpack_Tables *tables, Line line, Message *message) {
  // The start of a message can be a good message from another vessel, so only the newline shows that it's whole.
  if (line.is_cut_short) {
    fprintf(stderr, "office: line %zu: the line is cut short\n", line.number);
    return false;
  }

  if (!from_hex(line.text, line.size)) {
    fprintf(stderr, "office: line %zu: this isn't hex\n", line.number);
    return false;
  }

  catchpack_Bytes bytes = {.data = (const uint8_t *)line.text, .size = line.size / 2};
  catchpack_RecordOrUnreadable read = catchpack_unpack(tables, bytes);
  if (read.kind == catchpack_RecordOrUnreadable_failed) {
    char where[48];
    snprintf(where, sizeof where, "office: line %zu", line.number);
    complain(where, catchpack_Unreadable_describe(&read.failed));
    return false;
  }

  *message = (Message){.bytes = bytes, .record = read.ok};
  return true;
}

// The link won't deliver a message again, so its hauls go out before we take the next.
static void print_at_once(const catchpack_Record *record, size_t line_number) {
  print_record(record);
  if (fflush(stdout) || ferror(stdout)) {
    fprintf(stderr, "office: line %zu: can't write its hauls: %s\n", line_number, strerror(errno));
    exit(2);
  }
}

typedef struct {
  bool days, traffic;
} Options;

static void exit_with_usage(void) {
  fputs("office: usage: office [--days [--traffic]] < MESSAGES\n", stderr);
  exit(2);
}

static Options read_options(int argc, char **argv) {
  Options options = {0};
  for (int i = 1; i < argc; i++) {
    if (!strcmp(argv[i], "--days") && !options.days) {
      options.days = true;
    } else if (!strcmp(argv[i], "--traffic") && !options.traffic) {
      options.traffic = true;
    } else {
      exit_with_usage();
    }
  }
  if (options.traffic && !options.days) exit_with_usage();
  return options;
}

int main(int argc, char **argv) {
  Options options = read_options(argc, argv);
  catchpack_Tables tables = load_tables();
  Reader reader = {.blanks = blanks};
  Pile pile = {0};
  int status = 0;

  // Even with --days, each message is read as it comes, so that a bad one is reported while the link is open.
  for (Line line; next_line(&reader, &line);) {
    Message message;
    if (!read_message(&tables, line, &message)) {
      status = 1;
      continue;
    }

    if (options.days) {
      keep(&pile, message.bytes);
    } else {
      print_at_once(&message.record, line.number);
    }
    catchpack_drop_Record(&message.record);
  }

  if (reader.error) {
    fprintf(stderr, "office: %s\n", strerror(reader.error));
    status = 2;
  }

  if (options.days) print_days(&tables, &pile, options.traffic);
  free(reader.buffer);
  catchpack_drop_Tables(&tables);
  return status;
}
