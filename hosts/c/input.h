// How the boat and the office read their input, and make room to keep it.
#ifndef INPUT_H
#define INPUT_H

#include <errno.h>
#include <stdbool.h>
#include <stdio.h>
#include <stdlib.h>
#include <string.h>

// The program that includes this file defines this, to say so in its own words and exit.
static void out_of_memory(void);

// Returns the block with room for `count` items. It may have moved, and may be NULL at first.
static inline void *resized(void *block, size_t count, size_t item_size) {
  block = realloc(block, count * item_size);
  if (!block) out_of_memory();
  return block;
}

// Reads standard input a line at a time. Set `blanks`, leave the rest 0, and free `buffer` at the end.
typedef struct {
  const char *blanks;  // The characters that count as blank, which include the newline.
  int error;           // The system's reason if the input failed, and otherwise 0.
  size_t line_count;
  char *buffer;
  size_t room;
} Reader;

// A line that isn't blank, without the blanks at its end. A zero byte follows its text, and may be in it too.
typedef struct {
  char *text;
  size_t size;
  size_t number;      // This counts from 1, and includes blank lines.
  bool is_cut_short;  // Its newline never came, so any part of its end may be lost.
} Line;

static inline bool is_blank(const Reader *reader, char c) { return c && strchr(reader->blanks, c); }

// Gives the next line that isn't blank, whose text lasts until the next call. Returns false once the input
// has ended or failed.
static inline bool next_line(Reader *reader, Line *line) {
  // When a read fails, getline still returns the line so far, and errno has the reason only until the next call.
  for (ssize_t size; (size = getline(&reader->buffer, &reader->room, stdin)) >= 0 && !ferror(stdin);) {
    char *text = reader->buffer;
    bool is_cut_short = text[size - 1] != '\n';
    reader->line_count++;
    while (size > 0 && is_blank(reader, text[size - 1])) size--;
    if (size == 0) continue;

    text[size] = 0;
    *line = (Line){.text = text, .size = (size_t)size, .number = reader->line_count, .is_cut_short = is_cut_short};
    return true;
  }

  if (!feof(stdin)) reader->error = errno;
  return false;
}

#endif
