# catchpack
Packs a fishing boat's daily report into tiny satellite messages, each of which can be read if the others are lost, and puts each boat's day together again ashore. It's a library for programs in C. The boat and the office share tables of species, areas, gear and weight ranges, and each field is a digit of one large number, so none is rounded up to whole bits. The four hauls below take 38 bytes as one message.

## Try it
Build the library, and the two small callers in hosts/c:

    stet release catchpack.stet --lib c -o dist/c
    cc -O2 -iquote dist/c hosts/c/boat.c hosts/c/tables.c dist/c/libcatchpack.a -pthread -o dist/boat
    cc -O2 -iquote dist/c hosts/c/office.c hosts/c/tables.c dist/c/libcatchpack.a -pthread -o dist/office

Each line of hosts/c/day.txt is a haul, as `AREA GEAR SPECIES:KG ...`. This packs them for vessel 1277 on day 20825, in messages of at most 30 bytes, and then loses the first message:

    $ dist/boat 1277 20825 30 < hosts/c/day.txt
    013d43b06bb0cbd76ca4cc1d334861ab8295b5eeb4
    012dff47c41568c75415953367075a620a778ad3ab9c
    $ dist/boat 1277 20825 30 < hosts/c/day.txt | tail -n 1 | dist/office
    vessel 1277, day 20825, haul 4 of 4: 573 6 1:12040 2:310 3:2200 5:7350 6:95 8:41 9:160

With `--days`, the office prints an entry for each vessel and day when its input ends, and nothing if it's stopped before that. The boat's `--only LIST` sends again just what's missing, and `--revision N` sends a correction:

    $ dist/boat 1277 20825 30 < hosts/c/day.txt | tail -n 1 > dist/pile
    $ dist/office --days < dist/pile
    vessel 1277, day 20825, revision 0: missing 1-3
      haul 4 of 4: 573 6 1:12040 2:310 3:2200 5:7350 6:95 8:41 9:160
    $ dist/boat 1277 20825 30 --only 1-3 < hosts/c/day.txt >> dist/pile
    $ dist/office --days < dist/pile | tail -n 1
      total: 1:20140 2:2745 3:2200 5:7350 6:95 8:41 9:160 21:38
    $ sed s/1:3890/1:3980/ hosts/c/day.txt | dist/boat 1277 20825 30 --revision 1 >> dist/pile
    $ dist/office --days < dist/pile | tail -n 1
      total: 1:20230 2:2745 3:2200 5:7350 6:95 8:41 9:160 21:38

With `--traffic` as well, each entry ends with what the day took to send:

    $ dist/office --days --traffic < dist/pile | tail -n 1
      traffic: messages 4, bytes 90, superseded 43

## The sample programs' lines
A line ends with LF or CR LF, and blank lines are skipped.

A day with no hauls has to be stated, as one line with just the word `none`:

    $ echo none | dist/boat 1277 20825 30
    016ce74fb4

The boat sends nothing for any of these, whatever its options, and exits with 2:

| Its input | It says |
|-|-|
| has a last line that isn't blank and has no newline | `boat: the last line is cut short` |
| is empty or all blank | `boat: the input is empty; write none for a day with no hauls` |
| has `none` beside another line that isn't blank | `boat: none must be the only line` |

**A file of hauls that's cut exactly at the end of a line can't be told from a shorter day,** and is sent as one.

The office doesn't read a last line that isn't blank and has no newline. It reports `office: line N: the line is cut short`, and exits with 1, as for any other unreadable line.

If either program's input fails, as when a connection is reset, it gives the system's reason and exits with 2. The boat sends nothing, and the office books just the lines that had ended.

The boat writes each message's line in one piece, so several boats can append to one pile at once with `>>`. That relies on the system to keep a write whole, as Linux does for a local file. A pipe that boats share only does so for messages of up to 2,047 bytes, and a network file system may not at all.

**Remove a line that's cut short from the end of a pile before anything is appended to it.** The next message would join it, and the two can be read as hauls that nobody made. So can the half line alone, if you give it a newline. A boat that says `can't write the messages`, as on a full disk, may have left such a line.

## Call it from C
| Call | Gives | Free that with |
|-|-|-|
| `catchpack_Tables_new(&definition)` | checked tables, which threads may share | `catchpack_drop_Tables` |
| `catchpack_pack(&tables, &report, max_size)` | the messages | `catchpack_drop_U8ListList` |
| `catchpack_pack_only(&tables, &report, max_size, positions)` | messages with just the hauls at those positions, counted from 0 | `catchpack_drop_U8ListList` |
| `catchpack_unpack(&tables, message)` | a record: vessel, day, revision, hauls, and their place in the report | `catchpack_drop_Record` |
| `catchpack_gather(&tables, pile)` | an entry for each vessel and day, with its status and traffic, and the unreadable messages | `catchpack_drop_Gathered` |

`gather` can't fail. The others return either `ok` or `failed`, and a failure owns no memory. dist/c/catchpack.h has the types, and a `_describe` function for each kind of failure. Leave `capacity` 0 in your own lists.

Running out of memory aborts the process, unless the call is inside `catchpack_TRY(&heap, …)`. **Free what such a call gives inside `catchpack_TRY` too, with the same heap,** since a bare `catchpack_drop_…` would crash. If a call does run out, everything that was made with that heap is gone, tables included.

This program uses the sample tables, and builds as the two above do. Put your office's own in hosts/c/tables.c, and **give them a new version whenever they change.** Two sets of tables with one version misread each other's messages.
```c
#include <stdio.h>
#include "tables.h"

int main(void) {
  catchpack_Tables tables = load_tables();
  catchpack_Catch catches[] = {{.species = 1, .kg = 4210}, {.species = 21, .kg = 38}};
  catchpack_Haul hauls[] = {{.area = 522, .gear = 6, .catches = LIST(catches)}};
  catchpack_Report report = {.vessel = 1277, .day = 20825, .hauls = LIST(hauls)};

  catchpack_U8ListListOrRefusal packed = catchpack_pack(&tables, &report, 340);
  if (packed.kind == catchpack_U8ListListOrRefusal_ok) {
    for (size_t i = 0; i < packed.ok.size; i++) printf("send %zu bytes\n", packed.ok.data[i].size);
    catchpack_drop_U8ListList(&packed.ok);
  } else {
    complain("refused", catchpack_Refusal_describe(&packed.failed));
  }
  catchpack_drop_Tables(&tables);
}
```

The fullest day that the sample tables allow, 99 hauls of 18 species, packs or unpacks in under 10 ms. A message's time grows with the square of its size, so pass `unpack` nothing longer than your link carries.

## Corrections and whole days
A report's `revision` is 0 at first. A correction is the whole day again under a higher one, up to 99, and each of its messages takes 2 more bytes. **Update the office before the boats.** The last build from before there were revisions refuses a correction as damaged. The very first build (any before commit 98f928f) reads a few in 1,000 as hauls that nobody made.

`gather` takes messages from any boats and days, in any order and with any repeats. It keeps nothing between calls, so pass it all of a day's messages each time. Each entry has the day's highest revision in the pile, and one of these statuses, from only that revision's messages:

| Status | It has |
|-|-|
| `complete` | every haul in order, and the total kilograms of each species listed |
| `incomplete` | the number of hauls, those that arrived with their positions, and the missing positions as runs |
| `in_conflict` | nothing, since two messages disagree about the number of hauls or about one haul. A higher revision settles it |

**A conflict at revision 99 stays until the office leaves the wrong messages out of its pile,** since there's no higher revision to settle it.

**A report that's changed without a new revision can't always be noticed.** It's a conflict only if two messages that arrive disagree. Otherwise the day can be complete with the old hauls, the new ones or a mix. Nor can the office know of a correction whose messages were all lost or unreadable, so the earlier revision then stands.

**A day that's sent under two versions of the tables is gathered under each apart,** since `gather` takes one set of tables, and lists the other version's messages as unreadable. The office takes the entry with the higher revision, or it would book the day twice. Each entry has only its own version's traffic.

100,000 sample days in 200,000 messages gather in about 1.5 s, with about 250 MB, and it's much the same if each message arrives twice. The sample office takes 2 to 4 s, since it also reads each line as it comes, to report a bad one at once.

## Traffic
Whatever its status, an entry's `traffic` has three figures:

| Figure | It's |
|-|-|
| `messages` | how many different messages the pile has for that vessel and day, at any revision |
| `bytes` | the sum of their whole lengths, version included |
| `superseded` | how many of those bytes are in messages below the entry's revision |

A message that sends hauls again counts in full, even where its hauls overlap another's. An unreadable one counts toward no day.

**Messages with the same bytes count once,** since a repeat never changes a day. That goes for a link that delivers one twice, and for a boat that sends the very same message again, which look alike in a pile. So a boat's bill can be higher than its traffic, as it is when messages are lost.

## A message
It's the tables' version in LEB128, which is one byte up to 127, and then a number, highest byte first. Between the two, a correction has a zero byte and then a byte for its revision, from 1 to 99. These are the number's digits, from the lowest. A code's digit is its position among its table's sorted codes, and a ranged value's is its distance from the range's minimum.

| Digit | Radix |
|-|-|
| vessel, then day | the size of its range |
| how many hauls the report has | `max_hauls` + 1 |
| the position of this message's first haul | that count, or 1 if it's 0 |
| *for each haul, from the last to the first:* | |
| area, then gear | the size of its table |
| form: the size of a list, or L + 1 for a mask | L + 2 |
| a list, with a digit for each species caught | S |
| or a mask, with a digit for each species in the table | 2 |
| a weight for each species caught | the size of that species' range |
| *and on top,* a 1 that marks the end | |

S is the number of species in the table, and L is the longest list, up to S, for which S^L ≤ 2^S. Species and weights go in order of code.

`unpack` reads a record only in this one spelling. It refuses a padded version, zeros in front of the number other than a correction's one, and a mask where a list is due, as damaged. So one stray zero after the version may be read as a correction. **Bytes after the end can't be told from the number,** so if a link pads its packets, give `unpack` just the length that was sent.

## Damaged messages
**There's no checksum, so the link has to deliver a message intact or not at all.** A message has almost no spare values, so a damaged one is often a good message that says something else. The shorter it is, the likelier that is. A damaged revision can also outrank the true one. The last bytes decide the vessel and the day, and a flipped bit there nearly always gets through: end the second message above with `9d` for `9c`, and its haul is booked to vessel 1278. Add two zero bytes to vessel 1277's report of no hauls on day 20837, and it's read as a haul by vessel 2300.

This is how many in 1,000 damaged messages were read as something else. For each row, hosts/c/tests.c packs 1,000 random days of trawling with the sample tables, and tries every cut and every flip of one bit after the version, and 1 to 8 zero bytes at the end. Other tables and catches will give other figures.

| A day's hauls | `max_size` | Cut short | Zeros added | A bit flipped | A bit flipped in the last two bytes |
|-|-:|-:|-:|-:|-:|
| 4 to 8 | 340 | 3 | 1 | 54 | 1,000 |
| 4 to 8 | 30 | 6 | 4 | 132 | 1,000 |
| 1 | 30 | 5 | 4 | 233 | 1,000 |
| none | 30 | 0 | 13 | 732 | 1,000 |
| 1 to 8, of any gear and species | 340 | 3 | 2 | 60 | 1,000 |

## What's proved
These hold for any tables, any report and any pile. **They're about what messages say, which may not be what the boat caught.** Nothing proves that a message arrived intact, that the boat and the office have the same tables for one version, or that a changed report got a new revision.

Tables:
- `Tables_new` accepts a definition exactly when none of its ranges or lists is empty, and no list has a code twice. A refusal names a fault that's really there.
- The tables say just what the definition does, whatever the order of its lists.

Packing:
- Each message can be unpacked alone. It gives the vessel, the day, the revision, the day's number of hauls, and where its own hauls belong.
- Together, a report's messages give each haul exactly once, with the same area, gear, species and weights. Only the order of a haul's catches may change.
- A report is refused if it has an unknown code or a species twice in one haul, or if a weight, the vessel, the day, the revision or the number of hauls is out of range. The refusal names a fault that's really there, and the haul if it's in one.
- Any other report is packed, unless one haul alone, or a day with no hauls, needs more than `max_size` bytes. That refusal gives the size that's needed, and no other split between hauls would have fitted.
- No message is longer than `max_size`, and each takes as many hauls as fit. No split that keeps the hauls in order takes fewer messages, though one may take fewer bytes.
- A correction's message is at most 2 bytes longer than a first report's with the same hauls, and has a zero straight after its version.

Sending again:
- `pack_only` checks the whole report against the tables, as `pack` does. Beyond that, it refuses only a position that the report lacks, or a haul that was asked for and doesn't fit alone.
- Its messages have just the hauls asked for, each once and in order. Each message can be unpacked alone, and is no longer than `max_size`.
- Neighbouring hauls share a message as far as they fit, and no other way to send just those hauls takes fewer messages.

Messages:
- Every message that's written or read has just the bytes that "A message" describes, as src/format.stet states them. So no two different messages are read as the same record.
- Each haul names its species by the shorter of the list and the mask, or by the list if they tie.
- A message that's marked with another version, in up to 10 bytes, is refused with that version's number, whatever else it holds. Any other message that's refused is called damaged.
- Whatever `unpack` returns, from any bytes, is allowed by the tables.

Gathering:
- There's one entry for each vessel and day that a readable message names, sorted by vessel and then day. It has the highest revision among those messages. Its status, hauls and totals come from that revision alone.
- A day is in conflict exactly when two of that revision's messages disagree about the number of hauls or about one haul. Otherwise it's complete if every haul has arrived, and incomplete if not.
- A complete day has each haul once and in order. It has an exact total for just the species that its hauls list, in order of code.
- An incomplete day has just the hauls that arrived, in order. It lists all the other positions as missing, in ascending runs that are as long as possible.
- Once every haul of a boat's latest report has arrived, the day is complete with just those hauls, provided that the day's other messages are from lower revisions.
- The three traffic figures are exact for the day's readable messages, where copies with the same bytes count as one. Other vessels and days never change them.
- Each unreadable message is listed with its place and its true reason, and no other is listed.
- No entry, even in its traffic, is changed by an unreadable message, a repeat or the order of the pile.

`Tables_new`, `pack`, `pack_only`, `unpack` and `gather` always end and never panic, given enough memory and valid C pointers and sizes.

The claims are on those functions, and in proved.stet. The proofs rely on the claims of Stet's own big numbers, LEB128, maps, sets and sorting, and stop at the C interface.

## What's only tested
- That src/format.stet is the format that boats already use. The bytes are compared with a separate plain packer on random tables, with messages worked by hand, and with the two messages above.
- The words of the `_describe` functions, on one example of each kind of failure.
- How much damage gets through. The figures are for first reports.
- That `gather` takes under 10 s for 200,000 messages, or for 400,000 when each arrives twice.
- The C interface, threads that share tables, running out of memory, and the two callers, which test/hosts.sh builds and runs.
- All of "The sample programs' lines". Each program gets a sample input that's cut at every byte, and reset at every byte. The boat gets every mix of up to three blank, `none`, haul and junk lines, and two boats append to one pile 300 times. Shared pipes and network file systems aren't tested.

Which fault is named when there are several is neither proved nor promised. The other times and the memory were measured by hand. What older builds do with a correction was tried by hand, and no test here runs them. The last one from before revisions was proved to refuse a zero after the version, but the very first wasn't: see Corrections and whole days.
