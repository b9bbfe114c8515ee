# catchpack
This library packs a fishing boat's daily report into tiny satellite messages, and puts each boat's day together again ashore. It's for programs in C, on boats that pay by the byte. Each message can be read even if the others are lost, and every weight comes back exact to the kilogram.

The boat and the office share tables of species, areas, gear and weight ranges. Each field is a digit of one large number, so none is rounded up to whole bits. FORMAT.md gives the bytes. **Messages have no checksum, so read [Limits](#limits) before you use a real link.**

## Try it
Build the library, and the sample boat and office:

    stet release catchpack.stet --lib c -o dist/c
    cc -O2 -iquote dist/c hosts/c/boat.c hosts/c/tables.c dist/c/libcatchpack.a -pthread -o dist/boat
    cc -O2 -iquote dist/c hosts/c/office.c hosts/c/tables.c dist/c/libcatchpack.a -pthread -o dist/office

The boat reads one haul on each line, as `AREA GEAR SPECIES:KG ...`, or the one line `none` for a day with no hauls. This packs four hauls for vessel 1277 on day 20825, in messages of at most 30 bytes. The office can read the second message without the first:

    $ dist/boat 1277 20825 30 < hosts/c/day.txt
    013d43b06bb0cbd76ca4cc1d334861ab8295b5eeb4
    012dff47c41568c75415953367075a620a778ad3ab9c
    $ dist/boat 1277 20825 30 < hosts/c/day.txt | tail -n 1 > dist/pile
    $ dist/office < dist/pile
    vessel 1277, day 20825, haul 4 of 4: 573 6 1:12040 2:310 3:2200 5:7350 6:95 8:41 9:160

With `--days`, the office puts each boat's day together from a pile of messages, and says what's missing. The boat's `--only LIST` sends just those hauls again:

    $ dist/office --days < dist/pile
    vessel 1277, day 20825, revision 0: missing 1-3
      haul 4 of 4: 573 6 1:12040 2:310 3:2200 5:7350 6:95 8:41 9:160
    $ dist/boat 1277 20825 30 --only 1-3 < hosts/c/day.txt >> dist/pile
    $ dist/office --days < dist/pile | tail -n 1
      total: 1:20140 2:2745 3:2200 5:7350 6:95 8:41 9:160 21:38

A correction is the whole day again under a higher revision, from 1 to 99. The office's `--traffic` adds what the day took to send:

    $ sed s/1:3890/1:3980/ hosts/c/day.txt | dist/boat 1277 20825 30 --revision 1 >> dist/pile
    $ dist/office --days --traffic < dist/pile | tail -n 2
      total: 1:20230 2:2745 3:2200 5:7350 6:95 8:41 9:160 21:38
      traffic: messages 4, bytes 90, superseded 43

## What's proved
These hold for any tables, report and pile. **They're about what messages say, which may not be what the boat caught.**

- **Tables.** A definition is accepted exactly when no range or list is empty and no list has a code twice. The tables say just what it does, whatever the order of its lists.
- **Packing.** Each message fits the size limit, and can be unpacked alone. It gives the vessel, the day, the revision, the number of hauls and where its own hauls belong. Together the messages give each haul exactly once and in order, and only the order of its catches may change. Sending again does the same for just the hauls asked for.
- **Refusals.** A report is refused for an unknown code, a species twice in one haul, or a weight, vessel, day, revision or number of hauls that's out of range. Otherwise it's packed, unless a haul that's asked for isn't in it, or a haul to be sent or an empty day doesn't fit alone. Every refusal names a fault that's really there.
- **Size.** Each haul names its species by the shorter of a list and a mask. No split that keeps the hauls in order takes fewer messages, though one may take fewer bytes. A correction adds at most 2 bytes to a message.
- **Reading.** Every message that's written or read has just the bytes that src/format.stet states, and whatever is read is allowed by the tables. A message that's marked with another version, in up to 10 bytes, is refused with that version's number. Any other that's refused is called damaged.
- **Gathering.** Each entry and each unreadable message is just as [Whole days](#whole-days) says. The pile's order, its repeats and its unreadable messages never change an entry, and other days never change its traffic. Once all of a boat's latest report has arrived, the day is complete with just those hauls, provided that its other messages are from lower revisions.
- **No crashes.** The five calls below always end and never panic, given enough memory and valid C pointers and sizes.

The claims are on those calls and in proved.stet, and `stet prove` checks them. They rely on the claims of Stet's own big numbers, LEB128, maps, sets and sorting, and stop at the C interface.

## What's only tested
`stet test --scripts` checks these:
- src/format.stet is the format that boats already use. Its bytes are compared with a separate plain packer, with messages worked by hand and with the samples above.
- The C interface works, with threads that share tables and when memory runs out. The `_describe` functions have the right words for one example of each failure.
- The sample boat and office behave as this page and NOTES.md say, even with input that's cut or reset at any byte, or two boats that append to one pile. Shared pipes and network file systems aren't tested.
- The figures for damage below are right for first reports, and `gather` takes under 10 s for 200,000 messages, even if each arrives twice.

The other times, the memory and what older builds do with a correction were checked by hand. Which fault is named when there are several is neither proved nor promised.

## Call it from C
| Call | Gives | Free that with |
|-|-|-|
| `catchpack_Tables_new(&definition)` | checked tables, which threads may share | `catchpack_drop_Tables` |
| `catchpack_pack(&tables, &report, max_size)` | the messages | `catchpack_drop_U8ListList` |
| `catchpack_pack_only(&tables, &report, max_size, positions)` | messages with just the hauls at those positions, counted from 0 | `catchpack_drop_U8ListList` |
| `catchpack_unpack(&tables, message)` | a record: vessel, day, revision, hauls, and their place in the report | `catchpack_drop_Record` |
| `catchpack_gather(&tables, pile)` | an entry for each vessel and day, with its status and traffic, and the unreadable messages | `catchpack_drop_Gathered` |

`gather` can't fail. The others return either `ok` or `failed`, and a failure owns no memory. dist/c/catchpack.h has the types, and a `_describe` function for each kind of failure. Leave `capacity` 0 in your own lists.

This program uses the sample tables, and builds as the boat does. Put your office's own tables in hosts/c/tables.c.
```c
#include <stdio.h>
#include "tables.h"

int main(void) {
  catchpack_Tables tables = load_tables();
  catchpack_Catch catches[] = {{.species = 1, .kg = 4210}, {.species = 21, .kg = 38}};
  catchpack_Haul hauls[] = {{.area = 522, .gear = 6, .catches = LIST(catches)}};
  catchpack_Report report = {.vessel = 1277, .day = 20825, .hauls = LIST(hauls)};

  catchpack_U8ListListOrRefusal packed = catchpack_pack(&tables, &report, 340);
  if (packed.kind == catchpack_U8ListListOrRefusal_ok) {
    for (size_t i = 0; i < packed.ok.size; i++) printf("send %zu bytes\n", packed.ok.data[i].size);
    catchpack_drop_U8ListList(&packed.ok);
  } else {
    complain("refused", catchpack_Refusal_describe(&packed.failed));
  }
  catchpack_drop_Tables(&tables);
}
```

## Whole days
`gather` takes messages from any boats and days, in any order and with any repeats. It keeps nothing between calls, so pass it all of a day's messages each time. It lists each unreadable message with its place and its reason.

It gives one entry for each vessel and day that a readable message names, sorted by vessel and then day. An entry has the day's highest revision in the pile, and a status from only that revision's messages:

| Status | When | It has |
|-|-|-|
| `in_conflict` | two messages disagree about the number of hauls or about one haul | nothing, and a higher revision settles it |
| `complete` | otherwise, if every haul has arrived | each haul in order, and the total kilograms of each species listed, in order of code |
| `incomplete` | otherwise | the number of hauls, those that arrived, and the missing positions as runs that are ascending and as long as possible |

Whatever its status, an entry has the day's `traffic`. Its `messages` counts the day's different messages at any revision, even where their hauls overlap. Its `bytes` is the sum of their whole lengths, and `superseded` is how many of those bytes are in messages below the entry's revision.

## Limits
### The link
**The link has to deliver a message intact or not at all.** A message has almost no spare values, so a damaged one is often a good message that says something else, and more often if it's short. The last bytes decide the vessel and the day, and a flipped bit there nearly always gets through. End the second message above with `9d` for `9c`, and its haul is booked to vessel 1278. A damaged revision can outrank the true one, and a stray zero after the version may be read as a correction.

**If a link pads its packets, give `unpack` just the length that was sent.** Bytes after the end can't be told from the number. With two zero bytes added, vessel 1277's report of no hauls on day 20837 is read as a haul by vessel 2300.

The table shows how many in 1,000 damaged messages were read as something else. Each row is from 1,000 random days with the sample tables, with every cut and every flipped bit after the version, and 1 to 8 zero bytes added. All but the last row are days of trawling. Other tables and catches will give other figures.

| A day's hauls | `max_size` | Cut short | Zeros added | A bit flipped | A bit flipped in the last two bytes |
|-|-:|-:|-:|-:|-:|
| 4 to 8 | 340 | 3 | 1 | 54 | 1,000 |
| 4 to 8 | 30 | 6 | 4 | 132 | 1,000 |
| 1 | 30 | 5 | 4 | 233 | 1,000 |
| none | 30 | 0 | 13 | 732 | 1,000 |
| 1 to 8, of any gear and species | 340 | 3 | 2 | 60 | 1,000 |

### Tables and corrections
- **Give the tables a new version whenever they change.** Two sets of tables with one version misread each other's messages.
- **A day that's sent under two versions of the tables is gathered under each apart.** `gather` lists the other version's messages as unreadable, so each entry has only its own version's traffic. The office has to take the entry with the higher revision, or it would book the day twice.
- **A report that's changed without a new revision can't always be noticed.** Unless two messages that arrive disagree, the day can be complete with the old hauls, the new ones or a mix.
- **The office can't know of a correction whose messages were all lost or unreadable,** so the earlier revision then stands.
- **A conflict at revision 99 stays until the office leaves the wrong messages out of its pile,** since there's no higher revision.
- **Update the office before the boats.** The last build from before there were revisions refuses a correction as damaged. The earliest builds, which skip zeros after the version, read a few in 1,000 as hauls that nobody made.
- **A boat's bill can be higher than its traffic.** Lost messages aren't counted, and those with the same bytes count once, even if the boat really sent them again.

### Time and memory
- **Pass `unpack` nothing longer than your link carries,** since a message's time grows with the square of its size. The fullest day that the sample tables allow, 99 hauls of 18 species, packs or unpacks in under 10 ms.
- **A pile is gathered in memory.** 200,000 messages for 100,000 sample days take about 1.5 s and 250 MB, and much the same if each arrives twice. The sample office takes 2 to 4 s, since it also reads each line as it comes.
- **Running out of memory aborts the process,** unless the call is inside `catchpack_TRY(&heap, …)`. If such a call runs out, everything that was made with that heap is gone, tables included.
- **Free what a call in `catchpack_TRY` gives inside `catchpack_TRY` too, with the same heap,** since a bare `catchpack_drop_…` would crash.

### The sample programs
- **A file of hauls that's cut exactly at the end of a line can't be told from a shorter day,** and is sent as one. Both programs refuse a last line that isn't blank and has no newline.
- **Remove a line that's cut short from the end of a pile before anything is appended to it.** The next message would join it, and the two can be read as hauls that nobody made. So can the half line alone, if you give it a newline. A boat that says `can't write the messages`, as on a full disk, may have left such a line.
- **Boats can append to one pile at once only where the system keeps a write whole,** as Linux does for `>>` on a local file. A shared pipe does so only for messages of up to 2,047 bytes, and a network file system may not at all.
- **With `--days`, the office prints its entries when its input ends,** and none if it's stopped before that.
