# Notes

## Rules that always hold
1. Every weight comes back exact to the kilogram, under its own species, haul, vessel, day and revision. One outside its range is refused, and never rounded, clamped or left out.
2. Each haul that's to be sent goes whole and in order into exactly one message, and no other haul goes. That's every haul of a first report or a correction, and just those asked for when hauls are sent again. The other rules hold alike for all three.
3. Any one message can be read, even if all the others are lost.
4. A message marked with another table version is never interpreted.
5. No message is longer than the link allows.
6. A haul names its species by a list or by a mask, whichever is shorter, and by the list if they tie.
7. A report that the tables allow is packed if each haul to be sent fits alone, and takes as few messages as any split that keeps them in order.
8. A record has exactly one spelling in bytes, which FORMAT.md gives, and it never changes, since boats at sea keep old builds.
9. Each message of a correction gives its revision, is at most 2 bytes longer than at revision 0, and is refused by the last build from before there were revisions.
10. A day is complete only when every haul of its highest revision seen has arrived. It then has each exactly once, and nothing from another revision.
11. A day's entry, with its traffic, depends only on which readable messages name that vessel and day. Their order and their repeats never change it.
12. The sample boat reports a day with no hauls only when it's told so.
13. Each message that the sample boat sends reaches a pile as one whole line, and neither sample program takes anything from a line whose end hasn't arrived. This is for a pile that ends at the end of a line, since the boat doesn't read or lock it.

## Other rules
The library:
- A weight range belongs to a species, and applies to one haul whatever the gear. If a range begins at 0, a catch of 0 kg is kept, and isn't the same as leaving the species out. So that species has a total, even if it's 0.
- One bad haul refuses the whole report, even if only other hauls are asked for. A refusal names the haul, and one for lack of room gives the size that's needed.
- A haul may have no catch. A day with no hauls takes one message.
- Each message takes as many neighbouring hauls as fit. A haul's catches come back in order of species code.
- The tables' bounds on vessels, days, weights and the hauls in a day are 32-bit numbers, and none is negative.
- A correction may have any number of hauls. Its 2 extra bytes count toward the size limit, so it may be split differently, or refused where the first report fitted.
- The positions for `pack_only` may come in any order. A repeated one counts once, and none gives no messages.
- Messages that disagree put a day in conflict even if hauls are missing too.
- `gather` lists an unreadable message each time that it's in the pile.
- The library counts positions and places from 0. Its descriptions and the sample programs count from 1.

Both sample programs:
- A line ends with LF or CR LF, and blank lines are skipped. A last line that isn't blank and has no newline is reported as cut short, whatever it holds.
- If its input fails, as when a connection is reset, each gives the system's reason and exits with 2. The line that was arriving gets no complaint of its own. The boat sends nothing, and the office books the lines that had ended, with or without `--days`.

The sample boat:
- It reads all of its input before it judges any line. Whatever its options, it then sends nothing and exits with 2 for the first of these faults that it has:
  - The last line is cut short: `boat: the last line is cut short`.
  - The input is empty or all blank: `boat: the input is empty; write none for a day with no hauls`.
  - `none` is beside another line that isn't blank: `boat: none must be the only line`.
  - A line can't be read. It gives the fault in the first such line.
- A number may have a sign and leading zeros, and has to fit in 64 bits with its sign.
- It exits with 1 if the library refuses the report, its revision or a haul's number, 0 included. It exits with 2 for an option that it can't read, such as a run that goes backward or an option that's given twice. An empty LIST sends nothing.

The sample office:
- It reads hex in either case, and ignores blanks after a message but not before it. A form feed or a vertical tab is blank to it, though not to the boat.
- It reports each line that's unreadable or cut short as it comes, by its number, goes on to the next, and then exits with 1. Missing hauls and conflicts don't change how it exits.
- Without `--days`, it prints each message's hauls before it takes the next.
- It exits with 2 if it can't write. Without `--days`, it names the line that it had reached.
- It takes `--days` and `--traffic` in either order. It exits with 2 for `--traffic` alone, an option that's given twice, or any other argument.
