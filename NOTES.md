# Notes

## Open questions
- **Should the boat check that a pile ends with a newline before it appends?** A full disk or a broken link can leave half a line there. The next message then joins it, and the office may read the two as one: `01026ca1b8f60fd9c14f` and the sample day's second message give hauls by vessel 6944. Rules 15 and 17 can't be kept there unless the boat reads and locks the pile, or lines get a mark of their own, and the ticket asks for neither. So README.md says to remove the half line first.

## Rules that always hold
1. Every weight comes back exact to the kilogram, under its own species, haul, vessel, day and revision.
2. A weight outside its range is refused. It's never rounded, clamped or left out.
3. Every haul is in exactly one message, and whole. When hauls are sent again, so is each one that was asked for, and no other is sent.
4. Any one message can be read, even if all the others are lost.
5. A message marked with another table version is never interpreted.
6. No message is longer than the link allows.
7. A haul names its species by a list or by a mask, whichever is shorter.
8. A report that the tables allow is packed if each of its hauls fits alone, and takes as few messages as any split that keeps them in order.
9. A record has exactly one spelling in bytes, and it never changes, since boats at sea keep old builds.
10. Corrections and hauls that are sent again keep all of those rules.
11. Each message of a correction gives its revision, is at most 2 bytes longer than at revision 0, and is refused by the last build from before there were revisions.
12. A day is complete only when every haul of its highest revision seen has arrived. It then has each exactly once, and nothing from another revision.
13. Neither the order of arrival nor a repeated message changes a day.
14. A day's traffic has nothing from another vessel, another day or an unreadable message.
15. Neither sample program takes anything from a line whose end hasn't arrived.
16. The sample boat reports a day with no hauls only when it's told so.
17. Each message that the sample boat sends reaches a pile as one whole line.

## Other rules
- One bad haul refuses the whole report, and nothing is sent. So does a haul that's too long for a message by itself.
- A weight range belongs to a species, and applies to one haul whatever the gear. If a range begins at 0, a catch of 0 kg is kept, and isn't the same as leaving the species out.
- A species that's listed twice in a haul is refused, and not added up.
- A haul may have no catch. A day with no hauls takes one message.
- Hauls keep their order, and each message takes as many as fit. A haul's catches come back in order of species code.
- The tables also set the range of vessels and days, and the most hauls in a day. Their bounds are 32-bit numbers, and none is negative.
- A revision is from 0 to 99, and any other is refused. A correction is the whole day again, with any number of hauls. Its 2 extra bytes count toward the size limit, so it may be split differently, or refused where the first report fitted.
- Hauls that are sent again go in the report's order, and neighbours share a message as far as they fit. Positions may come in any order, a repeated one counts once, and none gives no messages. One that the report lacks is refused. The whole report is checked first, but only the hauls asked for have to fit.
- Gathering gives one entry for each vessel and day, sorted by vessel and then day. Its status, hauls and totals are from just the messages of its highest revision. So a conflict in a lower revision doesn't matter.
- A day is in conflict if two of those messages disagree about the number of hauls, or about one haul, even if hauls are missing too. At revision 99, that stays until the office leaves the wrong messages out of its pile.
- A complete day's totals have each species that a haul lists, even at 0 kg, in order of code.
- Every entry has the day's traffic, whatever its status: the number of its messages at any revision, the sum of their whole lengths, and how many of those bytes are in messages below the entry's revision. Messages that differ each count in full, even where their hauls overlap.
- An unreadable message is listed with its place in the pile and its reason, each time that it's there, and affects no day. Nothing is kept between calls.
- A message for another version is refused with that version's number, so an office that keeps older tables can try again with the right ones.
- A message for another version is refused as such even if its version is padded, up to 10 bytes. A version that's padded past that is damaged.
- Damage and padding are the link's job, and giving changed tables a new version is the office's.
- The library counts positions and places from 0. Its descriptions and the sample programs count from 1.
- The sample boat reads all of its input before it judges any line, and names one fault: a last line that's cut short, or else a `none` that isn't alone, or else the first line that it can't read.
- The sample boat exits with 1 if the library refuses a revision or a haul's number, 0 included. It exits with 2 for an option that it can't read, such as a run that goes backward or an option that's given twice. An empty LIST sends nothing.
- Without `--days`, the sample office prints each message's hauls before it takes the next. If it can't write them, it names the line and exits with 2.
- With `--days`, it still reports each unreadable line as it comes. It exits with 2 if it can't write the entries. Missing hauls and conflicts don't change how it exits.
- If the sample office's input fails, the line that was arriving gets no complaint of its own. With `--days`, it still prints the entries for the whole lines before that.
- With `--days` and `--traffic`, in either order, it ends each entry with a line for its traffic.
- The sample office exits with 2 for `--traffic` without `--days`, an option that's given twice, or any other argument.
