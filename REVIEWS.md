# Reviews

## 2027-01-07, at a5f6526
**No bug was found in the program as it's committed.** One promise about old builds is too broad, and is the second point for the owner.

### What was tried
All of it went through C, on the build that README.md's `stet release` makes.
- A separate packer and gatherer, written from README.md, agreed with all five calls on 6,000 random sets of tables, and on 800 under the address and undefined-behaviour sanitizers. They had versions up to 2^64 - 1, ranges of one value and of 2^32, extreme codes and size limits, ties between list and mask, weights at and just past their bounds, and piles with losses, repeats, overlaps, conflicts and damage.
- Case 8 gathered in about 1 s, and the same backward or twice over. So did 400,000 different messages for one day. A day of a million hauls packed in 2 s and gathered in 2 s. Evenly spaced vessels, days and positions were no slower. The slowest pile was all 4,950 runs of the fullest day's hauls, at 5.5 s.
- `pack_only` and `gather` ran out of memory inside `catchpack_TRY` at some 2,000 limits, with no leak or crash.
- The sample programs got CR LF, capital hex, a byte order mark, zero bytes, odd numbers and lists, a pile cut at every byte, their own output, a folder as input and a full disk. Each was read rightly or reported.

### For the owner to decide
Each of these was seen, and can hurt a user. They use the sample tables and day, for vessel 1277 on day 20825, and TICKET.md's names for messages.

1. **Should hauls that are sent again in the same bytes count in the traffic?** The boat sends A and B at a limit of 30, and then `--only 1-3`, which is A again. All three arrive, and it has paid for 64 bytes. The office prints `messages 2, bytes 43`, and the same if the whole day is sent three times. The ticket counts "the pile's messages", and says that one that sends hauls again "counts like any other", which gives `messages 3, bytes 64`. But the ticket before it says that a repeat never changes a day, so this isn't called a bug. It's the open question in NOTES.md. It isn't a rare case: asking for a late message's hauls at the same limit gives that message's bytes again.
2. **Does any office still run the first build?** Rule 11 in NOTES.md says that a build from before there were revisions refuses every correction. That's true of the last such build (c56e614), which is all that the ticket asked. But builds before 98f928f skip zeros after the version. The first one (67fa46d) read 36 of 10,134 random revision 1 messages as first reports, where c56e614 read none. For example, `sed s/1:12040/1:824/ hosts/c/day.txt | dist/boat 1277 20825 30 --revision 1` ends with `0100012dff47c41568c7541595335ddc9b7139c28ad3ab9c`. That office prints it as hauls by vessel 8298 on day 21884, and exits with 0. Rule 11 should say which builds it means.
3. **What happens to a day when the tables change during it?** Take A and B, and the corrected day as revision 1 under version 2 of the tables. An office on version 1 reports two unreadable lines, and gives the day as complete with 20140 kg of species 1. Trying again with version 2, as NOTES.md suggests, gives it as complete with 20230 kg. The office has to pick the higher revision itself, or it books the day twice. Neither entry has the whole traffic (43 and 47 bytes), and neither has any superseded.

These were settled by earlier tickets, and still behave as README.md warns:
- **Damage and padding.** B with `9d` for `9c` is booked to vessel 1278. One flipped bit makes revision 1 into 65, and the day is then complete at 65 though a true revision 2 has arrived. A stray zero after the version got through in 117 of 40,484 messages: it turns `0114012a65698d9d0a` into a haul by vessel 6597 at revision 20.
- **A change with no new revision.** Haul 1 changed in one sending and haul 4 in another, with one message of each lost, gives a complete day that the boat never reported.
- **Changed tables with the same version.** Moving the range of days on by a year books A and B to day 21190.
- **A conflict at revision 99** stays while both messages are in the pile.

## 2027-01-07, at 0c73724
**No bug was found.** This review looked where the one above didn't. That one's points for the owner are all still open.

### What was tried
All of it went through C, on the build that README.md's `stet release` makes.
- **Who owns the memory.** Nine threads on 128 KB stacks ran 27,000 days through all five calls, with no heap, a NULL one or one each. Inputs were read-only, lay against unreadable pages, and were unmapped before the results were read. Empty lists were NULL, and the library's own results were passed back in. Every answer was right, and each heap ended empty. Shorter runs passed under valgrind, and with `-O0`, `-flto` and `-static`.
- **Old builds at sea.** On 1,500 random first reports, the boats and offices of 67fa46d, c56e614 and e241ed5 gave the same bytes, refusals and hauls as today's.
- **Recovering from losses.** 349 days, with up to four revisions each, went over a link that lost 4 messages in 10. The office's own `missing` lists drove `--only` until every day was complete, with the right hauls and totals. The messages and bytes in the traffic added up to the pile's different messages, and each round's entries matched the build from before traffic.
- **Large tables and messages.** With 100,000 species and a million areas, a day of 99 hauls packed in 0.2 s. Lists and masks came back right on either side of their boundary at 13,000 species. One message's time grows with its square, as README.md says: 149 KB took 9 s to gather. 10 MB of junk was refused in 1.4 s.
- **Large piles.** 200,000 messages took under 2 s with vessels equal to days, with 100 revisions of each day, with nearly all unreadable, and inside `catchpack_TRY`. Eight gathers in a row barely added memory. A year of 1,000 boats, at six hauls a day, took 8 s and 1.3 GB.
- **The sample programs** got closed input, input that failed in the middle of a line, and lines that end in just CR. Each was reported. README.md's commands print what it shows, and its C program runs.

### For the owner to decide
Both are in the sample boat, and not in the library. Nothing promises otherwise, so they aren't called bugs.

1. **Should the boat send a file of hauls that was cut short?** `head -c -2 hosts/c/day.txt | dist/boat 1277 20825 30` exits with 0, and the office books a complete day with 16 kg of species 9 in place of 160. The only sign is that the last line has no newline, which a file typed by hand may lack too. If the input is cut to nothing, as in `cat nofile | dist/boat 1277 20825 30 --revision 1`, the boat sends a correction with no hauls, and that replaces the whole day. README.md warns of neither.
2. **May several boats write to one pile at once?** Take 99 copies of day.txt's last line, which give 4,653 bytes of output at a limit of 30. With vessels 1277 and 1278 both running `>> pile` at once, 34 of 300 runs had lines torn and mixed. In one, the office reported two lines as not hex, and vessel 1277 as `missing 1,88`, so the loss showed and could be sent again. Days of 88 and 2,253 bytes never tore in 300 runs each.

Two slips in wording, which lose nothing:
- If the boat's input fails in the middle of a line, as when a socket is reset after `522 6 1:42`, it rightly sends nothing and exits with 2. But it says `can't read the hauls: Success`.
- NOTES.md says that a message for another version is refused as such even if its version is padded. That holds for a version of up to 10 bytes. With 11, as in `82808080808080808080002dff`, it's refused as damaged.
