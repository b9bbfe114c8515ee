# Reviews

## 2027-01-07, at a5f6526
**No bug was found in the program as it's committed.** One promise about old builds is too broad, and is the second point for the owner.

### What was tried
All of it went through C, on the build that README.md's `stet release` makes.
- A separate packer and gatherer, written from README.md, agreed with all five calls on 6,000 random sets of tables, and on 800 under the address and undefined-behaviour sanitizers. They had versions up to 2^64 - 1, ranges of one value and of 2^32, extreme codes and size limits, ties between list and mask, weights at and just past their bounds, and piles with losses, repeats, overlaps, conflicts and damage.
- Case 8 gathered in about 1 s, and the same backward or twice over. So did 400,000 different messages for one day. A day of a million hauls packed in 2 s and gathered in 2 s. Evenly spaced vessels, days and positions were no slower. The slowest pile was all 4,950 runs of the fullest day's hauls, at 5.5 s.
- `pack_only` and `gather` ran out of memory inside `catchpack_TRY` at some 2,000 limits, with no leak or crash.
- The sample programs got CR LF, capital hex, a byte order mark, zero bytes, odd numbers and lists, a pile cut at every byte, their own output, a folder as input and a full disk. Each was read rightly or reported.

### For the owner to decide
Each of these was seen, and can hurt a user. They use the sample tables and day, for vessel 1277 on day 20825, and TICKET.md's names for messages.

1. **Should hauls that are sent again in the same bytes count in the traffic?** The boat sends A and B at a limit of 30, and then `--only 1-3`, which is A again. All three arrive, and it has paid for 64 bytes. The office prints `messages 2, bytes 43`, and the same if the whole day is sent three times. The ticket counts "the pile's messages", and says that one that sends hauls again "counts like any other", which gives `messages 3, bytes 64`. But the ticket before it says that a repeat never changes a day, so this isn't called a bug. It's the open question in NOTES.md. It isn't a rare case: asking for a late message's hauls at the same limit gives that message's bytes again.
2. **Does any office still run the first build?** Rule 11 in NOTES.md says that a build from before there were revisions refuses every correction. That's true of the last such build (c56e614), which is all that the ticket asked. But builds before 98f928f skip zeros after the version. The first one (67fa46d) read 36 of 10,134 random revision 1 messages as first reports, where c56e614 read none. For example, `sed s/1:12040/1:824/ hosts/c/day.txt | dist/boat 1277 20825 30 --revision 1` ends with `0100012dff47c41568c7541595335ddc9b7139c28ad3ab9c`. That office prints it as hauls by vessel 8298 on day 21884, and exits with 0. Rule 11 should say which builds it means.
3. **What happens to a day when the tables change during it?** Take A and B, and the corrected day as revision 1 under version 2 of the tables. An office on version 1 reports two unreadable lines, and gives the day as complete with 20140 kg of species 1. Trying again with version 2, as NOTES.md suggests, gives it as complete with 20230 kg. The office has to pick the higher revision itself, or it books the day twice. Neither entry has the whole traffic (43 and 47 bytes), and neither has any superseded.

These were settled by earlier tickets, and still behave as README.md warns:
- **Damage and padding.** B with `9d` for `9c` is booked to vessel 1278. One flipped bit makes revision 1 into 65, and the day is then complete at 65 though a true revision 2 has arrived. A stray zero after the version got through in 117 of 40,484 messages: it turns `0114012a65698d9d0a` into a haul by vessel 6597 at revision 20.
- **A change with no new revision.** Haul 1 changed in one sending and haul 4 in another, with one message of each lost, gives a complete day that the boat never reported.
- **Changed tables with the same version.** Moving the range of days on by a year books A and B to day 21190.
- **A conflict at revision 99** stays while both messages are in the pile.
