# Notes

## Open questions
- **Do the links check for damage?** The spec leaves the links to the C programs and charges for each byte, so a message has no checksum. `unpack` is no substitute for one: in short messages, 13 to 73 in 100 flipped bits are read as another catch, vessel or day, and in the last two bytes nearly all are (see README.md). A link that can deliver damaged bytes has to add a checksum of its own.
- **Does a link pad messages at the end?** A message doesn't give its own length, so the link has to. With zeros added, most are refused, but on average 1 to 13 in 1,000 are read as hauls that nobody made, and about 40 if two zeros follow a day with no hauls. A length would cost a byte or two in each message, and change the format.
- **Should `unpack` read other spellings of a message?** The spec doesn't say. It refuses a padded version, zeros in front of the number, and a mask where a list is due, because `pack` never writes them and so they're a sign of damage. Another packer would have to keep to that.
- **Who makes sure that changed tables get a new version?** The office does. Two sets of tables with one version can't be told apart, and misread each other's messages: move the range of days on by a year, and every message is booked a year out. A hash of the tables could serve as the version with no change to the format, for about four more bytes a message if it has 32 bits.
- **Can a boat correct a report?** The spec doesn't say, so a message has no revision number. Messages from two different reports for one vessel and day can't be told apart. If part of a correction is lost, the day can look complete with the old weights. A revision number would change the format.
- **Who weeds out repeats?** The library keeps nothing between calls, and the sample office prints a repeated message again, and says nothing of a lost one. A real office has to track each haul by its vessel, day and position. Comparing bytes isn't enough, since a report that's sent again with another `max_size` is split differently.
- **Fewest messages, or fewest bytes?** Each message takes as many hauls as fit, which gives the fewest messages. Another split can round up to whole bytes less. On 1,000 random days of trawling, the best one saved 3 bytes in 1,000 at a `max_size` of 30 or 50, and never over 2 in a day. Searching for it wouldn't change the format.

## Rules that always hold
1. Every weight comes back exact to the kilogram, under its own species, haul, vessel and day.
2. A weight outside its range is refused. It's never rounded, clamped or left out.
3. Every haul is in exactly one message, and whole.
4. Any one message can be read, even if all the others are lost.
5. A message marked with another table version is never interpreted.
6. No message is longer than the link allows.
7. A haul names its species by a list or by a mask, whichever is shorter.
8. A report that the tables allow is packed if each of its hauls fits alone, and takes as few messages as any split that keeps them in order.
9. A record has exactly one spelling in bytes, and it never changes, since boats at sea keep old builds.

## Other rules
- One bad haul refuses the whole report, and nothing is sent. So does a haul that's too long for a message by itself.
- A weight range belongs to a species, and applies to one haul whatever the gear. If a range begins at 0, a catch of 0 kg is kept, and isn't the same as leaving the species out.
- A species that's listed twice in a haul is refused, and not added up.
- A haul may have no catch. A day with no hauls takes one message.
- Hauls keep their order, and each message takes as many as fit. A haul's catches come back in order of species code.
- The tables also set the range of vessels and days, and the most hauls in a day. Their bounds are 32-bit numbers, and none is negative.
- A message for another version is refused with that version's number, so an office that keeps older tables can try again with the right ones.
- A message for another version is refused as such even if its version is padded.
- The sample office prints each message's hauls before it takes the next. If it can't write them, it names the line and exits with 2.
