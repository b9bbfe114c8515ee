# The days and messages that the checks share. Unless a comment says otherwise, they're for vessel 1277 on
# day 20825, and the sample day is hosts/c/day.txt.

sed s/1:3890/1:3980/ day.txt > corrected.txt

# Boats at sea keep old builds, so these bytes must never change.
A=013d43b06bb0cbd76ca4cc1d334861ab8295b5eeb4         # Hauls 1 to 3 of the sample day.
B=012dff47c41568c75415953367075a620a778ad3ab9c       # Haul 4.
A1=0100013d43b06bb0cbd76ca4cc1d623420b91189e1eeb4    # Hauls 1 to 3 of corrected.txt, at revision 1.
B1=0100012dff47c41568c75415953367075a620a778ad3ab9c  # Haul 4 of that.
changed_A=013d43b06bb0cbd76ca4cc1d623420b91189e1eeb4 # Hauls 1 to 3 of corrected.txt, with no new revision.
only_haul_2=0109d1be726f842d494c350c
no_hauls=016ce74fb4
no_hauls_at_99=0100636ce74fb4
other_vessel=016ce77229                              # Vessel 99 has no hauls on day 20826.

# Hauls 1 to 3 of the sample day at revision 1, in messages of at most 22 bytes.
tight_1=01000107c7945ef1e0fee9397f81ad1d823e3e7871d4
tight_2=0100010ede6b280524

# A correction at revision 2 that has only the sample day's first two hauls.
two_hauls=01000203e3ca2f78f07f749cbfc0d68ec11f1f45ff28

# The whole sample day in one message.
all_hauls=$(./boat 1277 20825 340 < day.txt)

# B, marked with version 2 of the tables.
other_version=02${B#01}

# The start of the message for the haul `522 6 1:1060 2:960`, which alone is read as another vessel's haul.
half=01026ca1b8f60fd9c14f

# These are the office's words for the sample day.
day='vessel 1277, day 20825'
haul_1='haul 1 of 4: 522 6 1:4210 2:960 21:38'
haul_2='haul 2 of 4: 522 6 1:3890 2:1475'
haul_3='haul 3 of 4: 523 6'
haul_4='haul 4 of 4: 573 6 1:12040 2:310 3:2200 5:7350 6:95 8:41 9:160'
total='total: 1:20140 2:2745 3:2200 5:7350 6:95 8:41 9:160 21:38'

# booked HAUL...: prints what the office does for each of the day's hauls, without --days.
booked() { printf "$day, %s\n" "$@"; }

# entry REVISION STATUS LINE...: prints the day's entry, as the office does with --days.
entry() {
  echo "$day, revision $1: $2"
  shift 2
  if [ $# -gt 0 ]; then printf '  %s\n' "$@"; fi
}

# whole_day REVISION, corrected_day REVISION: print the complete entries for day.txt and corrected.txt.
whole_day() { entry "$1" complete "$haul_1" "$haul_2" "$haul_3" "$haul_4" "$total"; }
corrected_day() { whole_day "$1" | sed 's/1:3890/1:3980/; s/1:20140/1:20230/'; }

# traffic MESSAGES BYTES SUPERSEDED: prints the line that --traffic adds to an entry.
traffic() { echo "  traffic: messages $1, bytes $2, superseded $3"; }
