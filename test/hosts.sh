#!/bin/sh
# Builds the library and its callers in C, and tests them. It runs in the package's folder.
set -eu

work=$(mktemp -d)
trap 'rm -rf "$work"' EXIT

stet build --lib c catchpack.stet -o "$work/lib"
for program in boat office tests; do
  cc -O2 -Wall -Wextra -Werror -iquote "$work/lib" "hosts/c/$program.c" hosts/c/tables.c \
    "$work/lib/libcatchpack.a" -pthread -o "$work/$program"
done
for helper in one_line_per_write then_reset; do
  cc -O2 -Wall -Wextra -Werror "test/hosts/$helper.c" -o "$work/$helper"
done

checks=$PWD/test/hosts
cp hosts/c/day.txt "$work"
cd "$work"
./tests

# Each file of checks gets a shell of its own, so that none relies on another's variables.
. "$checks/helpers.sh"
. "$checks/samples.sh"
for name in boat boat_input boat_output; do
  (. "$checks/$name.sh")
done

first_three='vessel 1277, day 20825, haul 1 of 4: 522 6 1:4210 2:960 21:38
vessel 1277, day 20825, haul 2 of 4: 522 6 1:3890 2:1475
vessel 1277, day 20825, haul 3 of 4: 523 6'
last='vessel 1277, day 20825, haul 4 of 4: 573 6 1:12040 2:310 3:2200 5:7350 6:95 8:41 9:160'

# A day arrives whole, in one message or in two, and either of those can be lost.
check 0 "$first_three
$last" './boat 1277 20825 340 < day.txt | ./office'
./boat 1277 20825 30 < day.txt > sent
check 0 "$first_three" 'sed 2d sent | ./office'
check 0 "$last" 'sed 1d sent | ./office'
check 0 'vessel 1277, day 20825, no hauls' 'echo none | ./boat 1277 20825 30 | ./office'

# A message that can't be read doesn't stop the next.
check 1 "office: line 1: the message needs version 2 of the tables
$last" 'sed 1s/^01/02/ sent | ./office'
check 1 "office: line 1: the message is damaged
$last" 'sed 1s/..$// sent | ./office'
for padded in 8100 010000; do
  check 1 'office: line 1: the message is damaged' "sed '1d; s/^01/$padded/' sent | ./office"
done
check 1 "office: line 1: this isn't hex" 'echo 01xy | ./office'

# An office that's stopped while the link is open has printed the day that it took from it. Its
# complaint about the line after that shows how far it has got.
mkfifo link replies
timeout 20 ./office < link > booked 2> replies &
exec 3> link 4< replies
(cat sent; echo xy) >&3
read -r _ <&4
kill $!
wait $! 2> /dev/null || true
exec 3>&- 4<&-
check 0 "$first_three
$last" 'cat booked'

# The office answers each line in full before it waits for the next, however long its answer is.
{
  cat sent
  echo xy
  echo 02
  echo none | ./boat 1277 20825 30
  for size in 30 340 4000; do
    yes "$(cat day.txt)" 2> /dev/null | head -n 99 | ./boat 1277 20825 $size
  done
} > mixed
timeout 20 ./office < link > replies 2>&1 &
exec 3> link 4< replies
number=0
while read -r message; do
  number=$((number + 1))
  echo "$message" >&3
  echo "$message" | ./office 2>&1 | sed "s/line 1:/line $number:/" | while read -r expected; do
    read -r reply <&4 || true
    if [ "$reply" != "$expected" ]; then
      printf 'FAILED: line %s was answered with "%s", and not "%s"\n' $number "$reply" "$expected"
      exit 1
    fi
  done
done < mixed
exec 3>&- 4<&-
wait

# An office that can't write takes no more from the link, whatever the size of the message.
for message in $(grep ^01 mixed); do
  check 2 "office: line 1: can't write its hauls: Bad file descriptor" \
    "yes $message 2> /dev/null | timeout 20 ./office 1< /dev/null"
done

# README.md warns of this: with no checksum, one flipped bit books a haul to another vessel.
check 0 "$(echo "$last" | sed s/1277/1278/)" 'sed "1d; s/9c$/9d/" sent | ./office'

# And of this: two zeros after a day with no hauls make it another vessel's haul.
check 0 'vessel 2300, day 21146, haul 18 of 29: 317 7' \
  'echo none | ./boat 1277 20837 30 | sed "s/$/0000/" | ./office'

# And of these. The sample office prints a repeated message again, and a report that's changed with
# no new revision looks like a repeat if the changed message is lost.
check 0 "$last
$last" 'sed "1d; 2p" sent | ./office'
check 0 "$(sed 1d sent)" 'sed s/1:4210/1:421/ day.txt | ./boat 1277 20825 30 | sed 1d'

# The office prints a correction's revision.
check 0 'vessel 1277, day 20825, revision 1, haul 4 of 4: 573 6 1:12040 2:310 3:2200 5:7350 6:95 8:41 9:160' \
  "echo $B1 | ./office"
check 0 'vessel 1277, day 20825, revision 99, no hauls' \
  'echo none | ./boat 1277 20825 30 --revision 99 | ./office'

W=$all_hauls

# days OUTPUT MESSAGES...: the office has to give that for the pile, and for it backward and twice over.
days() {
  entries=$1
  shift
  check 0 "$entries" "printf '%s\\n' $* | ./office --days"
  check 0 "$entries" "printf '%s\\n' $* $* | sed '1!G;h;\$!d' | ./office --days"
}

day='vessel 1277, day 20825'
haul_1='  haul 1 of 4: 522 6 1:4210 2:960 21:38'
haul_2='  haul 2 of 4: 522 6 1:3890 2:1475'
haul_3='  haul 3 of 4: 523 6'
haul_4='  haul 4 of 4: 573 6 1:12040 2:310 3:2200 5:7350 6:95 8:41 9:160'
whole_day="$day, revision 0: complete
$haul_1
$haul_2
$haul_3
$haul_4
  total: 1:20140 2:2745 3:2200 5:7350 6:95 8:41 9:160 21:38"
corrected_day=$(echo "$whole_day" | sed 's/revision 0/revision 1/; s/1:3890/1:3980/; s/1:20140/1:20230/')

# With their reverses, these are all the orders of B, A, B and W.
for pile in "$B $A $B $W" "$A $B $B $W" "$B $B $A $W" "$B $B $W $A" "$A $B $W $B" "$B $A $W $B"; do
  days "$whole_day" $pile
done

days "$day, revision 0: missing 1,3-4
$haul_2" 0109d1be726f842d494c350c
days "$whole_day" 0109d1be726f842d494c350c $(./boat 1277 20825 30 --only 1,3-4 < day.txt)

# Only the highest revision counts.
days "$day, revision 1: missing 1-3
$haul_4" "$A" "$B1" "$B"
days "$corrected_day" "$A" "$B1" "$B" "$A1"
days "$day, revision 99: complete
  total:" "$A" "$B" "$(echo none | ./boat 1277 20825 30 --revision 99)" "$A1" "$B1"

# A changed haul or number of hauls with no new revision is a conflict, which a correction settles.
X=013d43b06bb0cbd76ca4cc1d623420b91189e1eeb4
for pile in "$A $B $X" "$A 016ce74fb4"; do
  days "$day, revision 0: in conflict" $pile
  days "$corrected_day" $pile "$A1" "$B1"
done

# README.md warns that it goes unnoticed if no two messages that arrive disagree.
days "$(echo "$corrected_day" | sed 's/revision 1/revision 0/')" "$X" "$B"

# Unreadable lines are reported by their numbers, and affect no day.
check 1 "office: line 2: the message needs version 2 of the tables
office: line 3: the message is damaged
vessel 99, day 20826, revision 0: complete
  total:
$day, revision 0: missing 4
$haul_1
$haul_2
$haul_3" "printf '%s\n' $A 02${B#01} 01 016ce77229 | ./office --days"
check 1 "office: line 2: the message is damaged
office: line 4: this isn't hex
$whole_day" "printf '%s\n' '' 01 $A xy $B | ./office --days"
check 0 '' './office --days < /dev/null'
check 2 "office: can't write the days: Bad file descriptor" './office --days < sent 1< /dev/null'
for options in --day --traffic '--days --days' '--days --traffic --traffic' '--traffic --traffic' \
  '--days --traffic --days' '--days --traffic --other'; do
  check 2 'office: usage: office [--days [--traffic]] < MESSAGES' "./office $options < sent"
done

# traffic ENTRY COUNT BYTES SUPERSEDED MESSAGES...: the office has to give that entry for the pile, and
# with --traffic those figures too, even for the pile backward and twice over.
traffic() {
  entry=$1
  with_traffic="$entry
  traffic: messages $2, bytes $3, superseded $4"
  shift 4
  days "$entry" "$@"
  check 0 "$with_traffic" "printf '%s\\n' $* | ./office --days --traffic"
  check 0 "$with_traffic" "printf '%s\\n' $* | ./office --traffic --days"
  check 0 "$with_traffic" "printf '%s\\n' $* $* | sed '1!G;h;\$!d' | ./office --days --traffic"
}

# Messages that differ each count in full, even where they have the same hauls.
traffic "$whole_day" 2 43 0 "$A" "$B"
traffic "$whole_day" 1 38 0 "$W"
traffic "$whole_day" 3 81 0 "$A" "$B" "$W"
traffic "$day, revision 0: missing 1,3-4
$haul_2" 1 12 0 0109d1be726f842d494c350c
traffic "$whole_day" 3 50 0 0109d1be726f842d494c350c $(./boat 1277 20825 30 --only 1,3-4 < day.txt)

# README.md warns that hauls sent again in the very same bytes look like a repeat.
traffic "$whole_day" 2 43 0 "$A" "$B" "$(./boat 1277 20825 30 --only 1-3 < day.txt)"

# Every lower revision is superseded, even before the highest has all arrived.
traffic "$day, revision 1: missing 1-3
$haul_4" 3 67 43 "$A" "$B" "$B1"
traffic "$corrected_day" 4 90 43 "$A" "$B" "$B1" "$A1"
traffic "$day, revision 99: complete
  total:" 5 97 90 "$A" "$B" "$B1" "$A1" 0100636ce74fb4

# A day in conflict has traffic too. At revision 99, only leaving the wrong message out settles it.
traffic "$day, revision 0: in conflict" 3 64 0 "$A" "$B" "$X"
traffic "$corrected_day" 5 111 64 "$A" "$B" "$X" "$A1" "$B1"
W99=$(./boat 1277 20825 340 --revision 99 < day.txt)
traffic "$day, revision 99: in conflict" 4 94 47 "$W99" 0100636ce74fb4 "$A1" "$B1"
traffic "$(echo "$whole_day" | sed 's/revision 0/revision 99/')" 3 87 47 "$W99" "$A1" "$B1"

# Each day has only its own traffic, and unreadable lines count toward none.
check 1 "office: line 2: the message needs version 2 of the tables
office: line 3: the message is damaged
vessel 99, day 20826, revision 0: complete
  total:
  traffic: messages 1, bytes 5, superseded 0
$day, revision 0: missing 4
$haul_1
$haul_2
$haul_3
  traffic: messages 1, bytes 21, superseded 0" \
  "printf '%s\n' $A 02${B#01} 01 016ce77229 | ./office --days --traffic"
check 0 '' './office --days --traffic < /dev/null'
check 0 '' './office --traffic --days < /dev/null'

# at_every_cut FILE TEST: runs the test on each start of the file, which it finds in `start`. That
# has $ended whole lines, and then $rest bytes that aren't blank.
at_every_cut() {
  for size in $(seq "$(wc -c < "$1")"); do
    head -c "$size" "$1" > start
    ended=$(wc -l < start)
    rest=$(tail -n +$((ended + 1)) start | tr -d ' \t\r' | wc -c)
    "$2"
  done
}

# README.md warns that a file that's cut at the end of a line looks like a shorter day.
check 0 "$day, revision 0: complete
  haul 1 of 3: 522 6 1:4210 2:960 21:38
  haul 2 of 3: 522 6 1:3890 2:1475
  haul 3 of 3: 523 6
  total: 1:8100 2:2435 21:38" 'head -n 3 day.txt | ./boat 1277 20825 30 | ./office --days'

# Wherever a pile stops, the office books just what its whole lines say, and reports any more.
office_takes_whole_lines() {
  for options in '' '--days --traffic'; do
    booked=$(head -n "$ended" start | ./office $options)
    office="head -c $size ragged.pile | ./office $options"
    if [ "$rest" -gt 0 ]; then
      check 1 "$booked" "$office 2> /dev/null"
      check 1 "office: line $((ended + 1)): the line is cut short" "$office > /dev/null"
    else
      check 0 "$booked" "$office"
    fi
  done
}
half=01026ca1b8f60fd9c14f
printf '%s\r\n \t\n%s\n\n%s \n%s\n  ' "$A" "${half}4dd2" "$B1" 016ce77229 > ragged.pile
at_every_cut ragged.pile office_takes_whole_lines

# That's the reason that it gives, whatever the line holds.
for line in xy "02${B#01}" '\0' " $B"; do
  check 1 'office: line 1: the line is cut short' "printf '$line' | ./office"
done

# This half of a message would be another vessel's haul.
check 1 "$first_three
$last
office: line 3: the line is cut short" "printf '$A\n$B\n$half' | ./office"
check 1 "office: line 3: the line is cut short
$whole_day
  traffic: messages 2, bytes 43, superseded 0" "printf '$A\n$B\n$half' | ./office --days --traffic"

# Even a whole message isn't read until its newline has come, since more might have followed.
check 1 "office: line 2: the line is cut short
$day, revision 0: missing 4
$haul_1
$haul_2
$haul_3
  traffic: messages 1, bytes 21, superseded 0" "printf '$A\n$B' | ./office --days --traffic"

# Wherever its input fails, the office gives the system's reason, and books just the lines that were whole.
reset='Connection reset by peer'
office_gives_the_reason() {
  for options in '' '--days --traffic'; do
    office="head -c $size ragged.pile | ./then_reset ./office $options"
    check 2 "office: $reset" "$office > booked"
    check 0 "$(head -n "$ended" start | ./office $options)" 'cat booked'
  done
}
at_every_cut ragged.pile office_gives_the_reason

check 2 'office: Is a directory' './office < .'

check 2 "office: $reset" "printf $half | ./then_reset ./office"

# README.md warns that a message that's appended to half a line joins it, and the two may be read as one.
printf $half > pile
./boat 1277 20825 30 --only 4 < day.txt >> pile
check 0 'vessel 6944, day 21248, revision 0: missing 1-13,16-42' './office --days < pile | sed -n 1p'

# Hex may be in capitals, and have blanks after it but not before.
check 0 "$whole_day
  traffic: messages 2, bytes 43, superseded 0" \
  "printf '%s\n' $A $(echo "$A" | tr a-f A-F) '$B  ' | ./office --days --traffic"
check 1 "office: line 1: this isn't hex
office: line 2: this isn't hex
$last" "printf '%s\n' ' $A' ${A%?} $B | ./office"

# A form feed or a vertical tab is blank to the office, and not to the boat.
for blank in '\f' '\v'; do
  check 0 '' "printf '$blank\n' | ./office"
done

traffic "$day, revision 1: missing 4
$haul_1
$haul_2
$haul_3" 4 74 43 "$tight_1" "$tight_2" "$A" "$B"

# A correction may have fewer hauls.
traffic "$day, revision 2: complete
  haul 1 of 2: 522 6 1:4210 2:960 21:38
  haul 2 of 2: 522 6 1:3890 2:1475
  total: 1:8100 2:2435 21:38" 3 65 43 "$two_hauls" "$A" "$B"
