#!/bin/sh
# Builds the library and its callers in C, and tests them. It runs in the package's folder.
set -eu

work=$(mktemp -d)
trap 'rm -rf "$work"' EXIT

stet build --lib c catchpack.stet -o "$work/lib"
for program in boat office tests; do
  cc -O2 -Wall -Wextra -Werror -iquote "$work/lib" "hosts/c/$program.c" hosts/c/tables.c \
    "$work/lib/libcatchpack.a" -pthread -o "$work/$program"
done
for helper in one_line_per_write then_reset; do
  cc -O2 -Wall -Wextra -Werror "test/$helper.c" -o "$work/$helper"
done

cp hosts/c/day.txt "$work"
cd "$work"
./tests

# check STATUS OUTPUT COMMAND: the command has to exit with that status, and print just that.
check() {
  status=0
  output=$(sh -c "$3" 2>&1) || status=$?
  if [ "$status" != "$1" ] || [ "$output" != "$2" ]; then
    printf 'FAILED: %s\nIt exited with %s, and printed:\n%s\n' "$3" "$status" "$output"
    exit 1
  fi
}

first_three='vessel 1277, day 20825, haul 1 of 4: 522 6 1:4210 2:960 21:38
vessel 1277, day 20825, haul 2 of 4: 522 6 1:3890 2:1475
vessel 1277, day 20825, haul 3 of 4: 523 6'
last='vessel 1277, day 20825, haul 4 of 4: 573 6 1:12040 2:310 3:2200 5:7350 6:95 8:41 9:160'

# A day arrives whole, in one message or in two, and either of those can be lost.
check 0 "$first_three
$last" './boat 1277 20825 340 < day.txt | ./office'
./boat 1277 20825 30 < day.txt > sent
check 0 "$first_three" 'sed 2d sent | ./office'
check 0 "$last" 'sed 1d sent | ./office'
check 0 'vessel 1277, day 20825, no hauls' 'echo none | ./boat 1277 20825 30 | ./office'

# Boats at sea keep an old build, so the bytes of a message must never change.
check 0 '013d43b06bb0cbd76ca4cc1d334861ab8295b5eeb4
012dff47c41568c75415953367075a620a778ad3ab9c' 'cat sent'

# A report that's refused sends nothing.
check 1 'boat: haul 5: 501 kg is out of range for species 21' \
  '(cat day.txt; echo 522 6 21:501) | ./boat 1277 20825 30'
check 1 'boat: haul 1: 4294967297 kg is out of range for species 1' \
  'echo 522 6 1:4294967297 | ./boat 1277 20825 30'
check 1 "boat: haul 1: area 999 isn't in the tables" 'echo 999 6 | ./boat 1277 20825 30'
check 1 "boat: haul 1: gear 4 isn't in the tables" 'echo 522 4 | ./boat 1277 20825 30'
check 1 "boat: haul 1: species 99 isn't in the tables" 'echo 522 6 99:1 | ./boat 1277 20825 30'
check 1 'boat: haul 1: species 1 is listed twice' 'echo 522 6 1:5 1:5 | ./boat 1277 20825 30'
check 1 "boat: the vessel is outside the tables' range" './boat 0 20825 30 < day.txt'
check 1 "boat: the day is outside the tables' range" './boat 1277 0 30 < day.txt'
check 1 'boat: the report has more hauls than the tables allow' \
  'yes 522 6 2> /dev/null | head -n 100 | ./boat 1277 20825 30'
check 1 'boat: haul 4 needs a message of 22 bytes' './boat 1277 20825 20 < day.txt'
check 1 'boat: a report with no hauls needs a message of 5 bytes' 'echo none | ./boat 1277 20825 4'
check 2 "boat: can't read this as a whole number: 12.5" 'echo 522 6 1:12.5 | ./boat 1277 20825 30'
check 2 "boat: can't read this as SPECIES:KG: 1" 'echo 522 6 1 | ./boat 1277 20825 30'
check 2 'boat: a haul needs an area and a gear' 'echo 522 | ./boat 1277 20825 30'

# A message that can't be read doesn't stop the next.
check 1 "office: line 1: the message needs version 2 of the tables
$last" 'sed 1s/^01/02/ sent | ./office'
check 1 "office: line 1: the message is damaged
$last" 'sed 1s/..$// sent | ./office'
for padded in 8100 010000; do
  check 1 'office: line 1: the message is damaged' "sed '1d; s/^01/$padded/' sent | ./office"
done
check 1 "office: line 1: this isn't hex" 'echo 01xy | ./office'

# An office that's stopped while the link is open has printed the day that it took from it. Its
# complaint about the line after that shows how far it has got.
mkfifo link replies
timeout 20 ./office < link > booked 2> replies &
exec 3> link 4< replies
(cat sent; echo xy) >&3
read -r _ <&4
kill $!
wait $! 2> /dev/null || true
exec 3>&- 4<&-
check 0 "$first_three
$last" 'cat booked'

# The office answers each line in full before it waits for the next, however long its answer is.
{
  cat sent
  echo xy
  echo 02
  echo none | ./boat 1277 20825 30
  for size in 30 340 4000; do
    yes "$(cat day.txt)" 2> /dev/null | head -n 99 | ./boat 1277 20825 $size
  done
} > mixed
timeout 20 ./office < link > replies 2>&1 &
exec 3> link 4< replies
number=0
while read -r message; do
  number=$((number + 1))
  echo "$message" >&3
  echo "$message" | ./office 2>&1 | sed "s/line 1:/line $number:/" | while read -r expected; do
    read -r reply <&4 || true
    if [ "$reply" != "$expected" ]; then
      printf 'FAILED: line %s was answered with "%s", and not "%s"\n' $number "$reply" "$expected"
      exit 1
    fi
  done
done < mixed
exec 3>&- 4<&-
wait

# An office that can't write takes no more from the link, whatever the size of the message.
for message in $(grep ^01 mixed); do
  check 2 "office: line 1: can't write its hauls: Bad file descriptor" \
    "yes $message 2> /dev/null | timeout 20 ./office 1< /dev/null"
done

# README.md warns of this: with no checksum, one flipped bit books a haul to another vessel.
check 0 "$(echo "$last" | sed s/1277/1278/)" 'sed "1d; s/9c$/9d/" sent | ./office'

# And of this: two zeros after a day with no hauls make it another vessel's haul.
check 0 'vessel 2300, day 21146, haul 18 of 29: 317 7' \
  'echo none | ./boat 1277 20837 30 | sed "s/$/0000/" | ./office'

# And of these. The sample office prints a repeated message again, and a report that's changed with
# no new revision looks like a repeat if the changed message is lost.
check 0 "$last
$last" 'sed "1d; 2p" sent | ./office'
check 0 "$(sed 1d sent)" 'sed s/1:4210/1:421/ day.txt | ./boat 1277 20825 30 | sed 1d'

# A correction gives its revision in each message. Its bytes must never change either.
sed s/1:3890/1:3980/ day.txt > corrected.txt
A1=0100013d43b06bb0cbd76ca4cc1d623420b91189e1eeb4
B1=0100012dff47c41568c75415953367075a620a778ad3ab9c
check 0 "$A1
$B1" './boat 1277 20825 30 --revision 1 < corrected.txt'
check 0 'vessel 1277, day 20825, revision 1, haul 4 of 4: 573 6 1:12040 2:310 3:2200 5:7350 6:95 8:41 9:160' \
  "echo $B1 | ./office"
check 0 'vessel 1277, day 20825, revision 99, no hauls' \
  'echo none | ./boat 1277 20825 30 --revision 99 | ./office'
check 0 "$(cat sent)" './boat 1277 20825 30 --revision 0 < day.txt'
for revision in 100 -1 4294967297; do
  check 1 "boat: the revision isn't from 0 to 99" "./boat 1277 20825 30 --revision $revision < day.txt"
done
check 2 "boat: can't read this as a whole number: one" './boat 1277 20825 30 --revision one < day.txt'

usage='boat: usage: boat VESSEL DAY MAX_BYTES [--revision N] [--only LIST] < HAULS'
for rest in '' '30 --revision' '30 --revision 1 --revision 2' '30 --other 1' '30 --only' \
  '30 --only 1 --only 2'; do
  check 2 "$usage" "./boat 1277 20825 $rest < day.txt"
done

# The boat sends just the hauls that it's asked for, and only those have to fit.
A=$(sed -n 1p sent)
B=$(sed -n 2p sent)
W=$(./boat 1277 20825 340 < day.txt)
check 1 'boat: haul 4 needs a message of 22 bytes' './boat 1277 20825 20 --only 4 < day.txt'
check 0 0109d1be726f842d494c350c './boat 1277 20825 20 --only 2 < day.txt'
check 0 "$A" './boat 1277 20825 30 --only 3,1-2,2 < day.txt'
check 0 "0107c7945ef1e0fee9397f81ad1d823e3e7871d4
$B" './boat 1277 20825 340 --only 4,1,2 < day.txt'
check 0 "$W" './boat 1277 20825 340 --only 1-4 < day.txt'
check 0 '' './boat 1277 20825 340 --only "" < day.txt'
check 0 "$A1" './boat 1277 20825 30 --revision 1 --only 1-3 < corrected.txt'
check 0 "$A1" './boat 1277 20825 30 --only 1-3 --revision 1 < corrected.txt'

for list in 2,5 1-9223372036854775807; do
  check 1 'boat: the report has no haul 5' "./boat 1277 20825 340 --only $list < day.txt"
done
check 1 'boat: the report has no haul 0' './boat 1277 20825 340 --only 0-2 < day.txt'
check 1 'boat: haul 1: 501 kg is out of range for species 21' \
  'sed s/21:38/21:501/ day.txt | ./boat 1277 20825 340 --only 2'
check 2 'boat: this run goes backward, to 2' './boat 1277 20825 340 --only 3-2 < day.txt'
check 2 "boat: can't read this as a whole number: 2-3" './boat 1277 20825 340 --only 1-2-3 < day.txt'
for list in 1, ,1 1,,2 1- -1; do
  check 2 "boat: can't read this as a whole number: " "./boat 1277 20825 340 --only $list < day.txt"
done

# days OUTPUT MESSAGES...: the office has to give that for the pile, and for it backward and twice over.
days() {
  entries=$1
  shift
  check 0 "$entries" "printf '%s\\n' $* | ./office --days"
  check 0 "$entries" "printf '%s\\n' $* $* | sed '1!G;h;\$!d' | ./office --days"
}

day='vessel 1277, day 20825'
haul_1='  haul 1 of 4: 522 6 1:4210 2:960 21:38'
haul_2='  haul 2 of 4: 522 6 1:3890 2:1475'
haul_3='  haul 3 of 4: 523 6'
haul_4='  haul 4 of 4: 573 6 1:12040 2:310 3:2200 5:7350 6:95 8:41 9:160'
whole_day="$day, revision 0: complete
$haul_1
$haul_2
$haul_3
$haul_4
  total: 1:20140 2:2745 3:2200 5:7350 6:95 8:41 9:160 21:38"
corrected_day=$(echo "$whole_day" | sed 's/revision 0/revision 1/; s/1:3890/1:3980/; s/1:20140/1:20230/')

# With their reverses, these are all the orders of B, A, B and W.
for pile in "$B $A $B $W" "$A $B $B $W" "$B $B $A $W" "$B $B $W $A" "$A $B $W $B" "$B $A $W $B"; do
  days "$whole_day" $pile
done

days "$day, revision 0: missing 1,3-4
$haul_2" 0109d1be726f842d494c350c
days "$whole_day" 0109d1be726f842d494c350c $(./boat 1277 20825 30 --only 1,3-4 < day.txt)

# Only the highest revision counts.
days "$day, revision 1: missing 1-3
$haul_4" "$A" "$B1" "$B"
days "$corrected_day" "$A" "$B1" "$B" "$A1"
days "$day, revision 99: complete
  total:" "$A" "$B" "$(echo none | ./boat 1277 20825 30 --revision 99)" "$A1" "$B1"

# A changed haul or number of hauls with no new revision is a conflict, which a correction settles.
X=013d43b06bb0cbd76ca4cc1d623420b91189e1eeb4
for pile in "$A $B $X" "$A 016ce74fb4"; do
  days "$day, revision 0: in conflict" $pile
  days "$corrected_day" $pile "$A1" "$B1"
done

# README.md warns that it goes unnoticed if no two messages that arrive disagree.
days "$(echo "$corrected_day" | sed 's/revision 1/revision 0/')" "$X" "$B"

# Unreadable lines are reported by their numbers, and affect no day.
check 1 "office: line 2: the message needs version 2 of the tables
office: line 3: the message is damaged
vessel 99, day 20826, revision 0: complete
  total:
$day, revision 0: missing 4
$haul_1
$haul_2
$haul_3" "printf '%s\n' $A 02${B#01} 01 016ce77229 | ./office --days"
check 1 "office: line 2: the message is damaged
office: line 4: this isn't hex
$whole_day" "printf '%s\n' '' 01 $A xy $B | ./office --days"
check 0 '' './office --days < /dev/null'
check 2 "office: can't write the days: Bad file descriptor" './office --days < sent 1< /dev/null'
for options in --day --traffic '--days --days' '--days --traffic --traffic' '--traffic --traffic' \
  '--days --traffic --days' '--days --traffic --other'; do
  check 2 'office: usage: office [--days [--traffic]] < MESSAGES' "./office $options < sent"
done

# traffic ENTRY COUNT BYTES SUPERSEDED MESSAGES...: the office has to give that entry for the pile, and
# with --traffic those figures too, even for the pile backward and twice over.
traffic() {
  entry=$1
  with_traffic="$entry
  traffic: messages $2, bytes $3, superseded $4"
  shift 4
  days "$entry" "$@"
  check 0 "$with_traffic" "printf '%s\\n' $* | ./office --days --traffic"
  check 0 "$with_traffic" "printf '%s\\n' $* | ./office --traffic --days"
  check 0 "$with_traffic" "printf '%s\\n' $* $* | sed '1!G;h;\$!d' | ./office --days --traffic"
}

# Messages that differ each count in full, even where they have the same hauls.
traffic "$whole_day" 2 43 0 "$A" "$B"
traffic "$whole_day" 1 38 0 "$W"
traffic "$whole_day" 3 81 0 "$A" "$B" "$W"
traffic "$day, revision 0: missing 1,3-4
$haul_2" 1 12 0 0109d1be726f842d494c350c
traffic "$whole_day" 3 50 0 0109d1be726f842d494c350c $(./boat 1277 20825 30 --only 1,3-4 < day.txt)

# README.md warns that hauls sent again in the very same bytes look like a repeat.
traffic "$whole_day" 2 43 0 "$A" "$B" "$(./boat 1277 20825 30 --only 1-3 < day.txt)"

# Every lower revision is superseded, even before the highest has all arrived.
traffic "$day, revision 1: missing 1-3
$haul_4" 3 67 43 "$A" "$B" "$B1"
traffic "$corrected_day" 4 90 43 "$A" "$B" "$B1" "$A1"
traffic "$day, revision 99: complete
  total:" 5 97 90 "$A" "$B" "$B1" "$A1" 0100636ce74fb4

# A day in conflict has traffic too. At revision 99, only leaving the wrong message out settles it.
traffic "$day, revision 0: in conflict" 3 64 0 "$A" "$B" "$X"
traffic "$corrected_day" 5 111 64 "$A" "$B" "$X" "$A1" "$B1"
W99=$(./boat 1277 20825 340 --revision 99 < day.txt)
traffic "$day, revision 99: in conflict" 4 94 47 "$W99" 0100636ce74fb4 "$A1" "$B1"
traffic "$(echo "$whole_day" | sed 's/revision 0/revision 99/')" 3 87 47 "$W99" "$A1" "$B1"

# Each day has only its own traffic, and unreadable lines count toward none.
check 1 "office: line 2: the message needs version 2 of the tables
office: line 3: the message is damaged
vessel 99, day 20826, revision 0: complete
  total:
  traffic: messages 1, bytes 5, superseded 0
$day, revision 0: missing 4
$haul_1
$haul_2
$haul_3
  traffic: messages 1, bytes 21, superseded 0" \
  "printf '%s\n' $A 02${B#01} 01 016ce77229 | ./office --days --traffic"
check 0 '' './office --days --traffic < /dev/null'
check 0 '' './office --traffic --days < /dev/null'

# at_every_cut FILE TEST: runs the test on each start of the file, which it finds in `start`. That
# has $ended whole lines, and then $rest bytes that aren't blank.
at_every_cut() {
  for size in $(seq "$(wc -c < "$1")"); do
    head -c "$size" "$1" > start
    ended=$(wc -l < start)
    rest=$(tail -n +$((ended + 1)) start | tr -d ' \t\r' | wc -c)
    "$2"
  done
}

# Wherever its input stops, the boat sends just hauls that were written out in full, or nothing.
cut_short='boat: the last line is cut short'
boat_takes_whole_lines() {
  for options in '' '--revision 1' '--only 1'; do
    boat="./boat 1277 20825 30 $options"
    if [ "$rest" -gt 0 ]; then
      check 2 "$cut_short" "head -c $size ragged.txt | $boat"
    else
      check 0 "$(head -n "$(grep -c '[0-9]' start)" day.txt | $boat)" "head -c $size ragged.txt | $boat"
    fi
  done
}
sed '1s/$/\r/; 2s/.*/\n \t& \r\n\r/; 4s/$/\n  /' day.txt > ragged.txt
at_every_cut ragged.txt boat_takes_whole_lines

# That's the reason that it gives, whatever the line holds and whatever came before it.
for earlier in '' '522 6\n' '522\n' '522 6\0\n'; do
  for line in '522 6\r' 522 '999 6' xy '\0' ' \0 ' '522 6\0'; do
    check 2 "$cut_short" "printf '$earlier%b' '$line' | ./boat 1277 20825 30"
  done
done

# The sample day, cut in its last line or in one after it.
for input in 'head -c -1 day.txt' 'head -c -2 day.txt' '(cat day.txt; printf "522 6 1:")'; do
  check 2 "$cut_short" "$input | ./boat 1277 20825 30"
  check 2 "$cut_short" "$input | ./boat 1277 20825 30 --only 1"
done

# CR LF ends a line, and a blank one needs no end.
check 0 "$(cat sent)" 'sed "s/$/\r/" day.txt | ./boat 1277 20825 30'
check 0 "$(cat sent)" '(cat day.txt; printf "  ") | ./boat 1277 20825 30'

# README.md warns that a file that's cut at the end of a line looks like a shorter day.
check 0 "$day, revision 0: complete
  haul 1 of 3: 522 6 1:4210 2:960 21:38
  haul 2 of 3: 522 6 1:3890 2:1475
  haul 3 of 3: 523 6
  total: 1:8100 2:2435 21:38" 'head -n 3 day.txt | ./boat 1277 20825 30 | ./office --days'

# The office hears of no hauls just when the boat was told so, and otherwise of each haul or of nothing.
# Each letter is a line of the input: b is blank, n is none, h is a haul and x is junk.
empty='boat: the input is empty; write none for a day with no hauls'
not_alone='boat: none must be the only line'
boat_needs_telling() {
  printf %s "$1" | sed 's/./&\n/g' | sed 's/n/none/; s/b/ \t\r/; s/h/523 6/' > "lines.$1"
  filled=$(echo "$1" | tr -d b)
  for revision in 0 1; do
    boat="./boat 1277 20825 30 --revision $revision < lines.$1"
    heading=$(echo "$day, revision $revision," | sed 's/ revision 0,//')
    case $filled in
      '') check 2 "$empty" "$boat" ;;
      n) check 0 "$heading no hauls" "$boat | ./office" ;;
      *n*) check 2 "$not_alone" "$boat" ;;
      *x*) check 2 "boat: can't read this as a whole number: x" "$boat" ;;
      *) check 0 "$(seq -f "$heading haul %g of ${#filled}: 523 6" ${#filled})" "$boat | ./office" ;;
    esac
  done
}
for i in '' b n h x; do
  for j in '' b n h x; do
    for k in '' b n h x; do boat_needs_telling "$i$j$k"; done
  done
done

# Nothing but the bare word will do.
for word in None NONE no nonesuch 'none 6' 'none none'; do
  check 2 "boat: can't read this as a whole number: ${word% *}" "echo $word | ./boat 1277 20825 30"
done
check 2 'boat: a line has a zero byte' "printf 'none\\0\n' | ./boat 1277 20825 30"

# Input that's missing isn't a day with no hauls, whatever the options.
for options in '' '--revision 1' '--only ""'; do
  check 2 "$empty" "./boat 1277 20825 30 $options < /dev/null"
  check 2 "$empty" "printf '\n\n' | ./boat 1277 20825 30 $options"
done

# That has to be stated, by a whole line that stands alone.
for input in 'none\n' '\n\nnone\n' 'none\n\n ' ' \tnone \r\n'; do
  check 0 016ce74fb4 "printf '$input' | ./boat 1277 20825 30"
  check 0 0100016ce74fb4 "printf '$input' | ./boat 1277 20825 30 --revision 1"
done
for input in 'echo none; cat day.txt' 'cat day.txt; echo none' 'echo none; echo none'; do
  check 2 "$not_alone" "($input) | ./boat 1277 20825 30"
done
for input in 'printf none' 'echo none; printf none' 'echo none; printf 522' 'echo none; cat day.txt; printf 522'; do
  check 2 "$cut_short" "($input) | ./boat 1277 20825 30"
done

# Wherever a pile stops, the office books just what its whole lines say, and reports any more.
office_takes_whole_lines() {
  for options in '' '--days --traffic'; do
    booked=$(head -n "$ended" start | ./office $options)
    office="head -c $size ragged.pile | ./office $options"
    if [ "$rest" -gt 0 ]; then
      check 1 "$booked" "$office 2> /dev/null"
      check 1 "office: line $((ended + 1)): the line is cut short" "$office > /dev/null"
    else
      check 0 "$booked" "$office"
    fi
  done
}
half=01026ca1b8f60fd9c14f
printf '%s\r\n \t\n%s\n\n%s \n%s\n  ' "$A" "${half}4dd2" "$B1" 016ce77229 > ragged.pile
at_every_cut ragged.pile office_takes_whole_lines

# That's the reason that it gives, whatever the line holds.
for line in xy "02${B#01}" '\0' " $B"; do
  check 1 'office: line 1: the line is cut short' "printf '$line' | ./office"
done

# This half of a message would be another vessel's haul.
check 1 "$first_three
$last
office: line 3: the line is cut short" "printf '$A\n$B\n$half' | ./office"
check 1 "office: line 3: the line is cut short
$whole_day
  traffic: messages 2, bytes 43, superseded 0" "printf '$A\n$B\n$half' | ./office --days --traffic"

# Even a whole message isn't read until its newline has come, since more might have followed.
check 1 "office: line 2: the line is cut short
$day, revision 0: missing 4
$haul_1
$haul_2
$haul_3
  traffic: messages 1, bytes 21, superseded 0" "printf '$A\n$B' | ./office --days --traffic"

# Another writer can only come between two writes, so each message has to be one, however long it is.
# The fullest day as one message is longer than the C library's buffer.
yes "$(tail -n 1 day.txt)" 2> /dev/null | head -n 99 > long.txt
fullest_haul="673 10$(printf ' %s:500' 1 2 3 4 5 6 7 8 9 14 21 22 23 24 30 31 34 36)"
yes "$fullest_haul" 2> /dev/null | head -n 99 > fullest.txt
echo none > none.txt
for hauls in fullest.txt long.txt day.txt none.txt; do
  for options in 4000 '4000 --revision 99' 2100 340 50; do
    boat="./boat 1277 20825 $options"
    check 0 "$($boat < $hauls)" "./one_line_per_write $boat < $hauls"
  done
done
check 0 "$(./boat 1277 20825 340 --only 1,3-99 < fullest.txt)" \
  './one_line_per_write ./boat 1277 20825 340 --only 1,3-99 < fullest.txt'
check 2 "boat: can't write the messages" './boat 1277 20825 30 < day.txt 1< /dev/null'

# So two boats that append to one pile at once don't tear each other's lines.
both_days=$(for vessel in 1277 1278; do
  echo "vessel $vessel, day 20825, revision 0: complete"
  seq -f "  haul %g of 99: $(tail -n 1 day.txt)" 99
  echo '  total: 1:1191960 2:30690 3:217800 5:727650 6:9405 8:4059 9:15840'
  echo '  traffic: messages 99, bytes 2277, superseded 0'
done)
for _ in $(seq 300); do
  : > pile
  for vessel in 1277 1278; do ./boat $vessel 20825 30 < long.txt >> pile & done
  wait
  check 0 "$both_days" './office --days --traffic < pile'
  check 0 198 'wc -l < pile'
done

# Wherever its input fails, each program gives the system's reason and no other. The boat sends nothing,
# and the office books just the lines that were whole.
reset='Connection reset by peer'
boat_gives_the_reason() {
  check 2 "boat: can't read the hauls: $reset" "head -c $size ragged.txt | ./then_reset ./boat 1277 20825 30"
}
at_every_cut ragged.txt boat_gives_the_reason

office_gives_the_reason() {
  for options in '' '--days --traffic'; do
    office="head -c $size ragged.pile | ./then_reset ./office $options"
    check 2 "office: $reset" "$office > booked"
    check 0 "$(head -n "$ended" start | ./office $options)" 'cat booked'
  done
}
at_every_cut ragged.pile office_gives_the_reason

# Input that fails isn't taken for input that's empty, or for a day with no hauls.
for input in '' ' ' none 'none\n' 'none\n522 6\n'; do
  check 2 "boat: can't read the hauls: $reset" "printf '$input' | ./then_reset ./boat 1277 20825 30"
done
check 2 "boat: can't read the hauls: Is a directory" './boat 1277 20825 30 < .'
check 2 'office: Is a directory' './office < .'

# These are reset in a weight, before one, and where half of a message would be read as a haul.
for line in '522 6 1:42' '522 6 1:'; do
  check 2 "boat: can't read the hauls: $reset" "printf '$line' | ./then_reset ./boat 1277 20825 30"
done
check 2 "office: $reset" "printf $half | ./then_reset ./office"

# README.md warns that a message that's appended to half a line joins it, and the two may be read as one.
printf $half > pile
./boat 1277 20825 30 --only 4 < day.txt >> pile
check 0 'vessel 6944, day 21248, revision 0: missing 1-13,16-42' './office --days < pile | sed -n 1p'

# Hex may be in capitals, and have blanks after it but not before.
check 0 "$whole_day
  traffic: messages 2, bytes 43, superseded 0" \
  "printf '%s\n' $A $(echo "$A" | tr a-f A-F) '$B  ' | ./office --days --traffic"
check 1 "office: line 1: this isn't hex
office: line 2: this isn't hex
$last" "printf '%s\n' ' $A' ${A%?} $B | ./office"

# A form feed or a vertical tab is blank to the office, and not to the boat.
for blank in '\f' '\v'; do
  check 0 '' "printf '$blank\n' | ./office"
  check 2 "boat: can't read this as a whole number: $(printf "$blank")" "printf '$blank\n' | ./boat 1277 20825 30"
done

# A number may have a sign and leading zeros, and has to fit in 64 bits.
for line in '+522 06 1:+0100' '522 6 1:100'; do
  check 0 013742771f3c782c52 "echo $line | ./boat 1277 20825 30"
done
check 1 'boat: haul 1: -5 kg is out of range for species 1' 'echo 522 6 1:-5 | ./boat 1277 20825 30'
check 2 "boat: can't read this as a whole number: 9223372036854775808" \
  'echo 522 6 1:9223372036854775808 | ./boat 1277 20825 30'

# The least and the most that the tables allow come back exactly, and one more is refused.
check 0 01372b29220473927e 'echo 312 1 1:1 | ./boat 1 20697 30'
check 0 'vessel 1, day 20697, haul 1 of 1: 312 1 1:1' 'echo 01372b29220473927e | ./office'
check 0 0100630e5de7dd660aa7d6c3 'echo 673 10 31:2000000 | ./boat 9999 22522 30 --revision 99'
check 0 'vessel 9999, day 22522, revision 99, haul 1 of 1: 673 10 31:2000000' \
  'echo 0100630e5de7dd660aa7d6c3 | ./office'
check 1 "boat: the vessel is outside the tables' range" './boat 10000 20825 30 < day.txt'
check 1 "boat: the day is outside the tables' range" './boat 1277 22523 30 < day.txt'

# A day with no hauls has none to send again.
check 1 'boat: the report has no haul 1' 'echo none | ./boat 1277 20825 30 --only 1'
check 0 '' 'echo none | ./boat 1277 20825 30 --only ""'

# A correction's 2 bytes count toward the limit, so it may be refused or split where the first report wasn't.
tight_1=01000107c7945ef1e0fee9397f81ad1d823e3e7871d4
tight_2=0100010ede6b280524
check 0 "$(cat sent)" './boat 1277 20825 22 < day.txt'
check 1 'boat: haul 4 needs a message of 24 bytes' './boat 1277 20825 22 --revision 1 < day.txt'
check 0 "$tight_1
$tight_2" './boat 1277 20825 22 --revision 1 --only 1-3 < day.txt'
traffic "$day, revision 1: missing 4
$haul_1
$haul_2
$haul_3" 4 74 43 "$tight_1" "$tight_2" "$A" "$B"

# A correction may have fewer hauls.
shorter=01000203e3ca2f78f07f749cbfc0d68ec11f1f45ff28
check 0 "$shorter" 'head -n 2 day.txt | ./boat 1277 20825 30 --revision 2'
traffic "$day, revision 2: complete
  haul 1 of 2: 522 6 1:4210 2:960 21:38
  haul 2 of 2: 522 6 1:3890 2:1475
  total: 1:8100 2:2435 21:38" 3 65 43 "$shorter" "$A" "$B"
