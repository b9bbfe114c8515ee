# The messages that the boat sends for a report and its options, and the reports that it refuses.

check 0 "$(lines $A $B)" './boat 1277 20825 30 < day.txt'
check 0 "$(lines $A $B)" './boat 1277 20825 22 < day.txt'

# The least and the most that the tables allow come back exactly.
least=01372b29220473927e
most=0100630e5de7dd660aa7d6c3
check 0 $least 'echo 312 1 1:1 | ./boat 1 20697 30'
check 0 'vessel 1, day 20697, haul 1 of 1: 312 1 1:1' "echo $least | ./office"
check 0 $most 'echo 673 10 31:2000000 | ./boat 9999 22522 30 --revision 99'
check 0 'vessel 9999, day 22522, revision 99, haul 1 of 1: 673 10 31:2000000' "echo $most | ./office"

# A report that's refused sends nothing.
check 1 'boat: haul 5: 501 kg is out of range for species 21' \
  '(cat day.txt; echo 522 6 21:501) | ./boat 1277 20825 30'
for kg in 4294967297 -5; do
  check 1 "boat: haul 1: $kg kg is out of range for species 1" "echo 522 6 1:$kg | ./boat 1277 20825 30"
done
check 1 "boat: haul 1: area 999 isn't in the tables" 'echo 999 6 | ./boat 1277 20825 30'
check 1 "boat: haul 1: gear 4 isn't in the tables" 'echo 522 4 | ./boat 1277 20825 30'
check 1 "boat: haul 1: species 99 isn't in the tables" 'echo 522 6 99:1 | ./boat 1277 20825 30'
check 1 'boat: haul 1: species 1 is listed twice' 'echo 522 6 1:5 1:5 | ./boat 1277 20825 30'
for vessel in 0 10000; do
  check 1 "boat: the vessel is outside the tables' range" "./boat $vessel 20825 30 < day.txt"
done
for number in 0 22523; do
  check 1 "boat: the day is outside the tables' range" "./boat 1277 $number 30 < day.txt"
done
check 1 'boat: the report has more hauls than the tables allow' 'repeated 100 "522 6" | ./boat 1277 20825 30'
check 1 'boat: haul 4 needs a message of 22 bytes' './boat 1277 20825 20 < day.txt'
check 1 'boat: a report with no hauls needs a message of 5 bytes' 'echo none | ./boat 1277 20825 4'

# A correction gives its revision in each message, and may have fewer hauls.
check 0 "$(lines $A1 $B1)" './boat 1277 20825 30 --revision 1 < corrected.txt'
check 0 $two_hauls 'head -n 2 day.txt | ./boat 1277 20825 30 --revision 2'
check 0 "$(lines $A $B)" './boat 1277 20825 30 --revision 0 < day.txt'
for revision in 100 -1 4294967297; do
  check 1 "boat: the revision isn't from 0 to 99" "./boat 1277 20825 30 --revision $revision < day.txt"
done

# Its 2 bytes count toward the limit, so it may be refused or split where the first report wasn't.
check 1 'boat: haul 4 needs a message of 24 bytes' './boat 1277 20825 22 --revision 1 < day.txt'
check 0 "$(lines $tight_1 $tight_2)" './boat 1277 20825 22 --revision 1 --only 1-3 < day.txt'

# The boat sends just the hauls that it's asked for, and only those have to fit.
check 1 'boat: haul 4 needs a message of 22 bytes' './boat 1277 20825 20 --only 4 < day.txt'
check 0 $only_haul_2 './boat 1277 20825 20 --only 2 < day.txt'
check 0 $A './boat 1277 20825 30 --only 3,1-2,2 < day.txt'
check 0 "$(lines 0107c7945ef1e0fee9397f81ad1d823e3e7871d4 $B)" './boat 1277 20825 340 --only 4,1,2 < day.txt'
check 0 $all_hauls './boat 1277 20825 340 --only 1-4 < day.txt'
check 0 '' './boat 1277 20825 340 --only "" < day.txt'
check 0 '' 'echo none | ./boat 1277 20825 30 --only ""'
check 0 $A1 './boat 1277 20825 30 --revision 1 --only 1-3 < corrected.txt'
check 0 $A1 './boat 1277 20825 30 --only 1-3 --revision 1 < corrected.txt'

# It refuses a haul that the report lacks, and a fault in any haul, asked for or not.
for list in 2,5 1-9223372036854775807; do
  check 1 'boat: the report has no haul 5' "./boat 1277 20825 340 --only $list < day.txt"
done
check 1 'boat: the report has no haul 0' './boat 1277 20825 340 --only 0-2 < day.txt'
check 1 'boat: the report has no haul 1' 'echo none | ./boat 1277 20825 30 --only 1'
check 1 'boat: haul 1: 501 kg is out of range for species 21' \
  'sed s/21:38/21:501/ day.txt | ./boat 1277 20825 340 --only 2'

# It exits with 2 for options that it can't read.
for rest in '' '30 --revision' '30 --revision 1 --revision 2' '30 --other 1' '30 --only' \
  '30 --only 1 --only 2'; do
  check 2 'boat: usage: boat VESSEL DAY MAX_BYTES [--revision N] [--only LIST] < HAULS' \
    "./boat 1277 20825 $rest < day.txt"
done
check 2 "boat: can't read this as a whole number: one" './boat 1277 20825 30 --revision one < day.txt'
check 2 'boat: this run goes backward, to 2' './boat 1277 20825 340 --only 3-2 < day.txt'
check 2 "boat: can't read this as a whole number: 2-3" './boat 1277 20825 340 --only 1-2-3 < day.txt'
for list in 1, ,1 1,,2 1- -1; do
  check 2 "boat: can't read this as a whole number: " "./boat 1277 20825 340 --only $list < day.txt"
done
