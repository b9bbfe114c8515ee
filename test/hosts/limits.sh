# Each of these shows a limit that README.md warns of.

# With no checksum, one flipped bit books a haul to another vessel.
check 0 "vessel 1278, day 20825, $haul_4" "lines ${B%9c}9d | ./office"

# Two zeros after a day with no hauls make it another vessel's haul.
check 0 'vessel 2300, day 21146, haul 18 of 29: 317 7' \
  'echo none | ./boat 1277 20837 30 | sed "s/$/0000/" | ./office'

# A report that's changed with no new revision looks like a repeat if the changed message is lost, and goes
# unnoticed whenever no two messages that arrive disagree.
check 0 $B 'sed s/1:4210/1:421/ day.txt | ./boat 1277 20825 30 | sed 1d'
check_day "$(corrected_day 0)" "$(traffic 2 43 0)" $changed_A $B

# At revision 99, only leaving the wrong message out settles a conflict.
all_hauls_at_99=$(./boat 1277 20825 340 --revision 99 < day.txt)
check_day "$(entry 99 'in conflict')" "$(traffic 4 94 47)" $all_hauls_at_99 $no_hauls_at_99 $A1 $B1
check_day "$(whole_day 99)" "$(traffic 3 87 47)" $all_hauls_at_99 $A1 $B1

# Hauls that are sent again in the very same bytes look like a repeat.
check_day "$(whole_day 0)" "$(traffic 2 43 0)" $A $B $(./boat 1277 20825 30 --only 1-3 < day.txt)

# A file that's cut at the end of a line looks like a shorter day.
check 0 "$(entry 0 complete 'haul 1 of 3: 522 6 1:4210 2:960 21:38' 'haul 2 of 3: 522 6 1:3890 2:1475' \
  'haul 3 of 3: 523 6' 'total: 1:8100 2:2435 21:38')" 'head -n 3 day.txt | ./boat 1277 20825 30 | ./office --days'

# A message that's appended to half a line joins it, and the two may be read as one.
printf $half > pile
./boat 1277 20825 30 --only 4 < day.txt >> pile
check 0 'vessel 6944, day 21248, revision 0: missing 1-13,16-42' './office --days < pile | sed -n 1p'
