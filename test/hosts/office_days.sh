# The office with --days, which prints each boat's day when its input ends, and with --traffic.

# A haul counts once. Messages that differ each count in full in the traffic, even where they have the same hauls.
check_day "$(whole_day 0)" "$(traffic 2 43 0)" $A $B
check_day "$(whole_day 0)" "$(traffic 1 38 0)" $all_hauls
check_day "$(whole_day 0)" "$(traffic 3 81 0)" $A $B $all_hauls
check_day "$(whole_day 0)" "$(traffic 3 81 0)" $A $B $B $all_hauls

# What's missing is spelled as the boat's --only takes it.
check_day "$(entry 0 'missing 1,3-4' "$haul_2")" "$(traffic 1 12 0)" $only_haul_2
check_day "$(whole_day 0)" "$(traffic 3 50 0)" $only_haul_2 $(./boat 1277 20825 30 --only 1,3-4 < day.txt)

# Only the highest revision counts. Every lower one is superseded, even before the highest has all arrived.
check_day "$(entry 1 'missing 1-3' "$haul_4")" "$(traffic 3 67 43)" $A $B $B1
check_day "$(entry 1 'missing 4' "$haul_1" "$haul_2" "$haul_3")" "$(traffic 4 74 43)" $A $B $tight_1 $tight_2
check_day "$(corrected_day 1)" "$(traffic 4 90 43)" $A $B $A1 $B1

# A correction may have fewer hauls, or none.
check_day "$(entry 2 complete 'haul 1 of 2: 522 6 1:4210 2:960 21:38' 'haul 2 of 2: 522 6 1:3890 2:1475' \
  'total: 1:8100 2:2435 21:38')" "$(traffic 3 65 43)" $A $B $two_hauls
check 0 $no_hauls_at_99 'echo none | ./boat 1277 20825 30 --revision 99'
check_day "$(entry 99 complete total:)" "$(traffic 5 97 90)" $A $B $A1 $B1 $no_hauls_at_99

# A changed haul or number of hauls with no new revision is a conflict, which a correction settles.
check_day "$(entry 0 'in conflict')" "$(traffic 3 64 0)" $A $B $changed_A
check_day "$(corrected_day 1)" "$(traffic 5 111 64)" $A $B $changed_A $A1 $B1
check_day "$(entry 0 'in conflict')" "$(traffic 2 26 0)" $A $no_hauls
check_day "$(corrected_day 1)" "$(traffic 4 73 26)" $A $no_hauls $A1 $B1

# Unreadable lines are reported by their numbers, and affect no day. Each day has only its own traffic.
two_days="office: line 2: the message needs version 2 of the tables
office: line 3: the message is damaged
vessel 99, day 20826, revision 0: complete
  total:
$(traffic 1 5 0; entry 0 'missing 4' "$haul_1" "$haul_2" "$haul_3"; traffic 1 21 0)"
check 1 "$two_days" "lines $A $other_version 01 $other_vessel | ./office --days --traffic"
check 1 "$(echo "$two_days" | grep -v traffic:)" "lines $A $other_version 01 $other_vessel | ./office --days"
check 1 "office: line 2: the message is damaged
office: line 4: this isn't hex
$(whole_day 0)" "lines '' 01 $A xy $B | ./office --days"

# An empty pile has no entries, and entries that can't be written are reported.
for options in --days '--days --traffic' '--traffic --days'; do
  check 0 '' "./office $options < /dev/null"
done
check 2 "office: can't write the days: Bad file descriptor" "lines $A $B | ./office --days 1< /dev/null"
