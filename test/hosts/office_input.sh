# How the office reads its lines, and what it does with input that's malformed, cut short or failing.

reset='office: Connection reset by peer'

# This pile has each kind of line end and blank that the office has to take.
{
  printf '%s\r\n' $A         # CR LF ends this message.
  printf ' \t\n'             # This line has only blanks.
  printf '%s\n' ${half}4dd2  # One cut of this message is another vessel's haul.
  printf '\n'                # This line is empty.
  printf '%s \n' $B1         # This message has a blank after it.
  printf '%s\n' $other_vessel
  printf '  '                # The last line is blank, and has no end.
} > ragged.pile

# Hex may be in capitals, and have blanks after it but not before.
check 0 "$(whole_day 0; traffic 2 43 0)" "lines $A $(echo $A | tr a-f A-F) '$B  ' | ./office --days --traffic"
check 1 "office: line 1: this isn't hex
office: line 2: this isn't hex
$(booked "$haul_4")" "lines ' $A' ${A%?} $B | ./office"
check 1 "office: line 1: this isn't hex" 'lines 01xy | ./office'

# A form feed or a vertical tab is blank.
for space in '\f' '\v'; do
  check 0 '' "printf '$space\n' | ./office"
done

# Wherever a pile stops, the office books just what its whole lines say, and reports any more.
for cut in $(cuts_of ragged.pile); do
  for options in '' '--days --traffic'; do
    expected=$(whole_lines $cut | ./office $options)
    office="cat $cut | ./office $options"
    if is_cut_short $cut; then
      check 1 "$expected" "$office 2> /dev/null"
      check 1 "office: line $(($(wc -l < $cut) + 1)): the line is cut short" "$office > /dev/null"
    else
      check 0 "$expected" "$office"
    fi
  done
done

# That's the reason that it gives, whatever the line holds.
for line in xy $other_version '\0' " $B"; do
  check 1 'office: line 1: the line is cut short' "printf '$line' | ./office"
done

# This half of a message would be another vessel's haul.
check 1 "$(booked "$haul_1" "$haul_2" "$haul_3" "$haul_4")
office: line 3: the line is cut short" "printf '$A\n$B\n$half' | ./office"
check 1 "office: line 3: the line is cut short
$(whole_day 0; traffic 2 43 0)" "printf '$A\n$B\n$half' | ./office --days --traffic"

# Even a whole message isn't read until its newline has come, since more might have followed.
check 1 "office: line 2: the line is cut short
$(entry 0 'missing 4' "$haul_1" "$haul_2" "$haul_3"; traffic 1 21 0)" "printf '$A\n$B' | ./office --days --traffic"

# Wherever its input fails, the office books just the lines that were whole, and gives the system's reason
# and no other.
for cut in $(cuts_of ragged.pile); do
  for options in '' '--days --traffic'; do
    check 2 "$reset" "./then_reset ./office $options < $cut > printed"
    check 0 "$(whole_lines $cut | ./office $options)" 'cat printed'
  done
done
check 2 "$reset" "printf $half | ./then_reset ./office"
check 2 'office: Is a directory' './office < .'
