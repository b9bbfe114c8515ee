# How the boat reads its hauls, and what it does with input that's malformed, cut short, missing or failing.

boat='./boat 1277 20825 30'
not_a_number="boat: can't read this as a whole number"
cut_short='boat: the last line is cut short'
empty='boat: the input is empty; write none for a day with no hauls'
not_alone='boat: none must be the only line'
reset="boat: can't read the hauls: Connection reset by peer"

# This is the sample day with each kind of line end and blank that the boat has to take.
{
  printf '522 6 1:4210 2:960 21:38\r\n'  # CR LF ends this haul.
  printf '\n'                            # This line is empty.
  printf ' \t522 6 2:1475 1:3890 \r\n'   # This haul has blanks on both sides.
  printf '\r\n'                          # CR LF ends this empty line.
  tail -n 2 day.txt                      # These hauls are plain.
  printf '  \n'                          # This line has only blanks.
} > ragged.txt

# A number may have a sign and leading zeros, and has to fit in 64 bits.
for line in '+522 06 1:+0100' '522 6 1:100'; do
  check 0 013742771f3c782c52 "echo $line | $boat"
done
for kg in 12.5 9223372036854775808; do
  check 2 "$not_a_number: $kg" "echo 522 6 1:$kg | $boat"
done
check 2 "boat: can't read this as SPECIES:KG: 1" "echo 522 6 1 | $boat"
check 2 'boat: a haul needs an area and a gear' "echo 522 | $boat"

# CR LF ends a line, and a blank one needs no end. A form feed or a vertical tab isn't blank.
check 0 "$(lines $A $B)" "sed 's/\$/\r/' day.txt | $boat"
check 0 "$(lines $A $B)" "(cat day.txt; printf '  ') | $boat"
for space in '\f' '\v'; do
  check 2 "$not_a_number: $(printf "$space")" "printf '$space\n' | $boat"
done

# Wherever its input stops, the boat sends just hauls that were written out in full, or nothing.
for cut in $(cuts_of ragged.txt); do
  for options in '' '--revision 1' '--only 1'; do
    if is_cut_short $cut; then
      check 2 "$cut_short" "cat $cut | $boat $options"
    else
      haul_count=$(grep -c '[0-9]' $cut)
      check 0 "$(head -n $haul_count day.txt | $boat $options)" "cat $cut | $boat $options"
    fi
  done
done

# That's the reason that it gives, whatever the line holds and whatever came before it.
for earlier in '' '522 6\n' '522\n' '522 6\0\n'; do
  for line in '522 6\r' 522 '999 6' xy '\0' ' \0 ' '522 6\0'; do
    check 2 "$cut_short" "printf '$earlier%b' '$line' | $boat"
  done
done
for input in 'head -c -1 day.txt' 'head -c -2 day.txt' 'cat day.txt; printf "522 6 1:"'; do
  check 2 "$cut_short" "($input) | $boat"
  check 2 "$cut_short" "($input) | $boat --only 1"
done
for input in 'printf none' 'echo none; printf none' 'echo none; printf 522' 'echo none; cat day.txt; printf 522'; do
  check 2 "$cut_short" "($input) | $boat"
done

# Input that's missing isn't a day with no hauls, whatever the options.
for options in '' '--revision 1' '--only ""'; do
  check 2 "$empty" "$boat $options < /dev/null"
  check 2 "$empty" "printf '\n\n' | $boat $options"
done

# That has to be stated, by a whole line that stands alone.
for input in 'none\n' '\n\nnone\n' 'none\n\n ' ' \tnone \r\n'; do
  check 0 $no_hauls "printf '$input' | $boat"
  check 0 0100016ce74fb4 "printf '$input' | $boat --revision 1"
done
for input in 'echo none; cat day.txt' 'cat day.txt; echo none' 'echo none; echo none'; do
  check 2 "$not_alone" "($input) | $boat"
done

# Nothing but the bare word will do.
for word in None NONE no nonesuch 'none 6' 'none none'; do
  check 2 "$not_a_number: ${word% *}" "echo $word | $boat"
done
check 2 'boat: a line has a zero byte' "printf 'none\\0\n' | $boat"

# The office hears of no hauls just when the boat was told so, and otherwise of each haul or of nothing.
# Each letter of a mix is a line of the input: b is blank, n is none, h is a haul and x is junk.
for mix in '' $(mixes_of b n h x); do
  printf %s "$mix" | sed 's/./&\n/g' | sed 's/n/none/; s/b/ \t\r/; s/h/523 6/' > "mix.$mix"
  filled=$(echo "$mix" | tr -d b)
  for revision in 0 1; do
    send="$boat --revision $revision < mix.$mix"
    heading=$(echo "$day, revision $revision," | sed 's/ revision 0,//')
    case $filled in
      '') check 2 "$empty" "$send" ;;
      n) check 0 "$heading no hauls" "$send | ./office" ;;
      *n*) check 2 "$not_alone" "$send" ;;
      *x*) check 2 "$not_a_number: x" "$send" ;;
      *) check 0 "$(seq -f "$heading haul %g of ${#filled}: 523 6" ${#filled})" "$send | ./office" ;;
    esac
  done
done

# Wherever its input fails, the boat sends nothing, and gives the system's reason and no other.
for cut in $(cuts_of ragged.txt); do
  check 2 "$reset" "./then_reset $boat < $cut"
done

# So input that fails isn't taken for input that's empty, for a day with no hauls or for a weight.
for input in '' ' ' none 'none\n' 'none\n522 6\n' '522 6 1:42' '522 6 1:'; do
  check 2 "$reset" "printf '$input' | ./then_reset $boat"
done
check 2 "boat: can't read the hauls: Is a directory" "$boat < ."
