# The office without --days, which prints each message's hauls as it comes, and the options that it refuses.

# A day arrives whole, in one message or in two, and either of those can be lost.
check 0 "$(booked "$haul_1" "$haul_2" "$haul_3" "$haul_4")" "lines $all_hauls | ./office"
check 0 "$(booked "$haul_1" "$haul_2" "$haul_3")" "lines $A | ./office"
check 0 "$(booked "$haul_4")" "lines $B | ./office"
check 0 "$day, no hauls" 'echo none | ./boat 1277 20825 30 | ./office'

# It prints a correction's revision, and prints a repeated message again.
check 0 "$day, revision 1, $haul_4" "lines $B1 | ./office"
check 0 "$day, revision 99, no hauls" 'echo none | ./boat 1277 20825 30 --revision 99 | ./office'
check 0 "$(booked "$haul_4" "$haul_4")" "lines $B $B | ./office"

# A message that can't be read doesn't stop the next.
check 1 "office: line 1: the message needs version 2 of the tables
$(booked "$haul_4")" "lines 02${A#01} $B | ./office"
check 1 "office: line 1: the message is damaged
$(booked "$haul_4")" "lines ${A%??} $B | ./office"
for padded_version in 8100 010000; do
  check 1 'office: line 1: the message is damaged' "lines $padded_version${B#01} | ./office"
done

# An office that's stopped while the link is open has printed the day that it took from it. Its
# complaint about the line after that shows how far it has got.
mkfifo link replies
timeout 20 ./office < link > printed 2> replies &
exec 3> link 4< replies
lines $A $B xy >&3
read -r _ <&4
kill $!
wait $! 2> /dev/null || true
exec 3>&- 4<&-
check 0 "$(booked "$haul_1" "$haul_2" "$haul_3" "$haul_4")" 'cat printed'

# The office answers each line in full before it waits for the next, however long its answer is.
{
  lines $A $B xy 02 $no_hauls
  for size in 30 340 4000; do
    repeated 99 "$(cat day.txt)" | ./boat 1277 20825 $size
  done
} > mixed
timeout 20 ./office < link > replies 2>&1 &
exec 3> link 4< replies
number=0
while read -r message; do
  number=$((number + 1))
  echo "$message" >&3
  echo "$message" | ./office 2>&1 | sed "s/line 1:/line $number:/" | while read -r expected; do
    read -r reply <&4 || true
    if [ "$reply" != "$expected" ]; then
      printf 'FAILED: line %s was answered with "%s", and not "%s"\n' $number "$reply" "$expected"
      exit 1
    fi
  done
done < mixed
exec 3>&- 4<&-
wait

# An office that can't write takes no more from the link, whatever the size of the message.
for message in $(grep ^01 mixed); do
  check 2 "office: line 1: can't write its hauls: Bad file descriptor" \
    "yes $message 2> /dev/null | timeout 20 ./office 1< /dev/null"
done

# It exits with 2 for options that it can't read.
for options in --day --traffic '--days --days' '--days --traffic --traffic' '--traffic --traffic' \
  '--days --traffic --days' '--days --traffic --other'; do
  check 2 'office: usage: office [--days [--traffic]] < MESSAGES' "lines $A $B | ./office $options"
done
