# Each message that the boat sends reaches a pile as one whole line.

long_haul=$(tail -n 1 day.txt)
repeated 99 "$long_haul" > long.txt
repeated 99 "673 10$(printf ' %s:500' 1 2 3 4 5 6 7 8 9 14 21 22 23 24 30 31 34 36)" > fullest.txt
echo none > none.txt

# Another writer can only come between two writes, so each message has to be one, however long it is.
# The fullest day as one message is longer than the C library's buffer.
for hauls in fullest.txt long.txt day.txt none.txt; do
  for options in 4000 '4000 --revision 99' 2100 340 50; do
    boat="./boat 1277 20825 $options"
    check 0 "$($boat < $hauls)" "./one_line_per_write $boat < $hauls"
  done
done
check 0 "$(./boat 1277 20825 340 --only 1,3-99 < fullest.txt)" \
  './one_line_per_write ./boat 1277 20825 340 --only 1,3-99 < fullest.txt'
check 2 "boat: can't write the messages" './boat 1277 20825 30 < day.txt 1< /dev/null'

# So two boats that append to one pile at once don't tear each other's lines.
both_days=$(for vessel in 1277 1278; do
  echo "vessel $vessel, day 20825, revision 0: complete"
  seq -f "  haul %g of 99: $long_haul" 99
  echo '  total: 1:1191960 2:30690 3:217800 5:727650 6:9405 8:4059 9:15840'
  echo '  traffic: messages 99, bytes 2277, superseded 0'
done)
for _ in $(seq 300); do
  : > pile
  for vessel in 1277 1278; do ./boat $vessel 20825 30 < long.txt >> pile & done
  wait
  check 0 "$both_days" './office --days --traffic < pile'
  check 0 198 'wc -l < pile'
done
