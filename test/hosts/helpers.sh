# What the checks in this folder are written with.

# check STATUS OUTPUT COMMAND: the command has to exit with that status, and print just that.
check() {
  local status=0 output
  output=$(set +e; eval "$3" 2>&1) || status=$?
  if [ "$status" != "$1" ] || [ "$output" != "$2" ]; then
    printf 'FAILED: %s\nIt exited with %s, and printed:\n%s\n' "$3" "$status" "$output"
    exit 1
  fi
}

# lines TEXT...: prints each on a line of its own.
lines() { printf '%s\n' "$@"; }

# repeated COUNT TEXT: prints the text over and over, up to that many lines.
repeated() { yes "$2" 2> /dev/null | head -n "$1"; }

# cuts_of FILE: saves the file's first byte, its first two and so on, and prints the names of those copies.
cuts_of() {
  local size
  for size in $(seq "$(wc -c < "$1")"); do
    head -c "$size" "$1" > "$1.$size"
    echo "$1.$size"
  done
}

# whole_lines FILE: prints just the lines that have their newline.
whole_lines() { head -n "$(wc -l < "$1")" "$1"; }

# is_cut_short FILE: whether anything but blanks follows the last newline.
is_cut_short() { [ -n "$(tail -n +$(($(wc -l < "$1") + 1)) "$1" | tr -d ' \t\r')" ]; }

# mixes_of LETTER...: prints every word of one, two or three of those letters.
mixes_of() {
  local first second third
  for first; do
    echo "$first"
    for second; do
      for third in '' "$@"; do echo "$first$second$third"; done
    done
  done
}

# orders_of WORD...: prints each order that the words can be in, one to a line.
orders_of() {
  local first
  if [ $# -eq 1 ]; then
    echo "$1"
    return
  fi
  for _ in "$@"; do
    first=$1
    shift
    orders_of "$@" | sed "s/^/$first /"
    set -- "$@" "$first"
  done
}

# check_day ENTRY TRAFFIC MESSAGE...: the office has to give that entry for the pile, and with --traffic that
# line too, whatever the order of the messages and even if each comes twice.
check_day() {
  local entry=$1 with_traffic pile
  with_traffic=$(lines "$1" "$2")
  shift 2
  orders_of "$@" | sort -u | while read -r order; do
    check 0 "$with_traffic" "lines $order | ./office --traffic --days"
    for pile in "$order" "$order $order"; do
      check 0 "$entry" "lines $pile | ./office --days"
      check 0 "$with_traffic" "lines $pile | ./office --days --traffic"
    done
  done
}
