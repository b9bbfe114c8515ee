#!/bin/sh
# Builds the library and its callers in C, and then runs hosts/c/tests.c and the checks in test/hosts.
# It runs in the package's folder.
set -eu

work=$(mktemp -d)
trap 'rm -rf "$work"' EXIT

stet build --lib c catchpack.stet -o "$work/lib"
for program in boat office tests; do
  cc -O2 -Wall -Wextra -Werror -iquote "$work/lib" "hosts/c/$program.c" hosts/c/tables.c \
    "$work/lib/libcatchpack.a" -pthread -o "$work/$program"
done
for helper in one_line_per_write then_reset; do
  cc -O2 -Wall -Wextra -Werror "test/hosts/$helper.c" -o "$work/$helper"
done

checks=$PWD/test/hosts
cp hosts/c/day.txt "$work"
cd "$work"
./tests

# Each file of checks gets a shell of its own, so that none relies on another's variables.
. "$checks/helpers.sh"
. "$checks/samples.sh"
for name in boat boat_input boat_output office office_input office_days limits; do
  (. "$checks/$name.sh")
done
