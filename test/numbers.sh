#!/bin/sh
# Checks that the built program, $PROGRAM, still gives each number the puzzle that it always has.
#
# Don't update the sums to suit a change. Someone has printed these puzzles, and will want their
# keys. A new version of Stet could change them too, by changing its random numbers.
set -eu

# Prints a checksum of the yards and the dogs, for these numbers at every grade of one size.
sum_of() {
  size=$1
  shift
  for grade in easy medium hard; do
    [ "$size $grade" != "4 hard" ] || continue
    for seed in "$@"; do
      "$PROGRAM" out --size "$size" --grade "$grade" --seed "$seed" > /dev/null
      grep '\[[A-Z]\]' "out/dogs-${size}x$size-$grade-$seed-key.txt"
    done
  done | cksum | cut -d ' ' -f 1
}

status=0
while read -r size sum seeds; do
  if [ "$(sum_of "$size" $seeds)" != "$sum" ]; then
    echo "At size $size, one of these numbers now gives another puzzle: $seeds"
    status=1
  fi
done <<END
4 3903614528 0 1 2 3 4 5 6 7 8 999999
5 1672715937 0 1 2 3 4 5 6 7 8 999999
6 586095242 0 1 2 3 4 5 6 7 8 999999
7 859509534 0 1 2 3 4 5 6 7 8 999999
8 1568325587 0 1 2 3 4 5 6 7 8 999999
9 1755610369 0 1 2 3 4 5 6 7 8 999999
10 2020365206 0 1 2
11 3646421140 0 1 2
12 1346961509 0 1 2
15 136344664 5
END
exit $status
