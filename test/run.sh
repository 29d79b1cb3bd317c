#!/bin/sh
# Runs the built program, $PROGRAM, in an empty folder.
set -eu

"$PROGRAM" first --seed 42 > printed
grep -q '^Grade: medium' printed
"$PROGRAM" second --seed 42 > /dev/null
diff -r first second

# The largest grid.
"$PROGRAM" large --size 26 --grade hard --seed 5 > /dev/null
[ "$(grep -c ' sits at ' large/dogs-26x26-hard-5-key.txt)" = 26 ]
# It's still the same puzzle. numbers.sh checks that of the smaller sizes.
[ "$(grep '\[[A-Z]\]' large/dogs-26x26-hard-5-key.txt | cksum | cut -d ' ' -f 1)" = 901032229 ]
