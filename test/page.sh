#!/bin/sh
# Makes the fullest pages with the built program, $PROGRAM, in an empty folder.
set -eu

dogs() {
  for _ in $(seq "$1"); do
    echo 'dog: Señor Désiré Waffles, shepherd mix, 4 years, <25 kg, good with cats & kids: ask us'
  done
}

# Checks that page $1 has the puzzle that size $2, grade $3 and number $4 give alone.
is_as_alone() {
  "$PROGRAM" alone --size "$2" --grade "$3" --seed "$4" > /dev/null
  grep '\[[A-Z]\]' "alone/dogs-$2x$2-$3-$4-key.txt" > expected
  grep '\[[A-Z]\]' "out/$1-$2x$2-$3-$4-key.txt" | diff expected -
}

mkdir issues
{ echo 'paper: letter'; echo 'puzzle: 16 hard 18446744073709551615'; dogs 16; } > issues/one.txt
"$PROGRAM" out --page issues/one.txt > printed
[ "$(grep -c '^Yard [A-P]: Señor Désiré Waffles$' printed)" = 16 ]
[ "$(grep -c '>Señor Désiré Waffles<' out/one-page.svg)" = 16 ]
is_as_alone one 16 hard 18446744073709551615

{ echo 'paper: letter'; printf 'puzzle: 9 hard %s\n' 1 2 3 4; dogs 9; } > four.txt
"$PROGRAM" out --page four.txt > /dev/null
for seed in 1 2 3 4; do is_as_alone four 9 hard "$seed"; done

# The largest answer from last issue changes only the page, which gains its 16 dogs.
mkdir with without
{ echo 'puzzle: 16 hard 18446744073709551615'; dogs 8; } > without/may.txt
{ echo 'last: 16 hard 1'; cat without/may.txt; } > with/may.txt
"$PROGRAM" without --page without/may.txt > /dev/null
"$PROGRAM" with --page with/may.txt | grep -x 'Last issue: 16 by 16, hard, no. 1' > /dev/null
diff -x may.txt -x may-page.svg without with
[ "$(grep -c '<ellipse' with/may-page.svg)" -eq $(($(grep -c '<ellipse' without/may-page.svg) + 16)) ]

# A folder that works for a single puzzle works for a page.
mkdir -p spelled/in
ln -s spelled link
echo 'puzzle: 4 easy 1' > small.txt
for folder in spelled/. spelled/in/../. link link/. "$PWD/spelled/."; do
  "$PROGRAM" "$folder" --size 4 > /dev/null
  "$PROGRAM" "$folder" --page small.txt > /dev/null
  rm spelled/small-page.svg
done

# Nothing else is left in the folder.
[ "$(ls -A out | wc -l)" -eq 14 ]
