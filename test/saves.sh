#!/bin/sh
# Saves and resumes games on a real disk.
set -eu

# A name is taken whatever has it, and a save may go outside the working folder.
mkdir folder
mkfifo pipe
ln -s nowhere broken
ln -s notes link
echo "Buy rice." > notes
printf 'save %s\n' folder pipe broken link | "$PROGRAM" > out
[ "$(grep -c ' already exists\. ' out)" = 4 ]
[ "$(cat notes)" = "Buy rice." ]
[ ! -e nowhere ]

here=$PWD
(cd folder && printf 'save %s\n' ../above "$here/whole path" | "$PROGRAM" --seed 7 > out)
[ -s above ]
cmp above "whole path"

# A game that's resumed through a link is kept in the file that it leads to.
ln -s above shortcut
echo B12 | "$PROGRAM" --resume shortcut > out
[ -L shortcut ]
[ "$(tail -n 1 above)" = "B12 B2 B9 B3" ]

# A long game, resumed before its last trick, ends as it did when it was played straight through.
"$PROGRAM" --watch --level easy --rounds 500 --seed 1 > watched
{
  printf 'Tricks Before the Gong\nseed 1\nlevel easy\nrounds 500\n'
  awk '$2 == "plays" { sub(/\./, "", $3); printf "%s%s", $3, ++count % 4 ? " " : "\n" }' watched
} > whole
sed '$d' whole > long
tail -n 1 whole | tr ' ' '\n' | "$PROGRAM" --resume long > out
cmp long whole
[ "$(grep '^In all' out | tail -n 1)" = "$(grep '^In all' watched | tail -n 1 | sed s/Ketut/You/)" ]

# A long game whose level is changed at your lead in round 489 goes on just as its file does.
head -n $((4 + 488 * 12)) whole > changed
sed 's/^level easy$/level normal/' changed > edited
awk 'BEGIN {
  for (n = 0; n < 144 * 48; n++) print substr("BGRS", n % 4 + 1, 1) (int(n / 4) % 12 + 1)
}' > deck
{ echo level normal; cat deck; } | "$PROGRAM" --resume changed > out
"$PROGRAM" --resume edited < deck > out
[ "$(wc -l < changed)" = $((4 + 500 * 12)) ]
cmp changed edited
