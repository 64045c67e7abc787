#!/bin/sh
# Plays a game through pipes, and answers each prompt only once it has arrived.
set -eu

mkfifo answers
timeout 60 "$PROGRAM" --seed 7 < answers | tee game | while IFS= read -r line; do
  case $line in
    "Your hand:"*) last_card=${line##* } ;;
    "Your turn. Follow"*) echo "${line##* }" ;;
    "Your turn."*) echo "$last_card" ;;
  esac
done > answers

# Every card that was offered was accepted, so no turn was asked for twice.
[ "$(grep -c '^Your turn' game)" = 48 ]
[ "$(grep -c '^The last trick sounds the GREAT GONG' game)" = 4 ]
tail -n 1 game | grep -qE '(wins?|share) the game'

# Input that can't be read is an error, and not a goodbye.
code=0
"$PROGRAM" < . > out 2> err || code=$?
[ "$code" = 1 ]
grep -q '^gong: ' err

# So is output that can't be written.
code=0
"$PROGRAM" --watch --rounds 1 >&- 2> err || code=$?
[ "$code" = 101 ]
grep -q "couldn't write" err

# A game that nobody is reading any more stops quietly, however long it was to be.
{
  code=0
  timeout 60 "$PROGRAM" --watch --rounds 1000000 2> err || code=$?
  echo "$code" > code
} | head -n 1 > out
[ "$(cat code)" = 141 ]
[ ! -s err ]
