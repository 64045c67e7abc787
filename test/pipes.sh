#!/bin/sh
# Plays a game through pipes, and answers each prompt only once it has arrived.
set -eu

mkfifo answers
timeout 60 "$PROGRAM" --seed 7 < answers | tee game | while IFS= read -r line; do
  case $line in
    "Your hand:"*) last_card=${line##* } ;;
    "Your turn. Follow"*) echo "${line##* }" ;;
    "Your turn."*) echo "$last_card" ;;
  esac
done > answers

# Every card that was offered was accepted, so no turn was asked for twice.
[ "$(grep -c '^Your turn' game)" = 48 ]
[ "$(grep -c '^The last trick sounds the GREAT GONG' game)" = 4 ]
tail -n 1 game | grep -qE '(wins?|share) the game'

# Input that can't be read is an error, and not a goodbye.
code=0
"$PROGRAM" < . > out 2> err || code=$?
[ "$code" = 1 ]
grep -q '^gong: ' err
