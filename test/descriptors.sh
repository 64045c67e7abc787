#!/bin/sh
# Resumes a game under names that stand for an open file or a pipe, which can't be replaced whole.
set -eu

printf 'B12\nS4\nsave game.txt\nquit\n' | "$PROGRAM" --seed 7 > out
[ "$(wc -c < game.txt)" = 84 ]
cp game.txt before
ln -s /dev/fd/3 link
ln -s /dev/fd folder

# Checks that the last run resumed the game, said that it couldn't save, and left the file alone.
expect_unwritten() {
  grep -q '^Trick 3 of 12' out || { echo "$1 wasn't resumed"; exit 1; }
  cmp game.txt before || { echo "the save was changed through $1"; exit 1; }
  grep -qxF "Couldn't save to $1." out || { echo "no failure was reported for $1"; exit 1; }
  [ "$(tail -n 1 out)" = "You leave the game unfinished. Goodbye!" ]
}

descriptors="/dev/fd/3 //dev/fd/3 /dev/./fd/3 /dev/../dev/fd/3 /proc/self/fd/3 link folder/3"

# A disk that takes no more writes leaves the save whole, whatever it's called.
for name in game.txt $descriptors /dev/fd/4/game.txt; do
  (ulimit -f 0; echo quit | "$PROGRAM" --resume "$name" 3< game.txt 4< .) 2>&1 | cat > out
  expect_unwritten "$name"
done

(ulimit -f 0; "$PROGRAM" --resume /dev/stdin < game.txt) | cat > out
expect_unwritten /dev/stdin

# Even with room, nothing is written back to a descriptor, and a new name takes the game.
"$PROGRAM" --resume /dev/stdin < game.txt > out
expect_unwritten /dev/stdin

for name in $descriptors; do
  printf 'G12\nsave %s\n' "$name" | "$PROGRAM" --resume "$name" 3<> game.txt > out 2>&1
  expect_unwritten "$name"

  printf 'G12\nsave new\nundo\n' | "$PROGRAM" --resume "$name" 3< game.txt > out 2>&1
  [ "$(tail -n 1 out)" = "Your game is saved in new. Goodbye!" ]
  cmp new before
  rm new
done

# From its own folder, a descriptor looks like a plain link. Once its file has been replaced, it seems
# to lead to a missing "game.txt (deleted)", where the game mustn't be called saved.
(exec 3< game.txt; cd /dev/fd; echo G12 | "$PROGRAM" --resume 3) > out
[ "$(tail -n 1 out)" = "You leave the game unfinished. Goodbye!" ]
[ ! -e "game.txt (deleted)" ]
cmp game.txt before

# An update doesn't wait for anyone to come to the other end of a pipe.
mkfifo pipe
timeout 60 sh -c 'cat game.txt > pipe' &
echo G12 | timeout 60 "$PROGRAM" --resume pipe > out
wait
expect_unwritten pipe
[ -p pipe ]

# The input may be the pipe that the game came from. Leaving is an update too.
cat game.txt | "$PROGRAM" --resume /dev/stdin > out
diff - out <<'END'
Tricks Before the Gong (seed 7)

=== Round 1 of 4 ===

Trick 3 of 12   (You 0, Sari 0, Wayan 1, Dewi 0)
  . . .[o]. . . o . . . o . . . O   tempo 2, pot 1
  Wayan plays G3. Tak-tak! The tempo quickens to 3.
  Dewi plays G2. Dhung... The tempo slows to 2.
Couldn't save to /dev/stdin.
Your hand: B7 B11 | G8 G10 G12 | R1* R8 R9 R12 | S1*
At tempo 2, this trick stops 2 beats short of a gong.
Your turn. Follow Gambang: G8 G10 G12
Couldn't save to /dev/stdin.
You leave the game unfinished. Goodbye!
END
