# Reviews

## 2027-01-09, at 1c30883
No bug was found.

### What was tried, on the built program
- 300 random games of 1 to 5 rounds, mixing cards, `level`, `undo`, hints, quitting and resuming. Each
  ended with the same file and scores as its remaining cards played straight through, and a separate
  referee agreed with the scores. Each `level` changed just the file's `level` line, at once.
- The 75 of those that never changed level, against the build from before `level`. They played the same
  cards, and so did that build's saves when resumed halfway.
- Odd lines and file names: tabs, NUL, bad UTF-8, 255 and 256 bytes, and a line of 10 MB. The limits of
  `--seed` and `--rounds`, as options and in a file.
- Files that are malformed, doubled, cut at each of their first 420 bytes, linked, or read from a pipe.
  A file or its folder replaced or removed during a game. The program piped into itself.
- 200 kills during updates, which always left a whole save, and 50 races of four games for one name,
  which just one always won.

### For the owner to decide
README.md or NOTES.md allows each of these, but a player could be hurt by it.

1. **"Your game is saved" is said without looking at the file.** Resume `game.txt`, delete it from another
   terminal, and type `quit`. It prints `Your game is saved in game.txt. Goodbye!`, and the game is gone.
   Should leaving write the file once more?
2. **An update replaces whatever has the name.** You've settled this, but `level` now updates the file
   too, so it takes no card to lose something. Resume one file in two terminals, play three tricks in
   one, and type `level easy` in the other: the three tricks are lost, and both say that the game is
   saved. Notes that were put under that name during the game were overwritten too, and so was another
   file that the game's link had been pointed at.
3. **A file that's cut inside its last card can pass for another game.** With seed 7, a file that ends
   `R12` and loses the `2` resumes with `You play R1.`, and is rewritten that way. The program's own writes
   never cut a file, but a bad copy could. It follows from letting the last line go without an ending.
4. **Very long games wait, with nothing on the screen to say why.** After `level hard`, the next card took
   2 s in round 20, 10 s in round 100 and 53 s in round 500, which is NOTES.md's open question. Resuming
   those games at hard once they were finished took as long, just to print the verdict.

### What README.md called proved
Four slips were put into scratch copies, and every claim still proved. The tests failed on each copy,
and the committed program has none of the slips. README.md now calls these things only tested.
- `save notes.txt` takes the name before it writes, and so overwrites someone's notes.
- An update returns without writing, even after `level`.
- After a change of level, the round silently starts again from its deal.
- Resuming drops all but the first trick of a round.
