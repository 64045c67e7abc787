# Reviews

## 2027-01-09, at 1c30883
No bug was found.

### What was tried, on the built program
- 300 random games of 1 to 5 rounds, mixing cards, `level`, `undo`, hints, quitting and resuming. Each
  ended with the same file and scores as its remaining cards played straight through, and a separate
  referee agreed with the scores. Each `level` changed just the file's `level` line, at once.
- The 75 of those that never changed level, against the build from before `level`. They played the same
  cards, and so did that build's saves when resumed halfway.
- Odd lines and file names: tabs, NUL, bad UTF-8, 255 and 256 bytes, and a line of 10 MB. The limits of
  `--seed` and `--rounds`, as options and in a file.
- Files that are malformed, doubled, cut at each of their first 420 bytes, linked, or read from a pipe.
  A file or its folder replaced or removed during a game. The program piped into itself.
- 200 kills during updates, which always left a whole save, and 50 races of four games for one name,
  which just one always won.

### For the owner to decide
README.md or NOTES.md allows each of these, but a player could be hurt by it.

1. **"Your game is saved" is said without looking at the file.** Resume `game.txt`, delete it from another
   terminal, and type `quit`. It prints `Your game is saved in game.txt. Goodbye!`, and the game is gone.
   Should leaving write the file once more?
2. **An update replaces whatever has the name.** You've settled this, but `level` now updates the file
   too, so it takes no card to lose something. Resume one file in two terminals, play three tricks in
   one, and type `level easy` in the other: the three tricks are lost, and both say that the game is
   saved. Notes that were put under that name during the game were overwritten too, and so was another
   file that the game's link had been pointed at.
3. **A file that's cut inside its last card can pass for another game.** With seed 7, a file that ends
   `R12` and loses the `2` resumes with `You play R1.`, and is rewritten that way. The program's own writes
   never cut a file, but a bad copy could. It follows from letting the last line go without an ending.
4. **Very long games wait, with nothing on the screen to say why.** After `level hard`, the next card took
   2 s in round 20, 10 s in round 100 and 53 s in round 500, which is NOTES.md's open question. Resuming
   those games at hard once they were finished took as long, just to print the verdict.

### What README.md called proved
Four slips were put into scratch copies, and every claim still proved. The tests failed on each copy,
and the committed program has none of the slips. README.md now calls these things only tested.
- `save notes.txt` takes the name before it writes, and so overwrites someone's notes.
- An update returns without writing, even after `level`.
- After a change of level, the round silently starts again from its deal.
- Resuming drops all but the first trick of a round.

## 2027-01-09, at 330a5ff
A second review of the same code, looking where the first didn't. One bug was found. It loses a save,
but only one that's resumed in an unusual way.

### The bug: a save that's resumed as `/dev/stdin` or `/dev/fd/N` can be emptied
`ulimit -f 0` stands in for a disk that takes no more writes.

    printf 'B12\nS4\nsave game.txt\nquit\n' | tmp/main --seed 7      # game.txt has 84 bytes
    (ulimit -f 0; echo quit | tmp/main --resume /dev/fd/3 3< game.txt) | cat

- **The right answer:** `game.txt` still has its 84 bytes, as it does after `--resume game.txt` under the
  same limit. Rule 11 of NOTES.md says that an interrupted write leaves the earlier save or the new one,
  whole. README.md calls it proved that files are only changed by all-or-nothing writes.
- **What it did:** it printed `Couldn't save to /dev/fd/3.` before any card was typed, and left `game.txt`
  with 0 bytes. `--resume game.txt` then refuses it at line 1, so the game is lost.
- `--resume /dev/stdin < game.txt` does the same. A player might try that, since `--resume -` is refused.
- A kill is enough, with no limit set. Of 200 runs on `/dev/fd/N` that were killed while playing and taking
  back a card over and over, 11 left the file empty. Of 200 on the file's own name, none did.

### What else was tried, on the built program
- 600 hand-written games of 1 to 5 rounds, with cards that the computer didn't choose: random, all high,
  slow drums first, or running suits dry. They stopped at any seat's turn, and at and near a round's end.
  With one illegal card put in, each was refused at the right line, for the right reason, and left alone.
- In the unfinished ones, a change of level and then `undo` back to the round's start, 2,562 in all. The
  hand, pot, scores and `unseen` agreed with a separate model each time, and the trick and `hint` with
  resuming at that card.
- Hints in tricks 1 to 11, a gap that README.md names. For 326 cards in 80 positions, they were within
  sampling noise of a separate simulation, 0.3 of a trick at worst, once it broke ties in the same order.
- 6,300 watched rounds over the three levels. The totals agreed with the model, and no seat was favored.
  In 4,903 choices as last to the eleventh trick, the computer never took a card that was sure to pay less.
  Games shared by two, three and four players.
- A terminal: Ctrl-C, Ctrl-D (in mid-line too), a hang-up, stopping and continuing, arrow keys and pasted
  lines. The file always had the latest turn.
- Files and folders that are read-only or unreadable, with the game run without root's power to override
  modes. Each failure was reported, no file was harmed, and `save` to a new name rescued the game.
- Failed writes, too few file handles, a removed working folder, closed or full standard streams, a name
  that isn't UTF-8, repeated and misspelled options, and resuming 300 MB of noise (refused in 3 s).

### For the owner to decide
The first review's four questions are still open. NOTES.md allows these too.

5. **A game that ends while its file can't be written can't be saved elsewhere.** It prints
   `Couldn't save to NAME.` and the verdict, and exits with 0. Any earlier turn offers `save`, so if only
   the last write fails, just the last trick is lost.
6. **A name is taken just as it's typed, with no shell to help.** `save ~/game.txt` prints only
   `Couldn't save to ~/game.txt.` `save "my game"` keeps the quotes in the name, and an arrow key's code
   stays in it too, so that the name that's shown isn't the one to give `--resume`.
