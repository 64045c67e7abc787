# Notes

## Rules that must always hold
1. A player who has a card of the suit that was led must play one, and any other play is allowed.
2. The highest card of the suit that was led wins the trick.
3. Every trick is paid out exactly once, at a gong, to whoever won the trick that landed on it.
4. No tempo skips a gong.
5. The last trick clears the pot.
6. A computer player never imagines a card in the hand of someone who has shown that suit to be empty.
7. A computer player never sees another player's hand.
8. In a round, real or imagined, each of the 48 cards is in exactly one hand or has been played once.
9. However you save, resume, take back and change the level, you get just the game that you'd have had
   by playing, straight through, the cards that you didn't take back, each at the level that it was
   played at. So a change of level never changes a hand, a card that's been played or a score, and a
   level at which no card is played leaves no trace.
10. No file can put a game in a position that the rules forbid.
11. Saving never destroys anything that this run didn't read or write, and an interrupted write leaves
    the earlier save or the new one, whole. This has one limit. Runs of the game take turns at a file,
    but other programs don't, so what one writes in the instant between the game's comparing the file
    and replacing it is lost.
12. When you're told on leaving that your game is saved, that file holds it as it stands.

## Other rules
### Playing
- A trick that stops at a gong loses its spare beats, so tempos 2 and 3 both take two tricks from one
  gong to the next.
- A line that isn't a legal card or a command is refused with the reason, and you're asked again. A
  blank line shows the commands. A line may be any length, and one that isn't UTF-8 is refused.
- In what you type, surrounding spaces don't matter, nor does case outside a file's name, and a card
  may end in `*`. Tabs, carriage returns and form feeds count as spaces there, so `save` only refuses
  them inside a name. `q` is `quit`, and `?` is `help`.
- `undo` prints `You take back S4.`, and then that trick again from its heading. With no card of yours
  in the round, it prints `Nothing to take back in this round.`
- `level hard` prints `The level is now hard.` and updates the game's file, even if that was the level
  already. `level` alone prints `The level is hard.`, and with any other words,
  `Type level and easy, normal or hard.` Each asks again.

### Leaving and exit codes
- Leaving ends the game with no winner, and exits with 0. So does a game that's played to its end,
  even if its last write fails.
- Input that can't be read exits with 1. That isn't leaving, and nor is Ctrl-C, so neither updates the
  game's file.
- A wrong option exits with 2. `--resume` with `--seed`, `--level`, `--rounds` or `--watch` is one, even
  at the default.
- A closed pipe exits with 141. A game whose output can't be written otherwise plays on to its end, and
  only then reports the loss and exits with 101.

### Saving
- `save` makes no folders. It refuses a missing name, a name that it can't write, and one that anything
  else has, even a folder, a broken link or this game's earlier save. A game's own file is known by its
  name as it's spelled, so `./game.txt` is taken while the game is kept in `game.txt`.
- A save whose name has a control character can be resumed, and is updated, though `save` refuses that
  name.
- A file is compared by its bytes, so one that's put back as this run left it is updated again. A write
  that the disk reports as failed may have landed anyway, so until one succeeds, what such a write was
  saving counts as this run's own too. One that a full disk refused doesn't.
- A file that can't be compared gets the plain `Couldn't save to NAME.` That's a pipe, a device, or a
  file that can't be read or written. A folder gets `something else has changed it`. Each is left as it
  is.
- A descriptor that's named from inside its folder, as by `--resume 3` in /dev/fd, passes for a link. Its
  file is replaced once, whole, and every later update reports that something else has changed it.
- An update never waits on a pipe or a terminal. It does wait while another run is writing the file.
- A failed update prints its line just before your hand, the verdict or the farewell, or after
  `The level is now hard.`

### Resuming
- A resumed game shows the title, the latest totals, the round's heading and the current trick. A
  finished one shows the title, the totals and the verdict, and its file isn't written.
- In a file, cards are in capitals, with no `*` and one space between them, and no line is blank. Lines
  may end in CR LF, and the last needn't end at all.
- A file that's refused exits with 1, and standard error names it and its first bad line. A short line
  that isn't the last is itself the bad one, and so is a line of the heading that's missing.
- A computer player's cards in a file stand, whatever it would have chosen, until you take back a card
  of yours that came before them. From there it chooses for itself.
