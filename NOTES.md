# Notes

## Open questions
- **Is it acceptable that rule 11 has a gap of an instant?** It was taken to be. Runs of this game take
  turns at a file, but other programs don't. The file is compared just before the new save is renamed
  over it, and what another program writes between those two steps is lost.
- **Which line is right when the file can't be compared at all?** If a pipe, a device or a file that
  can't be read or written has taken its name, the plain `Couldn't save to NAME.` is printed. A folder
  gets `something else has changed it`. Each is left as it is.

## Rules that must always hold
1. A player who has a card of the suit that was led must play one, and any other play is allowed.
2. The highest card of the suit that was led wins the trick.
3. Every trick is paid out exactly once, at a gong, to whoever won the trick that landed on it.
4. No tempo skips a gong.
5. The last trick clears the pot.
6. A computer player never imagines a card in the hand of someone who has shown that suit to be empty.
7. A computer player never sees another player's hand.
8. In a round, real or imagined, each of the 48 cards is in exactly one hand or has been played once.
9. However you save, resume and take back, you get just the game that you'd have had by playing,
   straight through, the cards that you didn't take back, each at the level that it was played at.
10. No file can put a game in a position that the rules forbid.
11. Saving never destroys anything that this run didn't read or write, and an interrupted write leaves
    the earlier save or the new one, whole.
12. Changing the level never changes a hand, a card that's been played or a score.
13. A game whose level is never changed plays as it did before there was a `level` command, and saves
    from then still open.
14. When you're told on leaving that your game is saved, that file holds it as it stands.

## Other rules
- Each round starts on the great gong's beat, at tempo 2, with an empty pot.
- A trick that stops at a gong loses its spare beats, so tempos 2 and 3 both take two tricks from one
  gong to the next.
- You lead the first round, and the opening lead moves on one seat each round.
- Players who tie for the most tricks share the game.
- A seed gives the same deals however they're played. With the same level and the same cards from
  you, it gives the same game, and asking for a hint doesn't change that.
- A line that isn't a legal card or a command is refused with the reason, and you're asked again. A
  blank line shows the commands. A line may be any length, and one that isn't UTF-8 is refused.
- In what you type, surrounding spaces don't matter, nor does case outside a file's name, and a card
  may end in `*`. Tabs, carriage returns and form feeds count as spaces there, so `save` only refuses
  them inside a name. `q` is `quit`, and `?` is `help`.
- `quit`, or the end of the input, leaves the game with no winner, and exits with 0. Input that can't
  be read exits with 1, a wrong option with 2, output that can't be written with 101, and a closed pipe
  with 141.
- A game whose output can't be written plays on to its end, and only then reports the loss.
- `undo` prints `You take back S4.`, and then that trick again from its heading. With no card of yours
  in the round, it prints `Nothing to take back in this round.`
- `save` makes no folders. It refuses a missing name, a name that it can't write, and one that anything
  else has, even a folder, a broken link or this game's earlier save.
- `save` refuses a control character even in the name that an old save was resumed from. That file is
  still updated.
- A game's file is known by its name as it's spelled, so `./game.txt` is taken while the game is kept
  in `game.txt`.
- A file is compared by its bytes, so one that's put back as this run left it is updated again.
- A write that the disk reports as failed may have landed anyway. So until one succeeds, what such a
  write was saving counts as this run's own too. One that a full disk refused doesn't.
- A descriptor that's named from inside its folder, as by `--resume 3` in /dev/fd, passes for a link. Its
  file is replaced once, whole, and every later update reports that something else has changed it.
- An update never waits on a pipe or a terminal. It does wait while another run is writing the file.
- A failed update prints its line just before your hand, the verdict or the farewell, or after
  `The level is now hard.` A game whose last write fails still ends, and exits with 0.
- Input that can't be read isn't leaving, and nor is Ctrl-C, so neither updates the file.
- A resumed game shows the title, the latest totals, the round's heading and the current trick. A
  finished one shows the title, the totals and the verdict, and its file isn't written.
- `--resume` with `--seed`, `--level`, `--rounds` or `--watch` is a wrong option, even at the default.
- In a file, cards are in capitals, with no `*` and one space between them, and no line is blank. Lines
  may end in CR LF, and the last needn't end at all.
- A file that's refused exits with 1, and standard error names it and its first bad line. A short line
  that isn't the last is itself the bad one, and so is a line of the heading that's missing.
- A computer player's cards in a file stand, whatever it would have chosen, until you take back a card
  of yours that came before them. From there it chooses for itself.
- `level hard` prints `The level is now hard.` and updates the game's file, even if that was the level
  already. `level` alone prints `The level is hard.`, and with any other words,
  `Type level and easy, normal or hard.` Each asks again.
- The computer's next cards depend on the seed, the cards so far and the present level, and not on
  what the level was before. So changing it and changing it back, with no card between, does nothing.
