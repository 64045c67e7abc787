# Notes

## Open questions
SPEC.md is a short brief. Where it could be read two ways, this is how it was read.

- **Does a fast trick stop at a gong, or ring it in passing?** It stops there, and its spare beats
  are lost, since the brief has tricks wait "until one lands on a gong". So tempos 2 and 3 both take
  two tricks from one gong to the next, and a steady round pays just the same at either. Keeping the
  spare beats would make 3 really faster.
- **How much is "part" of the pot?** Half, rounded up.
- **Which cards are drums, and when do they act?** The 1, 2 and 3 of each suit. A drum sets the tempo
  to its number at once, so it counts for the trick that it's played in.
- **Should a game stop as soon as its output can't be written?** On a full disk it plays on to the end,
  however many rounds that is, and only then reports the loss.
- **Should there be a longest line?** There's none, and a line takes about three times its size in
  memory, so endless input with no newline would use it all up.

## Rules that must always hold
1. A player who has a card of the suit that was led must play one, and any other play is allowed.
2. The highest card of the suit that was led wins the trick.
3. Every trick is paid out exactly once, at a gong, to whoever won the trick that landed on it.
4. No tempo skips a gong.
5. The last trick clears the pot.
6. A computer player never imagines a card in the hand of someone who has shown that suit to be empty.
7. A computer player never sees another player's hand.
8. In a round, real or imagined, each of the 48 cards is in exactly one hand or has been played once.

## Other rules
- Each round starts on the great gong's beat, at tempo 2, with an empty pot.
- You lead the first round, and the opening lead moves on one seat each round.
- Players who tie for the most tricks share the game.
- A seed gives the same deals however they're played. With the same level and the same cards from
  you, it gives the same game, and asking for a hint doesn't change that.
- A line that isn't a legal card or a command is refused with the reason, and you're asked again. A
  blank line shows the commands.
- Case and surrounding spaces don't matter, and a card may end in `*`. `q` is `quit`, and `?` is `help`.
- `quit`, or the end of the input, leaves the game with no winner, and exits with 0. Input that can't
  be read exits with 1, a wrong option with 2, output that can't be written with 101, and a closed pipe
  with 141.
