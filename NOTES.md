# Notes

## Open questions
SPEC.md is a short brief. Where it could be read two ways, this is how it was read.

- **Does a fast trick stop at a gong, or ring it in passing?** It stops there, and its spare beats
  are lost, since the brief has tricks wait "until one lands on a gong".
- **How much is "part" of the pot?** Half, rounded up.
- **Which cards are drums, and when do they act?** The 1, 2 and 3 of each suit. A drum sets the tempo
  to its number at once, so it counts for the trick that it's played in.

## Rules that must always hold
1. A player who has a card of the suit that was led must play one, and any other play is allowed.
2. The highest card of the suit that was led wins the trick.
3. Every trick is paid out exactly once, at a gong, to whoever won the trick that landed on it.
4. No tempo skips a gong.
5. The last trick clears the pot.
6. A computer player never imagines a card in the hand of someone who has shown that suit to be empty.
7. A computer player never sees another player's hand.
