# Tricks Before the Gong

This is a trick-taking card game for the terminal, shaped like a cycle of gamelan music. You play
against three computer players. The tricks that you win wait in a pot until one lands on a gong, so it
matters when you play your high cards.

## Building and playing
The game is written in Stet. Build it with `stet build`, and then start it in one of these ways:

    tmp/main                            # Play four rounds at the normal level.
    tmp/main --level hard --rounds 1    # The levels are easy, normal and hard.
    tmp/main --watch --seed 1           # Watch four computer players.

At your turn, type a card, such as `S7`, or one of these commands:

| Command | What it does |
|-|-|
| `hint` | It shows how many tricks you can expect from each card that you may play. |
| `unseen` | It lists the cards that the others hold between them, and who has run out of a suit. |
| `undo` | It takes back your last card and all played since, as often as you like within a round. |
| `save NAME` | It keeps the game in a file from now on. |
| `level` | It names the level. Add `easy`, `normal` or `hard` to change it. |
| `rules`, `help` | They show the rules and the commands again. |
| `quit` | It leaves the game, and so does the end of the input. |

Every game prints its seed, and `--seed` gives you those deals again, however you play them. With the
same level and the same cards from you, it gives the same game, whether or not you ask for hints. This
example plays `B12` and then `S4`, and shows the second trick:

    $ printf 'B12\nS4\n' | tmp/main --seed 7 | grep -A 9 '^Trick 2'
    Trick 2 of 12   (You 0, Sari 0, Wayan 0, Dewi 0)
      . .[.]o . . . o . . . o . . . O   tempo 3, pot 1
    Your hand: B7 B11 | G8 G10 G12 | R1* R8 R9 R12 | S1* S4
    At tempo 3, this trick sounds a small gong, for 1 trick.
    Your turn. Lead any card.
      You play S4.
      Sari plays S7.
      Wayan plays S12.
      Dewi plays S2. Dhung... The tempo slows to 2.
      Wayan wins with S12. (gong) Wayan collects 1 trick, leaving 1 in the pot.

The row of dots is the cycle, where `o` is a small gong, `O` is the great gong and the brackets mark the
present beat. A star marks a drum.

## The rules
- The suits are Bonang, Gambang, Rebab and Saron, ranked 1 to 12, with no trumps. A hand has 12 cards.
- Each round starts on the great gong's beat, at tempo 2, with an empty pot. You lead the first, and the
  opening lead moves on one seat each round.
- Follow suit if you can. The highest card of the suit that was led wins, and its player leads next.
- Each trick goes into the pot, and moves the music on by the tempo, round a cycle of 16 beats. The
  music always stops at a gong.
- A small gong, on beat 4, 8 or 12, pays the trick's winner half the pot, rounded up. The great gong,
  on beat 16, pays it all. The last trick sounds the great gong on any beat.
- A 1, 2 or 3 is a drum, which sets the tempo to its number, starting with the trick that it's in.
- Whoever collects the most tricks over all the rounds wins, and players who tie share the game.

## The computer players
Before each card, a computer player imagines 2, 20 or 400 deals of the cards that it can't see,
depending on the level. It plays each one out by a rule of thumb, and picks the card that paid best.
`hint` does the same for you, with 1,000 deals. Its numbers suppose that everyone, including you,
plays the rest of the round by that rule of thumb.

You can change the level at any of your turns, and it holds from the computer players' next card on.
Changing it isn't a move, so `undo` leaves it alone, and a saved game resumes at the new level.

When you resume a game, the computer players think through their earlier turns again. After a change of
level, your next card or `undo` waits while they do the same. That takes about 0.15 seconds for each
round at the hard level.

## Saving and resuming
`save NAME` writes the game to a new file. The game then updates that file before each of your turns,
when you set the level, when you leave and when the game ends. On leaving, you're only told that your
game is saved if that last update succeeds. `--resume NAME` goes on with a game, and keeps it in the
same file.

    $ printf 'B12\nS4\nsave game.txt\nquit\n' | tmp/main --seed 7 | tail -n 1
    Your game is saved in game.txt. Goodbye!
    $ cat game.txt
    Tricks Before the Gong
    seed 7
    level normal
    rounds 4
    B12 B2 B9 B3
    S4 S7 S12 S2
    G3 G2
    $ tmp/main --resume game.txt

The file has four lines of heading, and then every card played, a trick to a line. Only the last line
may be short. You can write one by hand to set up a position, with any legal card for any player, and
stop at anyone's turn. A file that breaks the form or the rules is refused with its first bad line.

The game only replaces its file if that still holds what the game last read or wrote there, or has been
deleted. Otherwise an update, or `save` to the same name, leaves it alone and prints
`Couldn't save to NAME: something else has changed it.` After any failed write, play goes on and the
next update tries again. You can rescue the game by saving it under a new name.

Saving has these limits:
- A name can't have a control character in it (codes 0 to 31, and 127), such as an arrow key leaves.
  Any other name is taken just as it's typed, so `~` isn't your home folder, and quotes become part of
  the name.
- Two runs of the game take turns at a file, but other programs don't. What one of those writes in the
  instant between the game's checking the file and replacing it is lost.
- A game that's resumed from a pipe, `/dev/stdin` or `/dev/fd/N` is never written back there. Each
  update prints `Couldn't save to NAME.` until you save it under a new name.
- A file that's cut inside its last card, as from `R12` to `R1`, can read as another game.

## What's proved
`stet prove` shows that these things are true of every possible game.

**Every round keeps the rules,** whether it's real, read from a file, or imagined by a computer player.
- Each of the 48 cards is in exactly one hand, or has been played once.
- A player can only play a card that they hold, and has to follow suit when they can. Any other card is
  allowed.
- Tricks are won, drums set the tempo and the music moves on as the rules say. No gong is ever skipped.
- Every trick is paid exactly once: at a gong, in the amount that the rules give, to the winner of the
  trick that sounded it. The last trick clears the pot, so a round's scores add up to 12.
- Every hand is the right size, and has no card of a suit that its player has failed to follow.

**The game is run fairly.**
- The deals depend on the seed alone, and each round starts as the rules say.
- Once the game has read your line as a legal card, it doesn't refuse it. It only takes you to have left
  if it reads a line as `quit`, or your input ends.
- Each new card is the one that its player chose, and is announced as theirs. Each finished trick is
  announced as it was scored.
- The totals are the sums of the rounds' scores, and just the players with the most are picked to win.

**The computer players don't cheat.**
- A computer player chooses from what's been played, its own hand, the level and some random numbers.
  It can't see another hand, what you type or any file.
- It imagines as many deals as the level says, and weighs every legal card. It picks one with the best
  forecast.
- Once it has counted the possible deals, there's always one to imagine, and dealing it never crashes or
  hangs.

**Taking back, resuming and changing the level don't disturb the game.**
- The hands, the pot and the scores are just what the cards so far would give, if they'd been played
  straight through. A computer player picks the card that it would have then, at the present level,
  whatever the level was before.
- A card is only taken back when a line is read as `undo`. Just your last card goes, along with those
  played after it.
- A resumed game starts from all the cards that were read from its file. Each is checked as it's played,
  so no file can give a position that the rules forbid.
- The level starts as it was read from `--level` or the file, and only changes when a line is read as a
  change of level. That moves no card and changes no score.

**Saving is careful about what it asks for.**
- The game only changes a file in two ways. It asks Stet's library to create one under a name that's
  free, or to replace one if it's missing or holds what the game expects.
- `save` only asks to replace the file that the game is kept in, and so does an update. Each expects
  only the save that the game resumed from there, or one that it wrote or tried to write there.
- `save` never creates a file whose name has a control character.
- Leaving updates the game's file after your last line is read, and the game counts as saved just if
  that write succeeded.

## What's only tested
`stet test --scripts` tries these things on examples and on random games.

**What you see and type**
- The game understands what you type, and exits with the right code.
- Each line has the right words. A separate referee replays whole games, and checks every line from the
  first round's heading to the verdict. Hints, help, the farewell and what `undo`, `save`, `level` and
  `--resume` print are compared with written examples.
- The same seed, level and cards from you give the same game, with or without hints.

**How well the computer plays**
- The shuffle favors no seat, and every possible deal is as likely to be imagined.
- The computer beats random players, saves a high card for a gong, and plays better at each level than at
  the one below. Its rule of thumb is checked by examples.
- A hint's numbers are close to the exact ones when you're the last to play to the eleventh trick.
  Earlier in a round, nothing checks a forecast but how well the computer plays.

**What happens to your files**
- A game's file has the right text, is updated at the right times and is read back as it was written. A
  bad file is refused before the game starts, and `save` takes any name that it should.
- The library's two writes do what they're asked, so a kill, a power cut or a failing disk leaves the
  earlier save or the new one. If two games ask for one name, just one gets it. These tests use a
  simulated disk.
- A game leaves alone what another run or program put in its file, and says so. It writes a deleted file
  again. It doesn't take its own failed write for someone else's change, or the other way round.
- Nothing is written to `/dev/stdin`, `/dev/fd/N` or a pipe, and no update waits on one. These tests use
  a real disk.

It's also only tested that the rest of the program never crashes or hangs, including the counting of the
possible deals.
