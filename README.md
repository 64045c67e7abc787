# Tricks Before the Gong

A trick-taking game for the terminal, shaped like a gamelan cycle. You play against three computer
players, and tricks wait in a pot until one lands on a gong.

    stet build
    tmp/main                            # four rounds
    tmp/main --level hard --rounds 1    # the levels are easy, normal and hard
    tmp/main --watch --seed 1           # watch four computer players
    tmp/main --resume game.txt          # go on with a saved game

Type a card, such as `S7`, or `hint`, `unseen`, `undo`, `save NAME`, `level`, `rules`, `help` or `quit`.
Here is the second trick of `tmp/main --seed 7`, if you type `B12` and then `S4`:

    Trick 2 of 12   (You 0, Sari 0, Wayan 0, Dewi 0)
      . .[.]o . . . o . . . o . . . O   tempo 3, pot 1
    Your hand: B7 B11 | G8 G10 G12 | R1* R8 R9 R12 | S1* S4
    At tempo 3, this trick sounds a small gong, for 1 trick.
    Your turn. Lead any card.
      You play S4.
      Sari plays S7.
      Wayan plays S12.
      Dewi plays S2. Dhung... The tempo slows to 2.
      Wayan wins with S12. (gong) Wayan collects 1 trick, leaving 1 in the pot.

## The rules
- The suits are Bonang, Gambang, Rebab and Saron, ranked 1 to 12, with no trumps. A hand has 12 cards.
- Follow suit if you can. The highest card of the suit that was led wins, and its player leads next.
- Each trick goes into the pot, and moves the music on by the tempo, round a cycle of 16 beats. The
  music always stops at a gong.
- A small gong, on beat 4, 8 or 12, pays the trick's winner half the pot, rounded up. The great gong,
  on beat 16, pays it all. The last trick sounds the great gong on any beat.
- A 1, 2 or 3 is a drum, which sets the tempo to its number, starting with the trick that it's in.
- Each round starts on the great gong's beat, at tempo 2, with an empty pot. You lead the first, and the
  opening lead moves on one seat each round.
- Whoever collects the most tricks over all the rounds wins, and players who tie share the game.

Before each card, a computer player imagines 2, 20 or 400 deals of the cards that it can't see,
depending on the level. It plays each one out by a rule of thumb, and picks the card that paid best.
`hint` does the same for you, with 1,000 deals. Its numbers suppose that everyone, including you,
plays the rest of the round by that rule of thumb.

## Taking back, saving and resuming
`undo` takes back your last card and everything played since, as often as you like within a round.

`save NAME` writes the game to a new file, and from then on updates it before each of your turns, at
the game's end, and when you leave by `quit` or the end of the input. You're only told that your game
is saved if that last update succeeds. `--resume NAME` goes on with it, and keeps it in the same file.
The file has four lines of heading, and then every card played, a trick to a line. Only the last line
may be short.

    Tricks Before the Gong
    seed 7
    level normal
    rounds 4
    B12 B2 B9 B3
    S4 S7 S12 S2
    G3 G2

You can write one by hand to set up a position, with any legal card for any player, and stop at
anyone's turn. A file that breaks the form or the rules is refused with its first bad line. But one
that's cut inside its last card, as `R12` to `R1`, can read as another game.

`save` refuses a name with a control character in it (codes 0 to 31, and 127), such as an arrow key
leaves. Any other name is taken just as it's typed, so `~` isn't your home folder, and quotes become
part of the name.

A game only replaces its file while that holds just what this run last read or wrote there, or has been
deleted. Otherwise an update, or `save` to the same name, leaves it alone and prints
`Couldn't save to NAME: something else has changed it.` As after any failed write, play goes on, the
next update tries again, and `save` to a new name rescues the game. Runs of the game take turns at a
file, but what another program writes in the instant between the check and the replacement is lost.

A game that's resumed from a pipe, `/dev/stdin` or `/dev/fd/N` is never written back there. Each update
prints `Couldn't save to NAME.` until you save it under a new name.

To resume, the computer players think through their earlier turns again, so that they go on as they
would have. That takes about 0.15 s for each round at the hard level.

## Changing the level
At any of your turns, `level easy`, `level normal` or `level hard` sets how well the three computer
players play from their next card on, and `level` alone says what it is. It isn't a move, so `undo`
leaves it alone. A game's file is updated at once, and the game resumes at the new level.

After a change, your next card or `undo` waits while the computer players think through the game so
far at the new level, just as they would on resuming it. No card that's been played changes.

## What's proved
In every round, whether it's real, read from a file, or one that a computer player imagines:
- Each of the 48 cards is in exactly one hand, or has been played once.
- Every player plays only cards that they hold, and follows suit when they can. The rule that judges
  a card allows every other play.
- The highest card of the suit that was led wins, and its player leads next.
- Every trick is paid exactly once: only at a gong, in the amount above, to the winner of the trick
  that sounded it.
- A drum sets the tempo, and a trick moves on by that many beats unless a gong stops it. No gong is
  ever skipped.
- The last trick clears the pot, so a round's scores add up to 12.
- Every hand is the right size, and has no card of a suit that its player has failed to follow.

Once the possible deals have been counted, there's always one to imagine, and dealing it never crashes
or hangs. That the counting itself finishes is only tested.

In a game:
- The deals depend on the seed alone, however they're played. The opening lead moves on each round,
  and each starts on the great gong's beat at tempo 2, with an empty pot.
- Once your line has been read as a legal card, it isn't refused. The game only takes you to have left
  if a line is read as `quit`, or your input ends.
- Each new card that's played is the one that its player chose.
- Each new card is announced under its player's name, and each new trick with the winner, the card,
  the gong and the payout that were scored. The wording of those lines is only tested.
- The totals that the game is judged on are the sums of its rounds' scores, and the seats that are
  picked to win are just those with the most. The line that names them is only tested.
- The level sets how many deals a computer player imagines. It has a forecast for every legal card,
  and picks one with the best. The forecasts' numbers are only tested.
- What a player is given to choose a card from is the same however the other hands are shared out.
  A computer player gets just that, its level and some random numbers, and can read no input or file.

When you take back, resume or change the level:
- The hands, the pot and the scores are just what the round's cards so far would give, if they'd been
  played straight through from the deal. The level has no part in that.
- A computer player picks the card that it would have if the game's cards so far had all been played
  straight through at the present level. How the game came to those cards doesn't matter.
- A card is only picked to be taken back when a line is read as `undo`, and it's the last that you played.
- The level starts as it was read from `--level` or the file. It only changes when a line is read as
  `level` and a level's name, and then every card is played at that one until you change it again.
- No file can give a position that the rules forbid, since each card is checked as it's played.

That "the cards so far" are the right ones is only tested: that a change of level loses none, that
`undo` removes just your card and those after it, and that resuming plays all of the file's.

When you save or leave:
- Files are only changed by two of the standard library's writes: one for a free name, and one that's
  told what the file has to hold. That those compare it, and write all or nothing, is only tested.
- A write can only replace the file that the game is kept in, and only in place of contents that are
  noted as this run's own. Resuming notes just what it read, and a write notes only the game that it
  was writing. One that succeeds forgets the rest. Which failed writes are noted is only tested, and so
  is that nothing else changes those notes.
- `save` never writes to a new name that has a control character. That it takes other names is only
  tested.
- Leaving updates the game's file after the last line is read, with the cards on the board, and the
  game counts as saved just if that write succeeded. The file's text and the farewell are only tested.

## What's only tested
- What's printed. A separate referee replays whole games, and checks each line from the first round's
  heading on: the cycle, your hand, the stakes, the prompts, why a card is refused, `unseen`, each card,
  each trick's winner, the scores and the verdict. Hints and help are checked by examples.
- What `undo`, `save`, `level` and `--resume` print, and what's in the file. Games that are resumed,
  taken back and changed in level at random, or resumed after each of their cards, are compared with
  ones played straight through.
- That the game's file is updated before each of your turns, straight after the level is set, and at
  the end. That a good file is read as it was written, and a bad one refused before the game starts.
- That a game whose level isn't changed, or an old save, plays as it did before there was a `level`
  command. The owner's transcripts from then check that.
- That a kill, a power cut or a failing disk leaves the earlier save or the new one, and that only one
  of two games gets a name that both ask for. Those run on a simulated disk.
- That a game leaves alone what another run or program put in its file, says so, and writes a deleted
  file again. Two runs on one file are played at random, and interleaved at each file operation. Its
  own updates are failed at each call on the disk, and never taken for someone else's change.
- That nothing is written to `/dev/stdin`, `/dev/fd/N` or a pipe, and no update waits on one. That runs
  on a real disk.
- Reading what you type, and the exit codes.
- That the same seed, level and cards from you give the same game, with or without hints.
- That the shuffle favors no seat, and that every possible deal is as likely to be sampled.
- A hint's numbers, against the exact ones when you're the last to play to the eleventh trick. Earlier
  in a round, nothing checks them but how well the computer plays.
- That the computer plays well, saves a high card for a gong, and plays better at each level than at
  the one below. Its rule of thumb is checked by examples.
- That the rest of the program never crashes or hangs.
