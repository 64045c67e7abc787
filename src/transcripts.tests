// Whole sessions and saved games, as the owner wrote them out. main.tests plays them.

pub const saving = """
  Tricks Before the Gong (seed 7)

  Collect the most tricks to win. A round has 12.

  Tricks  There are four suits, ranked 1 to 12, and no trumps. Follow suit if
          you can. The highest card of the suit that was led wins, and its
          player leads next. But the trick itself goes into the pot.
  Gongs   Each trick moves the music on by the tempo, round 16 beats:
            . . . o . . . o . . . o . . . O
          Win a trick that lands on a small gong (o) to collect half the pot,
          rounded up. The great gong (O) pays it all. The music always stops
          at a gong, and the last trick sounds the great gong on any beat.
  Drums   A 1, 2 or 3 is a drum (*), and sets the tempo to its number, even
          out of suit. That counts at once, and lasts until the next drum.

  Save your high cards for the gongs, and use drums to spoil the others' timing.

  Type a card, such as S7, to play it. Or type:
    hint    to see what each of your cards is likely to be worth
    unseen  to list the cards still out, and who has run out of a suit
    undo    to take back your last card
    save    and a file name, to keep the game for later
    rules, help or quit

  === Round 1 of 4 ===

  Trick 1 of 12   (You 0, Sari 0, Wayan 0, Dewi 0)
    . . . o . . . o . . . o . . .[O]  tempo 2, pot 0
  Your hand: B7 B11 B12 | G8 G10 G12 | R1* R8 R9 R12 | S1* S4
  At tempo 2, this trick stops 2 beats short of a gong.
  Your turn. Lead any card.
  Nothing to take back in this round.
  Your turn. Lead any card.
  Type save and a file name.
  Your turn. Lead any card.
  notes.txt already exists. Choose another name.
  Your turn. Lead any card.
  Couldn't save to no/such/folder.txt.
  Your turn. Lead any card.
    You play B12.
    Sari plays B2. The drum holds the tempo at 2.
    Wayan plays B9.
    Dewi plays B3. Tak-tak! The tempo quickens to 3.
    You win with B12. No gong, so the pot grows to 1.

  Trick 2 of 12   (You 0, Sari 0, Wayan 0, Dewi 0)
    . .[.]o . . . o . . . o . . . O   tempo 3, pot 1
  Your hand: B7 B11 | G8 G10 G12 | R1* R8 R9 R12 | S1* S4
  At tempo 3, this trick sounds a small gong, for 1 trick.
  Your turn. Lead any card.
  Saved to My Game.txt.
  Your turn. Lead any card.
    You play S4.
    Sari plays S7.
    Wayan plays S12.
    Dewi plays S2. Dhung... The tempo slows to 2.
    Wayan wins with S12. (gong) Wayan collects 1 trick, leaving 1 in the pot.

  Trick 3 of 12   (You 0, Sari 0, Wayan 1, Dewi 0)
    . . .[o]. . . o . . . o . . . O   tempo 2, pot 1
    Wayan plays G3. Tak-tak! The tempo quickens to 3.
    Dewi plays G2. Dhung... The tempo slows to 2.
  Your hand: B7 B11 | G8 G10 G12 | R1* R8 R9 R12 | S1*
  At tempo 2, this trick stops 2 beats short of a gong.
  Your turn. Follow Gambang: G8 G10 G12
  Your game is saved in My Game.txt. Goodbye!

  """

pub const my_game = """
  Tricks Before the Gong
  seed 7
  level normal
  rounds 4
  B12 B2 B9 B3
  S4 S7 S12 S2
  G3 G2

  """
