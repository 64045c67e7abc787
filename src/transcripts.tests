// Whole sessions and saved games, as the owner wrote them out.

const rules = """
  Collect the most tricks to win. A round has 12.

  Tricks  There are four suits, ranked 1 to 12, and no trumps. Follow suit if
          you can. The highest card of the suit that was led wins, and its
          player leads next. But the trick itself goes into the pot.
  Gongs   Each trick moves the music on by the tempo, round 16 beats:
            . . . o . . . o . . . o . . . O
          Win a trick that lands on a small gong (o) to collect half the pot,
          rounded up. The great gong (O) pays it all. The music always stops
          at a gong, and the last trick sounds the great gong on any beat.
  Drums   A 1, 2 or 3 is a drum (*), and sets the tempo to its number, even
          out of suit. That counts at once, and lasts until the next drum.

  Save your high cards for the gongs, and use drums to spoil the others' timing.
  """

const help = """
  Type a card, such as S7, to play it. Or type:
    hint    to see what each of your cards is likely to be worth
    unseen  to list the cards still out, and who has run out of a suit
    undo    to take back your last card
    save    and a file name, to keep the game for later
    level   and easy, normal or hard, to change how well the others play
    rules, help or quit
  """

const welcome = "Tricks Before the Gong (seed 7)\n\n{rules}\n\n{help}\n"

pub const saving = """
  {welcome}
  === Round 1 of 4 ===

  Trick 1 of 12   (You 0, Sari 0, Wayan 0, Dewi 0)
    . . . o . . . o . . . o . . .[O]  tempo 2, pot 0
  Your hand: B7 B11 B12 | G8 G10 G12 | R1* R8 R9 R12 | S1* S4
  At tempo 2, this trick stops 2 beats short of a gong.
  Your turn. Lead any card.
  Nothing to take back in this round.
  Your turn. Lead any card.
  Type save and a file name.
  Your turn. Lead any card.
  notes.txt already exists. Choose another name.
  Your turn. Lead any card.
  Couldn't save to no/such/folder.txt.
  Your turn. Lead any card.
    You play B12.
    Sari plays B2. The drum holds the tempo at 2.
    Wayan plays B9.
    Dewi plays B3. Tak-tak! The tempo quickens to 3.
    You win with B12. No gong, so the pot grows to 1.

  Trick 2 of 12   (You 0, Sari 0, Wayan 0, Dewi 0)
    . .[.]o . . . o . . . o . . . O   tempo 3, pot 1
  Your hand: B7 B11 | G8 G10 G12 | R1* R8 R9 R12 | S1* S4
  At tempo 3, this trick sounds a small gong, for 1 trick.
  Your turn. Lead any card.
  Saved to My Game.txt.
  Your turn. Lead any card.
    You play S4.
    Sari plays S7.
    Wayan plays S12.
    Dewi plays S2. Dhung... The tempo slows to 2.
    Wayan wins with S12. (gong) Wayan collects 1 trick, leaving 1 in the pot.

  Trick 3 of 12   (You 0, Sari 0, Wayan 1, Dewi 0)
    . . .[o]. . . o . . . o . . . O   tempo 2, pot 1
    Wayan plays G3. Tak-tak! The tempo quickens to 3.
    Dewi plays G2. Dhung... The tempo slows to 2.
  Your hand: B7 B11 | G8 G10 G12 | R1* R8 R9 R12 | S1*
  At tempo 2, this trick stops 2 beats short of a gong.
  Your turn. Follow Gambang: G8 G10 G12
  Your game is saved in My Game.txt. Goodbye!

  """

pub const my_game = """
  Tricks Before the Gong
  seed 7
  level normal
  rounds 4
  B12 B2 B9 B3
  S4 S7 S12 S2
  G3 G2

  """

pub const my_game_resumed = """
  Tricks Before the Gong (seed 7)

  === Round 1 of 4 ===

  Trick 3 of 12   (You 0, Sari 0, Wayan 1, Dewi 0)
    . . .[o]. . . o . . . o . . . O   tempo 2, pot 1
    Wayan plays G3. Tak-tak! The tempo quickens to 3.
    Dewi plays G2. Dhung... The tempo slows to 2.
  Your hand: B7 B11 | G8 G10 G12 | R1* R8 R9 R12 | S1*
  At tempo 2, this trick stops 2 beats short of a gong.
  Your turn. Follow Gambang: G8 G10 G12
  You take back S4.

  Trick 2 of 12   (You 0, Sari 0, Wayan 0, Dewi 0)
    . .[.]o . . . o . . . o . . . O   tempo 3, pot 1
  Your hand: B7 B11 | G8 G10 G12 | R1* R8 R9 R12 | S1* S4
  At tempo 3, this trick sounds a small gong, for 1 trick.
  Your turn. Lead any card.
  You take back B12.

  Trick 1 of 12   (You 0, Sari 0, Wayan 0, Dewi 0)
    . . . o . . . o . . . o . . .[O]  tempo 2, pot 0
  Your hand: B7 B11 B12 | G8 G10 G12 | R1* R8 R9 R12 | S1* S4
  At tempo 2, this trick stops 2 beats short of a gong.
  Your turn. Lead any card.
  Nothing to take back in this round.
  Your turn. Lead any card.
    You play B12.
    Sari plays B2. The drum holds the tempo at 2.
    Wayan plays B9.
    Dewi plays B3. Tak-tak! The tempo quickens to 3.
    You win with B12. No gong, so the pot grows to 1.

  Trick 2 of 12   (You 0, Sari 0, Wayan 0, Dewi 0)
    . .[.]o . . . o . . . o . . . O   tempo 3, pot 1
  Your hand: B7 B11 | G8 G10 G12 | R1* R8 R9 R12 | S1* S4
  At tempo 3, this trick sounds a small gong, for 1 trick.
  Your turn. Lead any card.
    You play S4.
    Sari plays S7.
    Wayan plays S12.
    Dewi plays S2. Dhung... The tempo slows to 2.
    Wayan wins with S12. (gong) Wayan collects 1 trick, leaving 1 in the pot.

  Trick 3 of 12   (You 0, Sari 0, Wayan 1, Dewi 0)
    . . .[o]. . . o . . . o . . . O   tempo 2, pot 1
    Wayan plays G3. Tak-tak! The tempo quickens to 3.
    Dewi plays G2. Dhung... The tempo slows to 2.
  Your hand: B7 B11 | G8 G10 G12 | R1* R8 R9 R12 | S1*
  At tempo 2, this trick stops 2 beats short of a gong.
  Your turn. Follow Gambang: G8 G10 G12
  Your game is saved in My Game.txt. Goodbye!

  """

pub const puzzle = """
  Tricks Before the Gong
  seed 7
  level normal
  rounds 4
  B7 B10 B4 B3
  G11 G4 G5 G12
  G10 G1 G6 G9
  G8 R2 G7 G2

  """

pub const puzzle_resumed = """
  Tricks Before the Gong (seed 7)

  === Round 1 of 4 ===

  Trick 5 of 12   (You 1, Sari 0, Wayan 0, Dewi 0)
    . . . o . .[.]o . . . o . . . O   tempo 2, pot 3
  Your hand: B11 B12 | R1* R8 R9 R12 | S1* S4
  At tempo 2, this trick sounds a small gong, for 2 tricks.
  Your turn. Lead any card.
  The others hold:
    B1* B2* B5 B6 B8 B9
    G3*
    R3* R4 R5 R6 R7 R10 R11
    S2* S3* S5 S6 S7 S8 S9 S10 S11 S12
  Sari has no Gambang.
  Your turn. Lead any card.
  You take back G8.

  Trick 4 of 12   (You 1, Sari 0, Wayan 0, Dewi 0)
    . . . o[.]. . o . . . o . . . O   tempo 1, pot 2
  Your hand: B11 B12 | G8 | R1* R8 R9 R12 | S1* S4
  At tempo 1, this trick stops 2 beats short of a gong.
  Your turn. Lead any card.
  The others hold:
    B1* B2* B5 B6 B8 B9
    G2* G3* G7
    R2* R3* R4 R5 R6 R7 R10 R11
    S2* S3* S5 S6 S7 S8 S9 S10 S11 S12
  Your turn. Lead any card.
  Your game is saved in puzzle.txt. Goodbye!

  """

pub const two_rounds = """
  Tricks Before the Gong
  seed 11
  level easy
  rounds 2
  S12 S7 S1 S5
  S11 S8 S2 B3
  S10 G6 B8 R2
  S9 B7 B1 G2
  S6 G3 R7 G10
  S4 B2 B6 B4
  S3 G7 R5 B9
  R3 R12 R1 B5
  R8 R4 B11 G11
  R9 R6 G1 G9
  G12 G4 G8 G5

  """

pub const first_round_ended = """
  Tricks Before the Gong (seed 11)

  === Round 1 of 2 ===

  Trick 12 of 12   (You 5, Sari 3, Wayan 0, Dewi 0)
    . .[.]o . . . o . . . o . . . O   tempo 1, pot 3
    Sari plays R10.
    Wayan plays R11.
    Dewi plays B12.
  Your hand: B10
  The last trick sounds the GREAT GONG, for 4 tricks.
  Your turn. You have no Rebab, so play any card.
    You play B10.
    Wayan wins with R11. ((( GONG ))) Wayan collects 4 tricks, the whole pot.

  This round: You 5, Sari 3, Wayan 4, Dewi 0
  In all:     You 5, Sari 3, Wayan 4, Dewi 0

  === Round 2 of 2 ===

  Trick 1 of 12   (You 0, Sari 0, Wayan 0, Dewi 0)
    . . . o . . . o . . . o . . .[O]  tempo 2, pot 0
    Sari plays B7.
    Wayan plays B1. Dhung... The tempo slows to 1.
    Dewi plays B8.
  Your hand: B9 B11 | G8 G9 G12 | R2* R7 R8 | S1* S6 S10 S12
  At tempo 1, this trick stops 3 beats short of a gong.
  Your turn. Follow Bonang: B9 B11
  Nothing to take back in this round.
  Your turn. Follow Bonang: B9 B11
  Your game is saved in two.txt. Goodbye!

  """

pub const second_round = """
  Tricks Before the Gong (seed 11)
  In all:     You 5, Sari 3, Wayan 4, Dewi 0

  === Round 2 of 2 ===

  Trick 1 of 12   (You 0, Sari 0, Wayan 0, Dewi 0)
    . . . o . . . o . . . o . . .[O]  tempo 2, pot 0
    Sari plays B7.
    Wayan plays B1. Dhung... The tempo slows to 1.
    Dewi plays B8.
  Your hand: B9 B11 | G8 G9 G12 | R2* R7 R8 | S1* S6 S10 S12
  At tempo 1, this trick stops 3 beats short of a gong.
  Your turn. Follow Bonang: B9 B11
    You play B11.
    You win with B11. No gong, so the pot grows to 1.

  Trick 2 of 12   (You 0, Sari 0, Wayan 0, Dewi 0)
   [.]. . o . . . o . . . o . . . O   tempo 1, pot 1
  Your hand: B9 | G8 G9 G12 | R2* R7 R8 | S1* S6 S10 S12
  At tempo 1, this trick stops 2 beats short of a gong.
  Your turn. Lead any card.
  You take back B11.

  Trick 1 of 12   (You 0, Sari 0, Wayan 0, Dewi 0)
    . . . o . . . o . . . o . . .[O]  tempo 2, pot 0
    Sari plays B7.
    Wayan plays B1. Dhung... The tempo slows to 1.
    Dewi plays B8.
  Your hand: B9 B11 | G8 G9 G12 | R2* R7 R8 | S1* S6 S10 S12
  At tempo 1, this trick stops 3 beats short of a gong.
  Your turn. Follow Bonang: B9 B11
    You play B9.
    You win with B9. No gong, so the pot grows to 1.

  Trick 2 of 12   (You 0, Sari 0, Wayan 0, Dewi 0)
   [.]. . o . . . o . . . o . . . O   tempo 1, pot 1
  Your hand: B11 | G8 G9 G12 | R2* R7 R8 | S1* S6 S10 S12
  At tempo 1, this trick stops 2 beats short of a gong.
  Your turn. Lead any card.
    You play B11.
    Sari plays B3. Tak-tak! The tempo quickens to 3.
    Wayan plays B5.
    Dewi plays B2. Dhung... The tempo slows to 2.
    You win with B11. No gong, so the pot grows to 2.

  Trick 3 of 12   (You 0, Sari 0, Wayan 0, Dewi 0)
    . .[.]o . . . o . . . o . . . O   tempo 2, pot 2
  Your hand: G8 G9 G12 | R2* R7 R8 | S1* S6 S10 S12
  At tempo 2, this trick sounds a small gong, for 2 tricks.
  Your turn. Lead any card.
    You play G8.
    Sari plays G1. Dhung... The tempo slows to 1.
    Wayan plays G7.
    Dewi plays G11.
    Dewi wins with G11. (gong) Dewi collects 2 tricks, leaving 1 in the pot.

  Trick 4 of 12   (You 0, Sari 0, Wayan 0, Dewi 2)
    . . .[o]. . . o . . . o . . . O   tempo 1, pot 1
    Dewi plays S8.
  Your hand: G9 G12 | R2* R7 R8 | S1* S6 S10 S12
  At tempo 1, this trick stops 3 beats short of a gong.
  Your turn. Follow Saron: S1* S6 S10 S12
    You play S1. The drum holds the tempo at 1.
    Sari plays S5.
    Wayan plays S3. Tak-tak! The tempo quickens to 3.
    Dewi wins with S8. No gong, so the pot grows to 2.

  Trick 5 of 12   (You 0, Sari 0, Wayan 0, Dewi 2)
    . . . o . .[.]o . . . o . . . O   tempo 3, pot 2
    Dewi plays R6.
  Your hand: G9 G12 | R2* R7 R8 | S6 S10 S12
  At tempo 3, this trick sounds a small gong, for 2 tricks.
  Your turn. Follow Rebab: R2* R7 R8
    You play R2. Dhung... The tempo slows to 2.
    Sari plays R9.
    Wayan plays S2. The drum holds the tempo at 2.
    Sari wins with R9. (gong) Sari collects 2 tricks, leaving 1 in the pot.

  Trick 6 of 12   (You 0, Sari 2, Wayan 0, Dewi 2)
    . . . o . . .[o]. . . o . . . O   tempo 2, pot 1
    Sari plays B6.
    Wayan plays B10.
    Dewi plays R5.
  Your hand: G9 G12 | R7 R8 | S6 S10 S12
  At tempo 2, this trick stops 2 beats short of a gong.
  Your turn. You have no Bonang, so play any card.
    You play G9.
    Wayan wins with B10. No gong, so the pot grows to 2.

  Trick 7 of 12   (You 0, Sari 2, Wayan 0, Dewi 2)
    . . . o . . . o .[.]. o . . . O   tempo 2, pot 2
    Wayan plays G5.
    Dewi plays R1. Dhung... The tempo slows to 1.
  Your hand: G12 | R7 R8 | S6 S10 S12
  At tempo 1, this trick stops 1 beat short of a gong.
  Your turn. Follow Gambang: G12
    You play G12.
    Sari plays G2. Tak-tak! The tempo quickens to 2.
    You win with G12. (gong) You collect 2 tricks, leaving 1 in the pot.

  Trick 8 of 12   (You 2, Sari 2, Wayan 0, Dewi 2)
    . . . o . . . o . . .[o]. . . O   tempo 2, pot 1
  Your hand: R7 R8 | S6 S10 S12
  At tempo 2, this trick stops 2 beats short of a gong.
  Your turn. Lead any card.
    You play R7.
    Sari plays R10.
    Wayan plays G10.
    Dewi plays R3. Tak-tak! The tempo quickens to 3.
    Sari wins with R10. No gong, so the pot grows to 2.

  Trick 9 of 12   (You 2, Sari 2, Wayan 0, Dewi 2)
    . . . o . . . o . . . o . .[.]O   tempo 3, pot 2
    Sari plays R12.
    Wayan plays B12.
    Dewi plays R4.
  Your hand: R8 | S6 S10 S12
  At tempo 3, this trick sounds the GREAT GONG, for 3 tricks.
  Your turn. Follow Rebab: R8
    You play R8.
    Sari wins with R12. ((( GONG ))) Sari collects 3 tricks, the whole pot.

  Trick 10 of 12   (You 2, Sari 5, Wayan 0, Dewi 2)
    . . . o . . . o . . . o . . .[O]  tempo 3, pot 0
    Sari plays B4.
    Wayan plays G4.
    Dewi plays R11.
  Your hand: S6 S10 S12
  At tempo 3, this trick stops 1 beat short of a gong.
  Your turn. You have no Bonang, so play any card.
    You play S6.
    Sari wins with B4. No gong, so the pot grows to 1.

  Trick 11 of 12   (You 2, Sari 5, Wayan 0, Dewi 2)
    . .[.]o . . . o . . . o . . . O   tempo 3, pot 1
    Sari plays G3. The drum holds the tempo at 3.
    Wayan plays G6.
    Dewi plays S4.
  Your hand: S10 S12
  At tempo 3, this trick sounds a small gong, for 1 trick.
  Your turn. You have no Gambang, so play any card.
    You play S10.
    Wayan wins with G6. (gong) Wayan collects 1 trick, leaving 1 in the pot.

  Trick 12 of 12   (You 2, Sari 5, Wayan 1, Dewi 2)
    . . .[o]. . . o . . . o . . . O   tempo 3, pot 1
    Wayan plays S11.
    Dewi plays S9.
  Your hand: S12
  The last trick sounds the GREAT GONG, for 2 tricks.
  Your turn. Follow Saron: S12
    You play S12.
    Sari plays S7.
    You win with S12. ((( GONG ))) You collect 2 tricks, the whole pot.

  This round: You 4, Sari 5, Wayan 1, Dewi 2
  In all:     You 9, Sari 8, Wayan 5, Dewi 2

  You win the game with 9 tricks.

  """

pub const finished = """
  Tricks Before the Gong (seed 11)
  In all:     You 9, Sari 8, Wayan 5, Dewi 2

  You win the game with 9 tricks.

  """

pub const level_changed = """
  {welcome}
  === Round 1 of 4 ===

  Trick 1 of 12   (You 0, Sari 0, Wayan 0, Dewi 0)
    . . . o . . . o . . . o . . .[O]  tempo 2, pot 0
  Your hand: B7 B11 B12 | G8 G10 G12 | R1* R8 R9 R12 | S1* S4
  At tempo 2, this trick stops 2 beats short of a gong.
  Your turn. Lead any card.
  The level is normal.
  Your turn. Lead any card.
  Type level and easy, normal or hard.
  Your turn. Lead any card.
  Type level and easy, normal or hard.
  Your turn. Lead any card.
  The level is normal.
  Your turn. Lead any card.
  The level is now hard.
  Your turn. Lead any card.
  The level is now hard.
  Your turn. Lead any card.
  The level is hard.
  Your turn. Lead any card.
    You play B12.
    Sari plays B2. The drum holds the tempo at 2.
    Wayan plays B4.
    Dewi plays B5.
    You win with B12. No gong, so the pot grows to 1.

  Trick 2 of 12   (You 0, Sari 0, Wayan 0, Dewi 0)
    .[.]. o . . . o . . . o . . . O   tempo 2, pot 1
  Your hand: B7 B11 | G8 G10 G12 | R1* R8 R9 R12 | S1* S4
  At tempo 2, this trick sounds a small gong, for 1 trick.
  Your turn. Lead any card.
    You play S4.
    Sari plays S7.
    Wayan plays S5.
    Dewi plays S9.
    Dewi wins with S9. (gong) Dewi collects 1 trick, leaving 1 in the pot.

  Trick 3 of 12   (You 0, Sari 0, Wayan 0, Dewi 1)
    . . .[o]. . . o . . . o . . . O   tempo 2, pot 1
    Dewi plays S8.
  Your hand: B7 B11 | G8 G10 G12 | R1* R8 R9 R12 | S1*
  At tempo 2, this trick stops 2 beats short of a gong.
  Your turn. Follow Saron: S1*
  You leave the game unfinished. Goodbye!

  """

pub const level_and_undo = """
  {welcome}
  === Round 1 of 1 ===

  Trick 1 of 12   (You 0, Sari 0, Wayan 0, Dewi 0)
    . . . o . . . o . . . o . . .[O]  tempo 2, pot 0
  Your hand: B7 B11 B12 | G8 G10 G12 | R1* R8 R9 R12 | S1* S4
  At tempo 2, this trick stops 2 beats short of a gong.
  Your turn. Lead any card.
  The level is hard.
  Your turn. Lead any card.
  The level is now easy.
  Your turn. Lead any card.
  Nothing to take back in this round.
  Your turn. Lead any card.
    You play B12.
    Sari plays B1. Dhung... The tempo slows to 1.
    Wayan plays B4.
    Dewi plays B3. Tak-tak! The tempo quickens to 3.
    You win with B12. No gong, so the pot grows to 1.

  Trick 2 of 12   (You 0, Sari 0, Wayan 0, Dewi 0)
    . .[.]o . . . o . . . o . . . O   tempo 3, pot 1
  Your hand: B7 B11 | G8 G10 G12 | R1* R8 R9 R12 | S1* S4
  At tempo 3, this trick sounds a small gong, for 1 trick.
  Your turn. Lead any card.
  You take back B12.

  Trick 1 of 12   (You 0, Sari 0, Wayan 0, Dewi 0)
    . . . o . . . o . . . o . . .[O]  tempo 2, pot 0
  Your hand: B7 B11 B12 | G8 G10 G12 | R1* R8 R9 R12 | S1* S4
  At tempo 2, this trick stops 2 beats short of a gong.
  Your turn. Lead any card.
  The level is easy.
  Your turn. Lead any card.
    You play B12.
    Sari plays B1. Dhung... The tempo slows to 1.
    Wayan plays B4.
    Dewi plays B3. Tak-tak! The tempo quickens to 3.
    You win with B12. No gong, so the pot grows to 1.

  Trick 2 of 12   (You 0, Sari 0, Wayan 0, Dewi 0)
    . .[.]o . . . o . . . o . . . O   tempo 3, pot 1
  Your hand: B7 B11 | G8 G10 G12 | R1* R8 R9 R12 | S1* S4
  At tempo 3, this trick sounds a small gong, for 1 trick.
  Your turn. Lead any card.
    You play S4.
    Sari plays S6.
    Wayan plays S5.
    Dewi plays S3. The drum holds the tempo at 3.
    Sari wins with S6. (gong) Sari collects 1 trick, leaving 1 in the pot.

  Trick 3 of 12   (You 0, Sari 1, Wayan 0, Dewi 0)
    . . .[o]. . . o . . . o . . . O   tempo 3, pot 1
    Sari plays B2. Dhung... The tempo slows to 2.
    Wayan plays B8.
    Dewi plays B5.
  Your hand: B7 B11 | G8 G10 G12 | R1* R8 R9 R12 | S1*
  At tempo 2, this trick stops 2 beats short of a gong.
  Your turn. Follow Bonang: B7 B11
  You leave the game unfinished. Goodbye!

  """

pub const level_saved = """
  {welcome}
  === Round 1 of 4 ===

  Trick 1 of 12   (You 0, Sari 0, Wayan 0, Dewi 0)
    . . . o . . . o . . . o . . .[O]  tempo 2, pot 0
  Your hand: B7 B11 B12 | G8 G10 G12 | R1* R8 R9 R12 | S1* S4
  At tempo 2, this trick stops 2 beats short of a gong.
  Your turn. Lead any card.
  Saved to game.txt.
  Your turn. Lead any card.
  The level is now hard.
  Your turn. Lead any card.
  Your game is saved in game.txt. Goodbye!

  """

pub const level_resumed = """
  Tricks Before the Gong (seed 7)

  === Round 1 of 4 ===

  Trick 1 of 12   (You 0, Sari 0, Wayan 0, Dewi 0)
    . . . o . . . o . . . o . . .[O]  tempo 2, pot 0
  Your hand: B7 B11 B12 | G8 G10 G12 | R1* R8 R9 R12 | S1* S4
  At tempo 2, this trick stops 2 beats short of a gong.
  Your turn. Lead any card.
  The level is hard.
  Your turn. Lead any card.
    You play B12.
    Sari plays B2. The drum holds the tempo at 2.
    Wayan plays B4.
    Dewi plays B5.
    You win with B12. No gong, so the pot grows to 1.

  Trick 2 of 12   (You 0, Sari 0, Wayan 0, Dewi 0)
    .[.]. o . . . o . . . o . . . O   tempo 2, pot 1
  Your hand: B7 B11 | G8 G10 G12 | R1* R8 R9 R12 | S1* S4
  At tempo 2, this trick sounds a small gong, for 1 trick.
  Your turn. Lead any card.
    You play S4.
    Sari plays S7.
    Wayan plays S5.
    Dewi plays S9.
    Dewi wins with S9. (gong) Dewi collects 1 trick, leaving 1 in the pot.

  Trick 3 of 12   (You 0, Sari 0, Wayan 0, Dewi 1)
    . . .[o]. . . o . . . o . . . O   tempo 2, pot 1
    Dewi plays S8.
  Your hand: B7 B11 | G8 G10 G12 | R1* R8 R9 R12 | S1*
  At tempo 2, this trick stops 2 beats short of a gong.
  Your turn. Follow Saron: S1*
  Your game is saved in game.txt. Goodbye!

  """

pub const level_midway = """
  {welcome}
  === Round 1 of 4 ===

  Trick 1 of 12   (You 0, Sari 0, Wayan 0, Dewi 0)
    . . . o . . . o . . . o . . .[O]  tempo 2, pot 0
  Your hand: B7 B11 B12 | G8 G10 G12 | R1* R8 R9 R12 | S1* S4
  At tempo 2, this trick stops 2 beats short of a gong.
  Your turn. Lead any card.
    You play B12.
    Sari plays B2. The drum holds the tempo at 2.
    Wayan plays B9.
    Dewi plays B3. Tak-tak! The tempo quickens to 3.
    You win with B12. No gong, so the pot grows to 1.

  Trick 2 of 12   (You 0, Sari 0, Wayan 0, Dewi 0)
    . .[.]o . . . o . . . o . . . O   tempo 3, pot 1
  Your hand: B7 B11 | G8 G10 G12 | R1* R8 R9 R12 | S1* S4
  At tempo 3, this trick sounds a small gong, for 1 trick.
  Your turn. Lead any card.
    You play S4.
    Sari plays S7.
    Wayan plays S12.
    Dewi plays S2. Dhung... The tempo slows to 2.
    Wayan wins with S12. (gong) Wayan collects 1 trick, leaving 1 in the pot.

  Trick 3 of 12   (You 0, Sari 0, Wayan 1, Dewi 0)
    . . .[o]. . . o . . . o . . . O   tempo 2, pot 1
    Wayan plays G3. Tak-tak! The tempo quickens to 3.
    Dewi plays G2. Dhung... The tempo slows to 2.
  Your hand: B7 B11 | G8 G10 G12 | R1* R8 R9 R12 | S1*
  At tempo 2, this trick stops 2 beats short of a gong.
  Your turn. Follow Gambang: G8 G10 G12
  The others hold:
    B1* B4 B5 B6 B8 B10
    G1* G4 G5 G6 G7 G9 G11
    R2* R3* R4 R5 R6 R7 R10 R11
    S3* S5 S6 S8 S9 S10 S11
  Your turn. Follow Gambang: G8 G10 G12
  The level is now easy.
  Your turn. Follow Gambang: G8 G10 G12
  The others hold:
    B1* B4 B5 B6 B8 B10
    G1* G4 G5 G6 G7 G9 G11
    R2* R3* R4 R5 R6 R7 R10 R11
    S3* S5 S6 S8 S9 S10 S11
  Your turn. Follow Gambang: G8 G10 G12
  Type a card, such as S7, to play it. Or type:
    hint    to see what each of your cards is likely to be worth
    unseen  to list the cards still out, and who has run out of a suit
    undo    to take back your last card
    save    and a file name, to keep the game for later
    level   and easy, normal or hard, to change how well the others play
    rules, help or quit
  Your turn. Follow Gambang: G8 G10 G12
  You leave the game unfinished. Goodbye!

  """

pub const last_trick = """
  Tricks Before the Gong
  seed 11
  level easy
  rounds 1
  G11 G7 G4 G2
  S11 S8 S1 S5
  S10 S7 S2 R2
  G9 G12 R1 G1
  B2 B8 B5 B10
  S6 R8 B1 B11
  S4 G3 B6 B12
  S12 G6 R4 G10
  G5 B7 R5 G8
  B3 S9 R9 R6
  B4 R3 R10 R7
  B9

  """

pub const last_trick_resumed = """
  Tricks Before the Gong (seed 11)

  === Round 1 of 1 ===

  Trick 12 of 12   (You 6, Sari 0, Wayan 0, Dewi 4)
    . .[.]o . . . o . . . o . . . O   tempo 3, pot 1
    Dewi plays B9.
  Your hand: S3*
  The last trick sounds the GREAT GONG, for 2 tricks.
  Your turn. You have no Bonang, so play any card.
  The level is easy.
  Your turn. You have no Bonang, so play any card.
  The level is now normal.
  Your turn. You have no Bonang, so play any card.
    You play S3. The drum holds the tempo at 3.
    Sari plays R12.
    Wayan plays R11.
    Dewi wins with B9. ((( GONG ))) Dewi collects 2 tricks, the whole pot.

  This round: You 6, Sari 0, Wayan 0, Dewi 6
  In all:     You 6, Sari 0, Wayan 0, Dewi 6

  You and Dewi share the game, with 6 tricks each.

  """

pub const same_name = """
  Tricks Before the Gong (seed 7)

  === Round 1 of 4 ===

  Trick 3 of 12   (You 0, Sari 0, Wayan 1, Dewi 0)
    . . .[o]. . . o . . . o . . . O   tempo 2, pot 1
    Wayan plays G3. Tak-tak! The tempo quickens to 3.
    Dewi plays G2. Dhung... The tempo slows to 2.
  Your hand: B7 B11 | G8 G10 G12 | R1* R8 R9 R12 | S1*
  At tempo 2, this trick stops 2 beats short of a gong.
  Your turn. Follow Gambang: G8 G10 G12
  Saved to game.txt.
  Your turn. Follow Gambang: G8 G10 G12
    You play G12.
    Sari plays G1. Dhung... The tempo slows to 1.
    You win with G12. No gong, so the pot grows to 2.

  Trick 4 of 12   (You 0, Sari 0, Wayan 1, Dewi 0)
    . . . o[.]. . o . . . o . . . O   tempo 1, pot 2
  Your hand: B7 B11 | G8 G10 | R1* R8 R9 R12 | S1*
  At tempo 1, this trick stops 2 beats short of a gong.
  Your turn. Lead any card.
  The level is now easy.
  Your turn. Lead any card.
  The level is now normal.
  Your turn. Lead any card.
  You take back G12.

  Trick 3 of 12   (You 0, Sari 0, Wayan 1, Dewi 0)
    . . .[o]. . . o . . . o . . . O   tempo 2, pot 1
    Wayan plays G3. Tak-tak! The tempo quickens to 3.
    Dewi plays G2. Dhung... The tempo slows to 2.
  Your hand: B7 B11 | G8 G10 G12 | R1* R8 R9 R12 | S1*
  At tempo 2, this trick stops 2 beats short of a gong.
  Your turn. Follow Gambang: G8 G10 G12
  Saved to game.txt.
  Your turn. Follow Gambang: G8 G10 G12
    You play G8.
    Sari plays G1. Dhung... The tempo slows to 1.
    You win with G8. No gong, so the pot grows to 2.

  Trick 4 of 12   (You 0, Sari 0, Wayan 1, Dewi 0)
    . . . o[.]. . o . . . o . . . O   tempo 1, pot 2
  Your hand: B7 B11 | G10 G12 | R1* R8 R9 R12 | S1*
  At tempo 1, this trick stops 2 beats short of a gong.
  Your turn. Lead any card.
  Your game is saved in game.txt. Goodbye!

  """

pub const handwritten = """
  Tricks Before the Gong (seed 7)

  === Round 1 of 4 ===

  Trick 1 of 12   (You 0, Sari 0, Wayan 0, Dewi 0)
    . . . o . . . o . . . o . . .[O]  tempo 2, pot 0
    You play B12.
    Sari plays B2. The drum holds the tempo at 2.
    Wayan plays B9.
    Dewi plays B3. Tak-tak! The tempo quickens to 3.
    You win with B12. No gong, so the pot grows to 1.

  Trick 2 of 12   (You 0, Sari 0, Wayan 0, Dewi 0)
    . .[.]o . . . o . . . o . . . O   tempo 3, pot 1
  Your hand: B7 B11 | G8 G10 G12 | R1* R8 R9 R12 | S1* S4
  At tempo 3, this trick sounds a small gong, for 1 trick.
  Your turn. Lead any card.
    You play S4.
    Sari plays S7.
    Wayan plays S12.
    Dewi plays S2. Dhung... The tempo slows to 2.
    Wayan wins with S12. (gong) Wayan collects 1 trick, leaving 1 in the pot.

  Trick 3 of 12   (You 0, Sari 0, Wayan 1, Dewi 0)
    . . .[o]. . . o . . . o . . . O   tempo 2, pot 1
    Wayan plays G3. Tak-tak! The tempo quickens to 3.
    Dewi plays G2. Dhung... The tempo slows to 2.
  Your hand: B7 B11 | G8 G10 G12 | R1* R8 R9 R12 | S1*
  At tempo 2, this trick stops 2 beats short of a gong.
  Your turn. Follow Gambang: G8 G10 G12
  Saved to hand.txt.
  Your turn. Follow Gambang: G8 G10 G12
  Your game is saved in hand.txt. Goodbye!

  """

pub const control_keys = """
  {welcome}
  === Round 1 of 4 ===

  Trick 1 of 12   (You 0, Sari 0, Wayan 0, Dewi 0)
    . . . o . . . o . . . o . . .[O]  tempo 2, pot 0
  Your hand: B7 B11 B12 | G8 G10 G12 | R1* R8 R9 R12 | S1* S4
  At tempo 2, this trick stops 2 beats short of a gong.
  Your turn. Lead any card.
  That name has a control key in it. Type it again.
  Your turn. Lead any card.
  That name has a control key in it. Type it again.
  Your turn. Lead any card.
  That name has a control key in it. Type it again.
  Your turn. Lead any card.
  That name has a control key in it. Type it again.
  Your turn. Lead any card.
  You leave the game unfinished. Goodbye!

  """

pub const control_key_midway = """
  {welcome}
  === Round 1 of 4 ===

  Trick 1 of 12   (You 0, Sari 0, Wayan 0, Dewi 0)
    . . . o . . . o . . . o . . .[O]  tempo 2, pot 0
  Your hand: B7 B11 B12 | G8 G10 G12 | R1* R8 R9 R12 | S1* S4
  At tempo 2, this trick stops 2 beats short of a gong.
  Your turn. Lead any card.
  Saved to game.txt.
  Your turn. Lead any card.
    You play B12.
    Sari plays B2. The drum holds the tempo at 2.
    Wayan plays B9.
    Dewi plays B3. Tak-tak! The tempo quickens to 3.
    You win with B12. No gong, so the pot grows to 1.

  Trick 2 of 12   (You 0, Sari 0, Wayan 0, Dewi 0)
    . .[.]o . . . o . . . o . . . O   tempo 3, pot 1
  Your hand: B7 B11 | G8 G10 G12 | R1* R8 R9 R12 | S1* S4
  At tempo 3, this trick sounds a small gong, for 1 trick.
  Your turn. Lead any card.
  That name has a control key in it. Type it again.
  Your turn. Lead any card.
    You play S4.
    Sari plays S7.
    Wayan plays S12.
    Dewi plays S2. Dhung... The tempo slows to 2.
    Wayan wins with S12. (gong) Wayan collects 1 trick, leaving 1 in the pot.

  Trick 3 of 12   (You 0, Sari 0, Wayan 1, Dewi 0)
    . . .[o]. . . o . . . o . . . O   tempo 2, pot 1
    Wayan plays G3. Tak-tak! The tempo quickens to 3.
    Dewi plays G2. Dhung... The tempo slows to 2.
  Your hand: B7 B11 | G8 G10 G12 | R1* R8 R9 R12 | S1*
  At tempo 2, this trick stops 2 beats short of a gong.
  Your turn. Follow Gambang: G8 G10 G12
  Your game is saved in game.txt. Goodbye!

  """

pub const odd_names = """
  {welcome}
  === Round 1 of 4 ===

  Trick 1 of 12   (You 0, Sari 0, Wayan 0, Dewi 0)
    . . . o . . . o . . . o . . .[O]  tempo 2, pot 0
  Your hand: B7 B11 B12 | G8 G10 G12 | R1* R8 R9 R12 | S1* S4
  At tempo 2, this trick stops 2 beats short of a gong.
  Your turn. Lead any card.
  Couldn't save to ~/game.txt.
  Your turn. Lead any card.
  Saved to "my game".
  Your turn. Lead any card.
  Saved to gông.txt.
  Your turn. Lead any card.
    You play B12.
    Sari plays B2. The drum holds the tempo at 2.
    Wayan plays B9.
    Dewi plays B3. Tak-tak! The tempo quickens to 3.
    You win with B12. No gong, so the pot grows to 1.

  Trick 2 of 12   (You 0, Sari 0, Wayan 0, Dewi 0)
    . .[.]o . . . o . . . o . . . O   tempo 3, pot 1
  Your hand: B7 B11 | G8 G10 G12 | R1* R8 R9 R12 | S1* S4
  At tempo 3, this trick sounds a small gong, for 1 trick.
  Your turn. Lead any card.
  Your game is saved in gông.txt. Goodbye!

  """

pub const watched = """
  Tricks Before the Gong (seed 1)

  === Round 1 of 1 ===

  Trick 1 of 12   (Ketut 0, Sari 0, Wayan 0, Dewi 0)
    . . . o . . . o . . . o . . .[O]  tempo 2, pot 0
    Ketut plays G8.
    Sari plays G3. Tak-tak! The tempo quickens to 3.
    Wayan plays G2. Dhung... The tempo slows to 2.
    Dewi plays G4.
    Ketut wins with G8. No gong, so the pot grows to 1.

  Trick 2 of 12   (Ketut 0, Sari 0, Wayan 0, Dewi 0)
    .[.]. o . . . o . . . o . . . O   tempo 2, pot 1
    Ketut plays S3. Tak-tak! The tempo quickens to 3.
    Sari plays S7.
    Wayan plays S5.
    Dewi plays S2. Dhung... The tempo slows to 2.
    Sari wins with S7. (gong) Sari collects 1 trick, leaving 1 in the pot.

  Trick 3 of 12   (Ketut 0, Sari 1, Wayan 0, Dewi 0)
    . . .[o]. . . o . . . o . . . O   tempo 2, pot 1
    Sari plays B6.
    Wayan plays B2. The drum holds the tempo at 2.
    Dewi plays B7.
    Ketut plays B8.
    Ketut wins with B8. No gong, so the pot grows to 2.

  Trick 4 of 12   (Ketut 0, Sari 1, Wayan 0, Dewi 0)
    . . . o .[.]. o . . . o . . . O   tempo 2, pot 2
    Ketut plays B11.
    Sari plays B5.
    Wayan plays B9.
    Dewi plays B3. Tak-tak! The tempo quickens to 3.
    Ketut wins with B11. (gong) Ketut collects 2 tricks, leaving 1 in the pot.

  Trick 5 of 12   (Ketut 2, Sari 1, Wayan 0, Dewi 0)
    . . . o . . .[o]. . . o . . . O   tempo 3, pot 1
    Ketut plays R5.
    Sari plays R2. Dhung... The tempo slows to 2.
    Wayan plays R6.
    Dewi plays R10.
    Dewi wins with R10. No gong, so the pot grows to 2.

  Trick 6 of 12   (Ketut 2, Sari 1, Wayan 0, Dewi 0)
    . . . o . . . o .[.]. o . . . O   tempo 2, pot 2
    Dewi plays R12.
    Ketut plays R8.
    Sari plays S9.
    Wayan plays R9.
    Dewi wins with R12. (gong) Dewi collects 2 tricks, leaving 1 in the pot.

  Trick 7 of 12   (Ketut 2, Sari 1, Wayan 0, Dewi 2)
    . . . o . . . o . . .[o]. . . O   tempo 2, pot 1
    Dewi plays R1. Dhung... The tempo slows to 1.
    Ketut plays R4.
    Sari plays B4.
    Wayan plays G1. The drum holds the tempo at 1.
    Ketut wins with R4. No gong, so the pot grows to 2.

  Trick 8 of 12   (Ketut 2, Sari 1, Wayan 0, Dewi 2)
    . . . o . . . o . . . o[.]. . O   tempo 1, pot 2
    Ketut plays S10.
    Sari plays S4.
    Wayan plays S8.
    Dewi plays R11.
    Ketut wins with S10. No gong, so the pot grows to 3.

  Trick 9 of 12   (Ketut 2, Sari 1, Wayan 0, Dewi 2)
    . . . o . . . o . . . o .[.]. O   tempo 1, pot 3
    Ketut plays G11.
    Sari plays G7.
    Wayan plays G9.
    Dewi plays G6.
    Ketut wins with G11. No gong, so the pot grows to 4.

  Trick 10 of 12   (Ketut 2, Sari 1, Wayan 0, Dewi 2)
    . . . o . . . o . . . o . .[.]O   tempo 1, pot 4
    Ketut plays B12.
    Sari plays B1. The drum holds the tempo at 1.
    Wayan plays G12.
    Dewi plays G10.
    Ketut wins with B12. ((( GONG ))) Ketut collects 5 tricks, the whole pot.

  Trick 11 of 12   (Ketut 7, Sari 1, Wayan 0, Dewi 2)
    . . . o . . . o . . . o . . .[O]  tempo 1, pot 0
    Ketut plays G5.
    Sari plays B10.
    Wayan plays S6.
    Dewi plays R3. Tak-tak! The tempo quickens to 3.
    Ketut wins with G5. No gong, so the pot grows to 1.

  Trick 12 of 12   (Ketut 7, Sari 1, Wayan 0, Dewi 2)
    . .[.]o . . . o . . . o . . . O   tempo 3, pot 1
    Ketut plays S1. Dhung... The tempo slows to 1.
    Sari plays S11.
    Wayan plays S12.
    Dewi plays R7.
    Wayan wins with S12. ((( GONG ))) Wayan collects 2 tricks, the whole pot.

  This round: Ketut 7, Sari 1, Wayan 2, Dewi 2
  In all:     Ketut 7, Sari 1, Wayan 2, Dewi 2

  Ketut wins the game with 7 tricks.

  """

pub const commands = """
  {welcome}
  === Round 1 of 4 ===

  Trick 1 of 12   (You 0, Sari 0, Wayan 0, Dewi 0)
    . . . o . . . o . . . o . . .[O]  tempo 2, pot 0
  Your hand: B7 B11 B12 | G8 G10 G12 | R1* R8 R9 R12 | S1* S4
  At tempo 2, this trick stops 2 beats short of a gong.
  Your turn. Lead any card.
  You don't hold B1.
  Your turn. Lead any card.
  That isn't a card or a command. Type help for a list.
  Your turn. Lead any card.
  {rules}
  Your turn. Lead any card.
  {help}
  Your turn. Lead any card.
  {help}
  Your turn. Lead any card.
    You play B12.
    Sari plays B2. The drum holds the tempo at 2.
    Wayan plays B9.
    Dewi plays B3. Tak-tak! The tempo quickens to 3.
    You win with B12. No gong, so the pot grows to 1.

  Trick 2 of 12   (You 0, Sari 0, Wayan 0, Dewi 0)
    . .[.]o . . . o . . . o . . . O   tempo 3, pot 1
  Your hand: B7 B11 | G8 G10 G12 | R1* R8 R9 R12 | S1* S4
  At tempo 3, this trick sounds a small gong, for 1 trick.
  Your turn. Lead any card.
    You play S4.
    Sari plays S7.
    Wayan plays S12.
    Dewi plays S2. Dhung... The tempo slows to 2.
    Wayan wins with S12. (gong) Wayan collects 1 trick, leaving 1 in the pot.

  Trick 3 of 12   (You 0, Sari 0, Wayan 1, Dewi 0)
    . . .[o]. . . o . . . o . . . O   tempo 2, pot 1
    Wayan plays G3. Tak-tak! The tempo quickens to 3.
    Dewi plays G2. Dhung... The tempo slows to 2.
  Your hand: B7 B11 | G8 G10 G12 | R1* R8 R9 R12 | S1*
  At tempo 2, this trick stops 2 beats short of a gong.
  Your turn. Follow Gambang: G8 G10 G12
  You must follow suit when you can.
  Your turn. Follow Gambang: G8 G10 G12
  Tricks that you can expect to collect in the rest of this round:
    G8   5.6
    G10  5.3
    G12  4.7
  Your turn. Follow Gambang: G8 G10 G12
    You play G12.
    Sari plays G1. Dhung... The tempo slows to 1.
    You win with G12. No gong, so the pot grows to 2.

  Trick 4 of 12   (You 0, Sari 0, Wayan 1, Dewi 0)
    . . . o[.]. . o . . . o . . . O   tempo 1, pot 2
  Your hand: B7 B11 | G8 G10 | R1* R8 R9 R12 | S1*
  At tempo 1, this trick stops 2 beats short of a gong.
  Your turn. Lead any card.
    You play R1. The drum holds the tempo at 1.
    Sari plays R5.
    Wayan plays R3. Tak-tak! The tempo quickens to 3.
    Dewi plays R10.
    Dewi wins with R10. (gong) Dewi collects 2 tricks, leaving 1 in the pot.

  Trick 5 of 12   (You 0, Sari 0, Wayan 1, Dewi 2)
    . . . o . . .[o]. . . o . . . O   tempo 3, pot 1
    Dewi plays G9.
  Your hand: B7 B11 | G8 G10 | R8 R9 R12 | S1*
  At tempo 3, this trick stops 1 beat short of a gong.
  Your turn. Follow Gambang: G8 G10
  You leave the game unfinished. Goodbye!

  """

pub const three_rounds = """
  Tricks Before the Gong
  seed 11
  level easy
  rounds 3
  S12 S7 S1 S5
  S11 S8 S2 B3
  S10 G6 B8 R2
  S9 B7 B1 G2
  S6 G3 R7 G10
  S4 B2 B6 B4
  S3 G7 R5 B9
  R3 R12 R1 B5
  R8 R4 B11 G11
  R9 R6 G1 G9
  G12 G4 G8 G5
  R10 R11 B12 B10
  B7 B1 B8 B11
  S12 S7 S11 S9

  """

pub const three_rounds_leveled = """
  Tricks Before the Gong (seed 11)
  In all:     You 5, Sari 3, Wayan 4, Dewi 0

  === Round 2 of 3 ===

  Trick 3 of 12   (You 0, Sari 0, Wayan 0, Dewi 0)
    .[.]. o . . . o . . . o . . . O   tempo 1, pot 2
  Your hand: B9 | G8 G9 G12 | R2* R7 R8 | S1* S6 S10
  At tempo 1, this trick stops 1 beat short of a gong.
  Your turn. Lead any card.
  The level is now hard.
  Your turn. Lead any card.
    You play S10.
    Sari plays S5.
    Wayan plays S3. Tak-tak! The tempo quickens to 3.
    Dewi plays S4.
    You win with S10. (gong) You collect 2 tricks, leaving 1 in the pot.

  Trick 4 of 12   (You 2, Sari 0, Wayan 0, Dewi 0)
    . . .[o]. . . o . . . o . . . O   tempo 3, pot 1
  Your hand: B9 | G8 G9 G12 | R2* R7 R8 | S1* S6
  At tempo 3, this trick stops 1 beat short of a gong.
  Your turn. Lead any card.
    You play S6.
    Sari plays G3. The drum holds the tempo at 3.
    Wayan plays S2. Dhung... The tempo slows to 2.
    Dewi plays S8.
    Dewi wins with S8. No gong, so the pot grows to 2.

  Trick 5 of 12   (You 2, Sari 0, Wayan 0, Dewi 0)
    . . . o .[.]. o . . . o . . . O   tempo 2, pot 2
    Dewi plays R3. Tak-tak! The tempo quickens to 3.
  Your hand: B9 | G8 G9 G12 | R2* R7 R8 | S1*
  At tempo 3, this trick sounds a small gong, for 2 tricks.
  Your turn. Follow Rebab: R2* R7 R8
  You take back S6.

  Trick 4 of 12   (You 2, Sari 0, Wayan 0, Dewi 0)
    . . .[o]. . . o . . . o . . . O   tempo 3, pot 1
  Your hand: B9 | G8 G9 G12 | R2* R7 R8 | S1* S6
  At tempo 3, this trick stops 1 beat short of a gong.
  Your turn. Lead any card.
  The level is now normal.
  Your turn. Lead any card.
    You play S6.
    Sari plays G3. The drum holds the tempo at 3.
    Wayan plays S2. Dhung... The tempo slows to 2.
    Dewi plays S8.
    Dewi wins with S8. No gong, so the pot grows to 2.

  Trick 5 of 12   (You 2, Sari 0, Wayan 0, Dewi 0)
    . . . o .[.]. o . . . o . . . O   tempo 2, pot 2
    Dewi plays R5.
  Your hand: B9 | G8 G9 G12 | R2* R7 R8 | S1*
  At tempo 2, this trick sounds a small gong, for 2 tricks.
  Your turn. Follow Rebab: R2* R7 R8
    You play R8.
    Sari plays R10.
    Wayan plays G6.
    Sari wins with R10. (gong) Sari collects 2 tricks, leaving 1 in the pot.

  Trick 6 of 12   (You 2, Sari 2, Wayan 0, Dewi 0)
    . . . o . . .[o]. . . o . . . O   tempo 2, pot 1
    Sari plays B4.
    Wayan plays B5.
    Dewi plays B2. The drum holds the tempo at 2.
  Your hand: B9 | G8 G9 G12 | R2* R7 | S1*
  At tempo 2, this trick stops 2 beats short of a gong.
  Your turn. Follow Bonang: B9
  Your game is saved in long.txt. Goodbye!

  """

pub const three_rounds_resumed = """
  Tricks Before the Gong (seed 11)
  In all:     You 5, Sari 3, Wayan 4, Dewi 0

  === Round 2 of 3 ===

  Trick 6 of 12   (You 2, Sari 2, Wayan 0, Dewi 0)
    . . . o . . .[o]. . . o . . . O   tempo 2, pot 1
    Sari plays B4.
    Wayan plays B5.
    Dewi plays B2. The drum holds the tempo at 2.
  Your hand: B9 | G8 G9 G12 | R2* R7 | S1*
  At tempo 2, this trick stops 2 beats short of a gong.
  Your turn. Follow Bonang: B9
  The level is normal.
  Your turn. Follow Bonang: B9
  You take back R8.

  Trick 5 of 12   (You 2, Sari 0, Wayan 0, Dewi 0)
    . . . o .[.]. o . . . o . . . O   tempo 2, pot 2
    Dewi plays R5.
  Your hand: B9 | G8 G9 G12 | R2* R7 R8 | S1*
  At tempo 2, this trick sounds a small gong, for 2 tricks.
  Your turn. Follow Rebab: R2* R7 R8
    You play R8.
    Sari plays R10.
    Wayan plays G6.
    Sari wins with R10. (gong) Sari collects 2 tricks, leaving 1 in the pot.

  Trick 6 of 12   (You 2, Sari 2, Wayan 0, Dewi 0)
    . . . o . . .[o]. . . o . . . O   tempo 2, pot 1
    Sari plays B4.
    Wayan plays B5.
    Dewi plays B2. The drum holds the tempo at 2.
  Your hand: B9 | G8 G9 G12 | R2* R7 | S1*
  At tempo 2, this trick stops 2 beats short of a gong.
  Your turn. Follow Bonang: B9
    You play B9.
    You win with B9. No gong, so the pot grows to 2.

  Trick 7 of 12   (You 2, Sari 2, Wayan 0, Dewi 0)
    . . . o . . . o .[.]. o . . . O   tempo 2, pot 2
  Your hand: G8 G9 G12 | R2* R7 | S1*
  At tempo 2, this trick sounds a small gong, for 2 tricks.
  Your turn. Lead any card.
  Your game is saved in long.txt. Goodbye!

  """
