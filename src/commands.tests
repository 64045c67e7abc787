// What you can type at your turn: refused lines, help, hints and `undo`.
import server/scenarios { CommandResult, run_command }
import ./sessions { every_card, output_for, with_game }
import ./transcripts

test "a refused line says why, and the player is asked again" with scenarios {
  with_game(() => {
    expect output_for("b1\n").contains("You don't hold B1.\nYour turn. Lead any card.\n")
    expect output_for("b13\n").contains("That isn't a card or a command. Type help for a list.\n")
    expect output_for("b12\ns4\nb7\n")
      .contains("You must follow suit when you can.\nYour turn. Follow Gambang: G8 G10 G12\n")
  })
}

test "the rules and the commands are shown again on request" with scenarios {
  with_game(() => {
    expect output_for("rules\n").count("Collect the most tricks") == 2
    for line in ["help\n", "?\n", "\n"] { expect output_for(line).count("Type a card") == 2 }
  })
}

test "a hint lists the legal cards, best first" with scenarios {
  with_game(() => {
    (_, some(hint)) =
      output_for("b12\ns4\nhint\n").cut_text("rest of this round:\n") else panic("no hint")
    rows = hint.lines().filter(line => line.starts_with("  ")).map(line => line.words().list())
    expect rows.map(row => row[0]).sorted() == ["G10", "G12", "G8"]
    expect rows.map(row => row[1]).reversed().is_sorted()
  })
}

test "a session of refused lines, help and a hint prints just what it should" with scenarios {
  input = "b1\nB13\nrules\n?\n\n b12 \nS4\nB7\nhint\nG12\nr1*\nq\n"
  with_game(() => {
    expect run_command("--seed 7", input: input) == CommandResult { stdout: transcripts.commands }
  })
}

test "asking for help changes nothing that's played" with scenarios {
  with_game(() => {
    helped = output_for("hint\nunseen\n" + every_card(12)).cut_text("  You play").1
    expect helped is not none and helped == output_for(every_card(12)).cut_text("  You play").1
  })
}

test "undo shows your last card's trick again, as it was, back to the round's start"
    with scenarios {
  with_game(() => {
    expect output_for("b12\ns4\ng8\nundo\nUNDO\nundo\nundo\n").cut_text("You take back G8.\n").1
      == """

        Trick 3 of 12   (You 0, Sari 0, Wayan 1, Dewi 0)
          . . .[o]. . . o . . . o . . . O   tempo 2, pot 1
          Wayan plays G3. Tak-tak! The tempo quickens to 3.
          Dewi plays G2. Dhung... The tempo slows to 2.
        Your hand: B7 B11 | G8 G10 G12 | R1* R8 R9 R12 | S1*
        At tempo 2, this trick stops 2 beats short of a gong.
        Your turn. Follow Gambang: G8 G10 G12
        You take back S4.

        Trick 2 of 12   (You 0, Sari 0, Wayan 0, Dewi 0)
          . .[.]o . . . o . . . o . . . O   tempo 3, pot 1
        Your hand: B7 B11 | G8 G10 G12 | R1* R8 R9 R12 | S1* S4
        At tempo 3, this trick sounds a small gong, for 1 trick.
        Your turn. Lead any card.
        You take back B12.

        Trick 1 of 12   (You 0, Sari 0, Wayan 0, Dewi 0)
          . . . o . . . o . . . o . . .[O]  tempo 2, pot 0
        Your hand: B7 B11 B12 | G8 G10 G12 | R1* R8 R9 R12 | S1* S4
        At tempo 2, this trick stops 2 beats short of a gong.
        Your turn. Lead any card.
        Nothing to take back in this round.
        Your turn. Lead any card.
        You leave the game unfinished. Goodbye!

        """
  })
}

test "a card that's taken back leaves no trace on hints, or on the rest of the game"
    with scenarios {
  rest = "hint\nunseen\n" + every_card(11)
  with_game(() => {
    straight = output_for("b12\n" + rest).cut_text("Trick 2 of").1
    (_, some(again)) = output_for("b12\nr1\nundo\n" + rest).cut_text("You take back R1.")
      else panic("nothing was taken back")
    expect straight is not none and again.cut_text("Trick 2 of").1 == straight
  })
}
