// Whole games and their options. The tests of each other subject have a file of their own.
import server/scenarios { CommandResult, run_command }
import ./referee
import ./sessions { computers, every_card, with_game, with_you }
import ./transcripts

test "four computer players keep to the rules" (seed: u64) with scenarios {
  with_game(() => {
    run = run_command("--watch --level easy --rounds 2 --seed {seed}")
    expect run.exit_code == 0 and run.stderr == ""
    expect run.stdout.starts_with("Tricks Before the Gong (seed {seed})\n\n=== Round 1")
    referee.check_game(run.stdout, computers, 2)
  })
}

test "a watched game prints each trick, the scores and the verdict" with scenarios {
  with_game(() => {
    expect run_command("--watch --seed 1 --level easy --rounds 1")
      == CommandResult { stdout: transcripts.watched }
  })
}

test "a game has four rounds, and the opening lead goes all the way round" with scenarios {
  with_game(() => {
    referee.check_game(run_command("--watch --level easy --seed 1").stdout, computers, 4)
    referee.check_game(run_command("--watch --level easy --seed 1 --rounds 6").stdout, computers, 6)
  })
}

test "a wrong option is refused before any card is dealt" with scenarios {
  arguments = each("--rounds 0", "--level expert", "--seed x")
  with_game(() => {
    run = run_command(arguments)
    expect run.exit_code == 2 and run.stdout == ""
  })
}

test "a person who tries every card can only play legal ones" (seed: u64) with scenarios {
  with_game(() => {
    run = run_command("--level easy --rounds 2 --seed {seed}", input: every_card(24))
    expect run.exit_code == 0 and run.stderr == ""
    referee.check_game(run.stdout, with_you, 2, every_card(24))
  })
}

test "a person who asks what's unseen is told just what the play has shown" (seed: u64)
    with scenarios {
  input = every_card(12).lines().reversed().map(card => "unseen\n{card}\n").join("")
  with_game(() => {
    run = run_command("--level easy --rounds 1 --seed {seed}", input: input)
    expect run.exit_code == 0 and run.stderr == ""
    referee.check_game(run.stdout, with_you, 1, input)
  })
}

test "a seed gives the same deals however they're played" (seed: u64) with scenarios {
  with_game(() => {
    options = "--level easy --rounds 2 --seed {seed}"
    watched = run_command("--watch {options}").stdout
    low_first = run_command(options, input: every_card(24)).stdout
    high_first = run_command(options, input: every_card(24).lines().reversed().join("\n")).stdout
    expect low_first != high_first

    deals = referee.deals_in(watched, computers)
    expect deals.size == 2 and deals[0] != deals[1]
    expect referee.deals_in(low_first, with_you) == deals
    expect referee.deals_in(high_first, with_you) == deals
  })
}

test "a game with no seed prints a fresh one, which deals other cards" with scenarios {
  with_game(() => {
    first = run_command("--watch --level easy --rounds 1").stdout
    second = run_command("--watch --level easy --rounds 1").stdout
    expect first.lines()[0] != second.lines()[0]
    expect referee.deals_in(first, computers) != referee.deals_in(second, computers)
  })
}

fn watched_at(level: Str) -> Text { run_command("--watch --rounds 1 --seed 1 {level}").stdout }

test "each level plays the same deal its own way, and normal is the default" with scenarios {
  with_game(() => {
    games = ["easy", "normal", "hard"].map(level => watched_at("--level {level}"))
    expect Set.of(games).size == 3
    expect watched_at("") == games[1]
    for game in games {
      referee.check_game(game, computers, 1)
      expect referee.deals_in(game, computers) == referee.deals_in(games[0], computers)
    }
  })
}
