// These tests run the real main on a simulated machine.
import server/scenarios { run_command }
import ./referee

fn with_game(scene: fn()) { scenarios.run(main, autostart: false, scene) }

test "four computer players keep to the rules" (seed: u64) with scenarios {
  with_game(() => {
    run = run_command("--level easy --rounds 2 --seed {seed}")
    expect run.exit_code == 0 and run.stderr == ""
    referee.check_game(run.stdout, ["Ketut", "Sari", "Wayan", "Dewi"], 2)
  })
}

test "a wrong option is refused before any card is dealt" with scenarios {
  arguments = each("--rounds 0", "--level expert", "--seed x")
  with_game(() => {
    run = run_command(arguments)
    expect run.exit_code == 2 and run.stdout == ""
  })
}
