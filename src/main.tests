// These tests run the real main on a simulated machine.
import server/scenarios { run_command }
import ./play/helpers/player { in_town }

fn with_game(scene: fn()) { scenarios.run(main, autostart: false, scene) }

test "a seed always gives the same town, and another seed gives another" with scenarios {
  with_game(() => {
    first = run_command("--seed 1", input: "homes\n")
    expect first.exit_code == 0 and first.stdout.contains("(empty)")
    expect run_command("--seed 1", input: "homes\n") == first
    expect run_command("--seed 2", input: "homes\n") != first
  })
}

test "the game opens with a welcome, and the first Monday's requests" with scenarios {
  with_game(() => {
    expect run_command("--seed 1").stdout.trim_end() == """
      EVERYBODY MOVES ON SATURDAY (town 1)

      Every lease in town ends on the same Saturday, and you run the housing office
      for the next 6 years. Nobody can unload until the people before them are out, so
      one empty home can set a whole chain moving, and one change of heart can stop
      it.

      Leave as few grumbles as you can. Start with offers, and type help for the rest.

      YEAR 1 OF 6, MONDAY
      {in_town(1).answer("requests")}

      Standing empty: O15 (2 rooms), O16 (3 rooms)
      The town has 16 grumbles, and you have 500 crowns.
      """
  })
}

test "blank lines are skipped, and nothing is read after quit" with scenarios {
  with_game(() => {
    opening = run_command("--seed 1").stdout
    expect run_command("--seed 1", input: "\n  \nQuit\nhelp\n").stdout
      == opening + "You leave the keys on the desk.\n\n"
  })
}

test "a seed has to be a number" with scenarios {
  with_game(() => { expect run_command("--seed many").exit_code == 2 })
}

test "the game ends with a verdict after its sixth Saturday" with scenarios {
  with_game(() => {
    expect not run_command("--seed 1", input: "next\n".repeat(16)).stdout.contains("VERDICT")

    ended = run_command("--seed 1", input: "next\n".repeat(17))
    expect ended.exit_code == 0 and ended.stdout.ends_with("Nobody will lend you a van.\n\n")
    expect run_command("--seed 1", input: "next\n".repeat(30)) == ended
  })
}
