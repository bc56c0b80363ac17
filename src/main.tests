// These tests run the real main on a simulated machine.
import server/scenarios { becomes_true, run_command, start_command }

fn with_tool(scene: fn()) { scenarios.run(main, autostart: false, scene) }

test "each line is answered before the next is read" with scenarios {
  with_tool(() => {
    process = start_command("")
    expect becomes_true(1s, () => process.stdout().contains("cloud of dust"))
    process.type_text("all birds live in the sky\n")
    expect becomes_true(1s, () => process.stdout().contains("[1] All birds live in the sky.\n"))
    process.type_text("quit\n")
    expect process.wait_for_exit(1s) == 0
  })
}

test "a line that isn't text is reported, and the game goes on" with scenarios {
  with_tool(() => {
    result = run_command("", input: concat([[0xff], "\r\n\r\nlet there be owls"]))
    expect result.exit_code == 0 and result.stdout.contains("isn't UTF-8")
    expect result.stdout.contains("[1] Let there be owls.\n")
  })
}

test "the program takes no arguments but --help" with scenarios {
  with_tool(() => {
    expect run_command("--help").stdout.contains("usage")
    expect run_command("birds").exit_code == 2
  })
}

test "the myth is told once, when the player quits or the input ends" with scenarios {
  ending = each([""] + ["quit", "amen", "exit"].map(word => "{word}\nlet there be bats\n"))
  with_tool(() => {
    result = run_command("", input: "let there be owls\n{ending}")
    expect result.stdout.count("In the beginning") == 1 and not result.stdout.contains("bats")
  })
}
