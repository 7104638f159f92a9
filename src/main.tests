// These tests run the real main on a simulated machine.
import server/scenarios { CommandResult, becomes_true, run_command, start_command }

fn with_tool(scene: fn()) {
  scenarios.run(main, autostart: false, files: [("plain.log", "a\r\n\nb")], scene)
}

test "the console comes from a file or from standard input" with scenarios {
  with_tool(() => {
    expect run_command("plain.log") == CommandResult { stdout: "a\r\n\nb" }
    expect run_command(each("", "-"), input: "a\n") == CommandResult { stdout: "a\n" }
    expect run_command("") == CommandResult {}
  })
}

test "a missing log is an error" with scenarios {
  with_tool(() => {
    expect run_command("x")
      == CommandResult { exit_code: 2, stderr: "crashnames: \"x\": no such file or folder\n" }
  })
}

test "each line of a live console is printed as soon as it ends" with scenarios {
  with_tool(() => {
    process = start_command("")
    process.type_text("one\ntw")
    expect becomes_true(1s, () => process.stdout() == "one\n")
    process.type_text("o\nthree")
    expect becomes_true(1s, () => process.stdout() == "one\ntwo\n")
    process.close_input()
    expect process.wait_for_exit(1s) == 0
    expect process.stdout() == "one\ntwo\nthree"
  })
}

test "a reader that goes away ends the tool with 141" with scenarios {
  with_tool(() => {
    process = start_command("plain.log")
    process.close_output()
    expect process.wait_for_exit(1m) == 141
  })
}
