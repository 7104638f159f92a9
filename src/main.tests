// These tests run the real main on a simulated machine.
import file_details
import unix
import server/scenarios { CommandResult, becomes_true, run_command, start_command }
import ./samples { disk_table, net_table }

const boot = """
  [cpu0 #1 r0 switch a]
  [cpu0 #2 r1 load net 0x1000 0x100 aa]
  [cpu0 #3 r2 load disk 0x2000 0x100 bb]

  """

const console = boot + "[cpu0 #4 r2] 0x1010 0x2001\n"
const named = boot + "[cpu0 #4 r2] net!poll+0x0 disk!seek+0x1\n"

fn with_tool(scene: fn()) {
  scenarios.run(
    main,
    autostart: false,
    files: [
      ("logs/console", console),
      ("store/net.sym", net_table),
      ("store/disk.sym/BB/disk.sym", disk_table),
      ("store/README", "This isn't a table."),
      ("bad.sym", disk_table + "FUNC 80\n"),
      ("changed.sym", disk_table.replace("seek", "spin")),
      ("aliased.sym", disk_table + "FUNC 0 80 0 alias\n"),
    ],
    scene,
  )
}

test "the console comes from a file or from standard input" with scenarios {
  with_tool(() => {
    expect run_command("-s store logs/console") == CommandResult { stdout: named }
    expect run_command(each("-s store", "-s store -"), input: console)
      == CommandResult { stdout: named }
  })
}

test "a missing table or an overlapping function leaves the other names" with scenarios {
  with_tool(() => {
    expect run_command("-s store/net.sym logs/console").stdout
      == boot + "[cpu0 #4 r2] net!poll+0x0 0x2001 (disk+0x1: no symbols)\n"
    expect run_command("-s store/net.sym --symbols aliased.sym logs/console") == CommandResult {
      stdout: named,
      stderr: "crashnames: aliased.sym: left out 1 overlapping range\n",
    }
  })
}

test "a console with no stamps passes through with a warning" with scenarios {
  with_tool(() => {
    input = each("", "a\r\n\n0x1010", "booting\r\n\npanic at 0xa0001210\n")
    expect run_command("-s store", input: input) == CommandResult {
      stdout: input,
      stderr: "crashnames: no line has a stamp, such as [cpu0 #1 r0]\n",
    }
  })
}

fn refusal(message: Str) -> CommandResult {
  CommandResult { exit_code: 2, stderr: "crashnames: {message}\n" }
}

test "input that can't be used is refused before anything is printed" with scenarios {
  with_tool(() => {
    expect run_command("-s store x") == refusal("\"x\": no such file or folder")
    expect run_command("-s x logs/console") == refusal("\"x\": no such file or folder")
    expect run_command("-s logs logs/console") == refusal("logs: it has no .sym files")
    expect run_command("-s bad.sym logs/console")
      == refusal("bad.sym:3: expected FUNC START SIZE PARAMETERS NAME")
    expect run_command("-s store -s changed.sym logs/console")
      == refusal("changed.sym: it differs from an earlier table for this build of disk")
    expect run_command("logs/console").exit_code == 2
  })
}

// These are in the order of their names. They lead out of the folder, into it, to a file and
// nowhere.
table Link | place: Str    | target: Str {
  outside  | "latest"      | "store"
  inside   | "old/current" | "syms"
  file     | "old/net"     | "bad.sym"
  broken   | "previous"    | "gone"
}

test "each link that's skipped gets one warning, and changes nothing else" (links: List<Link>)
    with scenarios {
  // The folder has a table, or none, or one that stops the run.
  contents: Str? = each(net_table, none, "FUNC\n")
  command = each("-s syms logs/console", "-s syms -s syms logs/console")
  with_tool(() => {
    io.make_folders("syms/old")
    if contents is some(text) { scenarios.write_file("syms/a.sym", text) }
    without_links = run_command(command)

    var warnings = ""
    for link in Link.all {
      if not links.has(link) { continue }
      file_details.make_symlink(
        system.any_path("../".repeat(link.place.count("/") + 1) + link.target),
        system.any_path("syms/" + link.place),
      )
      warnings.add(
        "crashnames: syms/{link.place}: skipped this link, which can be given with --symbols\n"
      )
    }

    expect run_command(command)
      == CommandResult { ..without_links, stderr: warnings + without_links.stderr }
  })
}

test "each line of a live console is printed as soon as it ends" with scenarios {
  with_tool(() => {
    process = start_command("-s store")
    process.type_text(boot + "[cpu0 #4 r2] 0x10")
    expect becomes_true(1s, () => process.stdout() == boot)
    process.type_text("10 0x2001\nhalt")
    expect becomes_true(1s, () => process.stdout() == named)
    process.close_input()
    expect process.wait_for_exit(1s) == 0
    expect process.stdout() == named + "halt"
  })
}

test "a reader that goes away ends the tool with 141" with scenarios {
  with_tool(() => {
    process = start_command("-s store logs/console")
    process.close_output()
    expect process.wait_for_exit(1m) == 141
  })
}

test "Ctrl-C on a hung console prints its unfinished line" with scenarios {
  with_tool(() => {
    process = start_command("-s store")
    process.type_text(boot + "[cpu0 #4 r2] panic at 0x1010")
    expect becomes_true(1s, () => process.stdout() == boot)
    process.signal(:int)
    expect process.wait_for_exit(1s) == 130
    expect process.stdout() == boot + "[cpu0 #4 r2] panic at net!poll+0x0"
  })
}

test "wherever and however a live console ends, all that arrived is printed" with scenarios {
  signal: unix.SignalKind? = each(none, :int, :term, :hup)
  with_tool(() => {
    for size in boot.size..=console.size {
      process = start_command("-s store")
      process.type_text(console[..size])
      expect becomes_true(1s, () => process.stdout().starts_with(boot))
      if signal is some(kind) { process.signal(kind) } else { process.close_input() }
      expect process.wait_for_exit(1s) == Int(signal?.exit_code() else 0)
      expect process.stdout() == run_command("-s store", input: console[..size]).stdout
      expect process.stderr() == ""
    }
  })
}
