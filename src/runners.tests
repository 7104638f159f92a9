// The ways that several modules' tests run the program.
import server/scenarios { CommandResult, run_command }
import ./main

// Runs the real main on a simulated machine, with these tables as syms/0.sym, syms/1.sym and so on.
// The console is `boot` and then `lines`, and the boot's lines are left out of what it printed.
pub fn run_main(tables: [[u8]], options: Str, lines: Str, boot: Str = "") -> CommandResult {
  var done = CommandResult {}
  scenarios.run(main.main, autostart: false, () => {
    for index, contents in tables { scenarios.write_file("syms/{index}.sym", contents) }
    done = run_command("-s syms {options}", input: boot + lines)
  })

  if done.exit_code != 0 { return done }
  CommandResult { ..done, stdout: done.stdout.strip_prefix(boot) else panic("a boot is unchanged") }
}
