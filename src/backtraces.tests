// These tests run the real main with --return-after. places.tests has more on --lines.
import server/scenarios { CommandResult }
import ./runners { run_main }
import ./samples { demo_tables, host_boot, net_with_places, web_boot }

test "an address is a return address just after a TEXT or another one" with scenarios {
  lines = """
    [cpu0 #3 r1] elr=0xc0000180 lr=0xc0000180 pc=0xc0000180 LR=0xc0000180
    [cpu0 #4 r1] 0xc0000180 bt: 0xc0000180,\t0x0 0x5 0xc0000180 sp 0xc0000180
    [cpu0 #5 r1] \u{1b}[1mlr=\u{1b}[0m0xc0000180 lr=none 0xc0000180 bt:
    bt: [cpu0 #6 r1] 0xc0000180
    """
  named = """
    [cpu0 #3 r1] elr=net.ko!net_drop+0x0 lr=net.ko!net_poll+0x80 pc=net.ko!net_drop+0x0 LR=net.ko!net_drop+0x0
    [cpu0 #4 r1] net.ko!net_drop+0x0 bt: net.ko!net_poll+0x80,\t0x0 0x5 net.ko!net_poll+0x80 sp net.ko!net_drop+0x0
    [cpu0 #5 r1] \u{1b}[1mlr=\u{1b}[0mnet.ko!net_poll+0x80 lr=none net.ko!net_drop+0x0 bt:
    bt: [cpu0 #6 r1] net.ko!net_drop+0x0
    """
  expect run_main([net_with_places], "--return-after lr= --return-after bt:", lines, boot: web_boot)
    == CommandResult { stdout: named }
}

test "the byte before a return address decides its module and its function" with scenarios {
  lines = """
    [cpu0 #3 r2 load disk.ko 0xc0001000 0x1000 d15c02]
    [cpu0 #4 r3 load top 0xfffffffffffff000 0x1000 aa]
    [cpu0 #5 r4 load low 0x0 0x1000 bb]
    [cpu0 #6 r4] from 0xc0000100
    [cpu0 #7 r4] from 0xc00001a0
    [cpu0 #8 r4] at 0xc0001000 from 0xc0001000
    [cpu0 #9 r4] from 0xc0002000
    [cpu0 #10 r4] from 0xc0000000 from 0x0
    """
  named = """
    [cpu0 #3 r2 load disk.ko 0xc0001000 0x1000 d15c02]
    [cpu0 #4 r3 load top 0xfffffffffffff000 0x1000 aa]
    [cpu0 #5 r4 load low 0x0 0x1000 bb]
    [cpu0 #6 r4] from 0xc0000100 (net.ko+0x100: not in a function)
    [cpu0 #7 r4] from net.ko!net_drop+0x20
    [cpu0 #8 r4] at 0xc0001000 (disk.ko+0x0: no symbols) from net.ko!net_last+0x40
    [cpu0 #9 r4] from 0xc0002000 (disk.ko+0x1000: no symbols)
    [cpu0 #10 r4] from 0xc0000000 from 0x0
    """
  expect run_main([net_with_places], "--return-after from", lines, boot: web_boot)
    == CommandResult { stdout: named }
}

test "a line that's uncertain keeps its return addresses" with scenarios {
  (line, doubt) = each(
    ("[cpu0 #4 r1] lr=0xc0000180", "cpu0's context is unknown"),
    ("[cpu0 #3 r2] lr=0xc0000180", "web's modules are unknown"),
    ("[cpu0 #3 r1] lr=0xc0000180]", "two lines may have run together"),
  )
  expect run_main([net_with_places], "--return-after lr=", line, boot: web_boot)
    == CommandResult { stdout: "{line} [uncertain: {doubt}]" }
}

test "a TEXT may start with a dash, and isn't looked for in a stamp or a name" with scenarios {
  options = "--return-after '->' --return-after ']' --return-after net_drop+0x0"
  line = "[cpu0 #3 r1] 0xc0000180 0xc0000180->0xc0000180"
  expect run_main([net_with_places], options, line, boot: web_boot).stdout
    == "[cpu0 #3 r1] net.ko!net_drop+0x0 net.ko!net_drop+0x0->net.ko!net_poll+0x80"
}

test "an empty TEXT is a wrong option" with scenarios {
  options = each("--return-after ''", "--return-after lr= --return-after=")
  done = run_main([net_with_places], options, "", boot: web_boot)
  expect done.exit_code == 2 and done.stdout == ""
  expect done.stderr.contains("--return-after") and done.stderr.contains("can't be empty")
}

test "a backtrace names each call, with its source file and line" with scenarios {
  lines = """
    [cpu0 #3 r1] rip=0xa0001034
    [cpu0 #4 r1] [<00000000a0001060>]
    [cpu0 #5 r1] [<00000000a0001020>]
    [cpu0 #6 r1] [<00000000a0001180>] at 0xa0001060
    [cpu0 #8 r1] [<00000000a0001020>]
    """
  named = """
    [cpu0 #3 r1] rip=hv!handle_exit+0x34 (vmread at vmx.h:12 inlined in decode_exit at decode.h:31 inlined in handle_exit at exit.c:88)
    [cpu0 #4 r1] [<hv!handle_exit+0x60 (decode_exit at decode.h:33 inlined in handle_exit at exit.c:88)>]
    [cpu0 #5 r1] [<hv!handle_exit+0x20 (at exit.c:85)>]
    [cpu0 #6 r1] [<hv!handle_exit+0x180 (at exit.c:90)>] at hv!handle_exit+0x60 (at exit.c:90)
    [cpu0 #8 r1] [<00000000a0001020>] [uncertain: cpu0's context is unknown]
    """
  expect run_main(demo_tables, "--lines --return-after '[<'", lines, boot: host_boot)
    == CommandResult { stdout: named }
}
