// These tests run the real main with --return-after and --lines.
import server/scenarios { CommandResult }
import ./runners { run_main }
import ./samples { demo_tables, host_boot, hv_header, load_hv, web_boot }

const net_with_places = """
  MODULE Linux x86_64 A11CE5 net.ko
  FILE 0 net/poll.c
  FUNC 100 80 0 net_poll
  100 10 41 0
  110 70 42 0
  FUNC 180 20 0 net_drop
  180 20 60 0
  FUNC fc0 40 0 net_last
  fc0 40 90 0

  """

test "an address is a return address just after a TEXT or another one" with scenarios {
  lines = """
    [cpu0 #3 r1] elr=0xc0000180 lr=0xc0000180 pc=0xc0000180 LR=0xc0000180
    [cpu0 #4 r1] 0xc0000180 bt: 0xc0000180,\t0x0 0x5 0xc0000180 sp 0xc0000180
    [cpu0 #5 r1] \u{1b}[1mlr=\u{1b}[0m0xc0000180 lr=none 0xc0000180 bt:
    bt: [cpu0 #6 r1] 0xc0000180
    """
  named = """
    [cpu0 #3 r1] elr=net.ko!net_drop+0x0 lr=net.ko!net_poll+0x80 pc=net.ko!net_drop+0x0 LR=net.ko!net_drop+0x0
    [cpu0 #4 r1] net.ko!net_drop+0x0 bt: net.ko!net_poll+0x80,\t0x0 0x5 net.ko!net_poll+0x80 sp net.ko!net_drop+0x0
    [cpu0 #5 r1] \u{1b}[1mlr=\u{1b}[0mnet.ko!net_poll+0x80 lr=none net.ko!net_drop+0x0 bt:
    bt: [cpu0 #6 r1] net.ko!net_drop+0x0
    """
  expect run_main([net_with_places], "--return-after lr= --return-after bt:", lines, boot: web_boot)
    == CommandResult { stdout: named }
}

test "the byte before a return address decides its module and its function" with scenarios {
  lines = """
    [cpu0 #3 r2 load disk.ko 0xc0001000 0x1000 d15c02]
    [cpu0 #4 r3 load top 0xfffffffffffff000 0x1000 aa]
    [cpu0 #5 r4 load low 0x0 0x1000 bb]
    [cpu0 #6 r4] from 0xc0000100
    [cpu0 #7 r4] from 0xc00001a0
    [cpu0 #8 r4] at 0xc0001000 from 0xc0001000
    [cpu0 #9 r4] from 0xc0002000
    [cpu0 #10 r4] from 0xc0000000 from 0x0
    """
  named = """
    [cpu0 #3 r2 load disk.ko 0xc0001000 0x1000 d15c02]
    [cpu0 #4 r3 load top 0xfffffffffffff000 0x1000 aa]
    [cpu0 #5 r4 load low 0x0 0x1000 bb]
    [cpu0 #6 r4] from 0xc0000100 (net.ko+0x100: not in a function)
    [cpu0 #7 r4] from net.ko!net_drop+0x20
    [cpu0 #8 r4] at 0xc0001000 (disk.ko+0x0: no symbols) from net.ko!net_last+0x40
    [cpu0 #9 r4] from 0xc0002000 (disk.ko+0x1000: no symbols)
    [cpu0 #10 r4] from 0xc0000000 from 0x0
    """
  expect run_main([net_with_places], "--return-after from", lines, boot: web_boot)
    == CommandResult { stdout: named }
}

test "a line that's uncertain keeps its return addresses" with scenarios {
  (line, doubt) = each(
    ("[cpu0 #4 r1] lr=0xc0000180", "cpu0's context is unknown"),
    ("[cpu0 #3 r2] lr=0xc0000180", "web's modules are unknown"),
    ("[cpu0 #3 r1] lr=0xc0000180]", "two lines may have run together"),
  )
  expect run_main([net_with_places], "--return-after lr=", line, boot: web_boot)
    == CommandResult { stdout: "{line} [uncertain: {doubt}]" }
}

test "a TEXT may start with a dash, and isn't looked for in a stamp or a name" with scenarios {
  options = "--return-after '->' --return-after ']' --return-after net_drop+0x0"
  line = "[cpu0 #3 r1] 0xc0000180 0xc0000180->0xc0000180"
  expect run_main([net_with_places], options, line, boot: web_boot).stdout
    == "[cpu0 #3 r1] net.ko!net_drop+0x0 net.ko!net_drop+0x0->net.ko!net_poll+0x80"
}

test "an empty TEXT is a wrong option" with scenarios {
  options = each("--return-after ''", "--return-after lr= --return-after=")
  done = run_main([net_with_places], options, "", boot: web_boot)
  expect done.exit_code == 2 and done.stdout == ""
  expect done.stderr.contains("--return-after") and done.stderr.contains("can't be empty")
}

// What follows the stamp, when a line has the address at this offset in hv.
fn with_lines(records: Str, offset: Int) -> Text? {
  line = "[cpu0 #3 r1] 0xa000{offset.hex(4)}"
  done = run_main([hv_header + records], "--lines", line, boot: host_boot)
  done.stdout.strip_prefix("[cpu0 #3 r1] ")
}

test "each caller gets the place of the call that it made" with scenarios {
  expect with_lines("INLINE 0 5 0 0 10 8\nINLINE 1 6 1 1 12 2\n", 0x12)
    == "hv!f+0x12 (inner inlined in outer at outer.h:6 inlined in f at f.c:5)"
}

test "a caller's unknown place is omitted, and the others are printed" with scenarios {
  expect with_lines("INLINE 0 5 0 0 10 8\nINLINE 1 {each("0 1", "6 -1", "6 2")} 1 12 2\n", 0x12)
    == "hv!f+0x12 (inner inlined in outer inlined in f at f.c:5)"
}

test "a call that's repeated from another place keeps its own calls" with scenarios {
  expect with_lines("INLINE 0 5 0 0 10 8\nINLINE 0 9 0 0 10 4\nINLINE 1 6 1 1 12 2\n", 0x12)
    == "hv!f+0x12 (inner inlined in outer at outer.h:6 inlined in f at f.c:5)"
}

test "a backtrace names each call, with its source file and line" with scenarios {
  lines = """
    [cpu0 #3 r1] rip=0xa0001034
    [cpu0 #4 r1] [<00000000a0001060>]
    [cpu0 #5 r1] [<00000000a0001020>]
    [cpu0 #6 r1] [<00000000a0001180>] at 0xa0001060
    [cpu0 #8 r1] [<00000000a0001020>]
    """
  named = """
    [cpu0 #3 r1] rip=hv!handle_exit+0x34 (vmread at vmx.h:12 inlined in decode_exit at decode.h:31 inlined in handle_exit at exit.c:88)
    [cpu0 #4 r1] [<hv!handle_exit+0x60 (decode_exit at decode.h:33 inlined in handle_exit at exit.c:88)>]
    [cpu0 #5 r1] [<hv!handle_exit+0x20 (at exit.c:85)>]
    [cpu0 #6 r1] [<hv!handle_exit+0x180 (at exit.c:90)>] at hv!handle_exit+0x60 (at exit.c:90)
    [cpu0 #8 r1] [<00000000a0001020>] [uncertain: cpu0's context is unknown]
    """
  expect run_main(demo_tables, "--lines --return-after '[<'", lines, boot: host_boot)
    == CommandResult { stdout: named }
}

test "an unknown place is omitted, with its parentheses if they'd be empty" with scenarios {
  contents = """
    MODULE Linux x86_64 5EED01 hv
    FILE 0 exit.c
    INLINE_ORIGIN 0 decode_exit
    INLINE_ORIGIN 1 vmread
    FUNC 1000 180 0 handle_exit
    INLINE 0 88 0 0 1020 20
    INLINE 0 95 -1 1 1060 10
    1000 8 0 0
    1008 8 86 9
    1020 10 30 1
    1060 10 12 1
    1170 20 99 0
    FUNC 1180 20 0 panic
    FILE 1 my headers/vmx.h

    """
  lines = """
    [cpu0 #3 r1] 0xa0001000 0xa0001008 0xa0001010
    [cpu0 #4 r1] 0xa0001030
    [cpu0 #5 r1] 0xa0001060
    [cpu0 #6 r1] 0xa000117f 0xa0001180
    """
  named = """
    [cpu0 #3 r1] hv!handle_exit+0x0 hv!handle_exit+0x8 hv!handle_exit+0x10
    [cpu0 #4 r1] hv!handle_exit+0x30 (decode_exit inlined in handle_exit at exit.c:88)
    [cpu0 #5 r1] hv!handle_exit+0x60 (vmread at my headers/vmx.h:12 inlined in handle_exit)
    [cpu0 #6 r1] hv!handle_exit+0x17f (at exit.c:99) hv!panic+0x0
    """
  expect run_main([contents], "--lines", lines, boot: host_boot) == CommandResult { stdout: named }
}

test "a line record or a call that's left out costs the innermost place" with scenarios {
  contents = """
    MODULE Linux x86_64 5EED01 hv
    FILE 0 exit.c
    FILE 1 decode.h
    FILE 2 vmx.h
    INLINE_ORIGIN 0 decode_exit
    INLINE_ORIGIN 1 vmread
    FUNC 1000 180 0 handle_exit
    INLINE 0 88 0 0 1020 20
    INLINE 0 89 0 1 1030 20
    INLINE 0 88 0 0 1020 4
    1000 10 85 0
    1008 10 86 0
    1020 10 30 1
    1030 20 12 2
    1050 10 90 0

    """
  lines = """
    [cpu0 #3 r1] 0xa0001008 0xa0001010
    [cpu0 #4 r1] 0xa0001020
    [cpu0 #5 r1] 0xa0001030
    [cpu0 #6 r1] 0xa0001040 0xa0001050
    """
  named = """
    [cpu0 #3 r1] hv!handle_exit+0x8 (at exit.c:85) hv!handle_exit+0x10
    [cpu0 #4 r1] hv!handle_exit+0x20 (decode_exit at decode.h:30 inlined in handle_exit at exit.c:88)
    [cpu0 #5 r1] hv!handle_exit+0x30 (decode_exit inlined in handle_exit at exit.c:88)
    [cpu0 #6 r1] hv!handle_exit+0x40 hv!handle_exit+0x50 (at exit.c:90)
    """
  expect run_main([contents], "--lines", lines, boot: host_boot) == CommandResult {
    stdout: named,
    stderr: "crashnames: syms/0.sym: left out 3 overlapping ranges\n",
  }
}

test "the line of a call that runs past its caller isn't given to another" with scenarios {
  records = "INLINE 0 5 0 0 10 8\nINLINE 1 6 1 1 14 8\n10 10 7 1\n"
  expect with_lines(records, 0x18) == "hv!f+0x18"
  expect with_lines(records, 0x1c) == "hv!f+0x1c (at outer.h:7)"
}

test "a malformed line record stops the run only with --lines" with scenarios {
  contents = """
    MODULE Linux x86_64 A11CE5 net.ko
    FILE 0 net/poll.c
    FUNC 100 80 0 net_poll
    100 80 forty 0

    """
  lines = """
    [cpu0 #3 r1] [<0xc0000110>] lr=0xc0000180
    """
  named = """
    [cpu0 #3 r1] [<net.ko!net_poll+0x10>] lr=0xc0000180 (net.ko+0x180: not in a function)
    """
  expect run_main([contents], "", lines, boot: web_boot) == CommandResult { stdout: named }
  expect run_main([contents], "--lines", lines, boot: web_boot) == CommandResult {
    exit_code: 2,
    stderr: "crashnames: syms/0.sym:4: expected START SIZE LINE FILE\n",
  }
}

test "a mistake before a repeated FILE id is the one that's reported" with scenarios {
  contents = """
    MODULE Linux x86_64 5EED01 hv
    FILE 0 panic.c
    FUNC 1200 60 0 panic
    1200 60 17 1
    FUNC 1300
    FILE 0 again.c
    FILE 1 late.c

    """
  lines = "[cpu0 #2 r1] 0xa0001210\n"
  expect run_main([contents], "--start-in host --lines", lines, boot: load_hv) == CommandResult {
    exit_code: 2,
    stderr: "crashnames: syms/0.sym:5: expected FUNC START SIZE PARAMETERS NAME\n",
  }
}

test "two tables that give different places stop the run only with --lines" with scenarios {
  moved = net_with_places.replace("net/poll.c", "poll.c")
  expect run_main([net_with_places, moved], "", "", boot: web_boot) == CommandResult {}
  expect run_main([net_with_places, moved], "--lines", "", boot: web_boot) == CommandResult {
    exit_code: 2,
    stderr: "crashnames: syms/1.sym: it differs from an earlier table for this build of net.ko\n",
  }
}

test "a place comes from the table that gave the name" with scenarios {
  other_build = net_with_places.replace("A11CE5", "A11CE6").replace("net/poll.c", "poll.c")
  lines = "[cpu0 #3 r2 load net.ko 0xd0000000 0x1000 a11ce6] 0xc0000100 0xd0000100"
  expect run_main([net_with_places, other_build], "--lines", lines, boot: web_boot).stdout
      .cut(']').1
    == " net.ko!net_poll+0x0 (at net/poll.c:41) net.ko!net_poll+0x0 (at poll.c:41)"
}
