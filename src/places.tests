// Tests of the source paths and lines that --lines prints.
import server/scenarios { CommandResult }
import ./runners { filter_of, run_filter, run_main }
import ./samples {
  disk_table, host_boot, hv_header, load_hv, net_with_places, small_boot, web_boot,
}

// What follows the stamp, when a line has the address at this offset in hv.
fn with_lines(records: Str, offset: Int) -> Text? {
  line = "[cpu0 #3 r1] 0xa000{offset.hex(4)}"
  done = run_main([hv_header + records], "--lines", line, boot: host_boot)
  done.stdout.strip_prefix("[cpu0 #3 r1] ")
}

test "each caller gets the place of the call that it made" with scenarios {
  expect with_lines("INLINE 0 5 0 0 10 8\nINLINE 1 6 1 1 12 2\n", 0x12)
    == "hv!f+0x12 (inner inlined in outer at outer.h:6 inlined in f at f.c:5)"
}

test "a caller's unknown place is omitted, and the others are printed" with scenarios {
  expect with_lines("INLINE 0 5 0 0 10 8\nINLINE 1 {each("0 1", "6 -1", "6 2")} 1 12 2\n", 0x12)
    == "hv!f+0x12 (inner inlined in outer inlined in f at f.c:5)"
}

test "a call that's repeated from another place keeps its own calls" with scenarios {
  expect with_lines("INLINE 0 5 0 0 10 8\nINLINE 0 9 0 0 10 4\nINLINE 1 6 1 1 12 2\n", 0x12)
    == "hv!f+0x12 (inner inlined in outer at outer.h:6 inlined in f at f.c:5)"
}

test "an unknown place is omitted, with its parentheses if they'd be empty" with scenarios {
  contents = """
    MODULE Linux x86_64 5EED01 hv
    FILE 0 exit.c
    INLINE_ORIGIN 0 decode_exit
    INLINE_ORIGIN 1 vmread
    FUNC 1000 180 0 handle_exit
    INLINE 0 88 0 0 1020 20
    INLINE 0 95 -1 1 1060 10
    1000 8 0 0
    1008 8 86 9
    1020 10 30 1
    1060 10 12 1
    1170 20 99 0
    FUNC 1180 20 0 panic
    FILE 1 my headers/vmx.h

    """
  lines = """
    [cpu0 #3 r1] 0xa0001000 0xa0001008 0xa0001010
    [cpu0 #4 r1] 0xa0001030
    [cpu0 #5 r1] 0xa0001060
    [cpu0 #6 r1] 0xa000117f 0xa0001180
    """
  named = """
    [cpu0 #3 r1] hv!handle_exit+0x0 hv!handle_exit+0x8 hv!handle_exit+0x10
    [cpu0 #4 r1] hv!handle_exit+0x30 (decode_exit inlined in handle_exit at exit.c:88)
    [cpu0 #5 r1] hv!handle_exit+0x60 (vmread at my headers/vmx.h:12 inlined in handle_exit)
    [cpu0 #6 r1] hv!handle_exit+0x17f (at exit.c:99) hv!panic+0x0
    """
  expect run_main([contents], "--lines", lines, boot: host_boot) == CommandResult { stdout: named }
}

test "a line record or a call that's left out costs the innermost place" with scenarios {
  contents = """
    MODULE Linux x86_64 5EED01 hv
    FILE 0 exit.c
    FILE 1 decode.h
    FILE 2 vmx.h
    INLINE_ORIGIN 0 decode_exit
    INLINE_ORIGIN 1 vmread
    FUNC 1000 180 0 handle_exit
    INLINE 0 88 0 0 1020 20
    INLINE 0 89 0 1 1030 20
    INLINE 0 88 0 0 1020 4
    1000 10 85 0
    1008 10 86 0
    1020 10 30 1
    1030 20 12 2
    1050 10 90 0

    """
  lines = """
    [cpu0 #3 r1] 0xa0001008 0xa0001010
    [cpu0 #4 r1] 0xa0001020
    [cpu0 #5 r1] 0xa0001030
    [cpu0 #6 r1] 0xa0001040 0xa0001050
    """
  named = """
    [cpu0 #3 r1] hv!handle_exit+0x8 (at exit.c:85) hv!handle_exit+0x10
    [cpu0 #4 r1] hv!handle_exit+0x20 (decode_exit at decode.h:30 inlined in handle_exit at exit.c:88)
    [cpu0 #5 r1] hv!handle_exit+0x30 (decode_exit inlined in handle_exit at exit.c:88)
    [cpu0 #6 r1] hv!handle_exit+0x40 hv!handle_exit+0x50 (at exit.c:90)
    """
  expect run_main([contents], "--lines", lines, boot: host_boot) == CommandResult {
    stdout: named,
    stderr: "crashnames: syms/0.sym: left out 3 overlapping ranges\n",
  }
}

test "the line of a call that runs past its caller isn't given to another" with scenarios {
  records = "INLINE 0 5 0 0 10 8\nINLINE 1 6 1 1 14 8\n10 10 7 1\n"
  expect with_lines(records, 0x18) == "hv!f+0x18"
  expect with_lines(records, 0x1c) == "hv!f+0x1c (at outer.h:7)"
}

test "a malformed line record stops the run only with --lines" with scenarios {
  contents = """
    MODULE Linux x86_64 A11CE5 net.ko
    FILE 0 net/poll.c
    FUNC 100 80 0 net_poll
    100 80 forty 0

    """
  lines = """
    [cpu0 #3 r1] [<0xc0000110>] lr=0xc0000180
    """
  named = """
    [cpu0 #3 r1] [<net.ko!net_poll+0x10>] lr=0xc0000180 (net.ko+0x180: not in a function)
    """
  expect run_main([contents], "", lines, boot: web_boot) == CommandResult { stdout: named }
  expect run_main([contents], "--lines", lines, boot: web_boot) == CommandResult {
    exit_code: 2,
    stderr: "crashnames: syms/0.sym:4: expected START SIZE LINE FILE\n",
  }
}

test "a mistake before a repeated FILE id is the one that's reported" with scenarios {
  contents = """
    MODULE Linux x86_64 5EED01 hv
    FILE 0 panic.c
    FUNC 1200 60 0 panic
    1200 60 17 1
    FUNC 1300
    FILE 0 again.c
    FILE 1 late.c

    """
  lines = "[cpu0 #2 r1] 0xa0001210\n"
  expect run_main([contents], "--start-in host --lines", lines, boot: load_hv) == CommandResult {
    exit_code: 2,
    stderr: "crashnames: syms/0.sym:5: expected FUNC START SIZE PARAMETERS NAME\n",
  }
}

test "two tables that give different places stop the run only with --lines" with scenarios {
  moved = net_with_places.replace("net/poll.c", "poll.c")
  expect run_main([net_with_places, moved], "", "", boot: web_boot) == CommandResult {}
  expect run_main([net_with_places, moved], "--lines", "", boot: web_boot) == CommandResult {
    exit_code: 2,
    stderr: "crashnames: syms/1.sym: it differs from an earlier table for this build of net.ko\n",
  }
}

test "a place comes from the table that gave the name" with scenarios {
  other_build = net_with_places.replace("A11CE5", "A11CE6").replace("net/poll.c", "poll.c")
  lines = "[cpu0 #3 r2 load net.ko 0xd0000000 0x1000 a11ce6] 0xc0000100 0xd0000100"
  expect run_main([net_with_places, other_build], "--lines", lines, boot: web_boot).stdout
      .cut(']').1
    == " net.ko!net_poll+0x0 (at net/poll.c:41) net.ko!net_poll+0x0 (at poll.c:41)"
}

test "a path is printed byte for byte" (bytes: List<u8>) {
  middle = bytes.filter(byte => byte != '\n')
  path = concat([each("", " "), middle, [u8(0xe3)], each("", " \t")])
  contents = concat([disk_table, "INLINE_ORIGIN 0 g\nINLINE 0 7 3 0 0 8\nFILE 3 ", path])
  filter = filter_of([concat([contents, each("\n", "\r\n")])], reads_places: true)
  expect run_filter(filter, "[cpu1 #3 r1] 0x1000", boot: small_boot)
    == concat(["[cpu1 #3 r1] disk!seek+0x0 (g inlined in seek at ", path, ":7)"])
}
