// These tests run the real main on consoles that start at boot.
import server/scenarios { CommandResult }
import ./runners { run_main }
import ./samples { demo_net_table, demo_tables, load_hv }

const early_hv_table = """
  MODULE Linux x86_64 5EED01 hv
  FILE 0 boot.c
  FUNC 100 40 0 early_init
  100 40 12 0
  FUNC 140 20 0 start_cpu
  140 20 30 0

  """

const tables: List<[u8]> = [early_hv_table, demo_net_table]

test "a crash during boot is named on every processor" with scenarios {
  lines = """
    [cpu0 #1 r1 load hv 0xa0000000 0x8000 5eed01]
    [cpu0 #2 r1] panic at 0xa0000110
    [cpu1 #1 r1] at 0xa0000144

    """
  printed = """
    [cpu0 #1 r1 load hv 0xa0000000 0x8000 5eed01]
    [cpu0 #2 r1] panic at hv!early_init+0x10
    [cpu1 #1 r1] at hv!start_cpu+0x4

    """
  expect run_main(tables, "--start-in host", lines) == CommandResult { stdout: printed }
}

test "a processor leaves the start context at its own first switch" with scenarios {
  lines = """
    [cpu0 #1 r1 load hv 0xa0000000 0x8000 5eed01]
    [cpu0 #2 r0 switch web] at 0xa0000110
    [cpu0 #3 r1 load net.ko 0xa0000000 0x1000 a11ce5]
    [cpu0 #4 r1] at 0xa0000110
    [cpu1 #1 r1] at 0xa0000110
    [cpu2 #1 r1 switch web] at 0xa0000110
    [cpu0 #5 r1 switch host] at 0xa0000110

    """
  printed = """
    [cpu0 #1 r1 load hv 0xa0000000 0x8000 5eed01]
    [cpu0 #2 r0 switch web] at 0xa0000110
    [cpu0 #3 r1 load net.ko 0xa0000000 0x1000 a11ce5]
    [cpu0 #4 r1] at net.ko!net_poll+0x10
    [cpu1 #1 r1] at hv!early_init+0x10
    [cpu2 #1 r1 switch web] at net.ko!net_poll+0x10
    [cpu0 #5 r1 switch host] at hv!early_init+0x10

    """
  expect run_main(tables, "--start-in host", lines) == CommandResult { stdout: printed }
}

test "the last --start-in counts, and is the context that a switch names" with scenarios {
  lines = """
    [cpu0 #1 r0] entry 0xa0000110
    [cpu0 #2 r1 load hv 0xa0000000 0x8000 5eed01]
    [cpu1 #1 r2 unload hv 0xa0000000]
    [cpu0 #3 r2] at 0xa0000110
    [cpu1 #2 r3 load hv 0xb0000000 0x8000 5eed01]
    [cpu0 #4 r3 switch host] at 0xb0000110
    [cpu2 #1 r4 reset]
    [cpu0 #5 r4] at 0xb0000110

    """
  printed = """
    [cpu0 #1 r0] entry 0xa0000110
    [cpu0 #2 r1 load hv 0xa0000000 0x8000 5eed01]
    [cpu1 #1 r2 unload hv 0xa0000000]
    [cpu0 #3 r2] at 0xa0000110
    [cpu1 #2 r3 load hv 0xb0000000 0x8000 5eed01]
    [cpu0 #4 r3 switch host] at hv!early_init+0x10
    [cpu2 #1 r4 reset]
    [cpu0 #5 r4] at 0xb0000110

    """
  expect run_main(tables, "--start-in web --start-in host", lines)
    == CommandResult { stdout: printed }
}

test "each processor is in the start context again after a restart" with scenarios {
  lines = """
    [cpu0 #1 r1 load hv 0xa0000000 0x8000 5eed01]
    [cpu0 #2 r0 switch web]
    [cpu1 #1 r0 switch web]
    [cpu0 #1 r1 load hv 0xb0000000 0x8000 5eed01]
    [cpu0 #2 r1] 0xa0000110 0xb0000110
    [cpu1 #1 r1] at 0xb0000144

    """
  printed = """
    [cpu0 #1 r1 load hv 0xa0000000 0x8000 5eed01]
    [cpu0 #2 r0 switch web]
    [cpu1 #1 r0 switch web]
    [cpu0 #1 r1 load hv 0xb0000000 0x8000 5eed01]
    [cpu0 #2 r1] 0xa0000110 hv!early_init+0x10
    [cpu1 #1 r1] at hv!start_cpu+0x4

    """
  expect run_main(tables, "--start-in host", lines) == CommandResult { stdout: printed }
}

test "--start-in works with --lines and --return-after" with scenarios {
  lines = """
    [cpu0 #1 r1 load hv 0xa0000000 0x8000 5eed01]
    [cpu0 #2 r1] pc=0xa0000140 lr=0xa0000140

    """
  printed = """
    [cpu0 #1 r1 load hv 0xa0000000 0x8000 5eed01]
    [cpu0 #2 r1] pc=hv!start_cpu+0x0 (at boot.c:30) lr=hv!early_init+0x40 (at boot.c:12)

    """
  expect run_main(tables, "--start-in host --lines --return-after lr=", lines)
    == CommandResult { stdout: printed }
}

test "without --start-in, a processor's context is unknown until its first switch" with scenarios {
  lines = """
    [cpu0 #1 r1 load hv 0xa0000000 0x8000 5eed01]
    [cpu0 #2 r1] panic at 0xa0000110
    [cpu0 #3 r1 switch host] at 0xa0000110

    """
  printed = """
    [cpu0 #1 r1 load hv 0xa0000000 0x8000 5eed01] [uncertain: cpu0's context is unknown]
    [cpu0 #2 r1] panic at 0xa0000110 [uncertain: cpu0's context is unknown]
    [cpu0 #3 r1 switch host] at 0xa0000110 [uncertain: host's modules are unknown]

    """
  expect run_main(tables, "", lines) == CommandResult { stdout: printed }
}

test "a guest's address isn't named from the hypervisor when its switch was lost" with scenarios {
  (cpu, line) = each((0, 3), (1, 2))
  lines = "{load_hv}[cpu{cpu} #{line} r1] at 0xa0000110"
  expect run_main(tables, "--start-in host", lines)
    == CommandResult { stdout: "{lines} [uncertain: cpu{cpu}'s context is unknown]" }
}

test "only a processor that's first heard at #1 is in the start context" with scenarios {
  lines = """
    [cpu1 #2 r1] 0xa0001210
    [cpu2 #0 r1] 0xa0001210
    [cpu2 #1 r1] 0xa0001210
    [cpu3 #1 r1] 0xa0001210
    [cpu0 #3 r1] 0xa0001210
    [cpu0 #4 r1 switch host] 0xa0001210

    """
  printed = """
    [cpu1 #2 r1] 0xa0001210 [uncertain: cpu1's context is unknown]
    [cpu2 #0 r1] 0xa0001210 [uncertain: cpu2's context is unknown]
    [cpu2 #1 r1] 0xa0001210 [uncertain: cpu2's context is unknown]
    [cpu3 #1 r1] hv!panic+0x10
    [cpu0 #3 r1] 0xa0001210 [uncertain: cpu0's context is unknown]
    [cpu0 #4 r1 switch host] hv!panic+0x10

    """
  expect run_main(demo_tables, "--start-in host", lines, boot: load_hv)
    == CommandResult { stdout: printed }
}

test "a CONTEXT that no switch could name is a wrong option" with scenarios {
  context = each("", "my host", " host", "host\t", "host]", "[host")
  expect run_main(tables, "--start-in '{context}'", load_hv) == CommandResult {
    exit_code: 2,
    stderr: "crashnames: --start-in has to be one word of UTF-8, with no brackets (see --help)\n",
  }
}

test "any CONTEXT that a switch could name is accepted" with scenarios {
  context = each("host@2", "-host", "hôte", "reset")
  stamp = "[cpu1 #1 r1 switch {context}]"
  expect run_main(tables, "--start-in {context}", "{load_hv}{stamp} 0xa0000110")
    == CommandResult { stdout: "{load_hv}{stamp} hv!early_init+0x10" }
}
