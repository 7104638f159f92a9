// These tests run the real main on consoles that leave a context's modules unknown.
import server/scenarios { CommandResult }
import ./runners { run_main }
import ./samples { demo_boot, demo_tables }

test "a lost change costs only its own context's names, until a reset" with scenarios {
  lines = """
    [cpu2 #1 r1 switch web]
    [cpu2 #2 r2] 0xc0000110
    [cpu2 #3 r2] no address here
    [cpu1 #3 r1] 0xc0000110
    [cpu0 #4 r2 switch web] 0xc0000110
    [cpu0 #5 r3 reset] 0xc0000110
    [cpu0 #6 r4 load net.ko 0xc0000000 0x1000 a11ce5]
    [cpu2 #4 r4] 0xc0000110

    """
  printed = """
    [cpu2 #1 r1 switch web]
    [cpu2 #2 r2] 0xc0000110 [uncertain: web's modules are unknown]
    [cpu2 #3 r2] no address here
    [cpu1 #3 r1] disk.ko!disk_read+0x10
    [cpu0 #4 r2 switch web] 0xc0000110 [uncertain: web's modules are unknown]
    [cpu0 #5 r3 reset] 0xc0000110
    [cpu0 #6 r4 load net.ko 0xc0000000 0x1000 a11ce5]
    [cpu2 #4 r4] net.ko!net_poll+0x10

    """
  expect run_main(demo_tables, "", lines, boot: demo_boot) == CommandResult { stdout: printed }
}

test "a module may be loaded twice, but a change that doesn't fit is a doubt" with scenarios {
  lines = """
    [cpu0 #1 r1 load net.ko 0xc0000000 0x1000 a11ce5]
    [cpu0 #2 r2 load net.ko 0xc0001000 0x1000 a11ce5] 0xc0000110 0xc0001120
    [cpu0 #3 r3 unload net.ko 0xc0000000] 0xc0000110 0xc0001120
    [cpu0 #4 r4 load net.ko 0xc0001fff 0x1000 a11ce5] 0xc0001120
    [cpu0 #5 r9 reset]
    [cpu0 #6 r10 load net.ko 0xc0000000 0x1000 a11ce5]
    [cpu0 #7 r11 unload disk.ko 0xc0000000] 0xc0000110

    """
  printed = """
    [cpu0 #1 r1 load net.ko 0xc0000000 0x1000 a11ce5]
    [cpu0 #2 r2 load net.ko 0xc0001000 0x1000 a11ce5] net.ko!net_poll+0x10 net.ko!net_poll+0x20
    [cpu0 #3 r3 unload net.ko 0xc0000000] 0xc0000110 net.ko!net_poll+0x20
    [cpu0 #4 r4 load net.ko 0xc0001fff 0x1000 a11ce5] 0xc0001120 [uncertain: web's modules are unknown]
    [cpu0 #5 r9 reset]
    [cpu0 #6 r10 load net.ko 0xc0000000 0x1000 a11ce5]
    [cpu0 #7 r11 unload disk.ko 0xc0000000] 0xc0000110 [uncertain: web's modules are unknown]

    """
  expect run_main(demo_tables, "--start-in web", lines) == CommandResult { stdout: printed }
}

test "a load doesn't make an uncertain context certain" with scenarios {
  back = "[cpu0 #3 r0 switch web]"
  load = "[cpu0 #4 r1 load net.ko 0xc0000000 0x1000 a11ce5] 0xc0000110"
  note = " [uncertain: web's modules are unknown]"
  expect run_main(demo_tables, "", "{back}\n{load}\n", boot: demo_boot)
    == CommandResult { stdout: "{back}{note}\n{load}{note}\n" }
}
