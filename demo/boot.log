[cpu0 #1 r1 load hv 0xffff800000000000 0x8000 5eed01]
[cpu1 #1 r1] panic at ffff800000001210
[cpu2 #2 r1] panic at ffff800000001210
