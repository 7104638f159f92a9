[cpu0 #1 r0 switch web]
[cpu0 #2 r1 load net.ko 0xc0000000 0x1000 a11ce5]
[cpu1 #1 r0 switch db]
[cpu1 #2 r1 load disk.ko 0xc0000000 0x1000 d15c02]
[cpu0 #3 r1] fault at 0xc0000110, from 0xc0000190
[cpu1 #3 r1] fault at 0xc0000110
[cpu1 #6 r3] fault at 0xc0000110
[cpu0 #4 r1] fault at 0xc0000204
[cpu1 #7 r3 switch db]
[cpu1 #8 r4 reset]
[cpu1 #9 r5 load disk.ko 0xc0000000 0x1000 d15c03]
[cpu1 #10 r5] fault at 0xc0000110
[cpu0 #5 r0 switch host]
[cpu0 #6 r1 load hv 0xffff800000000000 0x8000 5eed01]
[cpu0 #7 r1] rip=ffff800000001034
[cpu0 #8 r1] panic at ffff800000001210, called from:
[cpu0 #9 r1]   [<ffff800000001340>]
[cpu0 #10 r1]   [<ffff800000001060>]
