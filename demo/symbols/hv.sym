MODULE Linux x86_64 5EED01 hv
FILE 0 exit.c
FILE 1 decode.h
FILE 2 vmx.h
FILE 3 panic.c
INLINE_ORIGIN 0 decode_exit
INLINE_ORIGIN 1 vmread
FUNC 1000 180 0 handle_exit
INLINE 0 88 0 0 1020 40
INLINE 1 31 1 1 1030 8
1000 20 85 0
1020 10 30 1
1030 8 12 2
1038 28 33 1
1060 120 90 0
FUNC 1200 60 0 panic
1200 60 17 3
FUNC 1300 40 0 bad_exit
1300 40 61 0
