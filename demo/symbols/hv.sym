MODULE Linux x86_64 5EED01 hv
INLINE_ORIGIN 0 decode_exit
INLINE_ORIGIN 1 vmread
FUNC 1000 180 0 handle_exit
INLINE 0 88 0 0 1020 40
INLINE 1 31 0 1 1030 8
FUNC 1200 60 0 panic
