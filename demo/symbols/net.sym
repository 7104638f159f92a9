MODULE Linux x86_64 A11CE5 net.ko
FUNC 100 80 0 net_poll
FUNC 200 40 0 net_send
