MODULE Linux x86_64 D15C02 disk.ko
FUNC 100 c0 0 disk_read
