# crashnames

Replaces the raw addresses in a hypervisor's console output with function names.
