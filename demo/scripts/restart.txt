# Payment asks for a charge of 500 cents, and restarts while the reader is working on it.
payment resize 1024
payment lend reader 0 16
payment subscribe reader 1
payment request reader 500
reader start
memory
payment restart
memory

# In its new life it asks for 75 cents, with the same buffer and the same handler.
payment resize 1024
payment lend reader 0 16
payment subscribe reader 1
payment request reader 75
reader start

# The old charge finishes. It reaches neither the buffer nor the handler.
reader finish
payment collect
payment read 0 10

# The new one does.
reader start
reader finish
payment collect
payment read 0 10
