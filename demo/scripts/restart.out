# Payment asks for a charge of 500 cents, and restarts while the reader is working on it.
payment resize 1024                  ok
payment lend reader 0 16             ok, and a record of 536 bytes is carved
payment subscribe reader 1           ok
payment request reader 500           ok
reader start                         serves payment
  metering [...............................K]     0 data +  8180 free +    12 records = 8192
  display  [...............................K]     0 data + 16372 free +    12 records = 16384
  payment  [####.........................KKK]  1024 data +  6620 free +   548 records = 8192
payment restart                      ok
  metering [...............................K]     0 data +  8180 free +    12 records = 8192
  display  [...............................K]     0 data + 16372 free +    12 records = 16384
  payment  [...............................K]     0 data +  8180 free +    12 records = 8192

# In its new life it asks for 75 cents, with the same buffer and the same handler.
payment resize 1024                  ok
payment lend reader 0 16             ok, and a record of 536 bytes is carved
payment subscribe reader 1           ok
payment request reader 75            ok
reader start                         still busy

# The old charge finishes. It reaches neither the buffer nor the handler.
reader finish                        DROPPED: it was for an earlier life of payment
payment collect                      no callback
payment read 0 10                    ".........."

# The new one does.
reader start                         serves payment
reader finish                        charged 75 cents; a callback is queued for payment
payment collect                      handler 1 gets 10 from the reader
payment read 0 10                    "#1 paid 75"
