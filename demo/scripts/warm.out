# Payment makes a sale, and gets receipt #1.
payment resize 64                    ok
payment lend reader 0 32             ok, and a record of 536 bytes is carved
payment subscribe reader 7           ok
payment request reader 50            ok
reader start                         serves payment
reader finish                        charged 50 cents; a callback is queued for payment
payment collect                      handler 7 gets 10 from the reader

# After a warm restart it's still subscribed, and the reader goes on to receipt #2.
payment restart warm                 ok
payment resize 64                    ok
payment lend reader 0 32             ok
payment request reader 75            ok
reader start                         serves payment
reader finish                        charged 75 cents; a callback is queued for payment
payment collect                      handler 7 gets 10 from the reader
payment read 0 10                    "#2 paid 75"

# A warm restart keeps the record, but not the data, or a charge that's under way.
payment request reader 20            ok
reader start                         serves payment
payment restart warm                 ok
  metering [...............................K]     0 data +  8180 free +    12 records = 8192
  display  [...............................K]     0 data + 16372 free +    12 records = 16384
  payment  [.............................KKK]     0 data +  7644 free +   548 records = 8192
reader finish                        DROPPED: it was for an earlier life of payment
payment collect                      no callback
