# The reader charges 50 cents, and payment freezes before it collects the callback.
payment resize 64                    ok
payment lend reader 0 32             ok, and a record of 536 bytes is carved
payment subscribe reader 7           ok
payment request reader 50            ok
reader start                         serves payment
reader finish                        charged 50 cents; a callback is queued for payment

# The host restarts it, and is told of the sale. The new life isn't.
payment restart warm                 ok; UNCOLLECTED: reader, asked 50, answered 10
payment collect                      no callback

# A stray write loses nothing either, and each sale is reported once.
payment resize 64                    ok
payment lend reader 0 32             ok
payment request reader 75            ok
reader start                         serves payment
reader finish                        charged 75 cents; a callback is queued for payment
payment write 64 x                   CRASHED: that isn't inside the app's data; UNCOLLECTED: reader, asked 75, answered 10
payment restart                      ok
