# The reader charges 50 cents, and payment freezes before it collects the callback.
payment resize 64
payment lend reader 0 32
payment subscribe reader 7
payment request reader 50
reader start
reader finish

# The host restarts it, and is told of the sale. The new life isn't.
payment restart warm
payment collect

# A stray write loses nothing either, and each sale is reported once.
payment resize 64
payment lend reader 0 32
payment request reader 75
reader start
reader finish
payment write 64 x
payment restart
