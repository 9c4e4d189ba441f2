# Payment makes a sale, and gets receipt #1.
payment resize 64
payment lend reader 0 32
payment subscribe reader 7
payment request reader 50
reader start
reader finish
payment collect

# After a warm restart it's still subscribed, and the reader goes on to receipt #2.
payment restart warm
payment resize 64
payment lend reader 0 32
payment request reader 75
reader start
reader finish
payment collect
payment read 0 10

# A warm restart keeps the record, but not the data, or a charge that's under way.
payment request reader 20
reader start
payment restart warm
memory
reader finish
payment collect
