# Payment asks for a charge of 50 cents, and the reader never answers. Metering has to wait.
payment resize 64
payment lend reader 0 32
payment subscribe reader 7
payment request reader 50
reader start
metering resize 64
metering lend reader 0 32
metering request reader 20
reader start

# The host resets the reader and abandons its job, so metering is served.
reader reset
reader finish
reader start
reader finish

# Payment is told, and can then ask again.
payment request reader 50
payment collect
payment request reader 50
reader start
reader finish
