# Metering starts a pour of two liters.
payment subscribe reader 7           ok, and a record of 536 bytes is carved
metering subscribe valve 1           ok, and a record of 32 bytes is carved
metering request valve 2000          ok
valve start                          serves metering

# The reader doesn't get to payment's charge in time, so it never starts.
payment request reader 50 within 30  ok
tick 31                              ok
payment collect                      handler 7 is told that its request to the reader timed out

# The customer stops the pour. The kernel only asks, and it's the driver that shuts the valve.
valve status                         serving metering for 31 ticks
metering cancel valve                stopping
valve status                         serving metering for 31 ticks; STOP: canceled
valve shut 800                       poured 800 ml, 800 ml in all; a callback is queued for metering
valve status                         it has no job

# A charge that's canceled while it waits never starts either.
payment request reader 50            ok
payment cancel reader                withdrawn
payment collect                      handler 7 is told that its request to the reader was canceled
payment cancel reader                it has no request

# Metering hears how much was really poured.
metering collect                     handler 1 gets 800 from the valve
