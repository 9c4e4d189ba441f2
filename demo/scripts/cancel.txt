# Metering starts a pour of two liters.
payment subscribe reader 7
metering subscribe valve 1
metering request valve 2000
valve start

# The reader doesn't get to payment's charge in time, so it never starts.
payment request reader 50 within 30
tick 31
payment collect

# The customer stops the pour. The kernel only asks, and it's the driver that shuts the valve.
valve status
metering cancel valve
valve status
valve shut 800
valve status

# A charge that's canceled while it waits never starts either.
payment request reader 50
payment cancel reader
payment collect
payment cancel reader

# Metering hears how much was really poured.
metering collect
