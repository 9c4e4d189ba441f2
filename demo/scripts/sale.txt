# A customer pays 50 cents for two liters. No app has a record until it uses a service.
metering resize 2048
display resize 6000
payment resize 3000
memory

payment lend reader 0 16
payment subscribe reader 1
payment request reader 50
reader start
reader finish
payment collect
payment read 0 10

metering subscribe valve 1
metering request valve 2000
valve start

# The apps share the screen. Metering asks again at once, but has to wait for the others.
metering write 0 Pouring
metering lend screen 0 7
metering request screen 0
display write 0 Welcome
display lend screen 0 7
display request screen 0
payment lend screen 0 10
payment request screen 0
screen start
screen finish
metering request screen 0
screen start
screen finish
screen start
screen finish
screen start
screen finish

valve finish
metering collect
memory
