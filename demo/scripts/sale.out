# A customer pays 50 cents for two liters. No app has a record until it uses a service.
metering resize 2048                 ok
display resize 6000                  ok
payment resize 3000                  ok
  metering [########.......................K]  2048 data +  6132 free +    12 records = 8192
  display  [###########....................K]  6000 data + 10372 free +    12 records = 16384
  payment  [###########....................K]  3000 data +  5180 free +    12 records = 8192

payment lend reader 0 16             ok, and a record of 536 bytes is carved
payment subscribe reader 1           ok
payment request reader 50            ok
reader start                         serves payment
reader finish                        charged 50 cents; a callback is queued for payment
payment collect                      handler 1 gets 10 from the reader
payment read 0 10                    "#1 paid 50"

metering subscribe valve 1           ok, and a record of 32 bytes is carved
metering request valve 2000          ok
valve start                          serves metering

# The apps share the screen. Metering asks again at once, but has to wait for the others.
metering write 0 Pouring             ok
metering lend screen 0 7             ok, and a record of 1048 bytes is carved
metering request screen 0            ok
display write 0 Welcome              ok
display lend screen 0 7              ok, and a record of 1048 bytes is carved
display request screen 0             ok
payment lend screen 0 10             ok, and a record of 1048 bytes is carved
payment request screen 0             ok
screen start                         serves metering
screen finish                        showed "Pouring"; metering isn't subscribed
metering request screen 0            ok
screen start                         serves display
screen finish                        showed "Welcome"; display isn't subscribed
screen start                         serves payment
screen finish                        showed "#1 paid 50"; payment isn't subscribed
screen start                         serves metering
screen finish                        showed "Pouring"; metering isn't subscribed

valve finish                         poured 2000 ml, 2000 ml in all; a callback is queued for metering
metering collect                     handler 1 gets 2000 from the valve
  metering [########...................KKKKK]  2048 data +  5052 free +  1092 records = 8192
  display  [###########..................KKK]  6000 data +  9324 free +  1060 records = 16384
  payment  [###########..............KKKKKKK]  3000 data +  3596 free +  1596 records = 8192
