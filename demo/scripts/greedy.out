# The display takes nearly all of its memory for pictures, and leaves no room for a record.
display resize 16000                 ok
display request screen 0             REFUSED: the app's own memory is full
display resize 20000                 REFUSED: the app's own memory is full
  metering [...............................K]     0 data +  8180 free +    12 records = 8192
  display  [###############################K] 16000 data +   372 free +    12 records = 16384
  payment  [...............................K]     0 data +  8180 free +    12 records = 8192

# Payment uses the same service, and doesn't notice.
payment resize 64                    ok
payment write 0 Tap your card        ok
payment lend screen 0 13             ok, and a record of 1048 bytes is carved
payment request screen 0             ok
payment request screen 0             REFUSED: the app's last request to that service isn't over
screen start                         serves payment
screen finish                        showed "Tap your card"; payment isn't subscribed

# The display gives some memory back, and then its request fits.
display resize 15000                 ok
display request screen 0             ok, and a record of 1048 bytes is carved
  metering [...............................K]     0 data +  8180 free +    12 records = 8192
  display  [#############################KKK] 15000 data +   324 free +  1060 records = 16384
  payment  [...........................KKKKK]    64 data +  7068 free +  1060 records = 8192

# It can't grow into its record. Writing there crashes it, and no other app.
display resize 16000                 REFUSED: the app's own memory is full
display write 16000 scribble         CRASHED: that isn't inside the app's data
display request screen 0             REFUSED: the app has crashed
screen start                         nobody is waiting
payment read 0 13                    "Tap your card"
  metering [...............................K]     0 data +  8180 free +    12 records = 8192
  display  [...............................K]     0 data + 16372 free +    12 records = 16384, crashed
  payment  [...........................KKKKK]    64 data +  7068 free +  1060 records = 8192
