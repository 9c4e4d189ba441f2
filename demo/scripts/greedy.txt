# The display takes nearly all of its memory for pictures, and leaves no room for a record.
display resize 16000
display request screen 0
display resize 20000
memory

# Payment uses the same service, and doesn't notice.
payment resize 64
payment write 0 Tap your card
payment lend screen 0 13
payment request screen 0
payment request screen 0
screen start
screen finish

# The display gives some memory back, and then its request fits.
display resize 15000
display request screen 0
memory

# It can't grow into its record. Writing there crashes it, and no other app.
display resize 16000
display write 16000 scribble
display request screen 0
screen start
payment read 0 13
memory
