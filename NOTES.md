# Notes

## Open questions
None.

## Rules that must always hold
1. One app running out of memory never makes another's request fail.
2. A completion meant for an app's earlier life is never delivered after its restart.
3. App data, free space and kernel records always total exactly that app's allotment.
4. An app can touch only its own data, and a service only its own state and the buffer it was lent.
5. A waiting app is served before any other app is served twice. A withdrawn request is no longer
   waiting.
6. A subscribed app hears exactly once of each request of its own life that has ended, however it
   ended, and in the order that they ended.
7. The kernel never uses a heap, and nothing that an app asks for can bring it down.
8. Once the host abandons a job, its service can serve the next app, whatever became of the old
   driver or app.
9. An abandoned job never again touches an app's memory, delivers a result or ends another job.
10. If an app is told `withdrawn`, or gets a `canceled` or `timed_out` callback, no driver ever got
    that request, or ever will.
11. No request starts after its limit has run out, and none times out sooner.
12. A warm restart never changes the state that a service keeps for an app, or any subscription.
13. After a warm restart, neither the app nor a driver can reach the data that it had before.
14. Each completed job's callback is either collected by its app or reported to the host, exactly
    once, unless the app unsubscribes first.
15. A receipt never shows anything but its own charge, and a reader that answers an app 0 has
    charged nothing.

## Other rules
- No microcontroller target is wanted.
- Even with a size of 0, an address past the end of an app's data is outside it, so use address 0 to
  take a buffer back.
- An app can still read and write a buffer that it has lent, and can lend the same bytes to several
  services.
- A service takes the waiting apps in the order of their ids, going round. An abandoned job counts
  as its app's turn.
- The demo's valve pours nothing, and answers 0, if the app's total would pass 2^64 - 1 ml.
- After a script's `DEVICE reset`, the device's driver has forgotten the job.
- A script's `valve shut` pours the amount given, or the amount asked for if that's less, whether or
  not the job was asked to stop. `DEVICE finish` does the whole job, even if it was.
- A script's `DEVICE status` always says `ticks`, even of 1.
- A script's `write` puts one space between words, and its `read` takes a size of at most 65,535.
- Unless it's given exactly one argument, the demo prints its usage on standard error, and exits
  with 2.
