# Notes

## Open questions
None.

## Rules that must always hold
These cover completing a job, abandoning one, canceling, passing ticks and both kinds of restart.

1. One app running out of memory never makes another's request fail.
2. A completion meant for an app's earlier life is never delivered after its restart.
3. App data, free space and kernel records always total exactly that app's allotment.
4. An app can touch only its own data, and a service only its own state and the buffer it was lent.
5. A waiting app is served before any other app is served twice. A withdrawn request is no longer
   waiting.
6. A subscribed app gets each of its callbacks once, in the order that the requests ended.
7. The kernel never uses a heap, and nothing that an app asks for can bring it down.
8. Once the host abandons a job, its service can serve the next app, whatever became of the old
   driver or app.
9. An abandoned job never again touches an app's memory, delivers a result or ends another job.
10. A subscribed app hears once of each job of its own life, as completed or as abandoned, never
    both.
11. If an app is told `withdrawn`, or gets a `canceled` or `timed_out` callback, no driver ever got
    that request, or ever will.
12. No request starts after its limit has run out, and none times out sooner.
13. A subscribed app hears exactly once of each request of its own life that has ended, however it
    ended.
14. A warm restart never changes the state that a service keeps for an app, or any subscription.
15. After a warm restart, neither the app nor a driver can reach the data that it had before.
16. Each completed job's callback is either collected by its app or reported to the host, exactly
    once, unless the app unsubscribes first.
17. A receipt never shows anything but its own charge, and a reader that answers an app 0 has
    charged nothing.

## Other rules
- The kernel is a value that its host drives. No microcontroller target is wanted.
- The kernel trusts its host and drivers. An id that doesn't exist, also when abandoning or asking
  for a status, and a driver's own panic stop it.
- A new kernel is a power-on, so the host must reset its devices and drop their jobs first. There's
  no boot number, since the devices would still be at work.
- The apps, their allotments and the services are fixed when the kernel is made. That fails if the
  allotments don't fit the RAM, or if one is too small for its directory.
- An app starts each life with no data. New data and new service state are all zeros.
- A record stays until its app crashes or has an ordinary restart. Unsubscribing or taking a buffer
  back doesn't free one, and never carves one.
- A warm restart starts the app's next life with no data or loans, and with its records, which take
  the same bytes. It's never refused. For a crashed app it's the same as an ordinary restart.
- Requests belong to the life that made them (rule 2). So a restart of either kind drops the app's
  waiting requests and uncollected callbacks without telling it, and it can ask again at once. A job
  that's running can't be entered, so it doesn't update its service's state. Completing it answers
  `stale`, and its driver accounts for it as for a refund.
- `crash`, `restart` and `warm_restart` return the app's completed jobs whose callbacks it hadn't
  collected. After a stray `load` or `store`, the next of those calls for that app returns them.
- What a driver has copied from an app's data into its own state, such as the screen's last message,
  is that service's state, so a warm restart keeps it.
- If a call could be refused for several reasons, it gets the first of `no_such_service`, `crashed`,
  `outside_data`, `busy`, `still_lent` and `out_of_memory`.
- A refused call changes nothing, except that a `load` or `store` outside the app's data crashes it.
  A `lend` outside its data is only refused. Even with a size of 0, an address past the end of the
  data is outside it, so use address 0 to take a buffer back.
- An app has one request and one loan at a time on each service. It's `busy` until the request is
  completed, abandoned or withdrawn and any callback has been collected, and can't change the loan
  while the request is waiting or running.
- An app can't shrink its data past a buffer that it has lent. It can still read and write that
  buffer, and can lend the same bytes to several services.
- A request gets a callback if its app is subscribed when it's completed, abandoned or withdrawn.
  The callback goes to the handler that the app has when it collects it, and unsubscribing drops it.
  An app that isn't subscribed isn't told how its request ended, and nor is the host at a restart.
- A service runs one job at a time, and takes the apps in the order of their ids, going round.
- A job whose app has gone still has to be completed or abandoned. A refund is for the driver or the
  host to decide.
- The host can take a service back by abandoning its job. It names only the service, and gets the
  job, or none if there isn't one. The kernel never abandons a job by itself.
- An abandoned job counts as its app's turn, and waiting requests keep their places.
- An abandoned job's callback says so, and has no value. An app that has crashed or restarted since
  it asked isn't changed at all.
- Abandoning takes no memory. The app's data, loan, subscription and service state stay as they are,
  with whatever the driver had written.
- Completing a job a second time, or after it was abandoned, does nothing and answers `not_running`.
- Canceling withdraws a waiting request, asks a running job to stop, or answers `no_request` and
  changes nothing. It never reaches a job from an earlier life. It's only refused as
  `no_such_service` or `crashed`.
- A limit is 0 to 65,535 ticks, and runs out once more than that many have passed since the request
  was accepted. A waiting request is then withdrawn at once, and a running one is asked to stop.
- Many ticks at once do what they would singly. An app's callbacks are queued in the order that the
  limits ran out, and on the same tick by service id, lowest first.
- A withdrawn request's callback says `canceled` or `timed_out`, and has no value. It isn't a turn.
- A job that's asked to stop runs until it's completed or abandoned, like any other. The first
  reason to arise stays: `canceled`, `timed_out`, or `app_gone` after a crash or restart.
- A status counts the ticks since its job started, and stays at 4,294,967,295 once it gets there.
- Canceling and ticks carve no record, and change no data, loan, subscription or service state.
- A crashed app stays down until the host restarts it.
- The demo's valve pours nothing, and answers 0, if the app's total would pass 2^64 - 1 ml.
- The demo's receipts are numbered for each app, and start again after a crash or an ordinary
  restart.
- A script's `DEVICE reset` abandons that device's job, and its driver forgets the job.
- A script's `valve shut` pours the amount given, or the amount asked for if that's less, whether or
  not the job was asked to stop. `DEVICE finish` does the whole job, even if it was.
- A script's `DEVICE status` always says `ticks`, even of 1.
- A script's `write` puts one space between words, and its `read` takes a size of at most 65,535.
