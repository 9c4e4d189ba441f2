# Notes

## Open questions
- **Is this meant to run on a real microcontroller?** Stet has no target for one, so the kernel is a
  value that its host drives. The host runs the apps' code, passes on their system calls and memory
  accesses, and has the devices' drivers.
- **What should a device do when its app restarts mid-request?** The kernel can't undo a payment or
  a pour. So the job runs to its end, its completion is dropped, and the driver is told that it was.
  Whether to refund is the driver's decision.
- **Does making a new kernel count as restarting its apps?** Today it doesn't. Lives and jobs are
  counted from 0 in each kernel, so a job that a driver kept from an old kernel can match the new
  one's, and its completion is then delivered. To start over, the host has to restart each app
  instead, or drop its drivers' jobs. The alternative is for `Kernel.new` to take a boot number from
  the host, which each job would carry.
- **Should the host be able to take a service back from a driver that hangs or loses its job?** Today
  only that job frees the service, so every app waits for it, even after restarts. The alternative
  is a call that abandons the job, but the device might then be given a second one mid-pour.
- **Should the kernel outlive a bug in its host or a driver?** Today it trusts both. An id that
  doesn't exist, or a driver's own panic, stops every app. The alternative is to refuse such an id
  and to isolate each driver, which would hide those bugs.

## Rules that must always hold
1. One app running out of memory never makes another's request fail.
2. A completion meant for an app's earlier life is never delivered after its restart.
3. App data, free space and kernel records always total exactly that app's allotment.
4. An app can touch only its own data, and a service only its own state and the buffer it was lent.
5. A waiting app is served before any other app is served twice.
6. A subscribed app gets each of its callbacks once, in the order that the jobs finished.
7. The kernel never uses a heap, and nothing that an app asks for can bring it down.

## Other rules
- The apps, their allotments and the services are fixed when the kernel is made. That fails if the
  allotments don't fit the RAM, or if one is too small for its directory.
- An app starts each life with no data. New data and new service state are all zeros.
- A record stays until its app crashes or restarts. Unsubscribing or taking a buffer back doesn't
  free one, and never carves one.
- If a call could be refused for several reasons, it gets the first of `no_such_service`, `crashed`,
  `outside_data`, `busy`, `still_lent` and `out_of_memory`.
- A refused call changes nothing, except that a `load` or `store` outside the app's data crashes it.
  A `lend` outside its data is only refused. Even with a size of 0, an address past the end of the
  data is outside it, so use address 0 to take a buffer back.
- An app has one request and one loan at a time on each service. It's `busy` until the job is
  complete and any callback has been collected, and can't change the loan while the request is
  waiting or running. A request can't be canceled.
- An app can't shrink its data past a buffer that it has lent. It can still read and write that
  buffer, and can lend the same bytes to several services.
- A job gets a callback if its app is subscribed when it's completed. The callback goes to the
  handler that the app has when it collects it, and unsubscribing drops it.
- A service runs one job at a time, and takes the apps in the order of their ids, going round.
- Completing a job a second time does nothing.
- A crashed app stays down until the host restarts it.
- The demo's valve pours nothing, and answers 0, if the app's total would pass 2^64 - 1 ml.
- The demo's reader still charges if the receipt doesn't fit the lent buffer, but writes none, and
  answers 0.
- A script's `write` puts one space between words, and its `read` takes a size of at most 65,535.
