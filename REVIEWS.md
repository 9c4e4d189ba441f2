# Reviews

## 2027-01-09, of c5710ce (warm restarts)

**No bug found.**

### What was tried
- 2 million generated lines through the built demo, against a separate model of the README's and
  NOTES.md's rules. They mixed both restarts, crashes, canceling, abandoning and ticks, with memory
  full to the byte, tied limits, and numbers at the edges of 16 and 32 bits. Every answer agreed.
- Odd scripts: empty, CR LF, a byte order mark, control and Unicode spaces, bytes that aren't UTF-8,
  a 10 MB line, numbers out of range, and other words after `restart`. Each was played or refused
  with a message.
- The package from a separate project. The README's examples build and release. Kernels of 32 bytes,
  16 MB, 1,000 apps and 5,000 services kept every state and handler through a warm restart, read
  zeros for their new data, and timed requests out in order. 10,000 timeouts in one call took about
  70 ms, with or without ties.
- Forging a `Job`, and keeping a lent buffer past `enter`. Neither compiles.

### For the owner to decide
The program does as README.md and NOTES.md say in each of these, but a user could be hurt. Each
script is for a new demo.

1. **A sale that has just finished is lost at a restart, and nobody is told.** Payment is
   subscribed, and has lent the reader a buffer. After `payment request reader 50` and
   `reader start`, `reader finish` answers `charged 50 cents; a callback is queued for payment`.
   After `payment restart warm`, `payment collect` answers `no callback`, and the receipt has gone
   with the data. The completion answered `queued`, so a host that refunds on `stale`, as the
   README's does, refunds nothing. A frozen app doesn't collect, so it's likely to be in this state.
   Should the app or the host learn of the callbacks that a restart drops?
2. **A job that's running at a warm restart is left out of the service's state.** This is NOTES.md's
   open question. The valve pours 500 ml for metering, and starts on 400 more. After
   `metering restart warm` and `valve shut 350`, a pour of 300 answers `800 ml in all`, though 1,150
   were poured. Likewise a first charge that's running gets no number, and the next is
   `#1 paid 75`. The driver is at least told `stale`. Should such a job count?
3. **One stray read or write still makes receipt numbers repeat.** Payment has 64 bytes of data, and
   has had receipt #1. `payment read 64 1` crashes it, and `payment restart warm` answers `ok`, as
   it does when the records are kept. The next receipt is #1 again, and payment is no longer
   subscribed. The ticket says that a crash frees everything, but two sales with one number is what
   it set out to stop. Is that acceptable after a crash?
4. **The demo's reader charges without a receipt if the buffer is short.** With 4 bytes lent, it
   answers `charged 30 cents`, and the callback's value is 0. From the valve, 0 means that nothing
   was poured, so an app could take it for no charge, and ask again. A warm restart drops the loan,
   so an app that doesn't lend again gets this on every sale. Should the reader refuse instead?

## 2027-01-09, of cf4e9b8 (where the review above didn't look)

**No bug found.**

### What was tried
- Drivers that misbehave, from a separate project. Swapping, replacing or shrinking the state or the
  buffer, calling the kernel from inside `enter`, failing out of it, editing a `Job` and reaching
  the RAM don't compile. A driver that prints, swaps single bytes or returns none works as it
  should.
- Nine tasks on one kernel: four apps, a timer that abandons slow jobs, and two drivers for each of
  two services, some of which complete late or twice. In about 12,000 jobs, with cancels, limits,
  crashes and both restarts, every callback and state agreed with a ledger kept outside the kernel.
- Allotments, state sizes, service ids and addresses near 2^32, whose sums would wrap. Each was
  refused with the right reason. A copy of a kernel went its own way.
- Other builds. A million generated lines print the same in the demo's development, plain, `--min`
  and release builds. The tests pass as JavaScript and as Wasm. In an importer, `stet prove deps`
  passes, and so does a `claim never allocates` on a function that calls a smaller kernel.
- The demo's script through a link and a pipe, with an odd name, missing, as a folder, and as the
  demo's own output, and printing to a full disk. Each was played or refused with a message.
- The README's `on_timer`, joined to a driver that keeps a total, and the timings in bench/.

### For the owner to decide
None of these breaks a written rule, but a user could be hurt. The four above still stand.

1. **A receipt can read as a larger charge.** Payment has 64 bytes of data, and has lent the reader
   `0 12`. It's charged 1000 cents, and then 5. `payment read 0 12` answers `"#2 paid 5000"`, and
   the screen shows that too if it's lent the same bytes. The end of `#1 paid 1000` is still there.
   The callback's value, 9, is the receipt's size, but neither README.md nor NOTES.md says so, and
   an app that isn't subscribed never gets it. Should the reader clear the rest of the buffer?
2. **A host that copies the README's `on_timer` leaves stopped pours out of the valve's total.**
   With a driver that keeps a total, as the demo's does, an app asks for 400 ml and cancels, and the
   valve is shut at 350. The app hears `completed(350)`, but after a pour of 300 the total is 300,
   and not 650. The example completes the job without entering it, and the driver can't enter it
   afterward. The demo's `valve shut` does count such a pour. Should the example too?
3. **An app that isn't subscribed can't tell whether it was charged.** After
   `payment request reader 50 within 1` and `tick 2`, nothing was charged. With `reader start` and
   `reader finish` before the tick, 50 cents were. Either way, `payment cancel reader` then answers
   `it has no request`, and `payment collect` answers `no callback`. Should README.md tell an app to
   subscribe before it gives a limit?
4. **Two apps get the same receipt numbers.** Payment and metering each lend the reader a buffer and
   are charged once, and get `#1 paid 50` and `#1 paid 70`. The count is in each app's own record,
   and a receipt doesn't name its app. Is that acceptable if a second app ever takes payments?
