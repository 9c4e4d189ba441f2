# Reviews

## 2027-01-09, of c5710ce (warm restarts)

**No bug found.**

### What was tried
- 2 million generated lines through the built demo, against a separate model of the README's and
  NOTES.md's rules. They mixed both restarts, crashes, canceling, abandoning and ticks, with memory
  full to the byte, tied limits, and numbers at the edges of 16 and 32 bits. Every answer agreed.
- Odd scripts: empty, CR LF, a byte order mark, control and Unicode spaces, bytes that aren't UTF-8,
  a 10 MB line, numbers out of range, and other words after `restart`. Each was played or refused
  with a message.
- The package from a separate project. The README's examples build and release. Kernels of 32 bytes,
  16 MB, 1,000 apps and 5,000 services kept every state and handler through a warm restart, read
  zeros for their new data, and timed requests out in order. 10,000 timeouts in one call took about
  70 ms, with or without ties.
- Forging a `Job`, and keeping a lent buffer past `enter`. Neither compiles.

### For the owner to decide
The program does as README.md and NOTES.md say in each of these, but a user could be hurt. Each
script is for a new demo.

1. **A sale that has just finished is lost at a restart, and nobody is told.** Payment is
   subscribed, and has lent the reader a buffer. After `payment request reader 50` and
   `reader start`, `reader finish` answers `charged 50 cents; a callback is queued for payment`.
   After `payment restart warm`, `payment collect` answers `no callback`, and the receipt has gone
   with the data. The completion answered `queued`, so a host that refunds on `stale`, as the
   README's does, refunds nothing. A frozen app doesn't collect, so it's likely to be in this state.
   Should the app or the host learn of the callbacks that a restart drops?
2. **A job that's running at a warm restart is left out of the service's state.** This is NOTES.md's
   open question. The valve pours 500 ml for metering, and starts on 400 more. After
   `metering restart warm` and `valve shut 350`, a pour of 300 answers `800 ml in all`, though 1,150
   were poured. Likewise a first charge that's running gets no number, and the next is
   `#1 paid 75`. The driver is at least told `stale`. Should such a job count?
3. **One stray read or write still makes receipt numbers repeat.** Payment has 64 bytes of data, and
   has had receipt #1. `payment read 64 1` crashes it, and `payment restart warm` answers `ok`, as
   it does when the records are kept. The next receipt is #1 again, and payment is no longer
   subscribed. The ticket says that a crash frees everything, but two sales with one number is what
   it set out to stop. Is that acceptable after a crash?
4. **The demo's reader charges without a receipt if the buffer is short.** With 4 bytes lent, it
   answers `charged 30 cents`, and the callback's value is 0. From the valve, 0 means that nothing
   was poured, so an app could take it for no charge, and ask again. A warm restart drops the loan,
   so an app that doesn't lend again gets this on every sale. Should the reader refuse instead?
