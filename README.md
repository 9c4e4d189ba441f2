# kernel

This package is a kernel for a small controller, such as a water kiosk's, on which several programs
share the memory and the hardware. It has no heap. What it needs to remember for a program is kept
inside that program's own memory, so a greedy or crashed program can exhaust only itself.

## The words that it uses

- An **app** is one of those programs, such as the one that takes payments. Its fixed share of the
  RAM is its **allotment**.
- A **life** is one run of an app, which a crash or a restart ends. An app starts each life with no
  data.
- A **service** is something that the apps take turns to use, such as charging a card. An app can
  lend it a buffer, and sends it a **request** to join its **line**.
- A **driver** is the code that does a service's work. It runs the **device**, which is the
  hardware, such as a card reader.
- A **job** is a request that a driver has taken up. A service runs one job at a time.
- A **callback** tells an app how its request ended. An app **subscribes** to a service to get them,
  and gives a **handler**, which is any number that tells it what to run.
- The **host** is the program that you write. It holds the kernel, which is one value of a fixed
  size, runs the apps, passes on their calls and has the drivers. It tells the kernel of time in
  **ticks**, whose length it chooses.

Each allotment is divided like this:

    0                                                     allotment
    | app data →      free space      ← records | directory |

An app's data grows from one end. The first time that it uses a service, a **record** for that
service is carved from the other end, which the app can't touch. The record holds the app's loan,
subscription, request and queued callback, and the **state** that the service keeps for the app. A
record costs 24 bytes plus that state, and the directory, which says where the records are, costs 4
bytes for each service.

Outside the allotments, the kernel has about 20 bytes for each pair of an app and a service, to tell
the host of a job whose callback the app didn't collect.

## Using it

Add the package with `stet add PATH_TO_THIS_FOLDER kiosk/kernel`. The apps, their allotments and the
services are fixed when you make the kernel. This program then takes one request from the app to the
driver and back, and prints `handler 7 gets 50`.

```stet
import kiosk/kernel { AppId, Command, Kernel, ServiceId }

const payment = AppId(1)
const reader = ServiceId(0)

fn main() {
  // 16 KB of RAM, for two apps and one service, which keeps 64 bytes for each app that uses it.
  var board = Kernel<16384, 2, 1>.new([8192, 8192], [64])

  // The app lends a buffer, subscribes, and asks for a charge of 50 cents.
  board.resize_data(payment, 256)
  board.lend(payment, reader, address: 0, size: 4)
  board.subscribe(payment, reader, handler: 7)
  board.request(payment, reader, Command { operation: 1, argument: 50 })

  // The driver takes the next app's job, and completes it when its device is done.
  if board.start_job(reader) is some(job) {
    _ = board.enter(job, (edit _state, edit buffer) => {
      buffer.fill(0)  // Or the end of an earlier receipt could read as part of this one.
      if buffer.size >= 4 { buffer[..4].copy_from("paid") }  // The app chose the buffer's size.
    })

    if board.complete(job, job.command.argument) is :stale { Console.print("refund the card") }
  }

  if board.next_callback(payment) is some(callback) {
    match callback.ending {
      :completed(value) => Console.print("handler {callback.handler} gets {value}")
      :abandoned => Console.print("handler {callback.handler} gets no result")
      :canceled | :timed_out => Console.print("the card was never charged")
    }
  }
}
```

These are the calls on a kernel, by who makes them.

| For | Call | What it does |
|-|-|-|
| An app | `resize_data` | Grows or shrinks its data. |
| | `load`, `store` | Read and write its data. Reaching outside it crashes the app. |
| | `lend` | Lends a service part of its data, in place of any earlier loan. A size of 0 takes it back. |
| | `subscribe` | Asks for a service's callbacks. `none` unsubscribes. |
| | `request` | Joins the apps that are waiting for a service, with a `limit` in ticks if it wants one. |
| | `cancel` | Calls its request off. The answer is `withdrawn`, `stopping` or `no_request`. |
| | `next_callback` | Collects its oldest callback, whose `ending` is `completed(value)`, `abandoned`, `canceled` or `timed_out`. |
| A driver | `start_job` | Takes up the request of the next app in turn. |
| | `enter` | Opens the service's state for that app, and the lent buffer. |
| | `status` | Gives a service's job, the ticks since that started, and any reason to stop it. The host can ask too. |
| | `complete` | Ends the job and queues the callback. A job has to be completed or abandoned, even if its app has gone. |
| The host | `crash`, `restart` | End an app's life, free all that it had, and return the completed jobs that it hadn't collected. |
| | `warm_restart` | Starts an app's next life with its records, and nothing else. It returns those jobs too. |
| | `pass_ticks` | Says that time has passed. |
| | `abandon_job` | Takes a service back from its driver, and returns the job that it was running. |
| | `usage`, `life`, `has_crashed` | Report on an app. |

A request gets a callback only if its app is subscribed when it ends. **An app that isn't subscribed
isn't told how its request ended,** so it can't tell a charge that was made from one that timed out.
Nor is the host told of that job at a restart. If the answer matters, subscribe before you ask.

### Refusals

An app's call that's refused fails with a `Refusal`. Catch it, and pass it back to that app. If
there are several reasons to refuse a call, it gets the first in this order.

| Refusal | From | Why |
|-|-|-|
| 1. `no_such_service` | `lend`, `subscribe`, `request`, `cancel` | The kernel has no service with that id. |
| 2. `crashed` | Each of an app's calls but `next_callback` | The app has crashed, and the host hasn't yet restarted it. |
| 3. `outside_data` | `load`, `store`, `lend` | The addresses aren't all inside the app's data. |
| 4. `busy` | `request`, `lend` | The app's last request to that service is waiting or running. A `request` is also refused until that one's callback has been collected. |
| 5. `still_lent` | `resize_data` | The data would shrink past a buffer that's lent. |
| 6. `out_of_memory` | `resize_data`, `lend`, `subscribe`, `request` | The app's own free space is too small for the data, or for a new record. |

A refused call changes nothing, except that a `load` or `store` outside the app's data crashes the
app. This page calls that a stray load or store.

### Two kinds of restart

Each starts the app's next life, and is never refused. Neither changes another app, or moves a
service's line.

| The app's | `restart` | `warm_restart` |
|-|-|-|
| Records, and the bytes that they take | Freed | Kept |
| State in each service | Starts from zeros | Kept |
| Subscriptions, with their handlers | Dropped | Kept |
| Data and loans | Freed | Freed |
| Waiting requests and uncollected callbacks | Dropped | Dropped |
| Completed jobs among those callbacks | Returned to the host | The same |
| Running jobs | Asked to stop, and never delivered | The same |

Choose `warm_restart` to get a frozen app going again, so that its receipt numbers and totals go on.
Choose `restart` for a clean start: when a service's state may be what's wrong, when the app needs
its records' memory back, or when it has new code, whose handlers may mean something else.

A crash frees everything, so after one, a warm restart is the same as an ordinary one. Don't `crash`
a frozen app first if you want its records.

A job that's running at a warm restart can't be entered again, so what its driver hasn't yet written
never reaches the service's state. Its driver is told `stale`, and accounts for it as for a refund.
In the demo, the valve's total leaves that pour out. What a driver has already copied there from the
app's data stays, like the rest of its state.

### Jobs that an app never collected

A card can be charged, and its app can then freeze or crash before it collects the callback. The
app's next life hears nothing of that, so the host has to settle it. `crash`, `restart` and
`warm_restart` return an array with a place for each service, which holds that service's uncollected
job, if there is one. Each job is returned only once, so **settle what every such call returns.**

```stet
import kiosk/kernel { AppId, Command, Kernel, ServiceId, Uncollected }

const payment = AppId(0)
const reader = ServiceId(0)

// A real host would refund each sale, or pour its water.
fn settle(jobs: [Uncollected?]) {
  for found in jobs {
    job = found else continue
    asked = job.command.argument
    Console.print("service {u32(job.service)}: asked {asked}, answered {job.value}")
  }
}

// The app asks for a charge, and the driver completes it with a value of 10.
fn sell(edit board: Kernel<8192, 1, 1>, cents: u32) {
  board.request(payment, reader, Command { operation: 1, argument: cents })
  if board.start_job(reader) is some(job) { _ = board.complete(job, 10) }
}

fn main() {
  var board = Kernel<8192, 1, 1>.new([8192], [64])
  board.subscribe(payment, reader, handler: 7)

  // The app freezes after a sale, so the host restarts it.
  sell(edit board, 50)
  settle(board.warm_restart(payment))  // service 0: asked 50, answered 10

  // A stray load or store crashes the app by itself. Calling `crash` then only gets its jobs.
  sell(edit board, 75)
  board.store(payment, 0, "x") catch :outside_data {
    settle(board.crash(payment))  // service 0: asked 75, answered 10
  }

  settle(board.restart(payment))  // Nothing is left to report.
}
```

If the host doesn't call `crash` after a stray load or store, the app's restart returns those jobs
instead. A callback that says `abandoned`, `canceled` or `timed_out` isn't reported, and nor is one
that the app dropped by unsubscribing. Nor is a job that's still running, since its driver is told
`stale`. What a value means is up to the driver, so a report may be of a job that did nothing.

### Canceling, and time limits

An app can `cancel` its request, or give it a limit of 0 to 65,535 ticks, as in
`board.request(payment, reader, command, limit: 30)`. A limit runs out once more than that many
ticks have passed since the request was accepted. Either way:

- A request that's waiting is withdrawn, and never starts. Its callback says `canceled` or
  `timed_out`.
- A job that's running is only asked to stop, since only its driver can stop a device. Its `status`
  gives the first reason that arose: `canceled`, `timed_out`, or `app_gone` after a crash or
  restart. It still has to be completed or abandoned, and that's what its callback says.

So the host passes ticks, and looks at each service's status. Here the valve's driver keeps each
app's total in its state, and stopping the valve either way returns what its meter has counted.

```stet
const longest_pour = 6000  // In ticks, whose length is the host's choice.

fn on_timer(edit board: Kernel<16384, 2, 1>, ticks: u32) {
  board.pass_ticks(ticks)
  status = board.status(valve) else return
  may_have_hung = status.ticks > longest_pour
  if not may_have_hung and status.stop is none { return }
  milliliters = if may_have_hung { reset_the_valve() } else { shut_the_valve() }

  // The water has to be counted now, since a job that has ended can't be entered.
  counted = board.enter(status.job, (edit state, edit _) => {
    state.store_le64(0, state.load_le64(0) + milliliters)
  })

  if counted is none { Console.print("{milliliters} ml were poured for an app that has gone") }
  if may_have_hung {
    _ = board.abandon_job(valve)
  } else {
    _ = board.complete(status.job, milliliters)  // The app hears how much was really poured.
  }
}
```

Passing many ticks at once does the same as passing them singly, and the call takes no longer for
more ticks. It looks at each app's record for each service twice, and at an app's once more for each
of its requests that times out.

### When a driver is stuck

A service runs one job at a time, so a device that hangs holds up every app that asks for it. The
kernel never abandons a job by itself. To take the service back, the host calls `abandon_job`.

**First stop or reset the device,** or it could be given a second job mid-pour.

```stet
reset_the_card_reader()
if board.abandon_job(reader) is some(job) {
  Console.print("app {u32(job.app)}, in life {job.life}, may be owed {job.command.argument} cents")
}
```

The service is free at once. The old job can't be entered, and completing it answers `not_running`.
If the life that asked still goes on and is subscribed, it gets a callback that says `abandoned`.
Whatever the driver had written stays, and a refund is for the host or the driver to decide.

A new kernel is a power-on, so reset the devices and drop their jobs before you make one. To start
over without a new kernel, `restart` each app, reset each device and abandon its job.

## The demo

The demo is a water kiosk with 32 KB, whose `metering`, `display` and `payment` apps share a
`valve`, a `screen` and a card `reader`. It plays a script, and prints each answer.

Save this script as first.txt:

```text
# Payment is charged 50 cents, and reads its receipt.
payment resize 64
payment lend reader 0 16
payment subscribe reader 7
payment request reader 50
reader start
reader finish
payment collect
payment read 0 10
```

Build the demo with `stet build demo/main.stet -o tmp/kiosk`. Then `tmp/kiosk first.txt` prints:

```text
# Payment is charged 50 cents, and reads its receipt.
payment resize 64                    ok
payment lend reader 0 16             ok, and a record of 536 bytes is carved
payment subscribe reader 7           ok
payment request reader 50            ok
reader start                         serves payment
reader finish                        charged 50 cents; a callback is queued for payment
payment collect                      handler 7 gets 10 from the reader
payment read 0 10                    "#1 paid 50"
```

These longer scripts come with it:

    tmp/kiosk demo/scripts/sale.txt      # memory use, and taking turns
    tmp/kiosk demo/scripts/greedy.txt    # refusals, and a crash
    tmp/kiosk demo/scripts/restart.txt   # a restart in the middle of a request
    tmp/kiosk demo/scripts/warm.txt      # a warm restart, after which the receipts go on
    tmp/kiosk demo/scripts/frozen.txt    # sales that payment never collects
    tmp/kiosk demo/scripts/hung.txt      # taking the reader back when it hangs
    tmp/kiosk demo/scripts/cancel.txt    # canceling, a time limit, and stopping a pour

A script has one command on each line, and `#` begins a line of comment. At a line that it can't
read, the demo says why on standard error, and exits with 1. These are the commands:

    APP resize SIZE                 APP subscribe DEVICE HANDLER    APP crash
    APP write ADDRESS TEXT          APP unsubscribe DEVICE          APP restart
    APP read ADDRESS SIZE           APP request DEVICE NUMBER       APP restart warm
    APP lend DEVICE ADDRESS SIZE    APP collect                     DEVICE start
    APP cancel DEVICE               memory                          DEVICE finish
    APP request DEVICE NUMBER within TICKS                          DEVICE reset
    tick TICKS                      valve shut MILLILITERS          DEVICE status

`DEVICE start` takes up the next job, `DEVICE finish` completes it, and `DEVICE reset` abandons it.
`memory` shows how each app's allotment is divided.

The reader writes a receipt such as `#1 paid 50` in the lent buffer, and then zeros to the buffer's
end. Its callback's value is the receipt's size. If the whole receipt doesn't fit, or nothing is
lent, it charges nothing, uses no receipt number, fills the buffer with zeros and answers 0.

**Receipts are numbered for each app, and start again after a crash or an ordinary restart,** since
the count is in the reader's state for that app. So two sales can have the same number. A warm
restart keeps the count, unless the app had crashed.

A line that ends an app's life adds a report to its answer for each job that the app hadn't
collected, as in `ok; UNCOLLECTED: reader, asked 50, answered 10`.

## How fast it is

bench/main.stet times the kernel. On a 64-bit server, a request takes about 60 ns from the call to
its callback, and restarting one of the kiosk's apps and filling its memory takes about 200 ns. A
tick in the kiosk takes about as long as a request.

## What's proved

A proof is for one size of kernel. These are for the kiosk's 32 KB, three apps and three services,
with any allotments and state sizes, so they don't cover the smaller kernels in the examples above.

Each item ends with where to find its claims. A name such as `Kernel.request` is a call in kernel/,
and `Kernel` alone is the type in kernel/state.stet, whose claims say which calls may change what.
Any other name is in the file that its heading gives. Those in laws/ are laws about whole runs.

### The three promises (laws/promises.stet)

- **One app running out of memory never makes another's request fail.** A request is accepted
  exactly when the app hasn't crashed, isn't already busy with that service, and has its record or
  the room for one. Nothing that's done by or for another app can turn that into a refusal, or
  change the answer to `lend`, `subscribe` or `resize_data`. Nor can ticks get a request refused. A
  call for one app changes no byte of another's memory. See `is_accepted_after_others`,
  `is_answered_as_if_alone` and `Kernel.request`.
- **A completion meant for an app's earlier life is never delivered after its restart.** Such a job
  can't be entered, and completing or abandoning it changes no app. After either kind of restart, an
  app only hears of requests that it has made since. See `hears_nothing_after_restart`,
  `Kernel.enter`, `Kernel.complete` and `Kernel.abandon_job`.
- **App data, free space and records always total exactly the app's allotment.** The records are
  exactly the directory and one record for each service that the app has used since it last crashed
  or had an ordinary restart, with no gap or overlap. An app has used a service once a request, a
  subscription or a loan of at least one byte has been accepted. See `Kernel.usage`, `Kernel`, and
  `Layout` in layout.stet.

### Memory and restarts (laws/memory.stet)

- **An app touches only its own data.** `load` and `store` work exactly when they're inside the
  app's data and it hasn't crashed. See `Kernel.load` and `Kernel.store`.
- **A service touches only its state and its buffer.** A driver is passed exactly its own state and
  the bytes that were last lent to it, what it writes there is kept, and it changes no other data or
  state. `enter` runs it once, or else returns none without running it. See `opens_only_its_own`,
  `calls_its_driver_once` and `Kernel.enter`.
- **New data and new service state are all zeros,** and stay as they are until they're written or
  given up. See `Kernel.resize_data` and `Kernel`.
- **A warm restart never changes a service's state or a subscription.** The app has the same
  records, which take the same bytes, and no data, loan, request or callback. A crash or an ordinary
  restart leaves it no records. See `Kernel.warm_restart`, `Kernel.crash` and `Kernel.restart`.
- **After a warm restart, neither the app nor a driver can reach its old data.** Any data that the
  app then gets is all zeros, and a driver is only passed what the new life has lent. A copy that a
  driver had already made, such as one in its service's state, isn't erased. See `forgets_its_data`.

### Requests and their callbacks (laws/requests.stet)

- **A waiting app is served before any other is served twice.** Unless the app crashes, restarts or
  cancels, or its limit runs out, its request waits through every other call, and its job has the
  command that it asked for. A free service starts a job if any app is waiting. Only starting a job
  moves the line, so a withdrawn request isn't a turn. See `is_served_in_turn` and
  `Kernel.start_job`.
- **A subscribed app hears once of each request.** When its request ends, one callback joins its
  queue: `completed` with the driver's value, `abandoned`, `canceled` or `timed_out`. It hears of
  every one, unless it first unsubscribes, crashes or has either kind of restart. See `hears_once`
  and `never_hears_twice`.
- **Callbacks come in the order that the requests ended.** Requests that time out in one call are
  queued in the order that their limits ran out, and then by service id, lowest first.
  `next_callback` takes the oldest, with the app's latest handler. See `Kernel.complete`,
  `Kernel.abandon_job`, `Kernel.cancel`, `Kernel.pass_ticks` and `Kernel.next_callback`.
- **A withdrawn request never reaches a driver.** If an app is told `withdrawn`, or hears `canceled`
  or `timed_out`, no job was started for that request, and the service starts none for that app
  until it asks again. `cancel` answers `withdrawn` exactly when the request is waiting, and
  `stopping` exactly when a job that this life asked for is running. Otherwise it changes nothing.
  See `never_starts_if_withdrawn` and `Kernel.cancel`.
- **No request starts after its limit has run out, and none times out sooner.** One without a limit
  never times out. See `keeps_to_its_limit`.
- **A job is asked to stop exactly when** it has been canceled, its limit has run out, or its app
  has crashed or restarted. Its status gives a true reason, which stays until the job ends. It also
  counts the ticks since the job started, and stays at 4,294,967,295 once it gets there. See
  `is_asked_to_stop_when_due`, `Kernel.status`, `Kernel.pass_ticks` and `Kernel`.
- **Canceling and ticks** end no job, carve no record, and change no data, loan, subscription or
  service state. See `Kernel`.

### The end of a job (laws/jobs.stet)

- **Abandoning frees the service, whatever became of the driver or the app.** It returns the job
  that was running, and the service can then start another if any app is waiting. It changes no
  app's data, loan, subscription, service state, use of memory or place in line. An app that isn't
  subscribed can ask again at once. If there's no job, nothing changes. See
  `serves_after_abandoning`, `Kernel.abandon_job` and `Kernel`.
- **A job that has been completed or abandoned is over for good,** so it can't end twice. Whatever
  happens next, entering it runs no driver, completing it answers `not_running`, and neither changes
  anything. See `stays_over`.
- **Each completed job's callback is collected by its app or reported to the host, exactly once,**
  unless the app unsubscribes first. A report has the job's service, its command and the driver's
  value, and nothing else is ever reported. That holds through a stray `load` or `store` too. See
  `loses_no_completed_job`.

### Refusals and panics (laws/safety.stet)

- **A refusal gives the true reason.** If there are several, it's the first in the order under
  "Refusals". See each of an app's calls, in kernel/app_calls.stet.
- **`Kernel.new` succeeds exactly when** the allotments fit the RAM and each can hold its directory.
  See `Kernel.new`.
- **Nothing that an app asks for makes the kernel panic.** The kernel's own code never allocates in
  a native build, and always ends. See `survives`, `survives_reading`, `boot`, and `take_step` in
  proved.stet.

### The demo's drivers (demo/kiosk.stet)

- **A receipt shows only its own charge.** The reader leaves that charge's whole receipt and then
  zeros in the buffer, or only zeros. The screen keeps what fits of its last message, and then
  zeros. See `charge` and `show`.
- **A reader that answers 0 has charged nothing,** and used no receipt number. It answers 0 exactly
  when the receipt doesn't fit, and otherwise answers the receipt's size. See `charge`.

### Where the proofs stop

- What's said of `enter` is proved with this folder's drivers, and not with yours. The proofs about
  whole runs use a stand-in, which fills its state and buffer with one byte.
- A driver runs inside `enter`, so if it panics, hangs or allocates, so does that call. An app
  chooses a driver's command and buffer, so give yours a `claim never panics`. The demo's drivers
  are proved not to panic, short of an app's 2^64th charge, but they do allocate, for their text.
- The kernel does panic if the host or a driver names an app or a service that doesn't exist. An app
  that names such a service is only refused. The kernel would also panic after 2^63 restarts of one
  app, or 2^63 jobs on one service.
- The host has to say truly which app is calling, the drivers have to start jobs, and each job has
  to be completed or abandoned. The kernel can't make a driver stop, or tell whether a device really
  has.
- Time passes only when the host calls `pass_ticks`. So a host that saves ticks up has to pass them
  before its next call, or a new request could time out early, and an overdue one could start.
- A report is made when `crash`, `restart` or `warm_restart` returns it. Acting on it is up to the
  host.
- A receipt is in the app's own data, so the app can change it, or lend the screen only part of it.
- The proofs are about one kernel. A job from another, such as the one before a second `Kernel.new`,
  can pass for one of its own. "When a driver is stuck" says how to start over safely.
- Freed data isn't wiped from the RAM until that space is handed out again. No call can read it.
- A callback is delivered when `next_callback` returns it, and not when `complete` answers `queued`.
  If a crash or a restart comes in between, only the host is told, by what that call returns. A host
  that collects one to run later has to settle it, and not run it, if the app crashes or restarts
  first, since the kernel won't report it.

## What's only tested

- Other sizes of kernel. It's compared with a plain model on generated calls and on long, busy runs,
  with apps of 48 to 150,000 bytes and service states of up to 66,000. Examples try no apps, no
  services and a thousand services.
- That many ticks at once do the same as passing them singly. What any one call does is proved, but
  the two ways are only compared on long, busy runs.
- What the demo prints, what its valve answers and counts, and that each driver's answer is passed
  on to the kernel. Its scripts are compared with their saved output, and drawn ones with a ledger
  of the jobs that were completed.
- The two whole programs here, the timer and the short script. test/readme.sh runs them as they're
  shown.

At run time, every index is still checked unless the compiler has proved it safe, and the kernel
panics if it finds a header or a queue that it couldn't have written.
