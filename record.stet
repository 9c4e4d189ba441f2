// A service's record for one app, as it's kept in that app's memory. It's the kernel's header,
// followed by the service's own state. A record that's all zeros is a new one.

pub const header_size = 24

// Where each part of a header is.
const flags_at = 0
const progress_at = 1
const handler_at = 4
const loan_start_at = 8
const loan_end_at = 12

// Only a waiting request has these.
const ticks_left_at = 2
const operation_at = 16
const argument_at = 20

// Only a queued callback has these, so they take the same places.
const ending_at = ticks_left_at
const value_at = operation_at
const next_at = argument_at

// What's stored at `progress_at`. Idle has to be 0, for a new record.
const idle_code: u8 = 0
const waiting_code: u8 = 1
const running_code: u8 = 2
const queued_code: u8 = 3

// What's stored at `ending_at`.
const completed_code: u8 = 0
const abandoned_code: u8 = 1
const canceled_code: u8 = 2
const timed_out_code: u8 = 3

// The flags. A fifth code for progress would do for a limit, but it makes every request slower.
const is_subscribed: u8 = 1
const has_limit: u8 = 2

// A service's position among those that the kernel was made with.
pub type ServiceId = distinct u32

// The addresses of a buffer in the app's data. It's 0..0 if nothing is lent.
pub data Loan { start: u32 = 0, end: u32 = 0 }

// What an app asks of a service. The service decides what the numbers mean.
pub data Command { operation: u32, argument: u32 = 0 }

// A request that hasn't started. If it has a limit, that runs out once more than `ticks_left` more
// ticks have passed. It counts down, since a deadline on a clock wouldn't fit in the header.
pub data Request { command: Command, ticks_left: u16? = none }

// How a request ended.
pub type Ending =
  | completed(u32)  // Its driver finished the job, with this value.
  | abandoned       // The host took the job back from its driver.
  | canceled        // The app withdrew it before it started.
  | timed_out       // Its limit ran out before it started.

// An ending that the app hasn't collected, and the service whose callback is next in the queue.
pub data Queued { ending: Ending, next: ServiceId }

// An app has one request at a time on each service, so the record always has room for it, and then
// for its callback.
pub type Progress = idle | waiting(Request) | running | queued(Queued)

pub data Header { handler: u32? = none, loan: Loan = Loan {}, progress: Progress = :idle }

pub fn Header.load(bytes: [u8]) -> Header {
  require bytes.size >= header_size
  claim every header: Header {
    if header.is_stored_in(bytes[..header_size]) { result == header }
  }

  // A request is a little quicker with these two words read here than in the arms that use them.
  operation_or_value = bytes.load_le32(operation_at)
  argument_or_next = bytes.load_le32(argument_at)
  flags = bytes[flags_at]
  Header {
    handler: if (flags & is_subscribed) == 0 { none } else { bytes.load_le32(handler_at) },
    loan: Loan { start: bytes.load_le32(loan_start_at), end: bytes.load_le32(loan_end_at) },
    progress: match bytes[progress_at] {
      record.idle_code => :idle
      record.waiting_code => :waiting(Request {
        command: Command { operation: operation_or_value, argument: argument_or_next },
        ticks_left: if (flags & has_limit) == 0 { none } else { bytes.load_le16(ticks_left_at) },
      })
      record.running_code => :running
      record.queued_code => :queued(Queued {
        ending: match bytes[ending_at] {
          record.completed_code => :completed(operation_or_value)
          record.abandoned_code => :abandoned
          record.canceled_code => :canceled
          else => :timed_out
        },
        next: ServiceId(argument_or_next),
      })
      else => panic("only the kernel writes a header")
    },
  }
}

pub fn Header.store(self, edit bytes: [u8]) {
  require bytes.size >= header_size
  claim @is_stored_in(bytes[..header_size])
  claim bytes[header_size..] == (old bytes)[header_size..]

  bytes[flags_at] = if @handler is none { 0 } else { is_subscribed }
  if @handler is some(handler) { bytes.store_le32(handler_at, handler) }
  bytes.store_le32(loan_start_at, @loan.start)
  bytes.store_le32(loan_end_at, @loan.end)
  match @progress {
    :idle => bytes[progress_at] = idle_code
    :waiting(Request { command, ticks_left }) => {
      bytes[progress_at] = waiting_code
      if ticks_left is some(left) {
        bytes[flags_at] |= has_limit
        bytes.store_le16(ticks_left_at, left)
      }

      bytes.store_le32(operation_at, command.operation)
      bytes.store_le32(argument_at, command.argument)
    }
    :running => bytes[progress_at] = running_code
    :queued(queued) => {
      bytes[progress_at] = queued_code
      bytes[ending_at] = ending_code(queued.ending)
      if queued.ending is :completed(value) { bytes.store_le32(value_at, value) }
      bytes.store_le32(next_at, u32(queued.next))
    }
  }
}

table ending_code(ending: Ending) -> u8 {
  :completed(_) => completed_code
  :abandoned    => abandoned_code
  :canceled     => canceled_code
  :timed_out    => timed_out_code
}

// Whether these bytes are a header, and read back as this one.
pub spec fn Header.is_stored_in(self, bytes: [u8]) -> Bool {
  opaque

  if bytes.size != header_size { return false }
  ((bytes[flags_at] & is_subscribed) == 0) == (@handler is none)
    and (if @handler is some(handler) { bytes.load_le32(handler_at) == handler })
    and bytes.load_le32(loan_start_at) == @loan.start
    and bytes.load_le32(loan_end_at) == @loan.end
    and match @progress {
      :idle => bytes[progress_at] == idle_code
      :waiting(Request { command, ticks_left }) => bytes[progress_at] == waiting_code
        and ((bytes[flags_at] & has_limit) == 0) == (ticks_left is none)
        and (if ticks_left is some(left) { bytes.load_le16(ticks_left_at) == left })
        and bytes.load_le32(operation_at) == command.operation
        and bytes.load_le32(argument_at) == command.argument
      :running => bytes[progress_at] == running_code
      :queued(queued) => bytes[progress_at] == queued_code
        and bytes[ending_at] == ending_code(queued.ending)
        and (if queued.ending is :completed(value) { bytes.load_le32(value_at) == value })
        and bytes.load_le32(next_at) == u32(queued.next)
    }
}

// How far a request has got. It's a header's progress, without the ring's link.
pub type Stage = idle | waiting(Request) | running | ended(Ending)

pub spec fn Header.stage(self) -> Stage {
  match @progress {
    :idle => :idle
    :waiting(request) => :waiting(request)
    :running => :running
    :queued(queued) => :ended(queued.ending)
  }
}

// The stage that the request is at once it has ended in this way.
pub spec fn Header.stage_after(self, ending: Ending) -> Stage {
  if @handler is none { :idle } else { :ended(ending) }
}

// Whether this is the same header, but for where its callback links to.
pub spec fn Header.is_relinked(self, before: Header) -> Bool {
  @handler == before.handler and @loan == before.loan and @stage() == before.stage()
}

// On which tick from now the request times out, if it's waiting and has a limit. Otherwise this is
// more ticks than can pass in one call.
pub spec fn Header.times_out_on(self) -> Int {
  if @progress is :waiting(request) and request.ticks_left is some(left) {
    left + 1
  } else {
    1 << 32
  }
}

// Whether this is what that many ticks make of the earlier header.
pub spec fn Header.is_later(self, ticks: Int, before: Header) -> Bool {
  @handler == before.handler
    and @loan == before.loan
    and if before.times_out_on() <= ticks {
      @stage() == before.stage_after(:timed_out)
    } else if before.progress is :waiting(was) and was.ticks_left is some(left) {
      @progress is :waiting(now)
        and now.command == was.command
        and now.ticks_left is some(rest)
        and rest == left - ticks
    } else {
      @stage() == before.stage()
    }
}
