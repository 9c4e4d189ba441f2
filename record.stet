// A service's record for one app, as it's kept in that app's memory. It's the kernel's header,
// followed by the service's own state. A record that's all zeros is a new one.

pub const header_size = 24

// Where each part of a header is. Only a waiting request has `ticks_left`, and only a queued
// callback has an ending, so they share their place.
const flags_at = 0
const progress_at = 1
const ticks_left_at = 2
const ending_at = 2
const handler_at = 4
const loan_start_at = 8
const loan_end_at = 12
const request_at = 16

// The flags. A fifth code for progress would do for a limit, but it makes every request slower.
const is_subscribed: u8 = 1
const has_limit: u8 = 2

// A service's position among those that the kernel was made with.
pub type ServiceId = distinct u32

// The addresses of a buffer in the app's data. It's 0..0 if nothing is lent.
pub data Loan { start: u32 = 0, end: u32 = 0 }

// What an app asks of a service. The service decides what the numbers mean.
pub data Command { operation: u32, argument: u32 = 0 }

// A request that hasn't started. If it has a limit, that runs out once more than `ticks_left` more
// ticks have passed. It counts down, since a deadline on a clock wouldn't fit in the header.
pub data Request { command: Command, ticks_left: u16? = none }

// How a request ended.
pub type Ending =
  | completed(u32)  // Its driver finished the job, with this value.
  | abandoned       // The host took the job back from its driver.
  | canceled        // The app withdrew it before it started.
  | timed_out       // Its limit ran out before it started.

// An ending that the app hasn't collected, and the service whose callback is next in the queue.
pub data Queued { ending: Ending, next: ServiceId }

// An app has one request at a time on each service, so the record always has room for it, and then
// for its callback.
pub type Progress = idle | waiting(Request) | running | queued(Queued)

pub data Header { handler: u32? = none, loan: Loan = Loan {}, progress: Progress = :idle }

pub fn Header.load(record: [u8]) -> Header {
  require record.size >= header_size
  claim every header: Header {
    if header.is_stored_in(record[..header_size]) { result == header }
  }

  first = record.load_le32(request_at)
  second = record.load_le32(request_at + 4)
  flags = record[flags_at]
  Header {
    handler: if (flags & is_subscribed) == 0 { none } else { record.load_le32(handler_at) },
    loan: Loan { start: record.load_le32(loan_start_at), end: record.load_le32(loan_end_at) },
    progress: match record[progress_at] {
      0 => :idle
      1 => :waiting(Request {
        command: Command { operation: first, argument: second },
        ticks_left: if (flags & has_limit) == 0 { none } else { record.load_le16(ticks_left_at) },
      })
      2 => :running
      3 => :queued(Queued {
        ending: match record[ending_at] {
          0 => :completed(first)
          1 => :abandoned
          2 => :canceled
          else => :timed_out
        },
        next: ServiceId(second),
      })
      else => panic("only the kernel writes a header")
    },
  }
}

pub fn Header.store(self, edit record: [u8]) {
  require record.size >= header_size
  claim @is_stored_in(record[..header_size])
  claim record[header_size..] == (old record)[header_size..]

  record[flags_at] = if @handler is none { 0 } else { is_subscribed }
  if @handler is some(handler) { record.store_le32(handler_at, handler) }
  record.store_le32(loan_start_at, @loan.start)
  record.store_le32(loan_end_at, @loan.end)
  match @progress {
    :idle => record[progress_at] = 0
    :waiting(Request { command, ticks_left }) => {
      record[progress_at] = 1
      if ticks_left is some(left) {
        record[flags_at] |= has_limit
        record.store_le16(ticks_left_at, left)
      }

      record.store_le32(request_at, command.operation)
      record.store_le32(request_at + 4, command.argument)
    }
    :running => record[progress_at] = 2
    :queued(queued) => {
      record[progress_at] = 3
      record[ending_at] = ending_code(queued.ending)
      if queued.ending is :completed(value) { record.store_le32(request_at, value) }
      record.store_le32(request_at + 4, u32(queued.next))
    }
  }
}

table ending_code(ending: Ending) -> u8 {
  :completed(_) => 0
  :abandoned    => 1
  :canceled     => 2
  :timed_out    => 3
}

// Whether these bytes are a header, and read back as this one.
pub spec fn Header.is_stored_in(self, bytes: [u8]) -> Bool {
  opaque

  if bytes.size != header_size { return false }
  first = bytes.load_le32(request_at)
  second = bytes.load_le32(request_at + 4)
  ((bytes[flags_at] & is_subscribed) == 0) == (@handler is none)
    and (if @handler is some(handler) { bytes.load_le32(handler_at) == handler })
    and bytes.load_le32(loan_start_at) == @loan.start
    and bytes.load_le32(loan_end_at) == @loan.end
    and match @progress {
      :idle => bytes[progress_at] == 0
      :waiting(Request { command, ticks_left }) => bytes[progress_at] == 1
        and ((bytes[flags_at] & has_limit) == 0) == (ticks_left is none)
        and (if ticks_left is some(left) { bytes.load_le16(ticks_left_at) == left })
        and first == command.operation
        and second == command.argument
      :running => bytes[progress_at] == 2
      :queued(queued) => bytes[progress_at] == 3
        and bytes[ending_at] == ending_code(queued.ending)
        and (if queued.ending is :completed(value) { first == value })
        and second == u32(queued.next)
    }
}

// How far a request has got. It's a header's progress, without the ring's link.
pub type Stage = idle | waiting(Request) | running | ended(Ending)

pub spec fn Header.stage(self) -> Stage {
  match @progress {
    :idle => :idle
    :waiting(request) => :waiting(request)
    :running => :running
    :queued(queued) => :ended(queued.ending)
  }
}

// The stage that the request is at once it has ended in this way.
pub spec fn Header.stage_after(self, ending: Ending) -> Stage {
  if @handler is none { :idle } else { :ended(ending) }
}

// Whether this is the same header, but for where its callback links to.
pub spec fn Header.is_relinked(self, before: Header) -> Bool {
  @handler == before.handler and @loan == before.loan and @stage() == before.stage()
}

// On which tick from now the request times out, if it's waiting and has a limit. Otherwise this is
// more ticks than can pass in one call.
pub spec fn Header.times_out_on(self) -> Int {
  if @progress is :waiting(request) and request.ticks_left is some(left) {
    left + 1
  } else {
    1 << 32
  }
}

// Whether this is what that many ticks make of the earlier header.
pub spec fn Header.is_later(self, ticks: Int, before: Header) -> Bool {
  @handler == before.handler
    and @loan == before.loan
    and if before.times_out_on() <= ticks {
      @stage() == before.stage_after(:timed_out)
    } else if before.progress is :waiting(was) and was.ticks_left is some(left) {
      @progress is :waiting(now)
        and now.command == was.command
        and now.ticks_left is some(rest)
        and rest == left - ticks
    } else {
      @stage() == before.stage()
    }
}
