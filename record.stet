// A service's record for one app, as it's kept in that app's memory. It's the kernel's header,
// followed by the service's own state. A record that's all zeros is a new one.

pub const header_size = 16

// Where each part of a header is.
const is_subscribed_at = 0
const handler_at = 4
const loan_start_at = 8
const loan_end_at = 12

// The addresses of a buffer in the app's data. It's 0..0 if nothing is lent.
pub data Loan { start: u32 = 0, end: u32 = 0 }

pub data Header { handler: u32? = none, loan: Loan = Loan {} }

pub fn Header.load(record: [u8]) -> Header {
  require record.size >= header_size

  Header {
    handler: if record[is_subscribed_at] == 0 { none } else { record.load_le32(handler_at) },
    loan: Loan { start: record.load_le32(loan_start_at), end: record.load_le32(loan_end_at) },
  }
}

pub fn Header.store(self, edit record: [u8]) {
  require record.size >= header_size

  record[is_subscribed_at] = if @handler is none { 0 } else { 1 }
  if @handler is some(handler) { record.store_le32(handler_at, handler) }
  record.store_le32(loan_start_at, @loan.start)
  record.store_le32(loan_end_at, @loan.end)
}
