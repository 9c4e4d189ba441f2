expect Header.load([0; header_size]) == Header {}

test "a header reads back as it was stored, whatever was there before" (
  first: Header,
  second: Header,
) {
  var record = [u8(0); header_size]
  first.store(edit record)
  second.store(edit record)
  expect Header.load(record) == second
}

test "an abandoned job's header doesn't read back as the completion that was there before" {
  var record = [u8(0); header_size]
  next = ServiceId(2)
  value: u32 = each(0, 1, 0xffff_ffff)
  abandoned = Header { handler: 7, progress: :queued(Queued { ending: :abandoned, next }) }
  completed = Header { handler: 7, progress: :queued(Queued { ending: :completed(value), next }) }
  completed.store(edit record)
  abandoned.store(edit record)
  expect Header.load(record) == abandoned
}
