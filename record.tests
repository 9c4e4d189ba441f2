expect Header.load([0; header_size]) == Header {}

test "a header reads back as it was stored, whatever was there before" (
  first: Header,
  second: Header,
) {
  var record = [u8(0); header_size]
  first.store(edit record)
  second.store(edit record)
  expect Header.load(record) == second
}
