// Divides one app's memory. Its data grows up from address 0, and the kernel's records grow down
// from the other end, so both draw on the same free space and on nothing else.
//
//     0          data_end        records_start                allotment
//     | app data |  free space   | records … | directory      |
//
// The directory has a word for each service. A layout doesn't hold the memory that it describes, so
// its methods are passed that app's bytes, and can't reach any others.

const entry_size = 4

// How an app's allotment is being used, in bytes.
pub data Usage { data: Int, free: Int, records: Int }

pub type Layout {
  pub readonly allotment: u32,
  pub readonly data_end: u32,
  records_start: u32,
  directory_start: u32,
} where data_end <= records_start <= directory_start <= allotment

// Returns the layout of an app that has nothing yet, or none if the directory doesn't fit.
pub fn Layout.new(allotment: u32, service_count: Size) -> Layout? {
  directory_start = try u32.of(Int(allotment) - entry_size * service_count)
  Layout { allotment, data_end: 0, records_start: directory_start, directory_start }
}

pub fn Layout.usage(self) -> Usage {
  Usage { data: @data_end, free: @records_start - @data_end, records: @allotment - @records_start }
}

// Whether a range of addresses is all app data.
pub fn Layout.is_data(self, address: u32, size: Size) -> Bool { Int(address) + size <= @data_end }

// Moves the end of the app's data, or returns false if that would run into the records.
pub fn Layout.resize_data(edit self, edit memory: [u8], size: u32) -> Bool {
  if size > @records_start { return false }

  // Free space holds whatever was last there, so it's cleared as it's handed out.
  if size > @data_end { memory[@data_end..size].fill(0) }
  @data_end = size
  true
}
