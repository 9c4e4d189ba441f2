// One app, as the kernel sees it. Its methods are the system calls, and they're passed only that
// app's memory, so no answer can depend on what another app has done.

import ./layout { Layout }

// Why a system call was refused.
pub table Refusal | reason: Str {
  out_of_memory   | "the app's own memory is full"
  outside_data    | "that isn't inside the app's data"
}

Refusal is Shown {
  fn text(self) -> Text { @reason }
}

pub type Process { pub readonly layout: Layout }

pub fn Process.new(layout: Layout) -> Process { Process { layout } }

pub fn Process.resize_data(edit self, edit memory: [u8], size: u32) {
  if not @layout.resize_data(edit memory, size) { fail Refusal.out_of_memory }
}

pub fn Process.load(self, memory: [u8], address: u32, edit into: [u8]) {
  if not @layout.is_data(address, into.size) { fail Refusal.outside_data }
  into.copy_from(memory[address..Int(address) + into.size])
}

pub fn Process.store(self, edit memory: [u8], address: u32, bytes: [u8]) {
  if not @layout.is_data(address, bytes.size) { fail Refusal.outside_data }
  memory[address..Int(address) + bytes.size].copy_from(bytes)
}
