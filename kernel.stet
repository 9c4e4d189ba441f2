// A small kernel that keeps each app's service state inside that app's own memory, so a greedy or
// crashed app can exhaust only itself.

pub module

import arrays
import ./layout { Layout }
import ./process { Process }

pub type Refusal = process.Refusal
pub type Usage = layout.Usage

// An app's position in the allotments that the kernel was made with. The host knows which app is
// calling, so an id that's out of range is the host's bug, and panics.
pub type AppId = distinct u32

// Why a kernel couldn't be made.
pub type BootError = not_enough_ram | allotment_too_small(AppId)

BootError is Shown {
  fn text(self) -> Text {
    match self {
      :not_enough_ram => "the allotments add up to more than the RAM"
      :allotment_too_small(app) => "app {u32(app)} has no room for its directory of records"
    }
  }
}

// An app, and the part of the RAM that's its memory.
data Slot { start: Size, end: Size, process: Process }

// All of a kernel's state is in this value, whose size is fixed when the program is built.
pub type Kernel<ram_size, app_count, service_count> {
  ram: [u8; ram_size],
  slots: [Slot; app_count],
}

// Gives each app its allotment of the RAM, in bytes. The apps start with no data.
pub fn Kernel.new(allotments: [u32; app_count]) -> Kernel<ram_size, app_count, service_count>
    fails BootError {
  var end = 0
  slots: [Slot; app_count] = arrays.filled_by(app => {
    layout = Layout.new(allotments[app], service_count)
      else fail BootError.allotment_too_small(AppId(u32(app)))
    start = end
    end += layout.allotment
    if end > ram_size { fail BootError.not_enough_ram }
    Slot { start, end, process: Process.new(layout) }
  })

  Kernel { ram: [0; ram_size], slots }
}

pub fn Kernel.usage(self, app: AppId) -> Usage { @slots[u32(app)].process.layout.usage() }

// Sets how many bytes of data the app has, from address 0. New bytes are zero.
pub fn Kernel.resize_data(edit self, app: AppId, size: u32) fails Refusal {
  @in_app(app, (edit process, edit memory) => process.resize_data(edit memory, size))
}

// Reads the app's data, as the app would.
pub fn Kernel.load(edit self, app: AppId, address: u32, edit into: [u8]) fails Refusal {
  @in_app(app, (edit process, edit memory) => process.load(memory, address, edit into))
}

// Writes the app's data, as the app would.
pub fn Kernel.store(edit self, app: AppId, address: u32, bytes: [u8]) fails Refusal {
  @in_app(app, (edit process, edit memory) => process.store(edit memory, address, bytes))
}

// Every change to an app goes through here, and is given that app and its memory alone.
fn Kernel.in_app<ram_size, app_count, service_count, R, E>(
  edit self,
  app: AppId,
  action: fn(edit Process, edit [u8]) -> R fails E,
) -> R fails E {
  edit slot = @slots[u32(app)]
  action(edit slot.process, edit @ram[slot.start..slot.end])
}
