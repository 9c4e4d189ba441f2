// A small kernel that keeps each app's service state inside that app's own memory, so a greedy or
// crashed app can exhaust only itself. This file has the types that its calls take and return, and
// kernel/ has the rest.

pub module

part kernel/state
part kernel/app_calls, kernel/driver_calls, kernel/host_calls
part kernel/terms, kernel/older_terms

import ./layout { Extent, Layout, RecordShape }
import ./process { Notice, Process, count_up }
import ./record { Header, Loan, Request, Stage }

pub type Callback = process.Callback
pub type Command = record.Command
pub type Ending = record.Ending
pub type Refusal = process.Refusal
pub type ServiceId = record.ServiceId
pub type Uncollected = process.Uncollected
pub type Usage = layout.Usage

// What an app pays for each service that exists, whether or not it uses it.
pub const directory_entry_size = layout.entry_size

// What an app pays for each service that it uses, on top of that service's state size.
pub const record_header_size = record.header_size

// An app's position in the allotments that the kernel was made with. The host knows which app is
// calling, so an id that's out of range is the host's bug, and panics.
pub type AppId = distinct u32

// Why a kernel couldn't be made.
pub type BootError = not_enough_ram | allotment_too_small(AppId)

BootError is Shown {
  fn text(self) -> LogLine {
    match self {
      :not_enough_ram => "the allotments add up to more than the RAM"
      :allotment_too_small(app) => "app {u32(app)} has no room for its directory of records"
    }
  }
}

// A request that a service has taken up. Its driver keeps this until the device is done, and then
// completes it. It's only for the kernel that started it, since another could take it for its own.
pub type Job {
  pub readonly service: ServiceId,
  pub readonly app: AppId,
  pub readonly command: Command,
  pub readonly life: Int,  // Which of the app's lives made the request.
  number: Int,             // This tells a job from an earlier one that asked for the same thing.
}

// What became of a completion.
pub type Outcome =
  | queued          // The app has a callback to collect. If its life ends first, the host is told.
  | not_subscribed  // The app didn't want a callback.
  | stale           // The app has crashed or restarted since it asked, so it isn't told.
  | not_running     // The job had already been completed or abandoned, so nothing changed.

// What became of a request that its app canceled.
pub type Cancellation =
  | withdrawn   // It was waiting, and now never starts.
  | stopping    // Its job is running, and is asked to stop.
  | no_request  // This life has nothing waiting or running there, so nothing changed.

// Why a job should be stopped. Only its driver can stop it, so the kernel does no more than ask.
pub type StopReason = canceled | timed_out | app_gone

// A service's job, the ticks since that started, and the first reason that arose to stop it.
pub data Status { job: Job, ticks: u32, stop: StopReason? }
