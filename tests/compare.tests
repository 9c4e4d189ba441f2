import kernel { AppId, Cancellation, Command, Ending, Kernel, Outcome, Refusal }
import kernel { ServiceId, StopReason, Uncollected }
import random
import ./model { Job, Model }

type AppNumber = u32 where it < 3
type ServiceNumber = u32 where it < 4

// Whatever an app supplies can be any number. `age` picks an earlier job, which may be over.
type Step =
  | resize(app: AppNumber, size: u32)
  | store(app: AppNumber, address: u32, bytes: List<u8>)
  | lend(app: AppNumber, service: u32, address: u32, size: u32)
  | subscribe(app: AppNumber, service: u32, handler: u32?)
  | request(app: AppNumber, service: u32, command: Command, limit: u16?)
  | cancel(app: AppNumber, service: u32)
  | collect(app: AppNumber)
  | crash(app: AppNumber)
  | restart(app: AppNumber)
  | warm_restart(app: AppNumber)
  | start(service: ServiceNumber)
  | scribble(age: u8, byte: u8)
  | complete(age: u8, value: u32)
  | abandon(service: ServiceNumber)
  | tick(u32)

// A real kernel and a model that have taken the same steps, and what they've answered.
type Pair<ram_size> {
  real: Kernel<ram_size, 3, 4>,
  model: Model,
  jobs: List<(kernel.Job, Job)> = [],
  refusals: Set<Refusal> = Set(),
  outcomes: Set<Outcome> = Set(),
  cancellations: Set<Cancellation> = Set(),
  reasons: Set<StopReason> = Set(),
  endings: Set<Ending> = Set(),
  reports: Int = 0,
}

fn Pair.new(allotments: [u32; 3], state_sizes: [u32; 4]) -> Pair<ram_size> {
  Pair { real: Kernel.new(allotments, state_sizes), model: Model.new(allotments, state_sizes) }
}

// The second app can't hold all of the records at once, and the third has room for little else.
fn small_pair() -> Pair<348> { Pair.new([200, 100, 48], [0, 3, 8, 20]) }

// Addresses, sizes and records here can need more than 16 bits.
fn large_pair() -> Pair<226_000> { Pair.new([150_000, 72_000, 4000], [65, 300, 1500, 66_000]) }

fn refusal_of(call: fn() fails Refusal) -> Refusal? {
  call() catch refusal { return refusal }
  none
}

fn Pair.agree(edit self, real: Refusal?, model: Refusal?) {
  expect real == model
  if real is some(refusal) { @refusals.add(refusal) }
}

fn Pair.agree_on_reports(edit self, real: [Uncollected?], model: [Uncollected]) {
  expect real.filter_map(job => job) == model
  for job in model { expect real[u32(job.service)] == job }
  @reports += model.size
}

fn Pair.step(edit self, step: Step) {
  match step {
    :resize(app, size) => @agree(
      refusal_of(() => @real.resize_data(AppId(app), size)),
      refusal_of(() => @model.resize_data(AppId(app), size)),
    )
    :store(app, address, bytes) => @agree(
      refusal_of(() => @real.store(AppId(app), address, bytes)),
      refusal_of(() => @model.store(AppId(app), address, bytes)),
    )
    :lend(app, service, address, size) => @agree(
      refusal_of(() => @real.lend(AppId(app), ServiceId(service), address, size)),
      refusal_of(() => @model.lend(AppId(app), ServiceId(service), address, size)),
    )
    :subscribe(app, service, handler) => @agree(
      refusal_of(() => @real.subscribe(AppId(app), ServiceId(service), handler)),
      refusal_of(() => @model.subscribe(AppId(app), ServiceId(service), handler)),
    )
    :request(app, service, command, limit) => @agree(
      refusal_of(() => @real.request(AppId(app), ServiceId(service), command, limit)),
      refusal_of(() => @model.request(AppId(app), ServiceId(service), command, limit)),
    )
    :cancel(app, service) => {
      var real: Cancellation? = none, model: Cancellation? = none
      real_refusal = refusal_of(() => { real = @real.cancel(AppId(app), ServiceId(service)) })
      model_refusal = refusal_of(() => { model = @model.cancel(AppId(app), ServiceId(service)) })
      @agree(real_refusal, model_refusal)
      expect real == model
      if real is some(answer) { @cancellations.add(answer) }
    }
    :collect(app) => {
      callback = @real.next_callback(AppId(app))
      expect callback == @model.next_callback(AppId(app))
      if callback?.ending is some(ending) { @endings.add(ending) }
    }
    :crash(app) => @agree_on_reports(@real.crash(AppId(app)), @model.crash(AppId(app)))
    :restart(app) => @agree_on_reports(@real.restart(AppId(app)), @model.restart(AppId(app)))
    :warm_restart(app) =>
      @agree_on_reports(@real.warm_restart(AppId(app)), @model.warm_restart(AppId(app)))
    :start(service) => {
      real = @real.start_job(ServiceId(service))
      model = @model.start_job(ServiceId(service))
      expect real.map(it => (it.service, it.app, it.command))
        == model.map(it => (it.service, it.app, it.command))
      if (real, model) is (some(real_job), some(model_job)) { @jobs.push((real_job, model_job)) }
    }
    :scribble(age, byte) => if @jobs.get(@jobs.size - 1 - age) is some((real, model)) {
      seen = @real.enter(real, (edit state, edit buffer) => {
        before = (state.list(), buffer.list())
        state.fill(byte)
        buffer.fill(byte)
        before
      })

      expect seen == @model.scribble(model, byte)
    }
    :complete(age, value) => if @jobs.get(@jobs.size - 1 - age) is some((real, model)) {
      outcome = @real.complete(real, value)
      expect outcome == @model.complete(model, value)
      @outcomes.add(outcome)
    }
    :abandon(service) => {
      real = @real.abandon_job(ServiceId(service))
      model = @model.abandon_job(ServiceId(service))
      expect real == @jobs.first_where(((_, job)) => model == job).map(((job, _)) => job)
    }
    :tick(ticks) => {
      @real.pass_ticks(ticks)
      @model.pass_ticks(ticks)
    }
  }

  for app in 0..3 { @compare(AppId(u32(app))) }
  for service in 0..4 { @compare_status(ServiceId(u32(service))) }
}

fn Pair.compare_status(edit self, service: ServiceId) {
  real = @real.status(service)
  model = @model.status(service)
  expect real.map(it => (it.job, Int(it.ticks), it.stop))
    == model.map(((job, ticks, stop)) => (@jobs[job.ticket - 1].0, ticks, stop))
  if real?.stop is some(reason) { @reasons.add(reason) }
}

fn Pair.expect_every_answer(self) {
  expect @refusals == Set.of(Refusal.all) and @outcomes == Set.of(Outcome.all)
  expect @cancellations == Set.of(Cancellation.all) and @reasons == Set.of(StopReason.all)
  expect @endings.has(:abandoned) and @endings.has(:canceled) and @endings.has(:timed_out)
  expect @reports > 0
}

fn Pair.compare(edit self, app: AppId) {
  expect @real.usage(app) == @model.usage(app)
  expect @real.has_crashed(app) == @model.has_crashed(app)
  if @real.has_crashed(app) { return }
  var bytes = List.filled(@real.usage(app).data, u8(0))
  @real.load(app, 0, edit bytes)
  expect bytes == @model.bytes(app)
}

test "the kernel agrees with the model, whatever numbers the apps pass" (steps: List<Step>) {
  var pair = small_pair()
  for step in steps { pair.step(step) }
}

// Generated steps are mostly refused. These are mostly sensible, so that the queues fill up.
fn likely_step<ram_size>(edit rng: random.Rng, pair: Pair<ram_size>) -> Step {
  app = u32(rng.below(3))

  // The kernel has services 0 to 3, and now and then an app names one that doesn't exist.
  service = if rng.below(21) == 0 { u32(4) } else { u32(rng.below(4)) }
  number = u32(rng.below(1 << 32))
  address = u32(rng.below(pair.model.bytes(AppId(app)).size + 1))
  usage = pair.model.usage(AppId(app))
  allotment = usage.data + usage.free + usage.records

  // A driver mostly has that service's latest job. Otherwise it has the job that started just
  // before that one, which may be over.
  latest = pair.jobs.reversed().find_where(((_, job)) => u32(job.service) == service) else 0
  age = u8.of(if rng.below(8) == 0 { latest + 1 } else { latest }) else 0
  match rng.below(268) {
    0..=9 => :resize(app, u32(rng.below(allotment) >> rng.below(3)))
    10..=13 => :store(app, address, List.filled(rng.below(3), u8.wrap(number)))
    14..=29 => :lend(app, service, address, u32(rng.below(6)))
    30..=54 => :subscribe(app, service, if rng.below(6) == 0 { none } else { number })
    55..=94 => {
      limit = if rng.below(2) == 0 { none } else { u16(likely_count(edit rng, 65_535)) }
      :request(app, service, Command { operation: number, argument: ~number }, limit)
    }
    95..=119 => :collect(app)
    120 => :crash(app)
    121..=123 => :restart(app)
    124..=159 => :start(u32(rng.below(4)))
    160..=179 => :scribble(age, u8.wrap(number))
    180..=214 => :complete(age, number)
    215..=224 => :abandon(u32(rng.below(4)))
    225..=244 => :cancel(app, service)
    245..=259 => :tick(u32(likely_count(edit rng, 4_294_967_295)))
    260..=262 => :warm_restart(app)
    else => :resize(app, address)  // Shrinking is what runs into a loan.
  }
}

// A count of ticks. Most are small, so that limits tie, and some are at the edge of 16 or 32 bits.
fn likely_count(edit rng: random.Rng, largest: Int) -> Int {
  match rng.below(20) {
    0 => largest - rng.below(3)
    1 => min(65_533 + rng.below(6), largest)
    else => rng.below(5)
  }
}

test "they agree over long, busy runs, which meet every refusal and outcome" {
  var pair = small_pair(), rng = random.new(each(0..10))
  for _ in 0..5000 { pair.step(likely_step(edit rng, pair)) }
  pair.expect_every_answer()
}

test "passing many ticks at once is the same as passing them singly" {
  var pair = small_pair(), rng = random.new(each(0..4))
  for _ in 0..3000 {
    step = likely_step(edit rng, pair)
    if step is :tick(ticks) and ticks < 100_000 {
      for _ in 0..ticks { pair.real.pass_ticks(1) }
      pair.model.pass_ticks(ticks)
    } else {
      pair.step(step)
    }
  }
}

// A step that comes within a byte of what the app has room for, or spans much of its data.
fn greedy_step<ram_size>(edit rng: random.Rng, pair: Pair<ram_size>) -> Step {
  app = u32(rng.below(3))
  usage = pair.model.usage(AppId(app))
  address = rng.below(usage.data + 1)
  rest = usage.data - address
  match rng.below(4) {
    0 => :resize(app, u32(usage.data + usage.free + rng.below(2)))
    1 => :store(app, u32(address), stripes(rest, u8(rng.below(256))))
    2 => :lend(app, u32(rng.below(4)), u32(address), u32(rest + rng.below(2)))
    else => :lend(app, u32(rng.below(4)), 0, 0)
  }
}

// Bytes that differ from their neighbors, so that a buffer in the wrong place shows.
fn stripes(size: Size, first: u8) -> List<u8> {
  var bytes = List.filled_by(251, at => first +% u8(at))
  while bytes.size < size { bytes = bytes + bytes }
  bytes.truncate(size)
  bytes
}

test "they agree when the apps are large and greedy" {
  set_time_limit(120s)
  var pair = large_pair(), rng = random.new(each(0..4))
  for _ in 0..3000 {
    pair.step(
      if rng.below(5) == 0 { greedy_step(edit rng, pair) } else { likely_step(edit rng, pair) }
    )
  }

  pair.expect_every_answer()
}
