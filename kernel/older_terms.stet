// These stay because they're `pub`, and a host's claims may use them. Each is only another way to
// say one of the terms that the kernel's own claims use, so don't use them in this package.

part of kernel

pub spec fn Kernel.can_request(self, app: Int, service: Int) -> Bool {
  @request_refusal(app, service) is none
}

pub spec fn Kernel.has_callback(self, app: Int) -> Bool {
  0 <= app < app_count and not @callbacks(app).is_empty()
}

pub spec fn Kernel.is_waiting(self, app: Int, service: Int) -> Bool {
  @stage(app, service) is :waiting(_)
}

pub spec fn Kernel.waiting(self, app: Int, service: Int) -> Command? {
  if @stage(app, service) is :waiting(request) { request.command } else { none }
}

pub spec fn Kernel.device_is_later(
  self,
  service: Int,
  ticks: Int,
  before: Kernel<ram_size, app_count, service_count>,
) -> Bool {
  @service_is_later(service, ticks, before)
}
