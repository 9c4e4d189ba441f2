# Notes

## Open questions
- **Is this meant to run on a real microcontroller?** Stet has no target for one, so the kernel is a
  value that its host drives. The host runs the apps' code, passes on their system calls and memory
  accesses, and has the devices' drivers.
- **What should a device do when its app restarts mid-request?** The kernel can't undo a payment or
  a pour. So the job runs to its end, its completion is dropped, and the driver is told that it was.
  Whether to refund is the driver's decision.

## Rules that must always hold
1. One app running out of memory never makes another's request fail.
2. A completion meant for an app's earlier life is never delivered after its restart.
3. App data, free space and kernel records always total exactly that app's allotment.
4. An app can touch only its own data, and a service only its own state and the buffer it was lent.
5. A waiting app is served before any other app is served twice.
6. A subscribed app gets each of its callbacks once, in the order that the jobs finished.
7. The kernel never uses a heap, and nothing that an app asks for can bring it down.
