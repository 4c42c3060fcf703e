import ./entry { Slot }

test "a removed device keeps no records once nothing names it" {
  var device = Device.new(200, speed: 0, page_size: 1)
  run = device.allocate(1)
  device.start_retiring()
  device.mark_moved(run)
  device.forward(run.first, :slot(Slot { device: 1, offset: 0 }))
  if each(true, false) {
    device.remove()
    expect device.disk == Disk.new(slots: 0, page_size: 0)
    expect not device.is_forgotten() and device.sharers(run.first) == 1
    device.release(run)
  } else {
    device.release(run)
    device.remove()
  }

  expect device.is_forgotten() and device.slots() == 0
  expect device.counts == Sharers.new(0) and device.forwarding == Forwarding.new()
  expect device.batches == Batches.new(0)
}
