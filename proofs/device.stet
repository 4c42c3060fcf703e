part of device

proof fn used_or_free(device: Device, from: Int) {
  require 0 <= from <= device.slots()

  spec offsets = range_list(from, device.slots())
  claim device.space.free_from(from) == offsets.count(offset => device.sharers_of(offset) == 0)
  claim device.space.free_from(from) + offsets.count(offset => device.sharers_of(offset) > 0)
    == offsets.size
}

pub proof fn pages_are_counted(devices: [Device], number: Int, run: Run) {
  require 0 <= number < devices.size, devices[number].is_next(run)
  claim run.size <= pages_to_move(devices)

  device = devices[number]
  free_from_skips(device.space, device.passed(), run.first, run.first + run.size)
  prove run.size <= device.pages
  sum_without(devices, number, each => if each.state is :retiring { each.pages } else { 0 })
}
