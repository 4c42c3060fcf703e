part of device

proof fn used_or_free(device: Device, from: Int) {
  require 0 <= from <= device.slots()

  spec offsets = range_list(from, device.slots())
  claim device.space.free_from(from) == offsets.count(offset => device.sharers_of(offset) == 0)
  claim device.space.free_from(from) + offsets.count(offset => device.sharers_of(offset) > 0)
    == offsets.size
}
