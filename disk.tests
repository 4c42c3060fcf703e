test "a disk returns what was written, and counts a run as one request" {
  var disk = Disk.new(128, page_size: 2)
  disk.write(Run { first: 1, size: 3 }).copy_from("aabbcc")
  disk.write(Run { first: 66, size: 1 }).copy_from("zz")
  expect disk.read(Run { first: 2, size: 2 }) == "bbcc".bytes
  expect disk.traffic == Traffic { reads: 1, pages_read: 2, writes: 2, pages_written: 4 }
}
