import system { FakeDisk }

with Fs, Disk, FileInfo, FileControl = FakeDisk.new()

test "a page reads back before and after it reaches the file" {
  var file = PageFile(io.open_to_write("pages"), 0)
  small = file.append("rose")
  expect file.read(small) == "rose".bytes

  large = file.append(List.filled(write_buffer_bytes, u8(7)))
  last = file.append("thorn")
  expect file.read(large).size == write_buffer_bytes
  expect file.read(last) == "thorn".bytes

  file.sync()
  expect PageFile(io.open("pages"), file.size()).read(last) == "thorn".bytes
}

test "what an interrupted writer left is dropped" {
  io.save("pages", "kept, and then some torn bytes")
  var file = PageFile.for_writing(io.open_to_write("pages"), 4)
  _ = file.append("!")
  file.sync()
  expect io.read_text("pages") == "kept!"
}

test "a changed or missing byte is noticed" {
  var file = PageFile(io.open_to_write("pages"), 0)
  page = file.append("rose")
  file.sync()

  io.save("pages", "nose")
  expect PageFile(io.open("pages"), 4).read(page) fails Damaged { .. }
  io.save("pages", "ros")
  expect PageFile(io.open("pages"), 4) fails Damaged { .. }
}
