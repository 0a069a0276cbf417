import system { FakeDisk }
import ./canvas { Canvas }

with Fs, Disk, FileInfo, FileControl = FakeDisk.new()

fn bytes_read() -> Int {
  Disk.read_at.calls.sum(call => if call.result is :ok(size) { size } else { 0 })
    + Disk.read_at_yielding.calls.sum(call => if call.result is :ok(size) { size } else { 0 })
    + Fs.read.calls.sum(call => if call.result is :ok(bytes) { bytes.size } else { 0 })
}

test "a file of many sheets is refused without being read into memory" {
  Fs.files["scan"] = List.filled(5, Canvas(200, 200).file()).join([])
  expect load("scan", :in_pieces) fails pgm.Problem.extra_bytes
  expect bytes_read() == 1024
}

test "whatever is wrong with a long file's header, no more than one sheet of it is read" (
  at: u8,
  byte: u8,
) {
  sheet = Canvas(200, 200).file()
  var file = List.filled(5, sheet).join([])
  file[at % 15] = byte
  Fs.files["scan"] = file
  expect load("scan", :in_pieces) fails pgm.Problem(_)
  expect bytes_read() <= sheet.size
}
