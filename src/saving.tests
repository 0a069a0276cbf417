import random
import system { FakeDisk }

with Fs, Disk, FileInfo, FileControl = FakeDisk.new()

test "a file is written in whole blocks, however its bytes arrive" {
  var rng = random.new(1)
  bytes = rng.bytes(2 * block_bytes + 5)
  save("page", (edit out) => {
    for piece in bytes.chunks(each(1000, block_bytes, bytes.size)) { out.add(piece) }
  })

  expect io.read("page") == bytes
  expect Disk.write_at.calls.map(call => call.args.at) == [0, block_bytes, 2 * block_bytes]
}
