import system { FakeDisk }

with Fs, Disk, FileInfo, FileControl = FakeDisk.new()

// Makes a file of each size, at least a second apart, and returns their names.
fn make_files(sizes: [Int]) -> List<Text> {
  io.make_folders("out", durable: false)
  map(
    sizes,
    "out",
    size => {
      _ = tasks.sleep(Duration.from_seconds(sizes.find(size) else 0))
      io.save("out/{size}", List.filled(size, u8(7)), durable: false)
      "{size}"
    },
    name => [name],
  )
}

test "only a large file gets a sync of its own" {
  expect make_files([least_bytes, least_bytes - 1, 5]) == ["1048576", "1048575", "5"]
  expect Disk.sync_yielding.calls.size == 1
}

test "a sync that fails is reported" {
  Disk.sync_yielding.answer_next(:failed(:other))
  expect make_files([least_bytes, 5, 6]) fails io.Error { reason: :other, .. }
}
