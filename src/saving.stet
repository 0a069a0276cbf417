// Saves a file in blocks that suit the system's file cache.
import file_changes { Writer }
import io

// Writes that start and end on multiples of this fill the cache in large units.
const block_bytes = 64 * 1024

fn add_in_blocks(edit out: Writer, bytes: [u8]) {
  var rest = bytes
  loop {
    room = block_bytes - out.position() % block_bytes
    if rest.size < room { return out.add(rest) }

    out.add(rest[..room])
    out.flush()
    rest = rest[room..]
  }
}

// Is like `io.save_with`, but doesn't sync, so that no core waits for the disk.
pub fn save<E>(path: Path, fill: fn(fn([u8]) fails io.Error) fails E | io.Error) {
  file_changes.save_by_writer(path, durable: false, (edit out) => {
    fill(bytes => add_in_blocks(edit out, bytes))
  })
}
