// Saves a file in blocks that suit the system's file cache.
import file_changes { Writer }
import io

// Writes that start and end on multiples of this fill the cache in large units.
const block_bytes = 64 * 1024

// A file that's being saved. `added` is all that has gone to its writer.
pub type Output { writer: Writer, pub readonly added: ProofOnly<List<u8>> = proof_only([]) }

fn Output.write(edit self, bytes: [u8]) {
  claim if succeeds {
    @added == old @added + bytes and Writer.add(data: bytes) returned _
  }

  claim Writer.add.calls.size <= 1

  @writer.add(bytes)
  @added = proof_only(@added + bytes)
}

pub fn Output.add(edit self, bytes: [u8]) {
  claim if succeeds { @added == old @added + bytes }
  claim never uses files except [Output.write, Writer.flush]

  var rest = bytes
  loop {
    room = block_bytes - @writer.position() % block_bytes
    if rest.size < room { return @write(rest) }

    @write(rest[..room])
    @writer.flush()
    rest = rest[room..]
  }
}

// Gives back the writer, whose bytes then become the file.
fn Output.finish(take self) -> Writer { take @writer }

pub spec fn has_saved(path: Path, bytes: [u8]) -> Bool {
  file_changes.save_by_writer(path) returned _
    and file_changes.save_by_writer.calls.size == 1
    and any Output.finish(out) returned _ { out.added == bytes }
}

// Is like `io.save_with`, but doesn't sync, so that no core waits for the disk.
pub fn save<E>(path: Path, fill: fn(edit Output) fails E | io.Error) {
  file_changes.save_by_writer(path, durable: false, (edit writer) => {
    var out = Output { writer: writer.take() }
    fill(edit out)
    writer = out.finish()
  })
}
