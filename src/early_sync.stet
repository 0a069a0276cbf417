// Sends files to the disk while later ones are being made. The disk is the slowest part of a run,
// and the system would leave it idle until much of its memory had filled with them.
import cores
import io
import queue
import tasks

// It takes several to keep a fast disk busy.
const syncs_at_once = 16

// A smaller file isn't worth a sync of its own.
const least_bytes = 1 << 20

locked port Unsynced = queue.Queue<Text> { handle }

fn unsynced(take request: queue.Request<Text>) -> queue.Response<Text> { Unsynced.handle(request) }

// Is like `cores.map`, for a `make` that saves files in `folder`, whose names `saved` returns. The
// caller still has to sync the folder's tree, which takes all the files that are left at once.
pub fn map<T, R: Copy + Owned, E: Copy>(
  items: [T],
  folder: Path,
  make: concurrent fn(T) -> R fails E | io.Error,
  saved: concurrent fn(R) -> List<Text>,
) -> List<R> {
  with Unsynced = queue.Queue<Text>.new(Size.largest()) {
    (results, _) = tasks.all(
      () => {
        made = cores.map(items, item => {
          result = make(item)
          for name in saved(result) {
            if io.stat("{folder}/{name}") is some(stat) and stat.size >= least_bytes {
              _ = queue.put(unsynced, name)
            }
          }

          result
        })

        _ = queue.drain(unsynced)
        queue.close(unsynced)
        made
      },
      // The system reports a failed write just once, so a failure here has to end the run.
      () => tasks.each_index(syncs_at_once, _ => {
        while queue.pop(unsynced) is :ok(name) { io.sync("{folder}/{name}") }
      }),
    )

    results
  }
}
