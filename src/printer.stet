// Writes standard output on a thread of its own. That way lines can share a write, which is much
// quicker, and yet none is held back while the simulation is in a slow tick.
import cores
import io
import queue
import tasks

// Whoever prints has to wait beyond this many pieces, so a slow reader doesn't fill memory.
const capacity = 4096

locked port Writers = cores.Crew<()>
default Writers = cores.Crew<()>.new(max_threads: 1)

// What has yet to be written. Provide it around `with_printer`.
pub locked port Pieces = queue.Queue<Text> { handle }

pub fn new_queue() -> queue.Queue<Text> { queue.Queue<Text>.new(capacity) }

fn pieces(take request: queue.Request<Text>) -> queue.Response<Text> { Pieces.handle(request) }

pub fn print(take text: Text) {
  if not queue.put(pieces, text) { panic("the queue is open until `produce` returns") }
}

// Runs `produce`, which may call `print`, and returns its result once everything is written. If a
// write fails, the program ends at once, with the exit code that `on_failure` returns.
pub fn with_printer<R: Copy + Owned>(
  on_failure: concurrent fn(io.Error) -> u8,
  produce: concurrent fn() -> R,
) -> R {
  cores.with_threads(
    Writers,
    () => {
      if not Writers.start(()) { panic("the system refused a thread to print with") }
      produced = produce()
      queue.close(pieces)
      produced
    },
    _ => write_pieces() catch e { tasks.quit(on_failure(e)) },
  )
}

fn write_pieces() {
  while queue.pop_many(pieces, capacity) is :ok(batch) {
    io.write_stdout(batch.join(""))

    // Let more gather, since waking this thread for each piece is as slow as writing each.
    if batch.size < capacity { _ = tasks.sleep(500us) }
  }
}
