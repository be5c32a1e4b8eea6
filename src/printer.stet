// Writes standard output on a thread of its own. That way lines can share a write, which is much
// quicker, and yet none is held back while the simulation is in a slow tick.
import cores
import io
import tasks

const longest_wait = 20ms

// Whoever prints has to wait beyond this many bytes, so that a slow reader doesn't fill memory.
const capacity = 256 * 1024

const changed = tasks.Notify.new()

// What has yet to be written.
type Buffer { text: Text = "", is_closed: Bool = false }

// Returns false if there's no room.
fn Buffer.add(edit self, lines: Str) -> Bool {
  if @is_due() { return false }
  @text.add(lines)
  if @is_due() { changed.wake_all() }
  true
}

fn Buffer.close(edit self) {
  @is_closed = true
  changed.wake_all()
}

fn Buffer.is_due(self) -> Bool { @is_closed or @text.size >= capacity }

// Returns none once it's closed and empty.
fn Buffer.drain(edit self) -> Text? {
  if @is_closed and @text.is_empty() { return none }
  changed.wake_all()
  replace(edit @text, "")
}

locked port Unwritten = Buffer { add, close, is_due, drain }
default Unwritten = Buffer {}

locked port Writers = cores.Crew<()>
default Writers = cores.Crew<()>.new(max_threads: 1)

// Runs `produce`, which may call `print`, and returns its result once everything is written. If a
// write fails, the program ends at once, with the exit code that `on_failure` returns.
pub fn with_printer<R: Copy + Owned>(
  on_failure: concurrent fn(io.Error) -> u8,
  produce: concurrent fn() -> R,
) -> R {
  cores.with_threads(
    Writers,
    () => {
      if not Writers.start(()) { panic("the system refused a thread to print with") }
      produced = produce()
      Unwritten.close()
      produced
    },
    _ => write_until_closed() catch e { tasks.quit(on_failure(e)) },
  )
}

pub fn print(lines: Str) {
  while not Unwritten.add(lines) { _ = changed.wait_until(() => not Unwritten.is_due()) }
}

fn write_until_closed() {
  while Unwritten.drain() is some(text) {
    write_lines(text)
    _ = changed.wait_until(longest_wait, () => Unwritten.is_due())
  }
}

// A pipe takes a write of up to this many bytes whole, or not at all.
const atomic_write = 4096

// Ends each write with a whole line if it can, so that Ctrl-C doesn't leave half of one in a pipe.
fn write_lines(text: [u8]) {
  var written = 0
  while written < text.size {
    most = text[written..].first_items(atomic_write)
    size = if most.find_last('\n') is some(at) { at + 1 } else { most.size }
    io.write_stdout(most[..size])
    written += size
  }
}
