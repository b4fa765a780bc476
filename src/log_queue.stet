// A log that never makes its caller wait. Stet's own log blocks every task while standard error is
// full, and then no time limit is enforced.
import exec
import net
import system
import tasks
import unix

pub shared port LogQueue = Lines { push, oldest, remove_oldest }

// A line stays here until it has been written. There's no limit, since none may be dropped, and an
// attempt only adds a few.
pub type Lines { waiting: Deque<Text> = Deque() }

const changed = tasks.Notify.new()

pub fn Lines.new() -> Lines { Lines {} }

fn Lines.push(edit self, take line: Text) {
  @waiting.push_back(line)
  changed.wake_all()
}

fn Lines.oldest(self) -> Text? { @waiting.first() }

fn Lines.remove_oldest(edit self) {
  @waiting.pop_front()
  changed.wake_all()
}

pub data QueuedLog {}

pub QueuedLog is Log {
  forward is_enabled
  fn line(self, line: LogLine) { LogQueue.push("{line}\n") }
  fn record(self, record: system.LogRecord) { LogQueue.push("{record}\n") }
}

// Writes the lines to standard error as they come, until the task is canceled. A write only fails
// if the reader has left or the disk is full, and there's nowhere to report that.
pub fn write_lines() {
  opened = Exec.standard_stream(:error)
  while changed.wait_for_item(() => LogQueue.oldest()) is :ok(line) {
    match opened {
      :ok(stream) => _ = net.write_counted(stream, line, idle: forever)

      // This blocks. But it's for a simulated machine, or a runner with no file descriptor to
      // spare, which can't start a check either.
      :failed(_) => _ = Stderr.write(line)
    }

    LogQueue.remove_oldest()
  }
}

// Waits until every line has been written, unless time runs out or the task is canceled.
pub fn flush(timeout: Duration = forever) {
  _ = changed.wait_until(timeout, () => LogQueue.oldest() is none)
}
