// Holds the journal's lines until standard output takes them, so a slow reader holds up only the
// task that writes them.
import io
import sockets { Signals }
import tasks

// A batch is short enough to delay no reply. It's also under 4,096 bytes, which a pipe takes whole,
// so a run that's killed leaves no part of a line there.
const max_batch_lines = 16

const changed = tasks.Notify.new()

pub shared port Spool = Lines { add, is_over_limit, close, take_batch }

pub type Lines { limit: Size, waiting: Deque<Text> = Deque(), is_closed: Bool = false }

data JournalLost {}

JournalLost is Shown {
  fn text(self) -> LogLine { "the journal can't be written" }
}

pub fn Lines.new(limit: Size) -> Lines { Lines { limit } }

// A line is taken even beyond the limit, since a reply can't be asked to wait.
fn Lines.add(edit self, take line: Text) {
  @waiting.push_back(line)
  changed.wake_all()
}

fn Lines.is_over_limit(self) -> Bool { @waiting.size > @limit }

fn Lines.close(edit self) {
  @is_closed = true
  changed.wake_all()
}

// Returns the oldest lines. If none is waiting, it returns none, or "" once no more can come.
fn Lines.take_batch(edit self) -> Text? {
  if @waiting.is_empty() and not @is_closed { return none }
  var batch = ""
  for _ in 0..max_batch_lines {
    line = @waiting.pop_front() else break
    batch.add("{line}\n")
  }

  batch
}

// Writes lines as they come, until the spool is closed and empty.
fn write_out() {
  loop {
    :ok(batch) = changed.wait_for_item(() => Spool.take_batch()) else fail JournalLost {}
    if batch.is_empty() { return }
    io.write_stdout(batch) catch e {
      if e.reason is :closed { end_by_sigpipe() }
      fail JournalLost {}
    }

    // A reader that's catching up may never make a write wait.
    _ = tasks.sleep(0s)
  }
}

type Ending<R, E> = returned(R) | failed(E)

// Runs `work` while another task writes the lines that it adds, and waits until all are written.
pub fn write_during<R, E>(work: fn() -> R fails E) -> R {
  (ending, _) = tasks.all(() => {
    // Failing here would cancel the writer, and lose the lines that are waiting.
    held_back: Ending<R, E> = Ending.returned(work()) catch e { :failed(e) }
    Spool.close()
    held_back
  }, write_out)

  match take ending {
    :returned(value) => value
    :failed(e) => fail e
  }
}

// Gives the writer a turn, and fails if the journal is lost, since that cancels the work's task.
pub fn yield_to_writer() {
  if tasks.sleep(0s) is not :woke { fail JournalLost {} }
}

fn end_by_sigpipe() -> never {
  Signals.exit_with_signal(:pipe)
  tasks.quit(141)
}
