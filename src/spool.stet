// Holds the journal's lines until standard output takes them, so a slow reader holds up only the
// task that writes them.
import io
import sockets { Signals }
import tasks

// A batch is short enough to delay no reply. It's also under 4,096 bytes, which a pipe takes whole,
// so a run that's killed leaves no part of a line there.
const max_batch_lines = 16

const changed = tasks.Notify.new()

pub shared port Spool = Lines { add, is_over_limit, close, take_batch }

pub type Lines {
  limit: Size,
  waiting: Deque<Text> = Deque(),
  is_closed: Bool = false,
  added: ProofOnly<List<Text>> = proof_only([]),  // every line so far, in order
  given: ProofOnly<List<u8>> = proof_only([]),    // every batch so far, end to end
}
  // The batches have each line once, unchanged and in order, apart from those that still wait.
  claim @given + text_of(@waiting.into_list()) == text_of(@added)

spec fn text_of(lines: [Text]) -> [u8] { lines.flat_map(line => line.bytes + "\n".bytes) }

data JournalLost {}

JournalLost is Shown {
  fn text(self) -> LogLine { "the journal can't be written" }
}

pub fn Lines.new(limit: Size) -> Lines {
  claim result.added == [] and not result.is_closed

  Lines { limit }
}

// A line is taken even beyond the limit, since a reply can't be asked to wait.
fn Lines.add(edit self, take line: Text) {
  claim @added == old @added + [old line] and @given == old @given
  claim @is_closed == old @is_closed

  @added = proof_only(@added + [line])
  @waiting.push_back(line)
  changed.wake_all()
}

fn Lines.is_over_limit(self) -> Bool { @waiting.size > @limit }

fn Lines.close(edit self) {
  claim @added == old @added and @given == old @given and @is_closed

  @is_closed = true
  changed.wake_all()
}

// Returns the oldest lines. If none is waiting, it returns none, or "" once no more can come.
fn Lines.take_batch(edit self) -> Text? {
  claim @added == old @added and @is_closed == old @is_closed
  claim @given == if result is some(batch) { old @given + batch.bytes } else { old @given }

  // No line is kept back, and the end only comes once all have been given out.
  spec was_drained = (old @given) == text_of(old @added)
  claim (result is none) == (was_drained and not @is_closed)
  claim (result == "") == (was_drained and @is_closed)

  if @waiting.is_empty() and not @is_closed { return none }
  var batch = ""
  for _ in 0..max_batch_lines {
    line = @waiting.pop_front() else break
    batch.add("{line}\n")
  }

  @given = proof_only(@given + batch.bytes)
  batch
}

spec fn batches_taken() -> Int {
  Spool.take_batch.calls.count(call => call.result is some(some(_)))
}

// Writes lines as they come, until the spool is closed and empty.
pub fn write_out() {
  // Each batch is written once, unchanged, before the next is taken.
  claim before io.write_stdout(text) {
    last Spool.take_batch returned some(batch) and text == batch.bytes
  }

  claim before Spool.take_batch() { io.write_stdout.calls.size == batches_taken() }

  // It only returns at the spool's end, with every write done.
  claim if succeeds {
    last Spool.take_batch returned some(batch)
      and batch == ""
      and io.write_stdout never failed
      and io.write_stdout.calls.size + 1 == batches_taken()
  }

  loop {
    batch = Spool.take_batch() else {
      if changed.wait() is not :woke { fail JournalLost {} }
      continue
    }

    if batch.is_empty() { return }
    io.write_stdout(batch) catch e {
      if e.reason is :closed { end_by_sigpipe() }
      fail JournalLost {}
    }

    // A reader that's catching up may never make a write wait.
    _ = tasks.sleep(0s)
  }
}

type Ending<R, E> = returned(R) | failed(E)

// Runs `work` while another task writes the lines that it adds, and waits until all are written.
pub fn write_during<R, E>(work: fn() -> R fails E) -> R {
  // Only the writer takes lines, and it's left to finish.
  claim never uses Spool.take_batch except [write_out]
  claim if succeeds { write_out returned _ }

  (ending, _) = tasks.all(() => {
    // Failing here would cancel the writer, and lose the lines that are waiting.
    held_back: Ending<R, E> = Ending.returned(work()) catch e { :failed(e) }
    Spool.close()
    held_back
  }, write_out)

  match take ending {
    :returned(value) => value
    :failed(e) => fail e
  }
}

// Gives the writer a turn, and fails if the journal is lost, since that cancels the work's task.
pub fn yield_to_writer() {
  if tasks.sleep(0s) is not :woke { fail JournalLost {} }
}

fn end_by_sigpipe() -> never {
  Signals.exit_with_signal(:pipe)
  tasks.quit(141)
}
