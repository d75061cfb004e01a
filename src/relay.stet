// Passes the solver's output on from a task of its own, so that a stalled reader, such as a pager,
// can't hold up a stop or a save. Nor does a reader that has gone, or a full disk, end the run.
import io
import tasks

pub shared port Relay = Backlog { add, is_crowded, is_drained, loss, next, finish_write }

pub type Backlog {
  waiting: List<u8> = [],
  is_writing: Bool = false,
  why_lost: Text? = none,  // once this is set, no more output is accepted
}

// A solver should be made to wait at the first size. Past the second, its output is dropped.
const crowded_bytes = 1 << 20
const max_bytes = 64 << 20

const changed = tasks.Notify.new()

pub fn Backlog.new() -> Backlog { Backlog {} }

pub fn Backlog.add(edit self, bytes: [u8]) {
  if @why_lost is not none { return }
  if bytes.size > max_bytes - @waiting.size {
    @why_lost = "its reader fell too far behind"
  } else {
    @waiting.extend(bytes)
    changed.wake_all()
  }
}

pub fn Backlog.is_crowded(self) -> Bool { @waiting.size >= crowded_bytes }
pub fn Backlog.is_drained(self) -> Bool { @waiting.is_empty() and not @is_writing }

// Returns why some output hasn't been written, if any hasn't.
pub fn Backlog.loss(self) -> Text? {
  if @why_lost is none and not @is_drained() { "its reader stalled" } else { @why_lost }
}

pub fn Backlog.next(edit self) -> List<u8>? {
  if @waiting.is_empty() { return none }
  @is_writing = true
  changed.wake_all()
  replace(edit @waiting, [])
}

pub fn Backlog.finish_write(edit self, failure: Text?) {
  @is_writing = false
  if failure is some(reason) {
    @why_lost = reason
    @waiting.clear()
  }

  changed.wake_all()
}

// Writes whatever is added, until the task is canceled.
pub fn deliver() {
  while changed.wait_for_item(() => Relay.next()) is :ok(bytes) { Relay.finish_write(write(bytes)) }
}

fn write(bytes: [u8]) -> Text? {
  io.write_stdout(bytes) catch e { return "{e.unquoted()}" }
  none
}

pub fn wait_for_room() {
  _ = changed.wait_until(forever, () => not Relay.is_crowded())
}

// Waits for all that was added to be written. Returns why some of it wasn't, if any wasn't.
pub fn drain(timeout: Duration) -> Text? {
  _ = changed.wait_until(timeout, () => Relay.is_drained())
  Relay.loss()
}
