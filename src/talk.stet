// Handles one planner's connection.
import net
import tasks
import server/listener
import ./memory { capacity_for }
import ./messages { ErrorReply, Reply, Violation }
import ./session { Session }

const max_line_size = 2 << 20  // The largest square fits, with 30 bytes for each elevation.
const max_unread_size = 16 << 20
const never_woken = tasks.Notify.new()

pub const options: listener.Options = listener.Options {
  idle_timeout: 10m,
  read_timeout: 60s,
  shutdown_timeout: 4s,
  request_read_timeout: 5m,
  files_per_connection: 0,
  memory_per_connection: 128 << 20,  // with three years of sun tables, and all the squares it keeps
  limits: tasks.Limits { cpu: :per_slice(10s), memory: 256 << 20 },
}

pub fn handle_connection(edit connection: listener.Connection) fails listener.EndReason {
  converse(edit connection) catch Violation(violation) {
    connection.send(error_line(violation.reason))
  }
}

fn converse(edit connection: listener.Connection) {
  connection.mark_idle()
  :map(layout) = messages.decode(connection.read_line(max_line_size))
    else fail Violation { reason: "the map has to come first" }
  connection.send(messages.encode(:ready))
  connection.flush()

  grid = layout.grid()
  var conversation = Session.new(grid, capacity_for(grid), layout.square_timeout())
  var lines = LineFinder {}
  var active_at = Clock.monotonic()  // when the planner was last heard, or had a question running

  // Reading and working take turns, so neither a long question nor a slow line holds up the rest.
  loop {
    connection.mark_idle()
    if listener.is_draining() or not tasks.yield_now() { fail listener.EndReason.draining }

    while lines.next_size(connection.buffered()) is some(size) {
      request = messages.decode(connection.buffered()[..size])
      connection.skip(size)
      if conversation.receive(request) is some(reply) { send(edit connection, [reply]) }
      if not tasks.yield_now() { fail listener.EndReason.draining }
      active_at = Clock.monotonic()
    }

    had_questions = conversation.has_questions()
    send(edit connection, conversation.work(Clock.monotonic()))
    if had_questions { active_at = Clock.monotonic() }
    connection.mark_idle()

    // More lines may have arrived during the send. All that has arrived of a long line is read
    // before the next round, or a square could be late just because the server is busy.
    while lines.next_size(connection.buffered()) is none {
      if not wait_for_input(edit connection, conversation, active_at) { break }
      active_at = Clock.monotonic()
      if not conversation.has_work() { break }
    }
  }
}

// Remembers how much of a partial line has been searched for its end.
type LineFinder { searched: Size = 0 }

// Returns the size of the first line, with its newline, once all of it has arrived.
fn LineFinder.next_size(edit self, input: [u8]) -> Size? fails listener.EndReason {
  end = @searched + input[@searched..].find_or_end('\n')
  if end > max_line_size { fail :too_long }
  @searched = if end < input.size { 0 } else { end }
  if end < input.size { end + 1 } else { none }
}

// Waits until the next deadline at most, and not at all if there's work to do. A request that
// outlives its question doesn't keep a silent connection open. Returns whether there's input.
fn wait_for_input(
  edit connection: listener.Connection,
  conversation: Session,
  active_at: MonotonicTime,
) -> Bool fails listener.EndReason {
  now = Clock.monotonic()
  until_due = conversation.next_deadline().map(due => due - now) else forever
  until_work = if conversation.has_work() { 0s } else { until_due }
  until_idle = if conversation.has_questions() {
    forever
  } else {
    active_at + options.idle_timeout - now
  }

  timeout = max(min(until_work, until_idle), 0s)
  event = connection.wait_for_more_input_or(never_woken, timeout, () => false)
  if event is :timed_out and until_idle < until_work { fail :idle }
  event is :input
}

// This goes on reading, since a planner may be in the middle of a long write of its own.
fn send(edit connection: listener.Connection, replies: [Reply]) fails listener.EndReason {
  if replies.is_empty() { return }
  connection.send_while_reading(replies.map(messages.encode).join(""), max_unread_size)
}

fn error_line(reason: Str) -> Text { messages.encode(:error(ErrorReply { reason })) }

// The listener calls this whenever a connection ends, unless handle_connection returned normally.
pub fn send_goodbye(socket: net.Conn, reason: listener.EndReason) {
  explanation = match reason {
    :full => "the server is full"
    :draining => "the server is shutting down"
    :idle => "the connection was silent for too long"
    :too_long => "a line is too long"
    :stopped(_) | :closed | :aborted => return
  }

  _ = Net.write(socket, error_line(explanation))
}
