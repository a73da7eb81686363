// Handles one planner's connection.
import net
import tasks
import server/listener
import ./messages { ErrorReply, Violation }
import ./session { Session }

const max_line_size = 2 << 20  // The largest square fits, with 30 bytes for each elevation.

pub const options: listener.Options = listener.Options {
  idle_timeout: 10m,
  read_timeout: 60s,
  shutdown_timeout: 4s,
  files_per_connection: 0,
  limits: tasks.Limits { cpu: :per_slice(10s), memory: 16 * max_line_size },
}

pub fn handle_connection(edit connection: listener.Connection) fails listener.EndReason {
  converse(edit connection) catch Violation(violation) {
    connection.send(error_line(violation.reason))
  }
}

fn converse(edit connection: listener.Connection) {
  connection.mark_idle()
  :map(layout) = messages.decode(connection.read_line(max_line_size))
    else fail Violation { reason: "the map has to come first" }
  connection.send(messages.encode(:ready))

  var conversation = Session.new(layout.grid())
  loop {
    connection.mark_idle()
    request = messages.decode(connection.read_line(max_line_size))
    if conversation.receive(request) is some(reply) { connection.send(messages.encode(reply)) }
    while conversation.has_work() {
      for reply in conversation.work() { connection.send(messages.encode(reply)) }
    }
  }
}

fn error_line(reason: Str) -> Text { messages.encode(:error(ErrorReply { reason })) }

// The listener calls this whenever a connection ends, unless handle_connection returned normally.
pub fn send_goodbye(socket: net.Conn, reason: listener.EndReason) {
  explanation = match reason {
    :full => "the server is full"
    :draining => "the server is shutting down"
    :idle => "the connection was silent for too long"
    :too_long => "a line is too long"
    :stopped(_) | :closed | :aborted => return
  }

  _ = Net.write(socket, error_line(explanation))
}
