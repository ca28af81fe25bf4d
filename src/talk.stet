// Handles one connection, which is one scale. Connections share nothing.
import net
import tasks
import server/listener
import ./counter { Counter }
import ./protocol
import ./settling { Rate }

const max_line_size = 256

pub const options: listener.Options = listener.Options {
  files_per_connection: 0,
  // enough for the list of the largest lot, which has 1399 lines
  memory_per_connection: 256 << 10,
  shutdown_timeout: 4s,
  limits: tasks.Limits { cpu: :per_slice(10s), memory: 2 << 20 },
}

pub fn handle_connection(edit connection: listener.Connection, rate: Rate) {
  // Each line is handled once, by the connection's one counter.
  claim Counter.new.calls.size <= 1
  claim before protocol.parse(line) {
    last listener.Connection.read_line returned read and read == line
  }

  claim before Counter.handle(_, request) {
    last protocol.parse returned some(parsed) and parsed == request
  }

  // Nothing is sent but its replies, or a goodbye.
  claim before protocol.format(reply) {
    last Counter.handle returned replies and replies.has(reply)
  }

  claim before listener.Connection.send(_, text) {
    (last protocol.parse returned none and text == "BYE bad_line\n")
      or (last protocol.format returned formatted and text == formatted)
  }

  // There's been one send for each reply before the next line is read.
  claim before listener.Connection.read_line(_, _) {
    Counter.handle.calls.size == listener.Connection.read_line.calls.size
      and listener.Connection.send.calls.size == protocol.format.calls.size
      and protocol.format.calls.size == Counter.handle.calls.sum(call => call.result?.size else 0)
  }

  var scale = Counter.new(rate)
  loop {
    connection.mark_idle()  // A shutdown doesn't wait for a connection that is between lines.
    line = connection.read_line(max_line_size)

    // A bad line closes the connection, since the client may be speaking some other protocol.
    request = protocol.parse(line) else return connection.send("BYE bad_line\n")
    for reply in scale.handle(request) { connection.send(protocol.format(reply)) }
  }
}

// The listener calls this whenever a connection ends, unless handle_connection returned normally.
pub fn send_goodbye(socket: net.Conn, reason: listener.EndReason) {
  word = match reason {
    :full => "full"
    :idle => "idle"
    :draining => "shutdown"
    :too_long => "bad_line"
    :stopped(_) | :closed | :aborted => return
  }

  _ = Net.write(socket, "BYE {word}\n")
}
