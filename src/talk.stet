// Handles one connection: it passes each line to that client's session, and sends the reply.
import net
import tasks
import server/listener
import ./sentence
import ./session { Session }

const max_line_size = 4096  // A row of boat speeds for every degree fits.

pub const options: listener.Options = listener.Options {
  idle_timeout: 1h,  // The boat goes with its connection, so leave the analyst time to think.
  read_timeout: 60s,
  shutdown_timeout: 4s,
  files_per_connection: 0,
  memory_per_connection: 2 << 20,
  limits: tasks.Limits { cpu: :per_slice(10s), memory: 8 << 20 },
}

// A damaged line doesn't end the connection, since that would lose the boat.
pub fn handle_connection(edit connection: listener.Connection) {
  var client = Session.new()
  unused = tasks.Notify.new()
  loop {
    connection.mark_idle()
    line = connection.read_line(max_line_size) catch :too_long {
      connection.skip_line()
      connection.send(sentence.write("ERROR,TOO_LONG"))
      continue
    }

    var answer = client.handle(line), sent_early = 0
    loop {
      if not answer.sentences.is_empty() {
        text = answer.sentences.map(fields => sentence.write(fields)).join("")
        connection.send(text.bytes[sent_early..])
        sent_early = 0
      }

      progress = answer.rest else break

      // `send` holds replies back while more lines are waiting, and the run may take a while.
      connection.flush()
      if not tasks.yield_now() { return }

      // A client that has stopped sending may have hung up, or may still be reading. Only a write
      // can tell, and the next result may be seconds away, so its first byte goes ahead.
      if progress is :sweeping(_) {
        if connection.wait_for(unused, 0s, () => false) is :peer_closed {
          connection.send("$")
          sent_early = 1
        }

        if Net.peek(connection.socket) is :broken { fail listener.EndReason.aborted }
      }

      answer = client.resume(progress)
    }
  }
}

pub fn send_goodbye(socket: net.Conn, reason: listener.EndReason) {
  match reason {
    :full => _ = Net.write(socket, sentence.write("ERROR,SERVER_FULL"))
    :draining | :idle | :too_long | :stopped(_) | :closed | :aborted => {}
  }
}
