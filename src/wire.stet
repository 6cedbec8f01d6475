// Reads messages from a connection, and writes replies to it.
import json
import server/listener { Connection }
import ./protocol { Message, Reply }
import ./values { max_line_bytes }

pub fn receive(edit connection: Connection, max_bytes: Int = max_line_bytes) -> Message {
  connection.mark_idle()  // A shutdown doesn't wait for a connection that is between messages.
  json.decode_strict<Message>(connection.read_line(max_bytes))
}

pub fn send(edit connection: Connection, reply: Reply) {
  connection.send(reply.line())
  connection.flush()  // The next message may be here already, and its answer may wait for the disk.
}
