// Handles one operator's connection, on which each request is a line of text.
import error
import net
import tasks
import server/listener
import ./buoy_queue { Queue, Refusal }
import ./command { Setting, Value }
import ./queues

const max_line_size = 8192

pub const options: listener.Options = listener.Options {
  files_per_connection: 0,
  idle_timeout: 10m,
  shutdown_timeout: 4s,
}

type Request = queue(buoy: Text, setting: Setting, value: Value) | list(buoy: Text)

fn parse_request(line: [u8]) -> Request? {
  text = try line.utf8()
  if text.char_list().any(char => char.is_unsafe_to_print()) { return none }

  words = text.split(' ').list()
  match words {
    ["queue", buoy, setting, ..] => {
      :queue(buoy, try Setting.of(setting), try Value.of(words[3..].join(" ")))
    }
    ["list", buoy] => :list(buoy)
    else => none
  }
}

pub fn handle_connection(edit connection: listener.Connection) {
  loop {
    connection.mark_idle()

    // A bad line closes the connection, since the client may be speaking some other protocol.
    request = parse_request(connection.read_line(max_line_size))
      else return connection.send("error bad_request\n")
    connection.send(reply_to(request))
    connection.flush()  // The next request may have to wait for the disk.
  }
}

fn reply_to(request: Request) -> Text {
  carry_out(request) catch e {
    match e {
      Refusal(refusal) => "error {refusal.name}\n"
      error.Error(failure) => {
        if failure.had_no_effect() { "error try_later\n" } else { "error outcome_unknown\n" }
      }
    }
  }
}

fn carry_out(request: Request) -> Text {
  match request {
    :queue(buoy, setting, value) => "ok {queues.add(buoy, setting, value)}\n"
    :list(buoy) => listing(queues.queue_of(buoy))
  }
}

fn listing(queue: Queue) -> Text {
  var lines = "ok {queue.pending.size} pending, last acknowledged {queue.last_acknowledged}\n"
  for waiting in queue.pending {
    status = if waiting.id == queue.last_sent { "sent" } else { "waiting" }
    lines.add("{waiting.id} {status} {waiting.setting} {waiting.value}\n")
  }

  lines
}

// The listener calls this whenever a connection ends, unless handle_connection returned normally.
pub fn send_goodbye(socket: net.Conn, reason: listener.EndReason) {
  match reason {
    :full | :draining => _ = Net.write(socket, "error try_later\n")
    :too_long => _ = Net.write(socket, "error bad_request\n")
    :idle | :stopped(_) | :closed | :aborted => {}
  }
}
