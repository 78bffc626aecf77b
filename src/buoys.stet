// Handles one surfacing. The buoy says hello, and then gets one command at a time, so that each is
// taken from the queue as late as possible.
import error
import net
import server/listener
import ./access { Access }
import ./changes { Refusal }
import ./command { CommandId }
import ./frame { Frame, Reason }
import ./memory
import ./queues
import ./seats

pub const options: listener.Options = listener.Options {
  files_per_connection: 0,
  memory_per_connection: memory.bytes_per_buoy_connection,
  // Otherwise a hello that looks like STUN is dropped. A browser's request is a bad frame anyway.
  http: true,
  idle_timeout: 2m,
  // A write holds the buoy's turn. It only waits if the buoy acknowledges what it hasn't read.
  write_timeout: 5s,
  shutdown_timeout: 4s,
}

pub fn handle_connection(edit connection: listener.Connection, tokens: Access) {
  // A read may flush, but `send` leaves it nothing to write.
  claim never uses network.io except [
    send,
    listener.Connection.fill_buffer,
    Access.check_buoy,
    seats.Seats.sit,
  ]

  serve(edit connection, tokens) catch Reason(reason) {
    send_last(edit connection, :refused(reason))
  }
}

fn serve(edit connection: listener.Connection, tokens: Access) {
  // A queue is only changed for the buoy that signed in, and for an id that came in a whole frame.
  claim before queues.deliver(name, _, _) {
    last Access.check_buoy returned :valid(signed_in) and signed_in == name
  }

  claim before queues.deliver(_, id, _) { last receive returned heard and reports(heard, id) }
  claim never uses queues.Engine except [queues.deliver]

  // A connection only takes a seat of the buoy that it signed in as, so it can displace no other's,
  // and it has taken one before it's served.
  claim before seats.Seats.sit(name, _) {
    last Access.check_buoy returned :valid(signed_in) and signed_in == name
  }

  claim before queues.deliver(name, _, _) { last seats.Seats.sit(name, _) returned _ }

  // A buoy isn't sent back down while it has a command pending.
  claim before send(_, outgoing) {
    if outgoing is :done { last queues.execute returned :pulled(none) }
  }

  :hello(announced, token) = receive(edit connection) else fail Reason.bad_frame
  buoy = match tokens.check_buoy(connection.socket, token) {
    :valid(name) => name
    :invalid => fail Reason.bad_token
    :try_later => fail Reason.try_later
  }

  seats.while_seated(buoy, connection.socket, () => hand_out(edit connection, buoy, announced))
}

fn hand_out(edit connection: listener.Connection, buoy: Str, announced: CommandId) {
  var sent_here = answer(edit connection, buoy, announced, none)
  while sent_here is not none {
    invariant sent_here is not none or last queues.execute returned :pulled(none)

    :acknowledge(applied) = receive(edit connection) else fail Reason.bad_frame
    sent_here = answer(edit connection, buoy, applied, sent_here)
  }

  send_last(edit connection, :done)
}

spec fn reports(heard: Frame, id: CommandId) -> Bool {
  match heard {
    :hello(applied, _) | :acknowledge(applied) => applied == id
    :command(_) | :done | :refused(_) => false
  }
}

// Records that the buoy has applied a command, and sends it the next one, unless this connection
// has carried that already. Returns the next one's id, or none if nothing is pending.
fn answer(
  edit connection: listener.Connection,
  buoy: Str,
  applied: CommandId,
  sent_here: CommandId?,
) -> CommandId? {
  queues.deliver(buoy, applied, next => {
    if next.id != sent_here { send(edit connection, :command(next)) }
  }) catch e {
    match e {
      Refusal(:unknown_id) => {
        Log.line("buoy {buoy} says that it applied command {applied}, which it was never sent")
        fail Reason.unknown_id
      }
      Refusal(_) => panic("a pull is only ever refused for its id")
      error.Error(_) => fail Reason.try_later
      listener.EndReason(reason) => fail reason
    }
  }
}

// Waits for a whole frame. If the link drops first, this fails and the part that came is dropped.
fn receive(edit connection: listener.Connection) -> Frame {
  claim if succeeds {
    last frame.decode returned :whole(decoded, _) and decoded == result
  }

  connection.mark_idle()
  loop {
    match frame.decode(connection.buffered()) {
      :whole(received, size) => {
        connection.skip(size)
        return received
      }
      :partial => connection.fill_buffer()
      :damaged => fail Reason.bad_frame
    }
  }
}

// Sends the frame that ends a surfacing. It isn't a command, so it needn't wait for a turn.
fn send_last(edit connection: listener.Connection, outgoing: Frame) {
  proved require outgoing is not :command(_)

  send(edit connection, outgoing)
}

fn send(edit connection: listener.Connection, outgoing: Frame) {
  // The frame has left the connection's buffer by the time that this returns.
  claim before listener.Connection.send(_, bytes) { bytes == frame.encode(outgoing) }
  claim if succeeds { listener.Connection.send returned _ }
  claim if succeeds {
    after listener.Connection.send returned _ { listener.Connection.flush returned _ }
  }

  connection.send(frame.encode(outgoing))
  connection.flush()  // A command that was held back could go out after it had been superseded.
}

// The listener calls this whenever a connection ends, unless handle_connection returned normally.
pub fn send_goodbye(socket: net.Conn, reason: listener.EndReason) {
  claim before frame.encode(outgoing) { outgoing is :refused(_) }

  match reason {
    :full | :draining => _ = Net.write(socket, frame.encode(:refused(:try_later)))
    :idle | :too_long | :stopped(_) | :closed | :aborted => {}
  }
}
