// Runs one operator's connection, on which each request is a line of text. requests.stet parses
// those, and replies.stet words the answers.
import error
import net
import tasks
import server/listener
import ./access { Access }
import ./changes { Action, Refusal }
import ./memory
import ./queues
import ./replies { Reply }
import ./requests { Request }

const max_line_size = 8192
const max_pause = 10m  // A signed-in operator may be a person at a keyboard, or in a pager.

pub const options: listener.Options = listener.Options {
  files_per_connection: 0,
  memory_per_connection: memory.bytes_per_operator_connection,
  shutdown_timeout: 4s,
}

pub fn handle_connection(edit connection: listener.Connection, tokens: Access) {
  // Nothing is changed or listed until an operator has signed in on this connection.
  claim before queues.execute(_, _) { last Access.check_operator returned :valid(_) }
  claim before queues.view(_, _) { last Access.check_operator returned :valid(_) }

  // A change is the one that the latest whole line asked for, and is for a buoy that has a token.
  claim before requests.parse(line) {
    last listener.Connection.read_line returned whole and whole == line
  }

  claim before queues.execute(turn, action) {
    last requests.parse returned some(request) and asks_for(request, turn.buoy, action)
  }

  claim before queues.execute(turn, _) { last Access.has_buoy(_, turn.buoy) returned true }

  // No line is carried out twice.
  claim never uses queues.execute except [reply_to]
  claim before reply_to(_, _) {
    after reply_to returned _ { listener.Connection.read_line returned _ }
  }

  if not answer_login(edit connection, tokens) { return }

  connection.idle_timeout = max_pause
  connection.write_timeout = max_pause
  var end: listener.EndReason? = none
  answer_requests(edit connection, tokens) catch listener.EndReason(reason) { end = reason }

  // Unless the connection was broken off or the server is stopping, the operator may still be
  // reading the last reply.
  if end is none | some(:closed | :idle | :too_long) { wait_for_delivery(connection.socket) }
  if end is some(reason) { fail reason }
}

// Reads and answers the first line, and returns whether it had an operator's token.
fn answer_login(edit connection: listener.Connection, tokens: Access) -> Bool {
  connection.mark_idle()
  token = requests.parse_login(connection.read_line(max_line_size))
  refusal = match token.map(given => tokens.check_operator(connection.socket, given)) {
    some(:valid(_)) => {
      // This reply alone isn't flushed, so if a request came with the login, both are answered in
      // one write. Otherwise a script that has already hung up would be reset a line sooner.
      replies.ok().each_line(line => connection.send(line))
      return true
    }
    some(:invalid) => "bad_token"
    some(:try_later) => "try_later"
    none => "bad_request"
  }

  send_and_flush(edit connection, replies.failed(refusal))
  false
}

// This only returns after a bad line. That closes the connection, since the client may be speaking
// some other protocol.
fn answer_requests(edit connection: listener.Connection, tokens: Access) {
  loop {
    connection.mark_idle()
    request = requests.parse(connection.read_line(max_line_size))
      else return send_and_flush(edit connection, replies.failed("bad_request"))
    send_and_flush(edit connection, reply_to(request, tokens))
  }
}

// Waits while the end of a reply is still with the system, which would give up on it a few minutes
// after the socket was closed.
fn wait_for_delivery(socket: net.ConnId) {
  var unsent = Net.unacked_bytes(socket), last_read = Clock.monotonic()
  while unsent > 0 and Clock.monotonic() - last_read < max_pause {
    if Net.peek(socket) is :broken or listener.is_draining() { return }
    if tasks.sleep(100ms) is not :woke { return }

    left = Net.unacked_bytes(socket)
    if left < unsent { last_read = Clock.monotonic() }
    unsent = left
  }
}

spec fn asks_for(request: Request, buoy: Str, action: Action) -> Bool {
  request.buoy == buoy and match request.verb {
    :queue(setting, value, deadline) => action == :add(setting, value, deadline)
    :resume(applied) => action == :resume_after(applied)
    :withdraw(id) => action == :withdraw(id)
    :amend(id, value) => action == :amend(id, value)
    :show(_) => action == :expire
  }
}

spec fn is_error(reply: Reply) -> Bool { reply is :line(text) and text.starts_with("error ") }

// Saving an expiry doesn't count, since the command had expired anyway.
spec fn has_changed_nothing() -> Bool {
  every queues.execute(_, action) returned _ { action is :expire }
    and every queues.execute(_, action) failed problem {
      if action is not :expire and problem is error.Error(failure) {
        failure.effect is :not_applied
      }
    }
}

spec fn confirms_withdrawal(reply: Reply) -> Bool {
  last queues.execute returned :withdrawn(was_sent)
    and reply == :line(if was_sent { "ok sent\n" } else { "ok unsent\n" })
}

spec fn confirms_amendment(reply: Reply) -> Bool {
  last queues.execute returned :amended and reply == :line("ok\n")
}

fn reply_to(request: Request, tokens: Access) -> Reply {
  // A second try could queue a command twice.
  claim queues.execute.calls.size <= 1

  // A command is only confirmed once it has been saved, and with the id that it was given.
  claim if request.verb is :queue(_, _, _) and not is_error(result) {
    last queues.execute returned :added(id) and result == :line("ok {id}\n")
  }

  // A withdrawal is only confirmed once it has been saved, and says what the queue did.
  claim if request.verb is :withdraw(_) and not is_error(result) { confirms_withdrawal(result) }

  // An amendment is only confirmed once it has been saved.
  claim if request.verb is :amend(_, _) and not is_error(result) { confirms_amendment(result) }

  // An operator who's told to try later will send the request again, so it mustn't have been done.
  claim if result == :line("error try_later\n") { has_changed_nothing() }

  // A command for a mistyped name would wait forever.
  if not tokens.has_buoy(request.buoy) { return replies.failed("unknown_buoy") }

  carry_out(request) catch e {
    match e {
      Refusal(refusal) => replies.failed(refusal.name)
      error.Error(failure) => {
        replies.failed(if failure.had_no_effect() { "try_later" } else { "outcome_unknown" })
      }
    }
  }
}

fn carry_out(request: Request) -> Reply {
  // `reply_to` claims that only a saved change is confirmed. These add that one always is.
  claim if succeeds and request.verb is :queue(_, _, _) {
    last queues.execute returned :added(id) and result == :line("ok {id}\n")
  }

  claim if succeeds and request.verb is :withdraw(_) { confirms_withdrawal(result) }
  claim if succeeds and request.verb is :amend(_, _) { confirms_amendment(result) }

  match request.verb {
    :queue(setting, value, deadline) =>
      replies.queued(queues.add(request.buoy, setting, value, deadline))
    :show(subject) => :view(queues.view(request.buoy, subject))
    :resume(applied) => :dropped(queues.resume_after(request.buoy, applied))
    :withdraw(id) => replies.withdrawn(queues.withdraw(request.buoy, id))
    :amend(id, value) => {
      queues.amend(request.buoy, id, value)
      replies.ok()
    }
  }
}

// Flushes after each line. While more requests are waiting, `connection.send` would hold back up to
// 64 KB. A connection's share of memory has no room for that, and the reply would be late if the
// next request had to wait for the disk.
fn send_and_flush(edit connection: listener.Connection, reply: Reply) {
  reply.each_line(line => {
    connection.send(line)
    connection.flush()
  })
}

// The listener calls this whenever a connection ends, unless handle_connection returned normally.
pub fn send_goodbye(socket: net.Conn, reason: listener.EndReason) {
  word = match reason {
    :full | :draining => "try_later"
    :too_long => "bad_request"
    :idle | :stopped(_) | :closed | :aborted => return
  }

  replies.failed(word).each_line(line => { _ = Net.write(socket, line) })
}
