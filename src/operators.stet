// Handles one operator's connection, on which each request is a line of text.
import error
import net
import tasks
import server/listener
import ./access { Access }
import ./changes { Action, Refusal }
import ./command { CommandId, Pending, Setting, Value }
import ./history { Line }
import ./lookups { Subject, View }
import ./memory { Held }
import ./queues
import ./utc

const max_line_size = 8192
const max_pause = 10m  // A signed-in operator may be a person at a keyboard, or in a pager.

pub const options: listener.Options = listener.Options {
  files_per_connection: 0,
  memory_per_connection: memory.bytes_per_operator_connection,
  shutdown_timeout: 4s,
}

data Request { buoy: Text, verb: Verb }

type Verb =
  | queue(setting: Setting, value: Value, deadline: Moment?)
  | show(Subject)
  | resume(applied: CommandId)
  | withdraw(id: CommandId)
  | amend(id: CommandId, value: Value)

type Reply = line(Text) | view(Held<View>) | dropped(Held<List<Pending>>)

fn parse_request(line: [u8]) -> Request? {
  text = try line.utf8()
  if text.chars.any(char => char.is_unsafe_to_print()) { return none }

  // A list of all the words could take far more memory than the line.
  (name, after_name) = text.cut(' ')
  (buoy, after_buoy) = (try after_name).cut(' ')
  verb: Verb = match (name, after_buoy) {
    ("queue", some(words)) => try parse_command(words, none)
    ("queue_until", some(words)) => {
      (time, after_time) = words.cut(' ')
      try parse_command(try after_time, try utc.parse(time))
    }
    ("list", none) => :show(:queue)
    ("history", none) => :show(:history)
    ("resume", some(id)) => :resume(try parse_id(id))
    ("withdraw", some(id)) => :withdraw(try parse_id(id))
    ("amend", some(words)) => {
      (id, value) = words.cut(' ')
      :amend(try parse_id(id), try Value.of(value else ""))
    }
    else => return none
  }

  Request { buoy, verb }
}

fn parse_command(words: Str, deadline: Moment?) -> Verb? {
  (setting, value) = words.cut(' ')
  :queue(try Setting.of(setting), try Value.of(value else ""), deadline)
}

fn parse_id(word: Str) -> CommandId? { u32.of(try word.parse_digits(10)) }

pub fn handle_connection(edit connection: listener.Connection, tokens: Access) {
  // Nothing is changed or listed until an operator has signed in on this connection.
  claim before queues.execute(_, _) { last Access.check_operator returned :valid(_) }
  claim before queues.view(_, _) { last Access.check_operator returned :valid(_) }

  // A change is the one that the latest whole line asked for, and is for a buoy that has a token.
  claim before parse_request(line) {
    last listener.Connection.read_line returned whole and whole == line
  }

  claim before queues.execute(turn, action) {
    last parse_request returned some(request) and asks_for(request, turn.buoy, action)
  }

  claim before queues.execute(turn, _) { last Access.has_buoy(_, turn.buoy) returned true }

  // No line is carried out twice.
  claim never uses queues.execute except [reply_to]
  claim before reply_to(_, _) {
    after reply_to returned _ { listener.Connection.read_line returned _ }
  }

  connection.mark_idle()
  first_line = connection.read_line(max_line_size).utf8_lossy()
  token = first_line.strip_prefix("login ") else return connection.send("error bad_request\n")
  match tokens.check_operator(connection.socket, token) {
    :valid(_) => connection.send("ok\n")
    :invalid => return connection.send("error bad_token\n")
    :try_later => return connection.send("error try_later\n")
  }

  connection.idle_timeout = max_pause
  connection.write_timeout = max_pause
  answer_requests(edit connection, tokens) catch listener.EndReason(reason) {
    if reason is :closed | :idle | :too_long { wait_for_delivery(connection.socket) }
    fail reason
  }

  wait_for_delivery(connection.socket)
}

fn answer_requests(edit connection: listener.Connection, tokens: Access) {
  loop {
    connection.mark_idle()

    // A bad line closes the connection, since the client may be speaking some other protocol.
    request = parse_request(connection.read_line(max_line_size))
      else return send_line(edit connection, "error bad_request\n")
    send_reply(edit connection, reply_to(request, tokens))
  }
}

// Waits while the end of a reply is still with the system, which would give up on it a few minutes
// after the socket was closed.
fn wait_for_delivery(socket: net.ConnId) {
  var unsent = Net.unacked_bytes(socket), last_read = Clock.monotonic()
  while unsent > 0 and Clock.monotonic() - last_read < max_pause {
    if Net.peek(socket) is :broken or listener.is_draining() { return }
    if tasks.sleep(100ms) is not :woke { return }

    left = Net.unacked_bytes(socket)
    if left < unsent { last_read = Clock.monotonic() }
    unsent = left
  }
}

spec fn asks_for(request: Request, buoy: Str, action: Action) -> Bool {
  request.buoy == buoy and match request.verb {
    :queue(setting, value, deadline) => action == :add(setting, value, deadline)
    :resume(applied) => action == :resume_after(applied)
    :withdraw(id) => action == :withdraw(id)
    :amend(id, value) => action == :amend(id, value)
    :show(_) => action == :expire
  }
}

spec fn is_error(reply: Reply) -> Bool { reply is :line(text) and text.starts_with("error ") }

// Saving an expiry doesn't count, since the command had expired anyway.
spec fn has_changed_nothing() -> Bool {
  every queues.execute(_, action) returned _ { action is :expire }
    and every queues.execute(_, action) failed problem {
      if action is not :expire and problem is error.Error(failure) {
        failure.effect is :not_applied
      }
    }
}

spec fn confirms_withdrawal(reply: Reply) -> Bool {
  last queues.execute returned :withdrawn(was_sent)
    and reply == :line(if was_sent { "ok sent\n" } else { "ok unsent\n" })
}

spec fn confirms_amendment(reply: Reply) -> Bool {
  last queues.execute returned :amended and reply == :line("ok\n")
}

fn reply_to(request: Request, tokens: Access) -> Reply {
  // A second try could queue a command twice.
  claim queues.execute.calls.size <= 1

  // A command is only confirmed once it has been saved, and with the id that it was given.
  claim if request.verb is :queue(_, _, _) and not is_error(result) {
    last queues.execute returned :added(id) and result == :line("ok {id}\n")
  }

  // A withdrawal is only confirmed once it has been saved, and says what the queue did.
  claim if request.verb is :withdraw(_) and not is_error(result) { confirms_withdrawal(result) }

  // An amendment is only confirmed once it has been saved.
  claim if request.verb is :amend(_, _) and not is_error(result) { confirms_amendment(result) }

  // An operator who's told to try later will send the request again, so it mustn't have been done.
  claim if result == :line("error try_later\n") { has_changed_nothing() }

  // A command for a mistyped name would wait forever.
  if not tokens.has_buoy(request.buoy) { return :line("error unknown_buoy\n") }

  carry_out(request) catch e {
    match e {
      Refusal(refusal) => :line("error {refusal.name}\n")
      error.Error(failure) => {
        :line(if failure.had_no_effect() { "error try_later\n" } else { "error outcome_unknown\n" })
      }
    }
  }
}

fn carry_out(request: Request) -> Reply {
  claim if succeeds and request.verb is :queue(_, _, _) {
    last queues.execute returned :added(id) and result == :line("ok {id}\n")
  }

  claim if succeeds and request.verb is :withdraw(_) { confirms_withdrawal(result) }
  claim if succeeds and request.verb is :amend(_, _) { confirms_amendment(result) }

  match request.verb {
    :queue(setting, value, deadline) =>
      :line("ok {queues.add(request.buoy, setting, value, deadline)}\n")
    :show(subject) => :view(queues.view(request.buoy, subject))
    :resume(applied) => :dropped(queues.resume_after(request.buoy, applied))
    :withdraw(id) =>
      :line(if queues.withdraw(request.buoy, id) { "ok sent\n" } else { "ok unsent\n" })
    :amend(id, value) => {
      queues.amend(request.buoy, id, value)
      :line("ok\n")
    }
  }
}

// A reply can take 4 MB, so it's sent a line at a time. If there were no memory to build it whole,
// the operator would never learn which commands were dropped.
fn send_reply(edit connection: listener.Connection, reply: Reply) {
  match reply {
    :line(text) => send_line(edit connection, text)
    :view(Held { contents: :queue(queue), .. }) => {
      send_line(
        edit connection,
        "ok {queue.pending.size} pending, last acknowledged {queue.last_acknowledged}\n",
      )
      for waiting in queue.pending {
        status = if queue.was_sent(waiting.id) { "sent" } else { "waiting" }
        send_line(edit connection, line_for(waiting, status))
      }
    }
    :view(Held { contents: :history(past), .. }) => {
      heard = past.last_heard.map(utc.format) else "unknown"
      send_line(edit connection, "ok {past.lines.size} ended, last heard {heard}\n")
      for ended in past.lines { send_line(edit connection, history_line_for(ended)) }
    }
    :dropped(Held { contents: commands, .. }) => {
      send_line(edit connection, "ok {commands.size} dropped\n")
      for dropped in commands { send_line(edit connection, line_for(dropped, "dropped")) }
    }
  }
}

// Output that's held back would take up to 64 KB, and the next request may have to wait for the
// disk.
fn send_line(edit connection: listener.Connection, line: Str) {
  connection.send(line)
  connection.flush()
}

fn line_for(listed: Pending, status: Str) -> Text {
  suffix = if listed.deadline is some(due) { "/{utc.format(due)}" } else { "" }
  "{listed.id} {status}{suffix} {listed.setting} {listed.value}\n"
}

fn history_line_for(ended: Line) -> Text {
  outcome = "{utc.format(ended.at)} {ended.ending.name} {ended.reach.name}"
  "{ended.id} {outcome} {ended.setting} {ended.value}\n"
}

// The listener calls this whenever a connection ends, unless handle_connection returned normally.
pub fn send_goodbye(socket: net.Conn, reason: listener.EndReason) {
  match reason {
    :full | :draining => _ = Net.write(socket, "error try_later\n")
    :too_long => _ = Net.write(socket, "error bad_request\n")
    :idle | :stopped(_) | :closed | :aborted => {}
  }
}
