// Helpers for the tests that run the real main on a simulated network, disk and clock.
import tasks
import server/scenarios {
  checkpoint, close, connect_to, kill, power_loss, send_sigterm, set_disk_fault, wait, write_bytes,
}
import ./frame { Frame }
import ./main
import ./utc

const buoy_tokens = "argo 0 argo-token-0123456789\nnemo 0 nemo-token-0123456789\n"

const operator_tokens = """
  ann 0 ann-token-0123456789
  bob 0 bob-token-0123456789
  cy 0 cy-token-0123456789
  """

pub const buoys_port = 7000
pub const operators_port = 8090  // A scene's connections go to this port unless they name another.

const arguments: List<Text> = [
  "--buoys",
  "127.0.0.1:{buoys_port}",
  "--operators",
  "127.0.0.1:{operators_port}",
  "--operator-tokens",
  "operators.txt",
  "--buoy-tokens",
  "buoys.txt",
  "--data",
  "data",
]

type Stop = kill | power_cut | shutdown

pub fn with_server(scenario: fn()) {
  scenarios.run(
    main.main,
    settings: arguments,
    files: [("buoys.txt", buoy_tokens), ("operators.txt", operator_tokens)],
    scenario,
  )
}

// Has the test run three times, with a kill, a power cut and a shutdown at this point.
pub fn stop_in_each_way() {
  match each(Stop.all) {
    :kill => kill()
    :power_cut => power_loss()
    :shutdown => send_sigterm()
  }
}

pub fn token_of(name: Str) -> Text { "{name}-token-0123456789" }

pub fn server_time() -> Moment { Moment.from_ms(checkpoint().at) }

// Returns a whole second that's at least this far ahead, and how an operator writes it.
pub fn deadline_in(delay: Duration) -> (Moment, Text) {
  deadline = (server_time() + delay).round_up(1s)
  (deadline, utc.format(deadline))
}

pub fn wait_until(moment: Moment) { wait(moment - server_time()) }

// Signs in on a new connection, and sends one request. Returns the reply, which is empty if there
// wasn't one.
pub fn ask(request: Str, operator: Str = "ann") -> Text {
  greeting = write_bytes(operator, "login {token_of(operator)}\n", 20s).bytes()
  reply = if greeting == "ok\n" { write_bytes(operator, "{request}\n", 20s).bytes() } else { [] }
  close(operator)
  reply.utf8_lossy().trim_end()
}

// Returns the operator's reply, and how many whole seconds it took.
pub fn timed_ask(request: Str, operator: Str) -> (Text, Int) {
  began = Clock.monotonic()
  reply = ask(request, operator)
  (reply, (Clock.monotonic() - began).seconds())
}

// Signs in on Ann's connection, and leaves it open.
pub fn sign_in() {
  expect write_bytes("ann", "login {token_of("ann")}\n", 1s).bytes() == "ok\n"
}

// Sends each request on one connection, which has to stay open, and checks its whole reply.
pub fn expect_replies(exchanges: [(Str, Str)]) {
  sign_in()
  for (request, reply) in exchanges {
    expect write_bytes("ann", "{request}\n", 1s).bytes().utf8_lossy() == "{reply}\n"
  }

  close("ann")
}

// Sends SIGTERM while a slow disk is saving the request, and returns the first line of the reply.
pub fn shut_down_while_saving(request: Str) -> Text {
  set_disk_fault(:slow(10s))
  (reply, _) = tasks.all(
    () => ask(request),
    () => {
      _ = tasks.sleep(1s)
      send_sigterm()
    },
  )

  reply.lines()[0]
}

// Signs in on Ann's connection, which it leaves open, and queues s1 and on.
pub fn fill(buoy: Str, count: Int = 1000, value_size: Size = 4096, first_id: Int = 1) {
  sign_in()
  for n in 0..count {
    reply = write_bytes("ann", "queue {buoy} s{n + 1} {"v".repeat(value_size)}\n", 1s)
    expect reply.bytes() == "ok {first_id + n}\n"
  }
}

// Asks for a history, and returns its lines with T in place of each time.
pub fn untimed_history(buoy: Str) -> List<Text> {
  ask("history {buoy}").lines().map(line => {
    line.split(' ').map(word => if utc.parse(word) is none { Text(word) } else { "T" }).join(" ")
  })
}

pub fn hello(buoy: Str, applied: u32) -> List<u8> { frame.encode(:hello(applied, token_of(buoy))) }

// Drops the named link if it's open, and makes a new one to the buoys' port.
pub fn redial(link: Str) { connect_to(link, buoys_port) }

pub fn surface(link: Str, buoy: Str, applied: u32) -> Text {
  redial(link)
  transmit(link, hello(buoy, applied))
}

pub fn acknowledge(link: Str, id: u32) -> Text { transmit(link, frame.encode(:acknowledge(id))) }

// Sends bytes on the link, and describes what comes back within a second.
pub fn transmit(link: Str, bytes: [u8]) -> Text {
  reply = write_bytes(link, bytes, 1s)
  var input = reply.bytes()
  var heard = take_frames(edit input).map(describe)
  if not input.is_empty() { heard.push("part of a frame") }
  if reply.is_closed() { heard.push("closed") }
  heard.join(", ")
}

// Sends bytes, and says whether the server then holds the link open or has closed it, in silence.
pub fn state_after(link: Str, bytes: [u8] = []) -> Str {
  reply = write_bytes(link, bytes, 10ms)
  if not reply.bytes().is_empty() { "spoke" } else if reply.is_closed() { "closed" } else { "open" }
}

// Removes the whole frames from the front of the input.
pub fn take_frames(edit input: List<u8>) -> List<Frame> {
  var frames = List<Frame>()
  while frame.decode(input) is :whole(next, size) {
    frames.push(next)
    input.remove_range(0, size)
  }

  frames
}

fn describe(heard: Frame) -> Text {
  match heard {
    :command(command) => "{command.id} {command.setting} {command.value}"
    :done => "done"
    :refused(reason) => "refused {reason.name}"
    :hello(_, _) | :acknowledge(_) => panic("the server sent a buoy's frame")
  }
}
